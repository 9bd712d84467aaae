# Section Digest Watcher
Watches a folder of machine images, and reports the sections that differ from an approved baseline. It parses each image with the fleet's older C parser (legacy/), which runs in a sandboxed process and is replaced when it crashes. FORMAT.md describes the container.

## Running it
`stet build` writes tmp/main, which needs tmp/main.foreign beside it. Give it the approved image and the published folder. It reports on every file that's there, at any depth, and then on each one that arrives or changes, until you stop it.

    mkdir -p tmp/published
    python3 test/pack.py boot=1 kernel=2 root=3 > tmp/approved.img
    python3 test/pack.py root=3 kernel=2 boot=1 > tmp/published/db.img
    python3 test/pack.py boot=1 kernel=9 debug=4 > tmp/published/web.img
    tmp/main tmp/approved.img tmp/published

Each report is a line of JSON on standard output:

    {"status":"ok","image":"db.img"}
    {"status":"drift","image":"web.img","added":["debug"],"removed":["root"],"changed":["kernel"]}

| Status | Meaning |
|-|-|
| `ok` | It has the baseline's sections and digests, in any order and with any zero padding. |
| `drift` | `added`, `removed` and `changed` name the sections that differ, sorted. |
| `malformed` | It breaks a rule of FORMAT.md, such as by naming a section twice. `reason` says which. |
| `unchecked` | Nothing is known of it, as when it crashed the parser or can't be read. `reason` says why. |

It exits with 2 if the arguments or the baseline can't be used, and with 1 if the folder can't be watched or the reports can't be printed.

It relies on the system's file events, so until it's restarted it misses:
- a write that's made from another machine to a network disk
- a write through a hard link that's outside the folder, or that is renamed or removed before it has been checked
- the files on a disk that's mounted below the folder after it has started

## What's proved
These are about section tables, as the parser returned them.
- A name is listed as added, removed or changed exactly when it was. Each drifted name is listed once, under one kind of change.
- Two tables with the same names and digests have no drift, whatever their order and their offsets.
- A table is refused for comparison exactly when it names a section twice.
- The verdict on a sound image is `ok` exactly when its names and digests are the baseline's, and otherwise it's that drift. The verdict on an image that was found to be malformed is `malformed`.

## What's checked at run time
Every section range from the parser is checked to lie inside the file, on every call. If one doesn't, the whole answer is thrown away and the file is `unchecked`.

## What's only tested
The C parser, hashing the sections, ignoring zero padding, passing a refused table on as `malformed`, writing the JSON, noticing changes, and recovering from a crash. The tests in src/ use the real parser and a simulated disk. The scripts in test/ use real files, real crashes and the largest table.
