# Section Digest Watcher
Watches a folder of machine images, and reports the sections that differ from an approved baseline, or from the closest of several. It parses each image with the fleet's older C parser (legacy/), which runs in a sandboxed process and is replaced when it crashes. FORMAT.md describes the container.

## Running it
`stet build` writes tmp/main, which needs tmp/main.foreign beside it. Give it the approved image, or a folder of them, and the published folder. It reports on every file that's there, at any depth, and then on each one that arrives or changes, until you stop it.

    mkdir -p tmp/published
    python3 test/pack.py boot=1 kernel=2 root=3 > tmp/approved.img
    python3 test/pack.py root=3 kernel=2 boot=1 > tmp/published/db.img
    python3 test/pack.py boot=1 kernel=9 debug=4 > tmp/published/web.img
    tmp/main tmp/approved.img tmp/published

Each report is a line of JSON on standard output:

    {"status":"ok","image":"db.img"}
    {"status":"drift","image":"web.img","added":["debug"],"removed":["root"],"changed":["kernel"]}

| Status | Meaning |
|-|-|
| `ok` | It has the baseline's sections and digests, in any order and with any zero padding. |
| `drift` | `added`, `removed` and `changed` name the sections that differ, sorted. |
| `malformed` | It breaks a rule of FORMAT.md, such as by naming a section twice. `reason` says which. |
| `unchecked` | Nothing is known of it, as when it crashed the parser or can't be read. `reason` says why. |

Send the reports outside the folder, since a log there is checked like any other file.

It exits with 2 if the arguments or the baseline can't be used, and with 1 if a folder can't be watched or the reports can't be printed. It exits with 101 if its helper process, which starts each parser, is killed.

Most changes raise a file event, and are checked at once. Some don't, such as a write from another machine or through another hard link. To find those, it sweeps the folder every 30 s, and checks each file whose size, times or identity have changed since its last check.

### A folder of approved images
A baseline that's a single file is read once, at the start. A folder is laid out like the published one, and is followed like it, so approving or withdrawing an image takes no restart. The baselines of `web/eu/a.img` are the files directly in the approved `web/eu`. If there are none, they're those directly in `web`, and failing that, those at the top.

**Approve an image by copying it,** as in `cp published/web/a.img approved/web/42.img`, and not by `ln`. A hard link is the same file under both names, so whoever overwrites the published image changes the approved one too, and the next sweep approves the new contents. If you've already approved one by `ln`, copy it to somewhere outside both folders, and `mv` the copy over the link.

A sound image is compared with the usable baseline that has the fewest sections added, removed and changed, in all. A tie goes to the name that sorts last by bytes. The line names it:

    {"status":"ok","image":"web/a.img","baseline":"web/41.img"}
    {"status":"drift","image":"web/b.img","baseline":"web/42.img","added":[],"removed":[],"changed":["root"]}
    {"status":"unchecked","image":"db/a.img","reason":"no usable baseline applies"}

An approved file is unusable if a published one would be `malformed` or `unchecked`, and is then named on standard error. It approves nothing, but still keeps the folder above from applying. So does a folder that can't be read. If a folder's files are renamed or replaced faster than they can be read, its images get "no usable baseline applies" until it holds still.

The whole approved folder is read before the first report. When it changes, each image whose line would now differ gets the new line, without being read again, even while another image is being checked. An image that has been removed gets none, and one that has been written waits for its own verdict.

It exits with 2 if the approved folder can't be opened at the start, or if the two folders are the same or one is inside the other. It exits with 1 if the approved folder is later removed or moved.

### Checking once
    tmp/main --once tmp/approved.img tmp/published

This prints a line for each file that's published at the start and is still there when it's checked, sorted by `image`, and exits. Each is the first report that the watcher would give, so an endless upload is "still being written" after 5 s. It exits with 0 if there was at least one line and all were `ok`, and otherwise with 3, or with 1 or 2 as above. If either top folder's path leads elsewhere once the checks are done, it prints no lines and exits with 1.

### A section with an old name
    tmp/main --rename rootfs=root --rename initrd=ramdisk tmp/approved.img tmp/published

With `--rename OLD=NEW`, a section named OLD counts as named NEW, in published images and baselines alike, including those that arrive later. It works with or without `--once`, and with either kind of baseline. The whole name must match, and case matters. Several old names may have the same new one. No file is altered.

`drift` lines give the new names, and are sorted by them. The closest baseline is chosen after renaming. A file that's `malformed` without the option gets the same line with it.

A file that has both `rootfs` and `root`, or two old names with the same new one, then names a section twice. So it's `malformed`, even if the two agree, and can't be used as a baseline.

The value is split at its first `=`. It exits with 2, before any report, if:
- there's no `=`, or either side isn't 1 to 31 printable ASCII characters;
- the same OLD is given twice;
- a name is both an OLD and a NEW, as in `a=a`, or `a=b` with `b=c`.

### A file that's still being written
A file is checked once it's closed, or after a pause of 2 s. If it has changed, and 5 s later still has no report because it goes on changing, this replaces its old one:

    {"status":"unchecked","image":"upload.img","reason":"it's still being written"}

An upload that stalls while it's incomplete gets the same line. It's said once, however long the writing lasts, and the verdict follows when the writing stops. After any other report, the next change starts the 5 s afresh. For a change with no event, they count from the sweep that finds it.

If the file is closed when the 5 s are up, the upload may have ended, so the line waits for the next write. If the file is checked first, it gets its verdict alone. A small file that's closed after each write can be checked each time, so it gets those verdicts instead.

## Limits
- **Every check reads the whole file.** Each section is hashed, and an image that disagrees with its own table is `malformed`.
- **An image that names a section twice gets no comparison at all,** not even of its other sections.
- **One large image holds up the others,** since files are checked one at a time. Padding is read too, at about 2 GB/s even where the file is sparse, so a terabyte of it takes some 8 minutes. That delays every report, "it's still being written" too. A check is given up as soon as its own file changes. The approved folder is checked separately, so there a large file holds up the other approvals and withdrawals, and a large published one doesn't. So do many files that are approved together, since they take effect together. Moving approved files away takes about 3 s for each 100,000.
- **Many images that are rewritten together wait for each other,** and each keeps its old report until its own check. An image that changes meanwhile waits for them too. Files that have no report yet, as at the start, wait in a queue, which gets a short turn after each round of the others. So a change is noticed when the check that's under way ends, and its line waits at most for the turn that's under way when it's due.
- **A name that's removed and made again every few seconds may keep its old report,** if none of those files is ever finished. Each has its own 5 s, and one that's removed within them gets no line. An approved name that's treated that way may keep what it approved.
- **With an approved folder, every sound image's section table stays in memory.** That's about 1 KB for a short one, and 8 MB for the longest. Each change to the approved folder compares them all again, which takes a few seconds for 100,000 images with 100 baselines each.
- **A change with no event waits up to 30 s for the sweep.** A sweep asks the disk about every file, which may be slow on a network disk. It can't tell a new mode or a new or removed hard link from a write, so those get each of a file's names another report. If an approval changes meanwhile, such a file's new line waits for the sweep too, unless it has only gained or lost hard links.
- **A change with no event can be missed** if it leaves the file's size, times and identity as they were: a write in the same clock tick as the one before it, or a write through a memory mapping that's still open.
- **A parser that hangs, and doesn't crash, isn't replaced.** Each file then waits a minute and is `unchecked`, until the parser goes on or its process is killed.
- **It exits with 1 at the first failure to open either top folder,** and when that folder's path comes to lead elsewhere, as when it's a link that is repointed. It notices that before its next round of checks, which is within 30 s if it's idle. If a process is in the folder, as the watcher is when it's given `.`, a removal may only be noticed at the next sweep. A restart is left to whatever runs it, and checks every file.

## What's proved
**Comparing two tables**
- A name is listed as added, removed or changed exactly when it was. Each drifted name is listed once, under one kind of change, and each list is sorted.
- Two tables have no drift exactly when they have the same names and digests, whatever their order and their offsets.

**Renaming.** These proofs take the values of `--rename` as given.
- They're accepted exactly when they break none of the three rules above. Each OLD then counts as its NEW, and no other name changes. So with no values, none does.
- Every file, published or approved, is read with those same renames.
- Two tables that each name every section once after renaming have no drift exactly when they then have the same names and digests. So an old name raises no false alarm, and hides no change.

**Choosing a baseline.** These proofs are about the watcher's own list of approved files. That the list agrees with the disk is only tested.
- The baseline that a line names is usable, and is directly in the nearest folder above the image that has any file, or is in doubt. No folder above the image is one that can't be read.
- No other usable file there has fewer sections added, removed and changed, or as few and a later name.
- A sound image is `ok` exactly when it matches one of those files, and "no usable baseline applies" exactly when there's none.
- A folder that loses a name is in doubt, or still has a file. It only comes to count as empty after one listing of it found no unknown file, and found that it held still. Making that listing is only tested.
- Checking an approved file lists it as usable, with the digests that were read, exactly when it's found sound. Listing an unusable file or a folder that can't be read, so that the folder above doesn't apply, is only tested.

**Reading an image.** These proofs stop at the C parser, and take its table as given. They assume that the file can be read, and doesn't change meanwhile.
- The parser is given the file's real size, and all of its bytes that can hold a table.
- What's compared is exactly the digests that the parser gave, each under its section's name after renaming.
- If the parser's table names a section twice, before or after renaming, the image is found malformed and isn't compared.
- Any other image is found sound exactly when each section has its SHA-256 digest, no section overlaps another or the table, and every other byte after the table is zero. With the same table, adding zeros to a sound image leaves it sound, and adding anything else doesn't.
- A fault that's found without `--rename` is the one that's given with it.

**Reporting.** These proofs stop at the function that writes a verdict as JSON.
- A check gives `ok` only for a file that was just opened under that name, found sound, and has the names and digests of the baseline, after renaming. A single baseline is the one that was found sound at the start.
- When a change to the approved list takes effect, each image that the watcher remembers gets a new line exactly when its line would now differ, unless the file can't be found or seems to have been written. That changes do take effect, and that no image is forgotten while it's there, is only tested.
- `--once` prints each report that it has gathered, sorted by name. It chooses the exit code 0 exactly when there's at least one and all are `ok`. Passing that code on to the shell is only tested.
- `--once` only prints reports if it has looked at each top folder after the checks, and found it in place. Telling whether it's in place is only tested.
- `drift` is printed only for a sound file that differs, and is the comparison above. `malformed` is printed only for a file that was found to be.
- When its turn comes, a regular file is read if it can be opened. It then gets its verdict, unless it looks malformed and may still be open for writing. `--once` skips the files that it isn't waiting for.
- Apart from its help, it prints nothing but reports on standard output.

**Following events.** The watcher plans a *visit* to each path that needs a look, and makes the visits in rounds, or puts them in a queue. Each proof is about one event, one sweep, one round or one turn of the queue, and takes the system's events and the files that a sweep finds as given. They leave out the cases in which the watcher exits, and the files that `--once` skips. They hold for both folders, but what's found in the approved one is recorded and not printed.
- It starts by planning a look at the whole tree, and plans another if events are lost.
- An event that a file was created, written, closed, moved in or given a new mode leaves a visit planned to that path. No event cancels a visit.
- A sweep leaves a visit planned to each file that it finds, unless the file has the size, times and identity that it had just before its last check, or is in the queue and has no report yet.
- Each round makes or queues every visit that's due, and keeps the rest. It only passes over an approved file that looks as it did when it was read, and has had no write noticed since.
- A round never queues a file that it knows to have a report, if a write to it has been noticed or it doesn't look as it did at its last check. Each line that a visit or a deadline prints is noted as a report. That it isn't forgotten while the file is there is only tested.
- A round or a turn only takes a path from the queue to visit it, and each turn visits at least one.
- Unless the path has gone, a visit prints a report, plans another visit, or for a folder, plans one to each name in it.
- If a file can't be checked for now, the visit says why. It only keeps quiet if it has already given that reason, if the file changed while it was read, or if an upload is open and hasn't stalled.

**Files that keep changing.** These proofs are about one step too, with the same limits. Telling from the events whether a file is in the middle of a write, or has stalled, is only tested.
- When an event, a sweep or a visit shows that a file was written, it gets a deadline 5 s later, unless it already has one.
- Further writes don't put that deadline off, unless a file arrives or leaves under that name.
- Each file that's past its deadline is looked at, unless it's in the queue with no other visit planned. It's reported as still being written exactly when it has changed since the first look after the deadline, or seems to be in the middle of a write and may be open. A file that can't be found, or already has that report, gets none. The visit for its verdict stays planned.
- That line isn't repeated while the file stays unfinished, unless a file arrives or leaves under that name.

## What's checked at run time
Every section range from the parser is checked to lie inside the file, on every call. If one doesn't, the whole answer is thrown away and the file is `unchecked`.

## What's only tested
- The C parser, which is compared with a plain one on damaged files. That includes that zero padding doesn't change the table that it gives.
- Recovering from a crash of the parser, or from a time when it can't be started.
- Noticing that a file changed while it was read, and giving up the check then.
- That the steps above add up to the right reports at the right times: a file that keeps being written loses its old report in about 5 s, is called unfinished only then or after a stall, and ends with its true verdict. A generated test reads the reports while it writes, closes and reopens a file, as its owner and as another user.
- That the list of approved files keeps up with the disk, that the lines follow in seconds, and that each file's last report is the line that `--once` prints. Generated tests change both folders at once, and compare the watcher and `--once` with a plain model, with and without `--rename`.
- That an approved folder that has a file throughout never lets the one above apply. A generated test renames, replaces and exchanges its files while large ones are read, and a script renames one nonstop.
- That a withdrawal tells within seconds after 100,000 approved files have gone.
- That a queue of new images delays another's line only as "Limits" says, and that each of them gets its turn.
- Telling from its size, times and identity whether an image has been written since its check.
- That `--once` gathers the first report on each file from the start, and that it ends.
- Taking the values of `--rename` from the command line, and exiting with 2 if they're refused.
- Refusing folders that are inside each other, and not blaming one folder's file for a crash that the other's caused.
- Writing the JSON, and joining a folder's path to a name in it.
- That the system's events arrive, that a sweep finds every file and reads its size, times and identity, and that the rounds and sweeps go on and start on time. Generated tests publish, rewrite, link and move files, with and without events, and expect the last report on each to be true.
- Noticing a folder that's too deep to watch, or that a top folder has been removed or its path has come to lead elsewhere.

The tests in src/ use the real parser and a simulated disk, which also fails. The scripts in test/ use real files, real crashes and the largest table.
