# Section Digest Watcher
This program tells you when a published machine image differs from the one that you approved. An image is made of named sections, each with a digest (see FORMAT.md). The watcher checks every file in a folder, compares its sections by name with an approved *baseline*, and says which were added, removed or changed. The order of the sections doesn't matter, and nor does zero padding.

It reads each image's table with the fleet's older C parser, which is in legacy/. That parser runs in a sandboxed process, and is replaced whenever a damaged file crashes it.

## Try it
Run these commands at the top of a fresh checkout. They build the program, make an approved image and two published ones, and check those once.

    stet build
    mkdir -p tmp/published
    python3 test/pack.py boot=1 kernel=2 root=3 > tmp/approved.img
    python3 test/pack.py root=3 kernel=2 boot=1 > tmp/published/db.img
    python3 test/pack.py boot=1 kernel=9 debug=4 > tmp/published/web.img
    tmp/main --once tmp/approved.img tmp/published

The last command prints a line of JSON for each file, and exits with 3 because one has drifted:

    {"status":"ok","image":"db.img"}
    {"status":"drift","image":"web.img","added":["debug"],"removed":["root"],"changed":["kernel"]}

| Status | Meaning |
|-|-|
| `ok` | The image has the same sections and digests as the baseline. |
| `drift` | The image differs. `added`, `removed` and `changed` name the sections, in sorted order. |
| `malformed` | The file breaks a rule of FORMAT.md, and isn't compared at all. It may name a section twice, or have one that doesn't match its digest. `reason` says which. |
| `unchecked` | Nothing is known of the file, as when it can't be read or it crashed the parser. `reason` says why. |

## Watching a folder
Its main job is to keep watching, so leave out `--once`:

    tmp/main tmp/approved.img tmp/published

It reports on every file that's there, at any depth, and then on each one that arrives or changes, until you stop it. The last line about a file is the one that counts. Send the reports somewhere outside the folder, since a log there would be checked too. If you move the program, keep tmp/main.foreign beside it.

A file is checked once its writer closes it, or pauses for 2 s. If the writing goes on for 5 s, or stalls while the image is incomplete, the file is reported once as `unchecked`, with the reason "it's still being written". Its verdict follows when the writing stops.

Linux doesn't announce some changes, such as a write from another machine or through another hard link. To find those, the watcher *sweeps* the folder every 30 s, and checks each file whose size, times or identity have changed.

### Approving several images
The baseline can be one file, which is read once at the start, or a folder that's laid out like the published one. The watcher follows such a folder too. When you add or remove a file there, each image whose line would now differ gets its new line.

The baselines of `web/eu/a.img` are the files directly in the approved `web/eu`. If there are none, they're those directly in `web`, and failing that, those at the top. The image is compared with the one that differs in the fewest sections, and a tie goes to the name that sorts last. The line names that baseline:

    {"status":"ok","image":"web/a.img","baseline":"web/41.img"}
    {"status":"unchecked","image":"db/a.img","reason":"no usable baseline applies"}

An approved file that's malformed or can't be checked is unusable, and is named on standard error. It approves nothing, but it still keeps the folder above from applying. So does a folder that can't be read.

**Approve an image by copying it,** and not with `ln`. A hard link is the same file under both names, so whoever overwrites the published image approves the new contents too. If you've already used `ln`, copy the file to somewhere outside both folders, and `mv` the copy over the link.

### Sections that have been renamed
With `--rename rootfs=root`, a section named `rootfs` counts as named `root`, in images and baselines alike, and reports give the new name. You can repeat the option. A file that has both names then names a section twice, so it's `malformed`.

### Exit codes
| Code | Meaning |
|-|-|
| 0 | `--once` printed at least one line, and all were `ok`. |
| 1 | The reports can't be printed, or the published or the approved folder can't be watched, was removed or was moved. |
| 2 | The arguments or the baseline can't be used. Neither folder may be inside the other. |
| 3 | `--once` printed a line that isn't `ok`, or found no files. |
| 101 | The helper process that starts each parser was killed. |

The program doesn't restart itself. When you start it again, it checks every file.

## Limits
These can let a bad image pass, or keep an old `ok` standing:
- **`--once` goes by what it saw when it checked each file.** It can exit with 0 though a subfolder was renamed before its images were checked, an image was replaced while it was read, or a baseline was withdrawn after it had been used.
- **A symbolic link to a folder, inside the approved folder, doesn't keep the folder above from applying.** If the approved `web` is such a link, the images in `web` are compared with the files at the top.
- **After a link to the approved folder is repointed, the old approvals can pass new images for up to 30 s.** The watcher then exits with 1.
- **An image that has gained one hard link and lost one waits for the sweep when its baseline is withdrawn.** Rotating snapshots does that to an image.
- **A change that Linux doesn't announce waits up to 30 s for the sweep.** It's missed if it leaves the file's size, times and identity as they were. A write in the same clock tick as the one before can do that, and so can one through a memory mapping that's still open.
- **A name that's removed and made again every few seconds may keep its old report,** or what it approved, if none of those files is ever finished.

These can make it slow:
- **Every check reads the whole file, and files are checked one at a time.** So one large image delays every other report. Padding is read too, at about 2 GB/s, even in a sparse file.
- **Images that are rewritten together wait for each other,** and each keeps its old report meanwhile. New images wait in a queue, so however many there are, they only delay a changed one by a check or two.
- **Approvals that arrive together take effect together.** So a withdrawal waits while a large approved file, or a batch of them, is being read. Moving approved files away takes about 3 s for each 100,000.
- **With an approved folder, the table of every well-formed image stays in memory.** That's about 1 KB for a short one, and 8 MB for the longest. Each change to the approvals compares them all again, which takes a few seconds for 100,000 images with 100 baselines each.
- **A parser that hangs isn't replaced.** Each file then waits a minute and is `unchecked`, until the parser goes on or you kill it.

NOTES.md has the finer rules.

## What's proved
A proof covers every possible input, and `stet prove` checks them all again. Each of these says what you can rely on, and then where its proof stops.

**The comparison is exact.** A section is listed as added, removed or changed exactly when it was, and only once. Two tables have no drift exactly when they have the same names and digests, in any order. That holds after `--rename` too, so an old name raises no false alarm and hides no change. Taking that option's values from the command line is only tested.

**An image can't pass on its table alone.** It's compared exactly when it names each section once, each section matches its SHA-256 digest and overlaps nothing, and all of its padding is zero. Adding zeros at the end of such an image doesn't spoil it, and adding anything else does. These proofs take the C parser's table as given, and assume that the file can be read and doesn't change meanwhile.

**A verdict comes from that file.** A check only says `ok` or `drift` of a file that it has just opened under that name and found well formed, and it gives the comparison above. It only says `malformed` of one that it found to be. Apart from its help, the program prints nothing but reports on standard output. Writing a report as JSON is only tested.

**The right baseline is chosen.** It's the closest usable file in the nearest approved folder that has any file, or may still have one. An image is `ok` exactly when it matches a usable file there, and no approved folder on its path is known to be unreadable. A folder that has lost its files only lets the one above apply after a listing has found it empty. When a change to the approvals takes effect, each image that the watcher remembers gets a new line exactly when its line would differ, unless it can't be found or seems to have been written. These proofs are about the watcher's own lists of files. That those keep up with the disk is only tested.

**A change that's noticed isn't dropped.** The watcher plans a check of the whole folder at the start, and of each file that Linux announces or a sweep finds changed. Nothing cancels a planned check, though it's skipped for an approved file that hasn't changed, and for a file that `--once` isn't waiting for. A check ends in a report or plans another, unless the file has gone. A file that's known to have a report, and to have changed since, is never put in the queue of new ones.

**More writing doesn't put off a report.** A write gives the file a deadline 5 s later, and further writes to that file don't move it. A file that's still seen to be changing then is reported as still being written, and that isn't repeated while it stays unfinished. The proofs in this paragraph and the one before are each about one step of the watcher, and leave out the cases in which it exits. That the steps add up to timely reports is only tested.

**`--once` can't pass a bad line.** It prints every report that it gathered, sorted by name, and chooses the exit code 0 exactly when there's at least one and all are `ok`. It prints none unless it has looked at the published folder after the checks, and at any approved one, and found them in place. That it gathers a report on each file, that it tells rightly whether a folder is in place, and that the code reaches the shell are only tested.

One rule is checked on every call, and not proved: every section range from the C parser lies inside the file. If one doesn't, the parser's answer is thrown away and the file is `unchecked`.

## What's only tested
Besides the parts that are named above, these have tests and no proof:
- The C parser is compared with a plain one on damaged files. Zero padding doesn't change the table that it gives.
- The watcher goes on after the parser crashes or can't be started, and blames only the file that caused a crash.
- Linux's announcements arrive, and a sweep finds every changed file. A file that changes while it's read is checked again.
- Reports come within the times given here, even during uploads, behind many new images, or after 100,000 approved files have gone.
- The last report on each file is true, and is the line that `--once` prints. Generated tests change both folders at once, and compare the reports with a plain model.
- An approved folder that has a file throughout never lets the one above apply.
- The program refuses bad arguments, notices a folder that has gone or is too deep to watch, and ends when it's given `--once`.

`stet test` runs the tests in src/, which use the real parser and a simulated disk that also fails. With `--scripts` it runs those in test/ too, which use real files, real crashes and the largest table.
