# Notes

## Rules that must always hold
1. Two images that differ only in the order of their sections, or in trailing zero padding, never produce a drift report.
2. Every section that was added, removed or changed is named in the report exactly once, under one kind of change, and no other is named.
3. An image that names a section twice, before or after renaming, is reported as malformed, and neither copy is compared.
4. Every section range that the parser reports lies inside the file.
5. A file that crashes the parser doesn't stop the watcher, and the next file gets a fresh parser.
6. Every new or changed file under the folder gets a report, however often another file changes. One that couldn't be checked is never reported as matching.
7. An image that's overwritten loses its old report within seconds, however long the writing lasts and however many new images are waiting. One unbroken upload is said to be still being written once at most.
8. Once the writing has stopped, the last report on an image is its true verdict, and never "still being written". Once both folders have stopped changing, the last report on each published file is the line that `--once` would print.
9. With an approved folder, an image is reported `ok` exactly when it's sound and matches a usable baseline of its own, and the line names that baseline. An approved folder that has had a file throughout never lets the folder above apply.
10. An image that differs from its baseline only in having a section's old name in place of its new one, or the reverse, is `ok`, unless rule 3 applies to either file. A file that's `malformed` without `--rename` gets the same line with it.
11. `--once` never exits with 0 if a top folder was removed or replaced during its checks and not put back.
12. When an approved file is added, changed or removed, each image whose line would now differ gets the new line, and no other gets one. An image that has been removed gets no line, and one that's being written waits for its own verdict. The line comes within seconds, however large the published images are and however many approved files or folders have just gone, except for two waits:
    - A withdrawal, like any other change, waits for the approvals that are being read together.
    - An image that has gained one hard link and lost one since its check waits for the sweep.

## Other rules that a user would notice

### Checking a file
- Every file is checked, whatever its name. Symbolic links aren't followed: such a link, a pipe or a device is `unchecked`, and so is a folder whose path is over 4,000 bytes, which is too long to watch.
- A malformed image's report gives the first fault that was found. Two names that are the same after renaming are looked for last, and only that fault gives a section's new name.
- The parser crashes on a section name that has no terminator. A file is blamed for a crash only if it crashes a fresh parser too. Crashes are also logged on standard error.
- A file or folder that can't be read is reported as `unchecked` once, and tried again every 30 s. So is a file that the parser doesn't answer for or can't be restarted for.
- In a report, each byte `b` of a file's name that isn't UTF-8 is the character U+10FE00 + `b`. A tie between baselines goes by the bytes of their names on the disk, but `--once` sorts by the UTF-8 of `image`.

### When a file is checked
- A file is checked 0.2 s after it's closed or renamed into place, or else 2 s after its last write or the sweep that finds it. A check is given up as soon as its own file changes. Reports come in no promised order.
- Published files with no report wait in a queue, as do unchanged ones that are checked again after dropped events. It's served in turns of 0.2 s or one check, whichever is longer, and the changed files that have a report are checked between turns. After a longer turn, the queue waits for their lines for as long as it ran over, up to 7 s. A removed name counts as having a report until a sweep finds it gone while the queue is empty.
- After it reports on a file that has several names, the watcher sweeps at once, though while there's a queue it spends only about a tenth of its time on such sweeps. It also sweeps if the system drops events.
- A change to a file's mode, times or number of hard links gets each of its names a new report. If the system drops events, every published file gets one, but a usable approved file is only read again if its size, times or identity have changed. A name that's removed gets none.

### A file that's still being written
- Its 5 s count from the first change after its last report, or from the sweep that finds that change. If it's closed when they're up, the line waits for the next write, and if it's checked first, it gets its verdict alone. So a small file that's closed after each write may get a verdict each time.
- An upload is unbroken until its file gets another kind of report, or is removed, renamed or replaced. A new file under the same name has its own 5 s.
- A file that looks malformed has stalled once it has gone 2 s without a write while it's open for writing. It's tried again every 30 s, and its verdict waits for the close. Linux only tells the file's owner and root that it's open, so for other users a stalled upload is `malformed` until it's complete.

### The approved folder
- It's read in full before the first report, and is checked separately from the published one. A change to it has no image read again.
- An approved file keeps what it approved until it would get a new report, were it published. So a new one doesn't count, even as a file in its folder, until it has been read or called unfinished.
- A removed approved file is looked for again after 0.2 s. What's found in the approved folder takes effect 0.2 s after that, along with all else that was found meanwhile, so that renaming or replacing a file or a folder causes no lines in between.
- When a name goes from an approved folder, that folder is listed again just before the change takes effect, and its new files are read at once, unless they're being written. The first reading ends the same way, for every folder. Until one of those files has been read, or a listing finds none while the folder holds still, the folder has no usable baseline and keeps the one above from applying. It's listed again every 0.2 s, and the first report waits up to 5 s for that.
- Nothing below an approved folder that can't be read is usable. Such a folder doesn't count as a file in the folder above, unless the system won't even say that it's a folder.
- When an approval changes, an image whose size, times or identity differ from its last check counts as being written, so after an unannounced change its line waits for the sweep. The exception is an image that has a different number of hard links, and the same size and time of modification. It gets its new line at once, and a write that kept both of those is only noticed by the next sweep.

### The two top folders
- Whether one is inside the other goes by where the two paths lead. A link in one of them to the other is just a file that isn't regular.
- An approved folder that can't be opened at the start gives exit code 2. Any other failure to open either one gives 1, and isn't tried again.
- That a path has come to lead elsewhere is noticed before that folder's next checks, and within 30 s if it's idle. If a process is in the folder, as the watcher is when it's given `.`, a removal may only be noticed at the next sweep.

### `--once`
- It has a line for each file that's published at the start and is still there when it's checked, and for each folder that can't be read. That's the first report that the watcher would give, so an endless upload is "still being written" after 5 s.
- It follows the approved folder while it runs, and prints all of its lines at the end, or none if it exits with 1 or 2 before that.
- It goes by names: a file that replaces one from the start is checked in its place, and doesn't get a fresh 5 s. The same goes for the first reading of the approved folder. So a name that's made again and again can't hold up either.

### `--rename OLD=NEW`
- The whole name must match, and case matters. Several old names may have the same new one. Two names for one section make a file `malformed` even if their digests agree.
- Renaming comes before the closest baseline is chosen, and before a `drift` line's names are sorted. No file is altered.
- The argument after it is its value even if it starts with a dash, and is split at its first `=`. It's refused with exit code 2, before any report, if there's no `=`, if either side isn't 1 to 31 printable ASCII characters, if an OLD is given twice, even with the same NEW, or if a name is both an OLD and a NEW.
