# Notes

## Rules that must always hold
1. Two images that differ only in the order of their sections, or in trailing zero padding, never produce a drift report.
2. Every section that was added, removed or changed is named in the report exactly once, under one kind of change, and no other is named.
3. An image that names a section twice, before or after renaming, is reported as malformed, and neither copy is compared.
4. Every section range that the parser reports lies inside the file.
5. A file that crashes the parser doesn't stop the watcher, and the next file gets a fresh parser.
6. Every new or changed file under the folder gets a report, however often another file changes. One that couldn't be checked is never reported as matching.
7. An image that's overwritten loses its old report within seconds, however long the writing lasts and however many new images are waiting. One unbroken upload is said to be still being written once at most.
8. Once the writing has stopped, the last report on an image is its true verdict, and never "still being written". Once both folders have stopped changing, the last report on each published file is the line that `--once` would print.
9. With an approved folder, an image is reported `ok` exactly when it's sound and matches a usable baseline of its own, and the line names that baseline. An approved folder that has had a file throughout never lets the folder above apply.
10. An image that differs from its baseline only in having a section's old name in place of its new one, or the reverse, is `ok`, unless rule 3 applies to either file. A file that's `malformed` without `--rename` gets the same line with it.
11. `--once` never exits with 0 if a top folder was removed or replaced during its checks and not put back.
12. When an approved file is added, changed or removed, each image whose line would now differ gets the new line, and no other gets one. An image that has been removed gets no line, and one that's being written waits for its own verdict. The line comes within seconds, however large the published images are and however many approved files or folders have just gone, except for two waits:
    - A withdrawal, like any other change, waits for the approvals that are being read together.
    - An image that has gained one hard link and lost one since its check waits for the sweep.

## Other rules that a user would notice
- An image whose number of hard links has changed, and nothing else, doesn't count as written. So when an approval changes, it gets its new line in seconds, without being read again. A write that also kept its size and its time of modification is noticed by the next sweep, and not before that line.
- The argument after `--rename` is its value even if it starts with a dash, as a section's name may. The same OLD is refused a second time even with the same NEW.
- An approved file keeps what it approved until it would get a new report, were it published. So a new one doesn't count, even as a file in its folder, until it has been read or called unfinished.
- When a name goes from an approved folder, that folder is listed again just before the change takes effect, and its new files are read at once, unless they're being written. The first reading ends the same way, for every folder. Until one of those files has been read, or a listing finds none while the folder holds still, the folder has no usable baseline and keeps the one above from applying. It's listed again every 0.2 s, and the first report waits up to 5 s for that.
- A removed approved file is looked for again after 0.2 s. What's found in the approved folder takes effect 0.2 s after that, along with all else that was found meanwhile, so that renaming or replacing a file or a folder causes no lines in between.
- Nothing below an approved folder that can't be read is usable. Such a folder doesn't count as a file in the folder above, unless the system won't even say that it's a folder.
- A tie between baselines goes by the bytes of their names on the disk. `--once` sorts by the UTF-8 of `image`, which only gives another order if a name isn't UTF-8.
- Whether one folder is inside the other goes by where the two paths lead. A link in one of them to the other is just a file that isn't regular.
- `--once` follows the approved folder while it runs, and prints all of its lines at the end, or none if it exits with 1 or 2 before that. A folder that can't be read gets a line too.
- `--once` goes by names: a file that replaces one from the start is checked in its place, and doesn't get a fresh 5 s. The same goes for the first reading of the approved folder. So a name that's made again and again can't hold up either.
- The parser crashes on a section name that has no terminator. A file is blamed for a crash only if it crashes a fresh parser too. Crashes are also logged on standard error.
- A malformed image's report gives the first fault that was found. Two names that are the same after renaming are looked for last, and only that fault gives a section's new name.
- Every file is checked, whatever its name. Symbolic links aren't followed: such a link, a pipe or a device is `unchecked`, and so is a folder whose path is over 4,000 bytes, which is too long to watch.
- A file is checked 0.2 s after it's closed or renamed into place, or else 2 s after its last write. Each folder's files are checked one at a time, and their reports come in no promised order.
- Published files with no report wait in a queue, as do unchanged ones that are checked again after dropped events. It's served in turns of 0.2 s or one check, whichever is longer, and the changed files that have a report are checked between turns. After a longer turn, the queue waits for their lines for as long as it ran over, up to 7 s. A removed name counts as having a report until a sweep finds it gone while the queue is empty.
- An upload is unbroken until its file gets another kind of report, or is removed, renamed or replaced. A writer that has stopped but keeps a malformed file open counts as stalled, so its verdict waits for the close.
- After it reports on a file that has several names, the watcher sweeps at once, though while there's a queue it spends only about a tenth of its time on such sweeps. It also sweeps if the system drops events. What a sweep finds is checked 2 s later.
- A change to a file's mode, times or number of hard links gets each of its names a new report. If the system drops events, every published file gets one, but a usable approved file is only read again if its size, times or identity have changed. A name that's removed gets none, and "it's still being written" isn't repeated.
- A file or folder that can't be read is reported as `unchecked` once, and tried again every 30 s. So is a file that the parser doesn't answer for within a minute or can't be restarted for, and one that looks malformed while it's still open for writing, once the watcher has seen it go 2 s without a write. Linux only tells that last fact to the file's owner and to root, so for other users a stalled upload is `malformed` until it's complete.
- In a report, each byte `b` of a file's name that isn't UTF-8 is the character U+10FE00 + `b`.
