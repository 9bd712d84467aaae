# Notes

## Open questions
- **Is there one baseline, or one for each image?** For now there's one: an approved image, which every published image is compared with.
- **Should a name be reported if its file is removed and made again every few seconds, without ever being finished?** For now it isn't, and its last report stands meanwhile. A file that's removed within 5 s gets no report, and each new file has its own 5 s.

## Rules that must always hold
1. Two images that differ only in the order of their sections, or in trailing zero padding, never produce a drift report.
2. Every section that was added, removed or changed is named in the report exactly once, under one kind of change, and no other is named.
3. An image that names a section twice is reported as malformed, and neither copy is compared.
4. Every section range that the parser reports lies inside the file.
5. A file that crashes the parser doesn't stop the watcher, and the next file gets a fresh parser.
6. Every new or changed file under the folder gets a report, and one that couldn't be checked is never reported as matching.
7. However long someone keeps writing to an image, its old report is replaced within seconds.
8. Once the writing has stopped, the last report on the image is its true verdict, and never "still being written".
9. One unbroken upload is said to be still being written once at most.

## Other rules that a user would notice
- The owner has decided that the container's layout is the one in FORMAT.md, and that each limit under "Limits" in README.md stays: sections are hashed, an image that names a section twice gets no comparison, the sweep runs every 30 s and may repeat a report, one large image may hold up the others, a hung parser isn't replaced, and the watcher exits when it can't open the top folder or that path leads elsewhere.
- The baseline is read once, at the start. Restart the watcher to approve another.
- The parser crashes on a section name that has no terminator. A file is blamed for a crash only if it crashes a fresh parser too. Crashes are also logged on standard error.
- A malformed image's report gives the first fault that was found.
- Every file is checked, whatever its name. Symbolic links aren't followed: such a link, a pipe or a device is `unchecked`, and so is a folder whose path is over 4,000 bytes, which is too long to watch.
- A file is checked 0.2 s after it's closed or renamed into place, or else 2 s after its last write. Files are checked one at a time, and their reports come in no promised order.
- An upload is unbroken until its file gets another kind of report, or is removed, renamed or replaced. A writer that has stopped but keeps a malformed file open counts as stalled, so its verdict waits for the close.
- After it reports on a file that has several names, the watcher sweeps at once. What a sweep finds is checked 2 s later.
- A change to a file's mode, times or number of hard links gets each of its names a new report. If the system drops events, every file gets one. A name that's removed gets none, and "it's still being written" isn't repeated.
- A file or folder that can't be read is reported as `unchecked` once, and tried again every 30 s. So is a file that the parser doesn't answer for within a minute or can't be restarted for, and one that looks malformed while it's still open for writing, once the watcher has seen it go 2 s without a write. Linux only tells that last fact to the file's owner and to root, so for other users a stalled upload is `malformed` until it's complete.
- In a report, each byte `b` of a file's name that isn't UTF-8 is the character U+10FE00 + `b`.
