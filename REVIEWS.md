# Reviews

## 2027-01-07, of c6ef0be
Three bugs, all with an approved folder. Each was seen in the built program, on real files.

### 1. Renaming or replacing an approved file while that folder is being read gives a false `ok`, and `--once` exits with 0
In an empty folder, where `pack` runs test/pack.py and `main` is the built program:

    mkdir -p app/db app/web pub/web
    pack root=generic > app/generic.img
    pack root=web > app/web/41.img
    pack root=db > app/db/1.img; truncate -s 16G app/db/1.img  # Just so that reading takes a while.
    pack root=generic > pub/web/a.img
    (sleep 0.3; mv app/web/41.img app/web/42.img) &
    main --once app pub

**Right:** `drift`, with `root` changed, from `web/41.img` or `web/42.img`, and exit code 3, as it is without the `mv`. The approved `web` was never empty, so `generic.img` never applied (README.md, and rule 10 in NOTES.md). NOTES.md also says that renaming or replacing a file or a folder causes no lines in between.

**It gave** `{"status":"ok","image":"web/a.img","baseline":"generic.img"}`, exit code 0, and nothing on standard error.

- The same happens with `cp new.img app/web/42.img; rm app/web/41.img`, which is the usual way to move on to a new release, and when `app/web` is swapped for another folder.
- An image that matches `web/41.img` gets a false `drift` from `generic.img`.
- The watcher prints the same false line at its start, and the true one 0.4 s later.
- So does a watcher that's already running. Move a small `app/db/0.img`, a large `app/db/1.img` and `app/web/42.tmp` into place and remove `41.img`, all at once. Then rename `42.tmp` to `42.img` while the large one is being read.

### 2. Swapping in a large approved tree leaves the withdrawn baselines in force for minutes
Start the watcher with 100,000 small approved files, as `app/hosts/hN/oldM.img` with 100 in each folder, and a published `hosts/h0/a.img` that matches them. Make `new/hN/newM.img` likewise, with another digest. Then run `mv app/hosts old; mv new app/hosts`.

**Right:** `drift` from a new baseline within seconds (rule 12). `--once` reads the whole new tree and gives that line in 2 s.

**It gave** that line after 133 s. An image that was published 8 s after the swap was reported `ok`, with a baseline that had been withdrawn. With 50,000 files it took 35 s. Moving the 100,000 away with no successors took under 1 s.

### 3. An image that has gained one hard link and lost one keeps `ok` for 32 s after its baseline is withdrawn
Start the watcher with `pub/a.img` matching `app/41.img`, and a different `app/40.img`. After the first line, run `ln pub/a.img snap; rm snap; sleep 1; rm app/41.img`. Rotating a snapshot does the same: `cp -al pub snap2; rm -r snap1`.

**Right:** `drift` from `40.img` within seconds. README.md and NOTES.md both say that an image that has only gained or lost hard links doesn't wait for the sweep. Without `rm snap`, the line comes in 0.4 s.

**It gave** that line 31 s after the withdrawal, at the next sweep.

### For the owner to decide
README.md or NOTES.md allows each of these, but each lets a bad image pass. All were seen.
- **A link to a folder doesn't keep the folder above from applying.** If `app/web` is a symbolic link to a folder of releases, `web/a.img` is compared with the files at the top. If it matches one, it's `ok` and `--once` exits with 0. The link is named on standard error.
- **`--once` can exit with 0 though a drifted image was published throughout.** Run `mv pub/web pub/web2` while an earlier image is being read, and nothing in that folder gets a line.
- **An image that's replaced or removed while it's being read still gets its verdict.** After `mv tampered pub/a` in the middle of the read, `--once` prints `ok` for `a` and exits with 0. The watcher prints `ok`, and then `drift` 0.2 s later.
- **A write through a memory mapping that stays open can outlast the sweep.** After a second write to the same page, the tampered image stayed `ok` for the 35 s until the mapping was closed.

### What else was tried, and was right
- About 30 odd uses of `--rename`, two names for one section, and unusable or nested arguments.
- File names with newlines, quotes and bytes that aren't UTF-8; links and pipes; extreme times, sizes and offsets; files and folders that can't be read.
- 4,000 random writes, moves and removals in both folders, with renames and damaged images. The watcher and `--once` agreed with a separate model each time that the folders settled.
- 1,000 images that crash the parser among 1,000 good ones; a slow upload; 50 files rewritten nonstop; folders swapped while the watcher was idle.
- The longest table, as 30 images with 30 baselines (4 s), and with a slow reader while an approval changed.

## 2027-01-07, of 1e23d4b
A second review of the same code, looking where the one above didn't. Four more bugs, each seen in the built program, on real files. `pack` and `main` are as above, and the large files are images padded with zeros.

### 1. `--once` exits with 0 if either top folder is swapped while it reads
    mkdir pub new
    pack root=good > base
    cp base pub/a.img; truncate -s 16G pub/a.img  # Just so that reading takes a while.
    pack root=bad > pub/web-41.img
    cp base new/a.img; pack root=bad > new/web-42.img
    (sleep 0.3; mv pub old; mv new pub) &
    main --once base pub

**Right:** exit code 1, which README.md gives when a top folder's path comes to lead elsewhere. It can't be 0, since the old folder and the new one each have a drifted image, and each gives 3 by itself.

**It gave** `{"status":"ok","image":"a.img"}`, exit code 0, and nothing on standard error.

- The same happens if `pub` is a link that's repointed, which is a usual way to publish a release.
- With a drifted `new/a.img`, `a.img` is still `ok`, though no image in the folder is good by then.
- It happens with the approved folder too. Make `a1` and `a2` like `app` in the first bug above, with `web/41.img` in one and `web/42.img` in the other, and repoint the link `app` from `a1` to `a2` after 0.3 s. `web/a.img` is then `ok` by `generic.img`, which applies in neither, and the exit code is 0.

### 2. A tampered image keeps `ok` until a whole batch of other images has been checked
Start the watcher with `pub/a.img` matching a single baseline. Move in a folder of 500 images of 256 MiB, each of which takes about 0.15 s to check. A second later, overwrite `a.img` and keep writing to it, once a second.

**Right:** "it's still being written" after about 5 s (rule 7). The owner has allowed that *one large image* holds up the others, and the ticket for that line (e50c10d) that *a check that's under way* may delay it. Here no check takes long.

**It gave** that line after 72 s, once all of the others had been checked.

Every start is such a batch. With the 500 there from the start, `a.img` was `ok` first and was then overwritten with a drifted image, and closed. Its `drift` came 52 s later, after the last of the 500.

### 3. `rm -r` of many approved subfolders holds up every withdrawal for minutes
Start the watcher with 100,000 small approved files, as `app/hosts/hN/M.img` with 5 in each folder. Have `pub/web/a.img` match `app/web/41.img`, beside a different `app/web/40.img`. Then run `rm -r app/hosts; rm app/web/41.img`, which takes 2 s.

**Right:** `drift` from `web/40.img` within seconds (rule 12). The watcher reads that whole tree in 3 s at its start.

**It gave** that line after 122 s. A copy of the image that was published 3 s after the withdrawal was reported `ok`, with the baseline `web/41.img`. With one file in each folder, 30,000 folders took 26 s, and 100,000 took 145 s. Unlike in the second bug above, nothing is swapped in.

### 4. If a top folder is given as `.`, its removal can go unnoticed, and nothing more is reported
    mkdir pub; pack root=good > base; cp base pub/a.img
    (cd pub; main ../base .) &
    sleep 1; rm pub/a.img; sleep 1; rm -r pub; mkdir pub; pack root=bad > pub/a.img

**Right:** exit code 1 and "the published folder was removed or moved", so that whatever runs it can restart it. That's what it does with `$PWD` in place of `.`.

**It gave** nothing after the first `ok`, and was still running when it was stopped at 70 s, two sweeps later. So `ok` stayed the last report on a drifted `a.img`. It doesn't exit either when the approved folder is `.` and is removed that way, though README.md says that it does.

### For the owner to decide
README.md or NOTES.md allows each of these. All were seen.
- **`--once` can exit with 0 by a baseline that was withdrawn long before it ended.** `rm app/41.img` half a second into a run of 7 s still gave `ok` by `41.img`. So did removing a large approved file while it was first being read, before any image had been judged.
- **After the link to the approved folder is repointed, the old approvals pass new images for up to 30 s.** An image that was published 10 s later got `ok` by a file that only the old folder had. The watcher exited with 1 at 29 s.
- **Two uploads at once can keep it reading the whole published folder, over and over.** Each wrote 8 MB/s in pieces of 4 KB, and then one large image arrived. The system drops events during a long check, so every file is checked again, and events are dropped during that too. In a minute, each of 20 untouched images of 1 GiB got six more lines. Each pass is a batch, as in bug 2.

### What else was tried, and was right
- 522 names for files and folders, in both trees: every byte, 255 bytes that aren't UTF-8, and the characters that stand for such bytes.
- Exchanging two subfolders atomically, in either tree, and then writing in them; exchanging an approved subfolder with a file. Changing a folder's mode during an upload.
- A million random attempts to make, link, move and remove files and folders in both trees, in 25 s. The watcher kept going, and ended in agreement with `--once`.
- Signals during `--once`, which never gave exit code 0; a file under another program's lease; malformed files that were opened and closed nonstop.
- Two fast uploads into the approved folder, which held up neither `--once` nor a withdrawal for more than the reading of its large files.
- Moving in 100,000 published files during an upload (4 s); 10,000 images with 10,000 baselines (11 s); folders 1,900 deep (20 s); 3,000 images that crash the parser (63 s, with no sign of a leak).
