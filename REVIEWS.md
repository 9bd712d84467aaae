# Reviews

## 2027-01-07, of c6ef0be
Three bugs, all with an approved folder. Each was seen in the built program, on real files.

### 1. Renaming or replacing an approved file while that folder is being read gives a false `ok`, and `--once` exits with 0
In an empty folder, where `pack` runs test/pack.py and `main` is the built program:

    mkdir -p app/db app/web pub/web
    pack root=generic > app/generic.img
    pack root=web > app/web/41.img
    pack root=db > app/db/1.img; truncate -s 16G app/db/1.img  # Just so that reading takes a while.
    pack root=generic > pub/web/a.img
    (sleep 0.3; mv app/web/41.img app/web/42.img) &
    main --once app pub

**Right:** `drift`, with `root` changed, from `web/41.img` or `web/42.img`, and exit code 3, as it is without the `mv`. The approved `web` was never empty, so `generic.img` never applied (README.md, and rule 10 in NOTES.md). NOTES.md also says that renaming or replacing a file or a folder causes no lines in between.

**It gave** `{"status":"ok","image":"web/a.img","baseline":"generic.img"}`, exit code 0, and nothing on standard error.

- The same happens with `cp new.img app/web/42.img; rm app/web/41.img`, which is the usual way to move on to a new release, and when `app/web` is swapped for another folder.
- An image that matches `web/41.img` gets a false `drift` from `generic.img`.
- The watcher prints the same false line at its start, and the true one 0.4 s later.
- So does a watcher that's already running. Move a small `app/db/0.img`, a large `app/db/1.img` and `app/web/42.tmp` into place and remove `41.img`, all at once. Then rename `42.tmp` to `42.img` while the large one is being read.

### 2. Swapping in a large approved tree leaves the withdrawn baselines in force for minutes
Start the watcher with 100,000 small approved files, as `app/hosts/hN/oldM.img` with 100 in each folder, and a published `hosts/h0/a.img` that matches them. Make `new/hN/newM.img` likewise, with another digest. Then run `mv app/hosts old; mv new app/hosts`.

**Right:** `drift` from a new baseline within seconds (rule 12). `--once` reads the whole new tree and gives that line in 2 s.

**It gave** that line after 133 s. An image that was published 8 s after the swap was reported `ok`, with a baseline that had been withdrawn. With 50,000 files it took 35 s. Moving the 100,000 away with no successors took under 1 s.

### 3. An image that has gained one hard link and lost one keeps `ok` for 32 s after its baseline is withdrawn
Start the watcher with `pub/a.img` matching `app/41.img`, and a different `app/40.img`. After the first line, run `ln pub/a.img snap; rm snap; sleep 1; rm app/41.img`. Rotating a snapshot does the same: `cp -al pub snap2; rm -r snap1`.

**Right:** `drift` from `40.img` within seconds. README.md and NOTES.md both say that an image that has only gained or lost hard links doesn't wait for the sweep. Without `rm snap`, the line comes in 0.4 s.

**It gave** that line 31 s after the withdrawal, at the next sweep.

### For the owner to decide
README.md or NOTES.md allows each of these, but each lets a bad image pass. All were seen.
- **A link to a folder doesn't keep the folder above from applying.** If `app/web` is a symbolic link to a folder of releases, `web/a.img` is compared with the files at the top. If it matches one, it's `ok` and `--once` exits with 0. The link is named on standard error.
- **`--once` can exit with 0 though a drifted image was published throughout.** Run `mv pub/web pub/web2` while an earlier image is being read, and nothing in that folder gets a line.
- **An image that's replaced or removed while it's being read still gets its verdict.** After `mv tampered pub/a` in the middle of the read, `--once` prints `ok` for `a` and exits with 0. The watcher prints `ok`, and then `drift` 0.2 s later.
- **A write through a memory mapping that stays open can outlast the sweep.** After a second write to the same page, the tampered image stayed `ok` for the 35 s until the mapping was closed.

### What else was tried, and was right
- About 30 odd uses of `--rename`, two names for one section, and unusable or nested arguments.
- File names with newlines, quotes and bytes that aren't UTF-8; links and pipes; extreme times, sizes and offsets; files and folders that can't be read.
- 4,000 random writes, moves and removals in both folders, with renames and damaged images. The watcher and `--once` agreed with a separate model each time that the folders settled.
- 1,000 images that crash the parser among 1,000 good ones; a slow upload; 50 files rewritten nonstop; folders swapped while the watcher was idle.
- The longest table, as 30 images with 30 baselines (4 s), and with a slow reader while an approval changed.
