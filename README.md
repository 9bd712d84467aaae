# Section Digest Watcher
Watches a folder of machine images, and reports the sections that differ from an approved baseline.
