# Notes

## Open questions
- **What is the container's layout?** SPEC.md doesn't give one, so this project defines it, in FORMAT.md.
- **Is there one baseline, or one for each image?** For now there's one: an approved image, which every published image is compared with.
- **Can a digest in the table be taken at its word?** SPEC.md only asks that digests be compared. But then an image whose contents were altered, and whose table wasn't, would pass. So each section is hashed too, and an image that disagrees with its own table is malformed. The price is that every check reads the whole file.
- **If an image names a section twice, are its other sections compared?** For now they aren't. A malformed image gets no drift report at all.

## Rules that must always hold
1. Two images that differ only in the order of their sections, or in trailing zero padding, never produce a drift report.
2. Every section that was added, removed or changed is named in the report exactly once, under one kind of change, and no other is named.
3. An image that names a section twice is reported as malformed, and neither copy is compared.
4. Every section range that the parser reports lies inside the file.
5. A file that crashes the parser doesn't stop the watcher, and the next file gets a fresh parser.
6. Every new or changed file under the folder gets a report, and one that couldn't be checked is never reported as matching.
