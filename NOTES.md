# Notes

## Open questions about the spec
None.

## Rules that must always hold
These hold with any choices, for the chosen entries.
1. It never uses more memory than I allowed, however large the tree is.
2. It never creates or changes a file.
3. If the tree holds still, I get exactly what a full sort would give, less the unchosen lines, however many entries tie. The total is exactly that of my lines. The entries, the total and the exit code are the same with `--slash` as without.
4. However the tree changes, the listing never goes backward or repeats a line.
5. An entry that stays as it is for the whole run is listed exactly once, whatever happens around it, unless old entries can't be told from new and rule 7 needs it given up. An ordinary flood of new files loses none.
6. If part of the listing no longer matches the tree, or something couldn't be read or was given up, I'm told, and the exit code isn't 0. README.md lists the changes that can go unseen.
7. The listing ends, even if entries keep arriving faster than it's read. Whatever the clock, its length has a bound that depends only on the allowance and what the first pass found.
8. Nothing is listed that missed a choice when it was read, or that's below an excluded folder. I hand this listing to `rm`.
9. With `--slash`, every folder's line ends in a slash, and no other line does.
10. A pipe never gets part of a line that fits in 4,096 bytes.

## Other rules
### Entries and their order
- Ties in age or size are broken by the whole path, byte by byte, and `--reverse` turns them around too.
- The listed folder may be a link, but no link below it is followed.
- Other disks that are mounted in the tree are entered. The runtime refuses /proc.
- A time outside the years 0 to 9999 is shown as `@SECONDS+0.NANOSECONDS` since 1970.

### Memory
- The allowance is for the process's peak resident memory, with its code and stack. The kernel's caches of folders and inodes don't count, since it takes them back by itself. The environment does, and at 2M there's only room for a few hundred kilobytes of it.
- No more than 4 GiB is used, whatever is allowed. The allowance is reserved as address space at the start, so one that the machine can't give ends the program with 102.
- Fixed memory has to bound the way down a tree. What doesn't fit these limits is left out as "nested too deeply", and a larger `--memory` lists it.
  - A path below the folder can have 3 KiB plus 1/2048 of the allowance, which is never under 4,096 bytes.
  - The names of subfolders that wait their turn can take 64 KiB plus 1/64 of it. That's at most 9 KiB for each level, as long as the crowded folders on the way down (those with over 1 KiB of subfolders' names) can stay open.
  - Those folders and the listed one have 16 KiB for their full paths, at 128 bytes extra each. Beyond that, all of a folder's subfolders have to wait.
- Choices come out of the allowance. Each takes 704 bytes and 8 for each of its own, which makes for more passes. About 550 short patterns fit in 2M, 800 in 4M and 15,000 in 16M. The command line has to be read before it can be refused, so one that's far too long (some 2,000 patterns at 2M) passes the allowance on its way to exit code 2, as a huge environment would.

### Choices
- If `--type`, a size or an age is given twice, an entry has to meet both, so `--type file --type link` lists nothing.
- The argument after `--name` or `--exclude` is the pattern, even if it starts with a dash. `]` is a plain byte, and a `/` is refused even after a backslash.
- Sizes such as `16M` are powers of 1,024. A SIZE is a whole number of bytes, so `1.1K` is 1,126.
- A WHEN's number may be of any size, and a day is 24 hours. A time's fraction has one to nine digits. A time with an offset, a space or small letters is refused.

### Changes
- A folder's access time isn't a change. The kernel may update it when the folder is read, as it does for `ls`.
- A listing by name notices only names, even with a total, and one by age or size notices that too. With `--slash`, a folder that's replaced by something else of the same name, or the other way around, is a change in any order, and both may be listed, as `a` and `a/`.
- Progress, notes of change and the last pass count only chosen entries. An entry that starts or stops being chosen is a change, and no other change among the unchosen is.
- An entry that changes may be listed twice, and then counts twice in the total. A file that grows after it was listed can come up again at its new size, since fixed memory can't remember every name. The range that holds its old line is then reported as shifted.
- A new entry may go unlisted if its place has been passed, if its branch is skipped, or if it sorts after all that the first pass found. Its range is then reported.
- Each pass looks for the listed folder by the name that was given. If it's moved or replaced, or its link is pointed elsewhere, the listing goes on with what's there now, and the ranges that differ are reported.
- A folder that the last pass can't find may have been moved, removed or replaced by something that isn't a folder, and may be the listed one. On a disk that doesn't report kinds, any name that it can't find is taken for a folder's.
- A file whose name is always read but never found, as might happen on a network or FUSE disk, is taken for removed. If its size or age is needed, it's left out in silence, and the exit code can be 0.
- Catching up goes by each entry's time of last change (ctime), so a write, a chmod or a new name inside a folder counts. A time that can't be read or is still in the future doesn't count, and an entry whose stamp comes due during the run is taken for changed.
- If a tree many times the size is moved in during the run, even just once, the bound may make the listing give some of it up.

### What can't be read
- A folder that can't be read is listed, but what's in it isn't. One that can be read but not searched gives its entries to a listing by name, and none whose age or size is needed, for the order, a choice or the total. The listed folder itself has to allow both, or the exit code is 2.
- An entry that's ruled out by its name or kind has no need of an age or size, so it's no problem if they can't be read. Nor is it if an unchosen entry's path is too long, unless it's a folder. A folder that isn't excluded has to be read.
- From a working folder whose full path is over 4,096 bytes, a relative FOLDER, or none, is refused with "access is denied" and exit code 2.
- A folder that's swapped with a link and back just as it's opened may be reported as "access is denied", with exit code 3, though it can be read. The link isn't followed.

### Notes and exit codes
- A listing that takes one pass and under five seconds prints no progress. A long pass speaks every five seconds, even if it has found nothing. The estimate of passes to go includes the last pass.
- A folder's change is reported when it's next read, if it has a summary. Each pass names ten folders and counts the rest.
- The listing is checked in at most 256 ranges, and neighbors that have shifted are reported as one. A range's ends have their size or time after any slash, as in `shop/cache/ (4096)`.
- Each path that's left out is named once, up to 100 of them.
- Paths in notes are escaped, even with `--null`.
- Exit code 3 takes precedence over 1. If the total can't be written, 4 or 141 takes precedence over both, and nothing more is said.
