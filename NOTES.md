# Notes

## Open questions about the spec
None.

## Rules that must always hold
These hold with any choices, for the chosen entries.
1. It never uses more memory than I allowed, however large the tree is.
2. It never creates or changes a file.
3. If the tree holds still, I get exactly what a full sort would give, however many entries tie.
4. However the tree changes, the listing never goes backward or repeats a line.
5. An entry that stays as it is for the whole run is listed exactly once, whatever happens around it, unless old entries can't be told from new and rule 7 needs it given up. An ordinary flood of new files loses none.
6. If part of the listing no longer matches the tree, or something couldn't be read, I'm told, and the exit code isn't 0.
7. The listing ends, even if entries keep arriving faster than it's read. Whatever the clock, its length has a bound that depends only on the allowance and what the first pass found. If it gives anything up, I'm told, and the exit code isn't 0.
8. Nothing is listed that missed a choice when it was read, or that's below an excluded folder. I hand this listing to `rm`.
9. If the tree holds still, I get exactly the full listing less the unchosen lines, and the total is exactly that of my lines.
10. With `--slash`, every folder's line ends in a slash, and no other line does.
11. If the tree holds still, I get the same entries, total and exit code with `--slash` as without.
12. A pipe never gets part of a line that fits in 4,096 bytes.

## Other rules
- A name is the whole path, compared byte by byte, as `find | LC_ALL=C sort` does. The locale is ignored. Ties in age or size are broken by that path.
- Age runs oldest first and size smallest first, and `--reverse` turns the whole order around, ties included. Age is the time of last modification, and size is the length in bytes, not the blocks on disk.
- The allowance is for the process's peak resident memory, with its code and stack. The kernel's caches of folders and inodes don't count, since it takes them back by itself. The environment does, and at 2M there's only room for a few hundred kilobytes of it.
- A folder's access time isn't a change. The kernel may update it when the folder is read, as it does for `ls`.
- An entry that changes may be listed twice. A file that grows after it was listed can come up again at its new size, since fixed memory can't remember every name. The range that holds its old line is then reported as shifted.
- Folders, links and special files are entries too. The listed folder itself isn't. It may be a link, but no link below it is followed.
- Each pass looks for the listed folder by the name that was given. If it's moved or replaced, or its link is pointed elsewhere, that's a change like any other: the listing goes on with what's there now, and the ranges that differ are reported.
- Other disks that are mounted in the tree are entered. The runtime refuses /proc.
- The last pass can't see a change that's made behind it, or one that was undone before it came.
- A folder that the last pass can't find may have been moved, removed or replaced by something that isn't a folder, and may be the listed one. On a disk that doesn't report kinds, any name that it can't find is taken for a folder's.
- A new entry may go unlisted if its place has been passed, if its branch is skipped, or if it sorts after all that the first pass found. Its range is then reported.
- Once twice as many lines are printed as the first pass found entries, the listing says that entries arrive too fast, and catches up: it leaves out what was made or changed since the first pass began, and reports those ranges. It goes by each entry's time of last change (ctime), so a write, a chmod, a new hard link or a new name inside a folder counts, and the disk's clock has to agree with this machine's. A time that can't be read or is still in the future doesn't count, and an entry whose stamp comes due during the run is taken for changed.
- README.md's bound holds for a single large change too. If a tree many times the size is moved in during the run, some of it may be given up.
- A folder's change is reported when it's next read, if it has a summary. Each pass names ten folders and counts the rest. A listing by name notices only names, and one by age or size notices that too.
- The listing is checked in at most 256 ranges, and neighbors that have shifted are reported as one.
- A folder that can't be read is listed, but what's in it isn't. One that can be read but not searched gives its entries to a listing by name, and none whose age or size is needed, for the order, a choice or the total. The listed folder itself has to allow both, or the exit code is 2.
- Each path that's left out is named once, up to 100 of them. Exit code 3 takes precedence over 1.
- Fixed memory has to bound the way down a tree. A path below the folder can have 3 KiB plus 1/2048 of the allowance, which is never under 4,096 bytes. The names of subfolders that wait their turn can take 64 KiB plus 1/64 of it. That's at most 9 KiB for each level, as long as the crowded folders on the way down (those with over 1 KiB of subfolders' names) can stay open. They and the listed folder have 16 KiB for their full paths, at 128 bytes extra each, and beyond that all of a folder's subfolders have to wait. What doesn't fit is left out as "nested too deeply", and a larger `--memory` lists it.
- Sizes such as `16M` are powers of 1,024. No more than 4 GiB is used, whatever is allowed. The allowance is reserved as address space at the start, so one that the machine can't give ends the program with 102.
- A time outside the years 0 to 9999 is shown as `@SECONDS+0.NANOSECONDS` since 1970.
- A listing that takes one pass and under five seconds prints no progress. The estimate of passes to go includes the last pass.

### Choices and the total
- If `--type`, a size or an age is given twice, an entry has to meet both, so `--type file --type link` lists nothing.
- A folder that meets the choices is listed even if it holds something that's excluded or not chosen.
- Choices come out of the allowance. Each takes 704 bytes and 8 for each of its own, which makes for more passes, and if too little is left, the exit code is 2 and a larger `--memory` is asked for. About 550 short patterns fit in 2M, 800 in 4M and 15,000 in 16M. The command line has to be read before it can be refused, so one that's far too long (some 2,000 patterns at 2M) passes the allowance on its way to that exit, as a huge environment would.
- Progress, notes of change and the last check count only chosen entries. An entry that starts or stops being chosen is a change, and no other change among the unchosen is. A long pass still speaks every five seconds, even if it has found nothing.
- The unchosen cost no passes: if the chosen entries fit in one batch, there's one pass and the check.
- An entry that's ruled out by its name or kind has no need of an age or size, so it's no problem if they can't be read. Nor is it if an unchosen entry's path is too long, unless it's a folder. A folder that isn't excluded has to be read.
- The argument after `--name` or `--exclude` is the pattern, even if it starts with a dash. `]` is a plain byte, and a `/` is refused even after a backslash.
- A SIZE is a whole number of bytes, so `1.1K` is 1,126.
- A WHEN's number may be of any size, and a day is 24 hours. A time's fraction has one to nine digits. A time with an offset, a space or small letters is refused.
- If the total can't be written, exit code 4 or 141 takes precedence over 1 and 3, and nothing more is said.
- An entry that's listed twice counts twice in the total. Asking for the total doesn't make a listing by name notice a change of size.

### Slashes
- A folder's slash doesn't count toward the longest path.
- With `--slash`, a folder that's replaced by something else of the same name, or the other way around, is a change even in a listing by name. Both may be listed, as `a` and `a/`.
- The ends of a shifted range have their slashes, ahead of any size or time, as in `shop/cache/ (4096)`. They're still escaped with `--null`, as every note is.
