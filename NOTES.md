# Notes

## Open questions about the spec
SPEC.md is a short brief, so these were decided without the owner.
- **What is a name?** It's the whole path, compared byte by byte, as `find | LC_ALL=C sort` does. The locale is ignored. Ties in age or size are broken by that path.
- **Which way do age and size run?** Oldest first and smallest first, and `--reverse` turns the whole order around, ties included. Age is the time of last modification, and size is the length in bytes, not the blocks on disk.
- **What counts against the allowance?** The process's peak resident memory, with its code and stack. The kernel's caches of folders and inodes don't, since it takes them back by itself.
- **May an entry that changes be listed twice?** Yes. A file that grows after it was listed can come up again at its new size, since fixed memory can't remember every name. The range that holds its old line is then reported as shifted.

## Rules that must always hold
1. It never uses more memory than I allowed, however large the tree is.
2. It never creates or changes a file.
3. If the tree holds still, I get exactly what a full sort would give, however many entries tie.
4. However the tree changes, the listing never goes backward or repeats a line.
5. An entry that stays as it is for the whole run is listed exactly once, whatever happens around it.
6. If part of the listing no longer matches the tree, or something couldn't be read, I'm told, and the exit code isn't 0.
