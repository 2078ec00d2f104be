# noroom

Lists everything below a folder by name, age or size, in a fixed amount of memory and with no temporary files. It's for a Linux server whose disk is full and whose folders hold millions of entries.

    stet build -o noroom

    ./noroom shop > listing                   # by name, as `find shop -mindepth 1 | LC_ALL=C sort`
    ./noroom shop --by size --reverse | head  # the largest
    ./noroom shop --by age --memory 4M        # oldest first, in 4 MiB
    ./noroom shop --slash                     # with a / after each folder
    ./noroom shop --null --quiet | xargs -0 ls -d
    ./noroom shop --type file --larger-than 100M --older-than 30d --exclude keep --total

The allowance is 16 MiB unless you give one, and can be as little as 2 MiB. A line has the size in bytes or the time in UTC and a tab, if it's sorted by one, and then the path. Bytes that could forge a line or control a terminal are written as `\x0a`, and a backslash as `\\`. Give other programs `--null`, which leaves paths as they are.

Progress and changes go to standard error:

    noroom: pass 2: listed 600,613 of about 2,010,100 (29%), about 6 passes and 2s to go
    noroom: pass 7: shop/99/99 has changed since pass 1 (had 200 entries, now 187)
    noroom: lines 1 to 8,192 may have shifted (8,192 listed, 8,193 there now): from the start up to shop/00/40/order-b812.json

| Exit code | Meaning |
|-|-|
| 0 | The listing matched the tree when it was checked at the end. |
| 1 | It's in order, but the ranges that were named may have shifted. |
| 2 | An option is wrong, the choices don't fit in the allowance, or the folder can't be opened. |
| 3 | Something couldn't be read, and is left out. |
| 4 | The output couldn't be written. It's 141 if the reader went away. |

## Showing which lines are folders
With `--slash`, a folder's path ends in one `/`, even if it's empty or can't be read. No other path does, not even that of a link to a folder.

    shop/cache.old
    shop/cache/
    shop/cache/a.tmp
    shop/index.html

The slash counts in the order, and in ties of age or size, so `shop/cache/` comes after `shop/cache.old`, though `shop/cache` comes before it. That keeps a listing by name sorted for `LC_ALL=C comm`. Compare it with another that has slashes, and if any name needs an escape, use `--null` and `comm -z`.

The entries, the total and the exit code on a still tree are the same as without it. Patterns match a folder's name without its slash. The ends of a shifted range have their slashes, and other notes don't.

## Choosing entries
An entry is listed only if it meets every choice. A link is judged as itself, and a folder that isn't chosen is still entered.

| Option | Chooses an entry if |
|-|-|
| `--type KIND` | it's a `file`, `folder`, `link` or `other` |
| `--name PATTERN` | its own name matches this, or another `--name` |
| `--larger-than SIZE`, `--smaller-than SIZE` | its length is strictly so. SIZE is like `0`, `4096` or `100M` |
| `--older-than WHEN`, `--newer-than WHEN` | it was modified strictly before, or after. WHEN is like `90s`, `15m`, `12h` or `30d` before the run began, `2026-12-01` in UTC, or `2026-12-01T08:30:00Z`, which may have a fraction |
| `--exclude PATTERN` | its own name doesn't match, and nor does that of a folder above it, short of the listed one. An excluded folder is never opened |

A pattern matches a whole name, byte by byte. `*` is any run of bytes, even none or a leading dot, `?` is one byte, and a backslash makes the next byte plain. It can't be empty, have a `/` or an unescaped `[`, or end in a lone backslash.

A folder that's chosen may hold entries that aren't, or are excluded. So add `--type file` before you hand a listing to `rm`, or at least don't give it `-r`.

`--total` ends standard error with the sums for the lines that were printed, each as it was when read. It does so even with `--quiet`, if the exit code is 0, 1 or 3.

    noroom: total: 1,204 entries, 5,000,000 bytes long, 7,340,032 bytes on disk (8,192 of them hard-linked)

On disk means allocated blocks, and a folder counts only its own. Anything else that has several hard links counts on each of its lines, though removing it may free nothing. A listing by name is slower with a total, a size or an age, since each pass then has to look up every entry that its name and kind don't rule out.

## How it works
1. Each pass walks the tree, keeps the chosen entries in one window of the order, and prints them sorted. If they stop fitting, it narrows the window (src/listing.stet, src/batch.stet).
2. The first pass also takes a sample, from which the later windows are planned (src/survey.stet).
3. The largest branches get a summary of the ages or sizes that they have left to list. Later passes skip a branch that's finished or not yet due, and report a folder that has changed (src/branches.stet).
4. A last pass compares the tree with fingerprints of what was printed, range by range (src/ledger.stet).

If entries arrive so fast that they double the listing, it says so, and from then on leaves out what's new or changed since the first pass. The last pass names those ranges.

Less memory means more passes. These times are for two million files, with the kernel's caches warm:

| Tree | Order | Allowance | Passes | Time |
|-|-|-|-:|-:|
| One folder | name | 16M | 8 | 4 s |
| One folder | size | 16M | 9 | 35 s |
| 10,000 folders | name | 2M | 239 | 3 s |
| 10,000 folders, filled one after another | age | 2M | 338 | 19 s |
| 10,000 folders, with all sizes in each | size | 2M | 308 | 275 s |

Entries that aren't chosen cost no passes. Finding and totaling 1,673 large files among two million takes one pass and the check, and 6 s.

## What's proved, and what isn't
### It creates and changes no file
The compiler checks that the program only reads files, and runs no other program.

### A still tree is listed as a full sort would list it
Here and below, the entries are the chosen ones.

**Proved:**
- The keys that stand for entries compare just as the entries do, in all six orders, and each gives its entry back (src/order.stet). That takes for granted that a path has no zero byte, and that its age or size suits the order.
- However often a batch narrows, it holds every key that it was offered and that's in its window, and no other. Sorting it loses and alters none (src/batch.stet, src/key_list.stet).
- Each window begins where the last one ended. If the listing finishes, every key that the first pass found has gone to the printer, unless the pass for its window didn't find it again, or left it out as new or changed. A pass prints only keys that it found (src/listing.stet).
- A branch is skipped only if no entry that its summary covers is in the window. Each step that makes a summary keeps covering the entries that are still to come: noting one, skipping a subfolder, and leaving a folder (src/span.stet, src/branches.stet).

**Only tested:** that the walk finds every entry with its right age or size, and takes those steps in the right order; that a batch's sort puts it in order; that the passes come to an end, however fast entries arrive; that only new or changed entries are left out to that end; and how a key is turned into a line and written. Whole listings are compared with a plain sort, on random trees with a tiny batch and on real ones of up to two million files (slow/millions.sh). Tests also show that an entry that doesn't change is listed once while others change around it.

### It lists just what was chosen
**Proved:**
- Once a pattern has been read, it matches exactly the names that its `*`, `?` and plain bytes allow (src/pattern.stet).
- When the walk examines an entry, and neither finds it gone nor reports a problem with it, it hands it on for listing if, and only if, its name isn't excluded and it meets every choice, by the kind, size and time that were read. An excluded folder isn't put among those that wait to be entered (src/choices.stet, src/walker.stet).

**Only tested:** how patterns, sizes and times are read from the command line; that the walk enters only the folders that wait, so that nothing below an excluded one is reached; that the listing takes only what the walk hands on; and that the unchosen cost no passes and aren't counted or reported. Listings with random choices are compared with a plain filter and sort, on still and changing trees, and test/chosen.py compares them with `find` on a real disk.

### Only folders get a slash
**Proved:** when the walk hands on an entry, its path is its folder's path and its name, and then one slash if, and only if, slashes were asked for and it was read as a folder. What the walk examines and doesn't hand on gets none, and the slash never makes an entry too deep (src/walker.stet). What's proved of keys and of choices holds with slashes too.

**Only tested:** that the option reaches the walk; that the walk takes a slash off again before its next step; that the slash ends the line as it's written, and the ends of a range in a note; and that whole runs have the same entries, total and exit code with it as without. test/slashes.py checks that on a real disk, and gives the listings to `comm`.

### The total is that of the lines
**Proved:** an entry's length, blocks and mark for hard links are read back from the batch's form just as they were written; each key in a batch keeps what it was offered with, through narrowing and sorting; and adding an entry to the total rounds and wraps nothing (src/room.stet, src/batch.stet, src/key_list.stet).

**Only tested:** that those figures are the ones that the disk gave for that entry, that each printed line is added once and no other is, and how the total is worded. test/chosen.py compares it with `find`'s figures, also while `rm` is removing the entries.

### It never goes backward or repeats a line
This is **checked on every line as it runs.** It's proved that, given that check, the printed keys only rise. The program would stop before it printed one out of order.

### It says when the listing can't be trusted
**Proved:** the listing's exit code isn't 0 if any pass met a problem, or if a range was named as shifted.

**Only tested:** that each failed read counts as a problem and is named; that the named ranges cover every difference that the last pass saw, even if the listed folder itself was replaced; and that `main` exits with that code. On a real disk, test/shifted.py checks the ranges' lines, counts and ends, and test/denied.py checks folders that can't be read or searched. Progress, estimates and escaping are only tested too.

Changes are noticed by 64-bit fingerprints, and summaries are found by 128 bits of a path's SHA-256, so both rely on there being no collision.

### It stays within its allowance
**Proved:** the shares of memory that the budget counts add up to no more than the allowance, making room for the choices doesn't change that sum, and no list of keys holds more than the room it was given.

**Only tested:** that the budget counts everything, and that the code, the runtime and the other parts fit in their shares. Those sizes are measured, so they can change with the toolchain or the kernel.
- test/memory.py measures the peak at 2M and 4M, on deep, wide and crowded trees.
- test/allowances.py measures it from 2M to 4G, with the longest paths and notes up to 128M. It also estimates what the peak would be if all that's reserved were touched, and measures it from 2M to 16M with a total and nearly as many patterns as fit.
- slow/full_batches.py measures it from 40M to 128M with full batches, where it has reached 94%.

These were measured with transparent huge pages set to `madvise`, and not to `always`.

## Running the checks
    stet prove --thorough
    stet test --thorough --scripts

Without `--thorough`, the scripts get a development build. Its code alone takes over 2 MiB, so those that measure memory fail. The scripts in slow/ are run by hand, with the built program's full path in `PROGRAM`.
