# noroom

Lists everything below a folder by name, age or size, in a fixed amount of memory and with no temporary files. It's for a Linux server whose disk is full and whose folders hold millions of entries.

    stet build -o noroom

    ./noroom shop > listing                   # by name, as `find shop -mindepth 1 | LC_ALL=C sort`
    ./noroom shop --by size --reverse | head  # the largest
    ./noroom shop --by age --memory 4M        # oldest first, in 4 MiB
    ./noroom shop --null --quiet | xargs -0 ls -d

The allowance is 16 MiB unless you give one, and can be as little as 2 MiB. A line has the size in bytes or the time in UTC and a tab, if it's sorted by one, and then the path. Bytes that could forge a line or control a terminal are written as `\x0a`, and a backslash as `\\`. Give other programs `--null`, which leaves paths as they are.

Progress and changes go to standard error:

    noroom: pass 2: listed 600,613 of about 2,010,100 (29%), about 6 passes and 2s to go
    noroom: pass 7: shop/99/99 has changed since pass 1 (had 200 entries, now 187)
    noroom: lines 1 to 8,192 may have shifted (8,192 listed, 8,193 there now): from the start up to shop/00/40/order-b812.json

| Exit code | Meaning |
|-|-|
| 0 | The listing matched the tree when it was checked at the end. |
| 1 | It's in order, but the ranges that were named may have shifted. |
| 2 | An option is wrong, or the folder can't be opened. |
| 3 | Something couldn't be read, and is left out. |
| 4 | The output couldn't be written. It's 141 if the reader went away. |

## How it works
1. Each pass walks the tree, keeps the entries in one window of the order, and prints them sorted. If they stop fitting, it narrows the window (src/listing.stet, src/batch.stet).
2. The first pass also takes a sample, from which the later windows are planned (src/survey.stet).
3. The largest branches get a summary of the ages or sizes that they have left to list. Later passes skip a branch that's finished or not yet due, and report a folder that has changed (src/branches.stet).
4. A last pass compares the tree with fingerprints of what was printed, range by range (src/ledger.stet).

If entries arrive so fast that they double the listing, it says so, and from then on leaves out what's new or changed since the first pass. The last pass names those ranges.

Less memory means more passes. These times are for two million files, with the kernel's caches warm:

| Tree | Order | Allowance | Passes | Time |
|-|-|-|-:|-:|
| One folder | name | 16M | 8 | 4 s |
| One folder | size | 16M | 9 | 35 s |
| 10,000 folders | name | 2M | 239 | 3 s |
| 10,000 folders, filled one after another | age | 2M | 338 | 19 s |
| 10,000 folders, with all sizes in each | size | 2M | 308 | 275 s |

## What's proved, and what isn't
### It creates and changes no file
The compiler checks that the program only reads files, and runs no other program.

### A still tree is listed as a full sort would list it
**Proved:**
- The keys that stand for entries compare just as the entries do, in all six orders, and each gives its entry back (src/order.stet). That takes for granted that a path has no zero byte, and that its age or size suits the order.
- However often a batch narrows, it holds every key that it was offered and that's in its window, and no other. Sorting it loses and alters none (src/batch.stet, src/key_list.stet).
- Each window begins where the last one ended. If the listing finishes, every key that the first pass found has gone to the printer, unless the pass for its window didn't find it again, or left it out as new or changed. A pass prints only keys that it found (src/listing.stet).
- A branch is skipped only if no entry that its summary covers is in the window. Each step that makes a summary keeps covering the entries that are still to come: noting one, skipping a subfolder, and leaving a folder (src/span.stet, src/branches.stet).

**Only tested:** that the walk finds every entry with its right age or size, and takes those steps in the right order; that a batch's sort puts it in order; that the passes come to an end, however fast entries arrive; that only new or changed entries are left out to that end; and how a key is turned into a line and written. Whole listings are compared with a plain sort, on random trees with a tiny batch and on real ones of up to two million files (slow/millions.sh). Tests also show that an entry that doesn't change is listed once while others change around it.

### It never goes backward or repeats a line
This is **checked on every line as it runs.** It's proved that, given that check, the printed keys only rise. The program would stop before it printed one out of order.

### It says when the listing can't be trusted
**Proved:** the listing's exit code isn't 0 if any pass met a problem, or if a range was named as shifted.

**Only tested:** that each failed read counts as a problem and is named; that the named ranges cover every difference that the last pass saw, even if the listed folder itself was replaced; and that `main` exits with that code. On a real disk, test/shifted.py checks the ranges' lines, counts and ends, and test/denied.py checks folders that can't be read or searched. Progress, estimates and escaping are only tested too.

Changes are noticed by 64-bit fingerprints, and summaries are found by 128 bits of a path's SHA-256, so both rely on there being no collision.

### It stays within its allowance
**Proved:** the shares of memory that the budget counts add up to no more than the allowance, and no list of keys holds more than the room it was given.

**Only tested:** that the budget counts everything, and that the code, the runtime and the other parts fit in their shares. Those sizes are measured, so they can change with the toolchain or the kernel.
- test/memory.py measures the peak at 2M and 4M, on deep, wide and crowded trees.
- test/allowances.py measures it from 2M to 4G, with the longest paths and notes up to 128M. It also estimates what the peak would be if all that's reserved were touched.
- slow/full_batches.py measures it from 40M to 128M with full batches, where it has reached 94%.

These were measured with transparent huge pages set to `madvise`, and not to `always`.

## Running the checks
    stet prove --thorough
    stet test --thorough --scripts

Without `--thorough`, the scripts get a development build. Its code alone takes over 2 MiB, so those that measure memory fail. The scripts in slow/ are run by hand, with the built program's full path in `PROGRAM`.
