# noroom

Lists everything below a folder by name, age or size, in a fixed amount of memory and with no temporary files. It's for a Linux server whose disk is full and whose folders hold millions of entries.

    stet build -o noroom

    ./noroom shop > listing                   # by name, as `find shop -mindepth 1 | LC_ALL=C sort`
    ./noroom shop --by size --reverse | head  # the largest
    ./noroom shop --by age --memory 4M        # oldest first, in 4 MiB
    ./noroom shop --slash                     # with a / after each folder
    ./noroom shop --null --quiet | xargs -0 ls -d
    ./noroom shop --type file --larger-than 100M --older-than 30d --exclude keep --total

The allowance is 16 MiB unless you give one, and can be as little as 2 MiB. A line has the size in bytes or the time in UTC and a tab, if it's sorted by one, and then the path. Bytes that could forge a line or control a terminal are written as `\x0a`, and a backslash as `\\`. Give other programs `--null`, which leaves paths as they are.

However the program is killed, a pipe gets only whole lines. **A line of over 4,096 bytes with its ending, or output to a file, may still be cut,** and half a path can name something else. So check the exit code before you give a saved listing to `rm`.

Progress and changes go to standard error:

    noroom: pass 2: listed 600,613 of about 2,010,100 (29%), about 6 passes and 2s to go
    noroom: pass 7: shop/99/99 has changed since pass 1 (had 200 entries, now 187)
    noroom: lines 1 to 8,192 may have shifted (8,192 listed, 8,193 there now): from the start up to shop/00/40/order-b812.json

| Exit code | Meaning |
|-|-|
| 0 | The listing matched the tree when it was checked at the end. |
| 1 | It's in order, but the ranges that were named may have shifted or were given up, or the last pass couldn't find a folder. |
| 2 | An option is wrong, the choices don't fit in the allowance, or the folder can't be opened. |
| 3 | Something couldn't be read, and is left out. |
| 4 | The listing or the total couldn't be written. It's 141 if its reader went away. Losing any other note changes no exit code. |

## Showing which lines are folders
With `--slash`, a folder's path ends in one `/`, even if it's empty or can't be read. No other path does, not even that of a link to a folder.

    shop/cache.old
    shop/cache/
    shop/cache/a.tmp
    shop/index.html

The slash counts in the order, and in ties of age or size, so `shop/cache/` comes after `shop/cache.old`, though `shop/cache` comes before it. That keeps a listing by name sorted for `LC_ALL=C comm`. Compare it with another that has slashes, and if any name needs an escape, use `--null` and `comm -z`.

The entries, the total and the exit code on a still tree are the same as without it. Patterns match a folder's name without its slash. The ends of a shifted range have their slashes, and other notes don't.

## Choosing entries
An entry is listed only if it meets every choice. A link is judged as itself, and a folder that isn't chosen is still entered.

| Option | Chooses an entry if |
|-|-|
| `--type KIND` | it's a `file`, `folder`, `link` or `other` |
| `--name PATTERN` | its own name matches this, or another `--name` |
| `--larger-than SIZE`, `--smaller-than SIZE` | its length is strictly so. SIZE is like `0`, `4096` or `100M` |
| `--older-than WHEN`, `--newer-than WHEN` | it was modified strictly before, or after. WHEN is like `90s`, `15m`, `12h` or `30d` before the run began, `2026-12-01` in UTC, or `2026-12-01T08:30:00Z`, which may have a fraction |
| `--exclude PATTERN` | its own name doesn't match, and nor does that of a folder above it, short of the listed one. An excluded folder is never opened |

A pattern matches a whole name, byte by byte. `*` is any run of bytes, even none or a leading dot, `?` is one byte, and a backslash makes the next byte plain. It can't be empty, have a `/` or an unescaped `[`, or end in a lone backslash.

A folder that's chosen may hold entries that aren't, or are excluded. So add `--type file` before you hand a listing to `rm`, or at least don't give it `-r`.

`--total` ends standard error with the sums for the lines that were printed, each as it was when read. It does so even with `--quiet`, if the exit code is 0, 1 or 3.

    noroom: total: 1,204 entries, 5,000,000 bytes long, 7,340,032 bytes on disk (8,192 of them hard-linked)

On disk means allocated blocks, and a folder counts only its own. Anything else that has several hard links counts on each of its lines, though removing it may free nothing. A listing by name is slower with a total, a size or an age, since each pass then has to look up every entry that its name and kind don't rule out.

## How it works
1. Each pass walks the tree, keeps the chosen entries in one window of the order, and prints them sorted. If they stop fitting, it narrows the window (src/listing.stet, src/batch.stet).
2. The first pass also takes a sample, from which the later windows are planned (src/survey.stet).
3. The largest branches get a summary of the ages or sizes that they have left to list. Later passes skip a branch that's finished or not yet due, and report a folder that has changed (src/branches.stet).
4. A last pass compares the tree with fingerprints of what was printed, range by range (src/ledger.stet).

Less memory means more passes. These times are for two million files, with the kernel's caches warm:

| Tree | Order | Allowance | Passes | Time |
|-|-|-|-:|-:|
| One folder | name | 16M | 8 | 4 s |
| One folder | size | 16M | 9 | 35 s |
| 10,000 folders | name | 2M | 239 | 3 s |
| 10,000 folders, filled one after another | age | 2M | 338 | 19 s |
| 10,000 folders, with all sizes in each | size | 2M | 308 | 275 s |

Entries that aren't chosen cost no passes. Finding and totaling 1,673 large files among two million takes one pass and the check, and 6 s.

## When the tree changes
### Folders that move
If the last pass reads a folder's name and then can't find that folder, it says so, whatever the choices and even with `--quiet`, and the exit code is 1 or 3. It names ten such folders and counts the rest. An excluded folder isn't looked for.

    noroom: pass 7: can't find shop/queue-41 any more, so what it held may be missing

The last pass takes time, so these moves can still go unseen. The first four can leave entries out with exit code 0, if the earlier passes missed them too.
- An entry moves from a folder that's still to be read into one that has been read.
- An entry is renamed while the folder that it's in is being read, so that the system gives neither name.
- A folder moves, and another folder takes its name before it's opened. On a disk that doesn't report kinds, that goes for a file or a link that takes its name too.
- Something that isn't a folder moves between the reading of its name and of its size or age.
- An entry moves once the last pass has read it, or moves back before that.

### Entries that keep arriving
If entries arrive so fast that they double the listing, it says so, and from then on leaves out what's new or changed since the first pass began. A new hard link to a file counts as a change to it. The last pass names those ranges. That's called catching up. With a sound clock it loses no unchanged entry, and is enough for an ordinary flood.

But new entries can pass for old ones, if their folder was renamed or can't be searched, or the disk's clock is wrong. So there's a rule that needs no clock. Say that the first pass found N entries, and that a batch has room for B, which is about 7,000 at 2M, 310,000 at 16M, and never more than one for each 40 bytes of the allowance.

> The listing may have 3N + B lines, and two more for each of the N entries that it has got past. Whenever it has more, it skips ahead to where it may have that many, and **gives up all but the last batch on the way**, changed or not.

So **no listing has more than 5N + 3B lines.** It goes by the first pass's sample to tell how far it has got. An ordinary flood stays within 3N + B, and never meets the rule. If anything is given up, the exit code is 1 or 3, and it says so each time, even with `--quiet`:

    noroom: pass 24: so that the listing can end, it gave up the entries from shop/queue-16/0412.json to shop/queue-16/9370.json

## What's proved, and what isn't
Below, the entries are the chosen ones. A *window* is the stretch of the order that one pass lists, a *batch* holds that pass's entries, and a *key* is the bytes that an entry is sorted by.

Most proofs cover single steps, and not a whole run. For every rule, these parts are **only tested:**
- **Options:** that each one is read correctly and takes effect, including patterns, sizes and times.
- **Reading the tree:** that every entry is found; that its kind, size, time and blocks are its own, and not those of a link's target; and that whatever can't be read is reported and left out.
- **Joining the steps:** that each pass takes the proved steps in the right order, for just the entries that it read.
- **Writing:** how lines and notes are worded, escaped and written.

### It creates and changes no file
The compiler checks that the program only reads files, and runs no other program.

### A still tree is listed as a full sort would list it
**Proved:**
- Keys compare just as their entries do, in all six orders, and each gives its entry back. That assumes that a path has no zero byte, and that a key is made from the age or size that the order asks for (src/order.stet).
- A batch holds every key that it was given and that's in its window, and no other, however often the window narrows. Sorting it loses and alters none (src/batch.stet, src/key_list.stet).
- Each window begins where the last one ended, and a pass prints only what it found. If the listing finishes, it has printed all that the first pass found, except what a later pass didn't find again, left out while catching up with new entries, or gave up (src/listing.stet).
- A branch is skipped only if its summary shows that it has nothing in the window. No step in making a summary forgets an entry that's still to be listed (src/span.stet, src/branches.stet).

**Only tested:** that sorting a batch puts it in order. Whole listings are compared with a plain sort, on random trees with a tiny batch and on real ones of up to two million files (slow/millions.sh).

### On a changing tree, it lists what stays the same, and it ends
**Proved:** whatever the tree and the clocks do, a listing has at most 5N + 3B lines, and nothing is given up until it has more than 3N + B (src/listing.stet).

**Only tested:** that N and B are as described above; that the passes themselves come to an end; that an entry that doesn't change is listed once while others change around it, unless it's in a range that was named as given up; that catching up leaves out only new or changed entries; and that an ordinary flood stays within 3N + B. test/endless.py tries a renamed folder and one that can't be searched on a real disk. Wrong clocks are only simulated. A pass reads each folder to its end, so it relies on the system's reading to have one.

### A pipe gets only whole lines
**Proved:** each of the printer's writes has at most 4,096 bytes, unless it's a single longer line (src/printer.stet).

**Only tested:** that each write ends where a line does. test/killed.py kills the program while it writes to a real pipe.

### It lists just what was chosen
**Proved:**
- A pattern matches exactly the names that its `*`, `?` and plain bytes allow (src/pattern.stet).
- An entry that was read without a problem is chosen if, and only if, its own name isn't excluded and it meets every choice, by the kind, size and time that were read. An excluded folder isn't put among those that wait to be entered (src/choices.stet, src/walker.stet).

**Only tested:** that nothing below an excluded folder is listed; that an entry is left out if a choice needs its size or age, and that can't be read; and that unchosen entries cost no passes and aren't counted or reported. Listings with random choices are compared with a plain filter and sort, on still and changing trees, and test/chosen.py compares them with `find` on a real disk.

### Only folders get a slash
**Proved:** a chosen entry that was read without a problem gets one slash if, and only if, slashes were asked for and it was read as a folder. Other entries get none, and a folder's slash doesn't count toward the limit on a path's length (src/walker.stet). What's proved of order and of choices holds with slashes too.

**Only tested:** that the slash reaches the folder's line and the ends of a shifted range, and no other path; and that whole runs have the same entries, total and exit code with it as without. test/slashes.py checks that on a real disk, and gives the listings to `comm`.

### The total is that of the lines
**Proved:** an entry's length, blocks and mark for hard links stay with it, unaltered, while it's in a batch. Adding them to the total rounds and wraps nothing (src/room.stet, src/batch.stet, src/key_list.stet). If a total was asked for, a listing only ends with 0, 1 or 3 if the last write to standard error succeeded (src/main.stet).

**Only tested:** that each printed line is added once, with its own figures, and that nothing else is; and that the last write is the total's. test/chosen.py compares the total with `find`'s figures, also while `rm` is removing the entries, and test/lost_notes.py checks the exit codes when it or other notes can't be written.

### It never goes backward or repeats a line
This is **checked on every line as it runs:** the program would stop before it printed one out of order. Given that check, it's proved that each line's key comes after the one before. The order is that of the paths before they're escaped.

### It says when the listing can't be trusted
**Proved:** the listing's exit code isn't 0 if any pass reported something as left out because it's unreadable or too deep, if a range was named as shifted or given up, or if the last pass's walk said that a folder had vanished. The walk says that, or reports a problem, for each folder whose lookup or opening fails, unless it's excluded (src/listing.stet, src/walker.stet).

**Only tested:** that the named ranges cover every difference that the last pass saw, even if the listed folder itself was replaced; that the walk tries every folder that it reads, and notices one that's removed while it's open, or on a disk that doesn't report kinds; that vanished folders are named and counted; that the program exits with the listing's code; and progress and its estimates. On a real disk, test/shifted.py checks the ranges' lines, counts and ends, test/renamed.py keeps renaming a folder, and test/denied.py checks folders that can't be read or searched.

Changes are noticed by 64-bit fingerprints, and summaries are found by 128 bits of a path's SHA-256, so both rely on there being no collision.

### It stays within its allowance
**Proved:** the shares of memory that are planned for the program's parts add up to no more than the allowance, with or without choices. No batch, or other list of keys, holds more than it was given room for.

**Only tested:** that the plan counts everything, and that the code, the runtime and the other parts fit in their shares. Those sizes are measured, so they can change with the toolchain or the kernel.
- test/memory.py measures the peak at 2M and 4M, on deep, wide and crowded trees.
- test/allowances.py measures it from 2M to 4G, with the longest paths and notes up to 128M. It also estimates what the peak would be if all that's reserved were touched, and measures it from 2M to 16M with a total and nearly as many patterns as fit.
- slow/full_batches.py measures it from 40M to 128M with full batches, where it has reached 94%.

These were measured with transparent huge pages set to `madvise`, and not to `always`.

## Running the checks
    stet prove --thorough
    stet test --thorough --scripts

Without `--thorough`, the scripts get a development build. Its code alone takes over 2 MiB, so those that measure memory fail. The scripts in slow/ are run by hand, with the built program's full path in `PROGRAM`.
