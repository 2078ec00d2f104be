# noroom

noroom lists everything below a folder, sorted by name, age or size. It uses a fixed amount of memory and makes no temporary files. It's for a Linux server whose disk is full and whose folders hold millions of entries, where `find | sort` would run out of room. It gets by on so little because it reads the tree several times, and prints the next part of the listing after each pass.

## Try it
Run these commands in this project's folder. They build the program, and make a small tree in a new temporary folder.

    stet build -o noroom
    PATH="$PWD:$PATH"
    cd "$(mktemp -d)"
    mkdir -p shop/cache shop/logs
    truncate -s 300 shop/index.html
    truncate -s 2K shop/cache/a.tmp
    truncate -s 5M shop/logs/app.log

Given just a folder, noroom lists it by name. Files, folders, links and special files are all *entries*, but the listed folder itself isn't one.

    $ noroom shop
    shop/cache
    shop/cache/a.tmp
    shop/index.html
    shop/logs
    shop/logs/app.log

To see what's filling the disk, list the files with the largest first. Each line then has the size in bytes, a tab and the path.

    $ noroom shop --type file --by size --reverse
    5242880	shop/logs/app.log
    2048	shop/cache/a.tmp
    300	shop/index.html

You can also choose which entries to list. This finds the files of over 1 KiB that aren't in `logs`.

    $ noroom shop --type file --larger-than 1K --exclude logs
    shop/cache/a.tmp

## Everyday use
| Option | What it does |
|-|-|
| `--by name` | It sorts whole paths byte by byte, as `find shop -mindepth 1 \| LC_ALL=C sort` does. This is the default. |
| `--by age` | It puts the oldest first, by the time of last modification. Each line starts with that time in UTC, and a tab. |
| `--by size` | It puts the smallest first, by length and not by blocks on disk. Each line starts with that length, and a tab. |
| `--reverse` | It turns the order around. |
| `--memory SIZE` | It sets the *allowance*, which is the most memory to use. That's `16M` unless you give one, and can be as little as `2M`. |
| `--null` | It ends each line with a zero byte, and leaves paths as they are. |
| `--quiet` | It leaves out progress, but not changes or problems. |

Without `--null`, bytes that could forge a line or control a terminal are written like `\x0a`, and a backslash is written as `\\`. So use `--null` whenever another program reads the paths, as in `noroom shop --null | xargs -0 ls -d`.

Progress and changes go to standard error. On a large, busy tree, they look like this:

    noroom: pass 2: listed 600,613 of about 2,010,100 (29%), about 6 passes and 2s to go
    noroom: pass 7: shop/99/99 has changed since pass 1 (had 200 entries, now 187)
    noroom: lines 1 to 8,192 may have shifted (8,192 listed, 8,193 there now): from the start up to shop/00/40/order-b812.json

### Exit codes
| Exit code | Meaning |
|-|-|
| 0 | The last pass found no difference between the listing and the tree. On a busy tree, entries can still be missing, because [some moves can go unseen](#moves-that-can-go-unseen). |
| 1 | The listing is in order, but the ranges that were named may have shifted or were given up, or the last pass couldn't find a folder. |
| 2 | An option is wrong, the choices don't fit in the allowance, or the folder can't be opened. |
| 3 | Something couldn't be read, and is left out. |
| 4 | The listing or the total couldn't be written. It's 141 if its reader went away. Losing any other note changes no exit code. |

### Before you give a listing to `rm`
- **A folder that's chosen may hold entries that aren't, or that are excluded.** So add `--type file`, or at least don't give `rm` the option `-r`.
- **A line can be cut short, and half a path can name something else.** However the program is killed, a pipe gets only whole lines, but a line of over 4,096 bytes with its ending, or output to a file, may still be cut. So check the exit code before you use a saved listing.

### Choosing entries
An entry is listed only if it meets every choice. A link is judged as itself, and a folder that isn't chosen is still entered.

| Option | Chooses an entry if |
|-|-|
| `--type KIND` | it's a `file`, `folder`, `link` or `other` |
| `--name PATTERN` | its own name matches this, or another `--name` |
| `--larger-than SIZE`, `--smaller-than SIZE` | its length is strictly so. SIZE is like `0`, `4096` or `100M` |
| `--older-than WHEN`, `--newer-than WHEN` | it was modified strictly before, or after. WHEN is like `90s`, `15m`, `12h` or `30d` before the run began, `2026-12-01` in UTC, or `2026-12-01T08:30:00Z`, which may have a fraction |
| `--exclude PATTERN` | its own name doesn't match, and nor does that of a folder above it, short of the listed one. An excluded folder is never opened |

A pattern matches a whole name, byte by byte. `*` is any run of bytes, even none or a leading dot, `?` is one byte, and a backslash makes the next byte plain. It can't be empty, have a `/` or an unescaped `[`, or end in a lone backslash.

### Adding up the room
`--total` ends standard error with the sums for the lines that were printed, each as it was when read. It does so even with `--quiet`, if the exit code is 0, 1 or 3. A total looks like this:

    noroom: total: 1,204 entries, 5,000,000 bytes long, 7,340,032 bytes on disk (8,192 of them hard-linked)

On disk means allocated blocks, and a folder counts only its own. Anything else that has several hard links counts on each of its lines, though removing it may free nothing. A listing by name is slower with a total, a size or an age, since each pass then has to look up every entry that its name and kind don't rule out.

### Showing which lines are folders
With `--slash`, a folder's path ends in one `/`, even if it's empty or can't be read. No other path does, not even that of a link to a folder.

    $ touch shop/cache.old
    $ noroom shop --slash
    shop/cache.old
    shop/cache/
    shop/cache/a.tmp
    shop/index.html
    shop/logs/
    shop/logs/app.log

The slash counts in the order, and in ties of age or size, so `shop/cache/` comes after `shop/cache.old`, though `shop/cache` comes before it. That keeps a listing by name sorted for `LC_ALL=C comm`. Compare it with another that has slashes, and if any name needs an escape, use `--null` and `comm -z`.

The entries, the total and the exit code on a still tree are the same as without it. Patterns match a folder's name without its slash. The ends of a shifted range have their slashes, and other notes don't.

## How it works
A *key* is the bytes that an entry is sorted by, a *window* is the stretch of the order that one pass lists, and a *batch* holds that pass's keys.

1. Each pass walks the tree, keeps the chosen entries in one window of the order, and prints them sorted. If they stop fitting, it narrows the window (src/listing.stet, src/batch.stet).
2. The first pass also takes a sample, from which the later windows are planned (src/survey.stet, src/ending.stet).
3. The largest branches get a summary of the ages or sizes that they have left to list. Later passes skip a branch that's finished or not yet due, and report a folder that has changed (src/branches.stet).
4. A last pass compares the tree with fingerprints of what was printed, range by range (src/listing/check.stet, src/ledger.stet).

Less memory means more passes. These times are for two million files, with the kernel's caches warm:

| Tree | Order | Allowance | Passes | Time |
|-|-|-|-:|-:|
| One folder | name | 16M | 8 | 4 s |
| One folder | size | 16M | 9 | 35 s |
| 10,000 folders | name | 2M | 239 | 3 s |
| 10,000 folders, filled one after another | age | 2M | 338 | 19 s |
| 10,000 folders, with all sizes in each | size | 2M | 308 | 275 s |

Entries that aren't chosen cost no passes. Finding and totaling 1,673 large files among two million takes one pass and the check, and 6 s.

## When the tree changes
### Folders that move
If the last pass reads a folder's name and then can't find that folder, it says so, whatever the choices and even with `--quiet`, and the exit code is 1 or 3. It names ten such folders and counts the rest. An excluded folder isn't looked for.

    noroom: pass 7: can't find shop/queue-41 any more, so what it held may be missing

### Moves that can go unseen
The last pass takes time, so these moves can still go unseen. The first four can leave entries out with exit code 0, if the earlier passes missed them too.
- An entry moves from a folder that's still to be read into one that has been read.
- An entry is renamed while the folder that it's in is being read, so that the system gives neither name.
- A folder moves, and another folder takes its name before it's opened. On a disk that doesn't report kinds, that goes for a file or a link that takes its name too.
- Something that isn't a folder moves between the reading of its name and of its size or age.
- An entry moves or changes once the last pass has read it, or is put back as it was before that.

This does happen on a busy tree. In one trial, a folder was renamed every tenth of a second among 1,000 others, and 4 of 40 runs missed its files and exited with 0.

### Entries that keep arriving
If entries arrive so fast that the listing has twice as many lines as the first pass found entries, it says so, and from then on leaves out what's new or changed since the first pass began. That's called catching up. A new hard link to a file counts as a change to it. The last pass names the ranges that lack those entries. With a sound clock, catching up loses no unchanged entry, and is enough for an ordinary flood.

But new entries can pass for old ones, if their folder was renamed or can't be searched, or the disk's clock is wrong. So there's a rule that needs no clock. Say that the first pass found N entries, and that a batch has room for B, which is about 7,000 at 2M, 310,000 at 16M, and never more than one for each 40 bytes of the allowance.

> The listing may have 3N + B lines, and two more for each of the N entries that it has got past. Whenever it has more, it skips ahead to where it may have that many, and **gives up all but the last batch on the way**, changed or not.

So **no listing has more than 5N + 3B lines.** It goes by the first pass's sample to tell how far it has got. An ordinary flood stays within 3N + B, and never meets the rule. If anything is given up, the exit code is 1 or 3, and it says so each time, even with `--quiet`:

    noroom: pass 24: so that the listing can end, it gave up the entries from shop/queue-16/0412.json to shop/queue-16/9370.json

## What's proved, and what's only tested
Stet's compiler proves claims about the code for every input, while a test tries only some. Most of the proofs here cover single steps, and not a whole run.

| What you can expect | How it's known |
|-|-|
| It creates and changes no file, and runs no other program. | The compiler checks this for the whole program. |
| It never goes backward or repeats a line. | This is checked on every line as it runs. |
| A still tree is listed as a full sort would list it. | Several steps are proved. Sorting and whole listings are only tested. |
| It lists just what was chosen. | Judging one entry is proved. The rest is only tested. |
| Only folders get a slash. | This is proved as an entry is read. Its line is only tested. |
| The total is that of the lines. | The adding is proved. That each line is added once is only tested. |
| On a changing tree, it lists what stays the same, and it ends. | The bound on its length is proved. The rest is only tested. |
| It says when the listing can't be trusted. | It's proved that a listing doesn't choose exit code 0 once it has met a problem or named a range. Finding those is only tested. |
| A pipe gets only whole lines. | The size of each write is proved. Where it ends is only tested. |
| It stays within its allowance. | The plan for memory is proved to fit. Real use is only measured. |

Four things are **only tested** in every row but the first:
- Each option is read correctly and takes effect, including patterns, sizes and times.
- Every entry is found. Its kind, size, time and blocks are its own, and not those of a link's target. Whatever can't be read is reported and left out.
- Each pass takes the proved steps in the right order, for just the entries that it read.
- Lines and notes are worded, escaped and written correctly.

The rest of this section says exactly where each proof stops. In it, the entries are the chosen ones.

### It never goes backward or repeats a line
The program would stop before it printed a line out of order. Given that check, it's proved that each line's key comes after the one before (src/printer.stet). The order is that of the paths before they're escaped.

### A still tree is listed as a full sort would list it
**Proved:**
- Keys compare just as their entries do, in all six orders, and each gives its entry back. That assumes that a path has no zero byte, and that a key is made from the age or size that the order asks for (src/order.stet).
- A batch holds every key that it was given and that's in its window, and no other, however often the window narrows. Sorting it loses and alters none (src/batch.stet, src/key_list.stet).
- Each window begins where the last one ended, and a pass prints only what it found. If the listing finishes, it has printed all that the first pass found, except what a later pass didn't find again, left out while catching up with new entries, or gave up (src/listing.stet).
- A branch is skipped only if its summary shows that it has nothing in the window. No step in making a summary forgets an entry that's still to be listed (src/span.stet, src/branches.stet).

**Only tested:**
- Sorting a batch puts it in order.
- Whole listings match a plain sort. That's tried on random trees with a tiny batch, and on real ones of up to two million files (slow/millions.sh).

### It lists just what was chosen
**Proved:**
- A pattern matches exactly the names that its `*`, `?` and plain bytes allow (src/pattern.stet).
- An entry that was read without a problem is chosen if, and only if, its own name isn't excluded and it meets every choice, by the kind, size and time that were read. An excluded folder isn't put among those that wait to be entered (src/choices.stet, src/walker.stet).

**Only tested:**
- Nothing below an excluded folder is listed.
- An entry is left out if a choice needs its size or age, and that can't be read.
- Unchosen entries cost no passes, and aren't counted or reported.
- Listings with random choices match a plain filter and sort, on still and changing trees. test/chosen.py compares choices with `find` on a real disk.

### Only folders get a slash
**Proved:**
- A chosen entry that was read without a problem gets one slash if, and only if, slashes were asked for and it was read as a folder. Other entries get none (src/walker.stet).
- A folder's slash doesn't count toward the limit on a path's length.
- What's proved of order and of choices holds with slashes too.

**Only tested:**
- The slash reaches the folder's line and the ends of a shifted range, and no other path.
- Whole runs have the same entries, total and exit code with it as without. test/slashes.py checks that on a real disk, and gives the listings to `comm`.

### The total is that of the lines
**Proved:**
- An entry's length, blocks and mark for hard links stay with it, unaltered, while it's in a batch. Adding them to the total rounds and wraps nothing (src/room.stet, src/batch.stet, src/key_list.stet).
- If a total was asked for, a listing only ends with 0, 1 or 3 if the last write to standard error succeeded (src/main.stet).

**Only tested:**
- Each printed line is added once, with its own figures, and nothing else is. test/chosen.py compares the total with `find`'s figures, also while `rm` is removing the entries.
- The last write is the total's. test/lost_notes.py checks the exit codes when it or other notes can't be written.

### On a changing tree, it lists what stays the same, and it ends
**Proved:**
- Whatever the tree and the clocks do, a listing has at most 5N + 3B lines, and nothing is given up until it has more than 3N + B (src/listing.stet, src/ending.stet).

**Only tested:**
- N and B are as described under [Entries that keep arriving](#entries-that-keep-arriving).
- The passes themselves come to an end. A pass reads each folder to its end, so it relies on the system's reading to have one.
- An entry that doesn't change is listed once while others change around it, unless it's in a range that was named as given up.
- Catching up leaves out only new or changed entries, and an ordinary flood stays within 3N + B.

On a real disk, test/endless.py tries an ordinary flood, a renamed folder and one that can't be searched. Wrong clocks are only simulated.

### It says when the listing can't be trusted
**Proved:**
- The listing's exit code isn't 0 if any pass reported something as left out because it's unreadable or too deep, if a range was named as shifted or given up, or if the last pass's walk said that a folder had vanished (src/listing.stet, src/listing/check.stet).
- If the lookup or the opening of a folder that isn't excluded fails, the walk makes a step that says it has vanished, or that reports a problem (src/walker.stet).

**Only tested:**
- The walk tries every folder that it reads, and hands on each of those steps. It notices a folder that's removed while it's open, or on a disk that doesn't report kinds.
- Vanished folders are named and counted. test/renamed.py keeps renaming a folder on a real disk.
- The named ranges cover every difference that the last pass saw, even if the listed folder itself was replaced. test/shifted.py checks their lines, counts and ends on a real disk.
- The program exits with the listing's code. test/denied.py checks that with folders that can't be read or searched.
- Progress and its estimates are reported as described.

Changes are noticed by 64-bit fingerprints, and summaries are found by 128 bits of a path's SHA-256, so both rely on there being no collision.

### A pipe gets only whole lines
**Proved:**
- Each of the printer's writes has at most 4,096 bytes, unless it's a single longer line (src/printer.stet).

**Only tested:**
- Each write ends where a line does. test/killed.py kills the program while it writes to a real pipe.

### It stays within its allowance
**Proved:**
- The shares of memory that are planned for the program's parts add up to no more than the allowance, with or without choices (src/budget.stet).
- No batch, or other list of keys, holds more than it was given room for (src/key_list.stet).

**Only tested:**
- The plan counts everything, and the code, the runtime and the other parts fit in their shares.

Those sizes are measured, so they can change with the toolchain or the kernel. These scripts measure them:
- test/memory.py measures the peak at 2M and 4M, on deep, wide and crowded trees.
- test/allowances.py measures it from 2M to 4G, with the longest paths and notes up to 128M. It also estimates what the peak would be if all that's reserved were touched, and measures it from 2M to 16M with a total and nearly as many patterns as fit.
- slow/full_batches.py measures it from 40M to 128M with full batches, where it has reached 94%.

These were measured with transparent huge pages set to `madvise`, and not to `always`.

## Running the checks
    stet prove --thorough
    stet test --thorough --scripts

Without `--thorough`, the scripts get a development build. Its code alone takes over 2 MiB, so those that measure memory fail. The scripts in slow/ are run by hand, with the built program's full path in `PROGRAM`.

NOTES.md has the rules that must always hold, and the smaller ones that this page leaves out.
