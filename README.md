# noroom

Lists everything below a folder by name, age or size, in a fixed amount of memory and with no temporary files. It's for a Linux server whose disk is full and whose folders hold millions of entries.

    stet build -o noroom

    ./noroom shop > listing                   # by name, as `find shop -mindepth 1 | LC_ALL=C sort`
    ./noroom shop --by size --reverse | head  # the largest
    ./noroom shop --by age --memory 4M        # oldest first, in 4 MiB
    ./noroom shop --null --quiet | xargs -0 ls -d

The allowance is 16 MiB unless you give one, and can be as little as 2 MiB. A line has the size in bytes or the time in UTC and a tab, if it's sorted by one, and then the path. Bytes that could forge a line or control a terminal are written as `\x0a`, and a backslash as `\\`. Give other programs `--null`, which leaves paths as they are.

Progress and changes go to standard error:

    noroom: pass 2: listed 600,613 of about 2,010,100 (29%), about 6 passes and 2s to go
    noroom: pass 7: shop/99/99 has changed since pass 1 (had 200 entries, now 187)
    noroom: lines 1 to 8,192 may have shifted (8,192 listed, 8,193 there now): from the start up to shop/00/40/order-b812.json

| Exit code | Meaning |
|-|-|
| 0 | The listing matched the tree when it was checked at the end. |
| 1 | It's in order, but the ranges that were named may have shifted. |
| 2 | An option is wrong, or the folder can't be opened. |
| 3 | Something couldn't be read, and is left out. |
| 4 | The output couldn't be written. It's 141 if the reader went away. |

## How it works
1. Each pass walks the tree, keeps the entries in one window of the order, and prints them sorted. If they stop fitting, it narrows the window (src/listing.stet, src/batch.stet).
2. The first pass also takes a sample, from which the later windows are planned (src/survey.stet).
3. The largest branches get a summary of the ages or sizes that they have left to list. Later passes skip a branch that's finished or not yet due, and report a folder that has changed (src/branches.stet).
4. A last pass compares the tree with fingerprints of what was printed, range by range (src/ledger.stet).

Less memory means more passes. These times are for two million files, with the kernel's caches warm:

| Tree | Order | Allowance | Passes | Time |
|-|-|-|-:|-:|
| One folder | name | 16M | 8 | 4 s |
| One folder | size | 16M | 9 | 35 s |
| 10,000 folders | name | 2M | 239 | 3 s |
| 10,000 folders, filled one after another | age | 2M | 338 | 19 s |
| 10,000 folders, with all sizes in each | size | 2M | 308 | 275 s |

## What's proved, and what isn't
**Proved, or checked by the compiler:**
- The program only reads files, and runs no other program.
- The shares of memory add up to no more than the allowance, and no list of keys holds more than its share. That the code, the runtime and the other parts fit in theirs is only tested, by measuring allocations and the built program's peak on deep, wide and crowded trees.
- The comparison that lets a pass skip a branch never skips a key in the window, provided that the branch's summary is right. Making the summaries and encoding the keys are only tested.

**Checked on every line as it runs:** the listing never goes backward or repeats a line. The program would stop before it printed one out of order.

**Only tested:**
- A still tree is listed exactly as a full sort would list it, ties included. That's compared on random trees with a tiny batch, and on real ones of up to two million files (slow/millions.sh).
- On a changing tree, each entry that doesn't change is listed once, and the reported ranges cover every difference that the last pass saw.
- Progress, estimates, escaping and exit codes.

Changes are noticed by 64-bit fingerprints, and summaries are found by 128 bits of a path's SHA-256, so both rely on there being no collision.
