# Reviews

## 2027-01-09, at 6dd955d
One bug was found, on a changing tree. No still tree was listed wrongly.

### Bug: the listing doesn't end while a large folder keeps being renamed
**Input.** A folder that holds more than one batch is renamed again and again, each time to a later name, and something else sorts after it. No entry is added or written.

    import os, subprocess
    os.makedirs("s/queue-000000"); os.mkdir("s/users")
    for i in range(30_000): os.mknod(f"s/queue-000000/order-{i:08}.json")
    run = subprocess.Popen(["./noroom", "s", "-qm", "2M"], stdout=subprocess.PIPE)
    for count, _ in enumerate(run.stdout, 1):
        if count % 10_000 == 0:
            n = count // 10_000
            os.rename(f"s/queue-{n - 1:06}", f"s/queue-{n:06}")

**The right answer.** It ends soon after the listing has doubled, lists `s/users`, names the shifted ranges and exits with 1. Rule 7 in NOTES.md says that the listing ends, and the only exception given is a disk whose clock runs ahead. A listing that's saved would fill whatever room is left.

**What it did.** It listed the same files again under each new name, and was killed at 3,000,000 lines, for a tree of 30,002 entries. The renames needn't be timed by the output, as long as they come sooner than the folder can be listed:

| Files | Allowance | Renamed every | Lines read a second | Renames stopped after | Lines in all |
|-:|-|-|-:|-|-:|
| 30,000 | 2M | 2 s | 10,000 | 180 s | 1,795,158 |
| 600,000 | 16M | 5 s | 40,000 | 150 s | 6,881,151 |

Both runs said early on that what's "made or changed since pass 1" is "now left out", went on listing the new paths, and ended only once the renames had stopped. Their last estimates were still 99%, with 2 passes to go.

### For the owner to decide
Each of these was seen. The first five are gaps that README.md or NOTES.md names.
1. **Catching up can leave out files that nobody touched.** A new hard link counts as a change. With 15,000 files in `h/a` and 30,000 in `h/live`, four runs of `cp -al h/live h/daily.N` during a listing at 2M left all 30,000 out. Their names, sizes and ages were the same throughout. It exited with 1 and named the range. Should rule 5 cover such files?
2. **A listed folder can hold what's excluded.** `--older-than 30d --exclude keep` lists an old `shop/old` that holds `keep/x`, so `rm -r` on that line would remove `keep`. Only README.md warns of it, and not `--help`.
3. **Without `--null`, an escaped line can name another file, or be out of order for `comm`.** The file `a\b` is written as `a\\b`, which may be its neighbor's real name. A name of `a` and a tab comes before `a0`, and `LC_ALL=C sort -c` refuses that.
4. **"Nested too deeply" can come on a small tree.** Twenty levels of 200 subfolders with 36-byte names gave 3,719 of 4,000 lines at 2M, and exit code 3. Fourteen levels fit, and 16M listed thirty.
5. **A large environment passes the allowance in silence.** With 1.5 MB of it, a run at 2M peaked at 2,568 KB and exited with 0. With 900 KB it fitted.
6. **A working folder whose full path is over 4,096 bytes can't be listed from inside.** `noroom` and `noroom shop` exit with 2 and "access is denied", after the runtime's advice to start elsewhere. `find shop` works there.
7. **A race can be reported as "access is denied".** While a folder and a link were swapped in a tight loop, most runs said so and exited with 3, though everything was readable and 1 would fit. No link was followed.

### What else was tried, and held
- **Still trees.** 840 listings at 2M, of 60 random trees on ext4 and tmpfs, matched a plain filter and sort. They drew the order, `--slash`, `--null`, `--total` and choices, with many ties, hard links, pipes, links, and names with control bytes, bad UTF-8 and the runtime's own escape characters. /dev, /sys and /run matched `find | sort`.
- **Large trees.** A million files in one folder, 500,000 folders in one, a million files four levels down, and 20,000 folders 1,500 levels down matched `find | sort` by name. The last took 68 s at 2M, and 4 s at 16M. By name, `--total` took the million files from 2.5 s to 11 s.
- **Memory.** From 2M to 64M, with full batches, long paths of many lengths and patterns, the peak reached 94% of the allowance.
- **Options.** The edges of sizes and times, the least and greatest times that a file can have, a total past 64 bits, and patterns that look like options.
- **The listed folder.** Reached through a link, `link/..` or a parent that can't be searched; moved, replaced or pointed elsewhere during a run; and with the working folder moved, removed or locked.
- **Output.** A full, closed, slow or non-blocking one, one that's shared with the notes, one saved inside the tree, and a run that's stopped and resumed. Also only 8 descriptors, and a kernel without `openat2`.

Not tried: mounts, network disks, a disk whose clock runs ahead, and huge pages set to `always`.
