# Reviews
The three bugs below have since been fixed. README.md and NOTES.md say what holds today.

## 2027-01-09, at 6dd955d
One bug was found, on a changing tree. No still tree was listed wrongly.

### Bug: the listing doesn't end while a large folder keeps being renamed
**Input.** A folder that holds more than one batch is renamed again and again, each time to a later name, and something else sorts after it. No entry is added or written.

    import os, subprocess
    os.makedirs("s/queue-000000"); os.mkdir("s/users")
    for i in range(30_000): os.mknod(f"s/queue-000000/order-{i:08}.json")
    run = subprocess.Popen(["./noroom", "s", "-qm", "2M"], stdout=subprocess.PIPE)
    for count, _ in enumerate(run.stdout, 1):
        if count % 10_000 == 0:
            n = count // 10_000
            os.rename(f"s/queue-{n - 1:06}", f"s/queue-{n:06}")

**The right answer.** It ends soon after the listing has doubled, lists `s/users`, names the shifted ranges and exits with 1. Rule 7 in NOTES.md says that the listing ends, and the only exception given is a disk whose clock runs ahead. A listing that's saved would fill whatever room is left.

**What it did.** It listed the same files again under each new name, and was killed at 3,000,000 lines, for a tree of 30,002 entries. The renames needn't be timed by the output, as long as they come sooner than the folder can be listed:

| Files | Allowance | Renamed every | Lines read a second | Renames stopped after | Lines in all |
|-:|-|-|-:|-|-:|
| 30,000 | 2M | 2 s | 10,000 | 180 s | 1,795,158 |
| 600,000 | 16M | 5 s | 40,000 | 150 s | 6,881,151 |

Both runs said early on that what's "made or changed since pass 1" is "now left out", went on listing the new paths, and ended only once the renames had stopped. Their last estimates were still 99%, with 2 passes to go.

### For the owner to decide
Each of these was seen. The first five are gaps that README.md or NOTES.md names.
1. **Catching up can leave out files that nobody touched.** A new hard link counts as a change. With 15,000 files in `h/a` and 30,000 in `h/live`, four runs of `cp -al h/live h/daily.N` during a listing at 2M left all 30,000 out. Their names, sizes and ages were the same throughout. It exited with 1 and named the range. Should rule 5 cover such files?
2. **A listed folder can hold what's excluded.** `--older-than 30d --exclude keep` lists an old `shop/old` that holds `keep/x`, so `rm -r` on that line would remove `keep`. Only README.md warns of it, and not `--help`.
3. **Without `--null`, an escaped line can name another file, or be out of order for `comm`.** The file `a\b` is written as `a\\b`, which may be its neighbor's real name. A name of `a` and a tab comes before `a0`, and `LC_ALL=C sort -c` refuses that.
4. **"Nested too deeply" can come on a small tree.** Twenty levels of 200 subfolders with 36-byte names gave 3,719 of 4,000 lines at 2M, and exit code 3. Fourteen levels fit, and 16M listed thirty.
5. **A large environment passes the allowance in silence.** With 1.5 MB of it, a run at 2M peaked at 2,568 KB and exited with 0. With 900 KB it fitted.
6. **A working folder whose full path is over 4,096 bytes can't be listed from inside.** `noroom` and `noroom shop` exit with 2 and "access is denied", after the runtime's advice to start elsewhere. `find shop` works there.
7. **A race can be reported as "access is denied".** While a folder and a link were swapped in a tight loop, most runs said so and exited with 3, though everything was readable and 1 would fit. No link was followed.

### What else was tried, and held
- **Still trees.** 840 listings at 2M, of 60 random trees on ext4 and tmpfs, matched a plain filter and sort. They drew the order, `--slash`, `--null`, `--total` and choices, with many ties, hard links, pipes, links, and names with control bytes, bad UTF-8 and the runtime's own escape characters. /dev, /sys and /run matched `find | sort`.
- **Large trees.** A million files in one folder, 500,000 folders in one, a million files four levels down, and 20,000 folders 1,500 levels down matched `find | sort` by name. The last took 68 s at 2M, and 4 s at 16M. By name, `--total` took the million files from 2.5 s to 11 s.
- **Memory.** From 2M to 64M, with full batches, long paths of many lengths and patterns, the peak reached 94% of the allowance.
- **Options.** The edges of sizes and times, the least and greatest times that a file can have, a total past 64 bits, and patterns that look like options.
- **The listed folder.** Reached through a link, `link/..` or a parent that can't be searched; moved, replaced or pointed elsewhere during a run; and with the working folder moved, removed or locked.
- **Output.** A full, closed, slow or non-blocking one, one that's shared with the notes, one saved inside the tree, and a run that's stopped and resumed. Also only 8 descriptors, and a kernel without `openat2`.

Not tried: mounts, network disks, a disk whose clock runs ahead, and huge pages set to `always`.

## 2027-01-09, a second look, at b1ba261
Two more bugs were found, both on changing trees. The code hasn't changed since the review above, so its bug stands too.

### Bug: a folder that's renamed during the run can be left out whole, with exit code 0
**Input.** The choices leave out folders' own lines, as `--type file` does, and one folder is renamed at least once in each pass. No file is made, written or removed.

    import itertools, os, subprocess, time
    for i in range(100):
        os.makedirs(f"s/shop-{i}")
        for j in range(4000): os.mknod(f"s/shop-{i}/{j}.jpg")
    os.mkdir("s/queue-0")
    for j in range(5000): os.mknod(f"s/queue-0/{j}.json")
    numbers = itertools.count()
    for _ in range(20):
        run = subprocess.Popen("./noroom s --type file --by size > out", shell=True)
        while run.poll() is None:
            time.sleep(0.1)
            n = next(numbers)
            os.rename(f"s/queue-{n}", f"s/queue-{n + 1}")
        print(run.returncode, open("out").read().count(".json"))

**The right answer.** It may miss the 5,000 files, but then it says so and doesn't exit with 0. That's rule 6 in NOTES.md, and README.md says that 0 means "the listing matched the tree when it was checked at the end". NOTES.md excuses a change that's made behind the last pass, but these files were in the tree before that pass began and all through it, so the listing never matched at any moment. When `find` loses the folder this way, it names it and exits with 1.

**What it did.** In 15 of the 20 runs it listed none of the 5,000, said "the listing still matches the tree" and exited with 0. The other five exited with 1.

Slower renames do it on a larger tree. With two million files, a rename each second and 2 MiB in each of the queue's files, 10 of 20 runs of `--type file --larger-than 1M --total` gave "total: 0 entries, 0 bytes long", no warning and exit code 0. The folder held 10 GB by length. On the smaller tree with no choices, all of 10 runs exited with 1.

### Bug: the listing doesn't end while files pour into a folder that can be read but not searched
**Input.** A listing by name, and a folder that gets new files as fast as the lines are read. The operator may read it but not search it, as with another account's folder of mode 744. Run this as root:

    import os, subprocess
    os.makedirs("t/orders"); os.mkdir("t/users")
    for i in range(30_000): os.mknod(f"t/orders/{i:09}")
    os.chmod("t/orders", 0o644)
    caps = "-dac_override,-dac_read_search"  # Root writes, and the listing is bound by the mode.
    bound = ["setpriv", "--bounding-set", caps, "--inh-caps", caps]
    run = subprocess.Popen([*bound, "./noroom", "t", "-qm", "2M"], stdout=subprocess.PIPE)
    for count, _ in enumerate(run.stdout):
        os.mknod(f"t/orders/{30_000 + count:09}")

**The right answer.** It ends soon after the listing has doubled, lists `t/users` and exits with 1 or 3. Rule 7 says that it ends even if entries keep arriving, and NOTES.md says that such a folder gives its entries to a listing by name. With mode 755 it ends after about 60,800 lines.

**What it did.** In pass 9 it said that what's "made or changed since pass 1" is "now left out". It went on listing the new files, and was killed at 1,000,000 lines without having reached `t/users`. Nothing is renamed here, so a cure for the first review's bug may not cover it.

### For the owner to decide
1. **A listing that's cut short can end in half a path.** After SIGINT with a slow reader, a `--null --type file` listing ended in `s/q`. When the output file couldn't grow, it ended in `s/queue-341/718.js`, for `718.json`. The exit code isn't 0, but `xargs -0 rm` would take that last piece, and it could be the name of something that wasn't chosen. `find` does the same. Should README.md warn of it, given rule 8?
2. **The total can be lost in silence.** `--total 2>/dev/full` exits with 0. A log on the full disk would lose it the same way.
3. **A disk's clock that's behind also keeps a flood going.** NOTES.md says that the clocks have to agree, but only warns of one that's ahead. With the times of last change put an hour ahead or an hour behind by a tracer, the flood above, at mode 755, was killed at 300,000 lines both ways. With no shift it ended.
4. **A name that's always read but never found is left out in silence.** With "no such file" injected into every lookup, a listing by size left the entries out and exited with 0. A network or FUSE disk might do that for some names, but no real one was tried.

### What else was tried, and held
- **Changes on a real disk.** 1,492 listings at 2M, of 373 random trees on ext4 and tmpfs, drew the order, `--slash` and a choice. In over half, entries were made, removed, resized, touched, moved or replaced by another kind before the last pass. Every listing was in order and had each unchanged entry, its exit code was 0 just if it matched the final tree, and the named ranges covered every difference. In about a quarter, a tracer hid the entries' kinds, as some disks do.
- **Failing calls.** Each of 130 error numbers was injected into opening, reading, looking up and writing. All were reported or harmless, except those that mean an entry has gone or been replaced. Thousands of stops and resumes in one run changed nothing.
- **Memory.** In 268 runs from 2M to 12M, with up to nine tenths of the choices that fit, on a deep tree with escaped names, the peak reached 84% of the allowance.
- **A cache of a million files in 65,536 folders.** By age it matched `find | sort`. It took 4 s by name at 2M, 17 s by age at 16M and 93 s by age at 4M, and the estimates from pass 2 on were close. By size at 2M, with every file tied, pass 2 estimated ten minutes for a run of 39 s.
- **The command line.** Folders named `help`, `~`, `proc`, `.env`, `x (deleted)` or in bad UTF-8, an empty argument, repeated options, and misshapen sizes and times.
- **Surroundings.** A terminal as the output, a standard error that's non-blocking or loses its reader, 32 MiB of address space, and its own folders fed back through `xargs`.

Not tried: new mounts, real network disks, and huge pages set to `always`.
