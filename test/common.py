"""What the Python scripts share: running the built program, and a plain sort to compare it with."""
import os
import subprocess
import time

PROGRAM = os.environ["PROGRAM"]


def run(top, by, memory_mb, reverse=False, raw=True, wrapper=()):
    """Returns the exit code, lines and notes, after checking the peak of resident memory."""
    options = ["--by", by, "--memory", f"{memory_mb}M"] + ["-r"] * reverse + ["-0"] * raw
    # A child starts with its parent's peak, so Python is too large to be the parent.
    command = [*wrapper, "/usr/bin/time", "-qf", "%M", PROGRAM, top, *options]
    done = subprocess.run(command, capture_output=True)
    *notes, peak_kb = done.stderr.decode().splitlines()
    print(top, *options, f"peaked at {peak_kb} KB")
    assert int(peak_kb) <= memory_mb * 1024
    return done.returncode, done.stdout.split(b"\0" if raw else b"\n")[:-1], notes


def entries(top):
    """Returns the path, size and time of everything below top, however deep it is."""
    found, folders = [], [(top.encode(), os.open(top, os.O_RDONLY))]
    while folders:
        path, handle = folders.pop()
        for entry in os.scandir(handle):
            below = path + b"/" + os.fsencode(entry.name)
            stat = entry.stat(follow_symlinks=False)
            found.append((below, stat.st_size, stat.st_mtime_ns))
            if entry.is_dir(follow_symlinks=False):
                folders.append((below, os.open(entry.name, os.O_RDONLY, dir_fd=handle)))
        os.close(handle)
    return found


def full_sort(found, by, reverse=False):
    if by == "name":
        return sorted((path for path, _, _ in found), reverse=reverse)
    if by == "size":
        rows = sorted(((size, path) for path, size, _ in found), reverse=reverse)
        return [b"%d\t%s" % row for row in rows]
    rows = sorted(((nanos, path) for path, _, nanos in found), reverse=reverse)
    return [b"%s\t%s" % (time_text(nanos), path) for nanos, path in rows]


def time_text(nanos):
    seconds, fraction = divmod(nanos, 10**9)
    return time.strftime(f"%Y-%m-%dT%H:%M:%S.{fraction:09}Z", time.gmtime(seconds)).encode()


def make_file(path, size=0, seconds=None, folder=None):
    handle = os.open(path, os.O_CREAT | os.O_WRONLY, dir_fd=folder)
    os.ftruncate(handle, size)
    if seconds is not None:
        os.utime(handle, (seconds, seconds))
    os.close(handle)
