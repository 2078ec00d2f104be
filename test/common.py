"""What the Python scripts share: running the built program, and a plain sort to compare it with."""
import contextlib
import os
import select
import subprocess
import tempfile
import time

PROGRAM = os.environ["PROGRAM"]

# Without these two capabilities, root is bound by its own files' modes just as any owner is.
CAPABILITIES = "-dac_override,-dac_read_search"
UNPRIVILEGED = ["setpriv", "--bounding-set", CAPABILITIES, "--inh-caps", CAPABILITIES] if os.geteuid() == 0 else []


def run(top, by, memory_mb, reverse=False, raw=True, wrapper=(), more=()):
    """Returns the exit code, lines and notes, after checking the peak of resident memory."""
    options = ["--by", by, "--memory", f"{memory_mb}M"] + ["-r"] * reverse + ["-0"] * raw
    # A child starts with its parent's peak, so Python is too large to be the parent.
    command = [*wrapper, "/usr/bin/time", "-qf", "%M", PROGRAM, top, *options, *more]
    done = subprocess.run(command, capture_output=True)
    *notes, peak_kb = done.stderr.decode().splitlines()
    print(top, *options, f"peaked at {peak_kb} KB")
    assert int(peak_kb) <= memory_mb * 1024
    return done.returncode, done.stdout.split(b"\0" if raw else b"\n")[:-1], notes


def run_changing(top, by, change, reverse=False, wrapper=(), more=()):
    """Lists top quietly at 2M, and calls `change` after each line, with how many have been read.

    The program waits for its reader, so it's never more than a pipe and its own buffer ahead of a
    change. Returns the exit code, lines and notes.
    """
    options = ["--by", by, "--memory", "2M", "--quiet"] + ["-r"] * reverse
    command, lines = [*wrapper, PROGRAM, top, *options, *more], []
    with tempfile.TemporaryFile() as notes:
        with subprocess.Popen(command, stdout=subprocess.PIPE, stderr=notes) as program:
            for line in program.stdout:
                lines.append(line[:-1])
                change(len(lines))
        notes.seek(0)
        return program.returncode, lines, notes.read().decode().splitlines()


def watch(arguments, on_lines=lambda count: None):
    """Runs the program as our own child, and tells `on_lines` how many lines it has printed so far.

    Returns the exit code, the number of lines, and its peaks in KB: resident, and of address space.
    """
    pipe_both = {"stdout": subprocess.PIPE, "stderr": subprocess.PIPE, "bufsize": 0}
    with subprocess.Popen([PROGRAM, *arguments], **pipe_both) as program:
        pipes, lines = [program.stdout, program.stderr], 0
        while pipes:
            for pipe in select.select(pipes, [], [])[0]:
                with open(f"/proc/{program.pid}/status") as status:
                    fields = {name: values for name, *values in map(str.split, status)}
                if "VmHWM:" in fields:  # It's not there once the program has ended.
                    peaks = int(fields["VmHWM:"][0]), int(fields["VmPeak:"][0])

                chunk = pipe.read(1 << 16)
                if not chunk:
                    pipes.remove(pipe)
                elif pipe is program.stdout:
                    lines += chunk.count(b"\n")
                    on_lines(lines)
    return program.returncode, lines, *peaks


def longest_path(memory_mb):
    """The most bytes that a path below the listed folder can have, as NOTES.md gives it."""
    return 3 * 1024 + memory_mb * 1024 * 1024 // 2048


def become_large():
    """The runtime uses huge pages more freely if its parent's memory has ever been this large."""
    bytearray(b"x") * (512 << 20)


def entries(top, slash=False):
    """Returns the path, size and time of everything below top, however deep it is."""
    found, folders = [], [(top.encode(), os.open(top, os.O_RDONLY))]
    while folders:
        path, handle = folders.pop()
        for entry in os.scandir(handle):
            below = path + b"/" + os.fsencode(entry.name)
            stat = entry.stat(follow_symlinks=False)
            is_folder = entry.is_dir(follow_symlinks=False)
            found.append((below + b"/" * (slash and is_folder), stat.st_size, stat.st_mtime_ns))
            if is_folder:
                folders.append((below, os.open(entry.name, os.O_RDONLY, dir_fd=handle)))
        os.close(handle)
    return found


def full_sort(found, by, reverse=False):
    if by == "name":
        return sorted((path for path, _, _ in found), reverse=reverse)
    if by == "size":
        rows = sorted(((size, path) for path, size, _ in found), reverse=reverse)
        return [b"%d\t%s" % row for row in rows]
    rows = sorted(((nanos, path) for path, _, nanos in found), reverse=reverse)
    return [b"%s\t%s" % (time_text(nanos), path) for nanos, path in rows]


def path_of(line):
    return line.rpartition(b"\t")[2]


def time_text(nanos):
    seconds, fraction = divmod(nanos, 10**9)
    return time.strftime(f"%Y-%m-%dT%H:%M:%S.{fraction:09}Z", time.gmtime(seconds)).encode()


def make_file(path, size=0, seconds=None, folder=None):
    handle = os.open(path, os.O_CREAT | os.O_WRONLY, dir_fd=folder)
    os.ftruncate(handle, size)
    if seconds is not None:
        os.utime(handle, (seconds, seconds))
    os.close(handle)


def descend(handle, name):
    os.mkdir(name, dir_fd=handle)
    below = os.open(name, os.O_RDONLY, dir_fd=handle)
    os.close(handle)
    return below


def make_chain(top, name, depth):
    os.makedirs(top)
    handle = os.open(top, os.O_RDONLY)
    for _ in range(depth):
        handle = descend(handle, name)
    return handle


@contextlib.contextmanager
def removing(*tops):
    """Removes these trees afterward, since not every way of cleaning up goes as deep as a chain."""
    paths = [os.path.abspath(top) for top in tops]
    try:
        yield
    finally:
        subprocess.run(["rm", "-rf", *paths], check=True)
