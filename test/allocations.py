#!/usr/bin/env python3
"""Counts the allocator calls of the built program, $PROGRAM, on a short stream and a long one.

They have to be the same, so that even one allocation for each read, write or report is noticed,
whether or not it's freed again. The counts come from valgrind's callgrind.
"""
import collections
import contextlib
import os
import pty
import re
import shutil
import subprocess
import sys
import termios
import time
from subprocess import DEVNULL, PIPE

# The ways into Stet's allocator, from the program with its libraries, and from the runtime itself.
# The allocator's inner functions are left out, since a timer runs some of them.
PROGRAM_CALLS = r"rt\.caller_of_here_(allocate|free|reserve|add_room|append_zeros)"
ALL_CALLS = PROGRAM_CALLS + r"|jump\.own\."
# Every few seconds the runtime looks up its memory use, so a slower run has more of these calls.
TIMER = "rt.read_resident_memory"
CALLGRIND = ["valgrind", "--tool=callgrind", "--compress-strings=no", "--callgrind-out-file=calls"]
COMMAND = [*CALLGRIND, "--separate-callers=8", "--log-file=valgrind.log", os.environ["PROGRAM"]]
RECORDS_PER_BURST = 3


def burst(number):
    """Returns a comment, three samples, and three lines to reject. A gap follows each burst."""
    start = 1_000_000 + 10_000 * number
    samples = [f"{start + ms},980000.125,90.5,10,45,0.5,-1e-2\n" for ms in (0, 1000, 2000, 2000)]
    samples[1] = samples[1].replace(",45,", ",,")  # This one lacks a fix.
    return "# burst\nnoise\n" + f"{start},1,999,0,0,0,0\n" + "".join(samples)


def allocator_calls(process, bursts, names):
    assert process.wait(timeout=120) == 1
    with open("errors") as errors:
        summary = errors.readlines()[-1]
    records = RECORDS_PER_BURST * bursts
    assert f" records={records} gaps={bursts - 1} " in summary, summary

    counts = collections.Counter()
    with open("calls") as calls:
        for line in calls:
            if line.startswith("cfn="):
                callee, _, callers = line[4:].strip().partition("'")
            elif line.startswith("calls=") and re.match(names, callee) and TIMER not in callers:
                counts[callee] += int(line[6:].split()[0])

    # Starting up does both, so if either is missing the names above are out of date.
    assert all(any(word in name for name in counts) for word in ("allocate", "free")), counts
    return counts


def start(*arguments, options="-n 2 -r 1", **streams):
    command = [*COMMAND, *options.split(), *arguments]
    with open("errors", "w") as errors:
        return subprocess.Popen(command, stderr=errors, text=True, **streams)


def replay(bursts):
    """Reads a file, with lines that are too long, and writes to a disk that keeps stalling."""
    with open("line.csv", "w") as file:
        for number in range(bursts):
            file.write(burst(number) + ("9" * 70_000 + "\n" if number % 1000 == 0 else ""))

    process = start("line.csv", stdin=DEVNULL, stdout=PIPE)
    while process.stdout.read(150_000):
        time.sleep(0.1)

    # The runtime allocates when a read misses the system's cache, which a test can't rule out.
    return allocator_calls(process, bursts, PROGRAM_CALLS)


def bridged(bursts):
    """Reads a file whose bursts each have a filled hole, an unfilled one and a line to reject."""
    with open("line.csv", "w") as file:
        for number in range(bursts):
            file.writelines(f"{10_000 * number + ms},{ms},0,0,0,0,0\n" for ms in (0, 200, 700, 700))

    process = start("line.csv", options="-n 5 -r 10 --bridge 1", stdin=DEVNULL, stdout=DEVNULL)
    return allocator_calls(process, bursts, PROGRAM_CALLS)


def send_bursts(process, meter, bursts, busy_lines=200_000, pause_every=None):
    """Waits for each burst's records before it sends the next, so each has its own read."""
    for number in range(bursts):
        meter.write(burst(number))
        meter.flush()
        assert all(process.stdout.readline() for _ in range(RECORDS_PER_BURST))
        if number == 0:
            time.sleep(1)  # The runtime allocates at its first wait, so make sure of one.
            meter.write("#\n" * busy_lines)  # And at its first yield, which takes a busy spell.
        elif pause_every and number % pause_every == 0:
            time.sleep(2.5)


def feed(process, meter, bursts):
    with meter:
        send_bursts(process, meter, bursts)
    return allocator_calls(process, bursts, ALL_CALLS)


def standard_input(bursts):
    process = start(stdin=PIPE, stdout=PIPE)
    return feed(process, process.stdin, bursts)


def named_pipe(bursts):
    with contextlib.suppress(FileExistsError):
        os.mkfifo("meter")
    process = start("meter", stdin=DEVNULL, stdout=PIPE)
    return feed(process, open("meter", "w"), bursts)


def named_port(bursts):
    """Also has a long pause in every 400 bursts, since that's when an idle buffer may be freed."""
    meter, port = pty.openpty()
    modes = termios.tcgetattr(port)
    modes[3] &= ~termios.ECHO
    termios.tcsetattr(port, termios.TCSANOW, modes)
    process = start(os.ttyname(port), stdin=DEVNULL, stdout=PIPE)
    with open(meter, "w") as meter, open(port):
        # Each line takes a read of its own here, so fewer make a busy spell.
        send_bursts(process, meter, bursts, busy_lines=20_000, pause_every=400)
        meter.write("\x04")  # Ctrl-D.
        meter.flush()
        return allocator_calls(process, bursts, ALL_CALLS)


if not shutil.which("valgrind"):
    with open(os.environ["SKIP_FILE"], "w") as reason:
        reason.write("valgrind isn't installed")
    sys.exit(0)

# Both summaries of a pair have numbers of the same lengths, so they take the same memory to format.
PAIRS = [
    (replay, 11_000, 33_000),
    (bridged, 11_000, 33_000),
    (standard_input, 500, 999),
    (named_pipe, 500, 999),
    (named_port, 500, 999),
]
for run, few, many in PAIRS:
    short, long = run(few), run(many)
    assert short == long, (run.__name__, short, long)
