#!/usr/bin/env python3
"""Tries the built program, $PROGRAM, on a serial port, which a pseudo-terminal stands in for.

However the port is set, and however it's given, a pause never ends the run, the settings are left
alone, and a real end is noticed. Some settings hold samples back, as README.md warns.
"""
import itertools
import os
import pty
import select
import signal
import subprocess
import termios
import threading
import time
import tty
from concurrent.futures import ThreadPoolExecutor
from subprocess import DEVNULL, PIPE

COMMAND = [os.environ["PROGRAM"], "-n", "1", "-r", "1"]
PAUSE = 0.5  # In seconds. It's longer than any of the settings' `time`, which is in tenths.
BURST = 500  # That many samples at once take several reads.

# A port is read by lines, or else has a `min` and a `time`.
SETTINGS = ["lines", *itertools.product([0, 1, 5], [0, 1])]
WAYS = ["standard input", "/dev/stdin", "its name", "a link"]
ENDS = ["signal", "hang-up", "Ctrl-D"]


def open_port(setting):
    meter, port = pty.openpty()
    modes = termios.tcgetattr(port)
    modes[tty.LFLAG] &= ~termios.ECHO
    if setting != "lines":
        modes[tty.LFLAG] &= ~termios.ICANON
        modes[tty.CC][termios.VMIN], modes[tty.CC][termios.VTIME] = setting

    termios.tcsetattr(port, termios.TCSANOW, modes)
    return open(meter, "wb"), port


def start(port, way):
    name = os.ttyname(port)
    link = os.path.basename(name) + f"-{time.monotonic_ns()}"
    if way == "a link":
        os.symlink(name, link)

    operands = {"standard input": [], "/dev/stdin": [way], "its name": [name], "a link": [link]}
    stdin = port if way in ("standard input", "/dev/stdin") else DEVNULL
    command = [*COMMAND, *operands[way]]
    return subprocess.Popen(command, stdin=stdin, stdout=PIPE, stderr=PIPE, text=True)


def send(meter, text):
    meter.write(text.encode())
    meter.flush()


def feed_with_pauses(process, meter):
    """Pauses before the first sample, inside a line, between lines, and after a burst."""

    def pause():
        time.sleep(PAUSE)
        assert process.poll() is None, "a pause ended the run"

    pause()
    send(meter, "0,5,0,0,0,0,0\n1000,5,0,")
    assert process.stdout.readline() == "0,5.000,5.000,invalid\n"
    pause()
    send(meter, "0,0,0,0\n")
    assert process.stdout.readline() == "1000,5.000,5.000,valid\n"
    pause()
    times = range(2000, 2000 + 1000 * BURST, 1000)
    send(meter, "".join(f"{time_ms},5,0,0,0,0,0\n" for time_ms in times))
    for time_ms in times:
        assert process.stdout.readline() == f"{time_ms},5.000,5.000,valid\n"
    pause()


def check(setting, way, end):
    meter, port = open_port(setting)
    modes = termios.tcgetattr(port)
    process = start(port, way)
    watchdog = threading.Timer(60, process.kill)
    watchdog.start()
    try:
        feed_with_pauses(process, meter)
        assert termios.tcgetattr(port) == modes
        if end == "signal":
            process.terminate()
        elif end == "hang-up":
            meter.close()
        else:
            send(meter, "\x04")

        records, errors = process.communicate()
        *complaints, summary = errors.splitlines()
        assert process.returncode == {"signal": -signal.SIGTERM, "hang-up": 2, "Ctrl-D": 0}[end]
        assert records == ""
        assert summary == f"gravfilter: records={2 + BURST} gaps=0 invalid=1 rejected=0"
        if end == "hang-up":
            name = process.args[-1] if process.args != COMMAND else "standard input"
            assert complaints == [f'gravfilter: "{name}": the system reported an error'], errors
        else:
            assert complaints == [] and termios.tcgetattr(port) == modes
    finally:
        watchdog.cancel()
        process.kill()
        process.communicate()
        meter.close()
        os.close(port)


def check_holding(setting, way, is_held):
    """Sends a sample's newline by itself, which is the least that a read can wait for."""
    meter, port = open_port(setting)
    with meter, open(port), start(port, way) as process:

        def has_record(seconds):
            return bool(select.select([process.stdout], [], [], seconds)[0])

        try:
            send(meter, "0,5,0,0,0,0,0")
            time.sleep(PAUSE)
            send(meter, "\n")
            if is_held:
                assert not has_record(2 * PAUSE), (setting, way)
                send(meter, "#" * 100 + "\n")

            assert has_record(30), (setting, way)
            assert process.stdout.readline() == "0,5.000,5.000,invalid\n"
        finally:
            process.kill()


# Ctrl-D only ends the input of a port that's read by lines.
CASES = [
    (setting, way, end)
    for setting, way, end in itertools.product(SETTINGS, WAYS, ENDS)
    if end != "Ctrl-D" or setting == "lines"
]
with ThreadPoolExecutor(20) as pool:
    runs = {case: pool.submit(check, *case) for case in CASES}

failures = [f"{case}: {run.exception()!r}" for case, run in runs.items() if run.exception()]
assert not failures, "\n".join([f"{len(failures)} of {len(CASES)} failed", *failures])

for way in ("standard input", "its name"):
    check_holding((100, 0), way, is_held=True)
    for setting in ("lines", (1, 0), (0, 0)):
        check_holding(setting, way, is_held=False)
