#!/usr/bin/env python3
"""Tries the built program, $PROGRAM, with a stalled disk, and with signals during the stall."""
import contextlib
import os
import signal
import subprocess
import time
from subprocess import PIPE

PROGRAM = os.environ["PROGRAM"]
PIPES = {"stdout": PIPE, "stderr": PIPE, "text": True}


def write_steady_samples(count):
    with open("line.csv", "w") as file:
        file.writelines(f"{time_ms},980000,0,0,0,0,0\n" for time_ms in range(count))


def memory_kb(process):
    with open(f"/proc/{process.pid}/status") as status:
        return next(int(line.split()[1]) for line in status if line.startswith("RssAnon:"))


def a_stalled_disk_costs_no_memory_and_no_samples():
    count = 500_000  # That's 20 MB of records.
    write_steady_samples(count)
    meter = subprocess.Popen(["cat", "line.csv"], stdout=PIPE)
    process = subprocess.Popen([PROGRAM, "-n", "240", "-r", "1000"], stdin=meter.stdout, **PIPES)
    meter.stdout.close()
    sizes = []
    for time_ms in range(count):
        flag = "invalid" if time_ms < 240 else "valid"
        assert process.stdout.readline() == f"{time_ms},980000.000,980000.000,{flag}\n"
        if time_ms % 100_000 == 20_000:
            time.sleep(0.5)
            assert meter.poll() is None, "it read on while its output was stalled"
            sizes.append(memory_kb(process))

    assert process.stdout.read() == "" and process.wait() == 0 and meter.wait() == 0
    assert max(sizes) - sizes[0] <= 64, sizes  # The margin is for pages that are touched late.


def a_signal_during_a_stall_loses_no_accepted_sample():
    count = 100_000
    write_steady_samples(count)
    process = subprocess.Popen([PROGRAM, "-n", "240", "-r", "1000", "line.csv"], **PIPES)
    process.stdout.readline()
    time.sleep(0.5)
    process.terminate()
    time.sleep(0.5)
    written = 1 + len(process.stdout.readlines())
    assert process.wait() == -signal.SIGTERM
    assert written < count and f" records={written} " in process.stderr.read()


def a_second_ctrl_c_ends_a_stall_at_once():
    disk, full_pipe = os.pipe()
    os.set_blocking(full_pipe, False)
    with contextlib.suppress(BlockingIOError):
        while True:
            os.write(full_pipe, b"#")

    os.set_blocking(full_pipe, True)
    command = [PROGRAM, "-n", "2", "-r", "1"]
    with subprocess.Popen(command, stdin=PIPE, stdout=full_pipe, stderr=PIPE, text=True) as process:
        try:
            process.stdin.write("0,5,0,0,0,0,0\nnoise\n")
            process.stdin.flush()
            assert "rejected line 2" in process.stderr.readline()  # So it owes line 1's record.
            process.send_signal(signal.SIGINT)
            time.sleep(6)  # This is longer than the time that Stet gives a cleanup by default.
            assert process.poll() is None, "it gave up on the record that it owed"
            process.send_signal(signal.SIGINT)
            assert process.wait(timeout=10) == -signal.SIGINT
        finally:
            os.close(disk)


a_stalled_disk_costs_no_memory_and_no_samples()
a_signal_during_a_stall_loses_no_accepted_sample()
a_second_ctrl_c_ends_a_stall_at_once()
