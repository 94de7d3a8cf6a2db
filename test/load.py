#!/usr/bin/env python3
"""Tries the built program, $PROGRAM, with a stalled disk, and with the longest filter."""
import os
import signal
import subprocess
import time

PROGRAM = os.environ["PROGRAM"]
PIPES = {"stdout": subprocess.PIPE, "stderr": subprocess.PIPE, "text": True}


def write_samples(count, fields):
    with open("line.csv", "w") as file:
        file.writelines(f"{time_ms},{fields}\n" for time_ms in range(count))


def memory_kb(process):
    with open(f"/proc/{process.pid}/status") as status:
        return next(int(line.split()[1]) for line in status if line.startswith("RssAnon:"))


def a_stalled_disk_costs_no_memory_and_no_samples():
    count = 500_000  # That's 20 MB of records.
    write_samples(count, "980000,0,0,0,0,0")
    meter = subprocess.Popen(["cat", "line.csv"], stdout=subprocess.PIPE)
    process = subprocess.Popen([PROGRAM, "-n", "240", "-r", "1000"], stdin=meter.stdout, **PIPES)
    meter.stdout.close()
    sizes = []
    for time_ms in range(count):
        flag = "invalid" if time_ms < 240 else "valid"
        assert process.stdout.readline() == f"{time_ms},980000.000,980000.000,{flag}\n"
        if time_ms % 100_000 == 20_000:
            time.sleep(0.5)
            assert meter.poll() is None, "it read on while its output was stalled"
            sizes.append(memory_kb(process))

    assert process.stdout.read() == "" and process.wait() == 0 and meter.wait() == 0
    assert max(sizes) - sizes[0] <= 64, sizes  # The margin is for pages that are touched late.


def a_signal_during_a_stall_loses_no_accepted_sample():
    count = 100_000
    write_samples(count, "980000,0,0,0,0,0")
    process = subprocess.Popen([PROGRAM, "-n", "240", "-r", "1000", "line.csv"], **PIPES)
    process.stdout.readline()
    time.sleep(0.5)
    process.terminate()
    time.sleep(0.5)
    written = 1 + len(process.stdout.readlines())
    assert process.wait() == -signal.SIGTERM
    assert written < count and f" records={written} " in process.stderr.read()


def the_longest_filter_takes_the_largest_values():
    write_samples(1_000_002, "10000000,90,1000,0,100,-100")
    options = ["-n", "1000000", "-r", "1000", "--cross-coupling", "1000"]
    run = subprocess.run([PROGRAM, *options, "line.csv"], check=True, **PIPES)
    assert run.stderr == "gravfilter: records=1000002 gaps=0 invalid=1000000 rejected=0\n"
    speed = 1000 * 1852 / 3600
    gravity = 2e7 + 1e5 * (2 * 7.292115e-5 * speed + speed**2 / 6_371_000)
    assert run.stdout.endswith(f"\n1000001,{gravity:.3f},{gravity:.3f},valid\n")


def the_longest_filter_bridges_the_longest_holes_between_the_largest_values():
    count = 3000  # That fills the filter three times.
    times = [-(2**63) + 1001 * at for at in range(count)]
    with open("line.csv", "w") as file:
        for at, time_ms in enumerate(times):
            sign = (-1) ** at
            file.write(f"{time_ms},{sign * 10**7},0,0,0,100,{-sign * 100}\n")

    options = ["-n", "1000000", "-r", "1000", "--cross-coupling", "1000", "--bridge", "1000"]
    run = subprocess.run([PROGRAM, *options, "line.csv"], check=True, **PIPES)
    assert run.stderr.count(": lost 1000 between ") == count - 1
    assert run.stderr.endswith(f" rejected=0 filled={1000 * (count - 1)} suspect=0\n")

    # The filled values zigzag evenly about zero, so they cancel.
    assert run.stdout.count("\n") == count
    assert run.stdout.endswith(f"\n{times[-1]},-20000000.000,0.000,invalid\n"), run.stdout[-99:]


def the_longest_filter_takes_the_fastest_course_carried_for_the_longest_time():
    times = range(-(2**63), -(2**63) + 100 * 10_001)
    options = ["-n", "1000000", "-r", "1000", "--cross-coupling", "1000"]
    runs = []
    for between_fixes in ("90,1000,0", ",,"):
        with open("line.csv", "w") as file:
            for at, time_ms in enumerate(times):
                navigation = between_fixes if at % 10_001 else "90,1000,0"
                file.write(f"{time_ms},10000000,{navigation},100,-100\n")
            file.write(f"{times[-1] + 1},10000000,,,,100,-100\n" if runs else "")
        runs.append(subprocess.run([PROGRAM, *options, "line.csv"], **PIPES))

    steady, carried = runs
    assert (steady.returncode, carried.returncode) == (0, 1)
    assert carried.stdout == steady.stdout
    assert carried.stderr == (
        "gravfilter: rejected line 1000101: the heading isn't a number from 0 to 360\n"
        "gravfilter: records=1000100 gaps=0 invalid=1000000 rejected=1\n"
    )


a_stalled_disk_costs_no_memory_and_no_samples()
a_signal_during_a_stall_loses_no_accepted_sample()
the_longest_filter_takes_the_largest_values()
the_longest_filter_bridges_the_longest_holes_between_the_largest_values()
the_longest_filter_takes_the_fastest_course_carried_for_the_longest_time()
