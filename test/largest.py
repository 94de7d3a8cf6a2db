#!/usr/bin/env python3
"""Tries the built program, $PROGRAM, with the longest filter and the largest values."""
import os
import subprocess

PROGRAM = os.environ["PROGRAM"]
PIPES = {"stdout": subprocess.PIPE, "stderr": subprocess.PIPE, "text": True}


def write_samples(count, fields):
    with open("line.csv", "w") as file:
        file.writelines(f"{time_ms},{fields}\n" for time_ms in range(count))


def the_longest_filter_takes_the_largest_values():
    write_samples(1_000_002, "10000000,90,1000,0,100,-100")
    options = ["-n", "1000000", "-r", "1000", "--cross-coupling", "1000"]
    run = subprocess.run([PROGRAM, *options, "line.csv"], check=True, **PIPES)
    assert run.stderr == "gravfilter: records=1000002 gaps=0 invalid=1000000 rejected=0\n"
    speed = 1000 * 1852 / 3600
    gravity = 2e7 + 1e5 * (2 * 7.292115e-5 * speed + speed**2 / 6_371_000)
    assert run.stdout.endswith(f"\n1000001,{gravity:.3f},{gravity:.3f},valid\n")


def the_longest_filter_bridges_the_longest_holes_between_the_largest_values():
    count = 3000  # That fills the filter three times.
    times = [-(2**63) + 1001 * at for at in range(count)]
    with open("line.csv", "w") as file:
        for at, time_ms in enumerate(times):
            sign = (-1) ** at
            file.write(f"{time_ms},{sign * 10**7},0,0,0,100,{-sign * 100}\n")

    options = ["-n", "1000000", "-r", "1000", "--cross-coupling", "1000", "--bridge", "1000"]
    run = subprocess.run([PROGRAM, *options, "line.csv"], check=True, **PIPES)
    assert run.stderr.count(": lost 1000 between ") == count - 1
    assert run.stderr.endswith(f" rejected=0 filled={1000 * (count - 1)} suspect=0\n")

    # The filled values zigzag evenly about zero, so they cancel.
    assert run.stdout.count("\n") == count
    assert run.stdout.endswith(f"\n{times[-1]},-20000000.000,0.000,invalid\n"), run.stdout[-99:]


def the_longest_filter_takes_the_fastest_course_carried_for_the_longest_time():
    times = range(-(2**63), -(2**63) + 100 * 10_001)
    options = ["-n", "1000000", "-r", "1000", "--cross-coupling", "1000"]
    runs = []
    for between_fixes in ("90,1000,0", ",,"):
        with open("line.csv", "w") as file:
            for at, time_ms in enumerate(times):
                navigation = between_fixes if at % 10_001 else "90,1000,0"
                file.write(f"{time_ms},10000000,{navigation},100,-100\n")
            file.write(f"{times[-1] + 1},10000000,,,,100,-100\n" if runs else "")
        runs.append(subprocess.run([PROGRAM, *options, "line.csv"], **PIPES))

    steady, carried = runs
    assert (steady.returncode, carried.returncode) == (0, 1)
    assert carried.stdout == steady.stdout
    assert carried.stderr == (
        "gravfilter: rejected line 1000101: the heading isn't a number from 0 to 360\n"
        "gravfilter: records=1000100 gaps=0 invalid=1000000 rejected=1\n"
    )


the_longest_filter_takes_the_largest_values()
the_longest_filter_bridges_the_longest_holes_between_the_largest_values()
the_longest_filter_takes_the_fastest_course_carried_for_the_longest_time()
