#!/usr/bin/env python3
"""The built program, $PROGRAM, refuses to read a file that it writes to, however it's named."""
import itertools
import os
import resource
import socket
import subprocess
from subprocess import DEVNULL, PIPE

COMMAND = [os.environ["PROGRAM"], "-n", "1", "-r", "1"]
SAMPLES = b"0,5,0,0,0,0,0\nnoise\n"
RECORDS = b"0,5.000,5.000,invalid\n"
REPORTS = (
    b"gravfilter: rejected line 2: the timestamp isn't a whole number of milliseconds\n"
    b"gravfilter: records=1 gaps=0 invalid=1 rejected=1\n"
)
REFUSAL = b"gravfilter: the input file is also where the records or the reports would go\n"


def limit_file_sizes():
    """Keeps a run that feeds on its own reports from filling the disk."""
    resource.setrlimit(resource.RLIMIT_FSIZE, (4096, 4096))


def check(arguments, records_to, reports_to):
    """Replays line.csv. Every file starts with the same text, so only its identity differs."""
    expected = dict.fromkeys(["line.csv", "log.csv", "errors"], SAMPLES)
    for name in expected:
        with open(name, "wb") as file:
            file.write(SAMPLES)

    with open("line.csv") as line, open(records_to, "a") as out, open(reports_to, "a") as errors:
        exit_code = subprocess.call(
            [*COMMAND, *arguments],
            stdin=line if arguments in ([], ["-"], ["/dev/stdin"]) else DEVNULL,
            stdout=out,
            stderr=errors,
            preexec_fn=limit_file_sizes,
            timeout=30,
        )

    is_refused = "line.csv" in (records_to, reports_to)
    expected[records_to] += b"" if is_refused else RECORDS
    expected[reports_to] += REFUSAL if is_refused else REPORTS
    case = (arguments, records_to, reports_to)
    for name, contents in expected.items():
        with open(name, "rb") as file:
            assert file.read() == contents, (case, name)

    assert exit_code == (2 if is_refused else 1), case


def standard_input_is_known_however_it_was_opened():
    """A script may have read a header already, or opened the file for writing too."""
    for mode, offset in [("rb", 1), ("r+b", 0)]:
        with open("line.csv", mode, buffering=0) as line, open("line.csv", "a") as out:
            line.seek(offset)
            run = subprocess.run(COMMAND, stdin=line, stdout=out, stderr=PIPE, timeout=30)
        assert (run.returncode, run.stderr) == (2, REFUSAL), (mode, offset)


def a_stream_can_be_both_input_and_output():
    """What's written to a socket or a terminal isn't read back from it."""
    meter, line = socket.socketpair()
    with meter, line:
        meter.sendall(SAMPLES)
        meter.shutdown(socket.SHUT_WR)
        assert subprocess.call(COMMAND, stdin=line, stdout=line, stderr=DEVNULL, timeout=30) == 1
        assert meter.recv(4096) == RECORDS

    streams = dict.fromkeys(["stdin", "stdout", "stderr"], DEVNULL)
    assert subprocess.call([*COMMAND, "/dev/null"], timeout=30, **streams) == 0


open("line.csv", "w").close()
os.symlink("line.csv", "soft.csv")
os.link("line.csv", "hard.csv")
INPUTS = [["line.csv"], ["./line.csv"], ["soft.csv"], ["hard.csv"], [], ["-"], ["/dev/stdin"]]
for case in itertools.product(INPUTS, ["log.csv", "line.csv"], ["errors", "line.csv"]):
    check(*case)

standard_input_is_known_however_it_was_opened()
a_stream_can_be_both_input_and_output()
