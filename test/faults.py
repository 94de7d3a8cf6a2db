#!/usr/bin/env python3
"""Tries the built program, $PROGRAM, with a broken standard error, a full disk and a bad read."""
import os
import re
import socket
import struct
import subprocess
from subprocess import PIPE

COMMAND = [os.environ["PROGRAM"], "-n", "2", "-r", "1"]


def records_are_written_without_standard_error(**streams):
    process = subprocess.Popen(COMMAND, stdin=PIPE, stdout=PIPE, text=True, **streams)
    for time_ms, flag in [(0, "invalid"), (1000, "invalid"), (2000, "valid")]:
        process.stdin.write(f"noise\n{time_ms},5,0,0,0,0,0\n")
        process.stdin.flush()
        assert process.stdout.readline() == f"{time_ms},5.000,5.000,{flag}\n", streams

    assert process.communicate(timeout=30)[0] == "" and process.returncode == 1


def a_full_disk_ends_the_run():
    with open("line.csv", "w") as file:
        file.write("0,100,0,0,0,0,0\n1000,200,0,0,0,2,3\n1000,5,0,0,0,0,0\n2000,300,90,10,60,0,0\n")

    with open("/dev/full", "w") as disk:
        command = [*COMMAND, "line.csv"]
        run = subprocess.run(command, stdout=disk, stderr=PIPE, text=True, timeout=30)

    assert run.returncode == 3 and re.search("output was lost.*full", run.stderr), run


def a_read_error_rejects_the_line_that_it_cut():
    with socket.create_server(("127.0.0.1", 0)) as server:
        meter = socket.create_connection(server.getsockname())
        with server.accept()[0] as line:
            process = subprocess.Popen(COMMAND, stdin=line, stdout=PIPE, stderr=PIPE, text=True)

    meter.sendall(b"0,5,0,0,0,0,0\n1000,5,0,0,0,0,1")  # The second line would parse as it is.
    assert process.stdout.readline() == "0,5.000,5.000,invalid\n"
    meter.setsockopt(socket.SOL_SOCKET, socket.SO_LINGER, struct.pack("ii", 1, 0))
    meter.close()  # With no time to linger, this resets the connection.
    records, errors = process.communicate(timeout=30)
    report, error, summary = errors.splitlines()
    assert records == "" and process.returncode == 2
    assert report == "gravfilter: rejected line 2: reading stopped before its end"
    assert error.startswith('gravfilter: "standard input": ')
    assert summary == "gravfilter: records=1 gaps=0 invalid=1 rejected=1"


reader, unread_pipe = os.pipe()
os.close(reader)
records_are_written_without_standard_error(stderr=unread_pipe)
records_are_written_without_standard_error(preexec_fn=lambda: os.close(2))
if os.path.exists("/dev/full"):
    records_are_written_without_standard_error(stderr=os.open("/dev/full", os.O_WRONLY))
    a_full_disk_ends_the_run()

a_read_error_rejects_the_line_that_it_cut()
