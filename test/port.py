#!/usr/bin/env python3
"""Tries the built program, $PROGRAM, on a serial port, which a pseudo-terminal stands in for."""
import os
import pty
import signal
import subprocess
import termios
import time
import tty
from subprocess import DEVNULL, PIPE

COMMAND = [os.environ["PROGRAM"], "-n", "1", "-r", "1"]


def a_named_port_is_read_through_its_pauses():
    meter, port = pty.openpty()
    tty.setraw(port)
    settings = termios.tcgetattr(port)
    settings[tty.CC][termios.VMIN] = settings[tty.CC][termios.VTIME] = 0
    termios.tcsetattr(port, termios.TCSANOW, settings)

    command = [*COMMAND, os.ttyname(port)]
    with subprocess.Popen(command, stdin=DEVNULL, stdout=PIPE, stderr=PIPE, text=True) as process:
        for time_ms, flag in [(0, "invalid"), (1000, "valid"), (2000, "valid")]:
            os.write(meter, b"%d,5,0,0,0,0,0\n" % time_ms)
            assert process.stdout.readline() == f"{time_ms},5.000,5.000,{flag}\n", time_ms
            time.sleep(0.5)

        process.terminate()
        assert process.wait(timeout=30) == -signal.SIGTERM
        assert process.stderr.read() == "gravfilter: records=3 gaps=0 invalid=1 rejected=0\n"


a_named_port_is_read_through_its_pauses()
