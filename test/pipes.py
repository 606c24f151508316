#!/usr/bin/env python3
"""Gives the built program, $PROGRAM, both files as pipes, which mustn't seem to have changed."""
import os
import pty
import signal

signal.alarm(30)
network = "source S\nvalve V\nequipment E\nflow S > V > E"
child, terminal = pty.fork()
if child == 0:
    os.execvp("bash", ["bash", "-c", 'exec "$PROGRAM" <(echo "$0") <(echo {})', network])

output = b""
while b"Shift 1" not in output:
    output += os.read(terminal, 4096)
os.write(terminal, b"dp")
while b"Reviewed by ______________________ Date ____________\r\n" not in output:
    output += os.read(terminal, 4096)
assert os.waitstatus_to_exitcode(os.waitpid(child, 0)[1]) == 0, output
