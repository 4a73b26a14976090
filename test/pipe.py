#!/usr/bin/env python3
"""Puts a named pipe where the league's file was, which the simulated disk can't do."""
import fcntl, json, os, pty, select, struct, subprocess, termios, time

screen, terminal = pty.openpty()
fcntl.ioctl(terminal, termios.TIOCSWINSZ, struct.pack("HHHH", 24, 80, 0, 0))
child = subprocess.Popen([os.environ["PROGRAM"], "piped.json"], stdin=terminal, stdout=terminal, stderr=terminal)


def press(keys, expected):
    deadline, shown = time.time() + 20, b""
    os.write(screen, keys.encode())
    while expected.encode() not in shown:
        assert time.time() < deadline, f"it didn't show {expected}"
        if select.select([screen], [], [], 1)[0]:
            shown += os.read(screen, 65536)


try:
    press("", "Add a team")
    press("Ash\rBirch\r\r2-1\r", "Ash 2-1 Birch")
    os.remove("piped.json")
    os.mkfifo("piped.json")
    press("q", "unsaved-league-1.json")
    assert child.wait(20) == 1
finally:
    child.kill()

assert json.load(open("unsaved-league-1.json"))["games"][0]["result"] == {"score": [2, 1]}
