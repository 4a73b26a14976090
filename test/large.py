#!/usr/bin/env python3
"""Runs the built program on a finished league of 200 teams that are all level on points.

The league is a hard one: each round of tiebreakers separates only one team, so the procedure
restarts 198 times.
"""
import fcntl, json, os, pty, select, struct, subprocess, termios, time

TEAMS = 200
program = os.environ["PROGRAM"]
names = [f"Team {number:03}" for number in range(TEAMS)]


def game(home, away):
    # Wins are worth nothing here. Only a win over the next team has an away goal, so in any run of
    # teams, the last is the only one without one.
    score = [0, 1] if home == away + 1 else [0, 0]
    return {"home": names[home], "away": names[away], "result": {"score": score}}


with open("league.json", "w") as file:
    json.dump({
        "name": "Large",
        "rules": {"win_points": 0, "draw_points": 0, "tiebreakers": ["head_to_head_away_goals"]},
        "teams": [{"name": name} for name in names],
        "games": [game(h, a) for h in range(TEAMS) for a in range(TEAMS) if h != a],
    }, file)

printed = subprocess.run([program, "--print"], check=True, capture_output=True, text=True).stdout
rows = [line.split()[:3] for line in printed.splitlines() if line[:1].isdigit() and "Team" in line]
assert rows == [[str(place + 1), *name.split()] for place, name in enumerate(names)], rows[:5]
assert printed.split().count("restart") == TEAMS - 2

screen, terminal = pty.openpty()
fcntl.ioctl(terminal, termios.TIOCSWINSZ, struct.pack("HHHH", 24, 80, 0, 0))
child = subprocess.Popen([program], stdin=terminal, stdout=terminal, stderr=terminal)


def press(keys, expected):
    started, shown = time.time(), b""
    os.write(screen, keys.encode())
    while expected.encode() not in shown:
        assert select.select([screen], [], [], 30)[0], f"it didn't show {expected}"
        shown += os.read(screen, 65536)
    print(f"{keys[:20]!r}: {time.time() - started:.2f} s")


try:
    press("", "Standings")
    press("e\r", "Exported")
    press("t", "Games among these")
    press("\r", "Standings")
    press("\t7-7" + " (abandoned)" * 50 + "\r", "Type a score such as")
    press("\x1b7-7\r", "7-7 Team 001")
    press("w", "Withdraw Team 000?")
    press("y", "Withdrew")
    press("u", "Are you sure?")
    press("y", "Undone")
    press("p1\r\rp\x1b[3~", "No penalties are left.")
    os.write(screen, b"\x1bq")
    while child.poll() is None and select.select([screen], [], [], 1)[0]:
        os.read(screen, 65536)
    assert child.wait(30) == 0
finally:
    child.kill()

assert open("large-standings.txt").read() == printed
assert json.load(open("league.json"))["games"][0]["result"] == {"score": [7, 7]}
