#!/usr/bin/env python3
"""Runs the built program on a finished league of 200 teams that are all level on points.

The league is a hard one: each round of tiebreakers separates only one team, so the procedure
restarts 198 times. It's run with teams that meet twice, and then six times. Then one more team
joins, and forfeits all its games.
"""
import fcntl, json, os, pty, select, struct, subprocess, termios, time

TEAMS = 200
program = os.environ["PROGRAM"]
names = [f"Team {number:03}" for number in range(TEAMS)]


def game(home, away):
    # Wins are worth nothing here. Only a win over the next team has an away goal, so in any run of
    # teams, the last is the only one without one.
    score = [0, 1] if home == away + 1 else [0, 0]
    return {"home": names[home], "away": names[away], "result": {"score": score}}


def press(screen, keys, expected):
    started, shown = time.time(), b""
    os.write(screen, keys.encode())
    while expected.encode() not in shown:
        assert select.select([screen], [], [], 30)[0], f"it didn't show {expected}"
        shown += os.read(screen, 65536)
    print(f"{keys[:20]!r}: {time.time() - started:.2f} s")


def run(meetings):
    games = [game(h, a) for h in range(TEAMS) for a in range(TEAMS) if h != a]
    with open("league.json", "w") as file:
        json.dump({
            "name": f"Large {meetings}",
            "meetings": meetings,
            "rules": {"win_points": 0, "draw_points": 0, "tiebreakers": ["head_to_head_away_goals"]},
            "teams": [{"name": name} for name in names],
            "games": [{**each, "grid": grid + 1} for grid in range(meetings // 2) for each in games],
        }, file)

    printed = subprocess.run([program, "--print"], check=True, capture_output=True, text=True).stdout
    rows = [line.split()[:3] for line in printed.splitlines() if line[:1].isdigit() and "Team" in line]
    assert rows == [[str(place + 1), *name.split()] for place, name in enumerate(names)], rows[:5]
    assert printed.split().count("restart") == TEAMS - 2
    total = len(games) * meetings // 2
    assert printed.splitlines()[1] == f"{total} of {total} games played"

    screen, terminal = pty.openpty()
    fcntl.ioctl(terminal, termios.TIOCSWINSZ, struct.pack("HHHH", 24, 80, 0, 0))
    child = subprocess.Popen([program], stdin=terminal, stdout=terminal, stderr=terminal)
    try:
        press(screen, "", "Standings")
        press(screen, "e\r", "Exported")
        press(screen, "t", "Games among these")
        press(screen, "Tuesday League\r", "Scores go in the grid")
        press(screen, "\x1b\r", "Standings")
        # With several grids, this goes from the last to the first.
        press(screen, "gf away\r", "It replaced")
        press(screen, "7-7" + " (abandoned)" * 50 + "\r", "Type a score such as")
        press(screen, "\x1b7-7\r", "7-7 Team 001")
        press(screen, "w", "Withdraw Team 000?")
        press(screen, "y", "Withdrew")
        press(screen, "u", "Are you sure?")
        press(screen, "y", "Undone")
        press(screen, "p1\r\rp\x1b[3~", "No penalties are left.")
        press(screen, "\x1brquiet league\r", "name: quiet league")
        press(screen, "\x1b[B" * 4 + f"{meetings - 1}\r", "have two results in grid")
        # This waits for f's warning, which is sent whole. Plain text is sent only where it differs.
        to_last_cell = "\x1b[F" + "\x1b[6~" * (TEAMS // 10)
        press(screen, f"\x1b\x1baLate\r\r{to_last_cell}f", "A team doesn't play itself")
        press(screen, "F", f"Forfeit Late's {TEAMS * meetings:,} remaining games?")
        press(screen, "y", f"Recorded {TEAMS * meetings:,} forfeits by Late")
        os.write(screen, b"q")
        while child.poll() is None and select.select([screen], [], [], 1)[0]:
            os.read(screen, 65536)
        assert child.wait(30) == 0
    finally:
        child.kill()

    assert open(f"large-{meetings}-standings.txt").read() == printed
    saved = json.load(open("league.json"))["games"]
    assert saved[0]["result"] == {"score": [7, 7]}
    assert len(saved) == total + TEAMS * meetings


run(2)
run(6)
