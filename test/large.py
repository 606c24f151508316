#!/usr/bin/env python3
"""Prints the draft of a large plan with the built program, $PROGRAM, checks its flags, and hands back."""
import json
import os
import pty
import signal
import subprocess

UNITS = 500  # Each has a pair of pumps, in 11 items and with 4 jobs.
SHIFTS = 28

network = ["source IN", "outlet OUT"]
packages, expected = [], set()
for unit in range(UNITS):
    network += [f"valve I{unit}", f"equipment T{unit}", f"junction J{unit}"]
    network += [f"flow IN > I{unit} > T{unit}", f"flow J{unit} > OUT", f"standby P{unit}B for P{unit}A"]
    for side, shift in (("A", unit % SHIFTS), ("B", unit * 3 % SHIFTS)):
        train = f"{unit}{side}"
        network += [f"valve S{train}", f"equipment F{train}", f"pump P{train}", f"valve D{train}"]
        network.append(f"flow T{unit} > S{train} > F{train} > P{train} > D{train} > J{unit}")
        jobs = [{"tag": kind + train, "title": "Overhaul"} for kind in "FP"]
        packages.append({"name": train, "first_shift": shift, "last_shift": shift, "jobs": jobs})
    if unit % SHIFTS == unit * 3 % SHIFTS:
        expected.add(f"BOTH PUMPS STOPPED in shift {unit % SHIFTS + 1}: P{unit}A")

with open("network.txt", "w") as file:
    file.write("\n".join(network))
with open("plan.json", "w") as file:
    json.dump({"shifts": [""] * SHIFTS, "packages": packages}, file)

command = [os.environ["PROGRAM"], "network.txt", "plan.json", "--print"]
draft = subprocess.run(command, check=True, capture_output=True, encoding="utf-8").stdout
flagged = {line.strip().split(" and ")[0] for line in draft.splitlines() if "BOTH PUMPS" in line}
assert expected and flagged == expected, flagged ^ expected
assert f"{UNITS * 4:,} closures, against {UNITS * 8:,} job by job" in draft, draft[:600]
assert draft.count("Isolated once") == len(packages)
assert "At the end, reopen" not in draft

# Halfway through, with every valve of the first half's packages still on record.
NOW = SHIFTS // 2
done = [package for package in packages if package["last_shift"] < NOW]
for package in done:
    for job in package["jobs"]:
        job["is_finished"] = True
record = [kind + package["name"] for package in done for kind in "SD"]
with open("plan.json", "w") as file:
    json.dump({"shifts": [""] * SHIFTS, "packages": packages, "now": {"shift": NOW, "record": record}}, file)

draft = subprocess.run(command, check=True, capture_output=True, encoding="utf-8").stdout
current = draft.split("\n== ")[1]
assert current.startswith(f"Shift {NOW + 1} =="), current[:600]
closed = current.split("\n  Closed\n")[1].split("\n  Close now\n")[0]
assert sorted(closed.split()) == sorted(record)
flagged = {line.split(": ")[1].split(" and ")[0] for line in current.splitlines() if "BOTH PUMPS" in line}
assert flagged == {f"P{unit}A" for unit in range(UNITS) if max(unit % SHIFTS, unit * 3 % SHIFTS) <= NOW}
waiting = sum(package["first_shift"] == NOW for package in packages)
assert current.count("CLOSE VALVES") == draft.split("\n== ")[0].count("CLOSE VALVES") == waiting
assert "At the end, reopen" not in draft

# The first package has overrun and is finished, and is handed back while the others wait for C.
# Hundreds of valves on record have jobs that may have begun, and an Escape is typed ahead.
packages[0]["last_shift"] = NOW
jobs = [{"tag": tag, "title": "Repack"} for tag in record if tag[0] == "S" and tag not in ("S0A", "S0B")]
packages.append({"name": "Valves", "first_shift": NOW, "last_shift": NOW, "jobs": jobs})
keys = b"j" * (NOW + 1 + sum(1 + len(package["jobs"]) for package in done[1:])) + b"?\x1bO\rq"
with open("plan.json", "w") as file:
    json.dump({"shifts": [""] * SHIFTS, "packages": packages, "now": {"shift": NOW, "record": record}}, file)

signal.alarm(120)
child, terminal = pty.fork()
if child == 0:
    os.execv(command[0], command[:-1])

output = b""
while b"Shift 1" not in output:
    output += os.read(terminal, 4096)
os.write(terminal, keys)
try:
    while os.read(terminal, 4096):
        pass
except OSError:  # This is how Linux says that the program has closed the terminal.
    pass
assert os.waitstatus_to_exitcode(os.waitpid(child, 0)[1]) == 0

with open("plan.json") as file:
    saved = json.load(file)
assert [package["name"] for package in saved["packages"] if "handed_back_in" in package] == ["0A"]
assert saved["now"] == {"shift": NOW, "record": [tag for tag in record if tag not in ("S0A", "D0A")]}
