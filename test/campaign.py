#!/usr/bin/env python3
# Plans long campaigns of 150 updates, each in under a second, and draws the longest. Also
# refuses the longest circle, and reports the most dropped waits.
import json
import os
import random
import subprocess
from pathlib import Path
from xml.etree import ElementTree

SVG = "{http://www.w3.org/2000/svg}"
MOST = 10**12
COMMAND = [os.environ["PROGRAM"], "car.json", "--campaign", "campaign.json"]


def cpu_seconds():
    used = os.times()
    return used.children_user + used.children_system


def run(*options):
    return subprocess.check_output([*COMMAND, *options], text=True)


def seconds_in(clock):
    hours, minutes, seconds = map(int, clock.split(":"))
    return hours * 3600 + minutes * 60 + seconds


# Every controller forwards and is updated, and the first is the modem.
def write_files(speeds, wiring, sizes, restarts, afters):
    listing = {
        "model": "Large",
        "modem": "ECU0",
        "buses": [f"Bus{bus}" for bus in range(len(speeds))],
        "speeds": {f"Bus{bus}": speed for bus, speed in enumerate(speeds)},
        "controllers": [
            {"name": f"ECU{number}", "buses": [f"Bus{bus}" for bus in buses], "forwards": True}
            for number, buses in enumerate(wiring)
        ],
    }
    updates = [
        {"controller": f"ECU{number}", "bytes": sizes[number], "restart": restarts[number]}
        for number in range(len(wiring))
    ]
    for update, after in zip(updates, afters):
        update["after"] = [f"ECU{number}" for number in after]
    Path("car.json").write_text(json.dumps(listing))
    Path("campaign.json").write_text(json.dumps({"updates": updates}))


# Returns the total.
def plan(speeds, wiring, sizes, restarts, afters=()):
    write_files(speeds, wiring, sizes, restarts, afters)
    before = cpu_seconds()
    _title, _headings, *rows, total = run("--plan").splitlines()
    assert cpu_seconds() - before < 1
    assert len(rows) == len(wiring) == 150
    return seconds_in(total.removeprefix("Total "))


def amounts():
    return [rng.randint(1, MOST) for _ in range(150)]


rng = random.Random(1)

# One bus is kept full until the last byte.
sizes = amounts()
assert plan([7], [[0]] * 150, sizes, [0] * 150) == (sum(sizes[1:]) + 6) // 7

# Each update is after all that follow it, so they go one at a time and the modem's comes last.
restarts = amounts()
afters = [range(number + 1, 150) for number in range(150)]
one_by_one = sum((size + 6) // 7 for size in sizes[1:]) + sum(restarts)
assert plan([7], [[0]] * 150, sizes, restarts, afters) == one_by_one

# A circle of all 150 is named in full.
write_files([7], [[0]] * 150, sizes, restarts, [[(number + 1) % 150] for number in range(150)])
refused = subprocess.run([*COMMAND, "--plan"], capture_output=True, text=True)
assert refused.returncode == 1 and refused.stdout == ""
assert all(f'"ECU{number}"' in refused.stderr for number in range(150))

# Half of the updates are unreachable, and each of the others is after all of those.
write_files([7], [[0]] * 75 + [[]] * 75, sizes, restarts, [range(75, 150)] * 75)
lost = ", ".join(f"ECU{number}" for number in range(75, 150))
warnings = [f"Unreachable: {lost}", *(f"ECU{number} goes ahead without {lost}" for number in range(75))]
before = cpu_seconds()
assert run("--plan").splitlines()[2 + 75 : -1] == warnings
assert cpu_seconds() - before < 1
*lines, _total = ElementTree.fromstring(run()).findall(f".//{SVG}g[@class='outcome']/{SVG}text")
assert " ".join(line.text for line in lines) == " ".join(warnings)

# Half of the updates send at once, each on its own bus at the end of the same long route.
trunk = [[0]] + [[bus, bus + 1] for bus in range(73)] + [list(range(73, 149))]
speeds = [MOST] * 74 + [rng.randint(2, 1000) for _ in range(75)]
sizes, restarts = amounts(), amounts()
last_leaf = max(-(-sizes[bus + 1] // speeds[bus]) + restarts[bus + 1] for bus in range(74, 149))
wiring = trunk + [[bus] for bus in range(74, 149)]
assert plan(speeds, wiring, sizes, restarts) == last_leaf + 74 + sum(restarts[:75])

# In a chain of gateways, they go one at a time. No campaign of 150 updates lasts longer.
chain = [[0]] + [[bus, bus + 1] for bus in range(149)]
assert plan([1] * 150, chain, [MOST] * 150, [MOST] * 150) == 299 * MOST

page = ElementTree.fromstring(run())
timeline = page.find(f".//{SVG}g[@class='timeline']")
bars = timeline.findall(f"{SVG}g[@class='update']/{SVG}rect[@class]")
assert len(bars) == 300 and all(int(bar.get("width")) >= 3 for bar in bars)
limit = min(int(page.get("width")), 1400)
assert all(int(part.get("x", 0)) + int(part.get("width", 0)) <= limit for part in timeline.iter())
