#!/usr/bin/env python3
# Draws networks that are far larger than any car's, and counts their dots with an XML parser.
import json
import os
import random
import subprocess
from xml.etree import ElementTree

SVG = "{http://www.w3.org/2000/svg}"


def check(bus_count, wiring):
    listing = {
        "model": "Large",
        "modem": "ECU 0",
        "buses": [f"Bus {bus}" for bus in range(bus_count)],
        "controllers": [
            {"name": f"ECU {number}", "buses": [f"Bus {bus}" for bus in buses], "forwards": True}
            for number, buses in enumerate(wiring)
        ],
    }
    svg = subprocess.check_output([os.environ["PROGRAM"], "-"], input=json.dumps(listing).encode())
    dots = ElementTree.fromstring(svg).findall(f".//{SVG}circle")
    assert len({(dot.get("cx"), dot.get("cy")) for dot in dots}) == sum(map(len, wiring))


rng = random.Random(1)
check(200, [rng.sample(range(200), rng.choice([1, 1, 1, 2, 3])) for _ in range(2000)])  # a tangle
check(301, [[bus, bus + 1] for bus in range(300)])  # a chain of gateways
check(1, [[0]] * 5000)  # one long bus
