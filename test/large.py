#!/usr/bin/env python3
# Draws networks that are far larger than any car's, and reads them back with an XML parser.
import json
import os
import random
import subprocess
from xml.etree import ElementTree

SVG = "{http://www.w3.org/2000/svg}"


def draw(listing, *options):
    command = [os.environ["PROGRAM"], "-", *options]
    page = ElementTree.fromstring(subprocess.check_output(command, input=json.dumps(listing).encode()))
    sheets = page.findall(f"{SVG}g[@class='sheet']")
    bottom = 0
    for sheet in sheets:
        top = int(sheet.get("transform").removeprefix("translate(0 ").removesuffix(")"))
        assert top >= bottom
        bottom = top + int(sheet.find(f"{SVG}rect").get("height"))
    assert bottom == int(page.get("height"))
    return sheets


def controllers_on(sheet):
    return sheet.findall(f"{SVG}g[@class='controller']")


def boxes_on(sheet):
    boxes = [controller.find(f"{SVG}rect") for controller in controllers_on(sheet)]
    return [[box.get(name) for name in ["x", "y", "width", "height"]] for box in boxes]


# The controllers that get the update if the one that's lost doesn't forward it. They all do
# otherwise, and the first is the modem.
def reached(wiring, members, lost=None):
    found, fed, waiting = {0}, set(), [0]
    while waiting:
        sender = waiting.pop()
        for bus in set() if sender == lost else set(wiring[sender]) - fed:
            fed.add(bus)
            waiting += members[bus] - found
            found |= members[bus]
    return found


def check_sheet(sheet, bus_count, wiring, fitted):
    dots = {(dot.get("cx"), dot.get("cy")) for dot in sheet.findall(f".//{SVG}circle")}
    assert len(dots) == sum(len(wiring[number]) for number in fitted)

    footer = sheet.find(f"{SVG}g[@class='footer']")
    assert all(int(part.get("x", 0)) + int(part.get("width", 0)) <= 1400 for part in footer)

    members = [{number for number in fitted if bus in wiring[number]} for bus in range(bus_count)]
    everyone = reached(wiring, members)
    for number, controller in enumerate(controllers_on(sheet)):
        caption = controller.findall(f"{SVG}text")[-1].text
        assert (caption == "UNREACHABLE") == (number in fitted and number not in everyone)
        is_gateway = number > 0 and number in everyone and len(wiring[number]) > 1
        cut_off = len(everyone - reached(wiring, members, number)) if is_gateway else 0
        assert caption == f"only way to {cut_off}" if cut_off else "only way" not in caption


# Trim t has every controller whose number, divided by the count of trims, leaves t or less. So the
# last trim has them all.
def check(bus_count, wiring, trim_count=1):
    trims = [f"Trim {trim}" for trim in range(trim_count)]
    listing = {
        "model": "Large",
        "modem": "ECU 0",
        "trims": trims,
        "buses": [f"Bus {bus}" for bus in range(bus_count)],
        "controllers": [
            {
                "name": f"ECU {number}",
                "buses": [f"Bus {bus}" for bus in buses],
                "forwards": True,
                "trims": trims[number % trim_count :],
            }
            for number, buses in enumerate(wiring)
        ],
    }
    sheets = draw(listing)
    assert len(sheets) == trim_count and len(boxes_on(sheets[0])) == len(wiring)
    for trim, sheet in enumerate(sheets):
        fitted = {number for number in range(len(wiring)) if number % trim_count <= trim}
        check_sheet(sheet, bus_count, wiring, fitted)
        assert boxes_on(sheet) == boxes_on(sheets[0])
    if trim_count > 1:
        [alone] = draw(listing, "--trim", trims[1])
        assert boxes_on(alone) == boxes_on(sheets[1])


def tangle(bus_count, controller_count):
    return [rng.sample(range(bus_count), rng.choice([1, 1, 1, 2, 3])) for _ in range(controller_count)]


rng = random.Random(1)
check(200, tangle(200, 2000))
check(301, [[bus, bus + 1] for bus in range(300)])  # a chain of gateways
check(1, [[0]] * 5000)  # one long bus
check(45, [[0, 1, 2]] + tangle(45, 120), trim_count=8)  # sparse, so that trims lose many routes
