#!/usr/bin/env python3
"""Draws the example and some very large inventories with the built program, $PROGRAM, and reads
the SVG files back to check that every socket has its number."""
import os
import subprocess
import xml.etree.ElementTree as xml
from pathlib import Path

SVG = "{http://www.w3.org/2000/svg}"


def listed_sockets(inventory):
    """Returns (device, view, number) for each socket, counting across the face and then the back."""
    devices = []
    for words in (line.split() for line in inventory.splitlines()):
        if words[:1] == ["device"]:
            name = " ".join(word for word in words[1:] if "=" not in word)
            devices.append({"name": name, "is_rear": "side=rear" in words, "face": 0, "back": 0})
        elif words[:1] in (["face"], ["back"]):
            devices[-1][words[0]] += sum(int(count) for count in words[1::2])

    sockets = set()
    for device in devices:
        near, far = ("rear", "front") if device["is_rear"] else ("front", "rear")
        for number in range(1, device["face"] + device["back"] + 1):
            sockets.add((device["name"], near if number <= device["face"] else far, number))
    return sockets


def printed_sockets(path):
    sheet = xml.parse(path).getroot()
    view = sheet.find(SVG + "title").text.split()[-2]
    for text in sheet.iter(SVG + "text"):
        assert float(text.get("font-size")) >= 2, f"{path} has text that's too small"
        tooltip = text.find(SVG + "title")
        if tooltip is not None:
            yield tooltip.text.rpartition(": ")[0], view, int(tooltip.tail)


def check(name, inventory, paper):
    Path("inventory.txt").write_text(inventory, encoding="utf-8")
    command = [os.environ["PROGRAM"], "draw", "inventory.txt", "--out", name, "--paper", paper]
    subprocess.run(command, check=True, stdout=subprocess.DEVNULL)
    printed = {socket for path in Path(name).iterdir() for socket in printed_sockets(path)}
    differences = printed ^ listed_sockets(inventory)
    assert printed and not differences, f"{name}: {sorted(differences)[:10]}"


example = (Path(__file__).parent.parent / "examples" / "office.txt").read_text(encoding="utf-8")
for paper in ["a3", "a4", "letter", "tabloid"]:
    check(f"example-{paper}", example, paper)

check("markup", "rack <A> height=1 depth=1\ndevice <i>&\"' height=1 depth=1\nface 3 usb", "a4")
check("longest-row", "rack A height=1 depth=9\ndevice a height=1 depth=9\nface 9999 lc", "letter")
tallest = "".join(
    f"device d{unit} at={unit} height=1 depth={unit}\nface 2 rj45\n" for unit in range(1, 10000, 7)
)
check("tallest", "rack A height=9999 depth=9999\n" + tallest, "a3")
