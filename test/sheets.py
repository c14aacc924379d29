#!/usr/bin/env python3
"""Draws the example and some very large inventories with the built program, $PROGRAM, and reads
the SVG files back to check that every socket has its number, every device has its box, and every
cable is listed and marked at both ends."""
import os
import re
import subprocess
import xml.etree.ElementTree as xml
from pathlib import Path

SVG = "{http://www.w3.org/2000/svg}"


def listed_sockets(inventory):
    """Returns (device, view, number) for each socket, counting up from each panel's first."""
    devices = []
    for words in (line.split() for line in inventory.splitlines()):
        if words[:1] == ["device"]:
            name = " ".join(word for word in words[1:] if "=" not in word)
            settings = dict(word.split("=") for word in words if "=" in word)
            devices.append({"name": name, "face": 0, "back": 0, **settings})
        elif words[:1] in (["face"], ["back"]):
            devices[-1][words[0]] += sum(int(count) for count in words[1::2])

    sockets = set()
    for device in devices:
        near, far = ("rear", "front") if device.get("side") == "rear" else ("front", "rear")
        face_from = int(device.get("face-from", 1))
        back_from = int(device.get("back-from", face_from + device["face"]))
        sockets.update((device["name"], near, face_from + at) for at in range(device["face"]))
        sockets.update((device["name"], far, back_from + at) for at in range(device["back"]))
    return sockets


def printed_sockets(path):
    sheet = xml.parse(path).getroot()
    view = sheet.find(SVG + "title").text.split()[-2]
    for text in sheet.iter(SVG + "text"):
        assert float(text.get("font-size")) >= 2, f"{path} has text that's too small"
        tooltip = text.find(SVG + "title")
        if tooltip is not None:
            yield tooltip.text.rpartition(": ")[0], view, int(tooltip.tail)


def bounds(rect, margin=0):
    x, y, width, height = (float(rect.get(key)) for key in ["x", "y", "width", "height"])
    return x - margin, y - margin, width + 2 * margin, height + 2 * margin


def draw(name, inventory, paper):
    Path("inventory.txt").write_text(inventory, encoding="utf-8")
    command = [os.environ["PROGRAM"], "draw", "inventory.txt", "--out", name, "--paper", paper]
    subprocess.run(command, check=True, stdout=subprocess.DEVNULL)


def check(name, inventory, paper):
    draw(name, inventory, paper)
    printed = {socket for path in Path(name).iterdir() for socket in printed_sockets(path)}
    differences = printed ^ listed_sockets(inventory)
    assert printed and not differences, f"{name}: {sorted(differences)[:10]}"


def check_boxes(paper):
    """Measures each device's box by the opening between the posts, in units and millimetres."""
    inventory = """rack B height=10 depth=800
        device a at=2 height=3 depth=640
        device b at=7 height=1 depth=200 width=third align=40
        device c at=7 height=2 depth=120 width=half align=right side=rear"""
    # Each box is its lowest unit, its height, how far it is from the left, and its length.
    expected = {
        "front": [(2, 3, 0, 450), (7, 1, 40, 150), (7, 2, 225, 225)],
        "rear": [(2, 3, 0, 450), (7, 1, 260, 150), (7, 2, 0, 225)],
        "side": [(2, 3, 0, 640), (7, 1, 0, 200), (7, 2, 680, 120)],
    }
    draw(f"boxes-{paper}", inventory, paper)
    for view, boxes in expected.items():
        rects = list(xml.parse(f"boxes-{paper}/b-{view}.svg").getroot().iter(SVG + "rect"))[1:]
        x, y, width, height = bounds(next(rect for rect in rects if rect.get("fill") == "#ffffff"))
        unit, scale = height / 10, width / (800 if view == "side" else 450)
        measured = []
        for rect in rects:
            if rect.get("rx") == "0.5" and float(rect.get("y")) < y + height:
                left, top, length, tall = bounds(rect, margin=0.15)
                lowest = 1 + (y + height - top - tall) / unit
                sizes = (lowest, tall / unit, (left - x) / scale, length / scale)
                assert all(abs(size - round(size)) < 0.2 for size in sizes), f"{view}: {sizes}"
                measured.append(tuple(round(size) for size in sizes))
        assert sorted(measured) == boxes, f"{view} on {paper}: {measured}"


def check_cables(name, inventory, paper, count):
    """Compares what patch prints with the ticked rows and the dark sockets of the sheets."""
    draw(name, inventory, paper)
    printed = subprocess.check_output([os.environ["PROGRAM"], "patch", "inventory.txt"], text=True)
    pattern = r"^(\S+)  ((.+):(\d+) \(\S+ (\w+)\)) -> (.+)  (.+)$"
    by_label = {}
    for listing in printed.split("\n\n"):
        rack = listing.splitlines()[0].removeprefix("Rack ")
        lines = re.findall(pattern, listing, re.MULTILINE)
        for label, near, _, _, _, far, length in lines:
            ends = (f"{rack}/{near}", far if "/" in far else f"{rack}/{far}")
            by_label.setdefault(label, []).append((ends, length))

        stem = rack.lower().replace(" ", "-")
        rows, marked = [], set()
        for path in Path(name).glob(f"{stem}-*.svg"):
            marks = list(xml.parse(path).getroot())
            view = marks[0].text.split()[-2]
            for at, mark in enumerate(marks):
                if view == "patch" and mark.tag == SVG + "rect" and mark.get("fill") == "none":
                    rows.append(tuple(cell.text for cell in marks[at + 1 : at + 5]))
                tooltip = mark.find(SVG + "title")
                if tooltip is not None and marks[at - 1].get("fill") == "#1c2430":
                    marked.add((tooltip.text.rpartition(": ")[0], tooltip.tail, view))

        assert sorted(rows) == sorted(line[:2] + line[5:] for line in lines), f"{name}: {rack}"
        assert marked == {line[2:5] for line in lines}, f"{name}: {rack}"

    assert len(by_label) == count, f"{name} lists {len(by_label)} cables"
    for label, [(ends, length), other] in by_label.items():
        assert other == (ends[::-1], length), f"{name}: {label}"


example = (Path(__file__).parent.parent / "examples" / "office.txt").read_text(encoding="utf-8")
for paper in ["a3", "a4", "letter", "tabloid"]:
    check(f"example-{paper}", example, paper)
    check_boxes(paper)
    check_cables(f"cables-{paper}", example, paper, 32)

check("markup", "rack <A> height=1 depth=1\ndevice <i>&\"' height=1 depth=1\nface 3 usb", "a4")
check("longest-row", "rack A height=1 depth=9\ndevice a height=1 depth=9\nface 9999 lc", "letter")
tallest = "".join(
    f"device d{unit} at={unit} height=1 depth={unit}\nface 2 rj45\n" for unit in range(1, 10000, 7)
)
check("tallest", "rack A height=9999 depth=9999\n" + tallest, "a3")

longest_range = """rack A height=1 depth=9
    device a height=1 depth=9
    face 9999 lc
    back 9999 lc
    cable P a:1-9999 -> a:10000-19998"""
check_cables("longest-range", longest_range, "letter", 9999)

highest_numbers = """rack A height=1 depth=9
    device a height=1 depth=9 face-from=9999 back-from=0
    face 9999 sc
    back 9999 sc
    cable P a:9999-19997 -> a:0-9998"""
check("highest-numbers", highest_numbers, "a4")
check_cables("highest-cables", highest_numbers, "letter", 9999)
