# Rack Elevation Sheets

`racksheets` turns an inventory into SVG sheets to tape to each cabinet:

- **Front and rear views,** with every socket numbered. The rear is mirrored, and equipment that
  shows through a gap is ghosted. Crowded or hidden panels get a detail box.
- **A side view,** with the free spaces by usable depth and a list of the devices.
- **A patch list** to tick off, if the rack has cables. Their sockets are filled in black in the front
  and rear views.

If any devices clash or repeat a socket's number, or any cables are faulty, it names them all and
draws nothing.

## Running it

    stet build                # writes the program to tmp/main
    tmp/main check examples/office.txt
    tmp/main patch examples/office.txt
    tmp/main draw examples/office.txt --out tmp/sheets --paper a4

`check` prints each rack's occupied and free units and its free spaces, and `patch` prints its cables.
`draw` saves files such as comms-a-front.svg, comms-a-rear.svg, comms-a-side.svg and
comms-a-patch.svg, with comms-a-front-2.svg and so on if one needs more sheets. The paper is `a3` (the
default), `a4`, `letter` or `tabloid`. Choose the one that you'll print on, since smaller paper needs
more detail boxes.

| Paper | `a3` | `a4` | `letter` | `tabloid` |
|-|-|-|-|-|
| The tallest rack that it holds | 81U | 53U | 49U | 83U |

A taller rack's views are longer than the paper, with no warning. Printing them to fit can take their
numbers under 2 mm. Patch sheets always fit the paper.

If any sheet would replace the inventory itself, `draw` names that file and saves nothing.

`draw` can't read an inventory that's reached by a link from inside the `--out` folder to somewhere
outside it, and says "access is denied". Give the path that the link leads to, or save the sheets in
another folder: if racks.txt is a link to ../racks.txt, use `draw ../racks.txt --out .` or
`draw racks.txt --out sheets`.

The exit code is 1 for a clash, a faulty cable or a mistake in the inventory, 2 for a wrong command or
an inventory that can't be read, and 3 if a sheet can't be saved, would replace the inventory or can't
have its name printed.

## The inventory

    # A comment starts with a # at the start of a line, or on its own.
    rack Comms A height=12 depth=600

    device core-sw-1 at=12 height=1 depth=440 order=columns
      face 24 rj45, 2 sfp
      face 24 rj45, 2 sfp
      back 1 console, 2 c14
    device firewall-a at=10 height=1 depth=240 width=half align=left
      face 8 rj45
    device firewall-b at=10 height=1 depth=240 width=half align=right
      face 8 rj45
    device Rear PDU at=10 height=1 depth=110 side=rear
      face 8 c13

A `rack` line has a name, a `height` in units and a `depth`, which is the millimetres from its front
rails to its rear rails. Racks are 19-inch ones, with 450 mm between the rails. A `device` line has
a name and these settings. Numbers are whole, and at most 9999.

| Setting | Value | If it's left out |
|-|-|-|
| `height` | rack units | it's required |
| `depth` | millimetres | it's required |
| `width` | `full`, `half`, `third` or millimetres | `full` |
| `side` | the rails that it's mounted on, `front` or `rear` | `front` |
| `at` | its lowest unit, where U1 is at the bottom | the lowest level with room |
| `align` | `left`, `center`, `right` or millimetres from the left, **always as seen from the front** | the leftmost place with room |
| `order` | number the sockets along `rows`, or down `columns` as switches do | `rows` |
| `face-from` | the number of the face's first socket, from 0 to 9999 | 1 |
| `back-from` | the number of the back's first socket, from 0 to 9999 | the one after the face's last, or the face's first if it has no sockets |

Each `face` or `back` line is one row of the device's sockets, from the top down, and from left to
right as you look at that panel. The face is the end that's screwed to the rails. The kinds are rj45,
console, sfp, qsfp, lc, sc, usb, sas, bnc, serial, vga, hdmi, c13, c14, c19, c20, mains and other.

Numbers start at 1 on the face and carry on across the back. To match those that are printed on the
equipment, give a panel's first, and the rest count up by one from there, even past 9999:

    device sw   height=1 depth=300 face-from=0    # 0-7 on the face, and 8 on the back
      face 8 rj45
      back 1 c14
    device host height=2 depth=720 back-from=21   # 1-2 on the face, and 21-24 on the back
      face 2 usb
      back 4 rj45

Those are the sockets' numbers everywhere: on the sheets, in cable lines, in the patch list and in
messages. The back's may be lower than the face's, but **a number can't be on both panels**, and every
command refuses a device that would have one. If a server has a 1 on each, move the panel that you
use less, as in `face-from=101 back-from=1`.

## Cables

    cable C1 sw:1 -> host:3
    cable P panel:5-8 -> Wall B/sw:1-4

A `cable` line belongs to the rack above it, and may name devices that are listed later. It has a
label of one word, and two ends. Each end is a name, a colon and the socket's number on the sheets.
The name is that of a device in this rack, or RACK/DEVICE for one in any rack, spelled exactly. Two
rising ranges of equal length make a cable for each pair, labelled by the first end's number: here P-5
to P-8.

Every command refuses the inventory if:
- A name fits no device, or more than one.
- The device has no such socket. The message gives those that it has, as in "only 1-2 and 21-24".
- A socket already has a cable, or is both ends of one.
- A label is already used anywhere in the inventory.
- A power socket isn't joined outlet (c13, c19, mains) to inlet (c14, c20). The remaining kinds may all
  join each other, and `other` may join anything.

`patch` lists every cable twice, once from each end, with the devices in the side sheet's order and
each one's sockets by number, whichever panel they're on:

    C1  sw:1 (U12 front) -> host:3 (U1-2* rear)  2.0 m

Front or rear is the view that shows the socket, and a star means that the program chose the device's
place. The length is 45 mm for each unit from the lowest of the two devices to the highest, plus the
front-to-rear distance between the two panels, plus 450 mm to go by the side, rounded up to a half
metre. A cable that leaves its rack has "between racks" instead.

## What's proved, and what's only tested

The proofs start from the racks, devices and cables that were read from the inventory. They stop at whole
units and millimetres, before anything is put on paper or in a list. They're about runs that finish,
so they don't rule out a crash.

Proved:
- An accepted inventory has every listed rack. Each rack has every listed device once and no other,
  with the name, size and side that its line gave, and with its `at` and `align` if those were given.
- In an accepted rack no device sticks out and no two overlap. Two overlap exactly if they share a
  level and neither their widths nor their depths leave room.
- If you give every device's place, the rack is accepted exactly if they all fit. If you leave some
  places to the program and the rest fit, it's refused only if a device has no room among the places
  that the others got. Another arrangement might still have fitted.
- The search for a device's place finds the lowest with room, and the leftmost at that level. That
  the device ends up in that very place is only tested.
- If it has at least one rack, and every device has found room, an inventory is refused exactly if:
  - two racks would have the same file names,
  - a device would have a number on both of its panels, or
  - the check of the cables reports a fault.
- A refusal has a message for every clash in every rack, with both devices' names. Two devices clash
  if both have an `at`, and they overlap wherever their lines let them go. That a refusal names no
  false clash is only tested.
- No file is written before the inventory is accepted, and none is ever deleted. A sheet is saved only
  after the system has said that its path doesn't lead to the inventory. It does replace any other
  file that has its name. That a run which would replace the inventory saves no sheet at all is only
  tested.
- The occupied units are those that have a device, and with the free ones they add up to the height.
- Each free space is inside the rack, is empty, and reaches the rails that are named for it. No part
  of it could be deeper. All the room that reaches the front or the rear rails is listed once, with
  the deepest first. The room between a front device and a rear one isn't listed.
- A device has just the sockets that its rows list, each of its listed kind. Each panel's numbers
  count up by one from its `face-from` or `back-from`, along rows or down columns as listed. Without
  `back-from`, the back's carry on from the face's. In an accepted inventory, no two sockets of a
  device have the same number.
- Each view is worked out with every device, at its own units and its own width or depth, and the
  rear is the mirror image of the front. A spot of a device counts as visible exactly if nothing is
  in front of it, and a device as ghosted exactly if it's more than 150 mm in.
- An accepted inventory has every cable that's written and no more, each between the devices and
  sockets that its line names. Each name fits just one device, those sockets exist, no socket has two
  cable ends, and no two cables have the same label. That a cable gets the label that you wrote is
  only tested.
- A rack's patch list is worked out with every cable end in that rack and no other, each with its
  cable's label and far end. Just those sockets are picked to be filled in.
- A cable within a rack has the length that's given under Cables, and it's the same from both ends.
  A cable has no length exactly if it leaves its rack.

Only tested, on examples and on generated inventories:
- Reading the inventory, including that a face starts at 1 without `face-from`.
- That each device's box is drawn at its own units, width and depth in all three views, as measured
  by the sheet's own frame, unit numbers and ruler. The same goes for which boxes are ghosted, left
  out or painted over.
- That each socket is drawn with its own number, at the right end of the rack and in its listed row
  and column, that the number is uncovered, and that its type is at least 2 mm. The widths of text
  are estimates for Arial.
- That a box that says "enlarged" has larger numbers than the view.
- That no list splits a socket's or a unit's number across two lines.
- That the side view names each wholly hidden device once, on the one in sight that covers the most
  of it.
- That a device with an `at` gets a message for each way that it sticks out.
- That a device whose place was chosen has its star wherever its name is printed in full.
- That the words in the lists of spaces and devices say what was worked out.
- That just the faulty cables are named, each at its line, so that a sound one is never refused.
- That power goes only from an outlet to an inlet. This is tested on every pair of kinds.
- The words and the order of the patch list, and that its sheets have every line in full, with a box,
  inside the paper.
- That just the sockets with a cable are drawn dark, with a pale number.

The messages for a missing or a repeated number are tested on every pair of panels that have up to 3
sockets and start at 0 to 5.

Only tested on examples: the order in which open places are chosen, that neighbouring free spaces
are joined, reading cable lines, the labels of a range, the rest of the messages, how the other lists
are laid out on the sheets, turning a rack's name into its files' names, and writing the SVG files.
