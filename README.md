# Rack Elevation Sheets

`racksheets` is for a network technician who is about to install equipment, and wants drawings to
tape to each cabinet. You list your racks, devices and cables in a text file, called the inventory.
The program checks that everything fits, and then saves these SVG sheets for each rack:

- **The front and rear views** show every socket with its number. The rear is mirrored, as you'd see
  it from behind. Equipment that shows through a gap is ghosted if it's more than 150 mm in. A panel
  that's crowded or hidden is drawn again in a detail box.
- **The side view** shows how deep each device goes, and lists the free spaces and the devices.
- **The patch list** has the rack's cables, if it has any, with a box to tick for each end. Their
  sockets are filled in black in the front and rear views.

If any devices clash or repeat a socket's number, or any cables are faulty, it names them all and
draws nothing.

## A first run

Run `stet build` in this folder, which writes the program to tmp/main. Then save this inventory as
racks.txt:

    # A comment starts with a # at the start of a line, or with one on its own.
    rack Comms A height=6 depth=600

    device panel at=6 height=1 depth=90
      face 24 rj45
    device sw at=5 height=1 depth=300 width=half align=left face-from=0
      face 8 rj45
      back 1 c14
    device Rear PDU at=5 height=1 depth=110 side=rear
      face 8 c13
    device host height=2 depth=550 back-from=21
      face 2 usb
      back 4 rj45

    cable C1 sw:0 -> host:21
    cable P panel:5-6 -> sw:1-2

`draw` does the main job. It saves the sheets in a folder, and prints their names. You can open them
in a web browser, and print them from there.

    $ tmp/main draw racks.txt --out tmp/sheets --paper a4
    comms-a-front.svg
    comms-a-rear.svg
    comms-a-side.svg
    comms-a-patch.svg

`check` prints each rack's units and free spaces. The line for `host` gives no place, so the program
has chosen one. A unit counts as occupied if any device is in it, however narrow or shallow.

    $ tmp/main check racks.txt
    Rack Comms A: 4U occupied + 2U free = 6U
    Placed 'host' at U1-2, full width
    Usable depth  Units  Height  Width       Mount from
          600 mm  U3-4       2U  full width  either side
          510 mm  U6         1U  full width  rear
          490 mm  U5         1U  right half  front
           50 mm  U1-2       2U  full width  rear

`patch` prints each cable twice, once from each end, with the length to pack.

    $ tmp/main patch racks.txt
    Rack Comms A
    P-5  panel:5 (U6 front) -> sw:1 (U5 front)  1.0 m
    P-6  panel:6 (U6 front) -> sw:2 (U5 front)  1.0 m
    C1  sw:0 (U5 front) -> host:21 (U1-2* rear)  1.5 m
    P-5  sw:1 (U5 front) -> panel:5 (U6 front)  1.0 m
    P-6  sw:2 (U5 front) -> panel:6 (U6 front)  1.0 m
    C1  host:21 (U1-2* rear) -> sw:0 (U5 front)  1.5 m

The switch and the PDU share U5, since their depths leave room for both. With a deeper PDU they
clash, and every command refuses the inventory:

    $ sed s/depth=110/depth=310/ racks.txt > tmp/clash.txt
    $ tmp/main check tmp/clash.txt
    racksheets: line 9: 'Rear PDU' clashes with 'sw' (line 6) at U5: their widths overlap by 225 mm, and their depths add up to 610 mm in a rack of 600 mm

There's a larger inventory, with two racks, in examples/office.txt.

## The inventory

### Racks and devices

A `rack` line has a name, a `height` in units and a `depth`, which is the millimetres from its front
rails to its rear rails. Racks are 19-inch ones, with 450 mm between the rails. A `device` line
belongs to the rack above it, and has a name and these settings. Their numbers are whole, and at
most 9999.

| Setting | Value | If it's left out |
|-|-|-|
| `height` | rack units | it's required |
| `depth` | millimetres | it's required |
| `width` | `full`, `half`, `third` or millimetres | `full` |
| `side` | the rails that it's mounted on, `front` or `rear` | `front` |
| `at` | its lowest unit, where U1 is at the bottom | the lowest level with room |
| `align` | `left`, `center`, `right` or millimetres from the left, **always as seen from the front** | the leftmost place with room |
| `order` | number the sockets along `rows`, or down `columns` as switches do | `rows` |
| `face-from` | the number of the face's first socket, from 0 to 9999 | 1 |
| `back-from` | the number of the back's first socket, from 0 to 9999 | the one after the face's last, or the face's first if it has no sockets |

### Sockets

A device has two panels. Its face is the end that's screwed to the rails, and its back is the other.
Each `face` or `back` line is one row of sockets, from the top down, and from left to right as you
look at that panel. A row may have several kinds, as in `face 24 rj45, 2 sfp`. The kinds are rj45,
console, sfp, qsfp, lc, sc, usb, sas, bnc, serial, vga, hdmi, c13, c14, c19, c20, mains and other.

Numbers start at 1 on the face and carry on across the back. To match those that are printed on the
equipment, give a panel's first, and the rest count up by one from there, even past 9999. In the
inventory above, `sw` has 0-7 on its face and 8 on its back, and `host` has 1-2 and 21-24.

Those are the sockets' numbers everywhere: on the sheets, in cable lines, in the patch list and in
messages. The back's may be lower than the face's, but **a number can't be on both panels**, and every
command refuses a device that would have one. If a server has a 1 on each, move the panel that you
use less, as in `face-from=101 back-from=1`.

### Cables

A `cable` line belongs to the rack above it, and may name devices that are listed later. It has a
label of one word, and two ends. Each end is a name, a colon and the socket's number on the sheets.
The name is that of a device in this rack, or RACK/DEVICE for one in any rack, as in `Comms A/sw:3`.
It has to be spelled exactly. Two rising ranges of equal length make a cable for each pair, labelled
by the first end's number, so the line for P above makes P-5 and P-6.

Every command refuses the inventory if:
- A name fits no device, or more than one.
- The device has no such socket. The message gives those that it has, as in "only 1-2 and 21-24".
- A socket already has a cable, or is both ends of one.
- A label is already used anywhere in the inventory.
- A power socket isn't joined outlet (c13, c19, mains) to inlet (c14, c20). The remaining kinds may all
  join each other, and `other` may join anything.

## What you get

The patch list has the devices in the side sheet's order, and each one's sockets by number, whichever
panel they're on. Front or rear is the view that shows the socket. There and on the other sheets, a
star means that the program chose the device's place.

A cable's length is 45 mm for each unit from the lowest of the two devices to the highest, plus the
front-to-rear distance between the two panels, plus 450 mm to go by the side, rounded up to a half
metre. A cable that leaves its rack has "between racks" instead.

The paper is `a3` (the default), `a4`, `letter` or `tabloid`. Choose the one that you'll print on,
since smaller paper needs more detail boxes. If a view or a patch list needs more sheets, they're
named like comms-a-front-2.svg.

`draw` replaces any file that has a sheet's name, unless that's the inventory itself. Then it names
the file and saves nothing.

The exit code is 1 for a clash, a faulty cable or a mistake in the inventory. It's 2 for a wrong
command or an inventory that can't be read. It's 3 if a sheet can't be saved, would replace the
inventory or can't have its name printed.

## Limits

### Slips that aren't caught
- A cable line that lacks its label can be read as another device's. With devices `Top pdu` and `pdu`,
  `cable Top pdu:2 -> srv:1` gets the label Top, and plugs into `pdu`.
- If you comment out a `device` line but not its `face` and `back` lines, the device above gets those
  sockets. Its sheets show them, and cables to them are accepted.
- A cable is accepted even if no plug could fit, as from usb to qsfp, or if it needs a special lead, as
  from c13 to c20. A PDU can even be fed from its own outlet.

### Places and free spaces
- A rack that could fit may be refused if you leave places to the program, since it never moves one
  device to make room for a later one. Give the devices an `at` and an `align` to settle it.
- No room is kept for plugs. In a 600 mm rack, the program may put a 100 mm PDU hard against the back
  of a 500 mm server, though other units are free, and cables to both backs are accepted.
- The room between a front device and a rear one isn't a free space, since it has no rails. So a 1U
  rack of 1000 mm, with a 50 mm device at each end, has "No free space".

### Sheets
- A name that doesn't fit its place in a view loses its middle. So two neighbours with long names may
  look the same, and a narrow blade's name may be just "…". The list of devices has each in full.
- A3 holds a rack of up to 81U, A4 53U, letter 49U and tabloid 83U. A taller rack's views are longer
  than the paper, with no warning, and printing them to fit can take their numbers under 2 mm. Patch
  sheets always fit the paper.

### Files
- `draw` warns of old sheets that a rack no longer needs, but not of those of a rack that was renamed
  or removed, since they may belong to another inventory. Take care not to print them with the new.
- `draw` can't read an inventory that's reached by a link from inside the `--out` folder to somewhere
  outside it, and says "access is denied". Give the path that the link leads to, or save the sheets in
  another folder. For example, if racks.txt is a link to ../racks.txt, use `draw ../racks.txt --out .`
  or `draw racks.txt --out sheets`.

## What's proved, and what's only tested

What's proved holds for every inventory, and `stet prove` checks it. What's only tested has been tried
on examples and on generated inventories, by `stet test --scripts`.

The proofs start from the racks, devices and cables that were read from the inventory. They stop at
whole units and millimetres, before anything is put on paper or in a list. They're about runs that
finish, so they don't rule out a crash.

### Reading and accepting the inventory
This is proved:
- An accepted inventory has every listed rack. Each rack has every listed device once and no other,
  with the name, size and side that its line gave, and with its `at` and `align` if those were given.
- Suppose that there's at least one rack, that the places you gave all fit, and that the other devices
  have found room. Then the inventory is refused exactly if two racks' files would be named alike, a
  device would have a number on both of its panels, or the check of the cables reports a fault.

Reading the text is only tested, including that a face starts at 1 without `face-from`. Reading cable
lines, and the wording of the messages that aren't named below, are tested only on examples.

### Places and clashes
This is proved:
- In an accepted rack no device sticks out and no two overlap. Two overlap exactly if they share a
  level and neither their widths nor their depths leave room.
- If you give every device's place, the rack is refused for its places exactly if they don't all fit.
  If you leave some to the program and the rest fit, it's refused for its places only if a device has
  no room among those that the others got. Another arrangement might still have fitted.
- The search for a device's place finds the lowest with room, and the leftmost at that level.
- If the inventory can be read, its refusal has a message for every clash in every rack, with both
  devices' names. Two devices clash if both have an `at`, and they overlap wherever their lines let
  them go.

This is only tested:
- A refusal names no false clash.
- A device with an `at` gets a message for each way that it sticks out.
- A device ends up in the very place that the search found. The order in which places are chosen is
  tested only on examples.

### Units and free spaces
This is proved:
- The occupied units are those that have a device, and with the free ones they add up to the height.
- Each free space is inside the rack, is empty, and reaches the rails that are named for it. No part
  of it could be deeper. All the room that reaches the front or the rear rails is listed once, with
  the deepest first.

It's only tested that the words in the lists of spaces and devices say what was worked out. Joining
neighbouring spaces is tested only on examples.

### Sockets and their numbers
This is proved:
- A device has just the sockets that its rows list, each of its listed kind.
- Each panel's numbers count up by one from its `face-from` or `back-from`, along rows or down columns
  as listed. Without `back-from`, the back's carry on from the face's.
- In an accepted inventory, no two sockets of a device have the same number.

This is only tested:
- Each socket is drawn with its own number, at the right end of the rack and in its listed row and
  column. The number is uncovered, and its type is at least 2 mm. The widths of text are estimates for
  Arial.
- A box that says "enlarged" has larger numbers than the view.
- No list splits a socket's or a unit's number across two lines.
- The messages for a missing or a repeated number are right. They're tested on every pair of panels
  that have up to 3 sockets and start at 0 to 5.

### Views
This is proved:
- Each view is worked out with every device, at its own units and its own width or depth, and the
  rear is the mirror image of the front.
- A spot of a device counts as visible exactly if nothing is in front of it, and a device as ghosted
  exactly if it's more than 150 mm in.

This is only tested:
- Each device's box is drawn at its own units, width and depth in all three views, as measured by the
  sheet's own frame, unit numbers and ruler. The right boxes are ghosted, left out or painted over.
- The side view names each wholly hidden device once, on the one in sight that covers the most of it.
- A device whose place was chosen has its star wherever its name is printed in full.

The layout of the side sheet's lists is tested only on examples.

### Cables and the patch list
This is proved:
- An accepted inventory has every cable that's written and no more, each between the devices and
  sockets that its line names. Each name fits just one device, those sockets exist, no socket has two
  cable ends, and no two cables have the same label.
- A rack's patch list is worked out with every cable end in that rack and no other, each with its
  cable's label and far end. Just those sockets are picked to be filled in.
- A cable within a rack has the length that's given above, and it's the same from both ends. A cable
  has no length exactly if it leaves its rack.

This is only tested:
- A cable gets the label that you wrote. The labels of a range are tested only on examples.
- Just the faulty cables are named, each at its line, so a sound one is never refused.
- Power goes only from an outlet to an inlet. This is tested on every pair of kinds.
- The patch list has the right words in the right order, and its sheets have every line in full, with
  a box, inside the paper.
- Just the sockets with a cable are drawn dark, with a pale number.

### Files
This is proved:
- No file is written before the inventory is accepted, and none is ever deleted.
- A sheet is saved only after the system has said that its path doesn't lead to the inventory.

It's only tested that a run which would replace the inventory saves no sheet at all. Turning a rack's
name into its files' names, warning of old sheets and writing the SVG are tested only on examples.
