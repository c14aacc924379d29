# Rack Elevation Sheets

`racksheets` turns an inventory into SVG sheets to tape to each cabinet:

- **Front and rear views,** with every socket numbered. The rear is mirrored, and equipment that
  shows through a gap is ghosted. Crowded or hidden panels get a detail box.
- **A side view,** with the free spaces by usable depth and a list of the devices.

If any devices clash, it names them all and draws nothing.

## Running it

    stet build                # writes the program to tmp/main
    tmp/main check examples/office.txt
    tmp/main draw examples/office.txt --out tmp/sheets --paper a4

`check` prints each rack's occupied and free units and its free spaces. `draw` saves files such as
comms-a-front.svg, comms-a-rear.svg and comms-a-side.svg, and then comms-a-front-2.svg and so on if
a view needs more sheets. The paper is `a3` (the default), `a4`, `letter` or `tabloid`. Choose the
one that you'll print on, since smaller paper needs more detail boxes.

The exit code is 1 for a clash or a mistake in the inventory, 2 for a wrong command or an inventory
that can't be read, and 3 if a sheet can't be saved.

## The inventory

    # A comment starts with a # at the start of a line, or on its own.
    rack Comms A height=12 depth=600

    device core-sw-1 at=12 height=1 depth=440 order=columns
      face 24 rj45, 2 sfp
      face 24 rj45, 2 sfp
      back 1 console, 2 c14
    device firewall-a at=10 height=1 depth=240 width=half align=left
      face 8 rj45
    device firewall-b at=10 height=1 depth=240 width=half align=right
      face 8 rj45
    device Rear PDU at=10 height=1 depth=110 side=rear
      face 8 c13

A `rack` line has a name, a `height` in units and a `depth`, which is the millimetres from its front
rails to its rear rails. Racks are 19-inch ones, with 450 mm between the rails. A `device` line has
a name and these settings. Numbers are whole, and at most 9999.

| Setting | Value | If it's left out |
|-|-|-|
| `height` | rack units | it's required |
| `depth` | millimetres | it's required |
| `width` | `full`, `half`, `third` or millimetres | `full` |
| `side` | the rails that it's mounted on, `front` or `rear` | `front` |
| `at` | its lowest unit, where U1 is at the bottom | the lowest level with room |
| `align` | `left`, `center`, `right` or millimetres from the left, **always as seen from the front** | the leftmost place with room |
| `order` | number the sockets along `rows`, or down `columns` as switches do | `rows` |

Each `face` or `back` line is one row of the device's sockets, from the top down, and from left to
right as you look at that panel. The face is the end that's screwed to the rails. Numbers start at 1
on the face and carry on across the back. The kinds are rj45, console, sfp, qsfp, lc, sc, usb, sas,
bnc, serial, vga, hdmi, c13, c14, c19, c20, mains and other.

## What's proved, and what's only tested

Proved:
- Once each device has a position, a rack is accepted exactly if none sticks out and no two overlap.
  Two overlap exactly if they share a level and neither their widths nor their depths leave room.
  Every such pair is found, and no other. No sheet is saved before the inventory is accepted.
- The occupied units are those that have a device, and with the free ones they add up to the height.
- Each free space is inside the rack and overlaps no device, and the deepest come first.
- A device's socket numbers run from 1 with none skipped or repeated.
- A device's position in the rear view is the mirror image of its position in the front view.

Only tested:
- Reading the inventory, choosing the positions that it leaves out, and wording the messages and lists.
- That no usable space is missing from the list, and which devices are hidden or ghosted. Both are
  compared with a cell-by-cell model on generated racks.
- Everything on paper: that each listed socket is drawn with its own number in every view, that the
  number is uncovered, and that its type is at least 2 mm. The widths of text are estimates for Arial.
