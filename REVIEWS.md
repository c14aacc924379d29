# Reviews

## 2027-01-07, at 044f367
Two small bugs. I found no wrong clash, free space, socket number, cable or length, and no crash.

What I tried, on the built program:
- 1,500 random inventories with cables, ranges, `face-from` and `back-from`, on all four papers,
  against a model of my own: the patch list, and each socket's number, kind, mark and view. Another
  600 checked the levels that the program chooses. I looked at eight A4 sheets in Chromium.
- The edges of the two settings and of ranges, odd characters in names and labels, CR LF, other
  encodings, the same content twice, and the example cut short at about 500 places.
- Links, pipes, a full output, and four `draw`s at once into one folder.
- 500 racks with 20,000 cables (8 s to draw), a range of 9,999 cables, a 9999U rack, and 1,000
  devices in one rack.

### Bugs
1. **`draw` refuses an inventory that's reached by a link from inside the `--out` folder.**

       echo 'rack A height=4 depth=600' > racks.txt
       mkdir job; cd job; ln -s ../racks.txt racks.txt
       racksheets draw racks.txt --out .

   It should save the three sheets. The file can be read: `check racks.txt` and
   `draw racks.txt --out sheets` both work there. Instead it saves nothing and exits with 2, saying
   `"racks.txt": access is denied` and telling the technician to edit package.stet. A linked folder
   does the same, as in `draw inv/racks.txt --out .` where `inv` leads elsewhere.

2. **The lists on the sheets can break a socket's number across two lines.** Draw this with
   `--paper a4`:

       rack A height=42 depth=800
       device vm-host-14.fra1 at=1 height=1 depth=700 face-from=9999
         face 4 rj45
         back 2 c14

   The side sheet's device list should give 9999-10002 and 10003-10004, with each number whole, since
   a socket has the same number everywhere, "even past 9999". It gives `9999-1000` with `2` on the
   next line, and `10003-100` with `04`. It happens on letter too. I saw it in that list only with
   five digits.

   The patch sheet does it to ordinary numbers, if a name with no spaces just fills its column. With
   a device whose name is 55 x's, 48 sockets and `cable X NAME:12 -> NAME:48`, an A4 line ends in
   `:4`, and the next begins with `8`. Socket 4 exists too. The `patch` command's text is right.

### For the owner to decide
I tried each of these. README.md or NOTES.md allows it, and the first four were settled as built
before.
- A rack that would fit can be refused if an `align` is left out. Take three half-width devices: `a`
  at U1, `b` at U2 with `align=right`, and `c` at U1-2. Then `c` "finds no room", though it would if
  `a` were on the right. The message does say to give each an `align`.
- A renamed rack's old sheets stay in the folder with no warning, and could be printed with the new.
- A 52U rack on letter gets sheets that are 292 mm long, for 279 mm of paper, with no warning.
- A 1U rack of 1000 mm, with a 50 mm device at each end, has "No free space".
- A server with a socket 1 on each panel is refused, so its sheets can't match both panels. This is
  the open question in NOTES.md.
- A cable that no plug could fit is accepted, such as usb to qsfp. So is c13 to c20, which needs a
  special lead.
- If a `device` line is commented out but its `face` lines aren't, the device above gets those
  sockets, with no warning. Its sheets show them, and cables to them are accepted.
- `draw` replaces any file that has a sheet's name, even if it's the inventory itself.

## 2027-01-07, at 961cdda
A second look at the same code, so the two bugs above are still open. Three more small bugs. I found
no wrong clash or free space, and no crash.

What I tried, on the built program:
- 1,179 sheets of 240 random racks, on all four papers, with their text measured by Chromium. None
  overlaps other text or leaves the page. I looked at nine sheets, with blades and part-hidden panels.
- Against models of my own: the free spaces of 400 random racks, millimetre by millimetre, and the
  clash messages of 1,500, many with an `align` left out.
- Rule 10: 200 random racks with no cables get the same `check` and the same sheets, byte for byte, as
  from the build at fdec306.
- The size of the numbers in the view and in the detail box, for 783 tall panels in short racks.
- 1,500 copies of the example with numbers changed, a refusal with 44,850 clashes, odd command lines,
  file names that aren't UTF-8, and a link or a folder at a sheet's name.
- Drawing 2,000 racks again into the same folder (13 s), and a 48U rack with 27,648 sockets (1 s).

### Bugs
1. **A detail box that says "enlarged" can be smaller than the view.** Here's a chassis switch with
   eight 48-port cards, in a short rack:

       { echo 'rack A height=10 depth=600'
         echo 'device chassis at=1 height=8 depth=400'
         for row in $(seq 16); do echo 'face 24 rj45'; done; } > racks.txt
       racksheets draw racks.txt --out sheets --paper letter

   SPEC.md says that detail boxes enlarge crowded faces, so the box should have larger sockets and
   numbers than the view. On a-front.svg the view's numbers are 2.48 mm, and the box's are 2.13 mm,
   with sockets smaller to match. A4 does it with `height=12` for the rack, `height=9` for the
   chassis and 18 rows (2.24 and 2.08 mm). It happened for 20 of the 783 panels, and never on A3.

2. **The side view can put "hides" on the wrong device.** Draw this with `--paper a4`:

       rack A height=4 depth=600
       device nas   at=1 height=2 depth=400 width=third align=left
       device nuc   at=1 height=2 depth=400 width=third align=center
       device modem at=1 height=1 depth=150 width=third align=right

   "hides nas" belongs on `nuc`, which covers all of `nas`. Instead it's inside the box of `modem`,
   which covers less than a fifth of it, and `nuc` says nothing. That's the view's only sign of `nas`,
   so it seems to be at most 1U high and 150 mm deep. The list of devices is right.

3. **A device that's both too deep and too high is refused only for its depth.** Check this:

       rack A height=4 depth=600
       device s at=4 height=2 depth=700

   NOTES.md says that "all that doesn't fit is reported together", so both faults should be named. It
   says only `'s' is 700 mm deep, but rack 'A' has 600 mm`. The other message, `'s' needs U4-5, but
   rack 'A' ends at U4`, comes on the next run, once the depth is mended.

### For the owner to decide
I tried each of these. README.md or NOTES.md allows it.
- The program may put a device hard against another's sockets. In a 600 mm rack with a 500 mm server
  at U1, a 100 mm rear PDU with no `at` goes to U1, though 41 units are free. Its back touches the
  server's, and cables to both backs are accepted, with no room for a plug.
- A cable line that lacks its label can be read as another device's. With devices `Top pdu` and `pdu`,
  `cable Top pdu:2 -> srv:1` is accepted, with the label Top, and plugs into `pdu`.
- A PDU can be fed from its own outlet, as in `cable LOOP pdu:1 -> pdu:5`, from its c13 to its c20.
- Neighbours can have the same name in a view, since a long name loses its middle. In a 42U rack on
  A4, the third-width fra1-dc2-leaf-01-console and fra1-dc2-leaf-02-console are both
  "fra1-dc…console". In a 24U rack, sixteen 28 mm blades are each just "…".
