# Reviews

## 2027-01-07, at 044f367
Two small bugs. I found no wrong clash, free space, socket number, cable or length, and no crash.

What I tried, on the built program:
- 1,500 random inventories with cables, ranges, `face-from` and `back-from`, on all four papers,
  against a model of my own: the patch list, and each socket's number, kind, mark and view. Another
  600 checked the levels that the program chooses. I looked at eight A4 sheets in Chromium.
- The edges of the two settings and of ranges, odd characters in names and labels, CR LF, other
  encodings, the same content twice, and the example cut short at about 500 places.
- Links, pipes, a full output, and four `draw`s at once into one folder.
- 500 racks with 20,000 cables (8 s to draw), a range of 9,999 cables, a 9999U rack, and 1,000
  devices in one rack.

### Bugs
1. **`draw` refuses an inventory that's reached by a link from inside the `--out` folder.**

       echo 'rack A height=4 depth=600' > racks.txt
       mkdir job; cd job; ln -s ../racks.txt racks.txt
       racksheets draw racks.txt --out .

   It should save the three sheets. The file can be read: `check racks.txt` and
   `draw racks.txt --out sheets` both work there. Instead it saves nothing and exits with 2, saying
   `"racks.txt": access is denied` and telling the technician to edit package.stet. A linked folder
   does the same, as in `draw inv/racks.txt --out .` where `inv` leads elsewhere.

2. **The lists on the sheets can break a socket's number across two lines.** Draw this with
   `--paper a4`:

       rack A height=42 depth=800
       device vm-host-14.fra1 at=1 height=1 depth=700 face-from=9999
         face 4 rj45
         back 2 c14

   The side sheet's device list should give 9999-10002 and 10003-10004, with each number whole, since
   a socket has the same number everywhere, "even past 9999". It gives `9999-1000` with `2` on the
   next line, and `10003-100` with `04`. It happens on letter too. I saw it in that list only with
   five digits.

   The patch sheet does it to ordinary numbers, if a name with no spaces just fills its column. With
   a device whose name is 55 x's, 48 sockets and `cable X NAME:12 -> NAME:48`, an A4 line ends in
   `:4`, and the next begins with `8`. Socket 4 exists too. The `patch` command's text is right.

### For the owner to decide
I tried each of these. README.md or NOTES.md allows it, and the first four were settled as built
before.
- A rack that would fit can be refused if an `align` is left out. Take three half-width devices: `a`
  at U1, `b` at U2 with `align=right`, and `c` at U1-2. Then `c` "finds no room", though it would if
  `a` were on the right. The message does say to give each an `align`.
- A renamed rack's old sheets stay in the folder with no warning, and could be printed with the new.
- A 52U rack on letter gets sheets that are 292 mm long, for 279 mm of paper, with no warning.
- A 1U rack of 1000 mm, with a 50 mm device at each end, has "No free space".
- A server with a socket 1 on each panel is refused, so its sheets can't match both panels. This is
  the open question in NOTES.md.
- A cable that no plug could fit is accepted, such as usb to qsfp. So is c13 to c20, which needs a
  special lead.
- If a `device` line is commented out but its `face` lines aren't, the device above gets those
  sockets, with no warning. Its sheets show them, and cables to them are accepted.
- `draw` replaces any file that has a sheet's name, even if it's the inventory itself.
