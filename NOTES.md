# Notes

## Open questions about the spec
- **Does the inventory say where each device goes?** The spec lists sizes and the mounting side, but
  no position, and yet it speaks of clashes. So a position may be given, and one that's left out is
  chosen by the program and marked as such.
- **Does rule 2 ask the program to try other arrangements when `align` or `at` is left out?** Here
  it doesn't try any. Say that a half-width device is at U1, a second is at U1-2, and a third is at
  U2 with `align=right`. The first takes the left half of U1, and the second then finds no room,
  though all three fit if the first goes on the right. The message says to give their `align`, which
  gets the rack accepted. Of random 42U racks that fit, with every `align` left out, about 4% are
  refused this way at 30 devices and 22% at 50. The alternative is a search, which would need a limit
  on its time.
- **Should `draw` warn of the sheets of a rack that was renamed or removed?** Here it doesn't, since
  they may belong to another inventory. So they stay in the folder, and may be printed with the rest.
- **Should a rack that's too tall for the paper be split over sheets, or at least warned of?** Here
  its sheet is just longer (over 49U on letter, or 53U on A4). Printing it to fit can take its numbers
  under 2 mm.
- **Is the room between a front device and a rear one a free space?** Here it isn't, since it has no
  rails. So a level with two 50 mm panels in a 1200 mm rack has no free space.
- **Should sockets that couldn't physically fit be refused?** Here they aren't, so a slip such as
  `face 240 rj45` on a 1U device is drawn.
- **Should a rack with a clash still be drawn?** Here it isn't, since a sheet on a cabinet looks
  like a plan that works. Every clash is named, and no sheet of any rack is saved.
- **Whose left is "left" for a device that's mounted at the rear?** Here it's always the left of
  someone who stands at the front of the rack.

## Rules that must always hold
1. No two devices on my sheets need the same space, and none sticks out of the rack. Two share a
   level only if their widths or their depths leave room for both.
2. I'm told of every clash, with both devices' names, and a rack is never refused if everything
   fits where I put it.
3. Occupied and free units add up to the rack's height.
4. A space that's listed as free really is empty, to the depth that's listed.
5. Every socket is numbered somewhere, large enough to read. It has the same number in every view,
   and no other socket of its device has that number.
6. What's on my left at the front is on my right at the rear, and I'm shown just what I could see
   from where I stand.

## Other rules that a user would notice
- A unit counts as occupied if any device is in it, however narrow or shallow.
- A device is ghosted if it starts more than 150 mm in from the viewer's edge of the rack. So the
  back of a server that nearly fills the rack's depth is drawn solid.
- Listed free spaces don't overlap. Neighbours are joined only if they have the same depth, so two
  that are listed apart may still take one taller or wider device, at the lesser depth.
- Devices with a full position are placed first, then those with only a level, and then the rest.
  Each takes the first place with room, and nothing is moved afterward to make room for a later one.
  A place that the program chose has a star on the sheets.
- A device that finds no room is reported as that, with the others at its level if it has one. It's
  only said to clash with a device that no choice of a missing `align` could get it clear of.
- A mistake of form stops the reading at its line. Once the form is right, all that doesn't fit is
  reported together.
- Lines end with LF or CR LF. Any other line break inside a line is a mistake, even in a comment.
- Two devices may have the same name. Two racks may not have names that differ only in case,
  punctuation or symbols, since their files would have the same names.
- `draw` replaces a rack's earlier sheets. It warns of any that the rack no longer needs, but never
  deletes a file. It carries on if nobody reads the names that it prints, as after `| head`.
- Sockets are schematic: rows line up on the left, and shrink to fit their face.
- A panel is crowded if its numbers would be under 2.5 mm. Under 2 mm they're only in its detail
  box. A panel that's too large for one box is cut into numbered parts.
- A name that doesn't fit its place loses its middle. The list of devices always has it in full.
- The side view is from the right, and has its own scale from front to rear, with a ruler. It gives
  socket numbers as ranges, where there's room.
