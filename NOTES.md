# Notes

## Rules that must always hold
1. No two devices on my sheets need the same space, and none sticks out of the rack. Two share a
   level only if their widths or their depths leave room for both.
2. I'm told of every clash, with both devices' names, and a rack is never refused if everything
   fits where I put it, no cable is faulty and no device has a number on both of its panels.
3. Occupied and free units add up to the rack's height.
4. A space that's listed as free really is empty, to the depth that's listed.
5. Each panel's numbers count up by one from the number that I gave it, and no two sockets of a
   device have the same number. Every socket is numbered somewhere, large enough to read. Wherever
   its number is on my sheets, it's the same, and it's whole, on one line.
6. What's on my left at the front is on my right at the rear, and I'm shown just what I could see
   from where I stand.
7. Every cable joins two sockets that exist, and no socket has two cables.
8. Every cable is listed from both ends, with the same label, sockets and length, and the sheets mark
   exactly those sockets.
9. No command ever changes my inventory.
10. A box that says "enlarged" has larger numbers than the view.

## Other rules that a user would notice

### Reading the inventory
- Lines end with LF or CR LF. Any other line break inside a line is a mistake, even in a comment.
- A mistake of form stops the reading at its line. Once the form is right, all the other problems are
  reported together: those of the racks first, then the repeated numbers, and then the cables.
- The message for an unknown setting lists all the known ones.
- Two devices may have the same name. Two racks may not have names that differ only in case,
  punctuation or symbols, since their files would have the same names.
- A device whose face and back share a number is named at its line, with those numbers. So is each
  cable that wants one of them. A panel with no sockets shares none.

### Places and free spaces
- Devices with a full position are placed first, then those with only a level, and then the rest.
  Each takes the first place with room.
- A device that finds no room is reported as that, with the others at its level if it has one. It's
  only said to clash with a device that no choice of a missing `align` could get it clear of.
- A device with an `at` that's too deep and too high gets both messages, with the depth first.
- Listed free spaces don't overlap. Neighbours are joined only if they have the same depth, so two
  that are listed apart may still take one taller or wider device, at the lesser depth.

### Cables
- The `->` of a cable line is a word of its own. A name may have `/`, `:` or `->` in it, and one that
  could be read as two devices, such as a device 'B/sw' and the 'sw' of rack B, fits more than one.
- A cable line may join two devices that are both in other racks. It's listed only where its ends are.
- Labels that differ in case are different.
- A range has at least two sockets, so `5-5` is a mistake of form. It stands for separate cables, each
  with its own label and its own messages, so other lines may have the label P as well as the range
  that makes P-5. It may run from one panel on to the other, and its cables in any gap between their
  numbers are faulty. Past its first 9999 cables, it's checked only up to the first that has a socket
  missing.
- A faulty cable still takes its label and any socket that was found, so a later cable that wants one
  is named too.
- The message for a missing socket gives the device's numbers, lowest first. The two panels make one
  range if there's no gap between them, whichever is lower.

### The sheets
- Sockets are schematic: rows line up on the left, and shrink to fit their panel. Those that couldn't
  physically fit aren't refused.
- A panel is crowded if its numbers would be under 2.5 mm. Under 2 mm they're only in its detail
  box. A panel is cut into numbered parts if one box would make its numbers too small to read, or a
  crowded panel's no larger than in the view.
- A socket that has a cable has its number in the colour of its kind. If it's hidden, or too small to
  draw, it's filled in only in its detail box.
- The side view is from the right, and has its own scale from front to rear, with a ruler. It gives
  socket numbers as ranges, where there's room.
- In the side view, a wholly hidden device is named once, after "hides", on the device in sight that
  covers the most of it. Only a device in front of it can be said to hide it. On a tie that's the
  nearest, and then the first in the inventory. Like any name, it's shortened if little of that device
  shows.
- The lists wrap long text. A name may break anywhere, even between its own digits, and a range may
  break after its dash. A unit's number is never split, and nor is the socket's number at the end of a
  label such as P-48.
- Patch sheets count in "Sheet 2 of 5". If a rack's name is too long for the heading, it's given in
  full at the top of the list.

### Saving
- `draw` knows an old sheet by its name alone. So it warns of a-patch.svg if rack A has no cables,
  whatever is in that file.
- `draw` carries on if nobody reads the names that it prints, as after `| head`.
- A hard link to the inventory counts as the inventory. A symbolic link at a sheet's name is never
  saved through. If it leads to the inventory or out of the folder, `draw` saves no sheet at all.
