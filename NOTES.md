# Notes

## Open questions about the spec
- **Does the inventory say where each device goes?** The spec lists sizes and the mounting side, but
  no position, and yet it speaks of clashes. So a position may be given, and one that's left out is
  chosen by the program and marked as such.
- **Should a rack with a clash still be drawn?** Here it isn't, since a sheet on a cabinet looks
  like a plan that works. Every clash is named, and no sheet of any rack is saved.
- **Whose left is "left" for a device that's mounted at the rear?** Here it's always the left of
  someone who stands at the front of the rack.

## Rules that must always hold
1. No two devices on my sheets need the same space, and none sticks out of the rack. Two share a
   level only if their widths or their depths leave room for both.
2. I'm told of every clash, with both devices' names, and a rack in which everything fits is never
   refused.
3. Occupied and free units add up to the rack's height.
4. A space that's listed as free really is empty, to the depth that's listed.
5. Every socket is numbered somewhere, large enough to read. It has the same number in every view,
   and no other socket of its device has that number.
6. What's on my left at the front is on my right at the rear, and I'm shown just what I could see
   from where I stand.
