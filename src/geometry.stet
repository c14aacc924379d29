// Whole-number geometry inside a rack. Heights are in rack units, and the rest is in millimetres.

// The clear width between the rails of a 19-inch rack.
pub const opening_width = 450

// Includes `start` but not `end`, so two spans that only touch don't overlap.
pub data Span { start: Int, end: Int } where start < end

pub fn Span.length(self) -> Int { @end - @start }

pub fn Span.has(self, point: Int) -> Bool { @start <= point < @end }

pub fn Span.overlaps(self, other: Span) -> Bool { @start < other.end and other.start < @end }

pub fn Span.is_within(self, start: Int, end: Int) -> Bool { start <= @start and @end <= end }

pub fn Span.shared_with(self, other: Span) -> Span {
  require @overlaps(other)

  Span { start: max(@start, other.start), end: min(@end, other.end) }
}

pub data Volume {
  units: Span,   // The lowest unit is 1.
  across: Span,  // From the left rail, as seen from the front.
  along: Span,   // From the front rails toward the rear.
}

pub fn Volume.overlaps(self, other: Volume) -> Bool {
  @units.overlaps(other.units) and @across.overlaps(other.across) and @along.overlaps(other.along)
}

pub spec fn Volume.has(self, unit: Int, across: Int, along: Int) -> Bool {
  @units.start <= unit < @units.end
    and @across.start <= across < @across.end
    and @along.start <= along < @along.end
}

// Two volumes overlap exactly if some point is in both.
pub proof fn overlap_is_a_shared_point(a: Volume, b: Volume, unit: Int, across: Int, along: Int) {
  claim if a.has(unit, across, along) and b.has(unit, across, along) { a.overlaps(b) }

  spec lowest = max(a.units.start, b.units.start)
  spec leftmost = max(a.across.start, b.across.start)
  spec foremost = max(a.along.start, b.along.start)
  claim if a.overlaps(b) {
    a.has(lowest, leftmost, foremost) and b.has(lowest, leftmost, foremost)
  }
}
