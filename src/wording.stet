// How racks and places in them are put into words, for messages and sheets alike.
import unicode
import ./geometry { Span, opening_width }
import ./panel { Panels, Socket }
import ./rack { Device }

// The name as the sheets give it. A star means that the program chose the device's place.
pub fn name_text(device: Device) -> Text {
  if device.is_place_chosen { "{device.name} *" } else { device.name }
}

pub fn units_text(units: Span) -> Text {
  if units.length() == 1 { "U{units.start}" } else { "U{units.start}-{units.end - 1}" }
}

// Left and right are as seen from the front.
pub fn across_text(across: Span) -> Text {
  half = opening_width / 2
  third = opening_width / 3
  named = [
    (0, opening_width, "full width"),
    (0, half, "left half"),
    (half, opening_width, "right half"),
    (0, third, "left third"),
    (third, 2 * third, "middle third"),
    (2 * third, opening_width, "right third"),
  ]
  for (start, end, name) in named {
    if across.start == start and across.end == end { return name }
  }

  "{across.start}-{across.end} mm from left"
}

pub fn place_text(units: Span, across: Span) -> Text {
  if across.length() == opening_width { return units_text(units) }
  "{units_text(units)}, {across_text(across)}"
}

fn range_text(first: Int, last: Int) -> Text {
  if first == last { "{first}" } else { "{first}-{last}" }
}

// A panel's sockets are in the order of their numbers, with none skipped.
pub fn numbers_text(sockets: [Socket]) -> Text {
  last = sockets.last() else return ""
  range_text(sockets[0].number, last.number)
}

// The numbers of both panels, lowest first. They make one range unless there's a gap.
pub fn all_numbers_text(panels: Panels) -> Text {
  (lower, higher) = if panels.face_from <= panels.back_from {
    (panels.face[..], panels.back[..])
  } else {
    (panels.back[..], panels.face[..])
  }

  lower_end = lower.last()?.number else return numbers_text(higher)
  higher_end = higher.last()?.number else return numbers_text(lower)
  if higher[0].number > lower_end + 1 { return "{numbers_text(lower)} and {numbers_text(higher)}" }
  range_text(lower[0].number, max(lower_end, higher_end))
}

fn is_mark(c: Char) -> Bool {
  unicode.category(c) is :nonspacing_mark | :spacing_mark | :enclosing_mark
}

// Marks count too, since they're the vowels of some scripts.
fn is_part_of_word(c: Char) -> Bool {
  is_numeral = unicode.category(c) is :decimal_number | :letter_number | :other_number
  (unicode.is_letter(c) or is_numeral or is_mark(c)) and not unicode.is_default_ignorable(c)
}

// How the names of a rack's files start. It's in lower case, since many disks ignore case.
pub fn file_stem(rack_name: Str) -> Text {
  lower = unicode.nfc(unicode.lower(rack_name))

  // A mark at the start of a word was on a symbol, and goes with it.
  words = unicode
    .split_where(lower, c => not is_part_of_word(c))
    .map(word => unicode.split_prefix_where(word, c => is_mark(c)).1)
  stem = words.filter(word => not word.is_empty()).join("-")
  if stem.is_empty() { "rack" } else { stem }
}

expect file_stem("../Büro 2 (Row B)") == "büro-2-row-b"
expect file_stem("..") == "rack"
expect units_text(Span { start: 3, end: 4 }) == "U3"
expect units_text(Span { start: 3, end: 6 }) == "U3-5"
expect across_text(Span { start: 225, end: 450 }) == "right half"
expect across_text(Span { start: 100, end: 450 }) == "100-450 mm from left"
