// Fits text into the room that it has. SVG can't measure text, so widths are estimates, which err
// on the wide side for Arial and its look-alikes.
import unicode
import ./drawing { Label }

// Nothing is printed smaller than this many millimetres, which is just under 6 points.
pub const smallest_size = 2.0

fn char_ems(c: Char) -> F64 {
  match c {
    'i' | 'j' | 'l' | 'I' | ' ' | '.' | ',' | '\'' | '/' => 0.28
    'f' | 't' | '-' | ':' | ';' | '(' | ')' | '!' => 0.34
    'r' | '*' => 0.39
    'm' | 'w' | 'M' | '%' => 0.89
    'W' | '@' => 1.0
    '0'..='9' | 'a' | 'c' | 'e' | 's' | 'k' | 'v' | 'x' | 'y' | 'z' => 0.56
    'A'..='Z' | '&' => 0.76
    '!'..='~' => 0.61
    '\u{a0}'..='\u{52f}' => 0.8
    else => if unicode.char_width(c) == 0 { 0.0 } else { 1.1 }
  }
}

pub fn width_of(text: Str, size: F64) -> F64 {
  var ems = 0.0
  for c in text.chars { ems += char_ems(c) }
  ems * size
}

// How many of the first `pieces` fit.
fn count_fitting(pieces: [Str], size: F64, room: F64) -> Int {
  var used = 0.0
  for count, piece in pieces {
    used += width_of(piece, size)
    if used > room { return count }
  }

  pieces.size
}

// Cuts out the middle, since names such as leaf-switch-01 often differ only at the end.
fn shortened(text: Str, size: F64, room: F64) -> Text {
  spare = room - width_of("…", size)
  if spare < 0.0 { return "" }

  pieces = unicode.graphemes(text).list()
  head = pieces.first_items(count_fitting(pieces, size, spare / 2.0)).join("")
  tail_size = count_fitting(pieces.reversed(), size, spare - width_of(head, size))
  "{head}…{pieces.last_items(tail_size).join("")}"
}

// Makes the label smaller if it's wider than `room`, and shortens it only if that isn't enough.
pub fn fitted(label: Label, room: F64) -> Label {
  ems = width_of(label.text, 1.0)
  if ems * label.size <= room { return label }
  if ems * smallest_size <= room { return Label { ..label, size: room / ems } }
  Label { ..label, size: smallest_size, text: shortened(label.text, smallest_size, room) }
}

// Text that may be wrapped. `name` is the user's own, and may break anywhere. The program's
// `facts` follow it, and have the numbers that must stay whole.
pub data Phrase { name: Text = "", facts: Text = "" } where facts.is_ascii()

pub fn Phrase.text(self) -> Text { @name + @facts }

const digits = ascii_set("0123456789")

// What a line can't break inside: each character, and each whole number of the facts.
fn Phrase.pieces(self) -> List<Str> {
  var pieces = unicode.graphemes(@name).list(), start = 0
  while start < @facts.size {
    end = max(@facts.skip(start, digits), start + 1)
    pieces.push(@facts[start..end])
    start = end
  }

  pieces
}

// Breaks a phrase into lines that fit, after a space where there is one. Nothing is left out.
pub fn wrapped(phrase: Phrase, size: F64, room: F64) -> List<Text> {
  pieces = phrase.pieces()
  var lines = List<Text>(), start = 0
  while start < pieces.size {
    rest = pieces[start..]
    var count = max(count_fitting(rest, size, room + 0.001), 1)
    if count < rest.size and rest[..count].find_last(" ") is some(space) { count = space + 1 }
    lines.push(rest[..count].join(""))
    start += count
  }

  lines
}
