// Reads the text of an inventory. README.md describes the format.
import unicode
import ./geometry { opening_width }
import ./panel { Group, Kind, Order, Panels, Row }
import ./rack { Cabinet, Measure, Side }

// The number of a panel's first socket.
pub type FirstNumber = Int where 0 <= it <= 9999

// A device as the inventory lists it, before it has been given a place.
pub data Item {
  name: Text,
  line: Int,
  height: Measure,
  width: Measure,
  depth: Measure,
  side: Side,
  level: Measure?,  // Its lowest unit.
  offset: Size?,    // From the left rail, as seen from the front.
  order: Order = :rows,
  face: List<Row> = [],
  back: List<Row> = [],
  face_from: FirstNumber = 1,
  back_from: FirstNumber? = none,
}

pub fn Item.panels(self) -> Panels { Panels(@face, @back, @order, @face_from, @back_from) }

// The number that the back's first socket is to have.
pub spec fn Item.first_on_back(self) -> Int {
  if @back_from is some(number) { number } else { @face_from + panel.socket_count(@face) }
}

// One end of a cable line. For a range, `socket` is its first.
pub data End { name: Text, socket: Size }

// A cable line, which makes one cable, or else one for each pair of sockets in its two ranges.
pub data Bundle { label: Text, line: Int, from: End, to: End, count: Int } where count >= 1

pub data Listing { cabinet: Cabinet, line: Int, items: List<Item>, bundles: List<Bundle> = [] }

pub data Problem { line: Int, message: Text }

// Why an inventory, or one rack of it, wasn't accepted.
pub data Refusal { problems: List<Problem> }

// A mistake in the line that's being read.
data Mistake { message: Text }

// A line such as `rack Comms A height=42 depth=800`, without its first word.
data Heading { name: Text, settings: Map<Text, Text> }

fn parse_heading(kind: Str, words: [Str], known: [Str]) -> Heading {
  name_size = words.find_where(word => word.has('=')) else words.size
  if name_size == 0 {
    fail Mistake { message: "a {kind} needs a name before its settings" }
  }

  var settings = Map<Text, Text>()
  for word in words[name_size..] {
    (key, some(value)) = word.cut('=')
      else fail Mistake { message: "expected a setting such as depth=300, but found '{word}'" }
    if not known.has(key) {
      fail Mistake { message: "a {kind} has no setting '{key}', only {known.join(", ")}" }
    }

    if settings.has(key) { fail Mistake { message: "{key} is given twice" } }
    settings[key] = value
  }

  Heading { name: words[..name_size].join(" "), settings }
}

fn parse_measure(text: Str) -> Measure? { Measure.of(try text.parse_digits(10)) }

// The value may end with its unit, as in 2U or 300mm.
fn Heading.measure(self, key: Str, unit: Str) -> Measure {
  value = @settings.get(key) else fail Mistake { message: "{key}= is missing" }
  parse_measure(value.lower_ascii().trim_suffix(unit))
    else fail Mistake { message: "{key} must be a whole number from 1 to 9999, not '{value}'" }
}

fn Heading.first_number(self, key: Str) -> FirstNumber? {
  value = try @settings.get(key)
  if value.parse_digits(10) is some(digits) and FirstNumber.of(digits) is some(number) {
    return number
  }

  fail Mistake { message: "{key} must be a whole number from 0 to 9999, not '{value}'" }
}

fn parse_width(text: Str) -> Measure {
  match text {
    "full" => opening_width
    "half" => opening_width / 2
    "third" => opening_width / 3
    else => {
      if parse_measure(text.trim_suffix("mm")) is some(width) and width <= opening_width {
        return width
      }

      fail Mistake {
        message: "width must be full, half, third or 1 to {opening_width} mm, not '{text}'",
      }
    }
  }
}

fn parse_offset(text: Str, width: Measure) -> Size {
  spare = opening_width - width
  match text {
    "left" => 0
    "center" => spare / 2
    "right" => spare
    else => {
      if text.trim_suffix("mm").parse_digits(10) is some(offset) and offset <= spare {
        return Int(offset)
      }

      fail Mistake { message: "align must be left, center, right or 0 to {spare} mm, not '{text}'" }
    }
  }
}

fn parse_item(words: [Str], line: Int) -> Item {
  known = ["height", "width", "depth", "side", "at", "align", "order", "face-from", "back-from"]
  heading = parse_heading("device", words, known)
  width = parse_width(heading.settings.get("width") else "full")
  side_name = heading.settings.get("side") else "front"
  side = Side.from_name(side_name)
    else fail Mistake { message: "side must be front or rear, not '{side_name}'" }

  order_name = heading.settings.get("order") else "rows"
  order = Order.from_name(order_name)
    else fail Mistake { message: "order must be rows or columns, not '{order_name}'" }

  level: Measure? = if heading.settings.has("at") { heading.measure("at", "u") } else { none }
  Item {
    name: heading.name,
    line,
    height: heading.measure("height", "u"),
    width,
    depth: heading.measure("depth", "mm"),
    side,
    level,
    offset: heading.settings.get("align").map(text => parse_offset(text, width)),
    order,
    face_from: heading.first_number("face-from") else 1,
    back_from: heading.first_number("back-from"),
  }
}

// Reads a group such as "24 rj45".
fn parse_group(text: Str) -> Group {
  [count_text, kind_name] = text.words().list() else fail Mistake {
    message: "expected a count and a kind such as 24 rj45, not '{text.trim()}'",
  }

  count = parse_measure(count_text)
    else fail Mistake { message: "a count must be from 1 to 9999, not '{count_text}'" }
  kind = Kind.from_name(kind_name.lower_ascii()) else {
    kinds = Kind.all.map(known => "{known.name}").join(", ")
    fail Mistake { message: "'{kind_name}' isn't a kind of socket. The kinds are {kinds}" }
  }

  Group { kind, count }
}

fn parse_row(words: [Str]) -> Row {
  text = words.join(" ")
  Row { groups: text.split(',').map(group => parse_group(group)) }
}

fn parse_cabinet(words: [Str]) -> Cabinet {
  heading = parse_heading("rack", words, ["height", "depth"])
  Cabinet {
    name: heading.name,
    height: heading.measure("height", "u"),
    depth: heading.measure("depth", "mm"),
  }
}

// Reads an end such as "sw:1" or "Wall B/sw:1-4", and how many sockets it has.
fn parse_end(words: [Str]) -> (End, Int)? {
  text = words.join(" ")
  (name, numbers) = text.cut_last(':')
  (first_text, last_text) = (try numbers).cut('-')
  first = try Size.of(try first_text.parse_digits(10))
  last = try Size.of(try (last_text else first_text).parse_digits(10))
  if name.is_empty() or (last_text is not none and last <= first) { return none }
  (End { name, socket: first }, last - first + 1)
}

fn parse_bundle(words: [Str], line: Int) -> Bundle {
  // A device's name may have an arrow in it too, so each one is tried.
  var readings = List<((End, Int), (End, Int))>()
  for at in 1..words.size {
    if words[at] != "->" { continue }
    from = parse_end(words[1..at]) else continue
    to = parse_end(words[at + 1..]) else continue
    readings.push((from, to))
  }

  [((from, count), (to, other_count))] = readings else fail Mistake {
    message: "expected a label and two sockets or rising ranges such as C1 sw:1 -> host:3, not '{words.join(" ")}'",
  }

  if count != other_count {
    fail Mistake {
      message: "cable '{words[0]}' has {count.with_noun("socket", "sockets")} at one end, but {other_count} at the other",
    }
  }

  Bundle { label: words[0], line, from, to, count }
}

// A comment starts at a # that begins the line or stands alone, so "Server #2" is a name.
fn words_before_comment(text: Str) -> List<Str> {
  var words = unicode.words(text)
  if words.first() is some(first) and first.starts_with("#") { return [] }
  if words.find("#") is some(at) { words.truncate(at) }
  words
}

// Editors differ on whether these end a line, so what follows one may or may not be in a comment.
fn is_odd_line_break(c: Char) -> Bool {
  c is '\r' | '\u{b}' | '\u{c}' | '\u{85}' | '\u{2028}' | '\u{2029}'
}

fn read_line(edit listings: List<Listing>, text: Str, line: Int) {
  if unicode.trim(text).chars.any(c => is_odd_line_break(c)) {
    fail Mistake { message: "this line has a line break that isn't LF or CR LF" }
  }

  words = words_before_comment(text)
  if words.any(word => word.chars.any(c => c.is_unsafe_to_print())) {
    fail Mistake { message: "this line has a control character" }
  }

  keyword = words.first() else return
  match keyword {
    "rack" => listings.push(Listing { cabinet: parse_cabinet(words[1..]), line, items: [] })
    "device" => {
      edit listing = listings.last() else fail Mistake { message: "a device needs a rack above it" }
      listing.items.push(parse_item(words[1..], line))
    }
    "face" | "back" => {
      no_device = Mistake { message: "a row of sockets needs a device above it" }
      edit listing = listings.last() else fail no_device
      edit item = listing.items.last() else fail no_device
      edit rows = if keyword == "face" { item.face } else { item.back }
      rows.push(parse_row(words[1..]))
    }
    "cable" => {
      edit listing = listings.last() else fail Mistake { message: "a cable needs a rack above it" }
      listing.bundles.push(parse_bundle(words[1..], line))
    }
    else => fail Mistake {
      message: "a line starts with rack, device, face, back or cable, not '{keyword}'",
    }
  }
}

// Fails with a Problem at the first mistake.
pub fn parse(text: Str) -> List<Listing> {
  var listings = List<Listing>()
  for index, line_text in text.trim_prefix("\u{feff}").lines() {
    line = index + 1
    read_line(edit listings, line_text, line) catch mistake {
      fail Problem { line, message: mistake.message }
    }
  }

  listings
}
