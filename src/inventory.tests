fn item(settings: Str) -> Item {
  parse("rack A height=9 depth=600\ndevice d {settings}")[0].items[0]
}

fn problem(text: Str) -> Text {
  _ = parse(text) catch e { return "{e.line}: {e.message}" }
  "no problem"
}

test "reads racks and devices, past comments, blank lines and a byte-order mark" {
  text = "\u{feff}#Site\r\nrack Comms  A height=42U depth=800mm\r\n\r\n"
    + "\tdevice Server #2 at=3 height=2 width=half align=right depth=500 side=rear # new\n"
    + "rack B depth=300 height=6"
  server = Item {
    name: "Server #2",
    line: 4,
    height: 2,
    width: 225,
    depth: 500,
    side: :rear,
    level: 3,
    offset: 225,
  }

  expect parse(text) == [
    Listing {
      cabinet: Cabinet { name: "Comms A", height: 42, depth: 800 },
      line: 2,
      items: [server],
    },
    Listing { cabinet: Cabinet { name: "B", height: 6, depth: 300 }, line: 5, items: [] },
  ]
}

test "a device is full width and at the front unless it says otherwise" {
  expect item("height=1 depth=50")
    is Item { width: 450, side: :front, level: none, offset: none, .. }
}

test "widths and positions may be words or millimetres" {
  expect item("at=1 height=1 depth=50 width=third align=center").offset == 150
  expect item("at=1 height=1 depth=50 width=100mm align=right").offset == 350
  expect item("at=1 height=1 depth=50 width=100 align=350mm").offset == 350
  expect item("at=1 height=1 depth=50 width=450 align=0").offset == 0
}

test "rows of sockets belong to the device above them" {
  switch = item("height=1 depth=50 order=columns\nface 24 RJ45, 2 sfp\nback 1 c14\nface 8 lc")
  expect switch.order == :columns
  expect switch.face == [
    Row { groups: [Group { kind: :rj45, count: 24 }, Group { kind: :sfp, count: 2 }] },
    Row { groups: [Group { kind: :lc, count: 8 }] },
  ]
  expect switch.back == [Row { groups: [Group { kind: :c14, count: 1 }] }]
  expect device_problem("\nface 1 scart")
    .contains("'scart' isn't a kind of socket. The kinds are rj45, ")
}

test problem {
  "rack A height=1 depth=1\nface 1 lc" => "2: a row of sockets needs a device above it"
  "shelf A"                            => "1: a line starts with rack, device, face, back or cable, not 'shelf'"
  "device d at=1 height=1 depth=1"     => "1: a device needs a rack above it"
  "cable C a:1 -> b:1"                 => "1: a cable needs a rack above it"
  "rack height=1 depth=1"              => "1: a rack needs a name before its settings"
  "rack A height=1"                    => "1: depth= is missing"
  "rack A height=1 height=2"           => "1: height is given twice"
  "rack A height=1 deep"               => "1: expected a setting such as depth=300, but found 'deep'"
  "rack A colour=red"                  => "1: a rack has no setting 'colour', only height, depth"
  "\nrack A height=0 depth=1"          => "2: height must be a whole number from 1 to 9999, not '0'"
  "rack A height=1.5 depth=1"          => "1: height must be a whole number from 1 to 9999, not '1.5'"
  "rack A height=1 depth=10000"        => "1: depth must be a whole number from 1 to 9999, not '10000'"
  "rack A\u{1b}[2J height=1 depth=1"   => "1: this line has a control character"
}

test "a comment doesn't swallow the lines after a lone carriage return" {
  text = "rack A height=3 depth=600 # upstairs\rdevice a at=1 height=1 depth=100\r"
  expect problem(text) == "1: this line has a line break that isn't LF or CR LF"
}

fn device_problem(settings: Str) -> Text {
  problem("rack A height=9 depth=600\ndevice d at=1 height=1 depth=50 {settings}")
}

test device_problem {
  "order=odd"            => "2: order must be rows or columns, not 'odd'"
  "\nface"               => "3: expected a count and a kind such as 24 rj45, not ''"
  "\nface 2 lc 2 sc"     => "3: expected a count and a kind such as 24 rj45, not '2 lc 2 sc'"
  "\nback 0 lc"          => "3: a count must be from 1 to 9999, not '0'"
  "side=top"             => "2: side must be front or rear, not 'top'"
  "width=451"            => "2: width must be full, half, third or 1 to 450 mm, not '451'"
  "width=half align=226" => "2: align must be left, center, right or 0 to 225 mm, not '226'"
}

test "a panel's first number is a whole number from 0 to 9999" {
  value = each("10000", "-1", "+1", "1.5", "1U", "x", "", "99999999999999999999")
  key = each("face-from", "back-from")
  expect device_problem("{key}={value}")
    == "2: {key} must be a whole number from 0 to 9999, not '{value}'"
}

test "a first number may be given for a panel that has no sockets" {
  number = each(0, 9999)
  expect item("height=1 depth=50 face-from={number}").face_from == number
  expect item("height=1 depth=50 back-from={number}").back_from == number
}

fn bundle(text: Str) -> Bundle {
  parse("rack A height=9 depth=600\ncable {text}")[0].bundles[0]
}

test "a cable line has a label, and two sockets or two ranges" {
  expect bundle("P  Patch  #1:5-8 -> Wall B/sw:1-4  # uplinks") == Bundle {
    label: "P",
    line: 2,
    from: End { name: "Patch #1", socket: 5 },
    to: End { name: "Wall B/sw", socket: 1 },
    count: 4,
  }

  expect bundle("C1 sw:1 -> host:10000") is Bundle { to: End { socket: 10000, .. }, count: 1, .. }
}

test "a name in a cable line may have a colon or an arrow" {
  Bundle { from, to, .. } = bundle("C in -> out:1 -> slot:2:3")
  expect from == End { name: "in -> out", socket: 1 } and to == End { name: "slot:2", socket: 3 }
}

test "a cable line belongs to the rack above it, and may be among a device's rows" {
  listings = parse(
    "rack A height=1 depth=9\nrack B height=1 depth=9\ndevice d height=1 depth=9\ncable C d:1 -> d:2\nface 2 lc"
  )
  expect listings.map(listing => listing.bundles.size) == [0, 1]
  expect listings[1].items[0].face.size == 1
}

test "any other cable line is a mistake of form" {
  text = each(
    "",
    "C",
    "a:1 -> b:1",
    "C a:1",
    "C a:1 ->",
    "C -> b:1",
    "C a:1 b:1",
    "C a:1->b:1",
    "C a -> b:1",
    "C :1 -> b:1",
    "C a: 1 -> b:1",
    "C a:x -> b:1",
    "C a:-1 -> b:1",
    "C a:+1 -> b:1",
    "C a:1- -> b:1",
    "C a:1 -> b:1 red",
    "C a:1 -> b:1 -> c:1",
    "C a:2-1 -> b:2-1",
    "C a:5-5 -> b:5-5",
    "C a:1-2-3 -> b:1-2-3",
    "C a:1,2 -> b:1,2",
    "C a:1 -> b:99999999999999999999",
  )
  expect device_problem("\ncable {text}")
    == "3: expected a label and two sockets or rising ranges such as C1 sw:1 -> host:3, not '{text}'"
}

test "a cable line's ranges have to be of one length" {
  expect device_problem("\ncable P a:1-4 -> b:1-3")
    == "3: cable 'P' has 4 sockets at one end, but 3 at the other"
  expect device_problem("\ncable P a:1 -> b:1-2")
    == "3: cable 'P' has 1 socket at one end, but 2 at the other"
}

type Width = Int where 1 <= it <= 450
type Alignment = left | center | right | millimetres(Width)
type Groups = List<(Kind, Measure)> where 1 <= it.size <= 3

data Written {
  height: Measure,
  depth: Measure,
  width: Width?,
  side: Side?,
  level: Measure?,
  alignment: Alignment?,
  order: Order?,
  face_from: FirstNumber?,
  back_from: FirstNumber?,
  rows: List<(Bool, Groups)>,  // Each is on the face if its Bool is true.
  has_suffixes: Bool,
  first_setting: u8,
}

// Adds the device's lines, and returns what they should be read as.
fn write_device(edit lines: List<Text>, device: Written) -> Item {
  (units, mm) = if device.has_suffixes { ("U", "mm") } else { ("", "") }
  width = device.width else 450
  var settings: List<Text> = ["height={device.height}{units}", "depth={device.depth}{mm}"]
  if device.width is not none { settings.push("width={width}{mm}") }
  if device.side is some(side) { settings.push("side={side.name}") }
  if device.level is some(level) { settings.push("at={level}{units}") }
  if device.order is some(order) { settings.push("order={order.name}") }
  if device.face_from is some(number) { settings.push("face-from={number}") }
  if device.back_from is some(number) { settings.push("back-from={number}") }

  var offset: Size? = none
  if device.alignment is some(alignment) {
    (word, from_left): (Text, Int) = match alignment {
      :left => ("left", 0)
      :center => ("center", (450 - width) / 2)
      :right => ("right", 450 - width)
      :millimetres(wanted) => ("{min(wanted, 450 - width)}{mm}", min(wanted, 450 - width))
    }

    settings.push("align={word}")
    offset = from_left
  }

  first = Int(device.first_setting) % settings.size
  name = "unit {lines.size}"
  lines.push("device {name} {(settings[first..] + settings[..first]).join(" ")}")
  var expected = Item {
    name,
    line: lines.size,
    height: device.height,
    width,
    depth: device.depth,
    side: device.side else :front,
    level: device.level,
    offset,
    order: device.order else :rows,
    face_from: device.face_from else 1,
    back_from: device.back_from,
  }

  for (is_face, groups) in device.rows {
    words = groups.map(((kind, count)) => "{count} {kind.name}").join(", ")
    lines.push("  {if is_face { "face" } else { "back" }} {words}")
    row = Row { groups: groups.map(((kind, count)) => Group { kind, count }) }
    if is_face { expected.face.push(row) } else { expected.back.push(row) }
  }

  expected
}

// The proofs start from what's read here.
test "whatever is written is read back" (racks: List<(Measure, Measure, List<Written>)>) {
  var lines = List<Text>(), expected = List<Listing>()
  for at, (height, depth, devices) in racks {
    lines.push("rack R{at} height={height} depth={depth}")
    cabinet = Cabinet { name: "R{at}", height, depth }
    var listing = Listing { cabinet, line: lines.size, items: [] }
    for device in devices { listing.items.push(write_device(edit lines, device)) }
    expected.push(listing)
  }

  expect parse(lines.join("\n")) == expected
}

// All that Unicode calls a line break, and so all that an editor may show as one.
table Break      | text: Str {
  line_feed      | "\n"
  windows        | "\r\n"
  carriage       | "\r"
  vertical_tab   | "\u{b}"
  form_feed      | "\u{c}"
  next_line      | "\u{85}"
  line_separator | "\u{2028}"
  paragraph      | "\u{2029}"
}

table Line  | text: Str {
  blank     | ""
  comment   | "#\ta note"
  rack      | "rack A height=9 depth=600"
  device    | "device d height=1 depth=50"
  commented | "\tdevice d height=1 depth=50 # a note"
}

test "however its lines end, an inventory is read in full or refused" (lines: List<(Break, Line)>) {
  text = Line.rack.text + lines.map(((ending, line)) => ending.text + line.text).join("")
  listings = parse(text) catch _ {
    expect lines.any(((ending, _)) => ending is not :line_feed | :windows)
    return
  }

  expect listings.size == 1 + lines.count(((_, line)) => line is :rack)
  expect listings.sum(listing => listing.items.size)
    == lines.count(((_, line)) => line is :device | :commented)
}
