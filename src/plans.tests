// Inventories that fit, with sizes to the millimetre, for tests that go from the text to what the
// user is shown. A plan also says what to expect, without any of the program's geometry.
import ./inventory { FirstNumber }
import ./panel { Kind, Order }
import ./rack { Side }
import ./view { Viewpoint }

type Few = Int where 1 <= it <= 4
type Level = Int where 0 <= it <= 59
type Millimetres = Int where 0 <= it <= 449
type Percent = Int where 1 <= it <= 100
type Count = Int where 1 <= it <= 14
type Groups = List<(Kind, Count)> where 1 <= it.size <= 2
type Low = Int where 0 <= it <= 60
type High = Int where 9950 <= it <= 9999
pub type Rows = List<Groups> where it.size <= 3

pub type Width = full | half | third | exact(Millimetres)
pub type Align = left | right | exact(Millimetres)

// A panel's first number. Most are near the others, or else near to needing five digits.
pub type Start = low(Low) | high(High) | anywhere(FirstNumber)

fn Start.number(self) -> Int {
  match self {
    :low(number) => number
    :high(number) => number
    :anywhere(number) => number
  }
}

pub data Wish {
  side: Side,
  level: Level,
  height: Few,
  width: Width,
  align: Align,
  depth: Percent,  // Of the rack's.
  order: Order,
  face: Rows,
  back: Rows,
  face_from: Start?,
  back_from: Start?,
}

pub data Wishes { height: Level, depth: Millimetres, devices: List<Wish> } where devices.size <= 7

// A device that's in units `low..high`, and `left..right` as seen from the front.
pub data Entry {
  name: Text,
  side: Side,
  low: Int,
  high: Int,
  left: Int,
  right: Int,
  depth: Int,
  order: Order,
  face: Rows,
  back: Rows,
  face_from: Int? = none,
  back_from: Int? = none,
}

pub data Plan { height: Int, depth: Int, entries: List<Entry> }

// Each device is moved inside the rack, and left out if it clashes with an earlier one. It loses
// a back-from that would repeat a number, since that's refused.
pub fn plan_of(wishes: Wishes) -> Plan {
  var plan = Plan { height: wishes.height + 1, depth: 300 + 2 * wishes.depth, entries: [] }
  for at, wish in wishes.devices {
    height = min(wish.height, plan.height)
    low = 1 + wish.level % (plan.height - height + 1)
    width = match wish.width {
      :full => 450
      :half => 225
      :third => 150
      :exact(less_one) => less_one + 1
    }

    left = match wish.align {
      :left => 0
      :right => 450 - width
      :exact(offset) => offset % (451 - width)
    }

    var entry = Entry {
      name: "d{at}",
      side: wish.side,
      low,
      high: low + height,
      left,
      right: left + width,
      depth: plan.depth * wish.depth / 100,
      order: wish.order,
      face: wish.face,
      back: wish.back,
      face_from: wish.face_from?.number(),
      back_from: wish.back_from?.number(),
    }

    if entry.repeats_a_number() { entry.back_from = none }

    clashes = plan.entries.any(
      other => plan.line_up(entry, other, :front) and plan.line_up(entry, other, :side)
    )
    if not clashes { plan.entries.push(entry) }
  }

  plan
}

pub fn Plan.text(self) -> Text {
  var text = "rack A height={@height} depth={@depth}\n"
  for entry in @entries {
    text.add("device {entry.name} at={entry.low} height={entry.high - entry.low} ")
    text.add("align={entry.left} width={entry.right - entry.left} depth={entry.depth} ")
    if entry.face_from is some(number) { text.add("face-from={number} ") }
    if entry.back_from is some(number) { text.add("back-from={number} ") }
    text.add("side={entry.side.name} order={entry.order.name}\n")
    for (panel, rows) in [("face", entry.face), ("back", entry.back)] {
      for row in rows {
        text.add("{panel} {row.map(((kind, count)) => "{count} {kind.name}").join(", ")}\n")
      }
    }
  }

  text
}

// Where a device starts and ends, in millimetres from the viewer's left.
pub fn Plan.run(self, entry: Entry, from: Viewpoint) -> (Int, Int) {
  match from {
    :front => (entry.left, entry.right)
    :rear => (450 - entry.right, 450 - entry.left)
    :side => if entry.side is :front { (0, entry.depth) } else { (@depth - entry.depth, @depth) }
  }
}

pub fn Plan.distance(self, entry: Entry, from: Viewpoint) -> Int {
  if from is :side { return 450 - entry.right }
  if from.name == entry.side.name { 0 } else { @depth - entry.depth }
}

// Whether some line of sight passes through both devices.
pub fn Plan.line_up(self, a: Entry, b: Entry, from: Viewpoint) -> Bool {
  (a_start, a_end) = @run(a, from)
  (b_start, b_end) = @run(b, from)
  max(a.low, b.low) < min(a.high, b.high) and max(a_start, b_start) < min(a_end, b_end)
}

// The device that a line of sight meets first.
pub fn Plan.first_met(self, from: Viewpoint, unit: Int, x: Int) -> read Entry? {
  var nearest: read Entry? = none
  for entry in @entries {
    (start, end) = @run(entry, from)
    if not (entry.low <= unit < entry.high and start <= x < end) { continue }
    if nearest is some(other) and @distance(other, from) < @distance(entry, from) { continue }
    nearest = entry
  }

  nearest
}

// What a line of sight meets can only change where some device starts or ends.
pub fn Plan.is_in_sight(self, entry: Entry, from: Viewpoint) -> Bool {
  for unit in entry.low..entry.high {
    for other in @entries {
      (start, end) = @run(other, from)
      if [start, end].any(x => @first_met(from, unit, x)?.name == entry.name) { return true }
    }
  }

  false
}

pub data Port { number: Int, kind: Kind, row: Int, column: Int }

// Numbers the cells of the grid that the rows make, one at a time.
fn ports_of(rows: Rows, order: Order, first: Int) -> List<Port> {
  grid = rows.map(row => row.flat_map(((kind, count)) => List.filled(count, kind)))
  width = grid.map(kinds => kinds.size).max() else 0
  var ports = List<Port>()
  for cell in 0..grid.size * width {
    (row, column) = match order {
      :rows => (cell / width, cell % width)
      :columns => (cell % grid.size, cell / grid.size)
    }

    kind = grid[row].get(column) else continue
    ports.push(Port { number: first + ports.size, kind, row, column })
  }

  ports
}

// The sockets at that end of the rack.
pub fn Entry.ports(self, end: Side) -> List<Port> {
  face = ports_of(@face, @order, @face_from else 1)
  if end == @side { return face }
  after_face = if face.last() is some(last) { last.number + 1 } else { @face_from else 1 }
  ports_of(@back, @order, @back_from else after_face)
}

fn Entry.repeats_a_number(self) -> Bool {
  at_front = @ports(:front).map(port => port.number)
  @ports(:rear).any(port => at_front.has(port.number))
}

// Every kind of neighbour at once: side by side, back to back, partly hidden and wholly hidden.
pub fn busy() -> Plan {
  ports: Rows = [[(:rj45, 4), (:sfp, 1)], [(:rj45, 2)]]
  power: Rows = [[(:c14, 2)]]
  base = Entry {
    name: "",
    side: :front,
    low: 1,
    high: 2,
    left: 0,
    right: 450,
    depth: 200,
    order: :columns,
    face: ports,
    back: power,
  }

  Plan {
    height: 7,
    depth: 600,
    entries: [
      Entry { ..base, name: "server", high: 3, depth: 450 },
      Entry { ..base, name: "power", side: :rear, low: 2, high: 4, left: 31, depth: 150 },
      Entry { ..base, name: "west", low: 3, high: 4, right: 225 },
      Entry { ..base, name: "east", low: 3, high: 4, left: 301, depth: 449, order: :rows },
      Entry { ..base, name: "lid", low: 5, high: 7, left: 100, right: 300, depth: 449 },
      Entry { ..base, name: "fan", side: :rear, low: 6, high: 7, left: 150, right: 299, depth: 40 },
    ],
  }
}
