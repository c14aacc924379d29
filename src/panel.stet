// The sockets of a device. They get their numbers here, once, and no other module can change one.

pub type Outline = jack | slot | round | shell | inlet

// Sizes are in millimetres. They're near the real ones, but leave room for a number inside.
pub table Kind | label: Str | width: Int | height: Int | outline: Outline | tint: Str {
  rj45         | "RJ45"     | 15         | 14          | :jack            | "#ffffff"
  console      | "Console"  | 15         | 14          | :jack            | "#bfe6f7"
  sfp          | "SFP"      | 15         | 12          | :slot            | "#d3efcf"
  qsfp         | "QSFP"     | 20         | 12          | :slot            | "#a9ddb9"
  lc           | "LC"       | 14         | 12          | :slot            | "#fdf0a6"
  sc           | "SC"       | 13         | 13          | :slot            | "#c5f1ec"
  usb          | "USB"      | 14         | 12          | :slot            | "#ccd6fb"
  sas          | "SAS"      | 18         | 12          | :slot            | "#e6d5f5"
  bnc          | "BNC"      | 15         | 15          | :round           | "#fdf0a6"
  serial       | "Serial"   | 30         | 13          | :shell           | "#c5f1ec"
  vga          | "VGA"      | 30         | 13          | :shell           | "#ccd6fb"
  hdmi         | "HDMI"     | 19         | 12          | :shell           | "#e6d5f5"
  c13          | "C13"      | 26         | 20          | :inlet           | "#ffdcb8"
  c14          | "C14"      | 26         | 20          | :inlet           | "#ffc9c4"
  c19          | "C19"      | 32         | 24          | :slot            | "#ffdcb8"
  c20          | "C20"      | 32         | 24          | :slot            | "#ffc9c4"
  mains        | "Mains"    | 36         | 36          | :round           | "#ffdcb8"
  other        | "Other"    | 15         | 13          | :slot            | "#e4e4e4"
}

pub data Group { kind: Kind, count: Size }

// From left to right, for someone who is looking at that panel.
pub data Row { groups: List<Group> }

// Switches usually count down each column, with the odd numbers on top.
pub type Order = rows | columns

// Where a socket is, in millimetres from the top left of its panel's first row.
pub data Position { kind: Kind, row: Int, column: Int, left: Int, top: Int }

pub type Socket { pub readonly number: Int, pub readonly position: Position }
pub Socket is Equal

const socket_gap = 1
const group_gap = 5
const row_gap = 2

// The kind of each socket that these groups list, from left to right.
spec fn kinds_in(groups: [Group]) -> [Kind] {
  groups.flat_map(group => range_list(0, group.count).map(_ => group.kind))
}

spec fn is_listed(position: Position, rows: [Row]) -> Bool {
  if not 0 <= position.row < rows.size { return false }
  kinds = kinds_in(rows[position.row].groups)
  0 <= position.column < kinds.size and kinds[position.column] == position.kind
}

spec fn comes_before(a: Position, b: Position, order: Order) -> Bool {
  match order {
    :rows => a.row < b.row or (a.row == b.row and a.column < b.column)
    :columns => a.column < b.column or (a.column == b.column and a.row < b.row)
  }
}

spec fn are_in_order(places: [Position], order: Order) -> Bool {
  every later in 0..places.size {
    every earlier in 0..later { comes_before(places[earlier], places[later], order) }
  }
}

pub spec fn socket_count(rows: [Row]) -> Int { rows.sum(row => kinds_in(row.groups).size) }

// There are as many sockets as the rows list, each has the kind that's listed for its row and
// column, and they're strictly in order. So every listed socket is there once.
pub spec fn are_as_listed(sockets: [Socket], rows: [Row], order: Order) -> Bool {
  sockets.size == socket_count(rows)
    and every socket in sockets { is_listed(socket.position, rows) }
    and are_in_order(sockets.map(socket => socket.position), order)
}

fn positions(rows: [Row]) -> List<Position> {
  claim result.size == socket_count(rows)
  claim every position in result { is_listed(position, rows) }
  claim are_in_order(result, :rows)

  var found = List<Position>(), top = 0
  for row_index, row in rows {
    invariant found.size == socket_count(rows[..row_index])

    height = row.groups.map(group => group.kind.height).max() else 0
    var left = 0, column = 0
    for group_index, group in row.groups {
      invariant column == kinds_in(row.groups[..group_index]).size
      invariant found.size == socket_count(rows[..row_index]) + column
      invariant every position in found {
        is_listed(position, rows)
          and (position.row < row_index or (position.row == row_index and position.column < column))
      }

      kind = group.kind
      spec first_column = column
      proof kinds_of_group(row.groups, group_index)
      for done in 0..group.count {
        invariant column == first_column + done

        found.push(Position {
          kind,
          row: row_index,
          column,
          left,
          top: top + (height - kind.height) / 2,
        })

        left += kind.width + socket_gap
        column += 1
      }

      left += group_gap
    }

    top += height + row_gap
  }

  found
}

proof fn kinds_of_group(groups: [Group], at: Int) {
  require 0 <= at < groups.size

  spec start = kinds_in(groups[..at]).size
  spec end = start + groups[at].count
  claim kinds_in(groups[..at + 1]).size == end and end <= kinds_in(groups).size
  claim every column in start..end { kinds_in(groups)[column] == groups[at].kind }
}

spec fn counts_up_from(sockets: [Socket], first: Int) -> Bool {
  every at, socket in sockets { socket.number == first + at }
}

fn numbered(rows: [Row], order: Order, first: Int) -> List<Socket> {
  claim counts_up_from(result, first)
  claim are_as_listed(result, rows, order)

  var ordered = positions(rows)
  if order is :columns { ordered.sort_by(position => (position.column, position.row)) }
  List.filled_by(ordered.size, at => Socket { number: first + at, position: ordered[at] })
}

// The face is the end that's screwed to the rails. Each panel's numbers count up from its own
// first, with none skipped. The two may share some, but not in a Site.
pub type Panels {
  pub readonly face: List<Socket>,
  pub readonly back: List<Socket>,
  pub readonly face_from: Int,
  pub readonly back_from: Int,
}
  claim counts_up_from(@face, @face_from) and counts_up_from(@back, @back_from)

pub Panels is Equal

// Without `back_from`, the back's numbers carry on from the face's.
pub fn Panels.new(
  face_rows: [Row],
  back_rows: [Row],
  order: Order,
  face_from: Int = 1,
  back_from: Int? = none,
) -> Panels {
  claim are_as_listed(result.face, face_rows, order)
  claim are_as_listed(result.back, back_rows, order)
  claim result.face_from == face_from
  claim result.back_from == (back_from else (face_from + socket_count(face_rows)))

  face = numbered(face_rows, order, face_from)
  first_on_back = back_from else (face_from + face.size)
  Panels {
    face,
    back: numbered(back_rows, order, first_on_back),
    face_from,
    back_from: first_on_back,
  }
}

pub fn Panels.blank() -> Panels { Panels { face: [], back: [], face_from: 1, back_from: 1 } }

pub spec fn Panels.has(self, number: Int) -> Bool {
  @face_from <= number < @face_from + @face.size or @back_from <= number < @back_from + @back.size
}

pub fn Panels.is_on_face(self, number: Int) -> Bool {
  claim result == any socket in @face { socket.number == number }

  at = number - @face_from
  prove if 0 <= at < @face.size { @face[at].number == number }
  0 <= at < @face.size
}

pub fn Panels.socket(self, number: Int) -> Socket? {
  claim (result is not none) == @has(number)
  claim if result is some(socket) { socket.number == number }

  @face.get(number - @face_from) else @back.get(number - @back_from)
}

pub fn Panels.is_on_both(self, number: Int) -> Bool {
  @is_on_face(number) and @back.get(number - @back_from) is not none
}

// The sockets of the face whose numbers are on the back too.
pub fn Panels.doubled(self) -> [Socket] {
  claim result.is_empty() == @are_distinct()

  start = max(@face_from, @back_from)
  end = min(@face_from + @face.size, @back_from + @back.size)
  if start >= end { return [] }
  prove @face[start - @face_from].number == @back[start - @back_from].number
  @face[start - @face_from..end - @face_from]
}

pub spec fn Panels.are_distinct(self) -> Bool {
  every a in @face {
    every b in @back { a.number != b.number }
  }
}
