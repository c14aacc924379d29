fn numbers_in_row(sockets: [Socket], row: Int) -> List<Int> {
  sockets
    .filter(socket => socket.position.row == row)
    .sorted_by(socket => socket.position.left)
    .map(socket => socket.number)
}

fn switch(order: Order) -> Panels {
  ports = Row { groups: [Group { kind: :rj45, count: 3 }, Group { kind: :sfp, count: 1 }] }
  Panels([ports, ports], [Row { groups: [Group { kind: :c14, count: 2 }] }], order)
}

test "numbers run along each row, and carry on at the back" {
  panels = switch(:rows)
  expect numbers_in_row(panels.face, 0) == [1, 2, 3, 4]
  expect numbers_in_row(panels.face, 1) == [5, 6, 7, 8]
  expect numbers_in_row(panels.back, 0) == [9, 10]
}

test "by columns, the odd numbers are on top" {
  panels = switch(:columns)
  expect numbers_in_row(panels.face, 0) == [1, 3, 5, 7]
  expect numbers_in_row(panels.face, 1) == [2, 4, 6, 8]
  expect panels.face[6].position.kind == :sfp
}

test "the back carries on from the face's first number, or starts there if the face is bare" {
  pair: List<Row> = [Row { groups: [Group { kind: :lc, count: 2 }] }]
  panels = Panels(pair + pair, pair, :columns, face_from: 9998)
  expect numbers_in_row(panels.face, 0) == [9998, 10000]
  expect numbers_in_row(panels.face, 1) == [9999, 10001]
  expect numbers_in_row(panels.back, 0) == [10002, 10003]
  expect numbers_in_row(Panels([], pair, :rows, face_from: 0).back, 0) == [0, 1]
}

type Few = Int where 1 <= it <= 3
type Groups = List<(Kind, Few)> where it.size <= 4
type Rows = List<Groups> where it.size <= 4

test "each listed socket is there once, and none covers another" (drawn: Rows, order: Order) {
  rows = drawn.map(groups => Row { groups: groups.map(((kind, count)) => Group { kind, count }) })
  places = Panels(rows, [], order).face.map(socket => socket.position)
  for kind in Kind.all {
    listed = rows.sum(row => row.groups.sum(group => if group.kind == kind {
      Int(group.count)
    } else {
      0
    }))

    expect places.count(place => place.kind == kind) == listed
  }

  for at, a in places {
    for b in places[..at] {
      expect a.left + a.kind.width <= b.left
        or b.left + b.kind.width <= a.left
        or a.top + a.kind.height <= b.top
        or b.top + b.kind.height <= a.top
    }
  }
}
