// The sockets' numbers in all three views: that each is there, can be read and is in its listed
// place.
import /src/acceptance
import /src/drawing { Point, Rect }
import /src/page { Paper }
import /src/panel { Group, Kind, Order, Panels, Row }
import /src/plans { Plan, Port, Wishes }
import /src/rack { Cabinet, Device, Rack, Side }
import /src/samples { Sketch }
import /src/sheets { Sheet }
import /src/site { Site }
import ./legibility { expect_legible, expect_tidy_lists }
import ./measuring { Page, has_point, page_of }
import ./reading {
  Numbered, ViewAndBoxes, found, label_of, list_rows, sheets_of, side_sheet, socket_labels,
  view_and_boxes,
}

fn numbers_from_left(sheet: Sheet, device: Str) -> Text {
  socket_labels(sheet, device).sorted_by(label => label.at.x).map(label => label.text).join(" ")
}

test "each panel's numbers read from the left, on the sheet for the end that it points to" {
  inventory = """
    rack A height=2 depth=600
    device switch at=1 height=1 depth=200
      face 3 rj45, 1 sfp
      back 2 c14
    device power at=2 height=1 depth=100 side=rear
      face 3 c13
      back 1 c20
    """
  sheets = sheets_of(inventory, each(Paper.all))
  expect numbers_from_left(sheets[0], "switch") == "1 2 3 4"
  expect numbers_from_left(sheets[1], "switch") == "5 6"
  expect numbers_from_left(sheets[1], "power") == "1 2 3"
  expect numbers_from_left(sheets[0], "power") == "4"
  expect label_of(sheets[0], "C20") is not none and label_of(sheets[0], "USB") is none
}

test "the views and the side sheet have the numbers that the inventory gives" {
  inventory = """
    rack A height=2 depth=600
    device switch at=1 height=1 depth=300 face-from=0 back-from=21
      face 3 rj45, 1 sfp
      back 2 c14
    device power at=2 height=1 depth=300 side=rear face-from=9999 back-from=0
      face 3 c13
      back 1 c20
    """
  sheets = sheets_of(inventory, each(Paper.all))
  expect numbers_from_left(sheets[0], "switch") == "0 1 2 3"
  expect numbers_from_left(sheets[1], "switch") == "21 22"
  expect numbers_from_left(sheets[1], "power") == "9999 10000 10001"
  expect numbers_from_left(sheets[0], "power") == "0"
  expect found(sheets[2], "0-3").at.x < found(sheets[2], "21-22").at.x
  expect_tidy_lists(sheets)
  expect list_rows(sheets).last_items(2).map(row => row.text()) == [
    "U2 | power | full width | 300 mm | rear | 0 | 9999-10001",
    "U1 | switch | full width | 300 mm | front | 0-3 | 21-22",
  ]
}

test "the side view has the numbers of the sockets at each end" {
  inventory = """
    rack A height=1 depth=600
    device a at=1 height=1 depth=500 side=rear
      face 8 c13
      back 2 c20
    """
  sheet = side_sheet(inventory)
  expect found(sheet, "9-10").at.x < found(sheet, "a").at.x < found(sheet, "1-8").at.x
}

type Count = Int where 1 <= it <= 30
type Rows = List<(Kind, Count)> where it.size <= 3
data Equipped { sketch: Sketch, face: Rows, back: Rows, order: Order }
type Equipment = List<Equipped> where it.size <= 5

fn rows_of(rows: Rows) -> List<Row> {
  rows.map(((kind, count)) => Row { groups: [Group { kind, count }] })
}

test "every socket is numbered where it can be read" (
  equipment: Equipment,
  paper: Paper,
  is_tall: Bool,
) {
  set_time_limit(120s)
  var devices = samples.rack_of(equipment.map(equipped => equipped.sketch)).devices
  for at in 0..devices.size {
    equipped = equipment[at]
    panels = Panels(rows_of(equipped.face), rows_of(equipped.back), equipped.order)
    devices[at] = Device { ..devices[at], name: "device {at}", panels }
  }

  cabinet = Cabinet { ..samples.cabinet(), height: if is_tall { 48 } else { 6 } }
  expect_legible(Site([Rack(cabinet, devices)], []), paper)
}

test "every socket is numbered where it can be read, at any width or height" (
  wishes: Wishes,
  paper: Paper,
) {
  set_time_limit(120s)
  expect_legible(acceptance.site_in(plans.plan_of(wishes).text()), paper)
}

test "numbers of five digits can be read in every kind of socket" {
  rows = Kind.all.map(kind => "face 12 {kind.name}\n").join("")
  device = "device a height={each(1, 20)} depth=90 face-from=9999"
  site = acceptance.site_in("rack A height=42 depth=600\n{device}\n{rows}back 2 sc")
  expect_legible(site, each(Paper.all))
}

fn corners(rect: Rect) -> List<Point> {
  [rect.at(0.01, 0.01), rect.at(0.99, 0.01), rect.at(0.01, 0.99), rect.at(0.99, 0.99)]
}

// Each number is in a socket of its listed kind, and they're in their listed rows and columns.
fn expect_true_panel(sockets: [Numbered], ports: [Port]) {
  listed = sockets.map(
    socket => ports.first_where(port => "{port.number}" == socket.label.text)
      else panic("{socket.owner} has no socket {socket.label.text} at this end")
  )
  for at, socket in sockets {
    expect has_point(socket.symbol.rect, socket.label.at)
      and socket.symbol.fill == listed[at].kind.tint
    for other in 0..at {
      (a, b) = (listed[other], listed[at])
      (first, second) = if (a.row, a.column) < (b.row, b.column) {
        (other, at)
      } else {
        (at, other)
      }

      expect a.number != b.number
      if a.row == b.row {
        expect sockets[first].symbol.rect.right() < sockets[second].symbol.rect.x
      } else {
        expect sockets[first].symbol.rect.bottom() < sockets[second].symbol.rect.y
      }
    }
  }
}

fn is_inside(socket: Numbered, rect: Rect) -> Bool {
  corners(socket.symbol.rect).all(corner => has_point(rect, corner))
}

// Each socket is on its own device in the view, or else in just one box, which names that device.
fn expect_true_sockets(page: Page, drawn: ViewAndBoxes, end: Side) {
  ViewAndBoxes { in_view, detail_boxes } = drawn
  for entry in page.plan.entries {
    expect_true_panel(in_view.filter(socket => socket.owner == entry.name), entry.ports(end))
  }

  for socket in in_view {
    expect has_point(page.opening, socket.label.at)
    expect corners(socket.symbol.rect).all(corner => page.device_at(corner) == socket.owner)
    expect not detail_boxes.any(box => is_inside(socket, box.rect))
  }

  for box in detail_boxes {
    owner = box.sockets.first()?.owner else panic("a box has no number")
    entry = page.plan.entries.first_where(entry => entry.name == owner)
      else panic("{owner} isn't in the rack")
    expect_true_panel(box.sockets, entry.ports(end))
    for socket in box.sockets {
      expect socket.owner == owner and not has_point(page.opening, socket.label.at)
      expect is_inside(socket, box.rect)
      expect detail_boxes.count(other => is_inside(socket, other.rect)) == 1
    }

    title = box.captions.filter(label => has_point(box.rect, label.at))
    expect title.any(label => label.text == entry.name)
    expect title.any(label => label.text.starts_with("U{entry.low}"))
  }
}

// The side view has ranges such as 1-24, at the end of the device that has those sockets.
fn expect_true_ranges(page: Page) {
  for label in page.labels {
    is_range = label.text.get(0) is some(byte) and byte.is_digit()
    if not is_range or not has_point(page.opening, label.at) { continue }
    entry = page.plan.entries.first_where(entry => page.device_at(label.at) == entry.name)
      else panic("{label.text} is on no device")
    outline = page.outline(entry)
    end: Side = if label.at.x < outline.center().x { :front } else { :rear }
    ports = entry.ports(end)
    (first, last) = (ports[0].number, ports[ports.size - 1].number)
    expect label.text == if first == last { "{first}" } else { "{first}-{last}" }
  }
}

fn expect_sockets_in_place(plan: Plan, paper: Paper) {
  for sheet in sheets_of(plan.text(), paper) {
    page = page_of(plan, sheet)
    match page.from {
      :front => expect_true_sockets(page, view_and_boxes(sheet), :front)
      :rear => expect_true_sockets(page, view_and_boxes(sheet), :rear)
      :side => expect_true_ranges(page)
    }
  }
}

test "each socket of a busy rack has its number, in its listed place" {
  expect_sockets_in_place(Plan { ..plans.busy(), height: each(7, 42, 100) }, each(Paper.all))
}

test "each socket has its number, in its listed place" (wishes: Wishes, paper: Paper) {
  set_time_limit(120s)
  expect_sockets_in_place(plans.plan_of(wishes), paper)
}
