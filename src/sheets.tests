import ./panel { Group, Kind, Order, Panels, Row }
import ./placement
import ./plans { Wishes }
import ./rack { Cabinet, Device, Rack }
import ./samples { Sketch }
import ./sheet_tests/legibility {
  enlargements, expect_boxes_enlarge, expect_legible, expect_tidy_lists,
}
import ./sheet_tests/reading { found, label_of, labels, list_rows, sheets_of, socket_labels }

const shared_levels = """
  rack A height=4 depth=600
  device west   at=3 height=1 depth=200 width=half align=left
  device east   at=3 height=1 depth=200 width=half align=right
  device server at=1 height=1 depth=500
  device power  at=1 height=2 depth=100 side=rear
  """

test "devices change places between the front and the rear" {
  sheets = sheets_of(shared_levels, each(Paper.all))
  expect found(sheets[0], "west").at.x < found(sheets[0], "east").at.x
  expect found(sheets[1], "west").at.x > found(sheets[1], "east").at.x
  expect (found(sheets[0], "west").at.y - found(sheets[0], "3").at.y).abs() < 0.01
  expect found(sheets[0], "west").at.y < found(sheets[0], "server").at.y
}

test "a device is ghosted where it shows through a gap, and left out if it's hidden" {
  sheets = sheets_of(shared_levels, :a4)
  expect not found(sheets[0], "power").is_bold and found(sheets[1], "power").is_bold
  expect (found(sheets[0], "power").at.y - found(sheets[0], "2").at.y).abs() < 0.01
  expect label_of(sheets[1], "server") is none
}

test "a sheet is as long as its paper, unless the rack is too tall to read there" {
  expect sheets_of("rack A height=52 depth=600", :a4)[0].drawing.height == 297.0
  expect sheets_of("rack A height=100 depth=600", :a4)[0].drawing.height > 440.0
}

test "each paper holds the rack that README.md says, and none taller" {
  (paper, tallest) = each((Paper.a3, 81), (Paper.a4, 53), (Paper.letter, 49), (Paper.tabloid, 83))
  for (height, fits) in [(tallest, true), (tallest + 1, false)] {
    for sheet in sheets_of("rack A height={height} depth=600", paper) {
      expect (sheet.drawing.height < paper.height + 0.001) == fits
    }
  }
}

fn numbers_from_left(sheet: Sheet, device: Str) -> Text {
  socket_labels(sheet, device).sorted_by(label => label.at.x).map(label => label.text).join(" ")
}

test "each panel's numbers read from the left, on the sheet for the end that it points to" {
  inventory = """
    rack A height=2 depth=600
    device switch at=1 height=1 depth=200
      face 3 rj45, 1 sfp
      back 2 c14
    device power at=2 height=1 depth=100 side=rear
      face 3 c13
      back 1 c20
    """
  sheets = sheets_of(inventory, each(Paper.all))
  expect numbers_from_left(sheets[0], "switch") == "1 2 3 4"
  expect numbers_from_left(sheets[1], "switch") == "5 6"
  expect numbers_from_left(sheets[1], "power") == "1 2 3"
  expect numbers_from_left(sheets[0], "power") == "4"
  expect label_of(sheets[0], "C20") is not none and label_of(sheets[0], "USB") is none
}

test "the views and the side sheet have the numbers that the inventory gives" {
  inventory = """
    rack A height=2 depth=600
    device switch at=1 height=1 depth=300 face-from=0 back-from=21
      face 3 rj45, 1 sfp
      back 2 c14
    device power at=2 height=1 depth=300 side=rear face-from=9999 back-from=0
      face 3 c13
      back 1 c20
    """
  sheets = sheets_of(inventory, each(Paper.all))
  expect numbers_from_left(sheets[0], "switch") == "0 1 2 3"
  expect numbers_from_left(sheets[1], "switch") == "21 22"
  expect numbers_from_left(sheets[1], "power") == "9999 10000 10001"
  expect numbers_from_left(sheets[0], "power") == "0"
  expect found(sheets[2], "0-3").at.x < found(sheets[2], "21-22").at.x
  expect_tidy_lists(sheets)
  expect list_rows(sheets).last_items(2).map(row => row.text()) == [
    "U2 | power | full width | 300 mm | rear | 0 | 9999-10001",
    "U1 | switch | full width | 300 mm | front | 0-3 | 21-22",
  ]
}

type Count = Int where 1 <= it <= 30
type Rows = List<(Kind, Count)> where it.size <= 3
data Fitted { sketch: Sketch, face: Rows, back: Rows, order: Order }
type Fittings = List<Fitted> where it.size <= 5

fn rows_of(rows: Rows) -> List<Row> {
  rows.map(((kind, count)) => Row { groups: [Group { kind, count }] })
}

test "every socket is numbered where it can be read" (
  fittings: Fittings,
  paper: Paper,
  is_tall: Bool,
) {
  set_time_limit(120s)
  var devices = samples.rack_of(fittings.map(fitted => fitted.sketch)).devices
  for at in 0..devices.size {
    fitted = fittings[at]
    panels = Panels(rows_of(fitted.face), rows_of(fitted.back), fitted.order)
    devices[at] = Device { ..devices[at], name: "device {at}", panels }
  }

  cabinet = Cabinet { ..samples.cabinet(), height: if is_tall { 48 } else { 6 } }
  expect_legible(Site([Rack(cabinet, devices)], []), paper)
}

test "every socket is numbered where it can be read, at any width or height" (
  wishes: Wishes,
  paper: Paper,
) {
  set_time_limit(120s)
  expect_legible(placement.site_in(plans.plan_of(wishes).text()), paper)
}

test "a panel that's too wide or too tall for one box is cut into parts" {
  rows = each("face 150 lc\n", "face 2 mains\n".repeat(80))
  site = placement.site_in("rack A height=42 depth=600\ndevice a height=1 depth=90\n{rows}")
  expect_legible(site, each(Paper.all))
  expect labels(draw(site, 0, :a4)[0]).any(label => label.text.starts_with("A 1/"))
}

fn chassis(rack_height: Int, height: Int, rows: Int, count: Int) -> Text {
  device = "device chassis at=1 height={height} depth=400"
  "rack A height={rack_height} depth=600\n{device}\n{"face {count} rj45\n".repeat(rows)}"
}

// In the last case, the two sizes could differ by too little to show in the SVG.
test "a tall, crowded panel in a short rack is enlarged" {
  (paper, rack_height, height, rows, count) =
    each((Paper.letter, 10, 8, 16, 24), (Paper.a4, 12, 9, 18, 24), (Paper.letter, 10, 8, 16, 28))
  inventory = chassis(rack_height, height, rows, count)
  sizes = enlargements(sheets_of(inventory, paper))
  expect sizes.size == rows * count
  for (in_view, in_box) in sizes { expect in_view is some(size) and size < in_box }
  expect_legible(placement.site_in(inventory), paper)
}

// These panels are about as large as the view can number, and as a box can hold.
test "each crowded panel that fills a short rack has larger numbers in its boxes" {
  set_time_limit(120s)
  (paper, rack_height) = (each(Paper.a4, :letter), each(9..=13))
  for height in rack_height - 3..=rack_height {
    for rows in 2 * height..=2 * height + 2 {
      for count in 22..=30 by 2 {
        sheets = sheets_of(chassis(rack_height, height, rows, count), paper)
        sizes = enlargements(sheets)
        if sizes.is_empty() {
          expect socket_labels(sheets[0], "chassis").count(label => label.size > 2.499)
            == rows * count
        } else {
          expect sizes.size == rows * count
          expect_boxes_enlarge(sheets)
        }
      }
    }
  }
}

test "numbers of five digits can be read in every kind of socket" {
  rows = Kind.all.map(kind => "face 12 {kind.name}\n").join("")
  device = "device a height={each(1, 20)} depth=90 face-from=9999"
  site = placement.site_in("rack A height=42 depth=600\n{device}\n{rows}back 2 sc")
  expect_legible(site, each(Paper.all))
}

test "boxes that don't fit go on further sheets" {
  var inventory = "rack A height=42 depth=600\n"
  for number in 0..14 {
    inventory.add("device p{number} height=1 depth=90\nface 24 rj45\n")
  }

  site = placement.site_in(inventory)
  expect_legible(site, :a4)
  sheets = draw(site, 0, :a4)
  expect sheets[1].file_name == "a-front-2.svg"
  expect labels(sheets[1]).any(label => label.text.ends_with("Sheet 2 of {sheets.size}"))
}

fn side_sheet(inventory: Str) -> Sheet {
  sheets_of(inventory, :a3).first_where(sheet => sheet.kind is :side) else panic("no side view")
}

test "the side view has the front on the left, and says what a device hides" {
  sheet = side_sheet(shared_levels)
  expect found(sheet, "server").at.x < found(sheet, "power").at.x
  expect found(sheet, "east").at.x == found(sheet, "hides west").at.x
}

test "a hidden device is named on the one that covers it, and not on a small one that's nearer" {
  inventory = """
    rack A height=4 depth=600
    device nas   at=1 height=2 depth=400 width=third align=left
    device nuc   at=1 height=2 depth=400 width=third align=center
    device modem at=1 height=1 depth=150 width=third align=right
    """
  sheet = sheets_of(inventory, each(Paper.all))[2]
  expect labels(sheet).count(label => label.text.starts_with("hides")) == 1
  expect found(sheet, "hides nas").at.x == found(sheet, "nuc").at.x
}

test "the side view has the numbers of the sockets at each end" {
  sheet = side_sheet(
    "rack A height=1 depth=600\ndevice a at=1 height=1 depth=500 side=rear\nface 8 c13\nback 2 c20"
  )
  expect found(sheet, "9-10").at.x < found(sheet, "a").at.x < found(sheet, "1-8").at.x
}

test "a 52-port switch stays in one box on A4, and one level's boxes go from left to right" {
  inventory = """
    rack A height=42 depth=600
    device core-switch at=9 height=1 depth=90
      face 24 rj45, 2 sfp
      face 24 rj45, 2 sfp
    device west at=8 height=1 depth=90 width=half align=left
      face 12 rj45
    device east at=8 height=1 depth=90 width=half align=right
      face 12 rj45
    """
  sheet = sheets_of(inventory, :a4)[0]
  expect socket_labels(sheet, "core-switch").size == 52 and label_of(sheet, "A") is not none
  expect socket_labels(sheet, "west")[0].at.y < socket_labels(sheet, "east")[0].at.y
}

test "in the side view, a shallow device's name goes beside it, or else on two lines" {
  inventory = """
    rack A height=42 depth=800
    device Patch panel at=2 height=1 depth=50
    device server      at=1 height=1 depth=680
    device Lower PDU   at=1 height=1 depth=90 side=rear
    """
  sheet = side_sheet(inventory)
  expect found(sheet, "Patch panel").anchor == :start
  expect found(sheet, "Lower").at.y < found(sheet, "PDU").at.y
}

test "a short rack is drawn large, with its boxes below it" {
  sheet =
    sheets_of("rack A height=6 depth=400\ndevice a at=6 height=1 depth=90\nface 40 lc", :a4)[0]
  expect found(sheet, "RIGHT").at.x - found(sheet, "LEFT").at.x > 130.0
  expect found(sheet, "U6 · enlarged").at.y > found(sheet, "LEFT").at.y + 80.0
}

test "a hidden device whose place was chosen has its star" {
  inventory = """
    rack A height=1 depth=600
    device west  at=1 height=1 depth=400 width=half
      back 1 c14
    device east  at=1 height=1 depth=400 width=half align=right
    device power at=1 height=1 depth=100 side=rear
    """
  sheets = sheets_of(inventory, :a4)
  expect label_of(sheets[1], "west *") is not none
  expect label_of(sheets[2], "hides west *") is not none
}

// A star may go on the line below its name, so they're counted. The key has one of its own.
test "a device's name has a star wherever it's printed, if its place was chosen" (
  wishes: Wishes,
  paper: Paper,
) {
  set_time_limit(120s)
  plan = plans.plan_of(wishes)
  first = plan.entries.first() else return
  for sheet in sheets_of(plan.text().replace("d0 at={first.low} ", "d0 "), paper) {
    whole = labels(sheet).map(label => label.text).filter(text => not text.contains("…"))
    expect whole.sum(text => text.count("*")) == 1 + whole.sum(text => text.count("d0"))
  }
}
