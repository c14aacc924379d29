import ./drawing { Label, Mark }
import ./placement

fn sheets_of(inventory: Str, paper: Paper) -> List<Sheet> {
  draw(placement.racks_in(inventory)[0], paper)
}

fn labels(sheet: Sheet) -> List<Label> {
  sheet.drawing.marks.filter_map(mark => if mark is :label(label) { label } else { none })
}

fn label_of(sheet: Sheet, text: Str) -> Label? {
  labels(sheet).first_where(label => label.text == text)
}

fn found(sheet: Sheet, text: Str) -> Label { label_of(sheet, text) else panic("no label {text}") }

const shared_levels = """
  rack A height=4 depth=600
  device west   at=3 height=1 depth=200 width=half align=left
  device east   at=3 height=1 depth=200 width=half align=right
  device server at=1 height=1 depth=500
  device power  at=1 height=2 depth=100 side=rear
  """

test "devices change places between the front and the rear" {
  sheets = sheets_of(shared_levels, each(Paper.all))
  expect found(sheets[0], "west").at.x < found(sheets[0], "east").at.x
  expect found(sheets[1], "west").at.x > found(sheets[1], "east").at.x
  expect (found(sheets[0], "west").at.y - found(sheets[0], "3").at.y).abs() < 0.01
  expect found(sheets[0], "west").at.y < found(sheets[0], "server").at.y
}

test "a device is ghosted where it shows through a gap, and left out if it's hidden" {
  sheets = sheets_of(shared_levels, :a4)
  expect not found(sheets[0], "power").is_bold and found(sheets[1], "power").is_bold
  expect (found(sheets[0], "power").at.y - found(sheets[0], "2").at.y).abs() < 0.01
  expect label_of(sheets[1], "server") is none
}

test "a sheet is as long as its paper, unless the rack is too tall to read there" {
  expect sheets_of("rack A height=52 depth=600", :a4)[0].drawing.height == 297.0
  expect sheets_of("rack A height=100 depth=600", :a4)[0].drawing.height > 440.0
}

// The numbers that are printed in a device's sockets.
fn socket_labels(sheet: Sheet, device: Str) -> List<Label> {
  labels(sheet)
    .filter(label => label.tooltip is some(tooltip) and tooltip.starts_with("{device}: "))
}

fn numbers_from_left(sheet: Sheet, device: Str) -> Text {
  socket_labels(sheet, device).sorted_by(label => label.at.x).map(label => label.text).join(" ")
}

test "each panel's numbers read from the left, on the sheet for the end that it points to" {
  inventory = """
    rack A height=2 depth=600
    device switch at=1 height=1 depth=200
      face 3 rj45, 1 sfp
      back 2 c14
    device power at=2 height=1 depth=100 side=rear
      face 3 c13
      back 1 c20
    """
  sheets = sheets_of(inventory, each(Paper.all))
  expect numbers_from_left(sheets[0], "switch") == "1 2 3 4"
  expect numbers_from_left(sheets[1], "switch") == "5 6"
  expect numbers_from_left(sheets[1], "power") == "1 2 3"
  expect numbers_from_left(sheets[0], "power") == "4"
  expect label_of(sheets[0], "C20") is not none and label_of(sheets[0], "USB") is none
}
