import ./drawing { Label, Mark }
import ./placement

fn sheets_of(inventory: Str, paper: Paper) -> List<Sheet> {
  draw(placement.racks_in(inventory)[0], paper)
}

fn labels(sheet: Sheet) -> List<Label> {
  sheet.drawing.marks.filter_map(mark => if mark is :label(label) { label } else { none })
}

fn label_of(sheet: Sheet, text: Str) -> Label? {
  labels(sheet).first_where(label => label.text == text)
}

fn found(sheet: Sheet, text: Str) -> Label { label_of(sheet, text) else panic("no label {text}") }

const shared_levels = """
  rack A height=4 depth=600
  device west   at=3 height=1 depth=200 width=half align=left
  device east   at=3 height=1 depth=200 width=half align=right
  device server at=1 height=1 depth=500
  device power  at=1 height=2 depth=100 side=rear
  """

test "devices change places between the front and the rear" {
  sheets = sheets_of(shared_levels, each(Paper.all))
  expect found(sheets[0], "west").at.x < found(sheets[0], "east").at.x
  expect found(sheets[1], "west").at.x > found(sheets[1], "east").at.x
  expect (found(sheets[0], "west").at.y - found(sheets[0], "3").at.y).abs() < 0.01
  expect found(sheets[0], "west").at.y < found(sheets[0], "server").at.y
}

test "a device is ghosted where it shows through a gap, and left out if it's hidden" {
  sheets = sheets_of(shared_levels, :a4)
  expect not found(sheets[0], "power").is_bold and found(sheets[1], "power").is_bold
  expect (found(sheets[0], "power").at.y - found(sheets[0], "2").at.y).abs() < 0.01
  expect label_of(sheets[1], "server") is none
}

test "a sheet is as long as its paper, unless the rack is too tall to read there" {
  expect sheets_of("rack A height=52 depth=600", :a4)[0].drawing.height == 297.0
  expect sheets_of("rack A height=100 depth=600", :a4)[0].drawing.height > 440.0
}
