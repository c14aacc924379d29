import ./plans { Wishes }
import ./sheet_tests/reading { found, label_of, labels, sheets_of, side_sheet }

const shared_levels = """
  rack A height=4 depth=600
  device west   at=3 height=1 depth=200 width=half align=left
  device east   at=3 height=1 depth=200 width=half align=right
  device server at=1 height=1 depth=500
  device power  at=1 height=2 depth=100 side=rear
  """

test "devices change places between the front and the rear" {
  sheets = sheets_of(shared_levels, each(Paper.all))
  expect found(sheets[0], "west").at.x < found(sheets[0], "east").at.x
  expect found(sheets[1], "west").at.x > found(sheets[1], "east").at.x
  expect (found(sheets[0], "west").at.y - found(sheets[0], "3").at.y).abs() < 0.01
  expect found(sheets[0], "west").at.y < found(sheets[0], "server").at.y
}

test "a device is ghosted where it shows through a gap, and left out if it's hidden" {
  sheets = sheets_of(shared_levels, :a4)
  expect not found(sheets[0], "power").is_bold and found(sheets[1], "power").is_bold
  expect (found(sheets[0], "power").at.y - found(sheets[0], "2").at.y).abs() < 0.01
  expect label_of(sheets[1], "server") is none
}

test "a sheet is as long as its paper, unless the rack is too tall to read there" {
  expect sheets_of("rack A height=52 depth=600", :a4)[0].drawing.height == 297.0
  expect sheets_of("rack A height=100 depth=600", :a4)[0].drawing.height > 440.0
}

test "each paper holds the rack that README.md says, and none taller" {
  (paper, tallest) = each((Paper.a3, 81), (Paper.a4, 53), (Paper.letter, 49), (Paper.tabloid, 83))
  for (height, fits) in [(tallest, true), (tallest + 1, false)] {
    for sheet in sheets_of("rack A height={height} depth=600", paper) {
      expect (sheet.drawing.height < paper.height + 0.001) == fits
    }
  }
}

test "the side view has the front on the left, and says what a device hides" {
  sheet = side_sheet(shared_levels)
  expect found(sheet, "server").at.x < found(sheet, "power").at.x
  expect found(sheet, "east").at.x == found(sheet, "hides west").at.x
}

test "a hidden device is named on the one that covers it, and not on a small one that's nearer" {
  inventory = """
    rack A height=4 depth=600
    device nas   at=1 height=2 depth=400 width=third align=left
    device nuc   at=1 height=2 depth=400 width=third align=center
    device modem at=1 height=1 depth=150 width=third align=right
    """
  sheet = sheets_of(inventory, each(Paper.all))[2]
  expect labels(sheet).count(label => label.text.starts_with("hides")) == 1
  expect found(sheet, "hides nas").at.x == found(sheet, "nuc").at.x
}

test "in the side view, a shallow device's name goes beside it, or else on two lines" {
  inventory = """
    rack A height=42 depth=800
    device Patch panel at=2 height=1 depth=50
    device server      at=1 height=1 depth=680
    device Lower PDU   at=1 height=1 depth=90 side=rear
    """
  sheet = side_sheet(inventory)
  expect found(sheet, "Patch panel").anchor == :start
  expect found(sheet, "Lower").at.y < found(sheet, "PDU").at.y
}

test "a hidden device whose place was chosen has its star" {
  inventory = """
    rack A height=1 depth=600
    device west  at=1 height=1 depth=400 width=half
      back 1 c14
    device east  at=1 height=1 depth=400 width=half align=right
    device power at=1 height=1 depth=100 side=rear
    """
  sheets = sheets_of(inventory, :a4)
  expect label_of(sheets[1], "west *") is not none
  expect label_of(sheets[2], "hides west *") is not none
}

// A star may go on the line below its name, so they're counted. The key has one of its own.
test "a device's name has a star wherever it's printed, if its place was chosen" (
  wishes: Wishes,
  paper: Paper,
) {
  set_time_limit(120s)
  plan = plans.plan_of(wishes)
  first = plan.entries.first() else return
  for sheet in sheets_of(plan.text().replace("d0 at={first.low} ", "d0 "), paper) {
    whole = labels(sheet).map(label => label.text).filter(text => not text.contains("…"))
    expect whole.sum(text => text.count("*")) == 1 + whole.sum(text => text.count("d0"))
  }
}
