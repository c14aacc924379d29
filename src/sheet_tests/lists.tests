// The lists on the side sheets and the patch sheets, and how their text is wrapped.
import /src/acceptance
import /src/drawing { Rect }
import /src/inventory { FirstNumber }
import /src/leads { JobWishes }
import /src/page { Paper }
import /src/panel { Row }
import /src/rack { Device }
import /src/sheets { Sheet, draw }
import ./legibility { expect_tidy_lists }
import ./reading { ListRow, boxes, inked, is_within_margins, labels, list_rows, sheets_of }

test "the side sheet lists the free spaces, deepest first, and then the devices" {
  inventory = """
    rack A height=3 depth=600
    device switch at=1 height=1 depth=200
      face 8 rj45
      back 1 c14
    device power at=2 height=1 depth=100 side=rear width=half align=right
      face 4 c13
    """
  sheets = sheets_of(inventory, each(Paper.all))
  expect_tidy_lists(sheets)
  expect list_rows(sheets).map(row => row.text()) == [
    "Usable depth | Units | Height | Width | Mount from",
    "600 mm | U3 | 1U | full width | either side",
    "600 mm | U2 | 1U | left half | either side",
    "500 mm | U2 | 1U | right half | front",
    "400 mm | U1 | 1U | full width | rear",
    "Units | Device | Width | Depth | Mounted | Front | Rear",
    "U2 | power | right half | 100 mm | rear |  | 1-4",
    "U1 | switch | full width | 200 mm | front | 1-8 | 9",
  ]
}

test "long lists carry on to further sheets, and lose no row" {
  var inventory = "rack A height=42 depth=600\n"
  for unit in 1..=42 {
    inventory.add("device d{unit} at={unit} height=1 depth={100 + unit}\n")
  }

  sheets = sheets_of(inventory, :a4)
  expect_tidy_lists(sheets)
  lines = list_rows(sheets).map(row => row.text())
  expect sheets.last()?.file_name == "a-side-2.svg"
  for unit in 1..=42 {
    expect lines.has("{500 - unit} mm | U{unit} | 1U | full width | rear")
    expect lines.has("U{unit} | d{unit} | full width | {100 + unit} mm | front |  | ")
  }
}

fn cable_rows(sheets: [Sheet]) -> List<ListRow> {
  list_rows(sheets).filter(row => row.list == "Cables" and not row.is_heading)
}

// Each patch sheet is the size of the paper. All that's on it can be read, inside the margins and
// clear of the rest. Each cable has an empty box that's large enough to tick, and there's no other.
fn expect_tidy_patch_sheets(sheets: [Sheet], paper: Paper) {
  var box_count = 0
  for sheet in sheets.filter(sheet => sheet.kind is :patch) {
    expect sheet.drawing.width == paper.width
      and (sheet.drawing.height - paper.height).abs() < 0.001
    var used = List<Rect>()
    for (box, style) in boxes(sheet) {
      expect style.fill == "none" and box.width >= 3.0 and box.height >= 3.0
      used.push(box)
      box_count += 1
    }

    for label in labels(sheet) {
      expect label.size >= 2.0
      used.push(inked(label))
    }

    for at, rect in used {
      expect is_within_margins(rect, sheet)
      expect not used[..at].any(other => other.overlaps(rect))
    }
  }

  rows = cable_rows(sheets)
  expect rows.all(row => row.tick_boxes == 1) and box_count == rows.size
}

test "the patch sheets have the rack's list, with a box on each line" (
  wishes: JobWishes,
  paper: Paper,
) {
  set_time_limit(120s)
  job = wishes.job().without_faults()
  site = acceptance.site_in(job.text())
  for rack in 0..job.plans.size {
    sheets = draw(site, rack, paper)
    expect_tidy_patch_sheets(sheets, paper)
    expect cable_rows(sheets).map(row => row.texts()) == job.rows(rack)
    expect sheets.any(sheet => sheet.kind is :patch) == not job.rows(rack).is_empty()
  }
}

test "a long patch list goes on further sheets that fit the paper, even if the rack doesn't" {
  paper = each(Paper.all)
  sheets = sheets_of(
    "rack A height=100 depth=600\ndevice a height=1 depth=90\nface 100 lc\ncable P a:1-50 -> a:51-100",
    paper,
  )
  expect_tidy_patch_sheets(sheets, paper)
  expect cable_rows(sheets).map(row => row.texts()[1])
    == List.filled_by(100, at => "a:{at + 1} (U1* front)")

  first = sheets.find_where(sheet => sheet.kind is :patch) else panic("no patch sheet")
  expect sheets[first - 1..first + 2].map(sheet => sheet.file_name)
    == ["a-side.svg", "a-patch.svg", "a-patch-2.svg"]
  expect labels(sheets[first])
    .any(label => label.text.ends_with("Sheet {first + 1} of {sheets.size}"))
}

test "a patch sheet cuts nothing short, even a row that's longer than the paper" {
  paper = each(Paper.a4, :letter)
  (rack, label) = ("Row W ".repeat(35) + "1", "W".repeat(90))
  device = "core switch ".repeat(each(9, 400)) + "1"
  inventory = """
    rack {rack} height=1 depth=600
    device {device} at=1 height=1 depth=90
      face 2 lc
    cable {label} {device}:1 -> {device}:2
    """
  sheets = sheets_of(inventory, paper)
  (first, second) = ("{device}:1 (U1 front)", "{device}:2 (U1 front)")
  expect_tidy_patch_sheets(sheets, paper)
  expect cable_rows(sheets).map(row => row.texts())
    == [[label, first, second, "0.5 m"], [label, second, first, "0.5 m"]]

  sheet = sheets.first_where(sheet => sheet.kind is :patch) else panic("no patch sheet")
  expect labels(sheet).map(printed => printed.text).join("").contains(rack)
}

test "a socket's number stays whole after a name that fills its column" {
  (near, far) = ("storage-node-07.pod3.fra1.example.net", "leaf-01.pod3.fra1.example.net")
  rack = "fra1-hall2-row07-cabinet12-network-core"
  inventory = """
    rack A height=4 depth=600
    device {near} at=1 height=1 depth=300
      face 24 rj45
    cable X {near}:12 -> {rack}/{far}:48
    rack {rack} height=4 depth=600
    device {far} at=1 height=1 depth=300
      face 48 rj45
    """
  sheets = sheets_of(inventory, :a4)
  expect_tidy_lists(sheets)
  expect list_rows(sheets).last()?.lines()
    == [["X"], ["{near}:12 (U1 front)"], ["{rack}/{far}:", "48 (U1 front)"], ["between racks"]]
}

test "a range that's too wide for its column breaks after its dash" {
  inventory = """
    rack A height=42 depth=800
    device vm-host-14.fra1 at=1 height=1 depth=700 face-from=9999
      face 4 rj45
      back 2 c14
    """
  ranges = [Paper.a4, :letter].map(paper => {
    sheets = sheets_of(inventory, paper)
    expect_tidy_lists(sheets)
    list_rows(sheets).last()?.lines().last_items(2).list()
  })

  expect ranges[0] == [["9999-", "10002"], ["10003-", "10004"]]
  expect ranges[1] == [["9999-10002"], ["10003-10004"]]
}

type Letters = Int where 1 <= it <= 130
type Unit = Int where 1 <= it <= 1100

// Each digit here is part of a socket's or a unit's number, since the names have none.
test "the lists have all their text, and split no number, after names of any length" (
  name_size: Letters,
  label_size: Letters,
  first: FirstNumber,
  unit: Unit,
  paper: Paper,
) {
  set_time_limit(120s)
  (name, label) = ("x".repeat(name_size), "P".repeat(label_size))
  inventory = """
    rack A height={unit + 1} depth=600
    device {name} at={unit} height=2 depth=600 face-from={first}
      face 2 lc
      back 2 lc
    cable {label} {name}:{first}-{first + 1} -> {name}:{first + 2}-{first + 3}
    """
  sheets = sheets_of(inventory, paper)
  expect_tidy_lists(sheets)
  rows = list_rows(sheets).filter(row => not row.is_heading)
  for lines in rows.flat_map(row => row.lines()) {
    for at in 1..lines.size {
      expect not (lines[at - 1].bytes.last()?.is_digit() == true and lines[at][0].is_digit())
    }
  }

  units = "U{unit}-{unit + 1}"
  ranges = "{first}-{first + 1} | {first + 2}-{first + 3}"
  ends =
    [0, 1, 2, 3].map(at => "{name}:{first + at} ({units} {if at < 2 { "front" } else { "rear" }})")
  cables =
    [0, 1, 2, 3].map(at => "{label}-{first + at % 2} | {ends[at]} | {ends[(at + 2) % 4]} | 1.5 m")
  expect rows.last_items(5).map(row => row.texts().join(" | "))
    == ["{units} | {name} | full width | 600 mm | front | {ranges}"] + cables
}
