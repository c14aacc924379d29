// The detail boxes: how large they are, how a panel is cut up, and where they go.
import /src/acceptance
import /src/inventory
import /src/page { Paper }
import /src/sheets { Sheet, draw }
import ./legibility { enlargements, expect_boxes_enlarge, expect_legible }
import ./reading { found, label_of, labels, sheets_of, socket_labels }

test "a panel that's too wide or too tall for one box is cut into parts" {
  rows = each("face 150 lc\n", "face 2 mains\n".repeat(80))
  site = acceptance.site_in("rack A height=42 depth=600\ndevice a height=1 depth=90\n{rows}")
  expect_legible(site, each(Paper.all))
  expect labels(draw(site, 0, :a4)[0]).any(label => label.text.starts_with("A 1/"))
}

fn chassis(rack_height: Int, height: Int, rows: Int, count: Int) -> Text {
  device = "device chassis at=1 height={height} depth=400"
  "rack A height={rack_height} depth=600\n{device}\n{"face {count} rj45\n".repeat(rows)}"
}

// In the last case, the two sizes could differ by too little to show in the SVG.
test "a tall, crowded panel in a short rack is enlarged" {
  (paper, rack_height, height, rows, count) =
    each((Paper.letter, 10, 8, 16, 24), (Paper.a4, 12, 9, 18, 24), (Paper.letter, 10, 8, 16, 28))
  inventory = chassis(rack_height, height, rows, count)
  sizes = enlargements(sheets_of(inventory, paper))
  expect sizes.size == rows * count
  for (in_view, in_box) in sizes { expect in_view is some(size) and size < in_box }
  expect_legible(acceptance.site_in(inventory), paper)
}

// These panels are about as large as the view can number, and as a box can hold.
test "each crowded panel that fills a short rack has larger numbers in its boxes" {
  set_time_limit(120s)
  (paper, rack_height) = (each(Paper.a4, :letter), each(9..=13))
  for height in rack_height - 3..=rack_height {
    for rows in 2 * height..=2 * height + 2 {
      for count in 22..=30 by 2 {
        sheets = sheets_of(chassis(rack_height, height, rows, count), paper)
        sizes = enlargements(sheets)
        if sizes.is_empty() {
          expect socket_labels(sheets[0], "chassis").count(label => label.size > 2.499)
            == rows * count
        } else {
          expect sizes.size == rows * count
          expect_boxes_enlarge(sheets)
        }
      }
    }
  }
}

test "boxes that don't fit go on further sheets" {
  var inventory = "rack A height=42 depth=600\n"
  for number in 0..14 {
    inventory.add("device p{number} height=1 depth=90\nface 24 rj45\n")
  }

  site = acceptance.site_in(inventory)
  expect_legible(site, :a4)
  sheets = draw(site, 0, :a4)
  expect sheets[1].file_name == "a-front-2.svg"
  expect labels(sheets[1]).any(label => label.text.ends_with("Sheet 2 of {sheets.size}"))
}

test "a 52-port switch stays in one box on A4, and one level's boxes go from left to right" {
  inventory = """
    rack A height=42 depth=600
    device core-switch at=9 height=1 depth=90
      face 24 rj45, 2 sfp
      face 24 rj45, 2 sfp
    device west at=8 height=1 depth=90 width=half align=left
      face 12 rj45
    device east at=8 height=1 depth=90 width=half align=right
      face 12 rj45
    """
  sheet = sheets_of(inventory, :a4)[0]
  expect socket_labels(sheet, "core-switch").size == 52 and label_of(sheet, "A") is not none
  expect socket_labels(sheet, "west")[0].at.y < socket_labels(sheet, "east")[0].at.y
}

test "a short rack is drawn large, with its boxes below it" {
  sheet =
    sheets_of("rack A height=6 depth=400\ndevice a at=6 height=1 depth=90\nface 40 lc", :a4)[0]
  expect found(sheet, "RIGHT").at.x - found(sheet, "LEFT").at.x > 130.0
  expect found(sheet, "U6 · enlarged").at.y > found(sheet, "LEFT").at.y + 80.0
}
