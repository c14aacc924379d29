// The devices in all three views: where their boxes are, and what they're called.
import /src/drawing { Point, Rect, Style }
import /src/page { Paper }
import /src/plans { Entry, Plan, Wish, Wishes }
import /src/rack { Side }
import /src/view { Viewpoint }
import ./measuring { Page, has_point, is_near, page_of }
import ./reading { found, label_of, labels, sheets_of, side_sheet }

const shared_levels = """
  rack A height=4 depth=600
  device west   at=3 height=1 depth=200 width=half align=left
  device east   at=3 height=1 depth=200 width=half align=right
  device server at=1 height=1 depth=500
  device power  at=1 height=2 depth=100 side=rear
  """

test "devices change places between the front and the rear" {
  sheets = sheets_of(shared_levels, each(Paper.all))
  expect found(sheets[0], "west").at.x < found(sheets[0], "east").at.x
  expect found(sheets[1], "west").at.x > found(sheets[1], "east").at.x
  expect (found(sheets[0], "west").at.y - found(sheets[0], "3").at.y).abs() < 0.01
  expect found(sheets[0], "west").at.y < found(sheets[0], "server").at.y
}

test "a device is ghosted where it shows through a gap, and left out if it's hidden" {
  sheets = sheets_of(shared_levels, :a4)
  expect not found(sheets[0], "power").is_bold and found(sheets[1], "power").is_bold
  expect (found(sheets[0], "power").at.y - found(sheets[0], "2").at.y).abs() < 0.01
  expect label_of(sheets[1], "server") is none
}

// The rest of the tests measure by the opening, so its own labels have to agree with that.
fn expect_true_frame(page: Page) {
  opening = page.opening
  for unit in 1..=page.plan.height {
    middle = page.floor_of(unit) - page.unit_height() / 2.0
    on_posts = page.labels.filter(
      label => is_near(label.at.y, middle)
        and (opening.x - 6.0 < label.at.x < opening.x
          or opening.right() < label.at.x < opening.right() + 6.0)
    )
    expect on_posts.map(label => label.text) == ["{unit}", "{unit}"]

    center = Point { x: opening.center().x, y: middle }
    is_tinted =
      page.boxes.any(((rect, style)) => style.fill == "#eef7ea" and has_point(rect, center))
    expect is_tinted == not page.plan.entries.any(entry => entry.low <= unit < entry.high)
  }

  captions = page.labels
    .filter(label => opening.y - 4.5 < label.at.y < opening.y and label.at.x <= opening.right())
    .sorted_by(label => label.at.x)
  expect captions.map(label => label.text).join(" ") == match page.from {
    :front => "LEFT RIGHT"
    :rear => "RIGHT LEFT"
    :side => "FRONT REAR"
  }

  if page.from is not :side {
    expect is_near(page.scale(), page.unit_height() / 44.45)
    return
  }

  ruler = page.labels.filter(
    label => opening.bottom() < label.at.y < opening.bottom() + 4.5
      and label.at.x < opening.right() + 1.0
  )
  expect ruler.size >= 2
  for label in ruler {
    depth = label.text.to_float() else panic("not a depth: {label.text}")
    expect is_near(label.at.x, opening.x + depth * page.scale())
  }
}

// Whether this box is at the device's outline, in the colour of its side, and dashed if it's far
// in. A box is drawn 0.15 mm inside its outline, so that neighbours don't share a line.
fn Page.is_box_of(self, entry: Entry, rect: Rect, style: Style) -> Bool {
  outline = @outline(entry)
  margins = [
    rect.x - outline.x,
    rect.y - outline.y,
    outline.right() - rect.right(),
    outline.bottom() - rect.bottom(),
  ]
  is_ghost = @plan.distance(entry, @from) > 150
  fills = if entry.side is :front { ["#cddcf0", "#f1f5fb"] } else { ["#f3ddb9", "#fdf7ec"] }
  margins.all(margin => 0.0 <= margin <= 0.151)
    and style.fill == fills[Int(is_ghost)]
    and style.is_dashed == is_ghost
}

fn expect_true_boxes(page: Page) {
  Page { plan, from, .. } = page
  boxes = page.boxes.filter(
    ((rect, style)) => style.corner == 0.5 and has_point(page.opening, rect.center())
  )

  // The side view paints over a hidden device, and the others leave it out.
  drawn = plan.entries.filter(entry => from is :side or plan.is_in_sight(entry, from))
  expect boxes.size == drawn.size

  // Devices that look just alike get their boxes in order, with the furthest first.
  var painted = List<Int>()
  furthest_first = drawn.sorted_by(entry => -plan.distance(entry, from))
  for at, entry in furthest_first {
    own = List
        .filled_by(boxes.size, index => index)
        .first_where(
          index => not painted.has(index) and page.is_box_of(entry, boxes[index].0, boxes[index].1)
        )
      else panic("{entry.name} has no box of its own in the {from.name} view")
    for further in 0..at {
      if plan.line_up(entry, furthest_first[further], from) { expect painted[further] < own }
    }

    painted.push(own)
  }
}

// A name is on its own device, where that's in sight. In the side view it may be just behind it.
fn expect_true_names(page: Page) {
  Page { plan, from, .. } = page
  for entry in plan.entries {
    names =
      page.labels.filter(label => label.text == entry.name and has_point(page.opening, label.at))
    if not plan.is_in_sight(entry, from) { expect names.is_empty() }
    is_uncovered = plan.entries.count(other => plan.line_up(entry, other, from)) == 1
    if is_uncovered and page.outline(entry).width > 10.0 { expect names.size == 1 }
    for name in names {
      outline = page.outline(entry)
      met = page.device_at(name.at)
      expect outline.y < name.at.y < outline.bottom()
      expect met == entry.name or (from is :side and met is none)
    }
  }
}

fn expect_true_sheets(plan: Plan, paper: Paper) {
  drawn = sheets_of(plan.text(), paper)
  expect Viewpoint.all.all(from => drawn.any(sheet => sheet.file_name == "a-{from.name}.svg"))
  for sheet in drawn {
    page = page_of(plan, sheet)
    expect sheet.file_name.starts_with("a-{page.from.name}")
    expect page.labels.any(
      label => label.text == page.from.name.upper_ascii() and label.size == 9.0
    )
    expect_true_frame(page)
    expect_true_boxes(page)
    expect_true_names(page)
  }
}

test "each device of a busy rack is drawn at its own units, width and depth in every view" {
  expect_true_sheets(Plan { ..plans.busy(), height: each(7, 42, 100) }, each(Paper.all))
}

test "each device is drawn at its own units, width and depth in every view" (
  wishes: Wishes,
  paper: Paper,
) {
  set_time_limit(120s)
  expect_true_sheets(plans.plan_of(wishes), paper)
}

test "in the side view, a shallow device's name goes beside it, or else on two lines" {
  inventory = """
    rack A height=42 depth=800
    device Patch panel at=2 height=1 depth=50
    device server      at=1 height=1 depth=680
    device Lower PDU   at=1 height=1 depth=90 side=rear
    """
  sheet = side_sheet(inventory)
  expect found(sheet, "Patch panel").anchor == :start
  expect found(sheet, "Lower").at.y < found(sheet, "PDU").at.y
}

test "the side view has the front on the left, and says what a device hides" {
  sheet = side_sheet(shared_levels)
  expect found(sheet, "server").at.x < found(sheet, "power").at.x
  expect found(sheet, "east").at.x == found(sheet, "hides west").at.x
}

test "a hidden device is named on the one that covers it, and not on a small one that's nearer" {
  inventory = """
    rack A height=4 depth=600
    device nas   at=1 height=2 depth=400 width=third align=left
    device nuc   at=1 height=2 depth=400 width=third align=center
    device modem at=1 height=1 depth=150 width=third align=right
    """
  sheet = sheets_of(inventory, each(Paper.all))[2]
  expect labels(sheet).count(label => label.text.starts_with("hides")) == 1
  expect found(sheet, "hides nas").at.x == found(sheet, "nuc").at.x
}

// How much of `hidden` the other device is in front of in the side view, in units by millimetres.
fn area_covered(plan: Plan, hidden: Entry, other: Entry) -> Int {
  if other.left < hidden.right { return 0 }
  (start, end) = plan.run(hidden, :side)
  (other_start, other_end) = plan.run(other, :side)
  units = min(hidden.high, other.high) - max(hidden.low, other.low)
  max(units, 0) * max(min(end, other_end) - max(start, other_start), 0)
}

type Step = Int where 0 <= it <= 3
data Slim { side: Side, level: Step, height: Step, lane: Step, depth: Step }
type Slims = List<Slim> where it.size <= 7

// Narrow devices in a short rack, whose sizes come in steps, so that they often hide each other
// and often tie.
fn huddle_of(slims: Slims) -> Plan {
  devices = slims.map(slim => Wish {
    side: slim.side,
    level: slim.level,
    height: 1 + slim.height % 3,
    width: :exact(99),
    align: :exact(100 * slim.lane),
    depth: 25 * (1 + slim.depth),
    order: :rows,
    face: [],
    back: [],
    face_from: none,
    back_from: none,
  })

  plans.plan_of(Wishes { height: 2, depth: 150, devices })
}

test "each hidden device is named once, on the nearest device in sight that covers the most of it" (
  slims: Slims,
) {
  plan = huddle_of(slims)
  printed = labels(sheets_of(plan.text(), :a3)[2])

  // A device's own name is on the line above.
  var named = List<(Text, Text)>()
  for at, label in printed {
    names = label.text.strip_prefix("hides ") else continue
    for name in names.split_text(", ") { named.push((name, printed[at - 1].text)) }
  }

  in_sight = plan.entries.filter(entry => plan.is_in_sight(entry, :side))
  expected = plan.entries.filter(entry => not in_sight.has(entry)).map(hidden => {
    ranked = in_sight.sorted_by(other => (-area_covered(plan, hidden, other), -other.right))
    (copy hidden.name, copy ranked[0].name)
  })

  expect named.sorted() == expected
}

test "a hidden device whose place was chosen has its star" {
  inventory = """
    rack A height=1 depth=600
    device west  at=1 height=1 depth=400 width=half
      back 1 c14
    device east  at=1 height=1 depth=400 width=half align=right
    device power at=1 height=1 depth=100 side=rear
    """
  sheets = sheets_of(inventory, :a4)
  expect label_of(sheets[1], "west *") is not none
  expect label_of(sheets[2], "hides west *") is not none
}

// A star may go on the line below its name, so they're counted. The key has one of its own.
test "a device's name has a star wherever it's printed, if its place was chosen" (
  wishes: Wishes,
  paper: Paper,
) {
  set_time_limit(120s)
  plan = plans.plan_of(wishes)
  first = plan.entries.first() else return
  for sheet in sheets_of(plan.text().replace("d0 at={first.low} ", "d0 "), paper) {
    whole = labels(sheet).map(label => label.text).filter(text => not text.contains("…"))
    expect whole.sum(text => text.count("*")) == 1 + whole.sum(text => text.count("d0"))
  }
}
