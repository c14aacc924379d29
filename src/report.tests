// Reads the lists back from their words, and compares them with the inventory.
import ./acceptance
import ./plans { Plan, Port, Wishes }

fn number(text: Str) -> Int { text.to_int() else panic("not a number: {text}") }

// The first and the last of a range such as 3-5, or of a single number.
fn ends(text: Str) -> (Int, Int) {
  (first, last) = text.cut('-')
  (number(first), number(last else first))
}

table named_width(text: Str) -> (Int, Int)? {
  "full width"   => (0, 450)
  "left half"    => (0, 225)
  "right half"   => (225, 450)
  "left third"   => (0, 150)
  "middle third" => (150, 300)
  "right third"  => (300, 450)
  else           => none
}

fn edges(text: Str) -> (Int, Int) {
  named_width(text) else ends(text.trim_suffix(" mm from left"))
}

// What a row should say of the depth and the rails at this spot, or none if it has no free rail.
fn room_at(plan: Plan, unit: Int, x: Int) -> (Text, Text)? {
  here =
    plan.entries.filter(entry => entry.low <= unit < entry.high and entry.left <= x < entry.right)
  depth = plan.depth - here.sum(entry => entry.depth)
  if here.size == 2 or depth == 0 { return none }
  only = here.first() else return ("{depth} mm", "either side")
  ("{depth} mm", if only.side is :front { "rear" } else { "front" })
}

fn expect_true_spaces(plan: Plan, rows: [List<Text>]) {
  sides = plan.entries.flat_map(entry => [entry.left - 1, entry.left, entry.right - 1, entry.right])
  for unit in 1..=plan.height {
    in_unit = rows.filter(row => {
      (lowest, highest) = ends(row[1].trim_prefix("U"))
      expect 1 <= lowest and highest <= plan.height and row[2] == "{highest - lowest + 1}U"
      lowest <= unit <= highest
    })

    for x in (sides + [0, 449]).filter(x => 0 <= x < 450) {
      listed = in_unit.filter(row => edges(row[3]).0 <= x < edges(row[3]).1)
      expect listed.size <= 1
      expect listed.first().map(row => (row[0], row[4])) == room_at(plan, unit, x)
    }
  }

  expect rows.map(row => -number(row[0].trim_suffix(" mm"))).is_sorted()
}

fn is_range_of(text: Str, ports: [Port]) -> Bool {
  if ports.is_empty() { return text.is_empty() }
  ends(text) == (ports[0].number, ports[ports.size - 1].number)
}

fn expect_true_devices(plan: Plan, rows: [List<Text>]) {
  expect rows.size == plan.entries.size
  for entry in plan.entries {
    row = rows.first_where(row => row[1] == entry.name) else panic("{entry.name} isn't listed")
    expect ends(row[0].trim_prefix("U")) == (entry.low, entry.high - 1)
    expect edges(row[2]) == (entry.left, entry.right)
    expect row[3] == "{entry.depth} mm" and row[4] == entry.side.name
    expect is_range_of(row[5], entry.ports(:front)) and is_range_of(row[6], entry.ports(:rear))
  }
}

fn expect_true_lists(plan: Plan) {
  racks = acceptance.site_in(plan.text()).racks
  expect_true_spaces(plan, space_rows(racks[0]))
  expect_true_devices(plan, device_rows(racks[0]).map(row => row.map(cell => cell.text())))

  is_used = List.filled_by(
    plan.height,
    below => plan.entries.any(entry => entry.low <= below + 1 < entry.high),
  )
  expect tally_text(racks[0])
    == "{is_used.count(used => used)}U occupied + {is_used.count(used => not used)}U free = {plan.height}U"
}

test "the lists say what the inventory does" (wishes: Wishes) {
  expect_true_lists(plans.plan_of(wishes))
}

test "the lists have the right words for each half and third" {
  busy = plans.busy()
  (left, right) = each((0, 225), (225, 450), (0, 150), (150, 300), (300, 450))
  expect_true_lists(Plan { ..busy, entries: [plans.Entry { ..busy.entries[0], left, right }] })
}

test "the lists of a busy rack" { expect_true_lists(plans.busy()) }
