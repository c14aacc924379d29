// The sockets that are filled in because they have a cable.
import /src/acceptance
import /src/drawing { Mark }
import /src/leads { Job, JobWishes }
import /src/page { Paper }
import /src/sheets { draw }
import ./legibility { expect_legible }
import ./reading { label_of, numbered_in, sheets_of, socket_labels, symbol_of }

// How bright a colour such as #ffdcb8 is in a black-and-white print, from 0 to 1.
fn grey(color: Str) -> F64 {
  parts = [1, 3, 5].map(at => F64(color[at..at + 2].parse_digits(16) else panic("not a colour")))
  (0.3 * parts[0] + 0.59 * parts[1] + 0.11 * parts[2]) / 255.0
}

fn is_dark_socket(mark: Mark) -> Bool {
  symbol_of(mark) is some(symbol) and symbol.fill != "none" and grey(symbol.fill) < 0.2
}

// Wherever a socket has its number, it's dark if it has a cable and pale if not, and the number is
// the opposite.
fn expect_true_marks(job: Job, paper: Paper) {
  site = acceptance.site_in(job.text())
  expect_legible(site, paper)
  for rack in 0..job.plans.size {
    ends = job.leads.flat_map(lead => [lead.from, lead.to].filter(jack => jack.rack == rack))
    expected = Set.of(ends.map(jack => "{jack.entry.name}: {jack.kind.label} {jack.number}"))
    var marked = Set<Text>()
    for sheet in draw(site, rack, paper) {
      marks = sheet.drawing.marks
      for socket in numbered_in(marks) {
        (fill, number) = (grey(socket.symbol.fill), grey(socket.label.color))
        if expected.has(socket.tooltip) {
          expect fill < 0.2 and number > 0.75
          _ = marked.add(socket.tooltip)
        } else {
          expect fill > 0.75 and number < 0.4
        }
      }

      has_key = sheet.kind is :front | :rear and not ends.is_empty()
      expect (label_of(sheet, "Socket with a cable") is not none) == has_key
      expect marks.any(mark => is_dark_socket(mark)) == has_key
    }

    expect marked == expected
  }
}

test "the sheets of two busy racks mark just the sockets that have a cable" {
  expect_true_marks(leads.busy(each(7, 42, 100)), each(Paper.all))
}

test "the sheets mark just the sockets that have a cable" (wishes: JobWishes, paper: Paper) {
  set_time_limit(120s)
  expect_true_marks(wishes.job().without_faults(), paper)
}

test "a socket that's too small for its number is marked in the elevation and in its box" {
  inventory = """
    rack A height=42 depth=600
    device core-switch at=9 height=1 depth=90
      face 24 rj45
      face 24 rj45
    cable C core-switch:1-3 -> core-switch:46-48
    """
  sheet = sheets_of(inventory, :a4)[0]
  expect socket_labels(sheet, "core-switch").size == 48
  expect sheet.drawing.marks.count(mark => is_dark_socket(mark)) == 6 + 6 + 1  // One is the key.
}

test "a rack without a cable has the same sheets, whatever the others have" (
  wishes: JobWishes,
  paper: Paper,
) {
  set_time_limit(120s)
  job = wishes.job().without_faults()
  in_first = Job {
    ..job,
    leads: job.leads.filter(lead => lead.from.rack == 0 and lead.to.rack == 0),
  }

  bare = acceptance.site_in(Job { ..job, leads: [] }.text())
  expect draw(acceptance.site_in(in_first.text()), 1, paper) == draw(bare, 1, paper)
}
