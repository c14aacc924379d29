import ./acceptance
import ./leads

const devices = """
  rack A height=6 depth=600
  device panel at=6 height=1 depth=90
    face 8 rj45
  device sw at=5 height=1 depth=300
    face 8 rj45
    back 1 c14
  device shelf at=4 height=1 depth=300

  """

// The cables as label, rack.device:socket and the same for the other end, or else the problems.
fn outcome(text: Str) -> List<Text> {
  accepted = acceptance.site_in(text) catch refusal {
    return refusal.problems.map(problem => "{problem.line}: {problem.message}")
  }

  accepted.cables.map(cable => "{cable.label} {plug_text(cable.from)} {plug_text(cable.to)}")
}

fn plug_text(plug: Plug) -> Text { "{plug.rack}.{plug.device}:{plug.socket}" }

test "a range makes a cable for each pair, labelled by the first end's number" {
  expect outcome("{devices}cable P panel:5-7 -> sw:1-3\ncable P sw:8 -> panel:1")
    == ["P-5 0.0:5 0.1:1", "P-6 0.0:6 0.1:2", "P-7 0.0:7 0.1:3", "P 0.1:8 0.0:1"]
}

test "a name may be of a later device in any rack, and either name may have a slash" {
  later = "rack R&D/2 height=1 depth=300\ndevice 1/2 sw height=1 depth=90\nface 2 lc"
  expect outcome("{devices}cable C A/sw:1 -> R&D/2/1/2 sw:2\n{later}\ncable D 1/2 sw:1 -> A/sw:2")
    == ["C 0.1:1 1.0:2", "D 1.0:1 0.1:2"]
}

test "a name has to be spelled exactly, and to say its rack if that's another" {
  name = each("SW", "a/sw", "A/ sw", "A", "A/", "/sw", "far", "B/sw")
  other = "rack B height=1 depth=300\ndevice far height=1 depth=90\nface 2 lc"
  expect outcome("{devices}cable C panel:1 -> {name}:1\n{other}") == [
    "8: cable 'C': '{name}' is neither a device in this rack nor RACK/DEVICE for one in any rack",
  ]
}

test "a name can't fit two devices" {
  expect outcome("{devices}device sw height=1 depth=90\ncable WHICH panel:1 -> sw:1")
    == ["9: cable 'WHICH': 'sw' fits more than one device, on lines 4, 8"]
  expect outcome("{devices}device A/sw height=1 depth=90\ncable WHICH panel:1 -> A/sw:1")
    == ["9: cable 'WHICH': 'A/sw' fits more than one device, on lines 4, 8"]
}

test "each socket has to exist" {
  expect outcome("{devices}cable Z sw:0 -> shelf:1\ncable P panel:7-9 -> sw:1-3") == [
    "8: cable 'Z': 'sw' has no socket 0, only 1-9",
    "8: cable 'Z': 'shelf' has no socket 1, nor any other",
    "9: cable 'P-9': 'panel' has no socket 9, only 1-8",
  ]
}

test "a range may run from one panel on to the other, but not across a gap" {
  text = "{devices}device host height=1 depth=90 face-from=2 back-from=0\nface 2 rj45\nback 2 rj45"
  expect outcome("{text}\ncable P host:1-2 -> sw:1-2") == ["P-1 0.3:1 0.1:1", "P-2 0.3:2 0.1:2"]
  expect outcome("{text.replace("face-from=2", "face-from=3")}\ncable P host:1-3 -> sw:1-3")
    == ["11: cable 'P-2': 'host' has no socket 2, only 0-1 and 3-4"]
}

test "a number that's on both panels isn't taken to mean either, and the others are checked" {
  host = "device host height=1 depth=90 back-from=2\nface 2 usb\nback 2 c14"
  expect outcome(
    "{devices}{host}\ncable A host:1-2 -> sw:1-2\ncable B host:2 -> sw:9\ncable C host:1 -> sw:3"
  )
    == [
      "8: 'host' would have 2 on both its face and its back. Change face-from or back-from",
      "11: cable 'A-2': 'host' has a socket 2 on both its face and its back",
      "12: cable 'B': 'host' has a socket 2 on both its face and its back",
      "13: cable 'C': host:1 already has cable 'A-1' (line 11)",
    ]
}

// Such as "1-3 and 7", worked out one number at a time.
fn runs_text(numbers: [Int]) -> Text {
  var text = ""
  for number in 0..20 {
    if not numbers.has(number) { continue }
    if not numbers.has(number - 1) {
      text.add(if text.is_empty() { "{number}" } else { " and {number}" })
    } else if not numbers.has(number + 1) {
      text.add("-{number}")
    }
  }

  text
}

test "wherever two small panels start, a cable finds just the numbers that are on one of them" {
  (face_size, back_size) = (each(0..4), each(0..4))
  for face_from in 0..6 {
    for back_from in 0..6 {
      expect_numbers_found(
        List.filled_by(face_size, at => face_from + at),
        List.filled_by(back_size, at => back_from + at),
        "face-from={face_from} back-from={back_from}",
      )
    }
  }
}

fn expect_numbers_found(face: [Int], back: [Int], settings: Str) {
  rows = "face 1 lc\n".repeat(face.size) + "back 1 lc\n".repeat(back.size)
  (all, doubled) = (face + back, face.filter(number => back.has(number)))
  for number in 0..9 {
    var problems = List<Text>()
    if not doubled.is_empty() {
      fault = "'d' would have {runs_text(doubled)} on both its face and its back"
      problems.push("9: {fault}. Change face-from or back-from")
    }

    if doubled.has(number) {
      problems.push("8: cable 'C': 'd' has a socket {number} on both its face and its back")
    } else if not all.has(number) {
      others = if all.is_empty() { "nor any other" } else { "only {runs_text(all)}" }
      problems.push("8: cable 'C': 'd' has no socket {number}, {others}")
    }

    lines = "cable C d:{number} -> sw:1\ndevice d height=1 depth=90 {settings}\n{rows}"
    expect outcome(devices + lines)
      == if problems.is_empty() { ["C 0.3:{number} 0.1:1"] } else { problems }
  }
}

test "a socket takes one end of one cable" {
  expect outcome("{devices}cable P panel:1-4 -> sw:5-8\ncable X panel:8 -> sw:7")
    == ["9: cable 'X': sw:7 already has cable 'P-3' (line 8)"]
  expect outcome("{devices}cable L sw:1-2 -> sw:2-3")
    == ["8: cable 'L-2': sw:2 already has cable 'L-1' (line 8)"]
  expect outcome("{devices}cable L sw:9 -> A/sw:9") == ["8: cable 'L': both of its ends are sw:9"]
}

test "a label is used once in the whole inventory" {
  lines = "cable P panel:1-2 -> sw:1-2\nrack B height=1 depth=9\ncable P-2 A/panel:3 -> A/sw:3"
  expect outcome(devices + lines) == ["10: cable 'P-2': this label is already used on line 8"]
}

test "power goes from an outlet to an inlet, and 'other' joins anything" {
  (a, b) = (each(Kind.all).name, each(Kind.all).name)
  (outlets, inlets) = (["c13", "c19", "mains"], ["c14", "c20"])
  is_power = [a, b].any(name => outlets.has(name) or inlets.has(name))
  is_fed = (outlets.has(a) and inlets.has(b)) or (inlets.has(a) and outlets.has(b))
  expected = if is_fed or not is_power or a == "other" or b == "other" {
    "C 0.0:1 0.0:2"
  } else {
    "5: cable 'C': d:1 ({a}) can't join d:2 ({b}), since power goes from an outlet to an inlet"
  }

  text = "rack A height=1 depth=9\ndevice d height=1 depth=9\nface 1 {a}\nback 1 {b}\n"
  expect outcome("{text}cable C d:1 -> d:2") == [expected]
}

test "every fault is reported, along with the clashes" {
  lines = "device lid at=5 height=1 depth=90\ncable C panel:1 -> sw:10\ncable C panel:1 -> sw:9"
  expect outcome(devices + lines) == [
    "8: 'lid' clashes with 'sw' (line 4) at U5: their widths overlap by 450 mm, and both are mounted at the front",
    "9: cable 'C': 'sw' has no socket 10, only 1-9",
    "10: cable 'C': this label is already used on line 9",
    "10: cable 'C': panel:1 already has cable 'C' (line 9)",
    "10: cable 'C': panel:1 (rj45) can't join sw:9 (c14), since power goes from an outlet to an inlet",
  ]
}

test "a range may be as long as its devices allow, and an endless one is soon refused" {
  text = "rack A height=1 depth=9\ndevice d height=1 depth=9\nface 9999 lc, 9999 lc, 9999 lc\n"
  cables = outcome("{text}cable P d:1-12000 -> d:12001-24000")
  expect cables.size == 12000 and cables.last() == "P-12000 0.0:12000 0.0:24000"
  expect outcome("{devices}cable P panel:1-99999999999 -> sw:1-99999999999").size < 20_000
}

test "just the cables that the model finds faulty are named, each at its line" (
  wishes: leads.JobWishes,
  label_count: u8,
) {
  set_time_limit(120s)
  var job = wishes.job(), expected = List<Text>()
  first_line = job.text().count("\n") - job.leads.size + 1
  for at in 0..job.leads.size {
    job.leads[at].label = "L{at % (Int(label_count) + 1)}"
    lead = job.leads[at]
    if lead.is_faulty(job.leads[..at]) { expected.push("{first_line + at}: cable '{lead.label}'") }
  }

  var named = List<Text>()
  _ = acceptance.site_in(job.text()) catch refusal {
    for problem in refusal.problems {
      named.push_unique("{problem.line}: {problem.message.cut(':').0}")
    }
  }

  expect named == expected
}
