import ./placement { outcome }

test "a device whose face and back share a number is refused, and one whose panels only meet isn't" {
  rows = "\nface 4 lc\nback 2 lc"
  (back_from, shared) = each((3, ""), (4, "5"), (5, "5-6"), (7, "7-8"), (8, "8"), (9, ""))
  expect outcome(["a height=1 depth=50 face-from=5 back-from={back_from}{rows}"])
    == if shared.is_empty() {
      "U1 full width"
    } else {
      "'a' would have {shared} on both its face and its back. Change face-from or back-from"
    }
}

test "a panel with no sockets shares no number" {
  row = each("face 4 lc", "back 4 lc")
  settings = each("face-from=1 back-from=2", "face-from=2 back-from=1", "back-from=1")
  expect outcome(["a height=1 depth=50 {settings}\n{row}"]) == "U1 full width"
}

test "a refusal has the racks' problems, then the repeated numbers, and then the cables" {
  sound = "rack A height=1 depth=600\ndevice a at=1 height=1 depth=90\nface 1 lc\nback 1 lc\n"
  expect site_in(sound).racks.size == 1

  faulty = """
    rack A height=1 depth=600
    cable C a:9 -> a:8
    device a at=1 height=1 depth=90 back-from=1
      face 9 lc
      back 1 lc
    cable D a:9 -> a:7
    device b at=1 height=1 depth=90
    rack a height=1 depth=600
    """
  var lines = List<Int>()
  _ = site_in(faulty) catch refusal { lines = refusal.problems.map(problem => problem.line) }
  expect lines == [8, 7, 3, 6]
}
