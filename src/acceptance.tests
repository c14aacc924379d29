import ./placement { outcome }

test "a device whose face and back share a number is refused, and one whose panels only meet isn't" {
  rows = "\nface 4 lc\nback 2 lc"
  (back_from, shared) = each((3, ""), (4, "5"), (5, "5-6"), (7, "7-8"), (8, "8"), (9, ""))
  expect outcome(["a height=1 depth=50 face-from=5 back-from={back_from}{rows}"])
    == if shared.is_empty() {
      "U1 full width"
    } else {
      "'a' would have {shared} on both its face and its back. Change face-from or back-from"
    }
}

test "a panel with no sockets shares no number" {
  row = each("face 4 lc", "back 4 lc")
  settings = each("face-from=1 back-from=2", "face-from=2 back-from=1", "back-from=1")
  expect outcome(["a height=1 depth=50 {settings}\n{row}"]) == "U1 full width"
}
