import ./drawing { Point }

fn fit(text: Str, room: F64) -> Label {
  fitted(Label { text, at: Point { x: 0.0, y: 0.0 }, size: 3.0 }, room)
}

test "a name shrinks before it's cut, and keeps both of its ends" {
  expect fit("leaf-switch-01", 30.0).size == 3.0
  expect fit("leaf-switch-01", 15.0).text == "leaf-switch-01"
  expect fit("leaf-switch-01", 10.0).text == "leaf…h-01"
  expect fit("leaf-switch-01", 1.0).text == ""
}

test "a fitted label fits, and can be read" (text: Text, room: u8) {
  label = fit(text, F64(room) / 4.0)
  expect width_of(label.text, label.size) <= F64(room) / 4.0 + 0.001
  expect label.size >= smallest_size
}

expect wrapped(Phrase { name: "core switch one" }, 2.0, 12.0) == ["core switch ", "one"]
expect wrapped(Phrase { name: "1234567", facts: ":4810" }, 2.0, 6.0) == ["12345", "67:", "4810"]
expect wrapped(Phrase { facts: "9999-10002" }, 2.0, 1.0) == ["9999", "-", "10002"]

test "wrapping loses nothing" (text: Text, room: u8) {
  expect wrapped(Phrase { name: text }, 2.0, F64(room) / 4.0).join("") == text
}
