import ./acceptance
import ./sheet_tests/reading

// The panel of the first of these devices, in the front view of a 42U rack on A3.
fn front_panel(devices: Str) -> DrawnPanel {
  racks = acceptance.site_in("rack A height=42 depth=600\n{devices}").racks
  frame = Frame(racks[0].cabinet, :front, Rect { x: 0.0, y: 0.0, width: 116.0, height: 366.0 })
  sightings = view.look(racks[0], :front)
  seen = sightings.first_where(seen => seen.device.line == 2) else panic("no device")
  draw(frame, seen, view.sockets_toward(seen.device, :front), Set())
}

fn DrawnPanel.numbers(self) -> List<Text> {
  reading.numbered_in(@marks).map(socket => socket.label.text)
}

test "a crowded face has all of its sockets, and their numbers as long as those can be read" {
  roomy = front_panel("device patch-1 height=1 depth=90\nface 16 rj45")
  expect roomy.obstacle is none and roomy.numbers().size == 16

  tight = front_panel("device patch-1 height=1 depth=90\nface 24 rj45")
  expect tight.obstacle is some(:crowded(some(_))) and tight.numbers().size == 24

  switch = front_panel("device core-switch-1 height=1 depth=90\nface 24 rj45\nface 24 rj45")
  expect switch.obstacle == :crowded(none) and switch.numbers().is_empty()
  expect switch.marks.count(mark => mark is :polygon(_, _)) == 48
}

test "only the sockets that show through a gap are numbered" {
  far = "device far at=1 height=1 depth=90 side=rear\nback 8 c13"
  partly = front_panel("{far}\ndevice near at=1 height=1 depth=90 width=half align=left")
  expect partly.obstacle == :partly_hidden and partly.numbers() == ["5", "6", "7", "8"]

  wholly = front_panel("{far}\ndevice near at=1 height=1 depth=90")
  expect wholly.obstacle == :hidden and wholly.marks.is_empty()
}
