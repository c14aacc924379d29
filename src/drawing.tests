fn svg_of(mark: Mark) -> Text {
  Drawing { title: "Sheet", width: 210.0, height: 297.0, marks: [mark] }.svg()
}

test "a sheet has its real size" {
  svg = svg_of(:line([Point { x: 0.004, y: 1.5 }, Point { x: 100.0, y: 2.256 }], Style {}))
  expect svg.contains(`width="210mm" height="297mm" viewBox="0 0 210 297"`)
  expect svg.contains("points='0,1.5 100,2.26'")
}

test "text can't become markup" {
  label = Label { text: "<b>R&D", at: Point { x: 1.0, y: 1.0 }, size: 2.0, tooltip: "</title>" }
  expect svg_of(:label(label)).contains("<title>&lt;/title&gt;</title>&lt;b&gt;R&amp;D</text>")
}

test "a small rectangle survives a large margin" {
  expect Rect { x: 0.0, y: 0.0, width: 40.0, height: 4.0 }.inset(3.0)
    == Rect { x: 3.0, y: 1.0, width: 34.0, height: 2.0 }
}
