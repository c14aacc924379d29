fn svg_of(mark: Mark) -> Text {
  Drawing { title: "Sheet", width: 210.0, height: 297.0, marks: [mark] }.svg()
}

test "a sheet has its real size" {
  svg = svg_of(:line([Point { x: 0.004, y: 1.5 }, Point { x: 100.0, y: 2.256 }], Style {}))
  expect svg.contains(`width="210mm" height="297mm" viewBox="0 0 210 297"`)
  expect svg.contains("points='0,1.5 100,2.26'")
}

// The other tests measure marks, and rely on the SVG to say the same.
test "each kind of mark keeps its place, size and style in the SVG" {
  style = Style { fill: "#111111", stroke: "#222222", line_width: 0.3, corner: 0.5 }
  rect = Rect { x: 1.0, y: 2.0, width: 30.25, height: 4.0 }
  solid = "<rect x='1' y='2' width='30.25' height='4' rx='0.5' fill='#111111' stroke='#222222' stroke-width='0.3'"
  expect svg_of(:box(rect, style)).contains("{solid}/>")
  expect svg_of(:box(rect, Style { ..style, is_dashed: true }))
    .contains("{solid} stroke-dasharray='1 0.7'/>")

  points = [Point { x: 1.0, y: 2.0 }, Point { x: 3.0, y: 4.0 }, Point { x: 5.0, y: 2.0 }]
  expect svg_of(:polygon(points, style))
    .contains("<polygon points='1,2 3,4 5,2' fill='#111111' stroke='#222222' stroke-width='0.3'/>")

  label = Label {
    text: "12",
    at: Point { x: 7.0, y: 9.0 },
    size: 2.5,
    anchor: :end,
    color: "#333333",
  }

  expect svg_of(:label(label))
    .contains("<text x='7' y='9.9' font-size='2.5' text-anchor='end' fill='#333333'>12</text>")
}

test "later marks are painted later" {
  marks = ["under", "over"].map(text => Mark.label(Label {
    text,
    at: Point { x: 1.0, y: 1.0 },
    size: 2.0,
  }))

  (before, _) = Drawing { title: "Sheet", width: 9.0, height: 9.0, marks }.svg().cut_text(">over<")
  expect before.contains(">under<") and not before.contains("</svg>")
}

test "text can't become markup" {
  label = Label { text: "<b>R&D", at: Point { x: 1.0, y: 1.0 }, size: 2.0, tooltip: "</title>" }
  expect svg_of(:label(label)).contains("<title>&lt;/title&gt;</title>&lt;b&gt;R&amp;D</text>")
}

test "a small rectangle survives a large margin" {
  expect Rect { x: 0.0, y: 0.0, width: 40.0, height: 4.0 }.inset(3.0)
    == Rect { x: 3.0, y: 1.0, width: 34.0, height: 2.0 }
}
