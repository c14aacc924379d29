// The paper, the four kinds of sheet, and the title and the key that every sheet has.
import ./drawing { Drawing, Label, Mark, Point, Rect, Style, faint_ink, ink, rule_color }
import ./elevation { device_style }
import ./lettering { fitted, width_of }
import ./panel { Kind }
import ./plate
import ./rack { Cabinet, Rack }
import ./report

pub table Paper | width: F64 | height: F64 {
  a3            | 297.0      | 420.0
  a4            | 210.0      | 297.0
  letter        | 215.9      | 279.4
  tabloid       | 279.4      | 431.8
}

// All the ways that sheets differ, apart from what sheets.stet draws on them. A rack's sheets come
// in this order, and have the kind's name in their titles and in their files' names. One that shows
// the rack grows with it, and has a key to its colours and its sockets.
pub table SheetKind | noun: Str | shows_rack: Bool | marks_cables: Bool | explanation: Str {
  front             | "view"    | true             | true               | "As seen from the front"
  rear              | "view"    | true             | true               | "As seen from behind, so left and right are mirrored"
  side              | "view"    | true             | false              | "As seen from the right-hand side"
  patch             | "list"    | false            | false              | "Each cable is listed from both ends"
}

const margin = 10.0
const header_height = 19.0
const footer_height = 15.0

// The part of a sheet between its title and its key. It runs past the end of the paper if it shows
// a rack that's too tall to be read otherwise.
pub fn body(paper: Paper, kind: SheetKind, cabinet: Cabinet) -> Rect {
  on_paper = paper.height - 2.0 * margin - header_height - footer_height
  rack_needs = F64(cabinet.height) * elevation.smallest_unit_height + 2.0 * elevation.cap_height
  Rect {
    x: margin,
    y: margin + header_height,
    width: paper.width - 2.0 * margin,
    height: if kind.shows_rack { max(on_paper, rack_needs) } else { on_paper },
  }
}

const heading_size = 9.0

// The rack's name, as the top of a sheet has it.
pub fn heading(rack: Rack, area: Rect) -> Label {
  at = Point { x: area.x, y: margin + 4.0 }
  fitted(
    Label { text: rack.cabinet.name, at, size: heading_size, is_bold: true },
    area.width - 50.0,
  )
}

fn header(rack: Rack, kind: SheetKind, area: Rect, counter: Str) -> List<Mark> {
  name = heading(rack, area)
  left = name.at
  right = Point { ..left, x: area.right() }
  summary = "{rack.cabinet.depth} mm deep  ·  {report.tally_text(rack)}"
  small = Label {
    text: summary,
    at: Point { ..left, y: left.y + 8.0 },
    size: 3.0,
    color: faint_ink,
  }

  note = Label {
    ..small,
    text: "{kind.explanation}  ·  {counter}",
    at: Point { ..small.at, x: right.x },
    anchor: :end,
  }

  rule_y = area.y - 3.5
  [
    :label(name),
    :label(Label {
      ..name,
      text: kind.name.upper_ascii(),
      at: right,
      size: heading_size,
      anchor: :end,
    }),
    :label(fitted(small, area.width * 0.45)),
    :label(fitted(note, area.width * 0.53)),
    :line([Point { ..left, y: rule_y }, Point { ..right, y: rule_y }], Style {
      stroke: ink,
      line_width: 0.6,
    }),
  ]
}

// What each fill in a drawing of the rack means.
fn fill_meanings() -> List<(Text, Style)> {
  [
    ("Front-mounted", device_style(:front, false)),
    ("Rear-mounted", device_style(:rear, false)),
    ("Further in, seen through a gap", Style { ..device_style(:front, true), fill: "#f7f7f7" }),
    ("Free unit", Style { fill: elevation.free_fill, stroke: rule_color }),
  ]
}

fn key(kind: SheetKind, area: Rect, has_cables: Bool) -> List<Mark> {
  rule_y = area.bottom() + 2.5
  rule = [Point { x: area.x, y: rule_y }, Point { x: area.right(), y: rule_y }]
  var marks: List<Mark> = [:line(rule, Style { stroke: rule_color })]
  var at = Point { x: area.x, y: rule_y + 3.0 }
  if kind.shows_rack {
    for (text, style) in fill_meanings() {
      marks.push(:box(Rect { x: at.x, y: at.y - 1.4, width: 5.0, height: 2.8 }, style))
      marks.push(:label(Label { text, at: Point { ..at, x: at.x + 6.0 }, size: 2.3 }))
      at.x += 10.0 + width_of(text, 2.3)
    }
  }

  if kind.marks_cables and has_cables {
    text = "Socket with a cable"
    marks.push(
      plate.symbol(:rj45, Rect { x: at.x, y: at.y - 1.4, width: 3.0, height: 2.8 }, false, true)
    )
    marks.push(:label(Label { text, at: Point { ..at, x: at.x + 4.0 }, size: 2.3 }))
    at.x += 8.0 + width_of(text, 2.3)
  }

  marks.push(:label(Label { text: "* Place chosen by the program", at, size: 2.3 }))
  marks
}

// The kinds of socket that the rack has, on up to two lines below the key.
fn socket_key(rack: Rack, area: Rect) -> List<Mark> {
  var used = Set<Kind>()
  for device in rack.devices {
    for socket in device.panels.face + device.panels.back { _ = used.add(socket.position.kind) }
  }

  var marks = List<Mark>(), at = Point { x: area.x, y: area.bottom() + 9.7 }
  for kind in Kind.all.filter(kind => used.has(kind)) {
    width = 2.8 * F64(kind.width) / F64(kind.height)
    text_width = width_of(kind.label, 2.3)
    if at.x + width + 1.0 + text_width > area.right() { at = Point { x: area.x, y: at.y + 4.0 } }
    marks.push(plate.symbol(kind, Rect { x: at.x, y: at.y - 1.4, width, height: 2.8 }, false))
    marks.push(:label(Label {
      text: kind.label,
      at: Point { ..at, x: at.x + width + 1.0 },
      size: 2.3,
    }))

    at.x += width + text_width + 4.0
  }

  marks
}

// What's between the title and the key of one sheet, and the body that it was laid out in.
pub data Content { kind: SheetKind, body: Rect, marks: List<Mark> }

pub fn finish(
  paper: Paper,
  rack: Rack,
  has_cables: Bool,
  content: Content,
  number: Int,
  count: Int,
) -> Drawing {
  (kind, area) = (content.kind, content.body)
  Drawing {
    title: "{rack.cabinet.name}, {kind.name} {kind.noun}",
    width: paper.width,
    height: area.bottom() + footer_height + margin,
    marks: header(rack, kind, area, "Sheet {number} of {count}")
      + content.marks
      + key(kind, area, has_cables)
      + if kind.shows_rack { socket_key(rack, area) } else { [] },
  }
}
