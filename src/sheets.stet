// Puts together the sheets of one rack.
import ./details { Subject }
import ./drawing { Drawing, Mark, Point, Rect }
import ./elevation { Frame }
import ./head_on
import ./lettering { Phrase }
import ./page { Content, Paper, SheetKind }
import ./patch
import ./profile
import ./rack { Cabinet, Rack, Side }
import ./report
import ./site { Site }
import ./tables { Table }
import ./view { Viewpoint }
import ./wording { file_stem }

pub data Sheet { file_name: Text, kind: SheetKind, drawing: Drawing }

const gutter = 11.0

// Where a sheet has its rack, and the column for its detail boxes or its lists.
data BodySplit { frame: Frame, column: Rect }

// The column is beside the rack, unless the rack is so short that it can be much larger above it.
fn split_body(cabinet: Cabinet, from: Viewpoint, body: Rect) -> BodySplit {
  at_left = Frame(cabinet, from, Rect { ..body, width: body.width * 0.44 })
  top_room = Rect { ..body, width: body.width * 0.8, height: body.height * 0.6 }
  on_top = Frame(cabinet, from, top_room)
  if on_top.unit_height < at_left.unit_height * 1.3 {
    x = at_left.outside().right() + gutter
    return BodySplit { frame: at_left, column: Rect { ..body, x, width: body.right() - x } }
  }

  y = on_top.outside().bottom() + gutter / 2.0
  centered = Rect { ..on_top.opening, x: body.center().x - on_top.opening.width / 2.0 }
  BodySplit {
    frame: Frame { ..on_top, opening: centered },
    column: Rect { ..body, y, height: body.bottom() - y },
  }
}

fn end_pages(
  rack: Rack,
  cabled_sockets: Set<(Int, Int)>,
  end: Side,
  body: Rect,
) -> List<List<Mark>> {
  from: Viewpoint = if end is :front { :front } else { :rear }
  BodySplit { frame, column } = split_body(rack.cabinet, from, body)
  var marks = frame.marks(rack, from), subjects = List<Subject>()
  for seen in view.look(rack, from) {
    sockets = view.sockets_toward(seen.device, end)
    numbers = sockets.map(socket => socket.number)
    cabled = Set.of(numbers.filter(number => cabled_sockets.has((seen.device.line, number))))
    drawn = head_on.draw(frame, seen, sockets, cabled)
    marks.extend(drawn.marks)
    if drawn.obstacle is some(obstacle) {
      pointer = Point { x: frame.outside().right(), y: frame.rect(seen.outline).center().y }
      subjects.push(Subject {
        device: seen.device,
        sockets,
        cabled,
        obstacle,
        left: seen.outline.run.start,
        pointer,
      })
    }
  }

  // Each sheet repeats the elevation, so that it can be used without the others.
  details.pages(subjects, column).map(boxes => marks + boxes)
}

fn side_pages(rack: Rack, body: Rect) -> List<List<Mark>> {
  BodySplit { frame, column } = split_body(rack.cabinet, :side, body)
  marks = frame.marks(rack, :side) + profile.draw(frame, rack.cabinet, view.look(rack, :side))
  spaces = report.space_rows(rack)
  lists = [
    Table {
      title: if spaces.is_empty() { "No free space" } else { "Free spaces, by usable depth" },
      headings: report.space_headings,
      rows: spaces.map(row => row.map(facts => Phrase { facts })),
    },
    Table {
      title: "Devices and their socket numbers",
      headings: report.device_headings,
      rows: report.device_rows(rack),
    },
  ]
  tables.pages(lists, column).map(listed => marks + listed)
}

fn patch_pages(rack: Rack, lines: [patch.Line], body: Rect) -> List<List<Mark>> {
  if lines.is_empty() { return [] }
  name = rack.cabinet.name
  var lists = List<Table>()
  if page.heading(rack, body).text != name {
    lists.push(Table { title: "Rack", headings: ["Full name"], rows: [[Phrase { name }]] })
  }

  lists.push(Table {
    title: "Cables",
    headings: ["Label", "From", "To", "Length"],
    rows: lines.map(line => [line.label, line.near, line.far, Phrase { facts: line.length }]),
    has_tick_boxes: true,
  })

  tables.pages(lists, body)
}

// The sheets of one kind are numbered from the second on, as in a1-front.svg and a1-front-2.svg.
fn file_name(rack: Rack, kind: SheetKind, number: Int) -> Text {
  suffix = if number == 1 { "" } else { "-{number}" }
  "{file_stem(rack.cabinet.name)}-{kind.name}{suffix}.svg"
}

// Whether this is named like one of the rack's sheets, whether or not the rack needs that one.
pub fn is_sheet_name(rack: Rack, name: Str) -> Bool {
  rest =
    name.strip_prefix("{file_stem(rack.cabinet.name)}-")?.strip_suffix(".svg") else return false
  (kind_name, suffix) = rest.cut('-')
  SheetKind.from_name(kind_name) is not none and (suffix else "1").parse_digits(10) is not none
}

// The sheets of the site's rack at this position.
pub fn draw(site: Site, at: Int, paper: Paper) -> List<Sheet> {
  rack = site.racks[at]
  cabled_sockets = patch.cabled_sockets(site, at)
  var contents = List<(Text, Content)>()
  for kind in SheetKind.all {
    body = page.body(paper, kind, rack.cabinet)
    pages = match kind {
      :front => end_pages(rack, cabled_sockets, :front, body)
      :rear => end_pages(rack, cabled_sockets, :rear, body)
      :side => side_pages(rack, body)
      :patch => patch_pages(rack, patch.lines(site, at), body)
    }

    for index, marks in take pages {
      contents.push((file_name(rack, kind, index + 1), Content { kind, body, marks }))
    }
  }

  has_cables = not cabled_sockets.is_empty()
  var sheets = List<Sheet>()
  for index, (name, content) in contents {
    drawing = page.finish(paper, rack, has_cables, content, index + 1, contents.size)
    sheets.push(Sheet { file_name: name, kind: content.kind, drawing })
  }

  sheets
}
