// Puts together the sheets of one rack.
import ./details { Subject }
import ./drawing { Drawing, Point, Rect }
import ./elevation { Frame }
import ./faces
import ./lettering { Phrase }
import ./page { Content, Paper }
import ./patch
import ./profile
import ./rack { Cabinet, Rack, Side }
import ./report
import ./site { Site }
import ./tables { Table }
import ./view { Viewpoint }
import ./wording { file_stem }

// A sheet of the patch list has no viewpoint.
pub data Sheet { file_name: Text, from: Viewpoint?, drawing: Drawing }

const gutter = 11.0

// Where a sheet has its rack, and the column for its detail boxes or its lists.
data Arrangement { frame: Frame, column: Rect }

// The column is beside the rack, unless the rack is so short that it can be much larger above it.
fn arrange(cabinet: Cabinet, from: Viewpoint, body: Rect) -> Arrangement {
  at_left = Frame(cabinet, from, Rect { ..body, width: body.width * 0.44 })
  top_room = Rect { ..body, width: body.width * 0.8, height: body.height * 0.6 }
  on_top = Frame(cabinet, from, top_room)
  if on_top.unit_height < at_left.unit_height * 1.3 {
    x = at_left.outside().right() + gutter
    return Arrangement { frame: at_left, column: Rect { ..body, x, width: body.right() - x } }
  }

  y = on_top.outside().bottom() + gutter / 2.0
  centered = Rect { ..on_top.opening, x: body.center().x - on_top.opening.width / 2.0 }
  Arrangement {
    frame: Frame { ..on_top, opening: centered },
    column: Rect { ..body, y, height: body.bottom() - y },
  }
}

fn end_contents(
  rack: Rack,
  cabled_sockets: Set<(Int, Int)>,
  end: Side,
  body: Rect,
) -> List<Content> {
  from: Viewpoint = if end is :front { :front } else { :rear }
  Arrangement { frame, column } = arrange(rack.cabinet, from, body)
  var marks = frame.marks(rack, from), subjects = List<Subject>()
  for seen in view.look(rack, from) {
    sockets = view.sockets_toward(seen.device, end)
    numbers = sockets.map(socket => socket.number)
    cabled = Set.of(numbers.filter(number => cabled_sockets.has((seen.device.line, number))))
    face = faces.draw(frame, seen, sockets, cabled)
    marks.extend(face.marks)
    if face.obstacle is some(obstacle) {
      pointer = Point { x: frame.outside().right(), y: frame.rect(seen.outline).center().y }
      subjects.push(Subject {
        device: seen.device,
        sockets,
        cabled,
        obstacle,
        crowded_size: face.crowded_size,
        left: seen.outline.run.start,
        pointer,
      })
    }
  }

  // Each sheet repeats the elevation, so that it can be used without the others.
  has_marked_sockets = not cabled_sockets.is_empty()
  details.pages(subjects, column)
    .map(boxes => Content { from, marks: marks + boxes, has_marked_sockets })
}

fn side_contents(rack: Rack, body: Rect) -> List<Content> {
  Arrangement { frame, column } = arrange(rack.cabinet, :side, body)
  marks = frame.marks(rack, :side) + profile.draw(frame, rack.cabinet, view.look(rack, :side))
  spaces = report.space_rows(rack)
  lists = [
    Table {
      title: if spaces.is_empty() { "No free space" } else { "Free spaces, by usable depth" },
      headings: report.space_headings,
      rows: spaces.map(row => row.map(detail => Phrase { detail })),
    },
    Table {
      title: "Devices and their socket numbers",
      headings: report.device_headings,
      rows: report.device_rows(rack),
    },
  ]
  tables.pages(lists, column).map(listed => Content { from: :side, marks: marks + listed })
}

fn patch_contents(rack: Rack, lines: [patch.Line], body: Rect) -> List<Content> {
  if lines.is_empty() { return [] }
  name = rack.cabinet.name
  var lists = List<Table>()
  if page.heading(rack, body).text != name {
    lists.push(Table { title: "Rack", headings: ["Full name"], rows: [[Phrase { name }]] })
  }

  lists.push(Table {
    title: "Cables",
    headings: ["Label", "From", "To", "Length"],
    rows: lines.map(line => [line.label, line.near, line.far, Phrase { detail: line.length }]),
    has_tick_boxes: true,
  })

  tables.pages(lists, body).map(marks => Content { from: none, marks })
}

// The sheets of one view are numbered from the second on, as in a1-front.svg and a1-front-2.svg.
fn file_name(rack: Rack, from: Viewpoint?, number: Int) -> Text {
  suffix = if number == 1 { "" } else { "-{number}" }
  "{file_stem(rack.cabinet.name)}-{page.topic(from)}{suffix}.svg"
}

// Whether this is the name of a sheet that the rack may or may not need: a second or later one of a
// view, or any of its patch list.
pub fn is_further_sheet(rack: Rack, name: Str) -> Bool {
  rest =
    name.strip_prefix("{file_stem(rack.cabinet.name)}-")?.strip_suffix(".svg") else return false
  (topic, suffix) = rest.cut('-')
  is_patch = topic == page.topic(none)
  number = suffix else return is_patch
  (is_patch or Viewpoint.from_name(topic) is not none) and number.parse_digits(10) is not none
}

// The sheets of the site's rack at this position.
pub fn draw(site: Site, at: Int, paper: Paper) -> List<Sheet> {
  rack = site.racks[at]
  cabled_sockets = patch.cabled_sockets(site, at)
  body = page.body(paper, rack.cabinet)
  views = [
    end_contents(rack, cabled_sockets, :front, body),
    end_contents(rack, cabled_sockets, :rear, body),
    side_contents(rack, body),
    patch_contents(rack, patch.lines(site, at), page.usual_body(paper)),
  ]
  count = views.sum(contents => contents.size)
  var sheets = List<Sheet>()
  for contents in views {
    for index, content in contents {
      sheets.push(Sheet {
        file_name: file_name(rack, content.from, index + 1),
        from: content.from,
        drawing: page.finish(paper, rack, content, sheets.size + 1, count),
      })
    }
  }

  sheets
}
