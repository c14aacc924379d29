// Reads things back from the marks on a sheet. Each thing has one reader, here, which knows it by
// how it looks and uses none of the program's own constants.
import /src/acceptance
import /src/drawing { Label, Mark, Point, Rect, Style }
import /src/lettering
import /src/page { Paper }
import /src/sheets { Sheet }

// The sheets of the inventory's first rack.
pub fn sheets_of(inventory: Str, paper: Paper) -> List<Sheet> {
  sheets.draw(acceptance.site_in(inventory), 0, paper)
}

pub fn side_sheet(inventory: Str) -> Sheet {
  sheets_of(inventory, :a3).first_where(sheet => sheet.kind is :side) else panic("no side view")
}

fn labels_in(marks: [Mark]) -> List<Label> {
  marks.filter_map(mark => if mark is :label(label) { label } else { none })
}

pub fn labels(sheet: Sheet) -> List<Label> { labels_in(sheet.drawing.marks) }

pub fn label_of(sheet: Sheet, text: Str) -> Label? {
  labels(sheet).first_where(label => label.text == text)
}

pub fn found(sheet: Sheet, text: Str) -> Label {
  label_of(sheet, text) else panic("no label {text}")
}

pub fn boxes(sheet: Sheet) -> List<(Rect, Style)> {
  sheet.drawing.marks.filter_map(mark => if mark is :box(rect, style) {
    (rect, style)
  } else {
    none
  })
}

// The paper that a label's capitals and digits cover.
pub fn inked(label: Label) -> Rect {
  width = lettering.width_of(label.text, label.size)
  before = match label.anchor {
    :start => 0.0
    :middle => width / 2.0
    :end => width
  }

  Rect {
    x: label.at.x - before,
    y: label.at.y - 0.36 * label.size,
    width,
    height: 0.72 * label.size,
  }
}

// A sheet has a margin of 10 mm at each edge.
pub fn is_within_margins(rect: Rect, sheet: Sheet) -> Bool {
  rect.x >= 9.9
    and rect.y >= 9.9
    and rect.right() <= sheet.drawing.width - 9.9
    and rect.bottom() <= sheet.drawing.height - 9.9
}

// The labels that no later box is painted over.
pub fn showing_labels(sheet: Sheet) -> List<Label> {
  var showing = List<Label>(), painted = List<Rect>()
  for mark in sheet.drawing.marks.reversed() {
    if mark is :box(rect, style) and style.fill != "none" { painted.push(rect) }
    if mark is :label(label) and not painted.any(rect => rect.overlaps(inked(label))) {
      showing.push(label)
    }
  }

  showing
}

// The shape that stands for a socket.
pub data Symbol { rect: Rect, fill: Text }

// A symbol is a polygon, or a box with a thin line.
pub fn symbol_of(mark: Mark) -> Symbol? {
  match mark {
    :polygon(points, style) => Symbol { rect: around(points), fill: style.fill }
    :box(rect, style) if style.stroke != "none" and style.line_width <= 0.2 => Symbol {
      rect,
      fill: style.fill,
    }
    else => none
  }
}

fn around(points: [Point]) -> Rect {
  var rect = Rect { x: points[0].x, y: points[0].y, width: 0.0, height: 0.0 }
  for point in points {
    rect = rect.joined_with(Rect { x: point.x, y: point.y, width: 0.0, height: 0.0 })
  }

  rect
}

// A socket whose number is printed. Its tooltip is such as "switch: RJ45 12", where "switch" is its
// owner.
pub data Numbered { owner: Text, tooltip: Text, label: Label, symbol: Symbol }

// Only a socket's number has a tooltip, and its symbol is drawn just before it.
pub fn numbered_in(marks: [Mark]) -> List<Numbered> {
  var sockets = List<Numbered>()
  for at, mark in marks {
    :label(label) = mark else continue
    tooltip = label.tooltip else continue
    symbol = symbol_of(marks[at - 1]) else panic("{tooltip} isn't in a socket")
    sockets.push(Numbered { owner: tooltip.cut_text(": ").0, tooltip, label, symbol })
  }

  sockets
}

// The numbers that are printed in a device's sockets.
pub fn socket_labels(sheet: Sheet, device: Str) -> List<Label> {
  numbered_in(sheet.drawing.marks)
    .filter(socket => socket.owner == device)
    .map(socket => socket.label)
}

// `captions` are its labels other than the sockets' numbers.
pub data DetailBox { rect: Rect, sockets: List<Numbered>, captions: List<Label> }

// The numbered sockets of a front or a rear sheet, by where they're drawn.
pub data ViewAndBoxes { in_view: List<Numbered>, detail_boxes: List<DetailBox> }

const detail_box_stroke = "#b4321e"

// The view is drawn first, and then each box's outline, followed by what's in it.
pub fn view_and_boxes(sheet: Sheet) -> ViewAndBoxes {
  marks = sheet.drawing.marks
  var detail_boxes = List<DetailBox>(), end = marks.size
  for at, mark in reverse marks {
    if mark is :box(rect, style) and style.stroke == detail_box_stroke {
      captions = labels_in(marks[at..end]).filter(label => label.tooltip is none)
      detail_boxes.insert(0, DetailBox { rect, sockets: numbered_in(marks[at..end]), captions })
      end = at
    }
  }

  ViewAndBoxes { in_view: numbered_in(marks[..end]), detail_boxes }
}

// A row of a list, with the lines of text in each of its columns. A long one may run on to the next
// sheet.
pub data ListRow {
  list: Text,  // The title of its list.
  is_heading: Bool = false,
  tick_boxes: Int = 0,
  cells: List<List<Label>>,
}

pub fn ListRow.lines(self) -> List<List<Text>> {
  @cells.map(lines => lines.map(label => copy label.text))
}

// The whole text of each cell, however it's wrapped.
pub fn ListRow.texts(self) -> List<Text> { @lines().map(lines => lines.join("")) }

// The row as it looks, such as "U1 | switch | full width". A wrapped cell has a line break in it.
pub fn ListRow.text(self) -> Text { @lines().map(lines => lines.join("\n")).join(" | ") }

// Nothing else on a side or a patch sheet is set in these sizes of type.
const list_title_size = 3.8
const list_text_size = 2.5

// A thick rule ends the headings, and a thin one ends each row.
const heading_rule_width = 0.3
const row_rule_width = 0.15

pub fn has_lists(sheet: Sheet) -> Bool { sheet.kind is :side | :patch }

pub fn is_list_text(label: Label) -> Bool { label.size == list_text_size }

// The rows on the side and patch sheets, with the headings wherever they're printed. Each cell
// starts where its column's heading does, and a tick box is an empty box that comes before its
// row's text.
pub fn list_rows(sheets: [Sheet]) -> List<ListRow> {
  var rows = List<ListRow>(), cells = Map<Int, List<Label>>(), tick_boxes = 0
  for sheet in sheets.filter(sheet => has_lists(sheet)) {
    var title: Text? = none, headings = List<Label>()
    for mark in sheet.drawing.marks {
      if mark is :label(label) and label.size == list_title_size {
        title = label.text.trim_suffix(", continued")
        headings.clear()
      }

      list = title else continue
      match mark {
        :label(label) if is_list_text(label) and label.is_bold => headings.push(label)
        :label(label) if is_list_text(label) => {
          column = headings.find_where(heading => heading.at.x == label.at.x)
            else panic("{label.text} isn't in a column")
          cells.get_or_insert(column, []).push(label)
        }
        :box(_, style) if style.fill == "none" and cells.is_empty() => tick_boxes += 1
        :line(_, style) if style.line_width == heading_rule_width =>
          rows.push(ListRow { list, is_heading: true, cells: headings.map(label => [label]) })
        :line(_, style) if style.line_width == row_rule_width => {
          in_order = List.filled_by(headings.size, column => (cells.get(column) else []).list())
          rows.push(ListRow { list, tick_boxes, cells: in_order })
          cells.clear()
          tick_boxes = 0
        }
        else => {}
      }
    }
  }

  if not cells.is_empty() { panic("the last row has no rule") }
  rows
}
