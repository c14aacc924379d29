// Tables that run down a column of a sheet, and on to further sheets.
import ./drawing { Label, Mark, Point, Rect, Style, faint_ink, ink, rule_color }
import ./lettering { Phrase, width_of, wrapped }

pub data Table {
  title: Text,
  headings: List<Text>,
  rows: List<List<Phrase>>,
  has_tick_boxes: Bool = false,
}

const text_size = 2.5
const line_height = 3.2
const row_padding = 1.4
const cell_padding = 2.5
const title_height = 7.0
const tick_size = 3.0

// The room at the left of each row for its box.
fn Table.indent(self) -> F64 {
  if @has_tick_boxes { tick_size + cell_padding } else { 0.0 }
}

// Each column gets what its longest cell needs, as long as that's no more than an equal share of
// what the narrower ones have left. Any room to spare is spread over all of them.
fn column_widths(list: Table, total: F64) -> List<F64> {
  var widths = list.headings.map(heading => width_of(heading, text_size))
  for row in list.rows {
    for at, cell in row {
      widths[at] = max(widths[at], width_of(cell.text(), text_size))
    }
  }

  var spare = total - cell_padding * F64(widths.size)
  for done, at in widths.sorted_indexes((a, b) => a < b) {
    widths[at] = min(widths[at], spare / F64(widths.size - done))
    spare -= widths[at]
  }

  widths.map(width => width + spare / F64(widths.size))
}

// The sheets that have been filled, and how far down the current one is.
type Flow { column: Rect, y: F64, filled: List<List<Mark>> = [], marks: List<Mark> = [] }

fn Flow.has_room(self, height: F64) -> Bool { @y + height <= @column.bottom() }

fn Flow.turn_page(edit self) {
  @filled.push(@marks)
  @marks = []
  @y = @column.y
}

fn Flow.add_line(edit self, cells: [Text], indent: F64, widths: [F64], is_heading: Bool) {
  var x = @column.x + indent + cell_padding / 2.0
  for at, text in cells {
    label = Label {
      text,
      at: Point { x, y: @y + line_height / 2.0 },
      size: text_size,
      is_bold: is_heading,
    }

    if not text.is_empty() { @marks.push(:label(label)) }
    x += widths[at] + cell_padding
  }

  @y += line_height
}

fn Flow.add_tick_box(edit self) {
  y = @y + (line_height - tick_size) / 2.0
  box = Rect { x: @column.x + cell_padding / 2.0, y, width: tick_size, height: tick_size }
  @marks.push(:box(box, Style { stroke: ink, line_width: 0.3 }))
}

fn Flow.add_rule(edit self, style: Style) {
  y = @y + row_padding / 2.0
  @marks.push(:line([Point { x: @column.x, y }, Point { x: @column.right(), y }], style))
  @y += row_padding
}

fn Flow.add_title(edit self, title: Str, list: Table, widths: [F64]) {
  at = Point { x: @column.x + cell_padding / 2.0, y: @y + 2.5 }
  @marks.push(:label(Label { text: title, at, size: 3.8, is_bold: true }))
  @y += title_height
  @add_line(list.headings, list.indent(), widths, true)
  @add_rule(Style { stroke: faint_ink, line_width: 0.3 })
}

fn Flow.add_table(edit self, list: Table) {
  widths = column_widths(list, @column.width - list.indent())
  if not @has_room(title_height + 3.0 * (line_height + row_padding)) { @turn_page() }
  @add_title(list.title, list, widths)
  for row in list.rows {
    cells = List.filled_by(row.size, at => wrapped(row[at], text_size, widths[at]))
    line_count = cells.map(lines => lines.size).max() else 0
    for line in 0..line_count {
      // A row is kept on one sheet, unless it's taller than a few lines.
      if not @has_room(F64(min(line_count - line, 4)) * line_height + row_padding) {
        @turn_page()
        @add_title("{list.title}, continued", list, widths)
      }

      if list.has_tick_boxes and line == 0 { @add_tick_box() }
      @add_line(cells.map(lines => lines.get(line) else ""), list.indent(), widths, false)
    }

    @add_rule(Style { stroke: rule_color, line_width: 0.15 })
  }

  @y += 6.0
}

// The marks for `column` on each sheet that the tables need.
pub fn pages(lists: [Table], column: Rect) -> List<List<Mark>> {
  var flow = Flow { column, y: column.y }
  for list in lists { flow.add_table(list) }
  flow.turn_page()
  flow.filled
}
