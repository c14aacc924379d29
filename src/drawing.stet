// Marks on paper, and their SVG. Lengths are in millimetres, from the top left of the sheet.
import markup

pub data Point { x: F64, y: F64 }

pub data Rect { x: F64, y: F64, width: F64, height: F64 }

pub fn Rect.right(self) -> F64 { @x + @width }

pub fn Rect.bottom(self) -> F64 { @y + @height }

// The point at these fractions of the width and the height.
pub fn Rect.at(self, across: F64, down: F64) -> Point {
  Point { x: @x + across * @width, y: @y + down * @height }
}

pub fn Rect.center(self) -> Point { @at(0.5, 0.5) }

// The margin shrinks for a small rectangle, so that it never turns inside out.
pub fn Rect.inset(self, margin: F64) -> Rect {
  dx = min(margin, @width / 4.0)
  dy = min(margin, @height / 4.0)
  Rect { x: @x + dx, y: @y + dy, width: @width - 2.0 * dx, height: @height - 2.0 * dy }
}

pub fn Rect.overlaps(self, other: Rect) -> Bool {
  @x < other.right() and other.x < @right() and @y < other.bottom() and other.y < @bottom()
}

// The smallest rectangle that holds both.
pub fn Rect.joined_with(self, other: Rect) -> Rect {
  x = min(@x, other.x)
  y = min(@y, other.y)
  Rect { x, y, width: max(@right(), other.right()) - x, height: max(@bottom(), other.bottom()) - y }
}

pub const ink = "#1c2430"
pub const faint_ink = "#5b6573"
pub const rule_color = "#c9ced6"

pub data Style {
  fill: Text = "none",
  stroke: Text = "none",
  line_width: F64 = 0.2,
  is_dashed: Bool = false,
  corner: F64 = 0.0,  // The radius of a box's corners.
}

pub type Anchor = start | middle | end

// One line of text. `at.y` is the height of the middle of its capitals.
pub data Label {
  text: Text,
  at: Point,
  size: F64,
  anchor: Anchor = :start,
  color: Text = ink,
  is_bold: Bool = false,
  tooltip: Text? = none,
}

pub type Mark =
  | box(Rect, Style)
  | polygon(List<Point>, Style)
  | line(List<Point>, Style)
  | label(Label)

// A length as the SVG has it.
pub fn rounded(value: F64) -> F64 { value.round_to(2) }

fn number(value: F64) -> Text { rounded(value).to_fixed(2).without_trailing_zeros() }

fn points_text(points: [Point]) -> Text {
  points.map(point => "{number(point.x)},{number(point.y)}").join(" ")
}

fn Style.dashes(self) -> Text? {
  if @is_dashed { "1 0.7" } else { none }
}

fn Label.svg(self) -> Html {
  baseline = @at.y + 0.36 * @size
  weight: Text? = if @is_bold { "bold" } else { none }
  title: Html = if @tooltip is some(tooltip) { "<title>{tooltip}</title>" } else { "" }
  "<text x='{number(@at.x)}' y='{number(baseline)}' font-size='{number(@size)}' font-weight='{weight}' text-anchor='{@anchor.name}' fill='{@color}'>{title}{@text}</text>\n"
}

fn Mark.svg(self) -> Html {
  match self {
    :box(rect, style) => "<rect x='{number(rect.x)}' y='{number(rect.y)}' width='{number(rect.width)}' height='{number(rect.height)}' rx='{number(style.corner)}' fill='{style.fill}' stroke='{style.stroke}' stroke-width='{number(style.line_width)}' stroke-dasharray='{style.dashes()}'/>\n"
    :polygon(points, style) => "<polygon points='{points_text(points)}' fill='{style.fill}' stroke='{style.stroke}' stroke-width='{number(style.line_width)}'/>\n"
    :line(points, style) => "<polyline points='{points_text(points)}' fill='none' stroke='{style.stroke}' stroke-width='{number(style.line_width)}' stroke-dasharray='{style.dashes()}'/>\n"
    :label(label) => label.svg()
  }
}

// Later marks are painted over earlier ones.
pub data Drawing { title: Text, width: F64, height: F64, marks: List<Mark> }

pub fn Drawing.svg(self) -> Text {
  width = number(@width)
  height = number(@height)
  document: Html = """
    <svg xmlns="http://www.w3.org/2000/svg" width="{width}mm" height="{height}mm" viewBox="0 0 {width} {height}" font-family="Arial, Helvetica, 'Liberation Sans', sans-serif">
    <title>{@title}</title>
    <rect width="100%" height="100%" fill="#ffffff"/>
    {@marks.map(mark => mark.svg())}</svg>

    """
  document.xml()
}
