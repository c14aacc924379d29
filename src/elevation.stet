// The frame of a rack on paper, which all three views share: its posts, unit numbers and scale.
import ./drawing { Label, Mark, Point, Rect, Style, faint_ink, ink, rule_color }
import ./geometry { Span, opening_width }
import ./lettering { fitted, smallest_size }
import ./rack { Cabinet, Rack, Side }
import ./space
import ./view { Region, Sighting, Viewpoint }
import ./wording { name_text }

const unit_millimetres = 44.45

// With less than this, a device's name and its sockets wouldn't both fit in one unit.
pub const smallest_unit_height = 4.4

const post_width = 6.0
pub const cap_height = 4.5  // Of the bars across the top and the bottom.

pub const free_fill = "#eef7ea"

// Says where on the sheet each part of a view goes.
pub data Frame { opening: Rect, top_unit: Int, unit_height: F64, scale_across: F64 }

// The largest frame that fits at the top left of `room`. Front and rear views are to scale, and a
// side view is squeezed or stretched from front to rear to take all the width.
pub fn Frame.new(cabinet: Cabinet, from: Viewpoint, room: Rect) -> Frame {
  widest = room.width - 2.0 * post_width
  units = F64(cabinet.height)
  unit_height =
    min((room.height - 2.0 * cap_height) / units, widest / F64(opening_width) * unit_millimetres)
  seen = F64(view.width_seen(cabinet, from))
  width = if from is :side { widest } else { seen * unit_height / unit_millimetres }
  opening = Rect {
    x: room.x + post_width,
    y: room.y + cap_height,
    width,
    height: units * unit_height,
  }

  Frame { opening, top_unit: cabinet.height, unit_height, scale_across: width / seen }
}

pub fn Frame.outside(self) -> Rect {
  Rect {
    x: @opening.x - post_width,
    y: @opening.y - cap_height,
    width: @opening.width + 2.0 * post_width,
    height: @opening.height + 2.0 * cap_height,
  }
}

// The whole width of these units.
fn Frame.band(self, units: Span) -> Rect {
  y = @opening.y + F64(@top_unit + 1 - units.end) * @unit_height
  Rect { ..@opening, y, height: F64(units.length()) * @unit_height }
}

pub fn Frame.rect(self, region: Region) -> Rect {
  x = @opening.x + F64(region.run.start) * @scale_across
  Rect { ..@band(region.units), x, width: F64(region.run.length()) * @scale_across }
}

pub fn Frame.name_size(self) -> F64 { (@unit_height * 0.28).clamp(smallest_size, 3.6) }

// What is at the viewer's left and right.
table edge_names(from: Viewpoint) -> (Str, Str) {
  :front => ("LEFT", "RIGHT")
  :rear  => ("RIGHT", "LEFT")
  :side  => ("FRONT", "REAR")
}

// The empty rack, with its free units tinted.
pub fn Frame.marks(self, rack: Rack, from: Viewpoint) -> List<Mark> {
  outside = @outside()
  var marks: List<Mark> = [
    :box(outside, Style { fill: "#e3e6eb", stroke: ink, line_width: 0.4, corner: 1.2 }),
    :box(@opening, Style { fill: "#ffffff" }),
  ]
  for unit in 1..=@top_unit {
    band = @band(Span { start: unit, end: unit + 1 })
    is_free = not space.is_occupied(rack, unit)
    if is_free { marks.push(:box(band, Style { fill: free_fill })) }
    floor = Rect { ..band, x: outside.x + 0.2, width: outside.width - 0.4 }
    marks.push(:line([floor.at(0.0, 1.0), floor.at(1.0, 1.0)], Style { stroke: rule_color }))
    for x in [band.x - post_width / 2.0, band.right() + post_width / 2.0] {
      number = Label {
        text: "{unit}",
        at: Point { x, y: band.center().y },
        size: 2.7,
        anchor: :middle,
        color: if is_free { faint_ink } else { ink },
        is_bold: not is_free,
      }

      marks.push(:label(fitted(number, post_width - 1.0)))
    }
  }

  marks.push(:box(@opening, Style { stroke: ink, line_width: 0.3 }))
  (left, right) = edge_names(from)
  at = Point { x: @opening.x, y: outside.y + cap_height / 2.0 }
  caption = Label { text: left, at, size: 2.3, color: faint_ink, is_bold: true }
  marks.push(:label(caption))
  marks.push(:label(Label {
    ..caption,
    text: right,
    at: Point { ..at, x: @opening.right() },
    anchor: :end,
  }))

  marks
}

pub fn device_style(side: Side, is_ghost: Bool) -> Style {
  (solid, pale) = if side is :front { ("#cddcf0", "#f1f5fb") } else { ("#f3ddb9", "#fdf7ec") }
  if is_ghost {
    return Style { fill: pale, stroke: "#7d8795", is_dashed: true, corner: 0.5 }
  }

  Style { fill: solid, stroke: ink, line_width: 0.3, corner: 0.5 }
}

// The device's name, for the middle of `room`.
pub fn name_label(seen: Sighting, room: Rect, size: F64) -> Label {
  Label {
    text: name_text(seen.device),
    at: room.center(),
    size,
    anchor: :middle,
    color: if seen.is_ghost { faint_ink } else { ink },
    is_bold: not seen.is_ghost,
  }
}

// The part of a device that has the most room for its name, or none if all of it is hidden.
pub fn widest_visible(seen: Sighting) -> Region? {
  seen.visible.max_by(part => (part.run.length(), part.units.end))
}
