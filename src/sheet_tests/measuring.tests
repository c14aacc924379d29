// Measures a view as a reader would, by the frame that's printed on it, so that it can be compared
// with the inventory.
import /src/drawing { Label, Point, Rect, Style }
import /src/plans { Entry, Plan }
import /src/sheets { Sheet }
import /src/view { Viewpoint }
import ./reading

pub fn is_near(a: F64, b: F64, tolerance: F64 = 0.001) -> Bool { (a - b).abs() <= tolerance }

pub fn has_point(rect: Rect, point: Point) -> Bool {
  rect.x <= point.x <= rect.x + rect.width and rect.y <= point.y <= rect.y + rect.height
}

// One sheet, with the opening between the rack's posts.
pub data Page {
  plan: read Plan,
  from: Viewpoint,
  opening: Rect,
  boxes: List<(Rect, Style)>,
  labels: List<Label>,
}

pub fn page_of(plan: Plan, sheet: Sheet) -> Page {
  boxes = reading.boxes(sheet)
  (opening, _) = boxes.first_where(((_, style)) => style.fill == "#ffffff") else panic("no rack")
  from = Viewpoint.from_name(sheet.kind.name) else panic("a plan has no cables")
  Page { plan, from, opening, boxes, labels: reading.labels(sheet) }
}

pub fn Page.unit_height(self) -> F64 { @opening.height / F64(@plan.height) }

pub fn Page.scale(self) -> F64 {
  @opening.width / F64(if @from is :side { @plan.depth } else { 450 })
}

pub fn Page.floor_of(self, unit: Int) -> F64 { @opening.bottom() - F64(unit - 1) * @unit_height() }

pub fn Page.outline(self, entry: Entry) -> Rect {
  (start, end) = @plan.run(entry, @from)
  Rect {
    x: @opening.x + F64(start) * @scale(),
    y: @floor_of(entry.high),
    width: F64(end - start) * @scale(),
    height: F64(entry.high - entry.low) * @unit_height(),
  }
}

// The name of the device that someone would see at this point of the opening.
pub fn Page.device_at(self, point: Point) -> Text? {
  unit = 1 + ((@opening.bottom() - point.y) / @unit_height()).floor().to_int_clamped(-1, 9999)
  x = ((point.x - @opening.x) / @scale()).floor().to_int_clamped(-1, 9999)
  @plan.first_met(@from, unit, x)?.name
}
