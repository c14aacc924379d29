// What has to be true of any rack's sheets, for someone to be able to read them.
import /src/page { Paper, SheetKind }
import /src/rack { Rack }
import /src/sheets { Sheet }
import /src/site { Site }
import ./reading {
  has_lists, inked, is_list_text, is_within_margins, labels, list_rows, showing_labels,
  view_and_boxes,
}

// Draws the site's first rack, and makes each of the checks below.
pub fn expect_legible(site: Site, paper: Paper) {
  drawn = sheets.draw(site, 0, paper)
  expect_text_large_and_on_paper(drawn)
  expect_every_socket_numbered(site.racks[0], drawn)
  expect_boxes_enlarge(drawn)
}

fn expect_text_large_and_on_paper(sheets: [Sheet]) {
  for sheet in sheets {
    for label in showing_labels(sheet) {
      expect label.size >= 2.0 and is_within_margins(inked(label), sheet)
    }
  }
}

// The sheets show the numbers of just the rack's sockets, each at its own end and clear of all
// other text.
fn expect_every_socket_numbered(rack: Rack, sheets: [Sheet]) {
  var expected = Set<(SheetKind, Text, Text)>()
  for device in rack.devices {
    (near, far): (SheetKind, SheetKind) = if device.side is :front {
      (:front, :rear)
    } else {
      (:rear, :front)
    }

    for (from, sockets) in [(near, device.panels.face), (far, device.panels.back)] {
      for socket in sockets {
        _ = expected.add(
          (from, "{device.name}: {socket.position.kind.label} {socket.number}", "{socket.number}")
        )
      }
    }
  }

  var printed = Set<(SheetKind, Text, Text)>()
  for sheet in sheets {
    showing = showing_labels(sheet)
    for label in showing {
      tooltip = label.tooltip else continue
      ink = inked(label)
      expect showing.count(other => inked(other).overlaps(ink)) == 1
      _ = printed.add((sheet.kind, tooltip, label.text))
    }
  }

  expect printed == expected
}

// The size of each number in a box that says "enlarged", after the size that the view gives it, if
// it has one there. Both are as the SVG has them.
pub fn enlargements(sheets: [Sheet]) -> List<(F64?, F64)> {
  var sizes = List<(F64?, F64)>()
  for sheet in sheets {
    drawn = view_and_boxes(sheet)
    in_view = Map.of(drawn.in_view, socket => (socket.tooltip, socket.label.size.round_to(2)))
    for box in drawn.detail_boxes {
      if not box.captions.any(label => label.text.ends_with("enlarged")) { continue }
      for socket in box.sockets {
        sizes.push((in_view.get(socket.tooltip), socket.label.size.round_to(2)))
      }
    }
  }

  sizes
}

pub fn expect_boxes_enlarge(sheets: [Sheet]) {
  for (in_view, in_box) in enlargements(sheets) { expect (in_view else 0.0) < in_box }
}

// Each line of the lists is inside the margins and clear of the one before it, and the cells of a
// row are level with each other.
pub fn expect_tidy_lists(sheets: [Sheet]) {
  for sheet in sheets.filter(sheet => has_lists(sheet)) {
    inks = labels(sheet).filter(label => is_list_text(label)).map(label => inked(label))
    for at, ink in inks {
      expect is_within_margins(ink, sheet)
      expect at == 0 or not inks[at - 1].overlaps(ink)
    }
  }

  for row in list_rows(sheets) {
    firsts = row.cells.filter_map(lines => lines.first()?.at)
    expect firsts.all(at => at.y == firsts[0].y) and firsts.map(at => at.x).is_sorted()
  }
}
