// Arranges parts on a sheet to print.
import ./drawings { Part, Point }

const border = 5.0
const spacing = 6.0

pub data Placed { part: Part, corner: Point }

// `is_page` says that the sheet is the size of the paper, and has its margins in it.
pub data Sheet { width: F64, height: F64, parts: List<Placed>, is_page: Bool = false }

// Sets the parts in rows that are no wider than the widest part.
pub fn arrange(parts: [Part]) -> Sheet {
  var widest = 0.0
  for part in parts { widest = max(widest, part.width) }

  var placed = List<Placed>(), x = 0.0, y = 0.0, row_height = 0.0
  for part in parts {
    if x + part.width > widest {
      x = 0.0
      y += row_height + spacing
      row_height = 0.0
    }

    placed.push(Placed { part, corner: Point { x: border + x, y: border + y } })
    x += part.width + spacing
    row_height = max(row_height, part.height)
  }

  Sheet { width: widest + 2.0 * border, height: y + row_height + 2.0 * border, parts: placed }
}

test "a part goes beside the one before it if there's room, and otherwise below" {
  sheet = arrange(
    [(100.0, 30.0), (60.0, 20.0), (34.0, 25.0), (1.0, 10.0)].map(((width, height)) => {
      Part { name: "part", width, height, shapes: [] }
    })
  )

  corners = sheet.parts.map(placed => (placed.corner.x, placed.corner.y))
  expect corners == [(5.0, 5.0), (5.0, 41.0), (71.0, 41.0), (5.0, 72.0)]
  expect (sheet.width, sheet.height) == (110.0, 87.0)
}

type Side = Int where 1 <= it <= 300

// Cutting guides run 2 mm past a part, so two parts need 4 mm between them.
test "every part is on the sheet, and clear of the others" (sizes: List<(Side, Side)>) {
  parts = sizes.map(((w, h)) => Part { name: "part", width: F64(w), height: F64(h), shapes: [] })
  sheet = arrange(parts)
  expect sheet.parts.map(placed => placed.part) == parts
  for i, placed in sheet.parts {
    Point { x, y } = placed.corner
    (right, bottom) = (x + placed.part.width, y + placed.part.height)
    expect x > 2.0 and y > 2.0 and right + 2.0 < sheet.width and bottom + 2.0 < sheet.height
    for earlier in sheet.parts[..i] {
      expect earlier.corner.x + earlier.part.width + 4.0 < x
        or earlier.corner.y + earlier.part.height + 4.0 < y
    }
  }
}
