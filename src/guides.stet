// The printed instructions: how to put a rule together, and what its scales are for.
import ./drawings { Font, Part, Point, Shape, Words }
import ./numerals
import ./scales { Scale }

const line_height = 3.2
const check_length = 50.0
pub const guide_name = "guide"

const how_to_multiply =
  "To multiply, set 1 on C at one number on D, and read D at the other number on C."

const how_to_join = """
  First join the pieces: cut one through its join marks, and glue it on its neighbor with the marks
  together.
  """

// A guide's words, before they're set in lines.
pub type Guide { text: Text, width: F64 }

// `over_ten` says how this kind of rule gives a product that's over 10.
pub fn assembly(
  steps: Str,
  over_ten: Str,
  fixed: [Scale],
  moving: [Scale],
  wanted_width: F64,
) -> Guide {
  usage = if fixed.has(:d) and moving.has(:c) { "{how_to_multiply} {over_ten}" } else { "" }
  Guide { text: "{steps} {usage}", width: max(wanted_width, check_length) }
}

// The guide above a bar that shows whether the print was scaled.
pub fn Guide.with_bar(self) -> Part {
  above_bar(
    guide_name,
    "{@text} Print at 100%, so that this bar is {check_length} mm long:",
    @width,
  )
}

// The guide for a page, which has the bar at its foot.
pub fn Guide.for_page(self, room_width: F64, has_pieces: Bool) -> Part {
  paragraph(
    guide_name,
    if has_pieces { "{how_to_join} {@text}" } else { @text },
    min(@width, room_width),
  )
}

pub fn lone_bar() -> Part {
  above_bar("bar", "Print at 100%: this bar is {check_length} mm long.", check_length)
}

pub fn page_number(number: Int, total: Int) -> Part {
  text = "Page {number} of {total}"
  paragraph("page number", text, Font.prose.width_of(text))
}

fn paragraph(name: Str, text: Str, width: F64) -> Part {
  var shapes = List<Shape>(), y = 0.0
  for line in wrap(text, width) {
    y += line_height
    shapes.push(from_left(line, :prose, Point { x: 0.0, y: y - 1.0 }))
  }

  Part { name, width, height: y, shapes }
}

fn above_bar(name: Str, text: Str, width: F64) -> Part {
  words = paragraph(name, text, width)
  y = words.height
  var shapes = words.shapes
  shapes.push(:line(:spine, Point { x: 0.0, y: y + 1.5 }, Point { x: check_length, y: y + 1.5 }))
  for x in [0.0, check_length] {
    shapes.push(:line(:spine, Point { x, y: y + 0.5 }, Point { x, y: y + 2.5 }))
  }

  Part { name, width, height: y + 2.5, shapes }
}

fn wrap(text: Str, width: F64) -> List<Text> {
  var lines = List<Text>(), line = ""
  for word in text.words() {
    if line != "" and Font.prose.width_of("{line} {word}") > width {
      lines.push(replace(edit line, ""))
    }

    line.add(if line == "" { "{word}" } else { " {word}" })
  }

  lines + [line]
}

// A line about each scale, from the corner down. It's empty if the lines wouldn't fit the width.
pub fn legend(carried: [Scale], corner: Point, width: F64) -> List<Shape> {
  (formula_x, purpose_x) = (9.0, 20.0)
  if carried.any(scale => purpose_x + Font.prose.width_of(scale.purpose) > width) { return [] }

  var shapes = List<Shape>()
  for row, scale in carried {
    y = corner.y + F64(row + 1) * 5.0
    ink = numerals.ink_of(scale)
    at = Point { x: corner.x, y }
    shapes.push(:words(Words { text: scale.title(), font: :title, ink, at, is_centered: false }))
    shapes.push(from_left(scale.formula, :prose, Point { x: corner.x + formula_x, y }))
    shapes.push(from_left(scale.purpose, :prose, Point { x: corner.x + purpose_x, y }))
  }

  shapes
}

// A word or two on a part, centered on the point.
pub fn caption(text: Str, center: Point, reads_down: Bool = false) -> Shape {
  drop = Font.small.cap_height() / 2.0
  (at, turn) = if reads_down {
    (Point { ..center, x: center.x - drop }, 0.25)
  } else {
    (Point { ..center, y: center.y + drop }, 0.0)
  }

  :words(Words { text, font: :small, ink: :gray, at, turn })
}

fn from_left(text: Str, font: Font, at: Point) -> Shape {
  :words(Words { text, font, ink: :black, at, is_centered: false })
}

expect wrap("Cut along the gray lines.", 16.0) == ["Cut along", "the gray", "lines."]
expect legend([:st], Point { x: 0.0, y: 0.0 }, 60.0).is_empty()
