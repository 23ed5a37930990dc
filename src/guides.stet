// The printed instructions: how to put a rule together, and what its scales are for.
import ./drawings { Font, Part, Point, Shape, Words }
import ./numerals
import ./scales { Scale }

const line_height = 3.2
const check_length = 50.0
const guide_name = "guide"

const how_to_multiply =
  "To multiply, set 1 on C at one number on D, and read D at the other number on C."

// The steps, set to about the given width, above a bar that shows whether the print was scaled.
// `over_ten` says how this kind of rule gives a product that's over 10.
pub fn assembly(
  steps: Str,
  over_ten: Str,
  fixed: [Scale],
  moving: [Scale],
  wanted_width: F64,
) -> Part {
  width = max(wanted_width, check_length)
  usage = if fixed.has(:d) and moving.has(:c) { "{how_to_multiply} {over_ten}" } else { "" }
  text = "{steps} {usage} Print at 100%, so that this bar is {check_length} mm long:"
  above_bar(guide_name, text, width)
}

// Gives a sheet's parts a bar, unless the guide is among them. Parts that are printed apart give
// wrong answers if one was scaled.
pub fn add_bar(edit parts: List<Part>) {
  if parts.any(part => part.name == guide_name) { return }
  parts.push(above_bar("bar", "Print at 100%: this bar is {check_length} mm long.", check_length))
}

fn above_bar(name: Str, text: Str, width: F64) -> Part {
  var shapes = List<Shape>(), y = 0.0
  for line in wrap(text, width) {
    y += line_height
    shapes.push(from_left(line, :prose, Point { x: 0.0, y: y - 1.0 }))
  }

  shapes.push(:line(:spine, Point { x: 0.0, y: y + 1.5 }, Point { x: check_length, y: y + 1.5 }))
  for x in [0.0, check_length] {
    shapes.push(:line(:spine, Point { x, y: y + 0.5 }, Point { x, y: y + 2.5 }))
  }

  Part { name, width, height: y + 2.5, shapes }
}

fn wrap(text: Str, width: F64) -> List<Text> {
  var lines = List<Text>(), line = ""
  for word in text.words() {
    if line != "" and Font.prose.width_of("{line} {word}") > width {
      lines.push(replace(edit line, ""))
    }

    line.add(if line == "" { "{word}" } else { " {word}" })
  }

  lines + [line]
}

// A line about each scale, from the corner down. It's empty if the lines wouldn't fit the width.
pub fn legend(carried: [Scale], corner: Point, width: F64) -> List<Shape> {
  (formula_x, purpose_x) = (9.0, 20.0)
  if carried.any(scale => purpose_x + Font.prose.width_of(scale.purpose) > width) { return [] }

  var shapes = List<Shape>()
  for row, scale in carried {
    y = corner.y + F64(row + 1) * 5.0
    ink = numerals.ink_of(scale)
    at = Point { x: corner.x, y }
    shapes.push(:words(Words { text: scale.title(), font: :title, ink, at, is_centered: false }))
    shapes.push(from_left(scale.formula, :prose, Point { x: corner.x + formula_x, y }))
    shapes.push(from_left(scale.purpose, :prose, Point { x: corner.x + purpose_x, y }))
  }

  shapes
}

// A word or two on a part, centered on the point.
pub fn caption(text: Str, center: Point, reads_down: Bool = false) -> Shape {
  drop = Font.small.cap_height() / 2.0
  (at, turn) = if reads_down {
    (Point { ..center, x: center.x - drop }, 0.25)
  } else {
    (Point { ..center, y: center.y + drop }, 0.0)
  }

  :words(Words { text, font: :small, ink: :gray, at, turn })
}

fn from_left(text: Str, font: Font, at: Point) -> Shape {
  :words(Words { text, font, ink: :black, at, is_centered: false })
}

expect wrap("Cut along the gray lines.", 16.0) == ["Cut along", "the gray", "lines."]
expect legend([:st], Point { x: 0.0, y: 0.0 }, 60.0).is_empty()
