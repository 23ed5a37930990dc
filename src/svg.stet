// Writes a sheet as SVG. One unit is one millimeter, so that it prints at its true size.
import markup
import ./drawings { Shape }
import ./sheets { Sheet }

pub fn of_sheet(sheet: Sheet) -> Text {
  (width, height) = (number(sheet.width), number(sheet.height))
  var parts = List<Html>(), counts = Map<Text, Int>()
  for index, placed in sheet.parts {
    edit count = counts.get_or_insert(placed.part.name, 0)
    count += 1
    id = id_of(placed.part.name, count)
    (x, y) = (number(placed.corner.x), number(placed.corner.y))
    parts.push("""
      <g id="{id}" transform="translate({x} {y})">
      {elements(placed.part.shapes, index)}</g>

      """)
  }

  // Without this, a browser shrinks a page to fit inside its own margins, on its own paper.
  print_setup: Text = if sheet.is_page {
    "<style>@page \{ size: {width}mm {height}mm; margin: 0 }</style>\n"
  } else {
    ""
  }

  // An Html can't have a size in a style, so this is plain text. Put only numbers and XML in it.
  """
    <svg xmlns="http://www.w3.org/2000/svg" width="{width}mm" height="{height}mm" viewBox="0 0 {width} {height}" font-family="Helvetica, Arial, Liberation Sans, sans-serif" text-anchor="middle">
    {print_setup}<rect width="{width}" height="{height}" fill="#fff"/>
    {Html.join(parts).xml()}</svg>

    """
}

// An id can't be used twice in a file, or have a space or a slash.
fn id_of(name: Str, nth_copy: Int) -> Text {
  word = name.replace(" ", "-").replace("/", "-of-")
  if nth_copy == 1 { word } else { "{word}-copy-{nth_copy}" }
}

// `factor` is how many times as large the shapes are drawn. It's worked into each number, and isn't
// left to a transform, which would enlarge the numbers' rounding too.
fn elements(shapes: [Shape], part_index: Int, factor: F64 = 1.0) -> List<Html> {
  shapes.map(shape => element(shape, part_index, factor))
}

fn element(shape: Shape, part_index: Int, factor: F64 = 1.0) -> Html {
  match shape {
    :line(pen, start, end) => {
      path = "M{pair(start.x, start.y, factor)}L{pair(end.x, end.y, factor)}"
      dashes = pen.dashes.map(each => pair(each.ink, each.space, factor))
      """
        <path class="{pen.class}" d="{path}" stroke="{pen.color}" stroke-width="{number(factor * pen.width)}" stroke-dasharray="{dashes}"/>

        """
    }
    :circle(pen, center, radius) => {
      (x, y) = (number(factor * center.x), number(factor * center.y))
      """
        <circle class="{pen.class}" cx="{x}" cy="{y}" r="{number(factor * radius)}" fill="none" stroke="{pen.color}" stroke-width="{number(factor * pen.width)}"/>

        """
    }
    :words(words) => {
      (x, y) = (number(factor * words.at.x), number(factor * words.at.y))
      anchor: Text? = if words.is_centered { none } else { "start" }
      rotation: Text? = if words.turn == 0.0 {
        none
      } else {
        "rotate({number(360.0 * words.turn)} {x} {y})"
      }

      """
        <text x="{x}" y="{y}" transform="{rotation}" text-anchor="{anchor}" font-size="{number(factor * words.font.size)}" font-weight="{words.font.weight}" fill="{words.ink.color}">{words.text}</text>

        """
    }
    :group(name, shapes) => "<g class=\"{name}\">\n{elements(shapes, part_index, factor)}</g>\n"
    :cropped(frame, origin, shapes) => {
      // A part has at most one frame, so its place on the sheet gives that an id.
      (x, y) = (number(factor * (frame.left - origin.x)), number(factor * (frame.top - origin.y)))
      width = number(factor * (frame.right - frame.left))
      height = number(factor * (frame.bottom - frame.top))
      """
        <clipPath id="frame{part_index}"><rect x="{x}" y="{y}" width="{width}" height="{height}"/></clipPath>
        <g clip-path="url(#frame{part_index})"><g transform="translate({pair(-origin.x, -origin.y, factor)})">
        {elements(shapes, part_index, factor)}</g></g>

        """
    }
    :enlarged(further, shapes) => "{elements(shapes, part_index, factor * further)}"
  }
}

fn pair(first: F64, second: F64, factor: F64) -> Text {
  "{number(factor * first)} {number(factor * second)}"
}

// To the nearest micrometer.
fn number(size: F64) -> Text { (size.round_to(3) + 0.0).without_exponent() }

expect [12.0, 0.1 + 0.2, -1.23456, -0.0001].map(size => number(size))
  == ["12", "0.3", "-1.235", "0"]
