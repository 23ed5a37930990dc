// Writes a sheet as SVG. One unit is one millimeter, so that it prints at its true size.
import markup
import ./drawings { Shape }
import ./sheets { Sheet }

pub fn of_sheet(sheet: Sheet) -> Text {
  (width, height) = (number(sheet.width), number(sheet.height))
  var parts = List<Html>(), counts = Map<Text, Int>()
  for index, placed in sheet.parts {
    edit count = counts.get_or_insert(placed.part.name, 0)
    count += 1
    id = id_of(placed.part.name, count)
    (x, y) = (number(placed.corner.x), number(placed.corner.y))
    parts.push("""
      <g id="{id}" transform="translate({x} {y})">
      {elements(placed.part.shapes, index)}</g>

      """)
  }

  document: Html = """
    <svg xmlns="http://www.w3.org/2000/svg" width="{width}mm" height="{height}mm" viewBox="0 0 {width} {height}" font-family="Helvetica, Arial, Liberation Sans, sans-serif" text-anchor="middle">
    <rect width="{width}" height="{height}" fill="#fff"/>
    {parts}</svg>

    """
  document.xml()
}

// An id can't be used twice in a file, or have a space or a slash.
fn id_of(name: Str, nth_copy: Int) -> Text {
  word = name.replace(" ", "-").replace("/", "-of-")
  if nth_copy == 1 { word } else { "{word}-copy-{nth_copy}" }
}

fn elements(shapes: [Shape], part_index: Int) -> List<Html> {
  shapes.map(shape => element(shape, part_index))
}

fn element(shape: Shape, part_index: Int) -> Html {
  match shape {
    :line(pen, start, end) => {
      path = "M{number(start.x)} {number(start.y)}L{number(end.x)} {number(end.y)}"
      """
        <path class="{pen.class}" d="{path}" stroke="{pen.color}" stroke-width="{number(pen.width)}" stroke-dasharray="{pen.dashes}"/>

        """
    }
    :circle(pen, center, radius) => {
      (x, y) = (number(center.x), number(center.y))
      """
        <circle class="{pen.class}" cx="{x}" cy="{y}" r="{number(radius)}" fill="none" stroke="{pen.color}" stroke-width="{number(pen.width)}"/>

        """
    }
    :words(words) => {
      (x, y) = (number(words.at.x), number(words.at.y))
      anchor: Text? = if words.is_centered { none } else { "start" }
      rotation: Text? = if words.turn == 0.0 {
        none
      } else {
        "rotate({number(360.0 * words.turn)} {x} {y})"
      }

      """
        <text x="{x}" y="{y}" transform="{rotation}" text-anchor="{anchor}" font-size="{number(words.font.size)}" font-weight="{words.font.weight}" fill="{words.ink.color}">{words.text}</text>

        """
    }
    :group(name, shapes) => "<g class=\"{name}\">\n{elements(shapes, part_index)}</g>\n"
    :cropped(frame, origin, shapes) => {
      // A part has at most one frame, so its place on the sheet gives that an id.
      (x, y) = (number(frame.left - origin.x), number(frame.top - origin.y))
      (width, height) = (number(frame.right - frame.left), number(frame.bottom - frame.top))
      """
        <clipPath id="frame{part_index}"><rect x="{x}" y="{y}" width="{width}" height="{height}"/></clipPath>
        <g clip-path="url(#frame{part_index})"><g transform="translate({number(-origin.x)} {number(-origin.y)})">
        {elements(shapes, part_index)}</g></g>

        """
    }
  }
}

// To the nearest micrometer.
fn number(size: F64) -> Text { (size.round_to(3) + 0.0).without_exponent() }

expect [12.0, 0.1 + 0.2, -1.23456, -0.0001].map(size => number(size))
  == ["12", "0.3", "-1.235", "0"]
