// Writes a sheet as SVG. One unit is one millimeter, so that it prints at its true size.
import markup
import ./drawings { Shape }
import ./sheets { Sheet }

pub fn of_sheet(sheet: Sheet) -> Text {
  (width, height) = (number(sheet.width), number(sheet.height))
  var parts = List<Html>()
  for placed in sheet.parts {
    (x, y) = (number(placed.corner.x), number(placed.corner.y))
    parts.push("""
      <g id="{placed.part.name}" transform="translate({x} {y})">
      {elements(placed.part.shapes)}</g>

      """)
  }

  document: Html = """
    <svg xmlns="http://www.w3.org/2000/svg" width="{width}mm" height="{height}mm" viewBox="0 0 {width} {height}" font-family="Helvetica, Arial, Liberation Sans, sans-serif" text-anchor="middle">
    <rect width="{width}" height="{height}" fill="#fff"/>
    {parts}</svg>

    """
  document.xml()
}

fn elements(shapes: [Shape]) -> List<Html> { shapes.map(shape => element(shape)) }

fn element(shape: Shape) -> Html {
  match shape {
    :line(pen, start, end) => {
      path = "M{number(start.x)} {number(start.y)}L{number(end.x)} {number(end.y)}"
      """
        <path class="{pen.class}" d="{path}" stroke="{pen.color}" stroke-width="{number(pen.width)}" stroke-dasharray="{pen.dashes}"/>

        """
    }
    :circle(pen, center, radius) => {
      (x, y) = (number(center.x), number(center.y))
      """
        <circle class="{pen.class}" cx="{x}" cy="{y}" r="{number(radius)}" fill="none" stroke="{pen.color}" stroke-width="{number(pen.width)}"/>

        """
    }
    :words(words) => {
      (x, y) = (number(words.at.x), number(words.at.y))
      anchor: Text? = if words.is_centered { none } else { "start" }
      rotation: Text? = if words.turn == 0.0 {
        none
      } else {
        "rotate({number(360.0 * words.turn)} {x} {y})"
      }

      """
        <text x="{x}" y="{y}" transform="{rotation}" text-anchor="{anchor}" font-size="{number(words.font.size)}" font-weight="{words.font.weight}" fill="{words.ink.color}">{words.text}</text>

        """
    }
    :group(name, shapes) => "<g class=\"{name}\">\n{elements(shapes)}</g>\n"
  }
}

// To the nearest micrometer.
fn number(size: F64) -> Text { (size.round_to(3) + 0.0).without_exponent() }

expect [12.0, 0.1 + 0.2, -1.23456, -0.0001].map(size => number(size))
  == ["12", "0.3", "-1.235", "0"]
