// Helpers that find things in a drawing, for tests.
import ./drawings { Part, Pen, Point, Shape, Words }
import ./scales { Scale }

pub fn shapes_of(part: Part, scale: Scale) -> List<Shape> {
  for shape in part.shapes {
    if shape is :group(name, shapes) and name == "scale {scale.title()}" { return shapes }
  }

  panic("the part has that scale")
}

// The two ends of each line that's drawn with the pen.
pub fn lines_of(shapes: [Shape], wanted: Pen) -> List<(Point, Point)> {
  shapes.filter_map(shape => {
    if shape is :line(pen, start, end) and pen == wanted { (start, end) } else { none }
  })
}

// The foot and the tip of each tick. The starting mark is first.
pub fn ticks_of(part: Part, scale: Scale) -> List<(Point, Point)> {
  lines_of(shapes_of(part, scale), :tick)
}

pub fn is_close(a: F64, b: F64) -> Bool { (a - b).abs() < 0.000001 }

pub fn words_of(shapes: [Shape]) -> List<Words> {
  shapes.filter_map(shape => if shape is :words(words) { words } else { none })
}
