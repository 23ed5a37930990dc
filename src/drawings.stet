// What there is to print, in millimeters. The y axis points down the page.

pub data Point { x: F64, y: F64 }

pub table Pen | color: Str | width: F64 | dashes: Str? {
  tick        | "#000"     | 0.15       | none
  spine       | "#000"     | 0.1        | none
  cut         | "#777"     | 0.1        | none
  fold        | "#777"     | 0.15       | "2 1.5"
}

pub type Shape = line(Pen, Point, Point) | group(name: Text, List<Shape>)

// One piece of card. Its shapes are measured from its own top left corner.
pub data Part { name: Text, width: F64, height: F64, shapes: List<Shape> }

// A rectangle to cut out. Its sides run on past the corners, so that a ruler can be laid on them.
pub fn outline(width: F64, height: F64) -> List<Shape> {
  overrun = 2.0
  across = [0.0, height].map(
    y => Shape.line(:cut, Point { x: -overrun, y }, Point { x: width + overrun, y })
  )
  down = [0.0, width].map(
    x => Shape.line(:cut, Point { x, y: -overrun }, Point { x, y: height + overrun })
  )
  across + down
}
