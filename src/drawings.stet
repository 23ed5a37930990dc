// What there is to print, in millimeters. The y axis points down the page.

// How far a cutting guide runs past its part. Nothing that a part draws goes further.
pub const overrun = 2.0

pub data Point { x: F64, y: F64 }
pub data Frame { left: F64, top: F64, right: F64, bottom: F64 }

pub data Dashes { ink: F64, space: F64 }

// `class` is what the SVG calls the line. A dashed tick's dashes are spaced so that a starting or
// end mark has ink at the spine and at its tip, whether or not its foot runs past an edge.
pub table Pen | class: Str | color: Str | width: F64 | dashes: Dashes? {
  tick        | "tick"     | "#000"     | 0.15       | none
  dashed_tick | "tick"     | "#000"     | 0.15       | Dashes { ink: 0.45, space: 0.3 }
  spine       | "spine"    | "#000"     | 0.1        | none
  cut         | "cut"      | "#777"     | 0.1        | none
  pointer     | "pointer"  | "#1545b0"  | 0.15       | none
  fold        | "fold"     | "#777"     | 0.15       | Dashes { ink: 2.0, space: 1.5 }
  join        | "join"     | "#0a7a30"  | 0.2        | none
}

pub table Ink | color: Str {
  black       | "#000"
  red         | "#c0201a"
  gray        | "#777"
  blue        | "#1545b0"
}

pub table Font | size: F64 | weight: Str? {
  title        | 2.7       | "bold"
  numeral      | 2.7       | none
  constant     | 2.4       | none
  prose        | 2.4       | none
  small        | 2.0       | none
}

// These two measures are a little above those of Helvetica and Arial, which the SVG asks for.
pub fn Font.cap_height(self) -> F64 { 0.72 * @size }

pub fn Font.width_of(self, text: Str) -> F64 {
  var ems = 0.0
  for character in text.chars { ems += width_in_ems(character) }
  ems * @size
}

fn width_in_ems(character: Char) -> F64 {
  match character {
    '.' | ' ' | '/' | 'I' | 'i' | 'l' => 0.3
    'm' | 'w' | 'M' | 'W' => 1.0
    '0'..='9' | 'a'..='z' | '^' | '²' | '³' => 0.57
    'A'..='Z' | 'α'..='ω' => 0.8
    else => 1.05
  }
}

// `at` is the middle or the start of the text's baseline, and `turn` is the part of a full turn by
// which the text is rotated clockwise about it.
pub data Words {
  text: Text,
  font: Font,
  ink: Ink,
  at: Point,
  turn: F64 = 0.0,
  is_centered: Bool = true,
}

pub type Shape =
  | line(Pen, Point, Point)
  | circle(Pen, center: Point, radius: F64)
  | words(Words)
  | group(name: Text, List<Shape>)
  // What the shapes draw inside the frame, moved so that their point `origin` is at 0, 0.
  | cropped(Frame, origin: Point, List<Shape>)
  // The shapes as a photocopier would enlarge them from 0, 0, with their lettering and their pens.
  | enlarged(factor: F64, List<Shape>)

// Leaves out shapes that can't have any ink inside the frame.
pub fn Frame.shapes_near(self, shapes: [Shape]) -> List<Shape> {
  var near = List<Shape>()
  for shape in shapes {
    is_near = match shape {
      :line(pen, start, end) => @is_near(start, end, pen.width)
      :circle(pen, center, radius) => @is_near(center, center, radius + pen.width)
      :words(words) =>
        @is_near(words.at, words.at, words.font.width_of(words.text) + words.font.size)
      :cropped(_, _, _) => true
      :enlarged(factor, inner) => {
        near.push(:enlarged(factor, @reduced(factor).shapes_near(inner)))
        continue
      }
      :group(name, inner) => {
        kept = @shapes_near(inner)
        if not kept.is_empty() { near.push(:group(name, kept)) }
        continue
      }
    }

    if is_near { near.push(shape) }
  }

  near
}

fn Frame.reduced(self, factor: F64) -> Frame {
  Frame {
    left: @left / factor,
    top: @top / factor,
    right: @right / factor,
    bottom: @bottom / factor,
  }
}

// Says whether the box with those opposite corners comes within `reach` of the frame.
fn Frame.is_near(self, a: Point, b: Point, reach: F64) -> Bool {
  min(a.x, b.x) - reach <= @right
    and max(a.x, b.x) + reach >= @left
    and min(a.y, b.y) - reach <= @bottom
    and max(a.y, b.y) + reach >= @top
}

// One piece of card. Its shapes are measured from its own top left corner. `omissions` tells
// the user what there was no room for.
pub data Part {
  name: Text,
  width: F64,
  height: F64,
  shapes: List<Shape>,
  omissions: List<Text> = [],
}

// A rectangle to cut out. Its sides run on past the corners, so that a ruler can be laid on them.
pub fn outline(width: F64, height: F64) -> List<Shape> {
  across = [0.0, height].map(
    y => Shape.line(:cut, Point { x: -overrun, y }, Point { x: width + overrun, y })
  )
  down = [0.0, width].map(
    x => Shape.line(:cut, Point { x, y: -overrun }, Point { x, y: height + overrun })
  )
  across + down
}

// Every test of overlapping labels goes by these estimates, so this one goes by the fonts. The
// widths are in thousandths of the size, and a capital's is that of the bold font.
test "no character of a numeral, a scale's name or a known constant is larger than its estimate" {
  widths = [
    ("0123456789e", 556),
    (".I", 278),
    ("k", 500),
    ("ABCDKR", 722),
    ("LT", 611),
    ("S", 667),
    ("π", 690),
    ("√", 549),
  ]

  font = each(Font.all)
  expect font.cap_height() >= 0.718 * font.size
  for (characters, width) in widths {
    for character in characters.chars {
      expect font.width_of("{character}{character}") >= 2.0 * F64(width) / 1000.0 * font.size
    }
  }
}
