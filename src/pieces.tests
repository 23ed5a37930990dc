import ./circular
import ./constants { Known }
import ./engraving { Style }
import ./inspection { corners, is_close, lines_of, points_of, words_of }
import ./rules { Rule }
import ./straight
import ./sizes

const a4_room = Area { width: 194_000, height: 275_000 }

fn blank(width: F64, height: F64) -> Part { Part { name: "base", width, height, shapes: [] } }

test "a part may fill the room exactly, and is split if it's any larger" {
  expect of_part(blank(194.0, 275.0), a4_room).map(piece => (piece.name, piece.area()))
    == [("base", a4_room)]
  expect of_part(each(blank(194.001, 275.0), blank(194.0, 275.001)), a4_room)
      .map(piece => piece.name)
    == ["base 1/2", "base 2/2"]
}

test "pieces are equal, and numbered in reading order" {
  pieces = of_part(blank(300.0, 300.0), a4_room)
  expect pieces.all(piece => piece.area() == Area { width: 155_000, height: 155_000 })
  expect pieces.map(
    piece => "{piece.name} at {piece.column.start / 1000}, {piece.row.start / 1000}"
  ) == ["base 1/4 at 0, 0", "base 2/4 at 145, 0", "base 3/4 at 0, 145", "base 4/4 at 145, 145"]
}

test "the overlap counts toward the number of pieces" {
  expect of_part(blank(378.0, 10.0), a4_room).size == 2
  expect of_part(blank(378.001, 10.0), a4_room).size == 3
}

test "a part that fits is drawn as it is" {
  part = Part { ..blank(194.0, 275.0), shapes: drawings.outline(194.0, 275.0) }
  expect of_part(part, a4_room).map(piece => piece.cut_from(part)) == [part]
}

type RuleSize = sizes.Mm where 80 <= it <= 400
type RoomSide = Int where 78_000 <= it <= 200_000
data Sample { is_round: Bool, size: RuleSize, width: RoomSide, height: RoomSide }

// Each part that's split, with its pieces.
fn Sample.split_parts(self) -> List<(Part, List<Part>)> {
  style = Style { min_gap: 3, constants: [Known.pi.constant()] }
  rule: Rule = if @is_round {
    :circular(circular.Rule { diameter: @size, style, base: [:d], dial: [:c] })
  } else {
    :straight(straight.Rule {
      length: @size,
      style,
      top: [:l, :l],
      slide: [:l, :l, :l, :c],
      bottom: [:d],
    })
  }

  room = Area { width: @width, height: @height }
  rule.kit([])
    .for_sheet()
    .map(part => (copy part, of_part(part, room).map(piece => piece.cut_from(part))))
    .filter(((_, pieces)) => pieces.size > 1)
}

// Where the cuts through a piece's join marks are: from its left, and from its top.
fn cuts_of(piece: Part) -> (List<F64>, List<F64>) {
  var xs = List<F64>(), ys = List<F64>()
  marks = lines_of(piece.shapes, :join)
  for pair in marks.chunks(2) {
    [(a, b), (c, d)] = pair else panic("a join has a mark at each end")
    if a.x == b.x {
      expect c.x == a.x
        and d.x == a.x
        and max(a.y, b.y) < -0.8
        and min(c.y, d.y) > piece.height + 0.8
      xs.push(a.x)
    } else {
      expect [b, c, d].all(end => end.y == a.y)
        and max(a.x, b.x) < -0.8
        and min(c.x, d.x) > piece.width + 0.8
      ys.push(a.y)
    }
  }

  (xs, ys)
}

fn ungrouped(shapes: [Shape]) -> List<Shape> {
  shapes.flat_map(shape => if shape is :group(_, inner) { ungrouped(inner) } else { [shape] })
}

fn Frame.has(self, point: Point) -> Bool {
  @left - 1e-9 <= point.x <= @right + 1e-9 and @top - 1e-9 <= point.y <= @bottom + 1e-9
}

test "joined at their marks, the pieces show all of the part, each thing at its place" (
  sample: Sample,
) {
  for (part, pieces) in sample.split_parts() {
    var x = 0.0, y = 0.0, frames = List<Frame>()
    for piece in pieces {
      :cropped(frame, origin, shapes) = piece.shapes[0] else panic("the part is drawn first")
      (xs, ys) = cuts_of(piece)

      // x and y are where the cuts of the pieces to the left and above have landed.
      expect is_close(origin.x, if x == 0.0 { 0.0 } else { x - xs[0] })
      expect is_close(origin.y, if y == 0.0 { 0.0 } else { y - ys[0] })
      if xs.any(cut => is_close(cut, piece.width - 5.0)) {
        x = origin.x + xs[xs.size - 1]
      } else {
        x = 0.0
        if ys.last() is some(cut) { y = origin.y + cut }
      }

      expect ungrouped(shapes).filter(shape => points_of([shape]).any(point => frame.has(point)))
        == ungrouped(part.shapes).filter(shape => points_of([shape]).any(point => frame.has(point)))
      expect frame.has(origin)
        and frame.has(Point { x: origin.x + piece.width, y: origin.y + piece.height })
      frames.push(frame)
    }

    expect points_of(part.shapes).all(point => frames.any(frame => frame.has(point)))
  }
}

test "a piece's label is clear of its other ink, and none is 3 mm outside it" (sample: Sample) {
  for (_, pieces) in sample.split_parts() {
    for piece in pieces {
      for point in points_of(piece.shapes) {
        expect -3.0 < point.x < piece.width + 3.0 and -3.0 < point.y < piece.height + 3.0
      }

      [label] = words_of(piece.shapes) else panic("a piece has one label")
      [bottom_left, _, top_right, _] = corners(label) else panic("text has four corners")
      expect label.text == piece.name and top_right.y > piece.height + 1.0
      expect (cuts_of(piece).0 + [0.0, piece.width]).all(
        x => x < bottom_left.x - 1.0 or x > top_right.x + 1.0
      )
    }
  }
}

test "a line or a circle that only passes through a piece is drawn on it" {
  shapes: List<Shape> = [
    :line(:fold, Point { x: 0.0, y: 5.0 }, Point { x: 500.0, y: 5.0 }),
    :circle(:cut, Point { x: 100.0, y: 100.0 }, 100.0),
  ]

  part = Part { ..blank(500.0, 200.0), shapes }
  expect of_part(part, a4_room)[1].cut_from(part).shapes[0] is :cropped(_, _, shown)
    and shown == shapes
}

test "a piece has the enlarged shapes whose ink reaches it, even from well outside" {
  tick = Shape.line(:tick, Point { x: 14.45, y: 0.0 }, Point { x: 14.45, y: 3.0 })
  numeral = Words { text: "10", font: :numeral, ink: :black, at: Point { x: 13.5, y: 6.0 } }
  far = Shape.words(Words { ..numeral, at: Point { x: 2.0, y: 6.0 } })

  // The second piece starts at 145 mm.
  part = Part { ..blank(300.0, 100.0), shapes: [:enlarged(10.0, [far, tick, :words(numeral)])] }
  expect of_part(part, a4_room)[1].cut_from(part).shapes[0] is :cropped(_, _, shown)
    and shown == [:enlarged(10.0, [tick, :words(numeral)])]
}
