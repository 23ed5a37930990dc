// Enlarges a part as a photocopier would, except for the lines that stick out of its card.
import ./drawings { Frame, Part, Pen, Point, Shape, overrun }
import ./tracks { foot_length }

pub type Enlargement = Int where 1 <= it <= 10, "has to be from 1 to 10"

// Says whether two drawings have the same things in the same order, apart from where lines end.
spec fn is_copy(plain: [Shape], copied: [Shape]) -> Bool {
  copied.size == plain.size and every i in 0..plain.size {
    match plain[i] {
      :line(pen, _, _) => copied[i] is :line(new_pen, _, _) and new_pen == pen
      :group(name, inner) =>
        copied[i] is :group(new_name, new_inner) and new_name == name and is_copy(inner, new_inner)
      else => identical(copied[i], plain[i])
    }
  }
}

pub fn of_part(part: Part, times: Enlargement) -> Part {
  claim if times == 1 { identical(result, part) }

  // No tick or numeral is added or lost, and one factor enlarges them all.
  claim if times > 1 {
    result.shapes is [:enlarged(by_factor, shapes)]
      and identical(by_factor, F64(times))
      and is_copy(part.shapes, shapes)
  }

  if times == 1 { return part }
  factor = F64(times)
  Part {
    ..part,
    width: factor * part.width,
    height: factor * part.height,
    shapes: [:enlarged(factor, trimmed(part.shapes, part, factor))],
  }
}

// Shortens lines so that, once enlarged, they stick out no further than a plain part's. The room
// around a part doesn't grow, so they would reach a neighbor, a piece's label or the paper's edge.
fn trimmed(shapes: [Shape], part: Part, factor: F64) -> List<Shape> {
  claim is_copy(shapes, result)

  shapes.map(shape => match shape {
    :line(pen, start, end) => {
      reach = (if pen is :cut { overrun } else { foot_length }) / factor
      bounds = Frame {
        left: -reach,
        top: -reach,
        right: part.width + reach,
        bottom: part.height + reach,
      }

      :line(pen, pulled_in(start, end, bounds, pen), pulled_in(end, start, bounds, pen))
    }
    :group(name, inner) => :group(name, trimmed(inner, part, factor))
    else => shape
  })
}

// Moves one end of a line along it, until it's within the bounds.
fn pulled_in(end: Point, other_end: Point, bounds: Frame, pen: Pen) -> Point {
  (dx, dy) = (other_end.x - end.x, other_end.y - end.y)
  var share = max(
    share_outside(end.x, dx, bounds.left, bounds.right),
    share_outside(end.y, dy, bounds.top, bounds.bottom),
  )

  // A dashed line loses whole dashes, so that those on the card stay where they were.
  if pen.dashes is some(dashes) {
    period = (dashes.ink + dashes.space) / dx.hypot(dy)
    share = (share / period).ceil() * period
  }

  Point { x: end.x + share * dx, y: end.y + share * dy }
}

// How much of a move along one axis it takes to come between `low` and `high`.
fn share_outside(from: F64, move: F64, low: F64, high: F64) -> F64 {
  if from < low { (low - from) / move } else if from > high { (high - from) / move } else { 0.0 }
}
