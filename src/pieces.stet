// Splits a part that's larger than a page's room into pieces that overlap.
import ./drawings { Frame, Part, Point, Shape, Words, overrun }
import ./papers { Area, millimeters }

const overlap = 10_000

// How far outside a piece its join marks and its label are, in millimeters. They have to clear the
// feet of ticks, which stick out 0.8 mm. A neighbor is 6 mm away, and ink has to stop 3 mm out.
const mark_start = 1.0
const mark_end = 2.6
const label_baseline = 2.7

// A row or a column of the grid, in micrometers from the part's top or left.
data Strip { start: Size, end: Size } where start <= end

// The fewest equal strips that cover a length, and each fit the room.
fn strips(length: Size, room: Size) -> List<Strip> {
  require room > overlap

  // Nothing is lost, and neighbors share 10 mm.
  claim result.size >= 1 and result[0].start == 0 and result[result.size - 1].end == length
  claim every i in 1..result.size { result[i - 1].end == result[i].start + 10_000 }

  // Each fits, and is within a micrometer of an equal share.
  claim every strip in result { strip.end - strip.start <= room }
  claim every strip in result {
    -result.size
      < (strip.end - strip.start) * result.size - (length + 10_000 * (result.size - 1))
      < result.size
  }

  // With one fewer, even strips that filled the room would fall short.
  claim if result.size > 1 {
    (result.size - 1) * room - (result.size - 2) * 10_000 < length
  }

  if length <= room { return [Strip { start: 0, end: length }] }
  reach = length - overlap
  count = reach.ceil_div(room - overlap)
  List.filled_by(count, i => Strip {
    start: i * reach / count,
    end: (i + 1) * reach / count + overlap,
  })
}

// A part that fits is its own only piece, and keeps its name.
pub type Piece { name: Text, column: Strip, row: Strip }

// In reading order.
pub fn of_part(part: Part, room: Area) -> List<Piece> {
  whole = papers.area_of(part)
  (columns, rows) = (strips(whole.width, room.width), strips(whole.height, room.height))
  count = columns.size * rows.size
  var pieces = List<Piece>()
  for row in rows {
    for column in columns {
      name = if count == 1 { part.name } else { "{part.name} {pieces.size + 1}/{count}" }
      pieces.push(Piece { name, column, row })
    }
  }

  pieces
}

pub fn Piece.area(self) -> Area {
  Area { width: @column.end - @column.start, height: @row.end - @row.start }
}

// This piece of the part, with its join marks and its label.
pub fn Piece.cut_from(self, part: Part) -> Part {
  (whole, area) = (papers.area_of(part), @area())
  if area == whole { return part }

  (width, height) = (millimeters(area.width), millimeters(area.height))
  (left, right) = @column.shown(whole.width)
  (top, bottom) = @row.shown(whole.height)
  frame = Frame { left, top, right, bottom }
  origin = Point { x: millimeters(@column.start), y: millimeters(@row.start) }
  var shapes: List<Shape> = [:cropped(frame, origin, frame.shapes_near(part.shapes))]
  for x in @column.joins(whole.width) {
    for (near, far) in mark_ends(height) {
      shapes.push(:line(:join, Point { x, y: near }, Point { x, y: far }))
    }
  }

  for y in @row.joins(whole.height) {
    for (near, far) in mark_ends(width) {
      shapes.push(:line(:join, Point { x: near, y }, Point { x: far, y }))
    }
  }

  // Cutting guides and join marks are near the corners, so the middle is free.
  at = Point { x: width / 2.0, y: height + label_baseline }
  shapes.push(:words(Words { text: @name, font: :small, ink: :gray, at }))
  Part { name: @name, width, height, shapes }
}

// From where to where the strip shows its part. The outer strips take in the cutting guides.
fn Strip.shown(self, length: Size) -> (F64, F64) {
  (
    if @start == 0 { -overrun } else { millimeters(@start) },
    millimeters(@end) + if @end == length { overrun } else { 0.0 },
  )
}

// The middle of each overlap with a neighbor, in millimeters from the strip's own start.
fn Strip.joins(self, length: Size) -> List<F64> {
  var joins = List<F64>()
  if @start > 0 { joins.push(millimeters(overlap / 2)) }
  if @end < length { joins.push(millimeters(@end - @start - overlap / 2)) }
  joins
}

// The ends of the two marks for a join that crosses a piece of that size.
fn mark_ends(size: F64) -> [(F64, F64); 2] {
  [(-mark_start, -mark_end), (size + mark_start, size + mark_end)]
}
