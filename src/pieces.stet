// Splits a part that's larger than a page's room into pieces that overlap.
import ./drawings { Part }
import ./papers { Area }

const overlap = 10_000

// A row or a column of the grid, in micrometers from the part's top or left.
data Strip { start: Size, end: Size } where start <= end

// The fewest equal strips that cover a length, and each fit the room.
fn strips(length: Size, room: Size) -> List<Strip> {
  require room > overlap

  // Nothing is lost, and neighbors share 10 mm.
  claim result.size >= 1 and result[0].start == 0 and result[result.size - 1].end == length
  claim every i in 1..result.size { result[i - 1].end == result[i].start + 10_000 }

  // Each fits, and is within a micrometer of an equal share.
  claim every strip in result { strip.end - strip.start <= room }
  claim every strip in result {
    -result.size
      < (strip.end - strip.start) * result.size - (length + 10_000 * (result.size - 1))
      < result.size
  }

  // With one fewer, even strips that filled the room would fall short.
  claim if result.size > 1 {
    (result.size - 1) * room - (result.size - 2) * 10_000 < length
  }

  if length <= room { return [Strip { start: 0, end: length }] }
  reach = length - overlap
  count = reach.ceil_div(room - overlap)
  List.filled_by(count, i => Strip {
    start: i * reach / count,
    end: (i + 1) * reach / count + overlap,
  })
}

// A part that fits is its own only piece, and keeps its name.
pub type Piece { name: Text, column: Strip, row: Strip }

// In reading order.
pub fn of_part(part: Part, room: Area) -> List<Piece> {
  whole = papers.area_of(part)
  (columns, rows) = (strips(whole.width, room.width), strips(whole.height, room.height))
  count = columns.size * rows.size
  var pieces = List<Piece>()
  for row in rows {
    for column in columns {
      name = if count == 1 { part.name } else { "{part.name} {pieces.size + 1}/{count}" }
      pieces.push(Piece { name, column, row })
    }
  }

  pieces
}

pub fn Piece.area(self) -> Area {
  Area { width: @column.end - @column.start, height: @row.end - @row.start }
}
