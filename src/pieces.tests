const a4_room = Area { width: 194_000, height: 275_000 }

fn blank(width: F64, height: F64) -> Part { Part { name: "base", width, height, shapes: [] } }

test "a part may fill the room exactly, and is split if it's any larger" {
  expect of_part(blank(194.0, 275.0), a4_room).map(piece => (piece.name, piece.area()))
    == [("base", a4_room)]
  expect of_part(each(blank(194.001, 275.0), blank(194.0, 275.001)), a4_room)
      .map(piece => piece.name)
    == ["base 1/2", "base 2/2"]
}

test "pieces are equal, and numbered in reading order" {
  pieces = of_part(blank(300.0, 300.0), a4_room)
  expect pieces.all(piece => piece.area() == Area { width: 155_000, height: 155_000 })
  expect pieces.map(
    piece => "{piece.name} at {piece.column.start / 1000}, {piece.row.start / 1000}"
  ) == ["base 1/4 at 0, 0", "base 2/4 at 145, 0", "base 3/4 at 0, 145", "base 4/4 at 145, 145"]
}

test "the overlap counts toward the number of pieces" {
  expect of_part(blank(378.0, 10.0), a4_room).size == 2
  expect of_part(blank(378.001, 10.0), a4_room).size == 3
}
