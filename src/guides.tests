import ./inspection { corners, lines_of, words_of }

type Width = Int where 1 <= it <= 400

test "the bar is as long as the text above it says, from one end stroke to the other" (
  width: Width,
) {
  guide = assembly("Cut along the gray lines.", [:d], [:c], F64(width))
  text = words_of(guide.shapes)
  expect text.map(words => words.text).join(" ").ends_with("so that this bar is 50 mm long:")

  [(left, right), first, last] = lines_of(guide.shapes, :spine) else panic("a bar is three lines")
  expect left.x == 0.0 and right.x == 50.0 and left.y == right.y and guide.width >= 50.0
  for ((top, bottom), x) in [(first, 0.0), (last, 50.0)] {
    expect top.x == x and bottom.x == x and top.y < left.y < bottom.y <= guide.height
  }

  for i, words in text {
    expect corners(words).all(point => point.x <= guide.width and 0.0 <= point.y < first.0.y)
    if i > 0 {
      expect corners(words).all(point => point.y > text[i - 1].at.y)
    }
  }
}
