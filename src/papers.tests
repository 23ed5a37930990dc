test "a paper is a name, or two sizes in either order" {
  for (texts, paper) in [
    ("a4 A4 210x297 297x210", Paper { short: 210, long: 297 }),
    ("a3", Paper { short: 297, long: 420 }),
    ("letter 279.4x215.9", Paper { short: 215.9, long: 279.4 }),
    ("legal", Paper { short: 215.9, long: 355.6 }),
    ("2000x100", Paper { short: 100, long: 2000 }),
  ] {
    for text in texts.words() { expect Paper.read(text) == paper }
  }
}

test "anything else isn't a paper" {
  expect Paper.read(each("", "a5", "210", "210x", "x297", "210x297x100", "-210x297")) is none
  expect Paper.read(each("99.999x297", "210x2000.001", "210.0001x297")) is none
}

test "the room is the page less 8 mm at the top and sides, and 14 mm at the foot" {
  a4 = Paper { short: 210, long: 297 }
  expect a4.room(:portrait) == Area { width: 194_000, height: 275_000 }
  expect a4.room(:landscape) == Area { width: 281_000, height: 188_000 }
}

test "half a micrometer takes room, but a float's error doesn't" {
  part = Part { name: "part", width: 0.1 + 0.2, height: 275.0005, shapes: [] }
  expect area_of(part) == Area { width: 300, height: 275_001 }
}
