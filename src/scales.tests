fn place_of(scale: Scale, value: Value) -> Offset? { scale.place(try scale.curve.offset(value)) }

test "scales line up at their starting marks" {
  expect place_of(each(:c, :d, :a, :b, :k), 1) == 0
  expect place_of(each(:ci, :di), 10) == 0
  expect place_of(:l, 0) == 0
}

test "scales line up at their end marks" {
  expect place_of(each(:c, :d), 10) == full_length
  expect place_of(each(:ci, :di), 1) == full_length
  expect place_of(each(:a, :b), 100) == full_length
  expect place_of(:k, 1000) == full_length
  expect place_of(:l, 1) == full_length
}

test "2 on D is in line with its square, its cube, its reciprocal and its logarithm" {
  two = 301_029_996
  expect place_of(:d, 2) == two
  expect place_of(:a, 4) == two
  expect place_of(:k, 8) == two
  expect place_of(:ci, 5) == two
  expect place_of(:l, 0.301029996) == two
}

test "a value beyond either end has no place" {
  expect place_of(:c, each(-1, 0, 0.999, 10.001)) is none
  expect place_of(:l, each(-0.001, 1.001)) is none
}
