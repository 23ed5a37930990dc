fn place_of(scale: Scale, value: Value) -> Offset? { scale.place(try scale.curve.offset(value)) }

test "scales line up at their starting marks" {
  expect place_of(each(:c, :d, :a, :b, :k), 1) == 0
  expect place_of(each(:ci, :di), 10) == 0
  expect place_of(:l, 0) == 0
}

test "scales line up at their end marks" {
  expect place_of(each(:c, :d), 10) == full_length
  expect place_of(each(:ci, :di), 1) == full_length
  expect place_of(each(:a, :b), 100) == full_length
  expect place_of(:k, 1000) == full_length
  expect place_of(:l, 1) == full_length
}

test "2 on D is in line with its square, its cube, its reciprocal and its logarithm" {
  two = 301_029_996
  expect place_of(:d, 2) == two
  expect place_of(:a, 4) == two
  expect place_of(:k, 8) == two
  expect place_of(:ci, 5) == two
  expect place_of(:l, 0.301029996) == two
}

test "a value beyond either end has no place" {
  expect place_of(:c, each(-1, 0, 0.999, 10.001)) is none
  expect place_of(:l, each(-0.001, 1.001)) is none
}

// The places are in billionths, and so are the values.
fn is_near(place: Offset?, expected: Int) -> Bool {
  place is some(at) and (at - expected).abs() < 50
}

test "scales that don't start on a decimal still start in line with 1 on D" {
  expect is_near(place_of(:s, 5.739170478), 0)
  expect is_near(place_of(:t, 5.710593138), 0)
  expect is_near(place_of(:st, 0.572957796), 0)
  expect is_near(place_of(:ll1, 1.010050168), 0)
  expect is_near(place_of(:ll2, 1.105170919), 0)
  expect is_near(place_of(:ll3, 2.718281829), 0)
}

test "angles and powers are in line with their values on D" {
  five = 698_970_004
  expect place_of(:s, 30) == five
  expect is_near(place_of(:t, 26.565051177), five)
  expect is_near(place_of(:st, 2.864788976), five)
  expect is_near(place_of(:ll1, 1.051271096), five)
  expect is_near(place_of(:ll2, 1.648721271), five)
  expect is_near(place_of(:ll3, 148.413159103), five)
  expect place_of(:s, 90) == full_length and place_of(:t, 45) == full_length
}

test "an angle outside the first quadrant has no place" {
  expect place_of(:s, each(-330, 90.5, 150)) is none
  expect place_of(:t, each(-150, 46, 90, 210)) is none
}

// On a scale of powers, the digits that count are those after the 1.
fn is_round(curve: Curve, value: Value) -> Bool {
  digits = "{value.units}".trim_chars("0").size
  match curve {
    :low_power => digits <= 3 or (digits == 4 and value < 1.02)
    :middle_power => digits <= 2 or (digits == 3 and value < 1.2)
    :logarithm => value % 0.1 == 0
    else => digits == 1 or (curve is :tangent and value == 45)
  }
}

test "a curve's round numbers are all those that lie on it, in rising order" {
  curve = each(Curve.all)
  var expected = Set<Value>()
  for power in 6..=11 {
    for digits in 0..2000 {
      value = Value.units(digits * 10.pow(power))
      if curve.offset(value) is not none and is_round(curve, value) { expected.add(value) }
    }
  }

  expect curve.round_numbers() == expected.keys().sorted()
}
