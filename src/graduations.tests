import ./scales { full_length }
import ./sizes

// From 0.5 mm in 2.5 m to 2 mm in 100 mm.
type UsualGap = Int where 200_000 <= it <= 20_000_000

fn graduated(curve: Curve, gap: Gap) -> Graduation {
  graduate(curve, gap) else panic("the gap is narrow enough")
}

// Each stretch as its low end, its high end and its step.
fn pattern(curve: Curve, gap: Gap) -> List<(Value, Value, Value)> {
  graduated(curve, gap).stretches.map(stretch => (stretch.low, stretch.high, stretch.step))
}

test "a 250 mm C scale breaks at 2 and 4, as a classic ten-inch rule does" {
  expect pattern(:number, 2_000_000) == [(1, 2, 0.01), (2, 4, 0.02), (4, 10, 0.05)]
  expect graduated(:number, 2_000_000).ticks.size == 321
}

test "an evenly spaced scale is one stretch" {
  expect pattern(:logarithm, 2_000_000) == [(0, 1, 0.002)]
}

test "where even the round numbers crowd, some of them go without a tick" {
  values = graduated(:number, 90_000_000).ticks.map(tick => tick.value)
  expect values == [1, 1.5, 2, 3, 4, 6, 8, 10]
}

test "a gap that's longer than the scale leaves it without a graduation" {
  expect graduate(each(Curve.all), full_length + 1) is none
}

test "the ticks are those of the stretches, with each shared end counted once" (
  curve: Curve,
  gap: UsualGap,
) {
  graduation = graduated(curve, gap)
  var expected = Set<Value>()
  for stretch in graduation.stretches {
    var value = stretch.low
    while value <= stretch.high {
      expected.add(value)
      value += stretch.step
    }
  }

  expect graduation.ticks.map(tick => tick.value) == expected.keys()
}

test "the pattern really changes at each break" (curve: Curve, gap: UsualGap) {
  chain = graduated(curve, gap).stretches
  for i in 1..chain.size { expect chain[i - 1].step != chain[i].step }
}

test "the ticks run from the starting mark to the end mark, where those are decimals" (
  gap: UsualGap,
) {
  ticks = graduated(each(:number, :square, :cube, :logarithm), gap).ticks
  expect ticks.first()?.offset == 0 and ticks.last()?.offset == full_length
  expect graduated(each(:sine, :tangent), gap).ticks.last()?.offset == full_length
}

test "a 250 mm sine scale runs out toward its starting mark, and thins out toward 90" {
  expect pattern(:sine, 2_000_000) == [
    (5.8, 10, 0.05),
    (10, 20, 0.1),
    (20, 30, 0.2),
    (30, 60, 0.5),
    (60, 70, 1),
    (70, 80, 2),
    (80, 90, 10),
  ]
}

test "a short sine scale skips 80, which would crowd 90" {
  expect pattern(:sine, 10_000_000).last() == (70, 90, 20)
}

test "T and LL3 don't go by twos along the odd numbers, past their round ones" {
  // These are a gap of 2.5 mm in 100 mm, and of 1 mm in 170 mm.
  angles = graduated(:tangent, 25_000_000).ticks.map(tick => tick.value)
  expect angles.has(each(10, 20, 30, 40)) and not angles.has(11)
  powers = graduated(:high_power, 5_882_353).ticks.map(tick => tick.value)
  expect powers.has(10_000) and not powers.has(11_000)
}

// A bad choice of breaks may win only over a narrow range of gaps. So this tries them in turn, from
// 0.1% of the scale to all of it, each 2% wider than the last.
test "a round number is never passed over for ticks that are less round" {
  curve = each(Curve.all)
  round_numbers = curve.round_numbers()
  var gap: Gap = 1_000_000
  while gap < full_length {
    values =
      graduate(curve, gap).map(graduation => graduation.ticks.map(tick => tick.value)) else []
    for i in 1..values.size {
      if round_numbers.any(round => values[i - 1] < round < values[i]) {
        expect round_numbers.has(values[i - 1]) and round_numbers.has(values[i])
      }
    }

    gap += gap / 50
  }
}

test "no tick crowds a mark, and no end of a scale is left bare" (curve: Curve, gap: UsualGap) {
  ticks = graduated(curve, gap).ticks
  for distance in [ticks[0].offset, full_length - ticks[ticks.size - 1].offset] {
    expect distance == 0 or gap <= distance < 5 * gap
  }
}

test "the finest step is too fine for even the largest rule, so no finer one is missed" {
  gap = sizes.gap_on_circle(0.2, 5000.0) else panic("the circle is wider than the gap")
  expect graduated(each(Curve.all), gap).stretches.all(stretch => stretch.step > stretches.steps[0])
}
