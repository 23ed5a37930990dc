const half_mm_in_250 = 2_000_000

fn step_of(curve: Curve, gap: Gap, low: Value, high: Value) -> Value? {
  finest(curve, gap, low, high)?.step
}

test "the steps are the ones, twos and fives, in order and with none left out" {
  expect steps.size == 42 and steps[0] == 0.000000001 and steps[41] == 50_000
  expect steps[24..31] == [0.1, 0.2, 0.5, 1, 2, 5, 10]
  for i in 3..steps.size { expect steps[i] == steps[i - 3] * 10 }
}

test "a 250 mm scale gets the steps of a classic ten-inch rule" {
  expect step_of(:number, half_mm_in_250, 1, 2) == 0.01
  expect step_of(:number, half_mm_in_250, 2, 4) == 0.02
  expect step_of(:number, half_mm_in_250, 4, 10) == 0.05
}

test "ticks may be exactly the minimum gap apart, and no closer" {
  expect step_of(:logarithm, half_mm_in_250, 0, 1) == 0.002
  expect step_of(:logarithm, half_mm_in_250 + 1, 0, 1) == 0.005
}

test "a step has to divide its stretch" {
  // Twos would keep this gap, but don't lead from 0 to 0.5.
  expect step_of(:logarithm, 150_000_000, 0, 0.5) == 0.5
}

test "a stretch that's too short, backward or off the scale has no subdivision" {
  expect step_of(:number, 50_000_000, 9, 10) is none
  expect step_of(:number, half_mm_in_250, 2, each(1, 2)) is none
  expect step_of(:number, half_mm_in_250, 9, 11) is none
}
