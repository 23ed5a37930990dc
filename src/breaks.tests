// Compares the choice of breaks with a slow model, which shares only the places of values and the
// round numbers with it.
import ./graduations

// Their product is from 1 mm in 250 mm to a third of the scale, where most scales are refused.
type WideGap = Int where 4_000_000 <= it <= 40_000_000
type Coarseness = Int where 1 <= it <= 8

// The most divisions that any ones, twos or fives make of the values from `low` to `high`. It's
// none if those divisions fall on values that a reader couldn't name.
fn most_divisions(curve: Curve, gap: Gap, low: Value, high: Value) -> Int? {
  span = (high - low).units
  for power in 0..14 {
    for digit in [1, 2, 5] {
      step = digit * 10.pow(power)
      if span % step != 0 or span / step > full_length / gap { continue }
      values = List.filled_by(span / step + 1, i => low + Value.units(step * i))
      offsets = values.map(value => curve.offset(value) else panic("it's between two on the scale"))
      if any i in 1..offsets.size { offsets[i] - offsets[i - 1] < gap } { continue }
      are_all_round = values[1..values.size - 1].all(value => curve.round_numbers().has(value))
      return if low.units % step == 0 or are_all_round { span / step } else { none }
    }
  }

  none
}

// The most divisions that reach an end, given those up to each earlier one, and from there on.
fn one_further(reach: [Int?], onward: [Int?]) -> Int? {
  var totals = List<Int>()
  for from, divisions in onward {
    if reach[from] is some(so_far) and divisions is some(more) { totals.push(so_far + more) }
  }

  totals.max()
}

// The divisions and the number of stretches of the best chain from the first end to the last. For
// each number of stretches in turn, this works out the most divisions that reach each end.
fn best_chain(curve: Curve, gap: Gap, ends: [Value]) -> (Int, Int)? {
  between = List.filled_by(ends.size, to => {
    ends[..to].map(low => most_divisions(curve, gap, low, ends[to]))
  })

  var reach: List<Int?> = List.filled_by(ends.size, to => if to == 0 { 0 } else { none })
  var chains = List<(Int, Int)>()
  for count in 1..ends.size {
    reach = between.map(row => one_further(reach, row))
    if reach[ends.size - 1] is some(divisions) { chains.push((divisions, count)) }
  }

  chains.min_by(((divisions, count)) => (-divisions, count))
}

test "the most ticks wins, and then the fewest stretches, and only no chain at all is refused" (
  curve: Curve,
  wide_gap: WideGap,
  coarseness: Coarseness,
) {
  gap = wide_gap * coarseness
  found: (Int, Int)? = graduations.graduate(curve, gap)
    .map(graduation => (graduation.ticks.size - 1, graduation.stretches.size))
  expect found == best_chain(curve, gap, candidates_of(curve, gap))
}

// From 0.2 mm in 10 m to the widest that every scale takes.
type AcceptedGap = Int where 20_000 <= it <= 26_000_000

test "every scale can be broken into stretches if the gap is at most 2.6% of it" (
  curve: Curve,
  gap: AcceptedGap,
) {
  expect choose(curve, gap) is not none
}

test "a stretch may end at each round number that's clear of the marks, and at a last tick" {
  expect candidates_of(:number, 2_000_000) == [1, 2, 3, 4, 5, 6, 7, 8, 9, 10]
  expect candidates_of(:number, 50_000_000) == [1, 2, 3, 4, 5, 6, 7, 8, 10]
  expect candidates_of(:tangent, 2_000_000) == [5.75, 6, 7, 8, 9, 10, 20, 30, 40, 45]
  expect candidates_of(:small_angle, 2_000_000) == [0.58, 0.6, 0.7, 0.8, 0.9, 1, 2, 3, 4, 5, 5.7]
}
