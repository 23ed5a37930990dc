// A stretch is a piece of a scale with one tick pattern. This module picks that pattern.
import ./scales { Curve, Value }

// The least distance between two ticks, in the units of an Offset.
pub type Gap = Int where it >= 1

// The subdivisions, finest first: ones, twos and fives of every power of ten that a scale can use.
pub const steps: List<Value> =
  List.filled_by(42, i => Value.units([1, 2, 5][i % 3] * 10.pow(i / 3)))

// The steps that tall ticks and numerals go by. Twos are left out, since a mark at every second or
// fourth place doesn't help anyone to count.
pub fn ones_and_fives() -> List<Value> {
  steps.chunks(3).list().flat_map(three => [three[0], three[2]])
}

// It has a tick at `low`, at `high`, and at every `step` between them.
pub data Stretch { low: Value, high: Value, step: Value }

// Each stretch begins where the one before it ends.
pub spec fn are_joined(chain: [Stretch]) -> Bool {
  every i in 1..chain.size { chain[i - 1].high == chain[i].low }
}

// Both values are on the scale, and the second is at least the gap beyond the first.
pub spec fn are_apart(curve: Curve, gap: Gap, first: Value, second: Value) -> Bool {
  curve.offset(first) is some(near) and curve.offset(second) is some(far) and far - near >= gap
}

// The step divides the stretch evenly, and each of its ticks is clear of the one before.
pub spec fn respects_gap(curve: Curve, gap: Gap, low: Value, high: Value, step: Value) -> Bool {
  0 <= low < high
    and step > 0
    and (high - low) % step == 0
    and every i in 0..(high - low).units / step.units {
      are_apart(curve, gap, low + step * i, low + step * (i + 1))
    }
}

// The stretch goes by ones, twos or fives, and respects the gap, as no finer subdivision would.
pub spec fn is_finest(curve: Curve, gap: Gap, stretch: Stretch) -> Bool {
  steps.has(stretch.step)
    and respects_gap(curve, gap, stretch.low, stretch.high, stretch.step)
    and every step in steps {
      if step < stretch.step {
        not respects_gap(curve, gap, stretch.low, stretch.high, step)
      }
    }
}

// A reader can tell what each tick between its ends stands for: it's a multiple of the step, as the
// tall ticks and small numerals are, or a round number, which may get a numeral of its own.
pub spec fn is_countable(curve: Curve, stretch: Stretch) -> Bool {
  stretch.step > 0 and every i in 1..(stretch.high - stretch.low).units / stretch.step.units {
    (stretch.low + stretch.step * i) % stretch.step == 0
      or curve.round_numbers().has(stretch.low + stretch.step * i)
  }
}

fn fits(curve: Curve, gap: Gap, low: Value, high: Value, step: Value) -> Bool {
  claim result == respects_gap(curve, gap, low, high, step)

  if low < 0 or high <= low or step <= 0 or (high - low) % step != 0 { return false }

  // Most scales crowd toward their high end, so a step that's too fine fails soonest from there.
  for i in reverse 0..(high - low).units / step.units {
    near = curve.offset(low + step * i) else return false
    far = curve.offset(low + step * (i + 1)) else return false
    if far - near < gap { return false }
  }

  true
}

// Subdivides the values from `low` to `high` as finely as the gap allows, if it allows that at all.
pub fn finest(curve: Curve, gap: Gap, low: Value, high: Value) -> Stretch? {
  claim if result is some(stretch) {
    stretch.low == low and stretch.high == high and is_finest(curve, gap, stretch)
  } else {
    every step in steps { not respects_gap(curve, gap, low, high, step) }
  }

  for at, step in steps {
    invariant every finer in steps[..at] { not respects_gap(curve, gap, low, high, finer) }

    if fits(curve, gap, low, high, step) { return Stretch { low, high, step } }
  }

  none
}

// A step can divide a stretch and still miss its own multiples, as twos do from 9 to 45.
pub fn can_be_counted(curve: Curve, stretch: Stretch) -> Bool {
  proved require stretch.step > 0
  claim result == is_countable(curve, stretch)

  for i in 1..stretch.divisions() {
    value = stretch.low + stretch.step * i
    if value % stretch.step != 0 and not curve.round_numbers().has(value) { return false }
  }

  true
}

// The number of spaces between its ticks.
pub fn Stretch.divisions(self) -> Int { (@high - @low).units / @step.units }
