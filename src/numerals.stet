// Chooses the ticks that get a numeral, and how each numeral is shortened.
import ./drawings { Font, Ink }
import ./graduations { Tick }
import ./labels { Labels }
import ./scales { Curve, Offset, Scale, Value, full_length }
import ./stretches
import ./tracks { Track }

// Small numerals that are closer than this, in millimeters, look like clutter even if they fit.
const least_spacing = 5.0

// A tick in a row of small numerals needs this much more room than its numeral is wide.
const least_clear_space = 2.0

// The order in which numbers with as many digits get their turn, by their last one. 5 is the
// roundest. Then come 2, 3 and 4, where most scales are roomiest, and then 6 and 8, so that the
// crowded end can still be read by twos. 1, 7 and 9 only fill in between their neighbors.
const last_digit_order = "523468179"

// An inverted scale is numbered in red, as a warning that it runs backward.
pub fn ink_of(scale: Scale) -> Ink {
  if scale.is_inverted { :red } else { :black }
}

// A starting or end mark.
pub data Mark { place: Offset, numeral: Text? }

// The scale's marks, from its low end. A ring has one for both ends, with the numeral of either.
pub fn marks_of(scale: Scale, ticks: [Tick], track: Track) -> List<Mark> {
  (low, high) = (end_text(scale.curve, ticks, 0), end_text(scale.curve, ticks, full_length))
  if track.spine is :ring(_, _) { return [Mark { place: 0, numeral: low else high }] }
  [
    Mark { place: scale.place(0), numeral: low },
    Mark { place: scale.place(full_length), numeral: high },
  ]
}

// Numbers the marks, and says whether there was room.
pub fn add_marks(scale: Scale, marks: [Mark], edit labels: Labels) -> Bool {
  for mark in marks {
    if not labels.add_at_mark(mark.numeral, ink_of(scale), mark.place) { return false }
  }

  true
}

fn end_text(curve: Curve, ticks: [Tick], offset: Int) -> Text? {
  if (curve, offset) == (:middle_power, full_length) or (curve, offset) == (:high_power, 0) {
    return "e"
  }

  large_text(curve, (try ticks.first_where(tick => tick.offset == offset)).value)
}

// Numbers as many of the round numbers as there's room for. Returns the indexes of their ticks, in
// order, together with those of any ticks on the marks.
pub fn add_large(scale: Scale, ticks: [Tick], edit labels: Labels) -> List<Int> {
  var numbered = List<Int>()
  for value in scale.curve.round_numbers().sorted_by(value => rank(value)) {
    index = ticks.find_where(tick => tick.value == value) else continue
    if read_after(scale.curve, value) is some(power)
        and not numbered.any(other => ticks[other].value == power) {
      continue
    }

    offset = ticks[index].offset
    distance = labels.distance(scale.place(offset))
    is_on_mark = offset == 0 or offset == full_length
    if is_on_mark or labels.add(large_text(scale.curve, value), :numeral, ink_of(scale), distance) {
      numbered.push(index)
    }
  }

  numbered.sorted()
}

// The order in which round numbers get their turn: fewer digits first, and then by the last one.
fn rank(value: Value) -> (Int, Int) {
  digits = "{value.units}".trim_chars("0")
  if digits == "" or digits == "1" { return (0, 0) }
  (digits.size, last_digit_order.find(digits[digits.size - 1]) else panic("the last digit isn't 0"))
}

// What's written at the tick with that index, or would be.
data Numeral { index: Int, text: Text }

// Numbers ticks between the large numerals, whose indexes are given. Returns the new indexes.
pub fn add_small(scale: Scale, ticks: [Tick], large: [Int], edit labels: Labels) -> List<Int> {
  var numbered = List<Int>()
  bounds = [[0], copy large, [ticks.size - 1]].join([])
  for at in 1..bounds.size {
    for numeral in small_row(scale.curve, ticks, large, bounds[at - 1], bounds[at], labels) {
      if large.has(numeral.index) { continue }
      distance = labels.distance(scale.place(ticks[numeral.index].offset))
      if labels.add(numeral.text, :small, ink_of(scale), distance) { numbered.push(numeral.index) }
    }
  }

  numbered
}

// The finest row of ones or fives, from one index to another, that has a tick at each of its values
// and room for the numeral at each tick. It includes any large numerals that are in step with it.
fn small_row(
  curve: Curve,
  ticks: [Tick],
  large: [Int],
  first: Int,
  last: Int,
  labels: Labels,
) -> List<Numeral> {
  (low, high) = (ticks[first].value, ticks[last].value)
  for step in stretches.ones_and_fives() {
    indexes = spaced_multiples(step, ticks, first, last, labels) else continue
    if indexes.size < 2 { return [] }
    row = indexes.map(index => {
      value = ticks[index].value
      text = if large.has(index) {
        large_text(curve, value)
      } else {
        small_text(curve, value, low, high)
      }

      Numeral { index, text }
    })

    if is_roomy(row, ticks, labels) { return row }
  }

  []
}

// The indexes of the ticks that are multiples of the step. Returns none if a multiple between two
// of them has no tick, or if two are too close for any numerals.
fn spaced_multiples(
  step: Value,
  ticks: [Tick],
  first: Int,
  last: Int,
  labels: Labels,
) -> List<Int>? {
  var indexes = List<Int>()
  for index in first..=last {
    tick = ticks[index]
    if tick.value % step != 0 { continue }
    if indexes.last() is some(previous) {
      before = ticks[previous]
      if tick.value - before.value != step { return none }
      if labels.distance(tick.offset - before.offset) < least_spacing { return none }
    }

    indexes.push(index)
  }

  indexes
}

// Even a large numeral that ends a row is measured at the small size.
fn is_roomy(row: [Numeral], ticks: [Tick], labels: Labels) -> Bool {
  every at in 1..row.size {
    room = labels.distance(ticks[row[at].index].offset - ticks[row[at - 1].index].offset)
    room >= Font.small.width_of(row[at].text) + least_clear_space
  }
}

// K has room for little more than a digit, so of its large numerals only powers of ten are in full.
fn large_text(curve: Curve, value: Value) -> Text {
  if curve is not :cube { return short_text(curve, value) }
  power = power_of_ten(value)
  if value == Value(power) { "{power}" } else { short_text(curve, value.div(power, :down)) }
}

// The numeral that has to be there for a large one to be read rightly, if any. On K, the 2 for 20
// would be taken for 2 without the 10 before it.
fn read_after(curve: Curve, value: Value) -> Value? {
  if curve is not :cube { return none }
  power = Value(power_of_ten(value))
  if value == power { none } else { power }
}

// Between one whole number and the next, a numeral gives only the decimals. A scale's last tick may
// be that next number itself, if it had no room for a large numeral.
fn small_text(curve: Curve, value: Value, low: Value, high: Value) -> Text {
  is_between_wholes = low % 1 == 0 and high - low == 1 and low < value < high
  if not is_between_wholes { return short_text(curve, value) }
  scales.text_of(value - low).trim_prefix("0")
}

// The greatest power of ten that isn't above a value of 1 or more.
fn power_of_ten(value: Value) -> Int { 10.pow("{value.to_int(:down)}".size - 1) }

// Writes thousands as k. Only L leaves out the 0 before a point, since on a scale that goes past 1
// a bare .6 is short for 1.6.
fn short_text(curve: Curve, value: Value) -> Text {
  if value >= 1000 { return "{scales.text_of(value.div(1000, :down))}k" }
  text = scales.text_of(value)
  if curve is :logarithm and value > 0 { text.trim_prefix("0") } else { text }
}
