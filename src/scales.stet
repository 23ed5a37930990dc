// The scales that a rule can carry, and where a value belongs on each.

// A number on a scale. It's exact, so adding up steps never drifts.
pub type Value = Decimal(9)

// All of its digits, and no zeros after them.
pub fn text_of(value: Value) -> Text { value.text().without_trailing_zeros() }

// Distances along a scale are counted in billionths of its length, whatever its size and shape.
pub const full_length = 1_000_000_000
pub type Offset = Int where 0 <= it <= full_length

// The way that values are spread along a scale.
pub type Curve =
  | number
  | square
  | cube
  | logarithm
  | sine
  | tangent
  | small_angle
  | low_power
  | middle_power
  | high_power

// An inverted scale is the mirror image of its curve, so its values rise from right to left.
pub table Scale | curve: Curve  | is_inverted: Bool | formula: Str | purpose: Str {
  c             | :number       | false             | "x"          | "multiplies and divides, with D"
  d             | :number       | false             | "x"          | "the scale that the others are read against"
  ci            | :number       | true              | "1/x"        | "reciprocals of C"
  di            | :number       | true              | "1/x"        | "reciprocals of D"
  a             | :square       | false             | "x²"         | "squares of D"
  b             | :square       | false             | "x²"         | "squares of C"
  k             | :cube         | false             | "x³"         | "cubes"
  l             | :logarithm    | false             | "log x"      | "logarithms to base 10"
  s             | :sine         | false             | "sin"        | "angles whose sines are 0.1 to 1"
  t             | :tangent      | false             | "tan"        | "angles whose tangents are 0.1 to 1"
  st            | :small_angle  | false             | "rad"        | "angles of 0.01 to 0.1 radians, for small sines and tangents"
  ll1           | :low_power    | false             | "e^.01x"     | "powers, from 1.01 to 1.105"
  ll2           | :middle_power | false             | "e^.1x"      | "powers, from 1.105 to e"
  ll3           | :high_power   | false             | "e^x"        | "powers, from e to 22026"
}

// What a rule calls the scale, such as CI.
pub fn Scale.title(self) -> Text { @name.upper_ascii() }

Scale is Shown {
  fn text(self) -> Text { @title() }
}

pub Scale is FromText {
  misfit = "has to be a scale that `sliderule scales` lists"
  fn read(text: Str) -> Scale? { Scale.from_name(text.lower_ascii()) }
}

// The scales of one part, as they're written on the command line: K,A or none.
pub data ScaleList { scales: List<Scale> }

pub ScaleList is Shown {
  fn text(self) -> Text {
    if @scales.is_empty() { "none" } else { @scales.map(scale => scale.title()).join(",") }
  }
}

pub ScaleList is FromText {
  misfit = "has to be scales that `sliderule scales` lists, with commas between them, or none"
  fn read(text: Str) -> ScaleList? {
    var scales = List<Scale>()
    if text != "none" {
      for name in text.split(',') { scales.push(try Scale.read(name.trim())) }
    }

    ScaleList { scales }
  }
}

// How far along the curve a number is. It's between 0 and 1 if the number is on the scale.
fn Curve.fraction(self, number: F64) -> F64 {
  match self {
    :number => number.log10()
    :square => number.log10() / 2.0
    :cube => number.log10() / 3.0
    :logarithm => number
    :sine => number.to_radians().sin().log10() + 1.0
    :tangent => number.to_radians().tan().log10() + 1.0
    :small_angle => number.to_radians().log10() + 2.0
    :low_power => number.ln().log10() + 2.0
    :middle_power => number.ln().log10() + 1.0
    :high_power => number.ln().log10()
  }
}

// The distance of a value from the low end of the curve, or none if it's off the scale.
pub fn Curve.offset(self, value: Value) -> Offset? {
  // Sines and tangents repeat, but the scales only have the angles of the first quadrant.
  if self is :sine | :tangent and not (0 <= value <= 90) { return none }
  (@fraction(F64(value)) * F64(full_length)).round().to_int(0, full_length)
}

// Turns a distance from the low end into a distance from the starting mark.
pub fn Scale.place(self, offset: Offset) -> Offset {
  if @is_inverted { full_length - offset } else { offset }
}

pub spec fn are_rising(values: [Value]) -> Bool {
  every j in 0..values.size {
    every i in 0..j { values[i] < values[j] }
  }
}

// The round numbers at which a stretch may begin or end.
pub fn Curve.round_numbers(self) -> List<Value> {
  claim are_rising(result)

  match self {
    :number => run(1, 10, 1)
    :square => run(1, 9, 1) + run(10, 100, 10)
    :cube => run(1, 9, 1) + run(10, 90, 10) + run(100, 1000, 100)
    :logarithm => run(0, 1, 0.1)
    :sine => run(6, 9, 1) + run(10, 90, 10)
    :tangent => run(6, 9, 1) + run(10, 40, 10) + [45]
    :small_angle => run(0.6, 0.9, 0.1) + run(1, 5, 1)
    :low_power => run(1.011, 1.019, 0.001) + run(1.02, 1.1, 0.01)
    :middle_power => run(1.11, 1.19, 0.01) + run(1.2, 2.7, 0.1)
    :high_power =>
      run(3, 9, 1) + run(10, 90, 10) + run(100, 900, 100) + run(1000, 10_000, 1000) + [20_000]
  }
}

fn run(first: Value, last: Value, step: Value) -> List<Value> {
  List.filled_by((last - first).units / step.units + 1, i => first + step * i)
}
