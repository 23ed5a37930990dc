// Named constants, such as π, which are marked on the scales that multiply and divide.
import math { pi }
import ./refusals { Refusal }
import ./scales { Curve, Offset, full_length }

pub type Magnitude = F64 where it > 0.0 and it.is_finite()
pub data Constant { name: Text, value: Magnitude }

// SVG shows any run of white space as one space.
fn Constant.printed_name(self) -> Text { @name.words().list().join(" ") }

// The constants that can be asked for by a word.
pub table Known | symbol: Str | value: Magnitude {
  pi            | "π"         | pi
  e             | "e"         | 1.0.exp()
  root2         | "√2"        | 2.0.sqrt()
  radian        | "R"         | 180.0 / pi
}

pub fn Known.constant(self) -> Constant { Constant { name: @symbol, value: @value } }

// Where the constant is, or none if the curve doesn't carry constants. A slide rule leaves the
// decimal point to its user, so a constant that's off the scale moves by whole lengths of it.
pub fn Constant.offset(self, curve: Curve) -> Offset? {
  decades = match curve {
    :number => 1.0
    :square => 2.0
    else => return none
  }

  fraction = (@value.log10() / decades).floor_mod(1.0)
  (fraction * F64(full_length)).round().to_int(0, full_length) else panic("it's from 0 to 1")
}

// Constants as they're written on the command line: pi,g=9.81 or none.
pub data ConstantList { constants: List<Constant> }

// The constants that a rule marks: each once, at its first place in the list.
pub fn ConstantList.to_mark(self) -> List<Constant> {
  // No name is marked twice, nothing is made up, and nothing that was asked for is lost.
  claim if succeeds { are_named_apart(result) }
  claim if succeeds {
    every marked in result { has_same(@constants, marked) }
  }

  claim if succeeds {
    every given in @constants { has_same(result, given) }
  }

  // It's refused just if a name has two values.
  claim fails == any a in @constants {
    any b in @constants { a.printed_name() == b.printed_name() and a.value != b.value }
  }

  var marked = List<Constant>(), names = List<Text>()
  for constant in @constants {
    invariant names.size == marked.size
    invariant every i in 0..marked.size { names[i] == marked[i].printed_name() }
    invariant every kept in marked { has_same(@constants, kept) }

    name = constant.printed_name()
    if names.find(name) is some(first) {
      if marked[first].value != constant.value { fail Refusal.two_values(constant.name) }
    } else {
      marked.push(constant)
      names.push(name)
    }
  }

  marked
}

spec fn are_named_apart(constants: [Constant]) -> Bool {
  every j in 0..constants.size {
    every i in 0..j { constants[i].printed_name() != constants[j].printed_name() }
  }
}

spec fn has_same(constants: [Constant], wanted: Constant) -> Bool {
  any other in constants {
    other.printed_name() == wanted.printed_name() and other.value == wanted.value
  }
}

pub ConstantList is Shown {
  fn text(self) -> Text {
    if @constants.is_empty() {
      "none"
    } else {
      @constants.map(constant => written(constant)).join(",")
    }
  }
}

pub ConstantList is FromText {
  misfit =
    "has to be pi, e, root2, radian or NAME=NUMBER above 0, with commas between them, or none"

  fn read(text: Str) -> ConstantList? {
    var constants = List<Constant>()
    if text != "none" {
      for item in text.split(',') { constants.push(try read_constant(item.trim())) }
    }

    ConstantList { constants }
  }
}

fn written(constant: Constant) -> Text {
  known = Known.all.first_where(known => known.constant() == constant)
    else return "{constant.name}={constant.value}"
  known.name
}

fn read_constant(text: Str) -> Constant? {
  (name, some(number)) = text.cut('=') else return Known.from_name(text)?.constant()
  if name.is_blank() { return none }
  Constant { name: name.trim(), value: try Magnitude.of(try number.trim().to_float()) }
}
