test "a list of constants is read, and written back" {
  list = ConstantList.read("pi, g = 9.81,radian") else panic("it's a list")
  expect list.constants.map(constant => constant.name) == ["π", "g", "R"]
  expect list.text() == "pi,g=9.81,radian"
  expect ConstantList.read("none") == ConstantList { constants: [] }
}

test "a constant needs a name, and a value that a logarithmic scale can show" {
  expect ConstantList.read(
    each("", "tau", "=2", "g=", "g=0", "g=-1", "g=nan", "g=inf", "g=1e999", "pi,")
  ) is none
}

test "a constant is where its value is" {
  expect Known.pi.constant().offset(:number) == 497_149_873
  expect Known.pi.constant().offset(:square) == 248_574_936
  expect Known.pi.constant().offset(:sine) is none
}

test "each known constant has its usual symbol and value" {
  expected = [("π", 3.141592654), ("e", 2.718281828), ("√2", 1.414213562), ("R", 57.295779513)]
  expect Known.all.map(known => known.name) == ["pi", "e", "root2", "radian"]
  for i, (symbol, value) in expected {
    constant = Known.all[i].constant()
    expect constant.name == symbol and constant.value.round_to(9) == value
  }
}

test "a constant that's off the scale moves by tens on C, and by hundreds on A" {
  expect Constant { name: "k", value: each(0.02, 200.0, 2e30) }.offset(:number)
    == Curve.number.offset(2)
  expect Constant { name: "k", value: each(0.02, 200.0) }.offset(:square) == Curve.square.offset(2)
  expect Constant { name: "k", value: each(0.2, 2000.0) }.offset(:square) == Curve.square.offset(20)
}

fn marked_of(text: Str) -> Text {
  list = ConstantList.read(text) else panic("it's a list")
  ConstantList { constants: list.to_mark() }.text()
}

test "names are compared as they're printed" {
  expect marked_of("mm in=25.4,e,mm  in=25.40,mm\tin=25.4,mmin=2") == "mm in=25.4,e,mmin=2"
  expect marked_of("mm  in=2.54,mm in=25.4") fails :two_values("mm in")
  expect marked_of("e,e=2.718") fails :two_values("e")
  expect marked_of("pi,pi=3,g=9.81,G=6.674") == "pi,pi=3,g=9.81,G=6.674"
}
