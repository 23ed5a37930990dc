test "a list of constants is read, and written back" {
  list = ConstantList.read("pi, g = 9.81,radian") else panic("it's a list")
  expect list.constants.map(constant => constant.name) == ["π", "g", "R"]
  expect list.text() == "pi,g=9.81,radian"
  expect ConstantList.read("none") == ConstantList { constants: [] }
}

test "a constant needs a name, and a value that a logarithmic scale can show" {
  expect ConstantList.read(
    each("", "tau", "=2", "g=", "g=0", "g=-1", "g=nan", "g=inf", "g=1e999", "pi,")
  ) is none
}

test "a constant is where its value is" {
  expect Known.pi.constant().offset(:number) == 497_149_873
  expect Known.pi.constant().offset(:square) == 248_574_936
  expect Known.pi.constant().offset(:sine) is none
}

test "each known constant has its usual symbol and value" {
  expected = [("π", 3.141592654), ("e", 2.718281828), ("√2", 1.414213562), ("R", 57.295779513)]
  expect Known.all.map(known => known.name) == ["pi", "e", "root2", "radian"]
  for i, (symbol, value) in expected {
    constant = Known.all[i].constant()
    expect constant.name == symbol and constant.value.round_to(9) == value
  }
}

test "a constant that's off the scale moves by tens on C, and by hundreds on A" {
  expect Constant { name: "k", value: each(0.02, 200.0, 2e30) }.offset(:number)
    == Curve.number.offset(2)
  expect Constant { name: "k", value: each(0.02, 200.0) }.offset(:square) == Curve.square.offset(2)
  expect Constant { name: "k", value: each(0.2, 2000.0) }.offset(:square) == Curve.square.offset(20)
}
