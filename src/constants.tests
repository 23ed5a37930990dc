import server/scenarios { CommandResult, read_file, run_command }
import ./main { refusal_of, with_tool }

test "a list of constants is read, and written back" {
  list = ConstantList.read("pi, g = 9.81,radian") else panic("it's a list")
  expect list.constants.map(constant => constant.name) == ["π", "g", "R"]
  expect list.text() == "pi,g=9.81,radian"
  expect ConstantList.read("none") == ConstantList { constants: [] }
}

test "a constant needs a name, and a value that a logarithmic scale can show" {
  expect ConstantList.read(
    each("", "tau", "=2", "g=", "g=0", "g=-1", "g=nan", "g=inf", "g=1e999", "pi,")
  ) is none
}

test "a constant is where its value is" {
  expect Known.pi.constant().offset(:number) == 497_149_873
  expect Known.pi.constant().offset(:square) == 248_574_936
  expect Known.pi.constant().offset(:sine) is none
}

test "each known constant has its usual symbol and value" {
  expected = [("π", 3.141592654), ("e", 2.718281828), ("√2", 1.414213562), ("R", 57.295779513)]
  expect Known.all.map(known => known.name) == ["pi", "e", "root2", "radian"]
  for i, (symbol, value) in expected {
    constant = Known.all[i].constant()
    expect constant.name == symbol and constant.value.round_to(9) == value
  }
}

test "a constant that's off the scale moves by tens on C, and by hundreds on A" {
  expect Constant { name: "k", value: each(0.02, 200.0, 2e30) }.offset(:number)
    == Curve.number.offset(2)
  expect Constant { name: "k", value: each(0.02, 200.0) }.offset(:square) == Curve.square.offset(2)
  expect Constant { name: "k", value: each(0.2, 2000.0) }.offset(:square) == Curve.square.offset(20)
}

fn marked_of(text: Str) -> Text {
  list = ConstantList.read(text) else panic("it's a list")
  ConstantList { constants: list.to_mark() }.text()
}

test "names are compared as they're printed" {
  expect marked_of("mm in=25.4,e,mm  in=25.40,mm\tin=25.4,mmin=2") == "mm in=25.4,e,mmin=2"
  expect marked_of("mm  in=2.54,mm in=25.4") fails :two_values("mm in")
  expect marked_of("e,e=2.718") fails :two_values("e")
  expect marked_of("pi,pi=3,g=9.81,G=6.674") == "pi,pi=3,g=9.81,G=6.674"
}

test "π and e are marked unless other constants are asked for, whose names are escaped"
    with scenarios {
  with_tool(() => {
    usual = run_command("straight")
    expect usual.stdout.count(">π<") == 5 and usual.stdout.count(">e<") == 5 and usual.stderr == ""
    expect run_command("circular").stderr == ""
    expect not run_command("straight --constants none").stdout.contains("pointer")
    expect run_command("circular --constants '<&=1.25'").stdout.contains(">&lt;&amp;<")
    expect refusal_of("straight --constants g=0").contains("--constants has to be")
  })
}

test "a constant that's given twice counts once" with scenarios {
  with_tool(() => {
    expect run_command("straight -c pi,e,pi -o twice.svg") == CommandResult {}
    expect read_file("twice.svg") == run_command("straight -c pi,e").stdout
  })
}

test "one printed name with two values is refused" with scenarios {
  with_tool(() => {
    expect refusal_of("straight -c radian,R=8.314 -o clash.svg").contains(" R two values")
    expect refusal_of("circular -c g=9.81,pi,g=32.2 -o clash.svg").contains(" g two values")
    expect read_file("clash.svg") is none
  })
}

// Ways to ask for a constant. Those with the same `value` stand for the same number.
table Wish    | argument: Str         | printed: Str | value: Int {
  pi          | "pi"                  | "π"          | 1
  pi_in_full  | "π=3.141592653589793" | "π"          | 1
  pi_renamed  | "p=3.141592653589793" | "p"          | 1
  radian      | "radian"              | "R"          | 2
  gas         | "R=8.314"             | "R"          | 3
  g           | "g=9.81"              | "g"          | 4
  g_respelled | " g = 981e-2"         | "g"          | 4
  g_tenfold   | "g=98.1"              | "g"          | 5
  capital_g   | "G=6.674"             | "G"          | 6
}

type Wishes = List<Wish> where 1 <= it.size <= 5

test "however constants are repeated, a scale shows each once or has one warning for it" (
  wishes: Wishes,
  is_round: Bool,
) with scenarios {
  with_tool(() => {
    rule = if is_round {
      "circular -d 80 --base D --dial C -p dial"
    } else {
      "straight -l 100 --top none --bottom D --slide C -p slide"
    }

    result = run_command("{rule} -g 2 -c '{wishes.map(wish => wish.argument).join(",")}'")
    if wishes.any(a => wishes.any(b => a.printed == b.printed and a.value != b.value)) {
      expect result.exit_code == 2 and result.stdout == "" and result.stderr.contains("two values")
      return
    }

    var firsts = List<Wish>()
    for wish in wishes {
      expect result.stdout.count(">{wish.printed}<") + result.stderr.count("for {wish.printed} on")
        == 1
      if firsts.all(first => first.printed != wish.printed) { firsts.push(wish) }
    }

    expect result == run_command("{rule} -g 2 -c '{firsts.map(wish => wish.argument).join(",")}'")
  })
}
