import server/scenarios { CommandResult, read_file, run_command }
import ./circular
import ./engraving { Style }
import ./inspection { corners, is_close, lines_of, words_of }
import ./kits { Kit }
import ./main { refusal_of, with_tool }
import ./printed { page, part_in, prose_in, prose_of, split_warning }
import ./sizes
import ./straight

type Width = Int where 1 <= it <= 400

fn expect_true_bar(part: Part, ending: Str) {
  text = words_of(part.shapes)
  expect text.map(words => words.text).join(" ").ends_with(ending)

  [(left, right), first, last] = lines_of(part.shapes, :spine) else panic("a bar is three lines")
  expect left.x == 0.0 and right.x == 50.0 and left.y == right.y and part.width >= 50.0
  for ((top, bottom), x) in [(first, 0.0), (last, 50.0)] {
    expect top.x == x and bottom.x == x and top.y < left.y < bottom.y <= part.height
  }

  for i, words in text {
    expect corners(words).all(point => point.x <= part.width and 0.0 <= point.y < first.0.y)
    if i > 0 {
      expect corners(words).all(point => point.y > text[i - 1].at.y)
    }
  }
}

test "the bar is as long as the text above it says, from one end stroke to the other" (
  width: Width,
) {
  guide = assembly("Cut along the gray lines.", "Mind the tens.", [:d], [:c], F64(width))
  expect_true_bar(guide.with_bar(), "so that this bar is 50 mm long:")
}

test "the bar of a sheet without the guide is true too, and its words are within its width" {
  [bar] = Kit { cards: [], guide: none }.for_sheet() else panic("one part is added")
  expect_true_bar(bar, "Print at 100%: this bar is 50 mm long.")
}

// The smallest paper has a room of 84 by 78 mm, and the straight rule has the longest guide.
test "on a page, the guide has no bar, and fits even the smallest room" (
  length: Width,
  has_pieces: Bool,
) {
  rule = straight.Rule {
    length: sizes.Mm(length),
    style: Style { min_gap: 2 },
    top: [],
    slide: [:c],
    bottom: [:d],
  }

  guide = rule.guide().for_page(84.0, has_pieces)
  expect guide.width == F64((length + 30).clamp(50, 84)) and guide.height <= 78.0

  lines = words_of(guide.shapes)
  expect lines.size == guide.shapes.size
  for point in lines.flat_map(words => corners(words)) {
    expect point.x <= guide.width and 0.0 <= point.y <= guide.height
  }

  text = lines.map(words => words.text).join(" ")
  expect text.starts_with(if has_pieces { "First join the pieces: " } else { "Cut along " })
  expect text.ends_with("multiply the reading by 10.")
}

// What a student gets who does all that the guide says, and no more. It's none if she's left with
// nothing to read. Places are parts of the way along D, from its 1.
fn product_by(guide: Part, is_round: Bool, first: F64, second: F64) -> F64? {
  text = words_of(guide.shapes).map(words => words.text).join(" ")
  if not text.contains("set 1 on C at one number on D, and read D at the other number on C") {
    return none
  }

  place = (first.log10() + second.log10()).round_to(12)
  tens = if text.contains("multiply the reading by 10") { 10.0 } else { 1.0 }
  if is_round {
    has_reached =
      place >= 1.0 and text.contains("If you reach or pass 1 on D on the way, going clockwise")
    return 10.0.pow(place.floor_mod(1.0)) * (if has_reached { tens } else { 1.0 })
  }

  if place <= 1.0 { return 10.0.pow(place) }
  if not text.contains("If that is past the end of D, start with 10 on C") { return none }
  10.0.pow(place - 1.0) * tens
}

// From 1 to just under 10, in hundredths.
type Factor = Int where 100 <= it < 1000

test "a student who follows the guide gets the product of any two numbers" (a: Factor, b: Factor) {
  (is_round, style) = (each(false, true), Style { min_gap: 2 })
  guide = if is_round {
    circular.Rule { diameter: 80, style, base: [:d], dial: [:c] }.guide()
  } else {
    straight.Rule { length: 100, style, top: [], slide: [:c], bottom: [:d] }.guide()
  }

  expect product_by(guide.with_bar(), is_round, F64(a) / 100.0, F64(b) / 100.0) is some(product)
    and is_close(product, F64(a * b) / 10_000.0)
}

test "the guide tells how to multiply only on a rule that has C and D" with scenarios {
  with_tool(() => {
    expect run_command("circular").stdout.contains("multiply,")
    expect not run_command("circular --dial B").stdout.contains("multiply,")
  })
}

test "the guide goes on to say what to do with a product over 10" with scenarios {
  with_tool(() => {
    expect prose_of("straight").contains(
      "at the other number on C. If that is past the end of D, start with 10 on C instead of 1, and multiply the reading by 10. Print"
    )
    expect prose_of("circular").contains(
      "at the other number on C. If you reach or pass 1 on D on the way, going clockwise, multiply the reading by 10. Print"
    )
    expect not prose_of("straight --slide B").contains("the reading")
    expect not prose_of("circular --dial B").contains("the reading")
  })
}

test "a sheet has the guide's bar, or else one of its own" with scenarios {
  with_tool(() => {
    for (arguments, size) in [
      ("straight --slide T,ST,LL3,C --part slide", "290 80.3"),
      ("circular -d 190 --part cursor", "60 128.7"),
      // There's room beside the cursor, so this sheet doesn't grow.
      ("straight -p slide -p cursor", "290 84.6"),
    ] {
      expect run_command("{arguments} -o part.svg") == CommandResult {}
      sheet = read_file("part.svg") else panic("it was saved")
      expect sheet.count(">Print at 100%: this bar is 50 mm long.<") == 1
      expect sheet.contains("viewBox=\"0 0 {size}\"")
    }

    for arguments in ["straight", "circular", "straight -p slide -p guide"] {
      expect prose_of(arguments).count("Print at 100%") == 1
    }

    expect refusal_of("straight -p bar").contains("--part has to be")
  })
}

test "a class set of guides has one bar to a page, and nothing about joining" with scenarios {
  with_tool(() => {
    full_page = List.filled(14, "guide").join(", ")
    expect run_command("circular -p guide --paper a4 --copies 30 -o guides.svg") == CommandResult {
      stdout: "guides-1.svg x2: {full_page}\nguides-2.svg x1: guide, guide\nsheets: 3, portrait\n",
    }

    expect not (page("guides-1.svg") + page("guides-2.svg")).contains("First join")
  })
}

test "the guide comes after a split part that's chosen with it, and says how to join it"
    with scenarios {
  with_tool(() => {
    expect run_command("straight -p guide -p slide --paper letter -o spare.svg") == CommandResult {
      stdout: "spare-1.svg x1: slide 1/2, slide 2/2, guide\nsheets: 1, portrait\n",
      stderr: split_warning("--length of 233"),
    }

    expect prose_in(part_in(page("spare-1.svg"), "guide")).starts_with("First join the pieces")
  })
}
