// How a ring's title and its constants share the room, judged by the labels as they were drawn.
import server/scenarios { CommandResult, read_file, run_command }
import ./constants { Constant }
import ./drawings { Font, Words }
import ./engraving { Style }
import ./inspection { ahead, along, between, shapes_of, words_of }
import ./main { with_tool }
import ./samples { Carrier, engraved_on, ring }
import ./scales { Scale }
import ./sizes
import ./tracks { Side, Track }

// No ring of a rule is smaller, since it would reach the fastener.
type Radius = sizes.Mm where 13 <= it <= 60

// From the starting mark, in tenths of a millimeter. The ring's title begins at about -35.
type Nearby = Int where -100 <= it <= 60
type Letters = Int where 1 <= it <= 4
type Wishes = List<(Nearby, Letters)> where 1 <= it.size <= 5

// A ring, with constants that crowd around its name.
data Crowd { scale: Carrier, radius: Radius, side: Side, wishes: Wishes }

// The middle of a label, as a part of the way around the ring, and its width in millimeters.
data Box { at: F64, width: F64 }

fn Crowd.track(self) -> Track { ring(F64(@radius), @side) }

fn Crowd.length(self) -> F64 { @track().lane_length() }

fn Crowd.name_of(self, index: Int) -> Text { "ghnop"[index..index + 1].repeat(@wishes[index].1) }

// Where a constant's label may go, from the best spot to the worst.
fn Crowd.spots_for(self, index: Int) -> List<Box> {
  width = Font.constant.width_of(@name_of(index))
  List
    .filled_by(51, i => if i % 2 == 0 { -i / 2 } else { (i + 1) / 2 })
    .map(shift => Box { at: F64(@wishes[index].0 + shift) / 10.0 / @length(), width })
}

// The ring's labels, if it's given the first so many of the constants.
fn Crowd.drawn(self, count: Int) -> List<Words> {
  constants = List.filled_by(count, i => {
    place = F64(@wishes[i].0) / 10.0 / @length()
    base = if @scale is :a | :b { 100.0 } else { 10.0 }
    Constant { name: @name_of(i), value: base.pow(if @scale.is_inverted { -place } else { place }) }
  })

  part = engraved_on(@track(), @scale, Style { min_gap: 1.5, constants })
  row = words_of(shapes_of(part, @scale))
  missing = constants.filter(constant => row.all(words => words.text != constant.name))
  expect part.omissions
    == missing.map(constant => "there's no room for {constant.name} on the {@scale.title()} scale")
  row
}

fn Crowd.boxes(self, row: [Words], font: Font) -> List<Box> {
  row.filter(words => words.font == font).map(words => {
    Box { at: along(@track(), words.at), width: font.width_of(words.text) }
  })
}

// Says whether a spot for the next constant is in order with the names of those before it, of which
// some may have been left off.
fn Crowd.is_in_order(self, spot: Box, earlier: [Box?]) -> Bool {
  for i, name in earlier {
    other = name else continue
    pointers_apart = F64(@wishes[earlier.size].0 - @wishes[i].0)
    names_apart = ahead(@track(), spot.at, 0.0) - ahead(@track(), other.at, 0.0)
    if pointers_apart * names_apart < 0.0 { return false }
  }

  true
}

// Two labels keep 0.6 mm apart, but their ends are rounded to micrometers.
const surely_apart = 0.602
const barely_apart = 0.598

fn Crowd.is_free(self, box: Box, taken: [Box], space: F64 = surely_apart) -> Bool {
  taken.all(other => between(@track(), box.at, other.at) >= (box.width + other.width) / 2.0 + space)
}

// How near the mark the ring's title could be, found by trying every twentieth of a millimeter.
fn Crowd.nearest_for_title(self, taken: [Box]) -> F64? {
  width = Font.title.width_of(@scale.title())
  var mm = 0.0
  while mm <= @length() / 2.0 {
    at = mm / @length()
    if @is_free(Box { at, width }, taken) or @is_free(Box { at: -at, width }, taken) { return mm }
    mm += 0.05
  }

  none
}

// Gives each constant in turn its best free spot, and returns all that's then taken. It's none if
// one has no spot, or if rounding could decide which it gets.
fn Crowd.with_every_constant(self, fixed: [Box]) -> List<Box>? {
  var taken = copy fixed, earlier = List<Box?>()
  for i in 0..@wishes.size {
    spots = @spots_for(i).filter(spot => @is_in_order(spot, earlier))
    spot = try spots.first_where(spot => @is_free(spot, taken, barely_apart))
    if not @is_free(spot, taken) { return none }
    taken.push(spot)
    earlier.push(spot)
  }

  taken
}

fn expect_fair_shares(crowd: Crowd) {
  (plain, row) = (crowd.drawn(0), crowd.drawn(crowd.wishes.size))
  (large, marked) = (crowd.boxes(row, :numeral), crowd.boxes(row, :constant))
  [usual] = crowd.boxes(plain, :title) else panic("a ring has one title")
  [title] = crowd.boxes(row, :title) else panic("a ring has one title")
  expect row.any(words => words.font is :title and words.text == crowd.scale.title())
  expect crowd.is_free(title, large + marked + crowd.boxes(row, :small), barely_apart)
  expect row.filter(words => words.font is :numeral)
    == plain.filter(words => words.font is :numeral)

  // A constant is missing only if each spot for it is taken, is out of order, or would leave the
  // title with none.
  shown: List<Box?> = List.filled_by(crowd.wishes.size, i => {
    crowd.boxes(row.filter(words => words.text == crowd.name_of(i)), :constant).first()
  })

  for i in 0..crowd.wishes.size {
    if shown[i] is not none { continue }
    if not crowd.track().holds(crowd.name_of(i), :constant) { continue }
    for spot in crowd.spots_for(i) {
      expect not crowd.is_free(spot, large + marked)
        or not crowd.is_in_order(spot, shown[..i])
        or crowd.nearest_for_title(large + marked + [spot]) is none
    }
  }

  // Nor may the title hide one by pushing another into its way.
  are_held = every i in 0..crowd.wishes.size { crowd.track().holds(crowd.name_of(i), :constant) }
  if are_held and crowd.with_every_constant(large) is some(taken) {
    expect marked.size == crowd.wishes.size or crowd.nearest_for_title(taken) is none
  }

  // The title moves only if it has to, and then no free spot is nearer to the mark.
  if title != usual {
    expect not crowd.is_free(usual, marked)
    expect not are_held or crowd.with_every_constant(large + [usual]) is none
    if crowd.nearest_for_title(large + marked) is some(nearest) {
      expect between(crowd.track(), title.at, 0.0) <= nearest
    }
  }
}

test "a ring keeps its title, which hides no constant if it could stand elsewhere" (crowd: Crowd) {
  expect_fair_shares(crowd)
}

test "the title hides neither of two constants near the top of the usual dial, or of the smallest" {
  (scale, radius) = (each(Scale.c, :ci, :a), each(Radius(47.4), Radius(15.2), Radius(13)))
  for first in -90..=50 by 10 {
    for second in -90..=50 by 10 {
      expect_fair_shares(Crowd { scale, radius, side: :below, wishes: [(first, 1), (second, 1)] })
    }
  }
}

test "a ring's title stays if it has no other spot, and the constant is left off" {
  track = ring(30.0, :below)
  late = Constant { name: "g", value: 1.04 }
  expect engraved_on(track, :di, Style { min_gap: 0.5, constants: [late] }).omissions.is_empty()

  // These fill the rest of the ring.
  others = List.filled_by(93, i => Constant { name: "{i}", value: 10.0.pow(F64(i + 5) / 100.0) })
  full = engraved_on(track, :di, Style { min_gap: 0.5, constants: others + [late] })
  plain = engraved_on(track, :di, Style { min_gap: 0.5 })
  expect words_of(shapes_of(full, :di)).filter(words => words.font is :title or words.text == "g")
    == words_of(shapes_of(plain, :di)).filter(words => words.font is :title)
  expect full.omissions.has("there's no room for g on the DI scale")
}

test "the help's own constant is on all four of the usual wheel's rings that carry constants"
    with scenarios {
  with_tool(() => {
    expect run_command("circular -c g=9.81 -o wheel.svg") == CommandResult {}
    wheel = read_file("wheel.svg") else panic("it was saved")
    expect wheel.count(">g<") == 4

    // Only the titles that were in its way have moved.
    plain = run_command("circular -c none").stdout
    titles = wheel.lines().filter(line => line.contains("bold"))
    expect titles.size == 6
    expect titles.filter(line => not plain.contains(line)).filter_map(line => line.cut('>').1)
      == ["D</text>", "C</text>"]
  })
}
