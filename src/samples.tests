// Tracks with one scale engraved on them, for tests.
import ./constants { Constant }
import ./drawings { Part, Point, Shape, Words }
import ./engraving { Style, engrave }
import ./inspection { along, shapes_of, words_of }
import ./scales { Scale }
import ./sizes { Extent, MinGap }
import ./tracks { Side, Track }

pub type UsualLength = sizes.Mm where 100 <= it <= 1000
pub type UsualGap = sizes.Mm where 0.3 <= it <= 2

// The scales that carry constants.
pub type Carrier = Scale where it is :c | :d | :ci | :di | :a | :b

// From 1 to just under 100, which is all of A, and twice over C.
pub type Hundredths = Int where 100 <= it < 10_000

pub type Digit = Int where 1 <= it <= 9

pub fn line(length: Extent, side: Side = :above) -> Track {
  Track { spine: :line(Point { x: 0.0, y: 0.0 }, length), side, is_on_edge: false }
}

pub fn ring(radius: F64, side: Side) -> Track {
  Track { spine: :ring(Point { x: 30.0, y: 40.0 }, radius), side, is_on_edge: false }
}

pub fn engraved_on(track: Track, scale: Scale, style: Style) -> Part {
  var part = Part { name: "part", width: 0.0, height: 0.0, shapes: [] }
  engrave(edit part, scale, track, style)
  part
}

pub fn engraved_part(scale: Scale, length: Extent, style: Style) -> Part {
  engraved_on(line(length), scale, style)
}

pub fn engraved(scale: Scale, length: Extent, min_gap: MinGap = 0.5) -> List<Shape> {
  shapes_of(engraved_part(scale, length, Style { min_gap }), scale)
}

pub type Length = sizes.Mm where 1 <= it <= 300

// No ring of a rule is smaller, since it would reach the fastener.
pub type Radius = sizes.Mm where 13 <= it <= 80
pub type Form = straight(Length) | round(Radius)
pub type Thousandths = Int where 2 <= it <= 100

// A track from tiny to roomy. Its gap is a share of its length, so that a wide one is as likely to
// be accepted on a short track as on a long one.
pub data Sample { scale: Scale, form: Form, side: Side, is_on_edge: Bool, gap_share: Thousandths }

pub fn Sample.track(self) -> Track {
  track = match @form {
    :straight(length) => line(length, @side)
    :round(radius) => ring(F64(radius), @side)
  }

  Track { ..track, is_on_edge: @is_on_edge }
}

pub fn Sample.min_gap(self) -> MinGap {
  length = match @form {
    :straight(length) => length.units
    :round(radius) => 6 * radius.units
  }

  sizes.Mm.units(max(length * @gap_share / 1000, 200))
}

// Returns none if the scale is refused.
pub fn Sample.engraved(self, constants: List<Constant> = []) -> Part? {
  engraved_on(@track(), @scale, Style { min_gap: @min_gap(), constants }) catch _ { none }
}

pub fn read_out(scale: Scale, length: Extent, min_gap: MinGap = 0.5) -> Text {
  words_of(engraved(scale, length, min_gap))
    .sorted_by(words => words.at.x)
    .map(words => words.text)
    .join(" ")
}

// The numerals from the scale's low end to its high end, after any at the top of a ring.
pub fn rising_numerals(track: Track, scale: Scale, shapes: [Shape]) -> List<Words> {
  words_of(shapes)
    .filter(words => words.font is :numeral | :small and words.text != scale.formula)
    .sorted_by(words => {
      place = along(track, words.at)
      is_on_top = track.spine is :ring(_, _) and place == 0.0
      if scale.is_inverted and not is_on_top { 1.0 - place } else { place }
    })
}
