// The paper that a rule is printed on, and the room that a page of it has for parts.
import ./drawings { Part }
import ./sizes { Mm }

// Pages are laid out in whole micrometers, so that no rounding decides whether a part fits.
pub const margin = 8_000
pub const foot = 14_000

pub type Edge = Mm where 100 <= it <= 2000
pub data Paper { short: Edge, long: Edge } where short <= long
pub type Orientation = portrait | landscape

table Standard | short: Edge | long: Edge {
  a4           | 210         | 297
  a3           | 297         | 420
  letter       | 215.9       | 279.4
  legal        | 215.9       | 355.6
}

// In micrometers.
pub data Area { width: Size, height: Size }

pub fn Area.fits_in(self, room: Area) -> Bool { @width <= room.width and @height <= room.height }

pub fn Paper.page(self, orientation: Orientation) -> Area {
  match orientation {
    :portrait => Area { width: @short.units, height: @long.units }
    :landscape => Area { width: @long.units, height: @short.units }
  }
}

pub fn Paper.room(self, orientation: Orientation) -> Area {
  page = @page(orientation)
  Area { width: page.width - 2 * margin, height: page.height - margin - foot }
}

// The room that a part takes. A wheel's cursor can end on half a micrometer, which is rounded up.
pub fn area_of(part: Part) -> Area {
  Area { width: micrometers(part.width), height: micrometers(part.height) }
}

fn micrometers(mm: F64) -> Size {
  (mm * 1000.0).round_to(3).ceil().to_int() else panic("a part is finite")
}

pub fn millimeters(size: Int) -> F64 { F64(size) / 1000.0 }

pub Paper is Shown {
  fn text(self) -> Text { "{@short}x{@long}" }
}

pub Paper is FromText {
  misfit = "has to be a4, a3, letter, legal, or two sizes from 100 to 2000 mm, as in 210x297"

  fn read(text: Str) -> Paper? {
    name = text.lower_ascii()
    if Standard.from_name(name) is some(paper) {
      return Paper { short: paper.short, long: paper.long }
    }

    (left, some(right)) = name.cut('x') else return none
    (first, second) = (try Edge.of(try Mm.read(left)), try Edge.of(try Mm.read(right)))
    Paper { short: min(first, second), long: max(first, second) }
  }
}
