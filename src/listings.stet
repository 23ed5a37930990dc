// The plain-text tables that the command prints.
import ./graduations
import ./scales { Scale, full_length }
import ./sizes { Extent, MinGap }

pub fn of_scales() -> Text {
  Scale.all
    .map(scale => "{scale.title().pad_end(5)}{scale.formula.pad_end(8)}{scale.purpose}\n")
    .join("")
}

pub fn of_stretches(scale: Scale, length: Extent, min_gap: MinGap) -> Text {
  var listing = row(["from", "to", "step", "divisions"])
  for stretch in graduations.of_scale(scale, sizes.gap_on_line(min_gap, length)).stretches {
    values = [stretch.low, stretch.high, stretch.step].map(value => scales.text_of(value))
    listing.add(row(values + ["{stretch.divisions()}"]))
  }

  listing
}

// Each tick's value, and its distance from the starting mark.
pub fn of_ticks(scale: Scale, length: Extent, min_gap: MinGap) -> Text {
  var listing = row(["value", "mm"])
  for tick in graduations.of_scale(scale, sizes.gap_on_line(min_gap, length)).ticks {
    distance = length.mul_div(scale.place(tick.offset), full_length, :half_up)
      else panic("a part of the length is no more than the length")
    listing.add(row([scales.text_of(tick.value), distance.text()]))
  }

  listing
}

fn row(cells: [Text]) -> Text {
  "{cells.map(cell => cell.pad_end(11)).join(" ").trim_end()}\n"
}
