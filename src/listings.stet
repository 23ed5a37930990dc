// The plain-text tables that the command prints.
import ./scales { Scale }

pub fn of_scales() -> Text {
  Scale.all
    .map(scale => "{scale.title().pad_end(5)}{scale.formula.pad_end(8)}{scale.purpose}\n")
    .join("")
}
