// The reasons that a rule can't be made as it was asked for.
import ./scales { Scale }

pub type Refusal =
  | too_crowded(Scale)
  | no_room_for_numerals(Scale)
  | too_many_rings(least_diameter: F64)
  | unknown_part(known: List<Text>)
  | two_values(name: Text)
  | copies_without_paper
  | paper_without_file
  | too_many_pages(max_files: Int)

pub fn Refusal.message(self) -> Text {
  match self {
    :too_crowded(scale) =>
      "the {scale.title()} scale is too short for that gap. Make the rule larger, or --gap smaller"
    :no_room_for_numerals(scale) =>
      "the {scale.title()} scale is too short for its numerals. Make the rule larger"
    :too_many_rings(least_diameter) =>
      "that many scales need a --diameter of at least {least_diameter} mm"
    :unknown_part(known) => "--part has to be one of {known.join(", ")}"
    :two_values(name) => "--constants gives {name} two values. Leave one out, or rename it"
    :copies_without_paper => "--copies needs --paper"
    :paper_without_file => "--paper needs -o or --out with a name for its files, as in -o rule.svg"
    :too_many_pages(max_files) => "too many pages: that would take over {max_files} files. Make the rule smaller, or --paper larger"
  }
}
