// What the user is told about a rule that was made all the same.
import ./scales { Scale }

pub fn no_room(name: Str, scale: Scale) -> Text {
  "there's no room for {name} on the {scale.title()} scale"
}

// `option` is the one that sets the rule's size.
pub fn split(option: Str, suggested_size: Int?) -> Text {
  warning = "parts were split to fit the paper"
  size = suggested_size else return warning
  "{warning}. They'd fit whole at a {option} of {size} mm"
}

pub fn later_pages(names: [Text]) -> Text {
  "already there, and not part of this rule: {names.join(", ")}"
}
