// A rule of either shape. Wherever `names` chooses parts, an empty list chooses them all.
import ./circular
import ./drawings { Part }
import ./guides { guide_name }
import ./kits { Kit }
import ./refusals { Refusal }
import ./sizes { Extent }
import ./straight

pub type Rule = straight(straight.Rule) | circular(circular.Rule)

pub fn Rule.kit(self, names: [Text]) -> Kit {
  (cards, guide) = match self {
    :straight(rule) => (rule.cards(), rule.guide())
    :circular(rule) => (rule.cards(), rule.guide())
  }

  known = cards.map(card => card.name) + [guide_name]
  if names.any(name => not known.has(name)) { fail Refusal.unknown_part(known) }
  Kit {
    cards: chosen(cards, names),
    guide: if is_chosen(guide_name, names) { guide } else { none },
  }
}

// The chosen cards without their scales, which are quick to draw and measure. A wheel that's too
// small for its rings has none.
pub fn Rule.blanks(self, names: [Text]) -> List<Part>? {
  blanks = match self {
    :straight(rule) => rule.blanks()
    :circular(rule) => {
      if not rule.has_room_for_rings() { return none }
      rule.blanks()
    }
  }

  chosen(blanks, names)
}

fn chosen(take cards: List<Part>, names: [Text]) -> List<Part> {
  cards.retain(card => is_chosen(card.name, names))
  cards
}

fn is_chosen(name: Str, names: [Text]) -> Bool { names.is_empty() or names.has(name) }

// A rule's size is its length or its diameter.
pub fn Rule.size(self) -> Extent {
  match self {
    :straight(rule) => rule.length
    :circular(rule) => rule.diameter
  }
}

pub fn Rule.size_option(self) -> Str {
  match self {
    :straight(_) => "--length"
    :circular(_) => "--diameter"
  }
}

pub fn Rule.resized(self, size: Extent) -> Rule {
  match self {
    :straight(rule) => :straight(straight.Rule { ..rule, length: size })
    :circular(rule) => :circular(circular.Rule { ..rule, diameter: size })
  }
}
