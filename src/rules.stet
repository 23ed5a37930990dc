// A rule of either shape. Wherever `names` chooses parts, an empty list chooses them all.
import ./circular
import ./drawings { Part }
import ./guides { guide_name }
import ./kits { Kit }
import ./pages { Copies }
import ./papers { Paper }
import ./printouts { Printout }
import ./refusals { Refusal }
import ./sizes { Extent, Mm }
import ./straight

pub type Rule = straight(straight.Rule) | circular(circular.Rule)

pub fn Rule.kit(self, names: [Text]) -> Kit {
  (cards, guide) = match self {
    :straight(rule) => (rule.cards(), rule.guide())
    :circular(rule) => (rule.cards(), rule.guide())
  }

  known = cards.map(card => card.name) + [guide_name]
  if names.any(name => not known.has(name)) { fail Refusal.unknown_part(known) }
  Kit {
    cards: chosen(cards, names),
    guide: if is_chosen(guide_name, names) { guide } else { none },
  }
}

fn chosen(cards: [Part], names: [Text]) -> List<Part> {
  cards.filter(card => is_chosen(card.name, names))
}

fn is_chosen(name: Str, names: [Text]) -> Bool { names.is_empty() or names.has(name) }

// Returns none if the chosen parts needn't be split.
pub fn Rule.split_warning(self, names: [Text], paper: Paper, copies: Copies) -> Text? {
  (option, extent) = match self {
    :straight(rule) => ("--length", rule.length)
    :circular(rule) => ("--diameter", rule.diameter)
  }

  if @would_fit(names, paper) { return none }
  warning = "parts were split to fit the paper"
  for smaller in reverse 1..=extent.to_int(:floor) {
    resized = @resized(Mm(smaller))
    if not resized.would_fit(names, paper) { continue }

    // The rule is really made at that size, so that no reason to refuse it is missed.
    _ = Printout(resized.kit(names), paper, copies) catch _ { break }
    return "{warning}. They'd fit whole at a {option} of {smaller} mm"
  }

  warning
}

// The same rule with another length or diameter.
fn Rule.resized(self, extent: Extent) -> Rule {
  match self {
    :straight(rule) => :straight(straight.Rule { ..rule, length: extent })
    :circular(rule) => :circular(circular.Rule { ..rule, diameter: extent })
  }
}

// Says whether the chosen parts would fit whole. A wheel that's too small for its rings has no
// parts to fit.
fn Rule.would_fit(self, names: [Text], paper: Paper) -> Bool {
  blanks = match self {
    :straight(rule) => rule.blanks()
    :circular(rule) => {
      if not rule.has_room_for_rings() { return false }
      rule.blanks()
    }
  }

  printouts.fit_whole(chosen(blanks, names), paper)
}
