// A kit is what was chosen of one rule: its cards, and perhaps its guide.
import ./drawings { Part }
import ./guides { Guide }

// The guide isn't drawn yet, since its shape depends on the sheet or the page that it goes on.
pub data Kit { cards: List<Part>, guide: Guide? }

// A warning for each thing that a card had no room for.
pub fn Kit.omissions(self) -> List<Text> { @cards.flat_map(card => card.omissions) }

// The parts to draw without --paper. The last has the bar, even if the guide wasn't chosen, since
// parts that are printed apart give wrong answers if one was scaled.
pub fn Kit.for_sheet(take self) -> List<Part> {
  bar = if @guide is some(guide) { guide.with_bar() } else { guides.lone_bar() }
  @cards + [bar]
}
