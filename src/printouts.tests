import ./inspection { lines_of, points_of, words_of }
import ./sizes

const a4 = Paper { short: 210, long: 297 }

fn card(width: F64, height: F64) -> Part {
  Part { name: "card", width, height, shapes: drawings.outline(width, height) }
}

fn listing_of(width: F64, height: F64, copies: Copies) -> Text {
  Printout(Kit { cards: [card(width, height)], guide: none }, a4, copies).listing(n => "{n}")
}

test "the way up goes by fewer pieces, then fewer sheets, and is otherwise portrait" {
  expect listing_of(137.0, 189.0, 1) == "1 x1: card\nsheets: 1, portrait\n"
  expect listing_of(137.0, 140.0, 3) == "1 x1: card, card\n2 x1: card\nsheets: 2, landscape\n"
  expect listing_of(137.0, 140.0, 1) == "1 x1: card\nsheets: 1, portrait\n"
}

test "a part is kept whole even if splitting it would save a sheet" {
  kit = Kit { cards: [card(10.0, 189.0)] + List.filled(6, card(137.0, 140.0)), guide: none }
  expect Plan(kit, a4, :landscape).cost(1) == (8, 4)
  expect Printout(kit, a4, 1).listing(n => "{n}").ends_with("sheets: 6, portrait\n")
}

type Side = Int where 15 <= it <= 300
type Sizes = List<(Side, Side)> where it.size <= 3
type SmallEdge = sizes.Mm where 100 <= it <= 400
type FewCopies = Int where 1 <= it <= 5

test "only the foot's ink is below the room's, and none is within 5 mm of the paper's edge" (
  sides: Sizes,
  edges: (SmallEdge, SmallEdge),
  copies: FewCopies,
) {
  paper = Paper { short: min(edges.0, edges.1), long: max(edges.0, edges.1) }
  cards = sides.map(((width, height)) => card(F64(width), F64(height)))
  guide = guides.assembly("Cut along the gray lines.", "Mind the tens.", [:d], [:c], 300.0)
  printout = Printout(Kit { cards, guide }, paper, copies)

  first_line = words_of(printout.items[printout.items.size - 1].shapes)[0].text
  expect first_line.starts_with("First join") == (printout.items.size > cards.size + 1)
  expect printout.is_split == (printout.items.size > cards.size + 1)
  expect printout.is_split == not fit_whole(cards, paper)
  for number in 1..=printout.file_count() {
    sheet = printout.sheet(number)
    expect (min(sheet.width, sheet.height), max(sheet.width, sheet.height))
      == (F64(paper.short), F64(paper.long))

    [.., bar, label] = sheet.parts else panic("a page has a foot")
    expect sheet.parts.sum(placed => lines_of(placed.part.shapes, :spine).size) == 3
    expect bar.part == guides.lone_bar() and bar.corner.x + bar.part.width < label.corner.x
    expect words_of(label.part.shapes).map(words => words.text)
      == ["Page {number} of {printout.file_count()}"]
    for i, placed in sheet.parts {
      for point in points_of(placed.part.shapes) {
        (x, y) = (placed.corner.x + point.x, placed.corner.y + point.y)
        expect 5.0 < x < sheet.width - 5.0 and 5.0 < y < sheet.height - 5.0
        expect (y > sheet.height - 11.0) == (i >= sheet.parts.size - 2)
      }
    }
  }
}
