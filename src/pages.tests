const test_room = Area { width: 100_000, height: 80_000 }

fn areas(sizes: [(Int, Int)]) -> List<Area> {
  sizes.map(((width, height)) => Area { width: width * 1000, height: height * 1000 })
}

// Each page's corners, in millimeters.
fn corners(sizes: [(Int, Int)]) -> List<List<(Int, Int)>> {
  lay_out(areas(sizes), test_room, 1)
    .map(page => page.spots.map(spot => (spot.x / 1000, spot.y / 1000)))
}

test "an item goes beside the last, else on a new row, else on a new page" {
  expect corners([(60, 20), (34, 30), (1, 44), (94, 1)]) == [[(0, 0), (66, 0), (0, 36)], [(0, 0)]]
  expect corners([(100, 80), (100, 80)]) == [[(0, 0)], [(0, 0)]]
}

test "an item that's narrow enough to go beside the last, but too tall, starts a page" {
  expect corners([(100, 30), (10, 10), (10, 45)]) == [[(0, 0), (0, 36)], [(0, 0)]]
}

test "pages that hold the same are one file, numbered by first use" {
  pages = lay_out(areas([(100, 20), (100, 20)]), test_room, 5)
  expect pages.map(page => (page.prints, page.spots.map(spot => Int(spot.item))))
    == [(2, [0, 1, 0]), (1, [1, 0, 1]), (1, [1])]
}

test "100 files are allowed, however many sheets they make, and 101 aren't" {
  expect lay_out(List.filled(100, test_room), test_room, 200).size == 100
  expect lay_out(List.filled(101, test_room), test_room, 1) fails :too_many_pages(100)
  expect count_sheets(List.filled(101, test_room), test_room, 2) == 202
}

// Every sheet, by trying the three places for each item in turn.
fn model(items: [Area], copies: Int) -> List<List<Spot>> {
  var sheets = List<List<Spot>>(), sheet = List<Spot>()
  for turn in 0..copies * items.size {
    item = turn % items.size
    var spot = Spot { item, x: 0, y: 0 }
    if sheet.last() is some(last) {
      bottom = sheet.map(other => other.y + items[other.item].height).max() else panic("it has one")
      tries = [
        Spot { item, x: last.x + items[last.item].width + 6000, y: last.y },
        Spot { item, x: 0, y: bottom + 6000 },
      ].filter(at => at.x + items[item].width <= 100_000 and at.y + items[item].height <= 80_000)
      if tries.is_empty() { sheets.push(replace(edit sheet, [])) } else { spot = tries[0] }
    }

    sheet.push(spot)
  }

  sheets + [sheet]
}

type Width = Int where 1 <= it <= 100
type Height = Int where 1 <= it <= 80
type Sizes = List<(Width, Height)> where 1 <= it.size <= 12

test "the files are the sheets of a plain model, with repeats counted" (
  sizes: Sizes,
  copies: Copies,
) {
  items = areas(sizes.map(((width, height)) => (Int(width), Int(height))))
  sheets = model(items, copies)
  var prints = Map<List<Spot>, Int>()
  for sheet in sheets { prints.increment(sheet) }
  expect lay_out(items, test_room, copies)
    == prints.map((spots, count) => Page { spots, prints: count })
  expect count_sheets(items, test_room, copies) == sheets.size
}
