// Shares parts and pieces out among pages, going by their sizes alone.
import ./papers { Area }
import ./refusals { Refusal }

const spacing = 6_000
pub const max_files = 100

pub type Copies = Int where 1 <= it <= 200, "has to be from 1 to 200"

// The top left corner of one of the items, in micrometers from that of the room.
pub data Spot { item: Size, x: Size, y: Size }

// One file, and how many of it to print.
pub data Page { spots: List<Spot>, prints: Int }

// How many whole copies have been placed, and how many items of the next one.
data Progress { copies: Size = 0, items: Size = 0 }

spec fn Progress.times_placed(self, item: Int) -> Int {
  @copies + if item < @items { 1 } else { 0 }
}

spec fn times_on(spots: [Spot], item: Int) -> Int { spots.count(spot => spot.item == item) }

spec fn times_printed(pages: [Page], item: Int) -> Int {
  pages.sum(page => page.prints * times_on(page.spots, item))
}

spec fn is_in_room(spot: Spot, items: [Area], room: Area) -> Bool {
  spot.item < items.size
    and spot.x + items[spot.item].width <= room.width
    and spot.y + items[spot.item].height <= room.height
}

// The later spot is at least 6 mm to the right of the earlier item, or as far below it.
spec fn is_clear(earlier: Spot, later: Spot, items: [Area]) -> Bool {
  earlier.item < items.size
    and (earlier.x + items[earlier.item].width + 6_000 <= later.x
      or earlier.y + items[earlier.item].height + 6_000 <= later.y)
}

spec fn is_tidy(spots: [Spot], items: [Area], room: Area) -> Bool {
  every j in 0..spots.size {
    is_in_room(spots[j], items, room) and every i in 0..j { is_clear(spots[i], spots[j], items) }
  }
}

// The different pages that the copies take, in the order of their first use.
pub fn lay_out(items: [Area], room: Area, copies: Copies) -> List<Page> {
  require items.size > 0, items.all(area => area.fits_in(room))

  // Printed as listed, the pages give exactly the copies that were asked for of each item.
  claim if succeeds {
    every item in 0..items.size { times_printed(result, item) == copies }
  }

  claim if succeeds {
    every page in result { page.prints >= 1 and is_tidy(page.spots, items, room) }
  }

  var pages = List<Page>(), done = Progress {}
  while done.copies < copies {
    invariant every item in 0..items.size { times_printed(pages, item) == done.times_placed(item) }

    spots = fill(items, room, copies, edit done)
    if pages.find_where(page => page.spots == spots) is some(same) {
      pages[same].prints += 1
    } else {
      if pages.size == max_files { fail Refusal.too_many_pages(max_files) }
      pages.push(Page { spots, prints: 1 })
    }
  }

  pages
}

// This has an answer even if the sheets would take too many files.
pub fn count_sheets(items: [Area], room: Area, copies: Copies) -> Int {
  require items.size > 0, items.all(area => area.fits_in(room))

  var sheets = 0, done = Progress {}
  while done.copies < copies {
    _ = fill(items, room, copies, edit done)
    sheets += 1
  }

  sheets
}

// Fills one page in rows, with as many of the items that remain as will fit.
fn fill(items: [Area], room: Area, copies: Copies, edit done: Progress) -> List<Spot> {
  proved require done.copies < copies, done.items < items.size
  proved require every area in items { area.fits_in(room) }
  claim is_tidy(result, items, room)
  claim done.items < items.size and (done.copies < copies or done == Progress { copies })
  claim every item in 0..items.size {
    done.times_placed(item) == (old done).times_placed(item) + times_on(result, item)
  }

  var spots = List<Spot>(), x = 0, y = 0, next_row = 0
  while done.copies < copies {
    // All that's been placed is above the next row, and is either above this one or left of x.
    invariant every spot in spots {
      spot.item < items.size
        and spot.y + items[spot.item].height + spacing <= next_row
        and (spot.y + items[spot.item].height + spacing <= y
          or spot.x + items[spot.item].width + spacing <= x)
    }

    area = items[done.items]
    if x + area.width > room.width {
      x = 0
      y = next_row
    }

    // What's too tall for this row is too tall for a lower one.
    if y + area.height > room.height { break }

    spots.push(Spot { item: done.items, x, y })
    x += area.width + spacing
    next_row = max(next_row, y + area.height + spacing)
    done.items += 1
    if done.items == items.size { done = Progress { copies: done.copies + 1 } }
  }

  spots
}
