// Puts a rule on real paper: which way up the pages are, what's on each, and how many to print.
import ./drawings { Part, Point }
import ./guides
import ./kits { Kit }
import ./pages { Copies, Page }
import ./papers { Area, Orientation, Paper, margin, millimeters }
import ./pieces { Piece }
import ./sheets { Placed, Sheet }

// From the paper's edge up to the bar's words, in millimeters. That puts them below the 3 mm that
// ink may stick out of the room, and the bar above the 5 mm that a printer may not reach.
const footer_height = 10.8

// A kit as it's cut up for pages that are one way up. Each piece has the index of its part.
data Plan {
  orientation: Orientation,
  room: Area,
  parts: List<Part>,
  pieces: List<(Int, Piece)>,
  is_split: Bool,
}

fn Plan.new(kit: Kit, paper: Paper, orientation: Orientation) -> Plan {
  room = paper.room(orientation)
  is_split = not all_fit(kit.cards, room)
  var parts = copy kit.cards
  if kit.guide is some(guide) {
    parts.push(guide.for_page(millimeters(room.width), has_pieces: is_split))
  }

  var cut = List<(Int, Piece)>()
  for index, part in parts {
    for piece in pieces.of_part(part, room) { cut.push((index, piece)) }
  }

  Plan { orientation, room, parts, pieces: cut, is_split }
}

fn all_fit(parts: [Part], room: Area) -> Bool {
  parts.all(part => papers.area_of(part).fits_in(room))
}

// Says whether the parts fit the paper without being split, all of them the same way up.
pub fn fit_whole(parts: [Part], paper: Paper) -> Bool {
  Orientation.all.any(orientation => all_fit(parts, paper.room(orientation)))
}

fn Plan.areas(self) -> List<Area> { @pieces.map(((_, piece)) => piece.area()) }

// Fewer parts and pieces are better, and then fewer sheets.
fn Plan.cost(self, copies: Copies) -> (Int, Int) {
  (@pieces.size, pages.count_sheets(@areas(), @room, copies))
}

// `items` are the parts and pieces of one copy, and there's a page for each file.
pub type Printout {
  paper: Paper,
  orientation: Orientation,
  items: List<Part>,
  pages: List<Page>,
  pub readonly is_split: Bool,
  pub readonly omissions: List<Text>,
}

pub fn Printout.new(kit: Kit, paper: Paper, copies: Copies) -> Printout {
  (portrait, landscape) = (Plan(kit, paper, :portrait), Plan(kit, paper, :landscape))
  plan = if landscape.cost(copies) < portrait.cost(copies) { landscape } else { portrait }

  // This comes first, so that thousands of pieces aren't drawn only to be refused.
  laid_out = pages.lay_out(plan.areas(), plan.room, copies)
  items = plan.pieces.map(((index, piece)) => piece.cut_from(plan.parts[index]))
  Printout {
    paper,
    orientation: plan.orientation,
    items,
    pages: laid_out,
    is_split: plan.is_split,
    omissions: kit.omissions(),
  }
}

pub fn Printout.file_count(self) -> Int { @pages.size }

// Files are numbered from 1.
pub fn Printout.sheet(self, number: Int) -> Sheet {
  page = @paper.page(@orientation)
  (width, height) = (millimeters(page.width), millimeters(page.height))
  var parts = @pages[number - 1].spots.map(spot => Placed {
    part: @items[spot.item],
    corner: Point { x: millimeters(margin + spot.x), y: millimeters(margin + spot.y) },
  })

  (side, y) = (millimeters(margin), height - footer_height)
  label = guides.page_number(number, @file_count())
  parts.push(Placed { part: guides.lone_bar(), corner: Point { x: side, y } })
  parts.push(Placed { part: label, corner: Point { x: width - side - label.width, y } })
  Sheet { width, height, parts, is_page: true }
}

// Each file's name, how many of it to print, and what's on it.
pub fn Printout.listing(self, name_of: fn(Int) -> Text) -> Text {
  var text = ""
  for index, page in @pages {
    contents = page.spots.map(spot => @items[spot.item].name).join(", ")
    text.add("{name_of(index + 1)} x{page.prints}: {contents}\n")
  }

  text + "sheets: {@pages.sum(page => page.prints)}, {@orientation.name}\n"
}
