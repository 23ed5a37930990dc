// Helpers that read what the command printed or saved, for tests.
import server/scenarios { read_file, run_command }

// All the text on a sheet, so that a sentence can be found wherever its lines break.
pub fn prose_of(arguments: Str) -> Text { prose_in(run_command(arguments).stdout) }

pub fn prose_in(sheet: Str) -> Text {
  sheet.lines().filter_map(line => (try line.strip_suffix("</text>")).cut('>').1).join(" ")
}

// A page that was saved. Every page has one bar.
pub fn page(name: Str) -> Text {
  source = read_file(name) else panic("it was saved")
  expect source.count(`id="bar"`) == 1 and prose_in(source).count("this bar") == 1
  source
}

// What a sheet draws for one of its parts, or for one of its scales.
pub fn drawn_after(source: Str, opening: Str, ending: Str) -> Text {
  rest = source.cut_text(opening).1 else panic("it's on the sheet")
  (rest.cut('\n').1 else panic("a group has lines")).cut_text(ending).0
}

pub fn part_in(source: Str, name: Str) -> Text { drawn_after(source, "<g id=\"{name}\"", "<g id=") }

pub fn split_warning(size: Str) -> Text {
  "sliderule: parts were split to fit the paper. They'd fit whole at a {size} mm\n"
}
