// The sliderule command: reads the command line, and prints or saves what was asked for.
import cli
import io
import system { Setting }
import ./circular
import ./constants { ConstantList, Known }
import ./engraving { Style }
import ./enlargements { Enlargement }
import ./listings
import ./pages { Copies, max_files }
import ./papers { Paper }
import ./printouts { Printout }
import ./refusals { Refusal }
import ./rules { Rule }
import ./scales { Scale, ScaleList }
import ./sheets
import ./sizes { Extent, MinGap, max_extent }
import ./straight
import ./svg

// Makes slide rules to print on card. All sizes are in millimeters.
data Options {
  out: cli.File?,     // save to this file, in place of printing
  gap: MinGap = 0.5,  // the least distance between two ticks
  // the constants to mark: pi, e, root2, radian, or your own, as in g=9.81
  constants: ConstantList = ConstantList { constants: [Known.pi.constant(), Known.e.constant()] },
  command: Command,
}

type Command =
  | straight(Straight)                // draw the parts of a straight rule, as SVG
  | circular(Circular)                // draw the parts of a circular rule, as SVG
  | scales                            // list the scales that a rule can carry
  | stretches(scale: Scale, Listing)  // list the stretches of a straight scale, with their steps
  | ticks(scale: Scale, Listing)      // list the ticks of a straight scale, with their places

data Straight {
  length: Extent = 250,  // the length of the scales
  top: ScaleList = ScaleList { scales: [:k, :a] },  // the fixed scales above the slide
  slide: ScaleList = ScaleList { scales: [:b, :s, :ci, :c] },  // the sliding scales
  bottom: ScaleList = ScaleList { scales: [:d, :l] },  // the fixed scales below the slide
  enlarge: Enlargement = 1,  // draw the parts this many times as large, from 1 to 10
  part: List<Text>,  // draw only this part: body, slide, cursor, straps or guide
  paper: Paper?,  // save pages for this paper: a4, a3, letter, legal, or as in 210x297
  copies: Copies?,  // how many rules to put on the pages, from 1 (the default) to 200
}
  where not slide.scales.is_empty(), "--slide needs a scale",
    not (top.scales.is_empty() and bottom.scales.is_empty()), "--top or --bottom needs a scale",
    length * enlarge <= max_extent, "--enlarge takes the length over 10000 mm"

data Circular {
  diameter: Extent = 140,  // the diameter of the base
  base: ScaleList = ScaleList { scales: [:l, :a, :d] },  // the fixed scales, from the outside in
  dial: ScaleList = ScaleList { scales: [:c, :ci, :s] },  // the turning scales, from the outside in
  enlarge: Enlargement = 1,  // draw the parts this many times as large, from 1 to 10
  part: List<Text>,  // draw only this part: base, dial, cursor or guide
  paper: Paper?,  // save pages for this paper: a4, a3, letter, legal, or as in 210x297
  copies: Copies?,  // how many rules to put on the pages, from 1 (the default) to 200
}
  where not base.scales.is_empty(), "--base needs a scale",
    not dial.scales.is_empty(), "--dial needs a scale",
    diameter * enlarge <= max_extent, "--enlarge takes the diameter over 10000 mm"

data Listing {
  length: Extent = 250,  // the length of the scale
}

Options is cli.Cli {
  out as "-o --out FILE",
  gap as "-g --gap MM",
  constants as "-c --constants LIST",
  command as "COMMAND"
}

Straight is cli.Cli {
  length as "-l --length MM",
  top as "--top SCALES",
  slide as "--slide SCALES",
  bottom as "--bottom SCALES",
  enlarge as "--enlarge N",
  part as "-p --part NAME",
  paper as "--paper SIZE",
  copies as "--copies N"
}

Circular is cli.Cli {
  diameter as "-d --diameter MM",
  base as "--base SCALES",
  dial as "--dial SCALES",
  enlarge as "--enlarge N",
  part as "-p --part NAME",
  paper as "--paper SIZE",
  copies as "--copies N"
}

Listing is cli.Cli { length as "-l --length MM" }

fn Straight.rule(self, style: Style) -> straight.Rule {
  straight.Rule {
    length: @length,
    style,
    top: @top.scales,
    slide: @slide.scales,
    bottom: @bottom.scales,
    enlargement: @enlarge,
  }
}

fn Circular.rule(self, style: Style) -> circular.Rule {
  circular.Rule {
    diameter: @diameter,
    style,
    base: @base.scales,
    dial: @dial.scales,
    enlargement: @enlarge,
  }
}

// What --paper asks for. `stem` is how the name of each file begins.
data PrintJob { paper: Paper, copies: Copies, stem: Setting }

fn print_job(paper: Paper?, copies: Copies?, out: cli.File?) -> PrintJob? {
  if paper is none and copies is not none { fail Refusal.copies_without_paper }
  chosen = try paper
  file = out else fail Refusal.paper_without_file
  stem = stem_of(file.setting()) else fail Refusal.paper_without_file
  PrintJob { paper: chosen, copies: copies else 1, stem }
}

// Returns none if the path can only be a folder's.
fn stem_of(path: Setting) -> Setting? {
  if path.split('/').last() is some("" | "." | "..") { return none }
  if path.ends_with(".svg") { path.with_extension("") } else { path }
}

// What to print or save, and what to tell the user about it.
data Output { content: Content, warnings: List<Text> = [] }
type Content = text(Text) | pages(Printout, stem: Setting)

// Draws the parts that are named, or all of them if none is.
fn picture_of(rule: Rule, names: [Text], on_paper: PrintJob?) -> Output {
  kit = rule.kit(names)
  var warnings = kit.cards.flat_map(card => card.omissions)
  job = on_paper
    else return Output { content: :text(svg.of_sheet(sheets.arrange(kit.for_sheet()))), warnings }

  printout = Printout(kit, job.paper, job.copies)
  if rule.split_warning(names, job.paper, job.copies) is some(warning) { warnings.push(warning) }
  Output { content: :pages(printout, job.stem), warnings }
}

fn output_of(given: Options) -> Output {
  style = Style { min_gap: given.gap, constants: given.constants.to_mark() }
  match given.command {
    :straight(options) => {
      job = print_job(options.paper, options.copies, given.out)
      picture_of(:straight(options.rule(style)), options.part, job)
    }
    :circular(options) => {
      job = print_job(options.paper, options.copies, given.out)
      picture_of(:circular(options.rule(style)), options.part, job)
    }
    :scales => Output { content: :text(listings.of_scales()) }
    :stretches(scale, listing) => Output {
      content: :text(listings.of_stretches(scale, listing.length, style.min_gap)),
    }
    :ticks(scale, listing) => Output {
      content: :text(listings.of_ticks(scale, listing.length, style.min_gap)),
    }
  }
}

fn deliver(content: Content, out: Path?) {
  match content {
    :text(text) => io.save_or_print(out, add => add(text))
    :pages(printout, stem) => {
      for number in 1..=printout.file_count() {
        io.save(page_path(stem, number), svg.of_sheet(printout.sheet(number)))
      }

      warn_of_later_pages(stem, printout.file_count())
      io.with_stdout(add => add(printout.listing(number => page_name(stem, number))))
    }
  }
}

fn page_path(stem: Setting, number: Int) -> Path { "{stem}-{number}.svg" }

// The path as the user is shown it.
fn page_name(stem: Setting, number: Int) -> Text { "{stem}-{number}.svg" }

// An earlier rule may have had more pages. A name that can't be looked up counts as free.
fn warn_of_later_pages(stem: Setting, last_saved: Int) {
  var taken = List<Text>()
  for number in last_saved + 1..=max_files {
    is_taken = io.exists(page_path(stem, number)) catch _ { false }
    if is_taken { taken.push(page_name(stem, number)) }
  }

  if not taken.is_empty() {
    warn("already there, and not part of this rule: {taken.join(", ")}")
  }
}

fn warn(warning: Str) { Log.line("sliderule: {system.unquoted_line(warning)}") }

fn main() -> u8 {
  // The limits can't name the files beside --out, so they allow any. This narrows that.
  claim never uses files except [io.save, io.save_or_print, io.exists]

  // Nothing is saved for a command that's refused.
  claim before io.save(_, _) { output_of returned _ }
  claim before io.save_or_print(_, _) { output_of returned _ }

  options = cli.read<Options>("sliderule") catch e { return cli.report(e) }
  output = output_of(options) catch refusal {
    return io.report(2, "sliderule: {system.unquoted_line(refusal.message())}")
  }

  for warning in output.warnings { warn(warning) }
  deliver(output.content, options.out?.path()) catch e { return io.report(1, "sliderule: {e}") }
  0
}
