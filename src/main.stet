// The sliderule command: reads the command line, and prints or saves what was asked for.
import cli
import io
import system { Setting }
import ./engraving { Style }
import ./listings
import ./options { Options, Request }
import ./pages { Copies, max_files }
import ./papers { Paper }
import ./printouts { Printout }
import ./refusals { Refusal }
import ./sheets
import ./svg

// What --paper asks for. `stem` is how the name of each file begins.
data PrintJob { paper: Paper, copies: Copies, stem: Setting }

fn print_job(paper: Paper?, copies: Copies?, out: cli.File?) -> PrintJob? {
  if paper is none and copies is not none { fail Refusal.copies_without_paper }
  chosen = try paper
  file = out else fail Refusal.paper_without_file
  stem = stem_of(file.setting()) else fail Refusal.paper_without_file
  PrintJob { paper: chosen, copies: copies else 1, stem }
}

// Returns none if the path can only be a folder's.
fn stem_of(path: Setting) -> Setting? {
  if path.split('/').last() is some("" | "." | "..") { return none }
  if path.ends_with(".svg") { path.with_extension("") } else { path }
}

// What to print or save, and what to tell the user about it.
data Output { content: Content, warnings: List<Text> = [] }
type Content = text(Text) | pages(Printout, stem: Setting)

fn picture_of(request: Request, out: cli.File?) -> Output {
  (rule, names) = (request.rule, request.part_names)
  on_paper = print_job(request.paper, request.copies, out)
  kit = rule.kit(names)
  var warnings = kit.cards.flat_map(card => card.omissions)
  job = on_paper
    else return Output { content: :text(svg.of_sheet(sheets.arrange(kit.for_sheet()))), warnings }

  printout = Printout(kit, job.paper, job.copies)
  if rule.split_warning(names, job.paper, job.copies) is some(warning) { warnings.push(warning) }
  Output { content: :pages(printout, job.stem), warnings }
}

fn output_of(given: Options) -> Output {
  style = Style { min_gap: given.gap, constants: given.constants.to_mark() }
  match given.command {
    :straight(straight) => picture_of(straight.request(style), given.out)
    :circular(circular) => picture_of(circular.request(style), given.out)
    :scales => Output { content: :text(listings.of_scales()) }
    :stretches(scale, listing) => Output {
      content: :text(listings.of_stretches(scale, listing.length, style.min_gap)),
    }
    :ticks(scale, listing) => Output {
      content: :text(listings.of_ticks(scale, listing.length, style.min_gap)),
    }
  }
}

fn deliver(content: Content, out: Path?) {
  match content {
    :text(text) => io.save_or_print(out, add => add(text))
    :pages(printout, stem) => {
      for number in 1..=printout.file_count() {
        io.save(page_path(stem, number), svg.of_sheet(printout.sheet(number)))
      }

      warn_of_later_pages(stem, printout.file_count())
      io.with_stdout(add => add(printout.listing(number => page_name(stem, number))))
    }
  }
}

fn page_path(stem: Setting, number: Int) -> Path { "{stem}-{number}.svg" }

// The path as the user is shown it.
fn page_name(stem: Setting, number: Int) -> Text { "{stem}-{number}.svg" }

// An earlier rule may have had more pages. A name that can't be looked up counts as free.
fn warn_of_later_pages(stem: Setting, last_saved: Int) {
  var taken = List<Text>()
  for number in last_saved + 1..=max_files {
    is_taken = io.exists(page_path(stem, number)) catch _ { false }
    if is_taken { taken.push(page_name(stem, number)) }
  }

  if not taken.is_empty() {
    warn("already there, and not part of this rule: {taken.join(", ")}")
  }
}

fn warn(warning: Str) { Log.line("sliderule: {system.unquoted_line(warning)}") }

fn main() -> u8 {
  // The limits can't name the files beside --out, so they allow any. This narrows that.
  claim never uses files except [io.save, io.save_or_print, io.exists]

  // Nothing is saved for a command that's refused.
  claim before io.save(_, _) { output_of returned _ }
  claim before io.save_or_print(_, _) { output_of returned _ }

  given = cli.read<Options>("sliderule") catch e { return cli.report(e) }
  output = output_of(given) catch refusal {
    return io.report(2, "sliderule: {system.unquoted_line(refusal.message())}")
  }

  for warning in output.warnings { warn(warning) }
  deliver(output.content, given.out?.path()) catch e { return io.report(1, "sliderule: {e}") }
  0
}
