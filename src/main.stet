// The sliderule command: reads the command line, and prints or saves what was asked for.
import cli
import io
import system
import ./engraving { Style }
import ./listings
import ./options { Options, Request }
import ./page_files { PageFiles }
import ./pages { max_files }
import ./print_jobs
import ./printouts { Printout }
import ./sheets
import ./svg
import ./warnings

// What to print or save, and what to tell the user about it.
data Output { content: Content, warnings: List<Text> = [] }
type Content = text(Text) | pages(Printout, PageFiles)

fn output_of(given: Options) -> Output {
  style = Style { min_gap: given.gap, constants: given.constants.to_mark() }
  match given.command {
    :straight(straight) => picture_of(straight.request(style), given.out)
    :circular(circular) => picture_of(circular.request(style), given.out)
    :scales => Output { content: :text(listings.of_scales()) }
    :stretches(scale, listing) => Output {
      content: :text(listings.of_stretches(scale, listing.length, style.min_gap)),
    }
    :ticks(scale, listing) => Output {
      content: :text(listings.of_ticks(scale, listing.length, style.min_gap)),
    }
  }
}

fn picture_of(request: Request, out: cli.File?) -> Output {
  if print_jobs.of_request(request, out) is some(job) {
    printout = job.printout()
    return Output { warnings: job.warnings_for(printout), content: :pages(printout, job.files) }
  }

  kit = request.rule.kit(request.part_names)
  Output {
    warnings: kit.omissions(),
    content: :text(svg.of_sheet(sheets.arrange(kit.for_sheet()))),
  }
}

fn deliver(content: Content, out: Path?) {
  match content {
    :text(text) => io.save_or_print(out, add => add(text))
    :pages(printout, files) => {
      for number in 1..=printout.file_count() {
        io.save(files.file(number).path, svg.of_sheet(printout.sheet(number)))
      }

      warn_of_later_pages(files, printout.file_count())
      io.with_stdout(add => add(printout.listing(number => files.file(number).name)))
    }
  }
}

// An earlier rule may have had more pages. A name that can't be looked up counts as free.
fn warn_of_later_pages(files: PageFiles, last_saved: Int) {
  var taken = List<Text>()
  for number in last_saved + 1..=max_files {
    file = files.file(number)
    is_taken = io.exists(file.path) catch _ { false }
    if is_taken { taken.push(file.name) }
  }

  if not taken.is_empty() { warn(warnings.later_pages(taken)) }
}

fn warn(warning: Str) { Log.line("sliderule: {system.unquoted_line(warning)}") }

fn main() -> u8 {
  // The limits can't name the files beside --out, so they allow any. This narrows that.
  claim never uses files except [io.save, io.save_or_print, io.exists]

  // Nothing is saved for a command that's refused.
  claim before io.save(_, _) { output_of returned _ }
  claim before io.save_or_print(_, _) { output_of returned _ }

  given = cli.read<Options>("sliderule") catch e { return cli.report(e) }
  output = output_of(given) catch refusal {
    return io.report(2, "sliderule: {system.unquoted_line(refusal.message())}")
  }

  for warning in output.warnings { warn(warning) }
  deliver(output.content, given.out?.path()) catch e { return io.report(1, "sliderule: {e}") }
  0
}
