// A print job is what --paper asks for: a rule's pages, their files, and what to warn of.
import cli
import ./options { Request }
import ./page_files { PageFiles }
import ./pages { Copies }
import ./papers { Paper }
import ./printouts { Printout }
import ./refusals { Refusal }
import ./rules { Rule }
import ./sizes { Mm }
import ./warnings

pub data PrintJob {
  rule: Rule,
  part_names: List<Text>,
  paper: Paper,
  copies: Copies,
  files: PageFiles,
}

// Returns none if no paper was asked for.
pub fn of_request(request: Request, out: cli.File?) -> PrintJob? {
  Request { rule, part_names, paper, copies } = request
  if paper is none and copies is not none { fail Refusal.copies_without_paper }
  chosen_paper = try paper
  file = out else fail Refusal.paper_without_file
  files = page_files.beside(file.setting()) else fail Refusal.paper_without_file
  PrintJob { rule, part_names, paper: chosen_paper, copies: copies else 1, files }
}

pub fn PrintJob.printout(self) -> Printout { Printout(@rule.kit(@part_names), @paper, @copies) }

pub fn PrintJob.warnings_for(self, printout: Printout) -> List<Text> {
  if not printout.is_split { return printout.omissions }
  printout.omissions + [warnings.split(@rule.size_option(), @suggested_size())]
}

// The largest size that needs no splitting, unless the job would be refused there.
fn PrintJob.suggested_size(self) -> Int? {
  size = try @largest_whole_size()

  // The rule is really made at that size, so that no reason to refuse it is missed.
  _ = PrintJob { ..self, rule: @rule.resized(Mm(size)) }.printout() catch _ { return none }
  size
}

// The largest length or diameter, in whole millimeters, at which the chosen cards fit the paper.
fn PrintJob.largest_whole_size(self) -> Int? {
  for size in reverse 1..=@rule.size().to_int(:floor) {
    blanks = @rule.resized(Mm(size)).blanks(@part_names) else continue
    if printouts.fit_whole(blanks, @paper) { return size }
  }

  none
}
