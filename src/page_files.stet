// Names the numbered files that pages are saved in, after the path that --out gives.
import system { Setting }

// `stem` is how each file's path begins.
pub type PageFiles { stem: Setting }

// Returns none if the path can only be a folder's.
pub fn beside(out: Setting) -> PageFiles? {
  if out.split('/').last() is some("" | "." | "..") { return none }
  PageFiles { stem: if out.ends_with(".svg") { try out.with_extension("") } else { out } }
}

// `name` is the path as the user wrote it.
pub data PageFile { path: Path, name: Text }

pub fn PageFiles.file(self, number: Int) -> PageFile {
  // Neither can be made from the other: a Text can't become a Path, and a Path gains or loses ./
  // when it's printed.
  PageFile { path: "{@stem}-{number}.svg", name: "{@stem}-{number}.svg" }
}
