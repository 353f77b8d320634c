// Reads what the author wrote: book.json, and the chapters that it lists.
import io
import json { Json }
import ./folios { Numerals }
import ./links
import ./pages { Columns, Format, Rows }
import ./reports { Digest }

// book.json. The chapters in `front` come first, and are numbered in roman.
data Contents {
  width: Columns = 60,
  lines: Rows = 40,
  front: List<Text> = [],
  chapters: List<Text> = [],
}

Contents is Json

pub data Source { name: Text, digest: Digest, format: Format }

// The book as it stood at one reading. Any edit that matters gives a different value.
pub data Manuscript { width: Columns, sources: List<Source> }

// Something that the author has to mend.
pub data BookError { messages: List<Text> }

// All that the program writes is in this folder.
pub fn layout_folder(book: Path) -> Path { "{book}/layout" }

pub fn read(book: Path) -> Manuscript {
  path: Path = "{book}/book.json"
  links.check_contents(book, path)
  contents = json.decode_strict<Contents>(io.read(path)) catch json.Error(e) {
    fail contents_error("{e}")
  }

  var sources = List<Source>(), names = Set<Text>()
  for position, name in contents.front + contents.chapters {
    if not names.add(name) { fail contents_error("{name} is listed twice") }
    numerals: Numerals = if position < contents.front.size { :roman } else { :arabic }
    format = Format { width: contents.width, lines: contents.lines, numerals }
    sources.push(Source { name, digest: reports.digest(read_chapter(book, name)), format })
  }

  if sources.is_empty() { fail contents_error("it lists no chapters") }
  Manuscript { width: contents.width, sources }
}

pub fn read_chapter(book: Path, name: Str) -> List<u8> {
  claim if succeeds {
    any io.read(from, _) returned whole { book.inside(name) == from and result == whole }
  }

  path = book.inside(name) else fail contents_error(
    "\"{name}\" should be a path below the book's folder, such as part1/cells.txt"
  )

  links.check_chapter(book, name, path)
  if io.is_within(path, layout_folder(book)) {
    fail contents_error("{name} is in the layout folder, where it could be overwritten")
  }

  io.read(path)
}

// Names this version of the whole book.
pub fn Manuscript.edition(self) -> Digest { reports.digest("{@sources}") }

fn contents_error(message: Str) -> BookError { BookError { messages: ["book.json: {message}"] } }
