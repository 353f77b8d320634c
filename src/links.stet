// Finds symbolic links that lead out of the book's folder, without looking outside it.
//
// It's the limits in package.stet that keep the program in. But when they deny a link, the runtime
// prints advice for a programmer, so this finds it first and has a message for the author.
import file_details
import io
import system

pub data LinkError { path: Text, is_in_linked_folder: Bool }

pub LinkError is Shown {
  fn text(self) -> LogLine {
    if @is_in_linked_folder {
      "\"{system.unquoted_line(@path)}\": it's reached through a link that leads out of the book's folder"
    } else {
      "\"{system.unquoted_line(@path)}\": it's a link that leads out of the book's folder"
    }
  }
}

// Where a path leads. `outside` has what was left of it then, which begins with a slash if it's
// absolute. `unknown` is for a missing file, a loop or any other failure, which reading will
// report.
type End = inside | outside(Text) | unknown

// Linux gives up on a path after this many.
const most_links = 40

// Links that name each other could keep the guessing going for ever.
const most_guesses = 1000

// A chapter's path may not leave the book's folder at any point. But an absolute link may name that
// folder as the command line did, which can be by way of another link.
pub fn check_chapter(book: Path, name: Str, path: Path) {
  given = names_in(book.display()).filter(part => part != "..")
  is_out = leads_out(book, name, path, (rest, before) => {
    rest.starts_with("/") and not given.is_empty() and before.last_items(given.size) == given
  })

  if not is_out { return }
  (folder, file) = name.cut_last('/')
  is_in_linked_folder = file is not none and follow(book, folder) is :outside(_)
  fail LinkError { path: path.display(), is_in_linked_folder }
}

// book.json's may leave it and come back by any way, as ../book/print.json does.
pub fn check_contents(book: Path, path: Path) {
  if leads_out(book, "book.json", path, (_, _) => true) {
    fail LinkError { path: path.display(), is_in_linked_folder: false }
  }
}

// A way back in can't be seen from here. So if the rest of the path is that of a file in the book,
// after names that `may_be_book`, the limits have to be asked after all.
fn leads_out(book: Path, name: Str, path: Path, may_be_book: fn(Str, [Text]) -> Bool) -> Bool {
  var guesses: List<Text> = [name], tried = 0
  while tried < min(guesses.size, most_guesses) {
    match follow(book, guesses[tried]) {
      :inside | :unknown if tried == 0 => return false
      :inside =>
        return not (io.is_within(path, book) catch io.Error { reason: :denied, .. } { false })
      :unknown => {}
      :outside(rest) => {
        names = names_in(rest)
        for i in 1..names.size {
          if may_be_book(rest, names[..i]) { _ = guesses.push_unique(names[i..].join("/")) }
        }
      }
    }

    tried += 1
  }

  true
}

fn follow(book: Path, path: Str) -> End {
  var passed = List<Text>(), ahead = names_in(path), link_count = 0
  while not ahead.is_empty() {
    name = ahead.remove(0)
    if name == ".." {
      if passed.pop() is none { return :outside(ahead.join("/")) }
      continue
    }

    passed.push(name)
    here = book.inside(passed.join("/")) else return :unknown
    details = (file_details.metadata(here, follow: false) catch _ { none }) else return :unknown
    if details.kind is not :link { continue }

    _ = passed.pop()
    link_count += 1
    if link_count > most_links { return :unknown }
    target = system.decode_file_name(file_details.link_target(here) catch _ { return :unknown })
    var names = names_in(target)
    if target.starts_with("/") {
      names = below(book, names) else return :outside("/{(names + ahead).join("/")}")
      passed.clear()
    }

    ahead = names + ahead
  }

  :inside
}

// Returns the rest of an absolute path's names, if they begin with those of the book's folder.
fn below(book: Path, names: [Text]) -> List<Text>? {
  first_up = names.find("..") else names.size
  start = book.relative_path_of("/{names[..first_up].join("/")}") catch _ { return none }
  names_in(start) + names[first_up..]
}

fn names_in(path: Str) -> List<Text> {
  path.split('/').filter(name => name is not "" | ".").map(name => Text(name))
}
