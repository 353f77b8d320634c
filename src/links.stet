// Finds symbolic links that lead out of the book's folder, without looking outside it.
//
// It's the limits in package.stet that keep the program in. But when they deny a link, the runtime
// prints advice for a programmer, so this finds it first and has a message for the author.
import file_details
import io
import system

pub data LinkError { path: Text, is_in_linked_folder: Bool }

pub LinkError is Shown {
  fn text(self) -> LogLine {
    if @is_in_linked_folder {
      "\"{system.unquoted_line(@path)}\": it's reached through a link that leads out of the book's folder"
    } else {
      "\"{system.unquoted_line(@path)}\": it's a link that leads out of the book's folder"
    }
  }
}

// How a link leaves the book's folder, and the names that are left of its path then.
data Exit { by: Way, names: List<Text> }
type Way = parent_folder | absolute_path

// Where a path leads. `unknown` is for a missing file, a loop or any other failure, which reading
// will report.
type End = inside | outside(Exit) | unknown

// Which file the path is for, since they have different rules.
type Role = chapter | contents

// Linux gives up on a path after this many.
const most_links = 40

// Links that name each other could keep the search for a way back going for ever.
const most_paths = 1000

pub fn check_chapter(book: Path, name: Str, path: Path) {
  if is_allowed(book, name, path, :chapter) { return }
  (folder, file) = name.cut_last('/')
  is_in_linked_folder = file is not none and follow(book, folder) is :outside(_)
  fail LinkError { path: path.display(), is_in_linked_folder }
}

pub fn check_contents(book: Path, path: Path) {
  if is_allowed(book, "book.json", path, :contents) { return }
  fail LinkError { path: path.display(), is_in_linked_folder: false }
}

// A link that leaves the book is refused, unless it comes back. Only the runtime can tell that, and
// it prints its advice if the answer is no. So it's only asked about a link that seems to.
fn is_allowed(book: Path, name: Str, path: Path, role: Role) -> Bool {
  match follow(book, name) {
    :inside | :unknown => true
    :outside(exit) => seems_to_come_back(book, name, exit, role) and really_comes_back(book, path)
  }
}

// Returns true if the link would lead to a file in the book, were it to come back in one of the
// ways that its role allows. Another link may take it out again on the way.
fn seems_to_come_back(book: Path, name: Str, take first_exit: Exit, role: Role) -> Bool {
  var exits: List<Exit> = [first_exit], followed = Set.of([Text(name)])
  while not exits.is_empty() {
    for guess in ways_back(book, exits.remove(0), role) {
      if not followed.add(guess) { continue }
      if followed.size > most_paths { return false }
      match follow(book, guess) {
        :inside => return true
        :outside(exit) => exits.push(exit)
        :unknown => {}
      }
    }
  }

  false
}

// Returns the rest of the path after each folder that may be the book's.
fn ways_back(book: Path, exit: Exit, role: Role) -> List<Text> {
  var guesses = List<Text>()
  for i in 1..exit.names.size {
    may_be_book = match role {
      // book.json may leave the book's folder and come back by any way, as ../book/print.json does.
      :contents => true

      // A chapter may not leave it at any point. But an absolute link may name that folder as the
      // command line did, which can be by way of another link.
      :chapter => exit.by is :absolute_path and ends_as_given(exit.names[..i], book)
    }

    if may_be_book { guesses.push(exit.names[i..].join("/")) }
  }

  guesses
}

// Returns true if the folder's last names are those that the command line gave for the book.
fn ends_as_given(folder: [Text], book: Path) -> Bool {
  given = names_in(book.display()).filter(name => name != "..")
  not given.is_empty() and folder.last_items(given.size) == given
}

// The limits deny a path that ends outside the book.
fn really_comes_back(book: Path, path: Path) -> Bool {
  io.is_within(path, book) catch io.Error { reason: :denied, .. } { false }
}

// Follows a path below the book's folder, link by link, as far as it stays there.
fn follow(book: Path, path: Str) -> End {
  var passed = List<Text>(), ahead = names_in(path), link_count = 0
  while not ahead.is_empty() {
    name = ahead.remove(0)
    if name == ".." {
      if passed.pop() is none { return :outside(Exit { by: :parent_folder, names: ahead }) }
      continue
    }

    passed.push(name)
    here = book.inside(passed.join("/")) else return :unknown
    details = (file_details.metadata(here, follow: false) catch _ { none }) else return :unknown
    if details.kind is not :link { continue }

    _ = passed.pop()
    link_count += 1
    if link_count > most_links { return :unknown }
    target = system.decode_file_name(file_details.link_target(here) catch _ { return :unknown })
    var names = names_in(target)
    if target.starts_with("/") {
      names =
        below(book, names) else return :outside(Exit { by: :absolute_path, names: names + ahead })
      passed.clear()
    }

    ahead = names + ahead
  }

  :inside
}

// Returns the rest of an absolute path's names, if they begin with those of the book's folder.
fn below(book: Path, names: [Text]) -> List<Text>? {
  first_up = names.find("..") else names.size
  start = book.relative_path_of("/{names[..first_up].join("/")}") catch _ { return none }
  names_in(start) + names[first_up..]
}

fn names_in(path: Str) -> List<Text> {
  path.split('/').filter(name => name is not "" | ".").map(name => Text(name))
}
