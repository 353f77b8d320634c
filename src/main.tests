// Helpers for the tests in scenes/, which run the real main, as one or more processes on a
// simulated machine. The book is in the folder bk.
import sim
import tasks
import server/scenarios { CommandResult, read_file, remove_file, run_command, write_file }
import ./proofreader { citation, target }
import ./reports
import ./samples { filler }

pub const book_file = "bk/layout/book.txt"

pub fn galley_file(chapter: Str) -> Text {
  "bk/layout/galleys/{reports.digest(chapter).first_bytes(16)}-{chapter}"
}

pub fn write_contents(lists: Str) {
  write_file("bk/book.json", "\{\"width\": 20, \"lines\": 4, {lists}}")
}

pub fn write_chapters(texts: [Text]) {
  for i, name in ["a", "b", "c"] { write_file("bk/{name}", texts[i]) }
}

// Starts with a book of three short chapters, of which the first refers to the last.
pub fn with_book(scene: fn()) {
  scenarios.run(main, autostart: false, other_programs: _ => main(), () => {
    write_contents(`"chapters": ["a", "b", "c"]`)
    write_file("bk/a", `Go to {page:x}.`)
    write_file("bk/b", "Middle")
    write_file("bk/c", `End{label:x}`)
    scene()
  })
}

// Two chapters of front matter and one more, which all refer to each other. `growth` lengthens the
// first.
pub fn linked_chapters(growth: Int) -> List<Text> {
  [
    "START abcdefgh {citation("y")}\n{filler(6 + growth)}{citation("z")}{target("x")}",
    "START {citation("z")}\n{filler(3)}{target("y")}",
    "START {target("z")}{citation("x")}{citation("y")}",
  ]
}

pub fn with_linked_book(scene: fn()) {
  with_book(() => {
    write_contents(`"front": ["a", "b"], "chapters": ["c"]`)
    write_chapters(linked_chapters(0))
    scene()
  })
}

// Runs one worker, and returns what it printed, without its process id.
pub fn work() -> List<Text> {
  ran = run_command("work bk")
  expect ran.exit_code == 0 and ran.stderr == ""
  ran.stdout.lines().map(
    line => Text(if line.starts_with("worker ") { line.cut_text(": ").1 else "" } else { line })
  )
}

// Returns the lines that `index` prints.
pub fn index_lines() -> List<Text> {
  ran = run_command("index bk")
  expect ran.exit_code == 0 and ran.stdout.ends_with("\n")
  ran.stdout.lines().map(line => Text(line))
}

pub fn run_workers(count: Int) -> List<CommandResult> {
  tasks.map_index(count, _ => run_command("work bk"))
}

// Settles the book with two workers that race, and that may be killed at any point. Returns the
// runs of those that survived.
pub fn work_despite_kills() -> List<CommandResult> {
  runs = simulate(only: [:process_crash], () => run_workers(2))
  survivors = runs.filter(ran => ran.exit_code != 137)
  expect survivors.all(ran => ran.exit_code == 0)
  if survivors.is_empty() { _ = work() }  // The simulation may kill both.
  survivors
}

// When an edit was saved. It's not saved at all if the run was over by then.
pub type Saved = before_publishing | after_publishing | not_at_all

// Has `command` publish a settled book again, and saves `text` as that chapter meanwhile. The test
// is repeated with the edit just before each of the command's file operations.
pub fn edit_during(
  command: concurrent fn() -> List<Text>,
  chapter: Str,
  text: Str,
) -> (List<Text>, Saved) {
  _ = work()
  remove_file(book_file)
  operation = each(1..=130)
  (printed, saved) = sim.pause_at_file_operation(operation, 1m, command, _ => {
    write_file("bk/{chapter}", text)
    if read_file(book_file) is none { Saved.before_publishing } else { Saved.after_publishing }
  })

  if operation == 130 { expect saved is none }  // So no operation was left out.
  (printed, saved else :not_at_all)
}

pub fn published() -> Text { read_file(book_file) else "" }

// Each page's lines and foot, without blank lines, and with a slash between them.
pub fn published_pages() -> List<Text> {
  published().split('\u{c}').map(page => {
    page.lines().filter(line => not line.is_empty()).map(line => line.trim()).join("/")
  })
}
