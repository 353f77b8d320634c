// These tests run the real main, as one or more processes on a simulated machine.
import server/scenarios { CommandResult, read_file, remove_file, run_command, write_file }
import ./samples { filler, flipping_text }

const book_file = "bk/layout/book.txt"

fn write_contents(lists: Str) {
  write_file("bk/book.json", "\{\"width\": 20, \"lines\": 4, {lists}}")
}

// Starts with a book of three short chapters, of which the first refers to the last.
fn with_book(scene: fn()) {
  scenarios.run(main, autostart: false, () => {
    write_contents(`"chapters": ["a", "b", "c"]`)
    write_file("bk/a", `Go to {page:x}.`)
    write_file("bk/b", "Middle")
    write_file("bk/c", `End{label:x}`)
    scene()
  })
}

// Runs one worker, and returns what it printed, without its process id.
fn work() -> List<Text> {
  ran = run_command("work bk")
  expect ran.exit_code == 0 and ran.stderr == ""
  ran.stdout.lines().map(
    line => Text(if line.starts_with("worker ") { line.cut_text(": ").1 else "" } else { line })
  )
}

fn published() -> Text { read_file(book_file) else "" }

test "one worker lays out, corrects and publishes a book" with scenarios {
  with_book(() => {
    expect work() == [
      "laid out a on 2 pages (it's new)",
      "laid out b on 2 pages (it's new)",
      "laid out c on 2 pages (it's new)",
      `laid out a on 2 pages ({label:x} moved)`,
      "laid out b on 2 pages (its first page moved)",
      "laid out c on 2 pages (its first page moved)",
      "published the book",
      "settled: 3 chapters on 6 pages, in bk/layout/book.txt",
    ]
    expect published().split('\u{c}').map(page => page.words().list().join(" "))
      == ["Go to 5. 1", "2", "Middle 3", "4", "End 5", "6"]
  })
}

test "only stale chapters are laid out again" with scenarios {
  with_book(() => {
    _ = work()
    expect work() == ["settled: 3 chapters on 6 pages, in bk/layout/book.txt"]

    write_file("bk/b", "Centre")
    expect work()[..2] == ["laid out b on 2 pages (its text changed)", "published the book"]

    write_file("bk/b", filler(9))
    expect work()[..4] == [
      "laid out b on 4 pages (its text changed)",
      `laid out a on 2 pages ({label:x} moved)`,
      "laid out c on 2 pages (its first page moved)",
      "published the book",
    ]
    expect published().starts_with("Go to 7.")
  })
}

test "a reference that keeps flipping gets extra room, and the book settles" with scenarios {
  with_book(() => {
    write_contents(`"front": ["a"], "chapters": ["b"]`)
    write_file("bk/a", flipping_text())
    expect work().last_items(2) == [
      `a: {page:x} kept flipping, so 4 columns are reserved for ix`,
      "settled: 2 chapters on 12 pages, in bk/layout/book.txt",
    ]
    expect work().size == 2
  })
}

test "a mistake is reported, and leaves the last book in place" with scenarios {
  with_book(() => {
    _ = work()
    before = published()
    (text, message) = each(
      (`End`, `chapters: a: {page:x} has no label in any chapter`),
      (`End{label:x} {label:x}`, `chapters: c: {label:x} is already in c`),
      ("End\n\{label x}", `chapters: c:2: expected {label:NAME}, {page:NAME}, or {{ for a brace`),
    )
    write_file("bk/c", text)
    ran = run_command("work bk")
    expect ran.exit_code == 1 and ran.stderr == "{message}\n" and not ran.stdout.contains("settled")
    expect published() == before
  })
}

test "a file that can't be read is named" with scenarios {
  with_book(() => {
    remove_file("bk/b")
    expect run_command("work bk")
      == CommandResult { exit_code: 2, stderr: "chapters: \"bk/b\": no such file or folder\n" }
    expect run_command("work elsewhere").exit_code == 2
  })
}
