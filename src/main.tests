// These tests run the real main, as one or more processes on a simulated machine.
import sim
import tasks
import server/scenarios {
  CommandResult, read_file, remove_file, run_command, start_command, write_file,
}
import ./proofreader { citation, pointer, proofread, target }
import ./reports
import ./samples { filler, flipping_index, flipping_mark, flipping_text }

const book_file = "bk/layout/book.txt"

fn write_contents(lists: Str) {
  write_file("bk/book.json", "\{\"width\": 20, \"lines\": 4, {lists}}")
}

// Starts with a book of three short chapters, of which the first refers to the last.
fn with_book(scene: fn()) {
  scenarios.run(main, autostart: false, other_programs: _ => main(), () => {
    write_contents(`"chapters": ["a", "b", "c"]`)
    write_file("bk/a", `Go to {page:x}.`)
    write_file("bk/b", "Middle")
    write_file("bk/c", `End{label:x}`)
    scene()
  })
}

// Runs one worker, and returns what it printed, without its process id.
fn work() -> List<Text> {
  ran = run_command("work bk")
  expect ran.exit_code == 0 and ran.stderr == ""
  ran.stdout.lines().map(
    line => Text(if line.starts_with("worker ") { line.cut_text(": ").1 else "" } else { line })
  )
}

fn published() -> Text { read_file(book_file) else "" }

test "one worker lays out, corrects and publishes a book" with scenarios {
  with_book(() => {
    expect work() == [
      "laid out a on 2 pages (it's new)",
      "laid out b on 2 pages (it's new)",
      "laid out c on 2 pages (it's new)",
      `laid out a on 2 pages ({label:x} moved)`,
      "laid out b on 2 pages (its first page moved)",
      "laid out c on 2 pages (its first page moved)",
      "published the book",
      "settled: 3 chapters on 6 pages, in bk/layout/book.txt",
    ]
    expect published().split('\u{c}').map(page => page.words().list().join(" "))
      == ["Go to 5. 1", "2", "Middle 3", "4", "End 5", "6"]
  })
}

test "only stale chapters are laid out again" with scenarios {
  with_book(() => {
    _ = work()
    expect work() == ["settled: 3 chapters on 6 pages, in bk/layout/book.txt"]

    write_file("bk/b", "Centre")
    expect work()[..2] == ["laid out b on 2 pages (its text changed)", "published the book"]

    write_file("bk/b", filler(9))
    expect work()[..4] == [
      "laid out b on 4 pages (its text changed)",
      `laid out a on 2 pages ({label:x} moved)`,
      "laid out c on 2 pages (its first page moved)",
      "published the book",
    ]
    expect published().starts_with("Go to 7.")
  })
}

test "chapters whose paths end alike are kept apart" with scenarios {
  with_book(() => {
    write_contents(`"chapters": ["part1/introduction.txt", "part2/introduction.txt"]`)
    texts = ["START {citation("x")}", "START {target("x")}"]
    for i, text in texts { write_file("bk/part{i + 1}/introduction.txt", text) }
    _ = work()
    proofread(published(), texts)
  })
}

test "a no-break space after a label doesn't keep it from its heading" with scenarios {
  with_book(() => {
    write_contents(`"chapters": ["a"]`)
    write_file("bk/a", "Go to \{page:x}.\n\n\{label:x}\u{a0}\n\n# Floods\nWater")
    _ = work()
    expect published().split('\u{c}').map(page => page.words().list().join(" "))
      == ["Go to 2. 1", "Floods ====== Water 2"]
  })
}

test "a reference that keeps flipping gets extra room, and the book settles" with scenarios {
  with_book(() => {
    write_contents(`"front": ["a"], "chapters": ["b"]`)
    write_file("bk/a", flipping_text())
    expect work().last_items(2) == [
      `a: {page:x} kept flipping, so 4 columns are reserved for ix`,
      "settled: 2 chapters on 12 pages, in bk/layout/book.txt",
    ]
    expect work().size == 2
  })
}

test "a mistake is reported, and leaves the last book in place" with scenarios {
  with_book(() => {
    _ = work()
    before = published()
    (text, message) = each(
      (`End`, `chapters: a: {page:x} has no label in any chapter`),
      (`End{label:x} {label:x}`, `chapters: c: {label:x} is already in c`),
      (
        "End\n\{label x}",
        `chapters: c:2: expected {label:NAME}, {page:NAME}, {where:NAME}, {index:TERM}, {index-from:TERM}, {index-to:TERM}, {index}, or {{ for a brace`,
      ),
    )
    write_file("bk/c", text)
    ran = run_command("work bk")
    expect ran.exit_code == 1 and ran.stderr == "{message}\n" and not ran.stdout.contains("settled")
    expect published() == before
  })
}

test "a file that can't be read is named" with scenarios {
  with_book(() => {
    remove_file("bk/b")
    expect run_command("work bk")
      == CommandResult { exit_code: 2, stderr: "chapters: \"bk/b\": no such file or folder\n" }
    expect run_command("work elsewhere").exit_code == 2
  })
}

// Two chapters of front matter and one more, which all refer to each other. `growth` lengthens the
// first.
fn linked_chapters(growth: Int) -> List<Text> {
  [
    "START abcdefgh {citation("y")}\n{filler(6 + growth)}{citation("z")}{target("x")}",
    "START {citation("z")}\n{filler(3)}{target("y")}",
    "START {target("z")}{citation("x")}{citation("y")}",
  ]
}

fn write_chapters(texts: [Text]) {
  for i, name in ["a", "b", "c"] { write_file("bk/{name}", texts[i]) }
}

fn with_linked_book(scene: fn()) {
  with_book(() => {
    write_contents(`"front": ["a", "b"], "chapters": ["c"]`)
    write_chapters(linked_chapters(0))
    scene()
  })
}

fn run_workers(count: Int) -> List<CommandResult> {
  tasks.map_index(count, _ => run_command("work bk"))
}

// Settles the book with two workers that race, and that may be killed at any point. Returns the
// runs of those that survived.
fn work_despite_kills() -> List<CommandResult> {
  runs = simulate(only: [:process_crash], () => run_workers(2))
  survivors = runs.filter(ran => ran.exit_code != 137)
  expect survivors.all(ran => ran.exit_code == 0)
  if survivors.is_empty() { _ = work() }  // The simulation may kill both.
  survivors
}

// When an edit was saved. It's not saved at all if the run was over by then.
type Saved = before_publishing | after_publishing | not_at_all

// Has `command` publish a settled book again, and saves `text` as that chapter meanwhile. The test
// is repeated with the edit just before each of the command's file operations.
fn edit_during(
  command: concurrent fn() -> List<Text>,
  chapter: Str,
  text: Str,
) -> (List<Text>, Saved) {
  _ = work()
  remove_file(book_file)
  operation = each(1..=130)
  (printed, saved) = sim.pause_at_file_operation(operation, 1m, command, _ => {
    write_file("bk/{chapter}", text)
    if read_file(book_file) is none { Saved.before_publishing } else { Saved.after_publishing }
  })

  if operation == 130 { expect saved is none }  // So no operation was left out.
  (printed, saved else :not_at_all)
}

test "workers that race all agree, and just one of them publishes" with scenarios {
  with_linked_book(() => {
    runs = simulate(only: [], () => run_workers(3))
    expect runs.all(ran => ran.exit_code == 0 and ran.stdout.contains("settled"))
    expect runs.sum(ran => ran.stdout.count("published")) == 1
    expect runs.sum(ran => ran.stdout.count("it's new")) == 3
    proofread(published(), linked_chapters(0), 2)
  })
}

test "a reference that flips between chapters settles, whoever lays them out" with scenarios {
  with_linked_book(() => {
    // With "viii" the first chapter runs on to a third sheet, which moves the label to page x.
    texts = [
      "START abcdefghi {citation("y")}\n{filler(15)}",
      "START\n{filler(11)}{target("y")}",
      "START",
    ]
    write_chapters(texts)
    runs = simulate(only: [], () => run_workers(2))
    expect runs.all(
      ran => ran.exit_code == 0 and ran.stdout.contains("4 columns are reserved for x")
    )
    proofread(published(), texts, 2)
  })
}

test "an edit that's saved before the book is written is never missed" with scenarios {
  with_linked_book(() => {
    (_, saved) = edit_during(work, "a", linked_chapters(8)[0])
    if saved is not :before_publishing { _ = work() }
    proofread(published(), linked_chapters(if saved is :not_at_all { 0 } else { 8 }), 2)
  })
}

test "a worker that's killed at any point leaves its chapter to another" with scenarios {
  with_linked_book(() => {
    _ = work_despite_kills()
    proofread(published(), linked_chapters(0), 2)
  })
}

test "whatever fails, the book is the old or the new, and the next run finishes" with scenarios {
  with_linked_book(() => {
    _ = work()
    before = published()
    write_chapters(linked_chapters(8))
    ran = simulate(() => run_command("work bk"))
    if ran.exit_code == 0 or published() != before { proofread(published(), linked_chapters(8), 2) }
    expect ["a", "b", "c"].map(name => read_file("bk/{name}") else "") == linked_chapters(8)

    _ = work()
    proofread(published(), linked_chapters(8), 2)
  })
}

test "a galley that's damaged or lost is made again" with scenarios {
  with_linked_book(() => {
    _ = work()
    galley = "bk/layout/galleys/{reports.digest("b").first_bytes(16)}-b"
    saved = read_file(galley) else panic("it was posted")
    write_file(galley, each("", saved.first_bytes(saved.size - 9), saved.replace("START", "SMART")))
    expect work()[0] == "laid out b on 2 pages (it's new)"
    proofread(published(), linked_chapters(0), 2)
  })
}

type Name = x | y | z
type Fragment = word(WordSize) | lines(LineCount) | cite(Name) | point(Name) | paragraph
type WordSize = Int where 1 <= it <= 20
type LineCount = Int where 0 <= it <= 6
data Draft { before_label: Fragments, after_label: Fragments }
type Fragments = List<Fragment> where it.size <= 12
type FrontCount = Int where 0 <= it <= 2

fn text_of(fragments: Fragments) -> Text {
  fragments
    .map(fragment => match fragment {
      :word(size) => "{"w".repeat(size)} "
      :lines(count) => filler(count)
      :cite(name) => citation(name.name)
      :point(name) => pointer(name.name)
      :paragraph => "\n\n"
    })
    .join("")
}

test "any book settles correctly, and again after it's rewritten" (
  first: [Draft; 3],
  second: [Draft; 3],
  front_count: FrontCount,
) with scenarios {
  with_book(() => {
    names = [`"a"`, `"b"`, `"c"`]
    write_contents(
      "\"front\": [{names[..front_count].join(",")}], \"chapters\": [{names[front_count..].join(",")}]"
    )
    for drafts in [first, second] {
      texts = List.filled_by(3, i => {
        "START {text_of(drafts[i].before_label)}{target(Name.all[i].name)}{text_of(drafts[i].after_label)}"
      })

      write_chapters(texts)
      expect run_workers(2).all(ran => ran.exit_code == 0)
      proofread(published(), texts, front_count)
    }
  })
}

test "build settles the book, even if its helpers are killed" with scenarios {
  with_linked_book(() => {
    ran = simulate(only: [:process_crash], () => run_command("build bk --workers 3"))
    if ran.exit_code == 137 { return }  // It was killed itself.
    expect ran.exit_code == 0 and ran.stdout.count("settled") == 1
    proofread(published(), linked_chapters(0), 2)
  })
}

test "build reports a mistake once, however many workers meet it" with scenarios {
  with_book(() => {
    write_file("bk/b", `{page:}`)
    ran = run_command("build bk -j 3")
    expect ran.exit_code == 1 and read_file(book_file) is none
    expect ran.stderr
      == "chapters: b:1: a label's name is made of letters, digits, '-', '_' and '.'\n"
    expect run_command("build bk -j 0").exit_code == 2
  })
}

test "a helper lays out the chapters, and leaves them for another to publish" with scenarios {
  with_book(() => {
    expect run_command("assist bk").exit_code == 0 and read_file(book_file) is none
    expect work()[0] == "published the book"
  })
}

// Returns the lines that `index` prints.
fn index_lines() -> List<Text> {
  ran = run_command("index bk")
  expect ran.exit_code == 0 and ran.stdout.ends_with("\n")
  ran.stdout.lines().map(line => Text(line))
}

test "index does what work does, but its standard output is only the index" with scenarios {
  with_book(() => {
    write_file("bk/b", `Middle{index:half way}`)
    ran = run_command("index bk")
    expect ran.exit_code == 0 and ran.stdout == "half way, 3\n"
    expect ran.stderr.ends_with("book\nsettled: 3 chapters on 6 pages, in bk/layout/book.txt\n")
    expect published().starts_with("Go to 5.") and work().size == 1
    expect run_command("index elsewhere").exit_code == 2
  })
}

test "the index is sorted, and wrapped at the book's width" with scenarios {
  with_book(() => {
    write_contents(`"chapters": ["a"]`)
    write_file(
      "bk/a",
      `One {index:Zinc}{index:Newark}{index:turkey}{index:Émile}{index:New York}{index:Turkey}`
        + `{index:ember}{index:eon} {index:river ! mouth} {index:river!Delta} `
        + `{index:river!bank, left and right}{index:Darcy, Henry (1803-1858)}`
        + `{index:hydrometeorologically wet} two {{index:no}.`,
    )
    expect index_lines() == [
      "Darcy, Henry",
      "    (1803-1858), 1",
      "ember, 1",
      "Émile, 1",
      "eon, 1",
      "hydrometeorologicall",
      "    y wet, 1",
      "New York, 1",
      "Newark, 1",
      "river",
      "  bank, left and",
      "    right, 1",
      "  Delta, 1",
      "  mouth, 1",
      "Turkey, 1",
      "turkey, 1",
      "Zinc, 1",
    ]
  })
}

test "index reports a mistake in a mark with its chapter and line, and prints nothing"
    with scenarios {
  with_book(() => {
    (text, message) = each(
      (
        "# Rain\n\nIt \{index-from:rain} falls\nand \{index-from:hail} stops. \{index-to:hail}\n",
        `a:3: this {index-from:TERM} has no {index-to:TERM} in its chapter`,
      ),
      (
        "A river\nhas a \{index:river!delta!silt} delta.\n",
        "a:2: an index term can only have one '!'",
      ),
    )
    write_file("bk/a", text)
    expect run_command("index bk")
      == CommandResult { exit_code: 1, stderr: "chapters: {message}\n" }
  })
}

// Each page's lines and foot, without blank lines, and with a slash between them.
fn published_pages() -> List<Text> {
  published().split('\u{c}').map(page => {
    page.lines().filter(line => not line.is_empty()).map(line => line.trim()).join("/")
  })
}

test "the index is printed where it's asked for, and follows an edit" with scenarios {
  with_book(() => {
    write_file("bk/book.json", `{"width": 30, "lines": 4, "front": ["a"], "chapters": ["b", "c"]}`)
    preface = "# Preface\n\nOn water.\n\nFirst, rain\{index:rain}.\n"
    paragraphs = [
      `# Rain {index:rain}`,
      `It falls{index:rain} as drops.`,
      `Some is {index:runoff} runoff.`,
      `Some is hail.{index:rain!frozen}`,
      `{index-from:flood plain}A flood rises,`,
      "and spreads,",
      "and stands,",
      "and sinks,",
      `and ends.{index-to: flood   plain }`,
      `More rain.{index:rain}{index:flood plain}`,
    ]
    write_chapters([preface, paragraphs.join("\n\n"), "# Index\n\n\{index}\n"])
    expect index_lines() == ["flood plain, 5-7", "rain, ii, 3, 7", "  frozen, 4", "runoff, 4"]
    expect published_pages()[8..]
      == ["Index/=====/flood plain, 5-7/9", "rain, ii, 3, 7/frozen, 4/runoff, 4/10"]
    expect run_command("build bk").stdout
      == "settled: 3 chapters on 10 pages, in bk/layout/book.txt\n"

    write_file("bk/a", "{preface}\nThen rivers.\n\nLast, the \{index:sea} sea.\n")
    expect index_lines()
      == ["flood plain, 7-9", "rain, ii, 5, 9", "  frozen, 6", "runoff, 6", "sea, iii"]
    expect published_pages()[11] == "rain, ii, 5, 9/frozen, 6/runoff, 6/sea, iii/12"
  })
}

test "an index in the front matter lists the pages that it has pushed" with scenarios {
  with_book(() => {
    write_contents(`"front": ["a"], "chapters": ["b"]`)
    paragraphs = [
      `{index-from:air}{index:cloud}a`,
      `b{index:dew}`,
      `{index-from:brook}c`,
      `d{index-to:air}`,
      `e{index:cloud}`,
      "f",
      `g{index-to:brook}`,
      "h",
      `{index:cloud}{index:air}`,
      `## End {label:end}`,
      `i{index:fog}`,
    ]
    write_file("bk/a", "# Index\n\n\{index}\n\nSee page \{page:end}.\{index:see}\n")
    write_file("bk/b", paragraphs.join("\n\n"))
    expect index_lines()
      == ["air, 5-6, 9", "brook, 6-8", "cloud, 5, 7, 9", "dew, 5", "fog, 9", "see, iii"]
    expect published_pages()[2] == "see, iii/See page 9./iii"
  })
}

test "an index with no marks says so" with scenarios {
  with_book(() => {
    write_file("bk/book.json", `{"chapters": ["a"]}`)
    write_file("bk/a", "# Index\n\n\{index}\n")
    expect index_lines() == ["(no entries)"]
    expect published_pages() == ["Index/=====/(no entries)/1", "2"]
  })
}

test "an edit that changes no entry doesn't lay the index out again" with scenarios {
  with_book(() => {
    write_contents(`"front": ["a", "b"], "chapters": ["c"]`)
    write_chapters([`{index}`, "{filler(4)}a\{index:x} b\{index:y}", "End"])
    _ = work()

    // Until its reference is known, this chapter is a line shorter, and has its marks on page iii.
    write_file("bk/b", "{filler(3)}abcdefghijklmnopq \{page:z}\{index:y}\{index: x}.\{label:z}")
    expect work()[..4] == [
      "laid out b on 2 pages (its text changed)",
      `laid out b on 2 pages ({label:z} moved)`,
      `laid out b on 2 pages ({label:z} moved)`,
      "published the book",
    ]
    expect published_pages()[0] == "x, iv/y, iv/i"
  })
}

test "an index that keeps flipping keeps its greatest length, whoever lays it out" with scenarios {
  with_book(() => {
    write_contents(`"front": ["a"], "chapters": ["b"]`)
    write_file("bk/a", flipping_index())
    runs = simulate(only: [], () => run_workers(2))
    note = `a: {index} kept flipping, so 2 lines are reserved for 1`
    expect runs.all(ran => ran.exit_code == 0 and ran.stdout.contains(note))
    expect published().starts_with("sedimentologist, ix\n\n\n---")
    expect published_pages()[8] == "TARGET/ix"

    ran = run_command("index bk")
    expect ran.stdout == "sedimentologist, ix\n" and ran.stderr.starts_with(note)
  })
}

test "a mark on the index's own last word can't flip for ever" with scenarios {
  with_book(() => {
    // With "viii" the last word is on page ix, and with "ix" it's back on page viii.
    write_contents(`"front": ["a"], "chapters": ["b"]`)
    write_file("bk/a", "{filler(30)}\n\{label:x}\n\{index}\n{flipping_mark}\{label:y}")
    write_file("bk/b", `{page:x} {page:y}`)
    expect index_lines() == ["sedimentologist, ix"]
    expect published_pages()[8..11] == ["sedimentologist, ix/ix", "x", "ix ix/11"]
  })
}

test "nor can marks on both ends of an index that has just one line" with scenarios {
  with_book(() => {
    // "vii-viii" and "vii, ix" take two lines, and "vii-ix" takes one.
    mark = `{index:hydrological}`
    write_contents(`"front": ["a"]`)
    write_file("bk/a", "{filler(27)}a{mark}\n{filler(2)}\n{mark}\n\{index}\n{mark}")
    expect index_lines() == ["hydrological, vii-ix"]
  })
}

test "room is still reserved below a marked last word, if that settles the book" with scenarios {
  with_book(() => {
    // The index's third line adds a sheet, which moves the mark from page viii to page x.
    write_contents(`"front": ["a", "b"]`)
    write_file("bk/a", "{filler(5)}\n\{index}\n\{index:z}")
    write_file("bk/b", "{filler(20)}TARGET{flipping_mark}")
    expect index_lines() == ["sedimentologist, x", "z, ii"]
    expect published_pages()[1].ends_with("/sedimentologist, x/z, ii/ii")
  })
}

// The index is in front, and each line that `growth` adds to it pushes every later page.
fn indexed_chapters(growth: Int) -> List<Text> {
  marks = List.filled_by(growth, i => "\{index:t{i}}").join("")
  ["\{page:x}\n\{index}", `a{index:a}`, "{filler(4)}b\{index:b}\{label:x}{marks}"]
}

fn expect_grown_index() {
  expect published_pages()[..3] == ["8/a, v/b, 8/i", "t0, 8/t1, 8/t2, 8/t3, 8/ii", "t4, 8/iii"]
}

test "workers that race, or are killed, never settle on a stale index" with scenarios {
  with_linked_book(() => {
    write_chapters(indexed_chapters(0))
    _ = work()
    write_chapters(indexed_chapters(5))
    _ = work_despite_kills()
    expect_grown_index()
  })
}

test "a mark that's saved before the book is written is never missed" with scenarios {
  with_linked_book(() => {
    write_chapters(indexed_chapters(0))
    (listed, saved) = edit_during(index_lines, "c", indexed_chapters(5)[2])
    if saved is :before_publishing {
      expect listed.last() == "t4, 8"
      expect_grown_index()
    }
  })
}

// This takes two lines, or three if the words of its reference leave no room for `word`.
fn worst_cases(word: Str) -> Text {
  "For the worst cases, see \{where:floods} {word}\{index:{word}}"
}

const floods = `Floods{label:floods} come.`

fn write_paragraphs(name: Str, paragraphs: [Text]) {
  write_file("bk/{name}", "{paragraphs.join("\n\n")}\n")
}

// What follows each "see" on its line, in page order.
fn directions() -> List<Text> {
  published().lines().filter_map(line => Text(try line.strip_prefix("see ")))
}

test "each \{where:NAME} says how near its label is, and takes just that room" with scenarios {
  with_book(() => {
    write_contents(`"chapters": ["a"]`)
    write_paragraphs("a", [
      "Rain falls.",
      worst_cases("straight"),
      "Rivers rise.",
      worst_cases("quickly"),
      floods,
      worst_cases("slowly"),
      "Rivers fall.",
      worst_cases("sometime"),
    ])
    expect index_lines() == ["quickly, 2", "slowly, 3", "sometime, 4", "straight, 1"]
    expect directions()
      == ["page 3 straight", "opposite quickly", "this page slowly", "page 3 sometime"]
  })
}

test "the words of a \{where:NAME} push the text after them" with scenarios {
  with_book(() => {
    write_contents(`"chapters": ["a"]`)
    write_paragraphs("a", [floods, worst_cases("quickly")])
    expect index_lines() == ["quickly, 2"] and directions() == ["this page"]

    write_paragraphs("a", ["Rain falls.", worst_cases("sometime"), floods])
    expect index_lines() == ["sometime, 2"] and directions() == ["overleaf"]
  })
}

test "the last page of the front matter faces the first chapter" with scenarios {
  with_book(() => {
    thanks = `Thanks{label:thanks} to all.`
    write_contents(`"front": ["f"], "chapters": ["a"]`)
    write_paragraphs("f", [thanks, "Read on.", "Rain falls.", worst_cases("quickly")])
    write_paragraphs("a", [
      floods,
      `For all who helped, see {where:thanks} sometime{index:sometime}`,
    ])
    expect index_lines() == ["quickly, ii", "sometime, 3"]
    expect directions() == ["opposite quickly", "page i sometime"]

    write_paragraphs("f", ["Rain falls.", worst_cases("quickly"), thanks])
    expect index_lines() == ["quickly, i", "sometime, 4"]
    expect directions() == ["page 3 quickly", "opposite"]
  })
}

test "a doubled brace doesn't begin a \{where:NAME}" with scenarios {
  with_book(() => {
    write_contents(`"chapters": ["a"]`)
    write_file("bk/a", "Type \{\{where:floods} here.\{index:here}\n")
    expect index_lines() == ["here, 1"] and published().starts_with(`Type {where:floods}`)
  })
}

test "a chapter with \{where:NAME} is laid out just once after an edit that moves nothing"
    with scenarios {
  with_book(() => {
    write_file("bk/b", "{filler(3)}Look over here, \{where:x}\n{filler(3)}\{where:y}\{label:y}")
    _ = work()
    write_file("bk/b", "{filler(3)}Look over there, \{where:x}\n{filler(3)}\{where:y}\{label:y}")
    expect work()[..2] == ["laid out b on 4 pages (its text changed)", "published the book"]
  })
}

test "a mistake in a \{where:NAME} is reported, and nothing is published" with scenarios {
  with_book(() => {
    (text, message) = each(
      ("Rain falls, see \{where:floods}.\n", `a: {where:floods} has no label in any chapter`),
      (
        "{floods}\n\nSee \{where:}.\n",
        "a:3: a label's name is made of letters, digits, '-', '_' and '.'",
      ),
    )
    write_file("bk/a", text)
    ran = run_command("index bk")
    expect ran.exit_code == 1 and ran.stdout == "" and read_file(book_file) is none
    expect ran.stderr.lines().last() == "chapters: {message}"
  })
}

test "a \{where:NAME} that flips between chapters settles, whoever lays them out" with scenarios {
  with_book(() => {
    // "opposite" takes another line, and so another sheet, which moves the label to page 5.
    write_file("bk/a", "{filler(6)}The flood is \{where:x}\n{filler(1)}")
    write_file("bk/b", `Floods{label:x}`)
    write_file("bk/c", "End")
    runs = simulate(only: [], () => run_workers(2))
    note = `a: {where:x} kept flipping, so 8 columns are reserved for page 5`
    expect runs.all(ran => ran.exit_code == 0 and ran.stdout.contains(note))
    expect published_pages()[1].ends_with("/The flood is/page 5/2")
    expect published_pages()[4] == "Floods/5"
  })
}

// `growth` moves the first chapter's label away from its references, and from the next chapter's.
fn pointing_chapters(growth: Int) -> List<Text> {
  [
    "START {pointer("x")}\n{filler(3 + growth)}{pointer("y")}{target("x")}{pointer("x")}",
    "START {pointer("x")}{target("y")}\n{filler(3)}{pointer("y")}{pointer("z")}",
    "START {target("z")}{pointer("y")}{citation("y")}",
  ]
}

test "workers that race, or are killed, never leave a \{where:NAME} stale" with scenarios {
  with_linked_book(() => {
    write_chapters(pointing_chapters(0))
    _ = work()
    proofread(published(), pointing_chapters(0), 2)
    write_chapters(pointing_chapters(4))
    _ = work_despite_kills()
    proofread(published(), pointing_chapters(4), 2)
  })
}

// If a card's reference says "opposite", that takes another line and moves its label to its second
// page, so the next card's says "opposite" too. There are more cards than an ordinary book has
// rounds.
fn write_cards() -> List<Text> {
  names = "abcdefghijk".char_list().map(letter => "{letter}")
  write_contents("\"chapters\": [{names.map(name => "\"{name}\"").join(",")}]")
  texts = List.filled_by(names.size, i => {
    opening = if i == 0 { "\n{filler(1)}" } else { "card {pointer(names[i - 1])}" }
    "START {opening}\n{filler(2)}{target(names[i])}"
  })

  for i, name in names { write_file("bk/{name}", texts[i]) }
  texts
}

test "workers that race, or are killed, settle chapters that each decide the next" with scenarios {
  set_time_limit(120s)
  with_book(() => {
    texts = write_cards()
    expect work_despite_kills().all(ran => not ran.stdout.contains("kept flipping"))
    proofread(published(), texts)
    expect published().count("opposite") == texts.size - 1
  })
}

test "a term that can't be seen is empty" with scenarios {
  with_book(() => {
    (text, line) = each(
      ("Rain falls.\n\nRivers\{index:\u{a0}} rise.\n", 3),
      (
        "Rain falls.\nRivers\{index-from:river! \u{200b}\u{200e}} rise.\{index-to:river! \u{200b}\u{200e}}\n",
        2,
      ),
    )
    write_file("bk/a", text)
    expect run_command("index bk") == CommandResult {
      exit_code: 1,
      stderr: "chapters: a:{line}: an index term or subterm is empty\n",
    }

    write_file("bk/a", "Take a\{index:vitamin\u{a0}C} dose.\n")
    expect index_lines() == ["vitamin\u{a0}C, 1"]
  })
}

test "the message for an unknown mark names all those that there are" with scenarios {
  with_book(() => {
    write_file("bk/a", each("{floods}\n\nSee \{where floods}.\n", "Rain\{Index:rain} falls.\n"))
    ran = run_command("index bk")
    expect ran.exit_code == 1 and ran.stdout == ""
    marks = `{label:NAME} {page:NAME} {where:NAME} {index:TERM} {index-from:TERM} {index-to:TERM}`
    for mark in "{marks} \{index} \{\{".words() { expect ran.stderr.contains(mark) }
  })
}
