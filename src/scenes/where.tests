// What {where:NAME} prints, and the room that it takes.
import server/scenarios { write_file }
import /src/main {
  index_lines, published, published_pages, run_workers, with_book, with_linked_book, work,
  work_despite_kills, write_chapters, write_contents,
}
import /src/proofreader { citation, pointer, proofread, target }
import /src/samples { filler }

const floods = `Floods{label:floods} come.`

// This takes two lines, or three if the words of its reference leave no room for `word`.
fn worst_cases(word: Str) -> Text {
  "For the worst cases, see \{where:floods} {word}\{index:{word}}"
}

fn write_paragraphs(name: Str, paragraphs: [Text]) {
  write_file("bk/{name}", "{paragraphs.join("\n\n")}\n")
}

// What follows each "see" on its line, in page order.
fn directions() -> List<Text> {
  published().lines().filter_map(line => Text(try line.strip_prefix("see ")))
}

// `growth` moves the first chapter's label away from its references, and from the next chapter's.
fn pointing_chapters(growth: Int) -> List<Text> {
  [
    "START {pointer("x")}\n{filler(3 + growth)}{pointer("y")}{target("x")}{pointer("x")}",
    "START {pointer("x")}{target("y")}\n{filler(3)}{pointer("y")}{pointer("z")}",
    "START {target("z")}{pointer("y")}{citation("y")}",
  ]
}

// If a card's reference says "opposite", that takes another line and moves its label to its second
// page, so the next card's says "opposite" too. There are more cards than an ordinary book has
// rounds.
fn write_cards() -> List<Text> {
  names = "abcdefghijk".char_list().map(letter => "{letter}")
  write_contents("\"chapters\": [{names.map(name => "\"{name}\"").join(",")}]")
  texts = List.filled_by(names.size, i => {
    opening = if i == 0 { "\n{filler(1)}" } else { "card {pointer(names[i - 1])}" }
    "START {opening}\n{filler(2)}{target(names[i])}"
  })

  for i, name in names { write_file("bk/{name}", texts[i]) }
  texts
}

test "each \{where:NAME} says how near its label is, and takes just that room" with scenarios {
  with_book(() => {
    write_contents(`"chapters": ["a"]`)
    write_paragraphs("a", [
      "Rain falls.",
      worst_cases("straight"),
      "Rivers rise.",
      worst_cases("quickly"),
      floods,
      worst_cases("slowly"),
      "Rivers fall.",
      worst_cases("sometime"),
    ])
    expect index_lines() == ["quickly, 2", "slowly, 3", "sometime, 4", "straight, 1"]
    expect directions()
      == ["page 3 straight", "opposite quickly", "this page slowly", "page 3 sometime"]
  })
}

test "the words of a \{where:NAME} push the text after them" with scenarios {
  with_book(() => {
    write_contents(`"chapters": ["a"]`)
    write_paragraphs("a", [floods, worst_cases("quickly")])
    expect index_lines() == ["quickly, 2"] and directions() == ["this page"]

    write_paragraphs("a", ["Rain falls.", worst_cases("sometime"), floods])
    expect index_lines() == ["sometime, 2"] and directions() == ["overleaf"]
  })
}

test "the last page of the front matter faces the first chapter" with scenarios {
  with_book(() => {
    thanks = `Thanks{label:thanks} to all.`
    write_contents(`"front": ["f"], "chapters": ["a"]`)
    write_paragraphs("f", [thanks, "Read on.", "Rain falls.", worst_cases("quickly")])
    write_paragraphs("a", [
      floods,
      `For all who helped, see {where:thanks} sometime{index:sometime}`,
    ])
    expect index_lines() == ["quickly, ii", "sometime, 3"]
    expect directions() == ["opposite quickly", "page i sometime"]

    write_paragraphs("f", ["Rain falls.", worst_cases("quickly"), thanks])
    expect index_lines() == ["quickly, i", "sometime, 4"]
    expect directions() == ["page 3 quickly", "opposite"]
  })
}

test "a doubled brace doesn't begin a \{where:NAME}" with scenarios {
  with_book(() => {
    write_contents(`"chapters": ["a"]`)
    write_file("bk/a", "Type \{\{where:floods} here.\{index:here}\n")
    expect index_lines() == ["here, 1"] and published().starts_with(`Type {where:floods}`)
  })
}

test "a chapter with \{where:NAME} is laid out just once after an edit that moves nothing"
    with scenarios {
  with_book(() => {
    write_file("bk/b", "{filler(3)}Look over here, \{where:x}\n{filler(3)}\{where:y}\{label:y}")
    _ = work()
    write_file("bk/b", "{filler(3)}Look over there, \{where:x}\n{filler(3)}\{where:y}\{label:y}")
    expect work()[..2] == ["laid out b on 4 pages (its text changed)", "published the book"]
  })
}

test "a \{where:NAME} that flips between chapters settles, whoever lays them out" with scenarios {
  with_book(() => {
    // "opposite" takes another line, and so another sheet, which moves the label to page 5.
    write_file("bk/a", "{filler(6)}The flood is \{where:x}\n{filler(1)}")
    write_file("bk/b", `Floods{label:x}`)
    write_file("bk/c", "End")
    runs = simulate(only: [], () => run_workers(2))
    note = `a: {where:x} kept flipping, so 8 columns are reserved for page 5`
    expect runs.all(ran => ran.exit_code == 0 and ran.stdout.contains(note))
    expect published_pages()[1].ends_with("/The flood is/page 5/2")
    expect published_pages()[4] == "Floods/5"
  })
}

test "workers that race, or are killed, never leave a \{where:NAME} stale" with scenarios {
  with_linked_book(() => {
    write_chapters(pointing_chapters(0))
    _ = work()
    proofread(published(), pointing_chapters(0), 2)
    write_chapters(pointing_chapters(4))
    _ = work_despite_kills()
    proofread(published(), pointing_chapters(4), 2)
  })
}

test "workers that race, or are killed, settle chapters that each decide the next" with scenarios {
  set_time_limit(120s)
  with_book(() => {
    texts = write_cards()
    expect work_despite_kills().all(ran => not ran.stdout.contains("kept flipping"))
    proofread(published(), texts)
    expect published().count("opposite") == texts.size - 1
  })
}
