// What each command does and prints.
import server/scenarios { read_file, run_command, write_file }
import /src/main { book_file, galley_file, index_lines, published, with_book, work, write_contents }
import /src/proofreader { citation, proofread, target }
import /src/samples { filler, flipping_text }

// An earlier version of the program saved this, for a chapter with every kind of tag.
const saved_galley: [u8] = embed "saved.galley"

test "one worker lays out, corrects and publishes a book" with scenarios {
  with_book(() => {
    expect work() == [
      "laid out a on 2 pages (it's new)",
      "laid out b on 2 pages (it's new)",
      "laid out c on 2 pages (it's new)",
      `laid out a on 2 pages ({label:x} moved)`,
      "laid out b on 2 pages (its first page moved)",
      "laid out c on 2 pages (its first page moved)",
      "published the book",
      "settled: 3 chapters on 6 pages, in bk/layout/book.txt",
    ]
    expect published().split('\u{c}').map(page => page.words().list().join(" "))
      == ["Go to 5. 1", "2", "Middle 3", "4", "End 5", "6"]
  })
}

test "only stale chapters are laid out again" with scenarios {
  with_book(() => {
    _ = work()
    expect work() == ["settled: 3 chapters on 6 pages, in bk/layout/book.txt"]

    write_file("bk/b", "Centre")
    expect work()[..2] == ["laid out b on 2 pages (its text changed)", "published the book"]

    write_file("bk/b", filler(9))
    expect work()[..4] == [
      "laid out b on 4 pages (its text changed)",
      `laid out a on 2 pages ({label:x} moved)`,
      "laid out c on 2 pages (its first page moved)",
      "published the book",
    ]
    expect published().starts_with("Go to 7.")
  })
}

test "a book that an earlier version has settled isn't laid out again" with scenarios {
  with_book(() => {
    write_contents(`"chapters": ["a"]`)
    write_file("bk/a", "a\{label:x}\{index:b} \{page:x} \{where:x}\n\{index}\n")
    write_file(galley_file("a"), saved_galley)
    expect work() == ["published the book", "settled: 1 chapter on 2 pages, in {book_file}"]
    expect published().starts_with("a 1 this page\n\nb, 1\n")
  })
}

test "a new width lays the book out again, and gives back its reserved room" with scenarios {
  with_book(() => {
    write_contents(`"front": ["a"], "chapters": ["b"]`)
    write_file("bk/a", "{flipping_text().trim_end()}\{index:target}\n")
    write_file("bk/b", "Floods\{label:y}\n{filler(2)}Look back to \{where:y}\{index:back}\n")
    expect index_lines() == ["back, 12", "target, ix"]
    expect run_command("build bk").stdout.lines() == [
      `a: {page:x} kept flipping, so 4 columns are reserved for ix`,
      `b: {where:y} kept flipping, so 9 columns are reserved for page 11`,
      "settled: 2 chapters on 12 pages, in {book_file}",
    ]

    write_file("bk/book.json", `{"width": 30, "lines": 4, "front": ["a"], "chapters": ["b"]}`)
    ran = run_command("index bk")
    expect ran.exit_code == 0 and ran.stdout == "back, 9\ntarget, viii\n"
    expect ran.stderr.contains("its format changed")
    expect run_command("build bk").stdout == "settled: 2 chapters on 10 pages, in {book_file}\n"
  })
}

test "chapters whose paths end alike are kept apart" with scenarios {
  with_book(() => {
    write_contents(`"chapters": ["part1/introduction.txt", "part2/introduction.txt"]`)
    texts = ["START {citation("x")}", "START {target("x")}"]
    for i, text in texts { write_file("bk/part{i + 1}/introduction.txt", text) }
    _ = work()
    proofread(published(), texts)
  })
}

test "a helper lays out the chapters, and leaves them for another to publish" with scenarios {
  with_book(() => {
    expect run_command("assist bk").exit_code == 0 and read_file(book_file) is none
    expect work()[0] == "published the book"
  })
}

test "index does what work does, but its standard output is only the index" with scenarios {
  with_book(() => {
    write_file("bk/b", `Middle{index:half way}`)
    ran = run_command("index bk")
    expect ran.exit_code == 0 and ran.stdout == "half way, 3\n"
    expect ran.stderr.ends_with("book\nsettled: 3 chapters on 6 pages, in bk/layout/book.txt\n")
    expect published().starts_with("Go to 5.") and work().size == 1
    expect run_command("index elsewhere").exit_code == 2
  })
}
