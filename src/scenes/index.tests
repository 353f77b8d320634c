// What the index lists, and the room that it takes.
import server/scenarios { run_command, write_file }
import /src/main {
  edit_during, index_lines, published, published_pages, run_workers, with_book, with_linked_book,
  work, work_despite_kills, write_chapters, write_contents,
}
import /src/samples { filler, flipping_index, flipping_mark }

// The index is in front, and each line that `growth` adds to it pushes every later page.
fn indexed_chapters(growth: Int) -> List<Text> {
  marks = List.filled_by(growth, i => "\{index:t{i}}").join("")
  ["\{page:x}\n\{index}", `a{index:a}`, "{filler(4)}b\{index:b}\{label:x}{marks}"]
}

fn expect_grown_index() {
  expect published_pages()[..3] == ["8/a, v/b, 8/i", "t0, 8/t1, 8/t2, 8/t3, 8/ii", "t4, 8/iii"]
}

test "the index is sorted, and wrapped at the book's width" with scenarios {
  with_book(() => {
    write_contents(`"chapters": ["a"]`)
    write_file(
      "bk/a",
      `One {index:Zinc}{index:Newark}{index:turkey}{index:Émile}{index:New York}{index:Turkey}`
        + `{index:ember}{index:eon} {index:river ! mouth} {index:river!Delta} `
        + `{index:river!bank, left and right}{index:Darcy, Henry (1803-1858)}`
        + `{index:hydrometeorologically wet} two {{index:no}.`,
    )
    expect index_lines() == [
      "Darcy, Henry",
      "    (1803-1858), 1",
      "ember, 1",
      "Émile, 1",
      "eon, 1",
      "hydrometeorologicall",
      "    y wet, 1",
      "New York, 1",
      "Newark, 1",
      "river",
      "  bank, left and",
      "    right, 1",
      "  Delta, 1",
      "  mouth, 1",
      "Turkey, 1",
      "turkey, 1",
      "Zinc, 1",
    ]
  })
}

test "the index is printed where it's asked for, and follows an edit" with scenarios {
  with_book(() => {
    write_file("bk/book.json", `{"width": 30, "lines": 4, "front": ["a"], "chapters": ["b", "c"]}`)
    preface = "# Preface\n\nOn water.\n\nFirst, rain\{index:rain}.\n"
    paragraphs = [
      `# Rain {index:rain}`,
      `It falls{index:rain} as drops.`,
      `Some is {index:runoff} runoff.`,
      `Some is hail.{index:rain!frozen}`,
      `{index-from:flood plain}A flood rises,`,
      "and spreads,",
      "and stands,",
      "and sinks,",
      `and ends.{index-to: flood   plain }`,
      `More rain.{index:rain}{index:flood plain}`,
    ]
    write_chapters([preface, paragraphs.join("\n\n"), "# Index\n\n\{index}\n"])
    expect index_lines() == ["flood plain, 5-7", "rain, ii, 3, 7", "  frozen, 4", "runoff, 4"]
    expect published_pages()[8..]
      == ["Index/=====/flood plain, 5-7/9", "rain, ii, 3, 7/frozen, 4/runoff, 4/10"]
    expect run_command("build bk").stdout
      == "settled: 3 chapters on 10 pages, in bk/layout/book.txt\n"

    write_file("bk/a", "{preface}\nThen rivers.\n\nLast, the \{index:sea} sea.\n")
    expect index_lines()
      == ["flood plain, 7-9", "rain, ii, 5, 9", "  frozen, 6", "runoff, 6", "sea, iii"]
    expect published_pages()[11] == "rain, ii, 5, 9/frozen, 6/runoff, 6/sea, iii/12"
  })
}

test "an index in the front matter lists the pages that it has pushed" with scenarios {
  with_book(() => {
    write_contents(`"front": ["a"], "chapters": ["b"]`)
    paragraphs = [
      `{index-from:air}{index:cloud}a`,
      `b{index:dew}`,
      `{index-from:brook}c`,
      `d{index-to:air}`,
      `e{index:cloud}`,
      "f",
      `g{index-to:brook}`,
      "h",
      `{index:cloud}{index:air}`,
      `## End {label:end}`,
      `i{index:fog}`,
    ]
    write_file("bk/a", "# Index\n\n\{index}\n\nSee page \{page:end}.\{index:see}\n")
    write_file("bk/b", paragraphs.join("\n\n"))
    expect index_lines()
      == ["air, 5-6, 9", "brook, 6-8", "cloud, 5, 7, 9", "dew, 5", "fog, 9", "see, iii"]
    expect published_pages()[2] == "see, iii/See page 9./iii"
  })
}

test "Braille's blank is a word for a mark to go with, and a zero-width space isn't"
    with scenarios {
  with_book(() => {
    write_contents(`"chapters": ["a"]`)
    write_file(
      "bk/a",
      "{filler(3)}{"x".repeat(18)} \{index:braille}\u{2800} \{index:zero-width}\u{200b} next\n",
    )
    expect index_lines() == ["braille, 1", "zero-width, 2"]
  })
}

test "an index with no marks says so" with scenarios {
  with_book(() => {
    write_file("bk/book.json", `{"chapters": ["a"]}`)
    write_file("bk/a", "# Index\n\n\{index}\n")
    expect index_lines() == ["(no entries)"]
    expect published_pages() == ["Index/=====/(no entries)/1", "2"]
  })
}

test "an edit that changes no entry doesn't lay the index out again" with scenarios {
  with_book(() => {
    write_contents(`"front": ["a", "b"], "chapters": ["c"]`)
    write_chapters([`{index}`, "{filler(4)}a\{index:x} b\{index:y}", "End"])
    _ = work()

    // Until its reference is known, this chapter is a line shorter, and has its marks on page iii.
    write_file("bk/b", "{filler(3)}abcdefghijklmnopq \{page:z}\{index:y}\{index: x}.\{label:z}")
    expect work()[..4] == [
      "laid out b on 2 pages (its text changed)",
      `laid out b on 2 pages ({label:z} moved)`,
      `laid out b on 2 pages ({label:z} moved)`,
      "published the book",
    ]
    expect published_pages()[0] == "x, iv/y, iv/i"
  })
}

test "an index that keeps flipping keeps its greatest length, whoever lays it out" with scenarios {
  with_book(() => {
    write_contents(`"front": ["a"], "chapters": ["b"]`)
    write_file("bk/a", flipping_index())
    runs = simulate(only: [], () => run_workers(2))
    note = `a: {index} kept flipping, so 2 lines are reserved for 1`
    expect runs.all(ran => ran.exit_code == 0 and ran.stdout.contains(note))
    expect published().starts_with("sedimentologist, ix\n\n\n---")
    expect published_pages()[8] == "TARGET/ix"

    ran = run_command("index bk")
    expect ran.stdout == "sedimentologist, ix\n" and ran.stderr.starts_with(note)
  })
}

test "index reports the room that's reserved, and doesn't print it" with scenarios {
  with_book(() => {
    write_contents(`"front": ["a"]`)
    write_file("bk/a", flipping_index())
    ran = run_command("index bk")
    expect ran.exit_code == 0 and ran.stdout == "sedimentologist, ix\n"
    expect ran.stderr.contains(`{index} kept flipping, so 2 lines are reserved for 1`)
  })
}

test "a mark on the index's own last word can't flip for ever" with scenarios {
  with_book(() => {
    // With "viii" the last word is on page ix, and with "ix" it's back on page viii.
    write_contents(`"front": ["a"], "chapters": ["b"]`)
    write_file("bk/a", "{filler(30)}\n\{label:x}\n\{index}\n{flipping_mark}\{label:y}")
    write_file("bk/b", `{page:x} {page:y}`)
    expect index_lines() == ["sedimentologist, ix"]
    expect published_pages()[8..11] == ["sedimentologist, ix/ix", "x", "ix ix/11"]
  })
}

test "nor can marks on both ends of an index that has just one line" with scenarios {
  with_book(() => {
    // "vii-viii" and "vii, ix" take two lines, and "vii-ix" takes one.
    mark = `{index:hydrological}`
    write_contents(`"front": ["a"]`)
    write_file("bk/a", "{filler(27)}a{mark}\n{filler(2)}\n{mark}\n\{index}\n{mark}")
    expect index_lines() == ["hydrological, vii-ix"]
  })
}

test "room is still reserved below a marked last word, if that settles the book" with scenarios {
  with_book(() => {
    // The index's third line adds a sheet, which moves the mark from page viii to page x.
    write_contents(`"front": ["a", "b"]`)
    write_file("bk/a", "{filler(5)}\n\{index}\n\{index:z}")
    write_file("bk/b", "{filler(20)}TARGET{flipping_mark}")
    expect index_lines() == ["sedimentologist, x", "z, ii"]
    expect published_pages()[1].ends_with("/sedimentologist, x/z, ii/ii")
  })
}

test "workers that race, or are killed, never settle on a stale index" with scenarios {
  with_linked_book(() => {
    write_chapters(indexed_chapters(0))
    _ = work()
    write_chapters(indexed_chapters(5))
    _ = work_despite_kills()
    expect_grown_index()
  })
}

test "a mark that's saved before the book is written is never missed" with scenarios {
  with_linked_book(() => {
    write_chapters(indexed_chapters(0))
    (listed, saved) = edit_during(index_lines, "c", indexed_chapters(5)[2])
    if saved is :before_publishing {
      expect listed.last() == "t4, 8"
      expect_grown_index()
    }
  })
}
