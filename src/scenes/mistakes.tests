// Mistakes in a book, and files that can't be read.
import server/scenarios { CommandResult, read_file, remove_file, run_command, write_file }
import /src/main { book_file, index_lines, published, with_book, work }

test "a mistake is reported, and leaves the last book in place" with scenarios {
  with_book(() => {
    _ = work()
    before = published()
    (text, message) = each(
      (`End`, `chapters: a: {page:x} has no label in any chapter`),
      (`End{label:x} {label:x}`, `chapters: c: {label:x} is already in c`),
      (
        "End\n\{label x}",
        `chapters: c:2: expected {label:NAME}, {page:NAME}, {where:NAME}, {index:TERM}, {index-from:TERM}, {index-to:TERM}, {index}, or {{ for a brace`,
      ),
    )
    write_file("bk/c", text)
    ran = run_command("work bk")
    expect ran.exit_code == 1 and ran.stderr == "{message}\n" and not ran.stdout.contains("settled")
    expect published() == before
  })
}

test "a file that can't be read is named" with scenarios {
  with_book(() => {
    remove_file("bk/b")
    expect run_command("work bk")
      == CommandResult { exit_code: 2, stderr: "chapters: \"bk/b\": no such file or folder\n" }
    expect run_command("work elsewhere").exit_code == 2
  })
}

test "build reports a mistake once, however many workers meet it" with scenarios {
  with_book(() => {
    write_file("bk/b", `{page:}`)
    ran = run_command("build bk -j 3")
    expect ran.exit_code == 1 and read_file(book_file) is none
    expect ran.stderr
      == "chapters: b:1: a label's name is made of letters, digits, '-', '_' and '.'\n"
    expect run_command("build bk -j 0").exit_code == 2
  })
}

test "the message for an unknown tag names all those that there are" with scenarios {
  with_book(() => {
    write_file(
      "bk/a",
      each("Floods\{label:floods} come.\n\nSee \{where floods}.\n", "Rain\{Index:rain} falls.\n"),
    )
    ran = run_command("index bk")
    expect ran.exit_code == 1 and ran.stdout == ""
    tags = `{label:NAME} {page:NAME} {where:NAME} {index:TERM} {index-from:TERM} {index-to:TERM}`
    for tag in "{tags} \{index} \{\{".words() { expect ran.stderr.contains(tag) }
  })
}

test "a mistake in a \{where:NAME} is reported, and nothing is published" with scenarios {
  with_book(() => {
    (text, message) = each(
      ("Rain falls, see \{where:floods}.\n", `a: {where:floods} has no label in any chapter`),
      (
        "Floods\{label:floods} come.\n\nSee \{where:}.\n",
        "a:3: a label's name is made of letters, digits, '-', '_' and '.'",
      ),
    )
    write_file("bk/a", text)
    ran = run_command("index bk")
    expect ran.exit_code == 1 and ran.stdout == "" and read_file(book_file) is none
    expect ran.stderr.lines().last() == "chapters: {message}"
  })
}

test "a label that's in two chapters is reported, even beside a \{where:NAME}" with scenarios {
  with_book(() => {
    write_file("bk/book.json", `{"chapters": ["a", "b"]}`)
    write_file("bk/a", "Floods\{label:floods} come, see \{where:floods}.\n")
    write_file("bk/b", "Floods\{label:floods} go.\n")
    ran = run_command("index bk")
    expect ran.exit_code == 1 and ran.stdout == ""
    expect ran.stderr.lines().last() == `chapters: b: {label:floods} is already in a`
  })
}

test "index reports a mistake in a mark with its chapter and line, and prints nothing"
    with scenarios {
  with_book(() => {
    (text, message) = each(
      (
        "# Rain\n\nIt \{index-from:rain} falls\nand \{index-from:hail} stops. \{index-to:hail}\n",
        `a:3: this {index-from:TERM} has no {index-to:TERM} in its chapter`,
      ),
      (
        "A river\nhas a \{index:river!delta!silt} delta.\n",
        "a:2: an index term can only have one '!'",
      ),
    )
    write_file("bk/a", text)
    expect run_command("index bk")
      == CommandResult { exit_code: 1, stderr: "chapters: {message}\n" }
  })
}

test "a term that can't be seen is empty" with scenarios {
  with_book(() => {
    (text, line) = each(
      ("Rain falls.\n\nRivers\{index:\u{a0}} rise.\n", 3),
      ("Rain falls.\nRivers\{index:\u{2800}} rise.\n", 2),
      (
        "Rain falls.\nRivers\{index-from:river! \u{200b}\u{200e}} rise.\{index-to:river! \u{200b}\u{200e}}\n",
        2,
      ),
    )
    write_file("bk/a", text)
    expect run_command("index bk") == CommandResult {
      exit_code: 1,
      stderr: "chapters: a:{line}: an index term or subterm is empty\n",
    }

    write_file("bk/a", "Take a\{index:vitamin\u{a0}C} dose.\n")
    expect index_lines() == ["vitamin\u{a0}C, 1"]
  })
}
