import system { FakeDisk }

fn disk_with_chapters() -> FakeDisk {
  var disk = FakeDisk.new()
  for name in ["a", "part/b", "layout/book.txt"] { disk.files["bk/{name}"] = name.bytes }
  disk
}

with Fs, Disk, FileInfo, FileControl = disk_with_chapters()

fn read_with(contents: Str) -> Manuscript {
  Fs.files["bk/book.json"] = contents.bytes
  read("bk")
}

fn complaint(contents: Str) -> Text {
  _ = read_with(contents) catch BookError(e) { return e.messages.join("\n") }
  "none"
}

test "front matter comes first, in roman numerals" {
  found = read_with(`{"lines": 9, "chapters": ["a"], "front": ["part/b"]}`)
  expect found.sources.map(source => (source.name, source.format)) == [
    ("part/b", Format { width: 60, lines: 9, numerals: :roman }),
    ("a", Format { width: 60, lines: 9, numerals: :arabic }),
  ]
}

test "an edit to a chapter or to book.json makes a new edition" {
  contents = `{"chapters": ["a", "part/b"]}`
  first = read_with(contents).edition()
  expect read_with(contents).edition() == first
  expect read_with(`{"chapters": ["part/b", "a"]}`).edition() != first
  expect read_with(`{"chapters": ["a", "part/b"], "width": 61}`).edition() != first

  Fs.files["bk/a"] = "z".bytes
  expect read_with(contents).edition() != first
}

test "mistakes in book.json are refused" {
  expect complaint(`{}`) == "book.json: it lists no chapters"
  expect complaint(`{"front": ["a"], "chapters": ["a"]}`) == "book.json: a is listed twice"
  expect complaint(`{"chapters": ["a"], "width": 19}`).contains("must be 20 to 1000")
  expect complaint(`{"chapters": ["a"], "lines": 3}`).contains("must be 4 to 1000")
  expect complaint(`{"chapters": ["a"], "widht": 30}`).contains("widht")
  expect complaint(`{"chapters": ["../a"]}`).contains("should be a path below")
  expect complaint(`{"chapters": ["layout/book.txt"]}`).contains("could be overwritten")
}

test "a missing chapter isn't taken for an empty one" {
  expect read_with(`{"chapters": ["c"]}`) fails io.Error { reason: :missing, .. }
}
