import unicode
import ./lines { Insert }
import ./pages { Reference }

// Returns the text of each page. References to x print as 7.
fn printed(source: Str, height: Rows = 4, first_page: Int = 1) -> List<Text> {
  var inserts = Map<Text, Insert>()
  inserts["x"] = Insert {
    reference: Reference { label: "x", folio: Folio { number: 7, numerals: :arabic } },
    width: 1,
  }

  format = Format { width: 20, lines: height, numerals: :arabic }
  set_pages(markup.parse(source), format, first_page, inserts).map(page => page.text(20))
}

test "a page has its number on the outer edge, and a blank one completes the sheet" {
  expect printed("# Cells\nSee page \{page:x}.", first_page: 9)
    == ["Cells\n=====\n\nSee page 7.\n\n                   9\n", "\n\n\n\n\n10\n"]
}

test "an empty chapter takes one sheet" { expect printed("").size == 2 }

test "a page doesn't begin with the gap between paragraphs" {
  long = "x".repeat(20)
  expect printed("{long} {long} {long} {long}\n\nb")[1] == "b\n\n\n\n\n2\n"
  expect printed("{long} {long} {long}\n\nb")[1] == "b\n\n\n\n\n2\n"
}

test "a heading stays with the first line below it" {
  expect printed("a\n## H\nb", height: 5)[1] == "H\n-\n\nb\n\n\n2\n"
  expect printed("a\n## H\nb", height: 6)[0].starts_with("a\n\nH\n-\n\nb\n")
}

table Token | source: Str                  | ink: Str {
  short     | "ab "                        | "ab"
  glued     | "cdefghi"                    | "cdefghi"
  long      | "jklmnopqrstuvwxyzjklmnopq " | "jklmnopqrstuvwxyzjklmnopq"
  wide      | "本本本"                     | "本本本"
  label     | `{label:x} `                 | ""
  reference | `{page:x}`                   | "7"
  paragraph | "\n\n"                       | ""
  title     | "\n# "                       | ""
  heading   | "\n## "                      | ""
}

test "every character is printed once and in order, on pages of the right size" (
  tokens: List<Token>,
) {
  height = each(4, 5, 9)
  var ink = ""
  for page in printed(tokens.map(token => token.source).join(""), height) {
    rows = page.lines()
    expect rows.size == height + 2 and rows.all(row => unicode.display_width(row) <= 20)
    for row in rows[..height] {
      ink.add(row.replace(" ", "").trim_chars("=").trim_chars("-"))
    }
  }

  expect ink == tokens.map(token => token.ink).join("")
}
