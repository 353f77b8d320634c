// Checks a printed book against its sources, as a reader would. It calls none of the program's
// code.
//
// The sources mark a label as NAME={label:NAME}, and a reference as NAME@{page:NAME} or
// NAME>{where:NAME}, so that all can be found in print. Each chapter's first word is START.

pub fn target(name: Str) -> Text { "{name}=\{label:{name}} " }
pub fn citation(name: Str) -> Text { "{name}@\{page:{name}} " }
pub fn pointer(name: Str) -> Text { "{name}>\{where:{name}} " }

const roman = ["i", "ii", "iii", "iv", "v", "vi", "vii", "viii", "ix", "x"]

// The first `front_count` of the chapters are numbered in roman.
pub fn proofread(book: Str, chapters: [Text], front_count: Int = 0) {
  var words = List<Text>(), folio_of = Map<Text, Text>(), started = 0
  var number_of = Map<Text, Int>(), pointers = List<(Text, Int)>()
  for index, page in book.split('\u{c}').list() {
    printed = page.words().list()
    if printed.has("START") {
      expect printed[0] == "START" and index % 2 == 0
      started += 1
    }

    folio = printed[printed.size - 1]
    expect folio
      == if started <= front_count {
        "x".repeat(index / 10) + roman[index % 10]
      } else {
        "{index + 1}"
      }

    for word in printed[..printed.size - 1] {
      words.push(word)
      if word.strip_suffix("=") is some(name) {
        folio_of[name] = folio
        number_of[name] = index + 1
      }

      if word.cut('>') is (name, some(_)) { pointers.push((name, index + 1)) }
    }
  }

  var expected = chapters.join("\n")
  for name, folio in folio_of {
    expected = expected.replace("\{label:{name}}", "").replace("\{page:{name}}", folio)
  }

  for (name, here) in pointers {
    (before, some(after)) = expected.cut_text("\{where:{name}}") else panic("it wasn't written")
    expected = "{before}{nearness(here % 2 == 1, number_of[name] - here) else "page {folio_of[name]}"}{after}"
  }

  expect words.join(" ") == expected.words().list().join(" ")
}

table nearness(is_right_hand: Bool, pages_ahead: Int) -> Str? {
  _     | 0  => "this page"
  true  | -1 => "opposite"
  false | 1  => "opposite"
  true  | 1  => "overleaf"
  _     | _  => none
}
