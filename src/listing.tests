import ./folios { Numerals }
import ./terms { IndexMark }

fn entry(written: Str, ranges: [(Int, Int)], numerals: Numerals = :arabic) -> Entry {
  runs = ranges.map(((first, last)) => Run { first, last, numerals })
  Entry { term: IndexMark { kind: :here, written }.term(), runs }
}

fn printed(entries: [Entry]) -> List<Text> { lines_of(entries, 20).map(line => line.text) }

test "an entry has its term and then its pages" {
  runs = entry("", [(4, 4)], :roman).runs + entry("", [(5, 5), (7, 9)]).runs
  expect printed([Entry { ..entry("rain", []), runs }]) == ["rain, iv, 5, 7-9"]
  expect printed([]) == ["(no entries)"]
}

test "a term with no pages of its own prints bare, and is kept with its first subterm" {
  entries = ["a", "a!x", "rivers and their banks!x", "rivers and their banks!y"]
  expect lines_of(entries.map(written => entry(written, [(1, 1)])), 20) == [
    IndexLine { text: "a, 1" },
    IndexLine { text: "  x, 1" },
    IndexLine { text: "rivers and their", keeps_with_next: true },
    IndexLine { text: "    banks", keeps_with_next: true },
    IndexLine { text: "  x, 1" },
    IndexLine { text: "  y, 1" },
  ]
}

test "a long entry wraps at spaces, and a range that fits on a line stays whole" {
  expect printed([
    entry("a!rain", [(1, 1), (10, 12), (14, 14), (100, 102), (200, 202), (300, 302)]),
  ]) == ["a", "  rain, 1, 10-12,", "    14, 100-102,", "    200-202, 300-302"]
}

test "a word is cut if it's too wide for the line that it begins" {
  word = "abcdefghijklmnopqrs"
  expect printed([entry(word, [(1, 1)])]) == ["{word},", "    1"]
  expect printed([entry("{word}t", [(1, 1)])]) == ["{word}t", "    , 1"]
  expect printed([entry("a {word}", [(1, 1)])]) == ["a", "    abcdefghijklmnop", "    qrs, 1"]
  expect printed([entry("a!{word}", [(1, 1)])]) == ["a", "  abcdefghijklmnopqr", "    s, 1"]
  expect printed([entry("本".repeat(11), [(1, 1)])]) == ["本".repeat(10), "    本, 1"]
  expect printed([entry("e\u{301}".repeat(21), [(1, 1)])])
    == ["e\u{301}".repeat(20), "    e\u{301}, 1"]
}

test "a character that's wider than the page overruns its line" {
  wide = "\u{1100}".repeat(11)
  expect printed([entry("{wide} {wide}", [(1, 1)])]) == [wide, "    {wide}", "    , 1"]
}

test "a range that's too wide for any line breaks after its hyphen" {
  expect printed([entry("rain", [(3887, 3888), (3890, 3890)], :roman)])
    == ["rain,", "    mmmdccclxxxvii-", "    mmmdccclxxxviii,", "    mmmdcccxc"]
  expect printed([entry("rain", [(88, 188)], :roman)])
    == ["rain,", "    lxxxviii-", "    clxxxviii"]
  expect printed([entry("a", [(87, 188)], :roman)]) == ["a, lxxxvii-clxxxviii"]
}

type WordSize = Int where 1 <= it <= 30
type PageNumber = Int where 1 <= it <= 4100

test "any entry fits the page, loses nothing, and has its page numbers whole" (
  sizes: List<WordSize>,
  ranges: List<(PageNumber, PageNumber)>,
) {
  name = (sizes + [1]).map(size => "w".repeat(size)).join(" ")
  listed = printed([entry(name, ranges.map(range => (Int(range.0), Int(range.1))), :roman)])
  expect listed.all(line => line.size <= 20 and not line.ends_with(" "))
  expect listed[1..].all(line => line.size - line.trim_start().size == 4)

  numbers = ranges.map(((first, last)) => {
    ends: List<Int> = if first == last { [first] } else { [first, last] }
    ends.map(number => Folio { number, numerals: :roman }.text())
  })

  expect listed.join("").replace(" ", "")
    == ([name.replace(" ", "")] + numbers.map(ends => ends.join("-"))).join(",")
  expect listed.join(" ")
      .replace("w", "")
      .replace(",", " ")
      .replace("-", " ")
      .words()
      .list()
      .join(" ")
    == numbers.flat_map(ends => ends).join(" ")
}
