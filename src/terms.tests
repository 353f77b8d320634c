fn is_in_order(written: [Str]) -> Bool {
  keys = written.map(text => IndexMark { kind: :here, written: text }.term().sort_key())
  every i in 1..keys.size { keys[i - 1] < keys[i] }
}

test "terms are sorted character by character, ignoring case and accents" {
  expect is_in_order(["10", "9", "_", "ember", "Émile", "eon", "New York", "Newark", "Zinc", "ø"])
  expect is_in_order([
    "e\u{301}a",
    "Éb",
    "ec",
    "İa",
    "ib",
    "άα",
    "Αβ",
    "ςα",
    "Σβ",
    "本",
    "가",
    "나",
  ])
}

test "a vowel sign isn't an accent" { expect is_in_order(["कल", "कुक", "केक"]) }
test "but an Arabic one is ignored" { expect is_in_order(["كبير", "كَتب", "كثير"]) }

test "ties go by the exact text, and each term is followed by its own subterms" {
  expect is_in_order(["Cote", "Cote!z", "cote", "cote!a", "cote!B", "cote!b", "côte", "cote d'or"])
}
