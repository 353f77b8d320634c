test "a roman number is spelled one decimal place at a time" {
  ones = ["", "i", "ii", "iii", "iv", "v", "vi", "vii", "viii", "ix"]
  tens = ["", "x", "xx", "xxx", "xl", "l", "lx", "lxx", "lxxx", "xc"]
  hundreds = ["", "c", "cc", "ccc", "cd", "d", "dc", "dcc", "dccc", "cm"]
  for number in 1..=3999 {
    below_thousand = "{hundreds[number / 100 % 10]}{tens[number / 10 % 10]}{ones[number % 10]}"
    expect Folio { number, numerals: :roman }.text() == "m".repeat(number / 1000) + below_thousand
  }
}

expect Folio { number: 4000, numerals: :roman }.text() == "4000"
expect Folio { number: 12, numerals: :arabic }.text() == "12"

// In this book the front matter ends on page iv.
fn seen_from(here: Int, targets: [Int]) -> List<Text> {
  targets.map(target => folio(target).seen_from(folio(here)))
}

fn folio(number: Int) -> Folio {
  Folio { number, numerals: if number <= 4 { :roman } else { :arabic } }
}

test "a page is named by its number, unless it's in sight or overleaf" {
  expect seen_from(7, [5, 6, 7, 8, 9]) == ["page 5", "opposite", "this page", "overleaf", "page 9"]
  expect seen_from(6, [4, 5, 6, 7, 8]) == ["page iv", "page 5", "this page", "opposite", "page 8"]
}

test "the front matter faces the main pages, and page 1 faces nothing" {
  expect seen_from(4, [5]) == ["opposite"] and seen_from(5, [4]) == ["opposite"]
  expect seen_from(1, [1, 2, 3]) == ["this page", "overleaf", "page iii"]
  expect seen_from(2, [1]) == ["page i"]
}
