test "a roman number is spelled one decimal place at a time" {
  ones = ["", "i", "ii", "iii", "iv", "v", "vi", "vii", "viii", "ix"]
  tens = ["", "x", "xx", "xxx", "xl", "l", "lx", "lxx", "lxxx", "xc"]
  hundreds = ["", "c", "cc", "ccc", "cd", "d", "dc", "dcc", "dccc", "cm"]
  for number in 1..=3999 {
    below_thousand = "{hundreds[number / 100 % 10]}{tens[number / 10 % 10]}{ones[number % 10]}"
    expect Folio { number, numerals: :roman }.text() == "m".repeat(number / 1000) + below_thousand
  }
}

expect Folio { number: 4000, numerals: :roman }.text() == "4000"
expect Folio { number: 12, numerals: :arabic }.text() == "12"
