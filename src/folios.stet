// A folio is a page's number, as it's printed at the foot of that page and in references to it.

pub type Numerals = arabic | roman
pub data Folio { number: Int, numerals: Numerals }

// Larger numbers have no standard roman form, so they're printed in digits.
const largest_roman = 3999

const roman_symbols: List<(Int, Text)> = [
  (1000, "m"),
  (900, "cm"),
  (500, "d"),
  (400, "cd"),
  (100, "c"),
  (90, "xc"),
  (50, "l"),
  (40, "xl"),
  (10, "x"),
  (9, "ix"),
  (5, "v"),
  (4, "iv"),
  (1, "i"),
]

pub fn Folio.text(self) -> Text {
  if @numerals is :roman and @number <= largest_roman { roman(@number) } else { "{@number}" }
}

// A book opens on page 1, which is on the right.
pub fn Folio.is_right_hand(self) -> Bool { @number % 2 == 1 }

// Returns the words that send a reader to this page from the page `here`.
pub fn Folio.seen_from(self, here: Folio) -> Text {
  claim if @number >= 1 and here.number >= 1 { result.bytes == directions(here, self) }

  // A reader is only left without a number if the page is in sight, or is the next one.
  claim result == "page {@text()}" or -1 <= @number - here.number <= 1

  pages_ahead = i128(@number) - i128(here.number)
  if pages_ahead == 0 { return "this page" }
  if pages_ahead == 1 {
    return if here.is_right_hand() { "overleaf" } else { "opposite" }
  }

  if pages_ahead == -1 and here.is_right_hand() { return "opposite" }
  "page {@text()}"
}

// The book lies open at pages 6 and 7 together, and pages 7 and 8 are the two sides of one leaf.
spec fn directions(here: Folio, target: Folio) -> [u8] {
  if target.number == here.number { return "this page".bytes }
  if target.number / 2 == here.number / 2 { return "opposite".bytes }
  if (target.number + 1) / 2 == (here.number + 1) / 2 and target.number > here.number {
    return "overleaf".bytes
  }

  "page ".bytes + target.text().bytes
}

fn roman(number: Int) -> Text {
  var text = "", rest = number
  for (value, symbol) in roman_symbols {
    while rest >= value {
      text.add(symbol)
      rest -= value
    }
  }

  text
}
