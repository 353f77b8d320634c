// A folio is a page's number, as it's printed at the foot of that page and in references to it.

pub type Numerals = arabic | roman
pub data Folio { number: Int, numerals: Numerals }

// Larger numbers have no standard roman form, so they're printed in digits.
const largest_roman = 3999

const roman_symbols: List<(Int, Text)> = [
  (1000, "m"),
  (900, "cm"),
  (500, "d"),
  (400, "cd"),
  (100, "c"),
  (90, "xc"),
  (50, "l"),
  (40, "xl"),
  (10, "x"),
  (9, "ix"),
  (5, "v"),
  (4, "iv"),
  (1, "i"),
]

pub fn Folio.text(self) -> Text {
  if @numerals is :roman and @number <= largest_roman { roman(@number) } else { "{@number}" }
}

// A book opens on page 1, which is on the right.
pub fn Folio.is_right_hand(self) -> Bool { @number % 2 == 1 }

fn roman(number: Int) -> Text {
  var text = "", rest = number
  for (value, symbol) in roman_symbols {
    while rest >= value {
      text.add(symbol)
      rest -= value
    }
  }

  text
}
