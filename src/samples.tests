// Texts for tests. They're for pages of 20 columns by 4 lines.

// Fills that many whole lines.
pub fn filler(line_count: Int) -> Text { "{"-".repeat(20)}\n".repeat(line_count) }

// A chapter in roman numerals that can't settle by itself. With "viii" its first line takes two,
// which pushes the label from the foot of page viii on to page ix. With "ix" it takes one again.
pub fn flipping_text() -> Text {
  "See what is on p. \{page:x}\n{filler(30)}TARGET\{label:x}\n"
}

// This term's entry takes two lines with "viii", and one with "ix".
pub const flipping_mark = `{index:sedimentologist}`

// Like `flipping_text`, but it's the index that pushes the mark.
pub fn flipping_index() -> Text { "\{index}\n{filler(29)}TARGET{flipping_mark}\n" }

// "this page" is too long for the last line of page 1, and "page 1" is short enough to come back.
pub fn flipping_where() -> Text { "TARGET\{label:x}\n{filler(2)}It is back on \{where:x}\n" }
