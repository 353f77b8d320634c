// Sets a chapter's blocks into numbered pages.
part stretches

import ./folios { Folio }
import ./ink { Ink }
import ./lines { Inserts, Line }
import ./listing { IndexLine }
import ./markup { Block, Piece, Style, Word }
import ./pages { Columns, Format, Item, Page, Rows }

// A heading's or bare term's rows are kept with the next, so that it isn't left at a page's foot.
// A row that was made from a line has that line's `word`.
data Row { items: List<Item>, keeps_with_next: Bool, word: Size? = none }

fn Row.is_gap(self) -> Bool { @items.is_empty() }

// The rows of one page, above its foot.
type Body = List<Row>

spec fn ink_of_rows(rows: [Row]) -> [Ink] { rows.flat_map(row => ink.of_items(row.items)) }
spec fn ink_of_bodies(bodies: [Body]) -> [Ink] { bodies.flat_map(body => ink_of_rows(body)) }

spec fn has_whole(rows: [Row], word: [Piece]) -> Bool {
  any row in rows { ink.has_word(row.items, word) }
}

// The index takes many lines, so what goes with its first and last words needn't be together.
spec fn fits(block: Block, word: [Piece], width: Int, inserts: Inserts) -> Bool {
  block.style is not :index and lines.fits(word, width, inserts)
}

spec fn are_from(bodies: [Body], rows: [Row]) -> Bool {
  every body in bodies {
    every row in body { rows.has(row) }
  }
}

// Each of the rows is on one of the pages, unless it's blank.
spec fn has_rows(bodies: [Body], rows: [Row]) -> Bool {
  every row in rows {
    row.items.is_empty() or any body in bodies { body.has(row) }
  }
}

// A chapter takes whole sheets, so that the next one starts on the right too. If its text ends on a
// right-hand page, the back of that is blank. `indexes` has the lines for each of its indexes, in
// turn.
pub fn set_pages(
  blocks: [Block],
  format: Format,
  first_page: Int,
  inserts: Inserts,
  indexes: [List<IndexLine>] = [],
) -> List<Page> {
  claim result.size > 0 and result.size % 2 == 0
  claim every offset, page in result {
    page.folio.number == first_page + offset and page.folio.numerals == format.numerals
  }

  // Every character, label and reference is on the pages, once and in order.
  claim ink.of_pages(result) == ink.of_blocks(blocks)

  // A word that fits is all on one page, with its labels.
  claim every block in blocks {
    every word in block.words {
      if fits(block, word, format.width, inserts) {
        any page in result { ink.has_word(page.items, word) }
      }
    }
  }

  claim every page in result { lines.prints_inserts(page.items, inserts) }

  var bodies = break_into_pages(rows_of(blocks, format.width, inserts, indexes), format.lines)
  if bodies.size % 2 == 1 { bodies.push([]) }

  var numbered = List<Page>()
  for offset, body in bodies {
    invariant ink.of_pages(numbered) == ink_of_bodies(bodies[..offset])
    invariant every i in 0..offset {
      every word: Word {
        if has_whole(bodies[i], word) { ink.has_word(numbered[i].items, word) }
      }
    }

    folio = Folio { number: first_page + offset, numerals: format.numerals }
    proof keeps_words_whole(body)
    numbered.push(Page { folio, items: fill_page(body, format.lines) })
  }

  numbered
}

fn rows_of(
  blocks: [Block],
  width: Columns,
  inserts: Inserts,
  indexes: [List<IndexLine>],
) -> List<Row> {
  claim ink_of_rows(result) == ink.of_blocks(blocks)
  claim every block in blocks {
    every word in block.words {
      if fits(block, word, width, inserts) { has_whole(result, word) }
    }
  }

  claim every row in result { lines.prints_inserts(row.items, inserts) }

  var rows = List<Row>(), index_count = 0
  for i, block in blocks {
    invariant ink_of_rows(rows) == ink.of_blocks(blocks[..i])
    invariant every row in rows { lines.prints_inserts(row.items, inserts) }
    invariant every done in blocks[..i] {
      every word in done.words {
        if fits(done, word, width, inserts) { has_whole(rows, word) }
      }
    }

    if rows.last() is some(above) {
      rows.push(Row { items: [], keeps_with_next: above.keeps_with_next })
    }

    broken = lines.break_into_lines(block.words, width, inserts)
    if block.style is :index {
      rows.append(index_rows(joined(broken), indexes[index_count]))
      index_count += 1
      continue
    }

    rule = underline(block.style, broken)
    spec (earlier, all_lines) = (rows, broken)
    for j, line in take broken {
      invariant ink_of_rows(rows) == ink_of_rows(earlier) + lines.ink_of(all_lines[..j])
      invariant rows.size == earlier.size + j and earlier.is_prefix_of(rows)
      invariant every k in 0..j { rows[earlier.size + k].items == all_lines[k].items }

      rows.push(Row { items: line.items, keeps_with_next: rule is not none, word: line.word })
    }

    if rule is some(text) {
      rows.push(Row { items: [:underline(text)], keeps_with_next: true })
    }
  }

  rows
}

fn joined(broken: [Line]) -> List<Item> {
  claim ink.of_items(result) == lines.ink_of(broken)
  claim every item in result {
    any line in broken { line.items.has(item) }
  }

  var items = List<Item>()
  for line in broken { items.extend(line.items) }
  items
}

// The items before `:index` go with the index's first word, and those after it with its last.
fn index_rows(items: [Item], listed: [IndexLine]) -> List<Row> {
  claim ink_of_rows(result) == ink.of_items(items)
  claim every row in result {
    every item in row.items { item is :text(_) | :entry(_) or items.has(item) }
  }

  split = 1 + (items.find(:index) else panic("the index's block has the index"))
  word = listed.find_where(line => not line.is_spare()) else panic("an index has a word")
  last = listed.find_last_where(line => not line.is_spare()) else panic("an index has a word")

  // Room that's reserved above an index's only line mustn't move a mark, or it could flip for ever.
  first = if items[..split].any(item => item is :index_mark(_)) { 0 } else { word }
  var rows = List<Row>()
  for i, line in listed {
    invariant ink_of_rows(rows)
      == ink.of_items(items[..if i <= first { 0 } else if i <= last { split } else { items.size }])

    var row = if i == first { copy items[..split] } else { List<Item>() }
    row.push(if line.is_spare() { :text("") } else { :entry(line.text) })
    if i == last { row.extend(items[split..]) }
    rows.push(Row { items: row, keeps_with_next: line.keeps_with_next })
  }

  rows
}

fn underline(style: Style, heading: [Line]) -> Text? {
  stroke = match style {
    :title => "="
    :heading => "-"
    :paragraph | :index => return none
  }

  stroke.repeat(try heading.map(line => line.width).max())
}

fn break_into_pages(take rows: List<Row>, height: Rows) -> List<Body> {
  claim result.size > 0
  claim ink_of_bodies(result) == ink_of_rows(old rows)
  claim has_rows(result, old rows)
  claim are_from(result, old rows)

  needed = List.filled_by(rows.size, i => room_needed(rows, i, height))
  var full = List<Body>(), page = List<Row>()
  for i, row in take rows {
    invariant ink_of_bodies(full) + ink_of_rows(page) == ink_of_rows((old rows)[..i])

    if not page.is_empty() and page.size + needed[i] > height { full.push(replace(edit page, [])) }

    // The gap between two blocks isn't needed at the top of a page.
    if not (page.is_empty() and row.is_gap()) { page.push(row) }
  }

  full.push(page)
  full
}

// Returns how many lines a page must have left, for this row to go on it. A heading or bare term
// needs room for all that it's kept with, or if no page has that much, for its own rows.
fn room_needed(rows: [Row], position: Size, height: Rows) -> Int {
  if position > 0 and rows[position - 1].keeps_with_next and not rows[position - 1].is_gap() {
    return 1
  }

  ahead = rows[position..].first_items(height + 1)
  kept = (ahead.find_where(row => not row.keeps_with_next) else ahead.size - 1) + 1
  if kept <= height { return kept }
  ahead.find_where(row => row.is_gap()) else ahead.size
}

// Ends each row, and adds empty ones down to the foot of the page.
fn fill_page(rows: [Row], height: Rows) -> List<Item> {
  claim ink.of_items(result) == ink_of_rows(rows)
  claim every item in result {
    item is :line_end or any row in rows { row.items.has(item) }
  }

  var items = List<Item>()
  for i, row in rows {
    invariant ink.of_items(items) == ink_of_rows(rows[..i])

    items.extend(row.items)
    items.push(:line_end)
  }

  for _ in rows.size..height { items.push(:line_end) }
  items
}

proof fn keeps_words_whole(rows: [Row]) {
  claim every word: Word {
    if has_whole(rows, word) { ink.has_run(ink_of_rows(rows), ink.of_word(word)) }
  }

  if rows.last() is some(last) {
    above = rows[..rows.size - 1]
    keeps_words_whole(above)
    ink.ends_with_run(ink_of_rows(above), ink.of_items(last.items))
    prove every word: Word {
      if has_whole(rows, word) { ink.has_run(ink_of_rows(rows), ink.of_word(word)) }
    } by {
      ink.has_inner_run(ink_of_rows(rows), ink.of_items(last.items), ink.of_word(word))
    }
  }
}
