// Sets a chapter's blocks into numbered pages.
import ./folios { Folio }
import ./lines { Inserts, Line }
import ./markup { Block, Style }
import ./pages { Columns, Format, Item, Page, Rows }

// A heading's rows are kept with the next, so that it isn't left at the foot of a page.
data Row { items: List<Item>, keeps_with_next: Bool }

// A chapter takes whole sheets, so that the next one starts on the right too. If its text ends on a
// right-hand page, the back of that is blank.
pub fn set_pages(blocks: [Block], format: Format, first_page: Int, inserts: Inserts) -> List<Page> {
  claim result.size > 0 and result.size % 2 == 0
  claim every offset, page in result { page.folio.number == first_page + offset }

  var bodies = break_into_pages(rows_of(blocks, format.width, inserts), format.lines)
  if bodies.size % 2 == 1 { bodies.push([]) }

  var numbered = List<Page>()
  for offset, body in bodies {
    folio = Folio { number: first_page + offset, numerals: format.numerals }
    numbered.push(Page { folio, items: fill_page(body, format.lines) })
  }

  numbered
}

fn rows_of(blocks: [Block], width: Columns, inserts: Inserts) -> List<Row> {
  var rows = List<Row>()
  for block in blocks {
    if rows.last() is some(above) {
      rows.push(Row { items: [], keeps_with_next: above.keeps_with_next })
    }

    broken = lines.break_into_lines(block.words, width, inserts)
    rule = underline(block.style, broken)
    for line in take broken {
      rows.push(Row { items: line.items, keeps_with_next: rule is not none })
    }

    if rule is some(text) {
      rows.push(Row { items: [:text(text)], keeps_with_next: true })
    }
  }

  rows
}

fn underline(style: Style, heading: [Line]) -> Text? {
  stroke = match style {
    :title => "="
    :heading => "-"
    :paragraph => return none
  }

  stroke.repeat(try heading.map(line => line.width).max())
}

fn break_into_pages(take rows: List<Row>, height: Rows) -> List<List<Row>> {
  claim result.size > 0

  var full = List<List<Row>>(), page = List<Row>()
  groups = groups_of(rows)
  for group in take groups {
    if not page.is_empty() and page.size + group.size > height { full.push(replace(edit page, [])) }

    for row in take group {
      if page.size == height { full.push(replace(edit page, [])) }

      // The gap between two blocks isn't needed at the top of a page.
      if not (page.is_empty() and row.items.is_empty()) { page.push(row) }
    }
  }

  full.push(page)
  full
}

// Divides the rows into runs that should share a page.
fn groups_of(take rows: List<Row>) -> List<List<Row>> {
  var groups = List<List<Row>>(), group = List<Row>()
  for row in take rows {
    ends_group = not row.keeps_with_next
    group.push(row)
    if ends_group { groups.push(replace(edit group, [])) }
  }

  if not group.is_empty() { groups.push(group) }
  groups
}

// Ends each row, and adds empty ones down to the foot of the page.
fn fill_page(rows: [Row], height: Rows) -> List<Item> {
  var items = List<Item>()
  for row in rows {
    items.extend(row.items)
    items.push(:line_end)
  }

  items.grow_by(height - rows.size, :line_end)
  items
}
