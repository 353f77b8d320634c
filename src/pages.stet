// A page that has been set. Labels, references and index marks keep their places among its text, so
// that they can be checked on the very pages that are printed.
import json { Json }
import ./folios { Folio, Numerals }
import ./terms { IndexMark }

// The narrowest page still has room for any page number, and the shortest for a heading and a line.
pub type Columns = Int where 20 <= it <= 1000, "must be 20 to 1000"
pub type Rows = Int where 4 <= it <= 1000, "must be 4 to 1000"

// `lines` counts the lines of text, and not the foot of the page.
pub data Format { width: Columns, lines: Rows, numerals: Numerals }

// The folio is none while nobody has said where the label is.
pub data Reference { label: Text, folio: Folio? }

pub type Item =
  | text(Text)
  | label(Text)
  | reference(Reference)
  | mark(IndexMark)
  | index        // An index begins here.
  | entry(Text)  // One of its lines.
  | underline(Text)
  | line_end

pub data Page { folio: Folio, items: List<Item> }

pub Page is Json

pub spec fn has_label(page: Page, label: Str) -> Bool {
  any item in page.items { item is :label(name) and name == label }
}

pub fn Reference.text(self) -> Text { @folio?.text() else "?" }

// What a reader sees of an item. A reference prints its folio just as that page's foot does.
spec fn in_print(item: Item) -> [u8] {
  match item {
    :text(text) | :entry(text) | :underline(text) => text.bytes
    :label(_) | :mark(_) | :index => []
    :reference(reference) => if reference.folio is some(folio) {
      folio.text().bytes
    } else {
      "?".bytes
    }
    :line_end => "\n".bytes
  }
}

// The page's number is at its foot, on the outer edge.
pub fn Page.text(self, width: Columns) -> Text {
  claim result.starts_with(@items.flat_map(item => in_print(item)))
  claim result.ends_with("{@folio.text()}\n")

  var printed = ""
  for item in @items {
    match item {
      :text(text) | :entry(text) | :underline(text) => printed.add(text)
      :label(_) | :mark(_) | :index => {}
      :reference(reference) => printed.add(reference.text())
      :line_end => printed.add("\n")
    }
  }

  foot = if @folio.is_right_hand() { @folio.text().pad_start(width) } else { @folio.text() }
  "{printed}\n{foot}\n"
}
