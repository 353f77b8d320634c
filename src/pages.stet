// A page that has been set. Labels, references and index marks keep their places among its text, so
// that they can be checked on the very pages that are printed.
import json { Json }
import ./citations { Citation }
import ./folios { Folio, Numerals }
import ./terms { IndexMark }

// The narrowest page still has room for any page number, and the shortest for a heading and a line.
pub type Columns = Int where 20 <= it <= 1000, "must be 20 to 1000"
pub type Rows = Int where 4 <= it <= 1000, "must be 4 to 1000"

// `lines` counts the lines of text, and not the foot of the page.
pub data Format { width: Columns, lines: Rows, numerals: Numerals }

// A citation, and its label's folio. That's none while nobody has said where the label is.
pub data Reference { citation: Citation, folio: Folio? }

pub type Item =
  | text(Text)
  | label(Text)
  | reference(Reference)
  | index_mark(IndexMark)
  | index        // An index begins here.
  | entry(Text)  // One of its lines.
  | underline(Text)
  | line_end

pub Item is Json { index_mark as "mark" }  // Saved galleys have that name.

pub data Page { folio: Folio, items: List<Item> }

pub Page is Json

pub spec fn has_label(page: Page, label: Str) -> Bool {
  any item in page.items { item is :label(name) and name == label }
}

// What a reader sees of an item on the page `here`. A {page:NAME} prints its folio just as that
// page's foot does.
spec fn in_print(item: Item, here: Folio) -> [u8] {
  match item {
    :text(text) | :entry(text) | :underline(text) => text.bytes
    :label(_) | :index_mark(_) | :index => []
    :reference(reference) => if reference.folio is some(folio) {
      if reference.citation.is_where() { folio.seen_from(here).bytes } else { folio.text().bytes }
    } else {
      if reference.citation.is_where() { "page ?".bytes } else { "?".bytes }
    }
    :line_end => "\n".bytes
  }
}

// The page's number is at its foot, on the outer edge.
pub fn Page.text(self, width: Columns) -> Text {
  claim result.starts_with(@items.flat_map(item => in_print(item, @folio)))
  claim result.ends_with("{@folio.text()}\n")

  var printed = ""
  for item in @items {
    match item {
      :text(text) | :entry(text) | :underline(text) => printed.add(text)
      :label(_) | :index_mark(_) | :index => {}
      :reference(reference) => printed.add(reference.citation.words(reference.folio, @folio))
      :line_end => printed.add("\n")
    }
  }

  foot = if @folio.is_right_hand() { @folio.text().pad_start(width) } else { @folio.text() }
  "{printed}\n{foot}\n"
}

// Only a galley's file has this shape, which earlier versions wrote. `format.Flat` would write the
// same, but is slower to read.
data SavedReference { label: Text, serial: Size?, folio: Folio? }

pub Reference is StandIn {
  fn stand_in(self) -> SavedReference {
    SavedReference { label: @citation.label, serial: @citation.serial, folio: @folio }
  }

  fn from_stand_in(take saved: SavedReference) -> Reference? {
    SavedReference { label, serial, folio } = take saved
    Reference { citation: Citation { label, serial }, folio }
  }
}
