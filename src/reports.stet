// What a worker tells the others about a chapter that it has laid out.
import codec
import json { Json }
import sha256
import ./citations { Citation }
import ./folios { Folio }
import ./index_rooms { Room }
import ./indexing { Entry }
import ./pages { Format, Reference }
import ./slots { Slot }
import ./terms { IndexMark }

// A SHA-256, in hex.
pub type Digest = Text

pub type PageCount = Size where it > 0 and it % 2 == 0

// `offset` counts pages from the chapter's first, so it stays true when the chapter moves.
pub data Place { label: Text, offset: Size }
pub data MarkPlace { mark: IndexMark, offset: Size }

// Where the chapter took a citation's label to be, and the room that it gave the citation.
pub data Assumption {
  reference: Reference,
  slot: Slot,
  printed_on: Folio? = none,  // This is only kept if its words depend on it.
}

pub data Report {
  // What the worker assumed.
  source: Digest,
  format: Format,
  first_page: Int,
  assumptions: List<Assumption>,
  entries: List<Entry>? = none,  // This is none if the chapter has no index.
  index_rooms: List<Room> = [],
  // What it found.
  page_count: PageCount,
  places: List<Place>,
  marks: List<MarkPlace> = [],
  // The version of the whole book in which its slots' narrowings and its rooms' flips were counted.
  edition: Digest,
}

pub Report is Json

pub fn digest(bytes: [u8]) -> Digest { codec.hex(sha256.sha256(bytes)) }

// Only a galley's file has this shape, as with a reference on a page.
data SavedAssumption { label: Text, serial: Size?, folio: Folio?, slot: Slot, printed_on: Folio? }

pub Assumption is StandIn {
  fn stand_in(self) -> SavedAssumption {
    Reference { citation: Citation { label, serial }, folio } = @reference
    SavedAssumption { label, serial, folio, slot: @slot, printed_on: @printed_on }
  }

  fn from_stand_in(take saved: SavedAssumption) -> Assumption? {
    SavedAssumption { label, serial, folio, slot, printed_on } = take saved
    reference = Reference { citation: Citation { label, serial }, folio }
    Assumption { reference, slot, printed_on }
  }
}
