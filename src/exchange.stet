// The folder through which a book's workers talk. They share nothing else.
//
//   layout/galleys/CHAPTER   its latest report and pages, replaced whole by a rename
//   layout/claims/CHAPTER    locked by the worker that's laying it out
//   layout/gate              locked together by workers in a round, or alone by one that confirms
//   layout/book.txt          the published book
//
// The locks are flocks. The kernel releases them however their process ends, so a dead worker's
// chapter is free at once, and there are no leases to expire.
import io
import ./book { Book }
import ./galleys { Galley }
import ./manuscript
import ./pages { Columns }
import ./reports { Report }
import ./galley_files

pub type Exchange { folder: Path }

// Lasts from before a worker reads the reports until it has posted all that it made from them.
pub type Round { lock: io.Lock }

// While this lasts no worker is in a round, so none has an update on its way.
pub type Standstill { lock: io.Lock }

pub type Claim { chapter: Text, lock: io.Lock }

pub fn Exchange.open(book_folder: Path) -> Exchange {
  folder = manuscript.layout_folder(book_folder)
  io.make_folders("{folder}/galleys")
  io.make_folders("{folder}/claims")
  Exchange { folder }
}

pub fn Exchange.begin_round(self) -> Round { Round { lock: io.lock(@gate(), shared: true) } }

pub fn Exchange.wait_for_standstill(self) -> Standstill {
  claim if succeeds {
    last io.lock(path, _, is_shared) returned _ and path == @gate() and not is_shared
  }

  Standstill { lock: io.lock(@gate()) }
}

// Returns none if another worker has the chapter.
pub fn Exchange.claim_chapter(self, chapter: Str) -> Claim? {
  lock = io.lock(@claim_file(chapter), 0s) catch io.Error { reason: :busy, .. } { return none }
  Claim { chapter, lock }
}

// Returns once the chapter's worker has finished with it, or died.
pub fn Exchange.wait_for_release(self, chapter: Str) {
  _lock = io.lock(@claim_file(chapter), shared: true)
}

pub fn Exchange.read_report(self, chapter: Str) -> Report? {
  galley_files.decode_report(try read_if_present(@galley_file(chapter)))
}

pub fn Exchange.read_galley(self, _standstill: Standstill, chapter: Str) -> Galley? {
  galley_files.decode(try read_if_present(@galley_file(chapter)))
}

// A galley isn't synced, since one that a power cut damages fails its checksum and is made again.
pub fn Exchange.post(self, _round: Round, held: Claim, galley: Galley) {
  io.save(@galley_file(held.chapter), galley_files.encode(galley), durable: false)
}

// Returns false if that very book was already published.
pub fn Exchange.publish(self, _standstill: Standstill, bound: Book, width: Columns) -> Bool {
  // The book is only ever replaced whole, by a save that survives a power cut.
  claim never uses files except [files.read, io.save, io.sync_parent]
  claim before io.save(path, saved, durable) {
    durable and path == @book_file() and saved == bound.text(width).bytes
  }

  claim if succeeds { io.save returned _ or io.sync_parent returned _ }

  // The save is only skipped if the file has this very book already.
  claim if succeeds {
    io.save returned _ or any io.read(path, _) returned found {
      path == @book_file() and found == bound.text(width).bytes
    }
  }

  text = bound.text(width)
  if read_if_present(@book_file()) is some(published) and published == text.bytes {
    io.sync_parent(@book_file())  // Whoever published it may have been killed before this.
    return false
  }

  io.save(@book_file(), text)
  true
}

pub fn Exchange.book_file(self) -> Path { "{@folder}/book.txt" }
fn Exchange.gate(self) -> Path { "{@folder}/gate" }
fn Exchange.claim_file(self, chapter: Str) -> Path { "{@folder}/claims/{file_name(chapter)}" }
fn Exchange.galley_file(self, chapter: Str) -> Path { "{@folder}/galleys/{file_name(chapter)}" }

// A chapter's path may be long or have slashes, so a hash tells them apart. The rest is for people.
fn file_name(chapter: Str) -> Text {
  "{reports.digest(chapter).first_bytes(16)}-{chapter.replace("/", "-").last_bytes(40)}"
}

fn read_if_present(path: Path) -> List<u8>? {
  io.read(path) catch io.Error { reason: :missing, .. } { return none }
}
