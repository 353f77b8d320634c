// These tests take a worker's steps by hand, so that the author can act between any two of them.
import system { FakeDisk, FakeStdout }
import unix { FakeProcess }

fn disk_with_book() -> FakeDisk {
  var disk = FakeDisk.new()
  disk.files["bk/book.json"] = `{"chapters": ["a"]}`.bytes
  disk.files["bk/a"] = "Kept".bytes
  disk
}

with Fs, Disk, FileInfo, FileControl = disk_with_book()
with Stdout = FakeStdout.new(), Process = FakeProcess.new()

test "an edit that's undone just after its chapter is set isn't left in the book" {
  this_worker = Worker("bk")
  round = this_worker.exchange.begin_round()
  written = manuscript.read("bk")
  view = board_of(written, [none])

  Fs.files["bk/a"] = "Undone".bytes
  expect this_worker.attempt(round, view, view.jobs()[0], written.edition())
  Fs.files["bk/a"] = "Kept".bytes
  _ = take round

  expect this_worker.confirm() is none
  expect io.read_text(this_worker.settle().book_file).words().list() == ["Kept", "1", "2"]
}
