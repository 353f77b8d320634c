// These tests take a worker's steps by hand, so that the author can act between any two of them.
import system { FakeDisk, FakeStdout }
import unix { FakeProcess }

fn disk_with_book() -> FakeDisk {
  var disk = FakeDisk.new()
  disk.files["bk/book.json"] = `{"chapters": ["a"]}`.bytes
  disk.files["bk/a"] = "Kept".bytes
  disk
}

with Fs, Disk, FileInfo, FileControl = disk_with_book()
with Stdout = FakeStdout.new(), Process = FakeProcess.new()

test "an edit that's undone just after its chapter is set isn't left in the book" {
  this_worker = Worker("bk")
  round = this_worker.exchange.begin_round()
  written = manuscript.read("bk")
  view = board_of(written, [none])

  Fs.files["bk/a"] = "Undone".bytes
  expect this_worker.attempt(round, view, view.jobs()[0], written.edition())
  Fs.files["bk/a"] = "Kept".bytes
  _ = take round

  expect this_worker.confirm() is none
  expect io.read_text(this_worker.settle().book_file).words().list() == ["Kept", "1", "2"]
}

test "an edit to a chapter's labels ends the reflowing, and isn't missed" {
  Fs.files["bk/a"] = `{page:x}`.bytes
  this_worker = Worker("bk")
  _ = this_worker.work_one_round(is_slow: false)
  round = this_worker.exchange.begin_round()
  written = manuscript.read("bk")
  report = this_worker.exchange.read_report("a") else panic("it was laid out")
  view = board_of(written, [reports.Report { ..report, first_page: 3 }])

  Fs.files["bk/a"] = `{page:x}{label:x}`.bytes
  _ = this_worker.work_one_round(is_slow: false)
  expect this_worker.reflow_chapters(round, view, "another edition") is :look_again
  _ = take round

  expect io.read_text(this_worker.settle().book_file).words().list() == ["1", "1", "2"]
}
