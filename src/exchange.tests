import system { FakeDisk }
import tasks
import ./board { Board, Chapter }
import ./pages { Format }

with Fs, Disk, FileInfo, FileControl = FakeDisk.new()

fn sample_galley() -> Galley {
  format = Format { width: 20, lines: 4, numerals: :arabic }
  galleys.lay_out(Board([Chapter { name: "a", source: "", format, report: none }]), 0, "text", "")
}

test "a chapter has one worker at a time" {
  shared_folder = Exchange.open("bk")
  held = shared_folder.claim_chapter("part/a")
  expect held is not none and shared_folder.claim_chapter("part/a") is none
  expect shared_folder.claim_chapter("part-a") is not none

  _ = take held
  expect shared_folder.claim_chapter("part/a") is not none
}

test "chapters whose paths differ in just one place have their own galleys and claims" {
  long = "{"é".repeat(100)}/{"x".repeat(200)}"
  (before, after) = (each("", "part", long), each("", "/introduction.txt", long))
  (this, that) = each(("1", "2"), ("a", "A"), ("a/b", "a-b"), ("a", "aa"))
  (first, second) = ("{before}{this}{after}", "{before}{that}{after}")

  shared_folder = Exchange.open("bk")
  held = shared_folder.claim_chapter(first) else panic("it's free")
  shared_folder.post(shared_folder.begin_round(), held, sample_galley())
  expect shared_folder.claim_chapter(second) is not none
    and shared_folder.read_report(second) is none
  expect shared_folder.read_report(first) == sample_galley().report
  expect file_name(first).size <= 255  // Linux allows no longer name.
}

test "a worker with nothing to claim sleeps until the chapter is released" {
  shared_folder = Exchange.open("bk")
  start = Clock.monotonic()
  (_, waited) = tasks.all(
    () => {
      _held = shared_folder.claim_chapter("a")
      _ = tasks.sleep(5s)
    },
    () => {
      _ = tasks.sleep(1s)
      shared_folder.wait_for_release("a")
      Clock.monotonic() - start
    },
  )

  expect 5s <= waited < 6s
}

test "a galley that can't be read isn't taken for one that's missing" {
  shared_folder = Exchange.open("bk")
  Fs.denied = ["bk/layout/galleys/{file_name("a")}"]
  expect shared_folder.read_report("a") fails io.Error { reason: :denied, .. }
}

test "a galley that can't be saved is an error, so that it isn't laid out for ever" {
  shared_folder = Exchange.open("bk")
  round = shared_folder.begin_round()
  held = shared_folder.claim_chapter("a") else panic("it's free")
  Fs.free_bytes = 0
  expect shared_folder.post(round, held, sample_galley()) fails io.Error { reason: :full, .. }
}

test "a standstill waits for every round, and so sees what they posted" {
  shared_folder = Exchange.open("bk")
  expect shared_folder.read_report("a") is none

  (_, _, seen) = tasks.all(
    () => {
      round = shared_folder.begin_round()
      _ = tasks.sleep(5s)
      held = shared_folder.claim_chapter("a") else panic("it's free")
      shared_folder.post(round, held, sample_galley())
    },
    () => { _ = shared_folder.begin_round() },
    () => {
      _ = tasks.sleep(1s)
      shared_folder.read_galley(shared_folder.wait_for_standstill(), "a")
    },
  )

  expect seen == sample_galley() and shared_folder.read_report("a") == sample_galley().report
}

test "the same book is only published once" {
  shared_folder = Exchange.open("bk")
  standstill = shared_folder.wait_for_standstill()
  bound = book.bind([sample_galley().pages]) else panic("it has no references")
  expect shared_folder.publish(standstill, bound, 20)
  expect not shared_folder.publish(standstill, bound, 20)
  expect io.read_text("bk/layout/book.txt") == bound.text(20)
}
