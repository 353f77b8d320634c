// What each worker does. There's no leader: any of them may take any chapter, or publish the book.
import io
import printf
import unix { Process }
import ./agreement { Agreement, board_of }
import ./board { Board, Chapter, Job, Reason }
import ./exchange { Exchange, Round }
import ./galleys { Galley }
import ./labels
import ./manuscript { BookError, Manuscript }
import ./markup
import ./reflowing
import ./reports { Digest }

pub type Worker { book_folder: Path, exchange: Exchange, news: Stream }

// Where a worker says what it has done.
pub type Stream = stdout | stderr

pub data Settled {
  book_file: Path,
  chapter_count: Size,
  page_count: Size,
  notes: List<Text>,
  index: List<Text>,
}

// An ordinary book has no more text to move after this many rounds, and until then it's quicker to
// lay out its chapters side by side than to reflow them in order.
const usual_rounds = 6

type RoundEnd = all_agree | look_again | all_claimed(first: Text)

pub fn Worker.new(book_folder: Path, news: Stream = :stdout) -> Worker {
  _ = manuscript.read(book_folder)  // Nothing is made in a folder that isn't a book.
  Worker { book_folder, exchange: Exchange.open(book_folder), news }
}

// Works until the published book is the one that the author's files now describe.
pub fn Worker.settle(self) -> Settled {
  claim if succeeds {
    last Worker.confirm returned some(settled) and identical(settled, result)
  }

  loop {
    @lay_out_stale_chapters()
    if @confirm() is some(settled) { return settled }
  }
}

// Returns when the reports seem to agree. Only `confirm` can be sure.
pub fn Worker.lay_out_stale_chapters(self) {
  var round_count = 0
  loop {
    match @work_one_round(is_slow: round_count >= usual_rounds) {
      :all_agree => return
      :look_again => round_count += 1
      :all_claimed(chapter) => @exchange.wait_for_release(chapter)
    }
  }
}

// Reads every report, and lays out each stale chapter that no other worker has taken.
fn Worker.work_one_round(self, is_slow: Bool) -> RoundEnd {
  // Nothing is read before the round begins.
  claim before manuscript.read(_) { Exchange.begin_round returned _ }
  claim before Exchange.read_report(_, _) { Exchange.begin_round returned _ }

  // A chapter is only laid out if it's stale, by a board of the book as it was just read. That only
  // changes while reflowing, by taking in reports that have been read since.
  claim before Worker.attempt(_, _, seen, job, counted_in) {
    not board.is_current(seen, job.position)
      and last manuscript.read returned reading
      and counted_in == reading.edition()
      and last board_of(asked, _) returned made
      and asked == reading
      and (identical(seen, made)
        or (last reflowing.next_job returned some(_) and has_only_taken_in_reports(seen, made)))
  }

  round = @exchange.begin_round()
  written = manuscript.read(@book_folder)
  view = board_of(written, written.sources.map(source => @exchange.read_report(source.name)))
  edition = written.edition()
  if is_slow and reflowing.next_job(view, 0, edition) is not none {
    @reflow_chapters(round, view, edition)
  } else {
    @attempt_all(round, view, edition)
  }
}

spec fn has_only_taken_in_reports(later: Board, earlier: Board) -> Bool {
  later.chapters.size == earlier.chapters.size and every i, was in earlier.chapters {
    later.chapters[i] == was
      or any Exchange.read_report(_, name) returned found {
        name == was.name and later.chapters[i] == Chapter { ..was, report: found }
      }
  }
}

// Lays out chapters side by side with the other workers, all on the same board.
fn Worker.attempt_all(self, round: Round, view: Board, edition: Digest) -> RoundEnd {
  jobs = view.jobs()
  first = jobs.first() else return :all_agree
  var has_news = false
  for job in jobs {
    if @attempt(round, view, job, edition) { has_news = true }
  }

  if has_news { :look_again } else { :all_claimed(view.chapters[first.position].name) }
}

// Lays out chapters one after another, and takes each new report into account before it goes on.
fn Worker.reflow_chapters(self, round: Round, first_view: Board, edition: Digest) -> RoundEnd {
  // Only a later round can find that the reports agree, since this board's entries may be old.
  claim if succeeds { result is not :all_agree }

  var view = copy first_view, start = 0
  loop {
    invariant has_only_taken_in_reports(view, first_view)

    job = reflowing.next_job(view, start, edition) else return :look_again
    name = view.chapters[job.position].name

    // Going past another worker's chapter would be going on without its report.
    if not @attempt(round, view, job, edition) { return :all_claimed(name) }
    report = @exchange.read_report(name) else return :look_again
    if not view.update(job.position, report) { return :look_again }

    // This chapter may need another layout, and so may the one before, whose last page faces it.
    start = max(job.position - 1, 0)
  }
}

// Returns true if the chapter now has a newer report than the board's, whoever made it.
fn Worker.attempt(self, round: Round, view: Board, job: Job, edition: Digest) -> Bool {
  // What's posted is the galley that was just made, from the text that's in this chapter's file.
  claim before Exchange.post(_, _, _, galley) {
    last galleys.lay_out returned made and made == galley
  }

  claim before Exchange.post(_, _, _, galley) {
    last manuscript.read_chapter(_, name) returned text
      and name == view.chapters[job.position].name
      and galley.report.source == reports.digest(text)
  }

  // A chapter is claimed first, and only laid out if the board has its latest report, whose slots
  // it carries on.
  claim before galleys.lay_out(seen, position, _, counted_in) {
    identical(seen, view)
      and position == job.position
      and counted_in == edition
      and last Exchange.read_report(_, name) returned latest
      and name == view.chapters[position].name
      and latest == view.chapters[position].report
  }

  claim before Exchange.read_report(_, name) {
    any Exchange.claim_chapter(_, claimed) returned outcome {
      claimed == name and outcome is not none
    }
  }

  chapter = view.chapters[job.position]
  held = @exchange.claim_chapter(chapter.name) else return false
  if @exchange.read_report(chapter.name) != chapter.report { return true }

  source = manuscript.read_chapter(@book_folder, chapter.name)
  galley = galleys.lay_out(view, job.position, source, edition) catch markup.SyntaxError(e) {
    fail BookError { messages: ["{chapter.name}:{e.line_number}: {e.mistake.message}"] }
  }

  @exchange.post(round, held, galley)
  @log("laid out {chapter.name} on {galley.pages.size} pages ({describe(job.reason)})")
  true
}

// Publishes the book if everything agrees. Returns none if there turns out to be more to do.
fn Worker.confirm(self) -> Settled? {
  // The galleys are read once every round has ended, and only published if none of them is stale.
  claim before Exchange.read_galley(_, _, _) { Exchange.wait_for_standstill returned _ }
  claim before Exchange.publish(_, _, _, _) { last Board.jobs returned jobs and jobs.is_empty() }

  // What's published is the book that they make, for the latest reading of the author's files.
  claim before Exchange.publish(_, _, published, width) {
    last manuscript.read returned reading
      and width == reading.width
      and last agreement.reach(asked, _) returned some(agreed)
      and asked == reading
      and published == agreed.bound
  }

  // It's only settled if the author's files are read again after that, and haven't changed.
  claim if succeeds and result is not none { Exchange.publish returned _ }
  claim if succeeds {
    after Exchange.publish(_, _, _, _) returned _ { manuscript.read called }
  }

  claim if succeeds and result is not none {
    every manuscript.read(_) returned reading {
      last manuscript.read returned latest and reading == latest
    }
  }

  standstill = @exchange.wait_for_standstill()
  written = manuscript.read(@book_folder)
  var posted = List<Galley>()
  for source in written.sources {
    posted.push(try @exchange.read_galley(standstill, source.name))
  }

  Agreement { view, bound, index } = try agreement.reach(written, posted)
  if @exchange.publish(standstill, bound, written.width) { @log("published the book") }

  // The gate doesn't hold back the author's editor, so look for an edit that came meanwhile.
  if manuscript.read(@book_folder) != written { return none }

  Settled {
    book_file: @exchange.book_file(),
    chapter_count: written.sources.size,
    page_count: bound.pages.size,
    notes: labels.reservations(view),
    index,
  }
}

fn describe(reason: Reason) -> Text {
  match reason {
    :new => "it's new"
    :edited => "its text changed"
    :reformatted => "its format changed"
    :moved => "its first page moved"
    :target_moved(label) => "\{label:{label}} moved"
    :entries_changed => "the index's entries changed"
  }
}

fn Worker.log(self, message: Str) { @news.print("worker {Process.pid()}: {message}") }

// Each line is written at once and whole, since several workers may share the output.
pub fn Stream.print(self, line: Str) {
  safe = printf.replace_control_chars(line)
  match self {
    :stdout => io.write_stdout("{safe}\n")
    :stderr => io.print_error(safe)
  }
}
