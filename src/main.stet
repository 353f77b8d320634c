// chapters build BOOK [--workers N]
// chapters work BOOK
// chapters assist BOOK
// chapters index BOOK
//
// Lays out a book's chapters, alongside any other workers, and publishes it once they all agree.
import cli
import exec
import io
import system
import unix { Process }
import ./crew
import ./exchange { Exchange }
import ./links { LinkError }
import ./manuscript { BookError }
import ./worker { Settled, Stream, Worker }

// Lays out a book's chapters in separate processes, until they agree on their page numbers.
type Action =
  | build(book: cli.File, BuildOptions)  // start several workers, and publish the book
  | work(book: cli.File)                 // be one worker, which may publish it
  | assist(book: cli.File)               // be one worker, which leaves publishing to another
  | index(book: cli.File)                // do as `work` does, but print only the book's index

data BuildOptions {
  workers: WorkerCount?,  // how many processes to use, if not one for each processor
}

type WorkerCount = Int where it >= 1, "must be at least 1"

Action is cli.Cli
BuildOptions is cli.Cli { workers as "-j --workers N" }

claim before declare_settled(_, _) { Worker.settle returned _ }

// Only the exchange writes anything, and only for the two functions whose claims say when it may.
claim never uses files except [
  files.read,
  Exchange.open,
  Exchange.post,
  Exchange.publish,
  io.lock,
  exec.start,
]

claim never uses Exchange.post except [Worker.attempt]
claim never uses Exchange.publish except [Worker.confirm]
claim never uses Worker.attempt except [Worker.work_one_round]

fn run(action: Action) {
  match action {
    :build(book, options) =>
      declare_settled(build(book.path(), options.workers else Process.cpu_count()))
    :work(book) => declare_settled(Worker(book.path()).settle())
    :assist(book) => Worker(book.path()).lay_out_stale_chapters()
    :index(book) => {
      settled = Worker(book.path(), :stderr).settle()
      declare_settled(settled, :stderr)
      io.write_stdout("{settled.index.join("\n")}\n")
    }
  }
}

fn build(book_folder: Path, worker_count: WorkerCount) -> Settled {
  helper_count = min(worker_count, manuscript.read(book_folder).sources.size) - 1
  this_worker = Worker(book_folder)
  crew.with_helpers(book_folder, helper_count, () => this_worker.lay_out_stale_chapters())
  this_worker.settle()
}

fn declare_settled(settled: Settled, news: Stream = :stdout) {
  chapters = settled.chapter_count.with_noun("chapter", "chapters")
  pages = settled.page_count.with_noun("page", "pages")
  verdict = "settled: {chapters} on {pages}, in {settled.book_file.display()}"
  for line in settled.notes + [verdict] { news.print(line) }
}

fn main() -> u8 {
  action = cli.read<Action>("chapters") catch e { return cli.report(e) }
  run(action) catch failure {
    return match failure {
      BookError(e) => {
        for message in e.messages { Log.line("chapters: {system.unquoted_line(message)}") }
        1
      }
      LinkError(e) => io.report(2, "chapters: {e}")
      io.Error(e) => io.report(2, "chapters: {e}")
    }
  }

  0
}
