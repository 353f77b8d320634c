// chapters work BOOK
//
// Lays out a book's chapters, alongside any other workers, and publishes it once they all agree.
import cli
import io
import printf
import system
import ./manuscript { BookError }
import ./worker { Settled, Worker }

// Lays out a book's chapters in separate processes, until they agree on their page numbers.
type Action =
  | work(book: cli.File)  // be one worker, beside any others

Action is cli.Cli

claim before declare_settled(_) { Worker.settle returned _ }

fn run(action: Action) {
  match action {
    :work(book) => declare_settled(Worker(book.path()).settle())
  }
}

fn declare_settled(settled: Settled) {
  for note in settled.notes { Console.print(printf.replace_control_chars(note)) }
  chapters = settled.chapter_count.with_noun("chapter", "chapters")
  Console.print(
    "settled: {chapters} on {settled.page_count} pages, in {settled.book_file.display()}"
  )
}

fn main() -> u8 {
  action = cli.read<Action>("chapters") catch e { return cli.report(e) }
  run(action) catch failure {
    return match failure {
      BookError(e) => {
        for message in e.messages { Log.line("chapters: {system.unquoted_line(message)}") }
        1
      }
      io.Error(e) => io.report(2, "chapters: {e}")
    }
  }

  0
}
