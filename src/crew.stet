// Starts more copies of this program, to lay out chapters beside this one.
//
// Nothing depends on them. Whatever stops a helper, the worker that started it takes over its
// chapter, and so meets any mistake there and reports it once.
import exec

// Runs `work` beside that many helpers, and then waits for them. If `work` fails, or this process
// is killed, they're killed too.
pub fn with_helpers<E>(book_folder: Path, count: Int, work: fn() fails E) {
  var helpers = List<exec.Child>()
  for _ in 0..count {
    command: Command = "/proc/self/exe assist -- {exec.any_argument(book_folder)}"
    match exec.start(command, exec.Start { output: :inherit, error: :discard }) {
      :started(helper) => helpers.push(helper)
      :not_runnable => Log.line("chapters: a helper couldn't be run")
      :failed(cause) => Log.line("chapters: a helper didn't start: {cause}")
    }
  }

  work()
  for helper in helpers {
    match exec.wait_for_end(helper) {
      :exited(0) => {}
      :exited(code) => Log.line("chapters: a helper stopped early, with exit code {code}")
      :killed(signal) => Log.line("chapters: a helper was killed by signal {signal}")
      :gone | :timed_out => Log.line("chapters: a helper wasn't seen to end")
    }
  }
}
