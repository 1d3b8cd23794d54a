// Decides when printed lines are passed on to a pipe or a file, and notices when they're lost.
//
// `Console.print` only fills a buffer. So a bare print is right for a line that a flush follows at
// once, and for an answer in a list, whose loop paces the flushes. Any other takes `print_now`.
//
// Only the functions with `or_fail` in their names report lost output. A loss is never forgotten,
// so the others can leave it to a list's loop, or to main's last flush.
import io

// A list can be all but endless, so it's flushed this often, to find out if it's being lost.
const answers_per_flush = 1000

// A list counts as slow if this long has passed since its last flush.
const flush_interval = 1ms

// Whether all that has been printed was also passed on to the pipe or the file.
pub spec fn is_all_sent() -> Bool {
  after Console.print(_) returned _ { Stdout.flush called }
}

// Prints a line that a long wait may follow.
pub fn print_now(line: Str) {
  Console.print(line)
  flush_quietly()
}

pub fn flush_quietly() { _ = Stdout.flush() }

// Fails if anything that was printed has been lost, as on a full disk.
pub fn flush_or_fail() {
  claim succeeds == last Stdout.flush returned :done

  if Stdout.flush() is :failed(reason) { fail io.Error { path: "standard output", reason } }
}

// Paces a list that has just printed its answer number `shown`. No answer is held back over a wait,
// but a fast list is still written in large pieces.
pub fn pace_or_fail(shown: Int, may_wait: Bool) {
  claim succeeds or flush_or_fail failed _

  if is_due(shown, may_wait) { flush_or_fail() }
}

// Paces a list that can't tell whether a wait is coming, and so expects one if it has been slow.
pub fn pace_by_clock_or_fail(shown: Int, edit flushed_at: MonotonicTime) {
  claim succeeds or flush_or_fail failed _

  if is_due(shown, may_wait: Clock.monotonic() - flushed_at >= flush_interval) {
    flush_or_fail()
    flushed_at = Clock.monotonic()
  }
}

fn is_due(shown: Int, may_wait: Bool) -> Bool { may_wait or shown % answers_per_flush == 0 }
