// The log of a call's progress. It goes to standard error, and no worker waits for its reader.
import exec
import net
import queue { Queue }
import tasks

// A reader that's this far behind misses lines. The report still has every site's outcome.
const max_waiting_lines = 100_000
const time_to_catch_up = 2s

pub shared port Backlog = Queue<LogLine> { handle }

pub fn new_backlog() -> Queue<LogLine> { Queue.new(max_waiting_lines) }

fn backlog(take request: queue.Request<LogLine>) -> queue.Response<LogLine> {
  Backlog.handle(request)
}

pub fn note(take line: LogLine) { _ = queue.try_put(backlog, line) }

// Runs `work`, and writes the lines that it notes.
pub fn show_during(work: fn()) {
  tasks.cancel_when(() => {
    work()
    queue.close(backlog)
    _ = tasks.sleep(time_to_catch_up)
  }, write_lines)
}

// This only returns once the backlog is closed, even if its writes fail, since it would
// otherwise cancel the work.
fn write_lines() {
  stream = Exec.standard_stream(:error)
  while queue.pop(backlog) is :ok(line) {
    match stream {
      :ok(conn) => _ = Net.write(conn, "{line}\n")
      // Where the stream can't be opened again, a log that may block is better than none.
      :failed(_) => Log.line(line)
    }
  }
}
