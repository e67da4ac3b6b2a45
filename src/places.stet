// How many contacts a run can have under way without running out of open files.
import io
import unix { Process }

// A place may have a connection, and a save's folder and temporary file, open all at once.
const files_per_place = 3

// These are for the history folder, its lock and the log, and files that are only open for a
// moment.
const spare_files = 10

// The program has opened no more than this by itself when it starts.
const usual_open_files = 12

pub data Places { wanted: Int, supported: Int }

pub data NoRoom { limit: Int, needed: Int }

NoRoom is Shown {
  fn text(self) -> LogLine {
    "the limit on open files is {@limit}, and one --parallel place needs {@needed} (see ulimit -n)"
  }
}

// Counts the files that are open, including any that the program was started with.
fn open_file_count() -> Size {
  // Not every system lists them. If it's for want of a free file, the history won't open either.
  names = io.list_names("/dev/fd") catch _ { return usual_open_files }
  names.size
}

fn supported_by(limit: Int, open_files: Size) -> Int {
  claim fails == (open_files + spare_files + files_per_place > limit)
  claim if succeeds {
    result >= 1
      and open_files + spare_files + result * files_per_place <= limit
      and open_files + spare_files + (result + 1) * files_per_place > limit
  }

  needed = open_files + spare_files + files_per_place
  if limit < needed { fail NoRoom { limit, needed } }
  1 + (limit - needed) / files_per_place
}

// Call this before the history is opened.
pub fn Places.new(wanted: Int) -> Places {
  claim if succeeds { result.wanted == wanted and result.supported >= 1 }

  // A system that can't give a limit has none.
  limit = if Process.resource_limit(:files) is :ok(soft, _) { soft } else { unix.unlimited }
  Places { wanted, supported: supported_by(limit, open_file_count()) }
}

// Returns the most contacts that the run has under way at once.
pub fn Places.usable(self) -> Int { min(@wanted, @supported) }

// Says that the limit on open files costs the run a place that it could use for this many sites.
pub fn Places.is_limited_for(self, site_count: Size) -> Bool {
  @supported < min(@wanted, site_count)
}
