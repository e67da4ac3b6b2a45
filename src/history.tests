import file_details
import system { FakeDisk }
import ./requests { Period, Request }
import ./samples { at, noon_request, record_of }

with Fs, Disk, FileInfo, FileControl = FakeDisk.new()

fn new_history() -> History {
  io.make_folders("history")
  History.open("history")
}

test "what's saved is loaded, and other files are passed over" {
  history = new_history()
  record = record_of(noon_request(:committed))
  history.save("mill", record)
  io.save("history/.mill.json.tmp", "torn")
  io.save("history/README", "notes")
  expect history.load() == Map<SiteId, Record>.of_pairs([("mill", record)])
}

// Each id is a prefix of the next, in case a file were matched by part of its name.
table Mill  | id: SiteId {
  first     | "mill"
  second    | "mill-2"
  twentieth | "mill-20"
}

test "each site gets back the last record that was saved for it, to the microsecond" (
  saves: List<(Mill, Request, u32)>,
) {
  history = new_history()
  var records = Map<SiteId, Record>()
  for (mill, request, micros) in saves {
    // Generated times could be outside the years 0 to 9999, which the command line refuses.
    start = at("12:00") + 1us * micros
    told_at = request.told_at.map(_ => start + 1us * micros)
    tried_at = request.tried_at.map(_ => start - 1us * micros)
    dated = Request { ..request, period: Period { start, end: start + 1h }, told_at, tried_at }
    edit record = records.get_or_insert(mill.id, Record.new())
    if record.is_free(dated.period, dated.rest_minutes) { _ = record.add(dated) }
    history.save(mill.id, record)
  }

  expect history.load() == records
}

test "a missing folder isn't taken for an empty history" {
  expect History.open("histroy") fails Unusable.missing
}

test "a damaged file isn't taken for an empty record" {
  history = new_history()
  io.save("history/mill.json", each("", "\{\}", `{"requests": [{"id": "a"}]}`))
  expect history.load() fails Unusable.damaged("mill.json", _)
}

test "one run at a time uses a folder" {
  first = new_history()
  expect History.open("history") fails Unusable.in_use

  _ = take first
  _ = History.open("history")
}

test "a file that's a link to another is read, and isn't saved over" {
  history = new_history()
  record = record_of(noon_request(:committed))
  history.save("mill", record)
  file_details.make_symlink("mill.json", "history/old-mill.json")
  expect history.save("old-mill", Record.new()) fails io.Error { .. }
  expect history.load() == Map<SiteId, Record>.of_pairs([("mill", record), ("old-mill", record)])
}

test "a folder that's been moved is still the one that's read, and is only saved in once it's back" {
  history = new_history()
  record = record_of(noon_request(:committed))
  history.save("mill", record)
  io.rename("history", "moved")
  if each(false, true) { io.make_folders("history") }
  expect history.save("mill", Record.new()) fails Replaced {}
  expect history.load() == Map<SiteId, Record>.of_pairs([("mill", record)])

  io.remove("history")
  io.rename("moved", "history")
  history.save("mill", Record.new())
}
