import system { FakeDisk }
import ./samples { noon_request, record_of }

with Fs, Disk, FileInfo, FileControl = FakeDisk.new()

fn new_history() -> History {
  io.make_folders("history")
  History.open("history")
}

test "what's saved is loaded, and other files are passed over" {
  history = new_history()
  record = record_of(noon_request(:committed))
  history.save("mill", record)
  io.save("history/.mill.json.tmp", "torn")
  io.save("history/README", "notes")
  expect history.load() == Map<SiteId, Record>.of_pairs([("mill", record)])
}

test "a missing folder isn't taken for an empty history" {
  expect History.open("histroy") fails Unusable.missing
}

test "a damaged file isn't taken for an empty record" {
  history = new_history()
  io.save("history/mill.json", each("", "\{\}", `{"requests": [{"id": "a"}]}`))
  expect history.load() fails Unusable.damaged("mill.json", _)
}

test "one run at a time uses a folder" {
  first = new_history()
  expect History.open("history") fails Unusable.in_use

  _ = take first
  _ = History.open("history")
}
