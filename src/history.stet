// The rest history on disk: a folder with one JSON file for each site that has been asked.
import io
import json
import ./records { Record }
import ./roster { SiteId }

// Only one run at a time has a History for a folder, so nobody changes the files behind its back.
pub type History { folder: Path, lock: io.Lock }

pub type Unusable = missing | in_use | damaged(file: Text, problem: json.Error)

Unusable is Shown {
  fn text(self) -> LogLine {
    match self {
      :missing => "the history folder doesn't exist. If this is the first call, make an empty one"
      :in_use => "another run is using the history folder"
      :damaged(file, problem) => "the history file {file} is damaged: {problem}"
    }
  }
}

// A missing folder isn't made, since a mistyped name would then forget every site's rest.
pub fn History.open(take folder: Path) -> History {
  if not io.exists(folder) { fail Unusable.missing }

  lock = io.lock("{folder}/", 0s) catch io.Error { reason: :busy, .. } { fail Unusable.in_use }
  History { folder, lock }
}

// Says that every site that has a file among these has a record.
spec fn has_each_site(records: Map<SiteId, Record>, file_names: [Text]) -> Bool {
  every name in file_names {
    if site_of(name) is some(site) { records.has(site) }
  }
}

// Any other file isn't a record. A save that's killed leaves a hidden file, for example.
fn site_of(file_name: Str) -> SiteId? { SiteId.of(try file_name.strip_suffix(".json")) }

pub fn History.load(self) -> Map<SiteId, Record> {
  // A file that can't be read is never taken for a site that has no history.
  claim if succeeds {
    io.list_names never failed and io.read never failed and json.decode_saved never failed
  }

  claim if succeeds {
    any io.list_names(_) returned names { has_each_site(result, names) }
  }

  var records = Map<SiteId, Record>()
  file_names = io.list_names(@folder)
  for at, name in file_names {
    invariant has_each_site(records, file_names[..at])

    site = site_of(name) else continue
    records[site] = json.decode_saved<Record>(io.read("{@folder}/{name}")) catch json.Error(e) {
      fail Unusable.damaged(name, e)
    }
  }

  records
}

// Once this returns, the record will outlast a power cut.
pub fn History.save(self, site: SiteId, record: Record) {
  // A request goes out once this has succeeded, so it mustn't hide a failure or skip the sync.
  claim if succeeds { io.save returned _ }
  claim before io.save(_, _, durable) { durable }

  io.save("{@folder}/{site}.json", json.pretty(json.encode(record)) + "\n")
}

// Makes what was loaded outlast a power cut, even if the run that saved it was killed or failed.
pub fn History.sync(self) {
  claim if succeeds { io.sync returned _ }

  io.sync(@folder)
}
