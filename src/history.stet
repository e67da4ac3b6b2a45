// The rest history on disk: a folder with one JSON file for each site that has been asked.
import io
import json
import ./records { Record }
import ./roster { SiteId }

// Only one run at a time has a History for a folder, so nobody changes the files behind its back.
pub type History { folder: Path, lock: io.Lock }

pub type Unusable = missing | in_use | damaged(file: Text, problem: json.Error)

Unusable is Shown {
  fn text(self) -> LogLine {
    match self {
      :missing => "the history folder doesn't exist. If this is the first call, make an empty one"
      :in_use => "another run is using the history folder"
      :damaged(file, problem) => "the history file {file} is damaged: {problem}"
    }
  }
}

// A missing folder isn't made, since a mistyped name would then forget every site's rest.
pub fn History.open(take folder: Path) -> History {
  if not io.exists(folder) { fail Unusable.missing }

  lock = io.lock("{folder}/", 0s) catch io.Error { reason: :busy, .. } { fail Unusable.in_use }
  History { folder, lock }
}

pub fn History.load(self) -> Map<SiteId, Record> {
  var records = Map<SiteId, Record>()
  for name in io.list_names(@folder) {
    // Anything else isn't a record. A save that's killed leaves a hidden file, for example.
    site = SiteId.of(name.strip_suffix(".json") else continue) else continue
    records[site] = json.decode_saved<Record>(io.read("{@folder}/{name}")) catch json.Error(e) {
      fail Unusable.damaged(name, e)
    }
  }

  records
}

// Once this returns, the record will outlast a power cut.
pub fn History.save(self, site: SiteId, record: Record) {
  io.save("{@folder}/{site}.json", json.pretty(json.encode(record)) + "\n")
}
