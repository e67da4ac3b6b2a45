// The rest history on disk: a folder with one JSON file for each site that has been asked.
import io
import json
import ./records { Record }
import ./roster { SiteId }

// Only one run at a time has a History for a folder, so nobody changes the files behind its back.
// The folder is held open, since its path may come to lead to another.
pub type History { path: Path, folder: io.Folder, lock: io.Lock }

pub data Replaced {}

Replaced is Shown {
  fn text(self) -> LogLine { "--history no longer leads to the folder that this run read" }
}

pub type Unusable = missing | in_use | damaged(file: Text, problem: json.Error)

Unusable is Shown {
  fn text(self) -> LogLine {
    match self {
      :missing => "the history folder doesn't exist. If this is the first call, make an empty one"
      :in_use => "another run is using the history folder"
      :damaged(file, problem) => "the history file {file} is damaged: {problem}"
    }
  }
}

// A missing folder isn't made, since a mistyped name would then forget every site's rest.
pub fn History.open(take path: Path) -> History {
  if not io.exists(path) { fail Unusable.missing }

  folder = io.Folder.open_to_edit(path)
  lock = folder.lock(0s) catch io.Error { reason: :busy, .. } { fail Unusable.in_use }
  History { path, folder, lock }
}

// Fails unless the next run would find this folder.
fn History.check_in_place(self) {
  held = @folder.stat() else fail Replaced {}
  named = io.stat(@path) else fail Replaced {}
  if not named.is_same_file(held) { fail Replaced {} }
}

// Says that every site that has a file among these has a record.
spec fn has_each_site(records: Map<SiteId, Record>, file_names: [Text]) -> Bool {
  every name in file_names {
    if site_of(name) is some(site) { records.has(site) }
  }
}

// Any other file isn't a record. A save that's killed leaves a hidden file, for example.
fn site_of(file_name: Str) -> SiteId? { SiteId.of(try file_name.strip_suffix(".json")) }

fn History.read(self, file_name: Str) -> List<u8> {
  claim if succeeds {
    (last io.Folder.read returned contents and result == contents)
      or (last io.read returned contents and result == contents)
  }

  // An open folder only reads plain files, so a link to another site's file is followed by name.
  @folder.read(file_name) catch io.Error { reason: :link | :not_file, .. } {
    contents = io.read("{@path}/{file_name}")
    @check_in_place()
    contents
  }
}

pub fn History.load(self) -> Map<SiteId, Record> {
  // A file that can't be read is never taken for a site that has no history.
  claim if succeeds {
    io.Folder.list_names never failed
      and History.read never failed
      and json.decode_saved never failed
  }

  claim if succeeds {
    any io.Folder.list_names returned names { has_each_site(result, names) }
  }

  var records = Map<SiteId, Record>()
  file_names = @folder.list_names()
  for at, name in file_names {
    invariant has_each_site(records, file_names[..at])

    site = site_of(name) else continue
    records[site] = json.decode_saved<Record>(@read(name)) catch json.Error(e) {
      fail Unusable.damaged(name, e)
    }
  }

  records
}

// Once this returns, the record will outlast a power cut.
pub fn History.save(self, site: SiteId, record: Record) {
  // A request goes out once this has succeeded, so it mustn't hide a failure or skip the sync.
  claim if succeeds { io.Folder.save returned _ }
  claim before io.Folder.save(_, _, _, _, durable) { durable }

  // A copy that took the folder's place during the save may not have it.
  claim before io.Folder.save(_, _, _, _, _) { History.check_in_place returned _ }
  claim if succeeds {
    after io.Folder.save(_, _, _, _, _) returned _ { History.check_in_place returned _ }
  }

  @check_in_place()
  @folder.save("{site}.json", json.pretty(json.encode(record)) + "\n")
  @check_in_place()
}

// Makes what was loaded outlast a power cut, even if the run that saved it was killed or failed.
pub fn History.sync(self) {
  claim if succeeds { io.Folder.sync returned _ }

  @folder.sync()
}
