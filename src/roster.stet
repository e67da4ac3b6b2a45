// The sites that an operator may ask, as read from the roster file.
import json { Json }

// An id also names the site's history file, so it has just one spelling on any file system.
pub type SiteId = Text
  where is_site_id(it), "must be 1 to 200 lower-case letters, digits, '-' or '_'"

pub type Kilowatts = Int where it >= 1, "must be at least 1"
pub type Minutes = Int where it >= 0, "can't be negative"

pub data Site is Json {
  id: SiteId,
  capacity_kw: Kilowatts,
  rest_minutes: Minutes,
  reserve: Bool = false,
}

pub type Roster { pub readonly sites: List<Site> }
  // A site that was listed twice would get two records, each blind to the other's bookings.
  claim every second, site in @sites {
    every first in 0..second { @sites[first].id != site.id }
  }

pub data RepeatedSite { id: SiteId }

RepeatedSite is Shown {
  fn text(self) -> LogLine { "site {@id} is listed twice" }
}

fn is_site_id(text: Str) -> Bool {
  1 <= text.size <= 200 and text.bytes.all(byte => byte is 'a'..='z' | '0'..='9' | '-' | '_')
}

pub fn Roster.new(take sites: List<Site>) -> Roster {
  var ids = Set<Text>()
  for site in sites {
    if not ids.add(site.id) { fail RepeatedSite { id: site.id } }
  }

  Roster { sites }
}

// Unknown fields are refused, since a misspelled "reserve" would otherwise pass unnoticed.
pub fn parse(contents: [u8]) -> Roster { Roster.new(json.decode_strict<List<Site>>(contents)) }
