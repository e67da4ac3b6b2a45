fn roster_with(fields: Str) -> Roster { parse("[\{{fields}\}]") }

test "a roster keeps its order, and a site is regular unless it says otherwise" {
  roster = parse(`
    [
      {"id": "mill", "capacity_kw": 300, "rest_minutes": 240},
      {"id": "cold-store_2", "capacity_kw": 80, "rest_minutes": 0, "reserve": true}
    ]
    `)

  expect roster.sites == [
    Site { id: "mill", capacity_kw: 300, rest_minutes: 240, reserve: false },
    Site { id: "cold-store_2", capacity_kw: 80, rest_minutes: 0, reserve: true },
  ]
}

expect parse("[]").sites.is_empty()

test "a site can't be listed twice" {
  site = `{"id": "mill", "capacity_kw": 1, "rest_minutes": 1}`
  expect parse("[{site}, {site}]") fails RepeatedSite { id: "mill" }
}

test "an id has one spelling, and can't name another folder" {
  id = each("", "Mill", "a/b", "..", "a b", "é", "a".repeat(201))
  expect roster_with("\"id\": \"{id}\", \"capacity_kw\": 1, \"rest_minutes\": 1") fails json.Error {
    path: "[0].id",
    ..,
  }
}

test "a missing, misspelled or impossible field is refused" {
  fields = each(
    `"capacity_kw": 1`,
    `"capacity_kw": 0, "rest_minutes": 1`,
    `"capacity_kw": 1, "rest_minutes": -1`,
    `"capacity_kw": 1, "rest_minutes": 1, "reserved": true`,
  )
  expect roster_with("\"id\": \"mill\", {fields}") fails json.Error { .. }
}
