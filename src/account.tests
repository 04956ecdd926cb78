import ./coverage { Doubts }
import ./samples { paged, window }
import ./windows { Span }

const fields: List<Field> = [Field { name: "plan", values: :listed(["free", "team"]) }]

test "a complete account" {
  account = Account.new(paged(window([], 0, 59), 1, ["a"]), fields, 2, Census {})
  expect account.summary() == "Complete: exported 1 record.\n"
  expect json.encode(account)
    == `{"complete":true,"records":1,"records_reused":0,"records_outside_dates":0,`
      + `"records_without_dates":0,"cap":2,"windows":[`
      + `{"number":1,"since":"1970-01-01T00:00:00Z","until":"1970-01-01T00:01:00Z","filters":[],`
      + `"server_count":1,"distinct_records":1,"was_split":false,"status":"complete"}]}`
}

test "an incomplete account lists every window, and the summary names those at fault" {
  free = paged(window([7], 0, 0), 3, ["a", "b"])
  team = Coverage.new(window([7], 1, 1), none, :pages(Map()), Doubts { error: "no answer" })
  both = Coverage.new(window([7], 0, 1), 4, :pieces([free, team]))
  account = Account.new(Coverage.new(window([], 7, 7), 4, :pieces([both])), fields, 2, Census {
    outside_dates: 5,
  })

  expect account.windows.map(entry => entry.piece_of) == [none, 1, 2, 2]
  instant = "1970-01-01T00:00:07Z to 1970-01-01T00:00:08Z"
  expect account.summary() == """
    INCOMPLETE: exported 2 records.
    Window 3 ({instant}, plan:free): it reaches the cap, and can't be split any further (2 of 3)
    Window 4 ({instant}, plan:team): its search failed: no answer
    The service also has 5 other records, outside the dates that were searched.

    """
}

test "an entry has a filter for each field, and the earliest and latest dates are exact" {
  two_fields = fields + [Field { name: "score", values: :numbers(Span { first: -5, last: 5 }) }]
  entry = Account.new(paged(window([-1, 1], -5, 0), 0, []), two_fields, 2, Census {}).windows[0]
  expect entry.filters == ["plan:team", "score:-5..0"]
  expect "{entry.since} {entry.until}" == "1969-12-31T23:59:59Z 1970-01-01T00:00:00Z"

  always = paged(window([], -62_167_219_200, 253_402_300_798), 0, [])
  widest = Account.new(always, fields, 2, Census {}).windows[0]
  expect "{widest.since} {widest.until}" == "0000-01-01T00:00:00Z 9999-12-31T23:59:59Z"
}

test "an entry gives each reason once, and its error too" {
  left_out: List<Flaw> = [:not_utf8, :no_id, :not_utf8]
  found = Coverage.new(window([], 0, 9), 5, :pages(Map()), Doubts { error: "no answer", left_out })
  expect Account.new(found, fields, 9, Census {}).windows[0].error
    == "a record had no usable id, and was left out; "
      + "a record wasn't UTF-8, and was left out; no answer"
}
