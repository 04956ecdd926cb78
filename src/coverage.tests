import ./windows { Span }

const cap = 3

fn any_window() -> Window { Window { span: Span { first: 0, last: 9 } } }

fn paged(count: Size, ids: [Str], was_steady: Bool = true) -> Coverage {
  records = Map.of(ids, id => ("{id}", Record { json: "record {id}", created: 0 }))
  Coverage.new(any_window(), count, :pages(records), Doubts { was_steady })
}

fn split(count: Size, take pieces: List<Coverage>, was_steady: Bool = true) -> Coverage {
  Coverage.new(any_window(), count, :pieces(pieces), Doubts { was_steady })
}

test "a window that was paged through is complete only if it matches its count" {
  expect paged(0, []).status(cap) == :complete
  expect paged(2, ["a", "b"]).status(cap) == :complete
  expect paged(2, ["a"]).status(cap) == :miscounted
  expect paged(1, ["a", "b"]).status(cap) == :miscounted
  expect paged(2, ["a", "b"], was_steady: false).status(cap) == :shifted
}

test "a window with exactly as many records as the cap isn't complete" {
  expect paged(3, ["a", "b", "c"]).status(cap) == :capped
}

test "pieces have to add up" {
  pieces: List<Coverage> = [paged(2, ["a", "b"]), paged(1, ["c"])]
  expect split(3, pieces).status(cap) == :complete
  expect split(4, pieces).status(cap) == :does_not_add_up
  expect split(3, pieces, was_steady: false).status(cap) == :shifted
}

test "a record that's in two pieces counts once" {
  whole = split(4, [paged(2, ["a", "b"]), paged(2, ["b", "c"])])
  expect whole.distinct == 3 and whole.status(cap) == :does_not_add_up
}

test "one piece's surplus doesn't make up for another's loss" {
  inner = split(3, [paged(2, ["a"]), paged(1, ["b", "c"])])
  expect split(3, [inner]).status(cap) == :incomplete_pieces
}

test "a failed search isn't an empty window" {
  failed = Coverage.new(any_window(), none, :pages(Records()), Doubts { error: "no answer" })
  expect failed.status(cap) == :failed
  expect split(1, [paged(1, ["a"]), failed]).status(cap) == :incomplete_pieces
}

test "a reading whose search failed isn't complete, though it matches its count" {
  records: Records = Map.of_pairs([("a", Record { json: "record a", created: 0 })])
  failed = Coverage.new(any_window(), 1, :pages(records), Doubts { error: "no answer" })
  expect failed.status(cap) == :failed and failed.recounted(1).status(cap) == :failed
}

fn dates(first: Int, last: Int) -> Window { Window { span: Span { first, last } } }

// Each customer's id is its creation time, and its record says which reading it's from.
fn reading(name: Str, take window: Window, count: Size, times: [Int]) -> Coverage {
  records = Map.of(times, created => ("{created}", Record { json: "{created} {name}", created }))
  Coverage.new(window, count, :pages(records))
}

fn combined(earlier: Coverage, take later: Coverage) -> Coverage {
  combine(earlier, Findings { found: later }, cap).found
}

fn lines(found: Coverage) -> List<Text> {
  found.records().map((_, record) => copy record.json).sorted()
}

fn Coverage.with_flaw(take self) -> Coverage { Coverage { ..self, left_out: [:no_id] } }

test "a reading that's complete, or only short of bad records, replaces the earlier" {
  earlier = reading("old", dates(0, 9), 2, [1, 2])
  later = each(reading("new", dates(0, 9), 1, [2]), reading("new", dates(0, 9), 2, [2]).with_flaw())
  expect lines(combined(earlier, later)) == ["2 new"]
}

test "a mixture has the newer records, and isn't complete though it matches its count" {
  both = combined(reading("old", dates(0, 9), 2, [1, 2]), reading("new", dates(0, 9), 2, [2]))
  expect lines(both) == ["1 old", "2 new"] and both.count == both.distinct
  expect both.status(cap) == :mixed and not both.is_fully_read(cap)

  expect lines(combined(both, reading("last", dates(0, 9), 2, [3]))) == ["1 old", "2 new", "3 last"]
}

test "a mixture still says why a record was left out" {
  earlier = reading("old", dates(0, 9), 2, [1]).with_flaw()
  later = each(
    reading("new", dates(0, 9), 2, []),
    reading("new", dates(0, 9), 2, [1]).failed(search.stopped),
  )
  expect combined(earlier, later).left_out == [:no_id]
}

test "if the later reading is split by dates, each half keeps or replaces its own customers" {
  halves: List<Coverage> = [
    reading("new", dates(0, 4), 1, [1]),
    reading("new", dates(5, 9), 2, [6]),
  ]
  later = Coverage.new(dates(0, 9), 3, :pieces(halves))
  both = combined(reading("old", dates(0, 9), 4, [1, 4, 5]), later)
  expect lines(both) == ["1 new", "5 old", "6 new"] and both.status(cap) == :incomplete_pieces
  expect both.into_pieces().map(half => half.status(cap)) == [:complete, :mixed]
}

test "an instant that doesn't add up keeps those whom none of its pieces found" {
  piece = reading("new", Window { fixed: [7], span: Span { first: 0, last: 9 } }, 0, [])
  later = Coverage.new(dates(7, 7), 1, :pieces([piece]))
  both = combined(reading("old", dates(7, 7), 1, [7]), later)
  expect lines(both) == ["7 old"] and both.status(cap) == :mixed
}
