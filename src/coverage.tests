import ./samples { paged, window }

const cap = 3

const dates = window([], 0, 9)

fn split(count: Size, take pieces: List<Coverage>, was_steady: Bool = true) -> Coverage {
  Coverage.new(dates, count, :pieces(pieces), Doubts { was_steady })
}

test "a window that was paged through is complete only if it matches its count" {
  expect paged(dates, 0, []).status(cap) == :complete
  expect paged(dates, 2, ["a", "b"]).status(cap) == :complete
  expect paged(dates, 2, ["a"]).status(cap) == :miscounted
  expect paged(dates, 1, ["a", "b"]).status(cap) == :miscounted
  expect paged(dates, 2, ["a", "b"], doubts: Doubts { was_steady: false }).status(cap) == :shifted
}

test "a window with exactly as many records as the cap isn't complete" {
  expect paged(dates, 3, ["a", "b", "c"]).status(cap) == :capped
}

test "pieces have to add up" {
  pieces: List<Coverage> = [paged(dates, 2, ["a", "b"]), paged(dates, 1, ["c"])]
  expect split(3, pieces).status(cap) == :complete
  expect split(4, pieces).status(cap) == :does_not_add_up
  expect split(3, pieces, was_steady: false).status(cap) == :shifted
}

test "a record that's in two pieces counts once" {
  whole = split(4, [paged(dates, 2, ["a", "b"]), paged(dates, 2, ["b", "c"])])
  expect whole.distinct == 3 and whole.status(cap) == :does_not_add_up
}

test "one piece's surplus doesn't make up for another's loss" {
  inner = split(3, [paged(dates, 2, ["a"]), paged(dates, 1, ["b", "c"])])
  expect split(3, [inner]).status(cap) == :incomplete_pieces
}

test "a failed search isn't an empty window" {
  failed = Coverage.new(dates, none, :pages(Records()), Doubts { error: "no answer" })
  expect failed.status(cap) == :failed
  expect split(1, [paged(dates, 1, ["a"]), failed]).status(cap) == :incomplete_pieces
}

test "a reading whose search failed isn't complete, though it matches its count" {
  failed = paged(dates, 1, ["a"], doubts: Doubts { error: "no answer" })
  expect failed.status(cap) == :failed and failed.recounted(1).status(cap) == :failed
}

fn combined(earlier: Coverage, take later: Coverage) -> Coverage {
  combine(earlier, Findings { found: later }, cap).found
}

fn lines(found: Coverage) -> List<Text> {
  found.records().map((_, record) => copy record.json).sorted()
}

fn Coverage.with_flaw(take self) -> Coverage { Coverage { ..self, left_out: [:no_id] } }

test "a reading that's complete, or only short of bad records, replaces the earlier" {
  earlier = paged(dates, 2, ["1", "2"], "old")
  later = each(paged(dates, 1, ["2"], "new"), paged(dates, 2, ["2"], "new").with_flaw())
  expect lines(combined(earlier, later)) == ["2 new"]
}

test "a mixture has the newer records, and isn't complete though it matches its count" {
  both = combined(paged(dates, 2, ["1", "2"], "old"), paged(dates, 2, ["2"], "new"))
  expect lines(both) == ["1 old", "2 new"] and both.count == both.distinct
  expect both.status(cap) == :mixed and not both.is_fully_read(cap)

  expect lines(combined(both, paged(dates, 2, ["3"], "last"))) == ["1 old", "2 new", "3 last"]
}

test "a mixture still says why a record was left out" {
  earlier = paged(dates, 2, ["1"], "old").with_flaw()
  later = each(paged(dates, 2, [], "new"), paged(dates, 2, ["1"], "new").failed(search.stopped))
  expect combined(earlier, later).left_out == [:no_id]
}

test "if the later reading is split by dates, each half keeps or replaces its own customers" {
  halves: List<Coverage> = [
    paged(window([], 0, 4), 1, ["1"], "new"),
    paged(window([], 5, 9), 2, ["6"], "new"),
  ]
  later = Coverage.new(dates, 3, :pieces(halves))
  both = combined(paged(dates, 4, ["1", "4", "5"], "old"), later)
  expect lines(both) == ["1 new", "5 old", "6 new"] and both.status(cap) == :incomplete_pieces
  expect both.into_pieces().map(half => half.status(cap)) == [:complete, :mixed]
}

test "an instant that doesn't add up keeps those whom none of its pieces found" {
  piece = paged(window([7], 0, 9), 0, [], "new")
  later = Coverage.new(window([], 7, 7), 1, :pieces([piece]))
  both = combined(paged(window([], 7, 7), 1, ["7"], "old"), later)
  expect lines(both) == ["7 old"] and both.status(cap) == :mixed
}
