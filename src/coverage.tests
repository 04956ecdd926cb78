import ./windows { Span }

const cap = 3

fn any_window() -> Window { Window { span: Span { first: 0, last: 9 } } }

fn paged(count: Size, ids: [Str], was_steady: Bool = true) -> Coverage {
  records = Map.of(ids, id => ("{id}", "record {id}"))
  Coverage.new(any_window(), count, :pages(records), was_steady)
}

fn split(count: Size, take pieces: List<Coverage>, was_steady: Bool = true) -> Coverage {
  Coverage.new(any_window(), count, :pieces(pieces), was_steady)
}

test "a window that was paged through is complete only if it matches its count" {
  expect paged(0, []).status(cap) == :complete
  expect paged(2, ["a", "b"]).status(cap) == :complete
  expect paged(2, ["a"]).status(cap) == :miscounted
  expect paged(1, ["a", "b"]).status(cap) == :miscounted
  expect paged(2, ["a", "b"], was_steady: false).status(cap) == :shifted
}

test "a window with exactly as many records as the cap isn't complete" {
  expect paged(3, ["a", "b", "c"]).status(cap) == :capped
}

test "pieces have to add up" {
  pieces: List<Coverage> = [paged(2, ["a", "b"]), paged(1, ["c"])]
  expect split(3, pieces).status(cap) == :complete
  expect split(4, pieces).status(cap) == :does_not_add_up
  expect split(3, pieces, was_steady: false).status(cap) == :shifted
}

test "a record that's in two pieces counts once" {
  whole = split(4, [paged(2, ["a", "b"]), paged(2, ["b", "c"])])
  expect whole.distinct == 3 and whole.status(cap) == :does_not_add_up
}

test "one piece's surplus doesn't make up for another's loss" {
  inner = split(3, [paged(2, ["a"]), paged(1, ["b", "c"])])
  expect split(3, [inner]).status(cap) == :incomplete_pieces
}

test "a failed search isn't an empty window" {
  failed = Coverage.new(any_window(), none, :pages(Records()), error: "no answer")
  expect failed.status(cap) == :failed
  expect split(1, [paged(1, ["a"]), failed]).status(cap) == :incomplete_pieces
}

test "a reading whose search failed isn't complete, though it matches its count" {
  records: Records = Map.of_pairs([("a", "record a")])
  failed = Coverage.new(any_window(), 1, :pages(records), error: "no answer")
  expect failed.status(cap) == :failed and failed.recounted(1).status(cap) == :failed
}
