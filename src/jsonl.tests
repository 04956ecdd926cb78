import ./windows { Span, Window }

fn paged(take records: List<(Text, Text)>) -> Coverage {
  window = Window { span: Span { first: 0, last: 9 } }
  Coverage.new(
    window,
    records.size,
    :pages(Map.of(records, ((id, json)) => (copy id, Record { json, created: 0 }))),
  )
}

test "a customer who was read in two windows has one line, with the later record" {
  early = paged([("a", "a before its edit"), ("b", "b")])
  late = paged([("c", "c"), ("a", "a after its edit")])

  var file = List<u8>()
  write(Coverage.new(early.window, 3, :pieces([early, late])), bytes => file.extend(bytes))
  expect file.utf8() == "a after its edit\nb\nc\n"
}

test "a record from this run wins over a reused one, whichever window comes first" {
  fresh = paged([("a", "new")])
  record = Record { json: "old", created: 0, is_reused: true }
  reused = Coverage.new(fresh.window, 1, :pages(Map.of_pairs([("a", record)])))
  var pieces: List<Coverage> = [fresh, reused], file = List<u8>()
  if each(false, true) { pieces.reverse() }

  write(Coverage.new(fresh.window, 1, :pieces(pieces)), bytes => file.extend(bytes))
  expect file.utf8() == "new\n"
}
