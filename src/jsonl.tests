import ./samples { paged, window }

test "a customer who was read in two windows has one line, with the later record" {
  early = paged(window([], 0, 4), 2, ["a", "b"], "early")
  late = paged(window([], 5, 9), 2, ["c", "a"], "late")

  var file = List<u8>()
  write(Coverage.new(window([], 0, 9), 3, :pieces([early, late])), bytes => file.extend(bytes))
  expect file.utf8() == "a late\nb early\nc late\n"
}

test "a record from this run wins over a reused one, whichever window comes first" {
  fresh = paged(window([], 0, 9), 1, ["a"], "new")
  record = Record { json: "a old", created: 0, is_reused: true }
  reused = Coverage.new(fresh.window, 1, :pages(Map.of_pairs([("a", record)])))
  var pieces: List<Coverage> = [fresh, reused], file = List<u8>()
  if each(false, true) { pieces.reverse() }

  write(Coverage.new(fresh.window, 1, :pieces(pieces)), bytes => file.extend(bytes))
  expect file.utf8() == "a new\n"
}
