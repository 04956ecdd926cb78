import ./fake_store { Change, FakeStore, Row, all_time, created_at }
import ./search { Search }

const limits = Limits { cap: 10, page_size: 3 }

fn read_store(size: Size, take changes: List<(Int, Change)> = []) -> Coverage {
  var store = FakeStore { cap: limits.cap, rows: created_at(List.filled(size, 5)), changes }
  with Search = edit store {
    read(all_time(), search.page_at(all_time(), 0, limits), limits).found
  }
}

test "a quiet window below the cap is read in full" {
  size = each(0..10)
  found = read_store(size)
  expect found.is_complete(limits.cap) and found.distinct == size
}

test "a crowded window is read as far as the cap" {
  found = read_store(each(10, 11, 25))
  expect found.status(limits.cap) == :capped and found.distinct == 10
}

test "a record that slips between pages is noticed, though the count stays the same" {
  newcomer = Row { id: "new", positions: [5] }
  found = read_store(7, [
    (1, :delete("0")),
    (1, :delete("1")),
    (1, :insert(9, newcomer)),
    (1, :insert(9, Row { ..newcomer, id: "newer" })),
  ])
  expect found.count == 7 and found.distinct == 8 and not found.records().has("3")
  expect found.status(limits.cap) == :shifted
}

test "a record that jumps to a page that was already read is noticed" {
  expect read_store(7, [(1, :move_to_front("6"))]).status(limits.cap) == :shifted
}

test "a change in the count is noticed" {
  expect read_store(7, [(1, :delete("6"))]).status(limits.cap) == :shifted
}

test "pages that run out early don't match the count" {
  Search.page.answer_next(:found(Page { count: 5, items: [] }))
  found = read(all_time(), search.page_at(all_time(), 0, limits), limits).found
  expect found.status(limits.cap) == :miscounted
}
