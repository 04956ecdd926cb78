test "a field is a range of numbers or a list of values" {
  expect SplitBy.read("score:-5..5")?.field
    == Field { name: "score", values: :numbers(Span { first: -5, last: 5 }) }
  expect SplitBy.read("plan:free,a:b")?.field
    == Field { name: "plan", values: :listed(["free", "a:b"]) }
}

test "a field that's malformed, or could match a record twice, is refused" {
  text = each(
    "plan",
    "plan:",
    ":a",
    "plan:a,,b",
    "plan:a,a",
    "plan:a;b",
    "n:5..4",
    "n:1..",
    "n:a..b",
    "n:1..2,3",
  )
  expect SplitBy.read(text) is none
}

test "a boundary is a date or a time, in whole seconds" {
  expect Boundary.read("1970-01-02")?.seconds == 86_400
  expect Boundary.read("1970-01-01T01:00:07+01:00")?.seconds == 7
  expect Boundary.read("0001-01-01")?.seconds == earliest_seconds
  expect Boundary.read(each("1970-01-01T00:00:07.5Z", "2026-02-30", "yesterday")) is none
}
