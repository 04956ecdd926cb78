import ./samples { window }

const fields: List<Field> = [
  Field { name: "plan", values: :listed(["free", "team", "pro"]) },
  Field { name: "score", values: :numbers(Span { first: -5, last: 5 }) },
]

test "a span of time is halved" {
  expect window([], 10, 19).pieces(fields) == [window([], 10, 14), window([], 15, 19)]
  expect window([], -2, -1).pieces(fields) == [window([], -2, -2), window([], -1, -1)]
}

test "the widest span is halved" {
  expect window([7], Int.min_value(), Int.max_value()).pieces(fields)
    == [window([7], Int.min_value(), -1), window([7], 0, Int.max_value())]
}

test "an instant turns to each field in order, until none is left" {
  expect window([], 7, 7).pieces(fields) == [window([7], 0, 2)]
  expect window([7], 1, 1).pieces(fields) == [window([7, 1], -5, 5)]
  expect window([7, 1], 3, 3).pieces(fields).is_empty()
  expect window([], 7, 7).pieces([]).is_empty()
}

test "a window has a span on each axis that it limits" {
  expect window([7], 0, 2).spans() == [Span { first: 7, last: 7 }, Span { first: 0, last: 2 }]
}
