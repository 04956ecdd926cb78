import ./samples { window }

const fields: List<Field> = [
  Field { name: "plan", values: :listed(["free", "a & b", "true"]) },
  Field { name: "score", values: :numbers(Span { first: -5, last: 5 }) },
]

fn new_service() -> Service {
  Service.new(web.Client { site: web.site("https://shop.example/customers") }, fields)
}

// What the search gives if the service responds with this body.
fn answer_to(asked: Window, body: [u8]) -> Search.page {
  reply = web.Response { status: 200, body: copy body }
  var http = web.FakeHttp { replies: [:response(reply)] }, service = new_service()
  with Http = edit http { service.page(asked, 0, 10) }
}

fn page_of(item: Str) -> Text { `{"total_count": 1, "items": [` + item + `]}` }

test "a window becomes filters" {
  var http = web.FakeHttp { replies: [web.reply(404), web.reply(404)] }, service = new_service()
  with Http = edit http {
    _ = service.page(window([7], 0, 1), 99, 100)
    _ = service.page(window([7, 0], -5, 0), 0, 1)
  }

  base = "https://shop.example/customers?offset"
  instant = "filter=created%3A7..7"
  expect http.sent[0].url == "{base}=99&limit=100&{instant}%3Bplan%3Afree%2Ca%20%26%20b"
  expect http.sent[1].url == "{base}=0&limit=1&{instant}%3Bplan%3Afree%3Bscore%3A-5..0"
}

test "a record keeps all of its data, on one line" {
  item = "\{\"id\": 12345678901234567890,\n\"created\": 7, \"owes\": 1.50, \"note\": \"a\\nb\"}"
  customer = Customer {
    id: "12345678901234567890",
    json: `{"id":12345678901234567890,"created":7,"owes":1.50,"note":"a\nb"}`,
    positions: [7, none, none],
  }

  expect answer_to(window([], 0, 9), page_of(item))
    == :found(Page { count: 1, items: [:customer(customer)] })
}

test "a record that repeats a name, or is deeply nested, is kept as it came" {
  custom: Text = each(`{"phone":"1","phone":"2"}`, "[".repeat(300) + "]".repeat(300))
  item = `{"id":"a","created":7,"custom":` + custom + "}"
  expect answer_to(window([], 0, 9), page_of(item)) == :found(Page {
    count: 1,
    items: [:customer(Customer { id: "a", json: item, positions: [7, none, none] })],
  })
}

test "any record comes out on one line, however the service lays it out" (notes: json.Sample) {
  item = `{"id":"a","created":7,"notes":` + json.encode(notes.tree()) + "}"
  expect answer_to(window([], 0, 9), json.pretty(page_of(item))) == :found(Page {
    count: 1,
    items: [:customer(Customer { id: "a", json: item, positions: [7, none, none] })],
  })

  expect not item.has('\n')
}

test "an id is the same whether it's a number or a string" {
  id = each(`7`, `"7"`, `"\u0037"`)
  expect answer_to(window([], 0, 9), page_of(`{"created": 7, "id": ` + id + "}")) is :found(page)
    and page.items[0].as_customer()?.id == "7"
}

test "ids that are strings of digits can be searched by a range" {
  var http = web.FakeHttp { replies: [web.reply(200, page_of(`{"id": "17", "created": 7}`))] }
  var service = Service.new(web.Client { site: web.site("https://shop.example/customers") }, [
    Field { name: "id", values: :numbers(Span { first: 0, last: 99 }) },
  ])

  answer = with Http = edit http { service.page(window([7], 0, 99), 0, 10) }
  expect answer is :found(page) and page.items[0].as_customer()?.id == "17"
}

// The ways that services write a whole number.
fn spellings(number: Int) -> List<Text> { ["{number}", "\"{number}\"", "{number}.0", "{number}e0"] }

test "a number is in a range by its value, however it's written" (number: Int, span: Span) {
  searched = each(span, Span { first: number, last: number })
  for written in spellings(number) {
    as_time = answer_to(Window { span: searched }, page_of(`{"id": 1, "created": ` + written + "}"))
    as_field = answer_to(
      Window { fixed: [7, 0], span: searched },
      page_of(`{"id": 1, "created": 7, "plan": "free", "score": ` + written + "}"),
    )

    expect (as_time is :found(_)) == (searched.first <= number <= searched.last)
    expect (as_field is :found(_)) == (searched.first <= number <= searched.last)
  }
}

// The ways to write a number that's between `below` and the next, and may be very near to either.
fn fractions_above(below: Int) -> List<Text> {
  (sign, whole) = if below < 0 { ("-", -(below + 1)) } else { ("", below) }
  ["5", "50", "{"0".repeat(400)}1", "9".repeat(400)].flat_map(digits => [
    "{sign}{whole}.{digits}",
    "\"{sign}{whole}.{digits}\"",
    "{sign}{"{whole}{digits}".trim_start_chars("0")}e-{digits.size}",
    "{sign}0.0{whole}{digits}E+{"{whole}".size + 1}",
  ])
}

test "a field's fraction fails the search just if it's outside the range" (below: Int, span: Span) {
  next = below.checked_add(1) else below
  searched = each(
    span,
    Span { first: below, last: next },
    Span { first: below, last: below },
    Span { first: next, last: next },
  )

  for written in fractions_above(below) {
    item = `{"id": 1, "created": 7, "plan": "free", "score": ` + written + "}"
    answer = answer_to(Window { fixed: [7, 0], span: searched }, page_of(item))
    if searched.first <= below < searched.last {
      expect answer is :found(Page { items: [:fraction(_)], .. })
    } else {
      expect answer is :failed(SearchFailed { reason, .. })
        and reason.contains("isn't what was searched for")
    }
  }
}

test "what isn't a whole number is in no range" {
  written = each("0.5", `"0.5"`, `""`, `"one"`, "null", "true", "[1]", "1e30")
  expect answer_to(window([], 0, 9), page_of(`{"id": 1, "created": ` + written + "}")) is :failed(_)
}

test "a listed value needn't be a string" {
  expect answer_to(window([7], 2, 2), page_of(`{"id": "a", "created": 7, "plan": true}`))
    is :found(_)
}

test "a record from outside the window fails the search" {
  item = each(
    `{"id": "a", "created": 8, "plan": "free", "score": 0}`,
    `{"id": "a", "created": 7, "plan": "a & b", "score": 0}`,
    `{"id": "a", "created": 7, "plan": "free", "score": 1}`,
    `{"id": "a", "created": 7, "plan": "free"}`,
    `{"id": null, "created": 8, "plan": "free", "score": 0}`,
    `{"id": null, "created": 7, "plan": "pro", "score": 0}`,
  )
  expect answer_to(window([7, 0], -5, 0), page_of(item)) is :failed(SearchFailed { reason, .. })
    and reason.contains("isn't what was searched for")
}

test "an answer that isn't a page fails the search" {
  body: Text =
    each("<html>", `{"items": []}`, `{"total_count": -1, "items": []}`, `{"total_count": 0}`)
  expect answer_to(window([], 0, 9), body) is :failed(_)
}

test "a record with no usable id keeps its place on the page" {
  item = each(`{"created": 7}`, `{"id": "", "created": 7}`, `{}`, "null")
  expect answer_to(window([], 0, 9), page_of(item)) is :found(page)
    and page.items.map(one => one.flaw()) == [:no_id]
}

test "a record with no id doesn't fail a search by a range of ids" {
  ids = Span { first: 0, last: 99 }
  page = read_page(page_of(`{"id": ""}`), [Field { name: "id", values: :numbers(ids) }], [ids])
  expect page.items[0].flaw() == :no_id
}

test "a byte that isn't UTF-8 fails the search, unless it's in a record from the window" {
  body: Text = each(
    `{"total_count": 0, "items": [], "note": "?"}`,
    `{"total_count": 0, "items": [], "?": 1}`,
    `{"total_count": 0?, "items": []}`,
    page_of(`{"id": "?", "created": 10}`),
  )
  expect answer_to(window([], 0, 9), body.bytes.replace("?", [0xE9])) is :failed(_)
}

test "whatever the service sends, an error has no line break or control character" (text: Text) {
  noise = "{text}\r\n\u{1b}\u{7f}\u{85}\u{2028}{text}"
  quoted = json.encode(noise)
  bodies: List<Text> = [
    noise,
    "\{\"message\": {quoted}}",
    "\{\"total_count\": {quoted}, {quoted}: 1, {quoted}: 2}",
    page_of("\{\"id\": {quoted}, \"created\": {quoted}}"),
    page_of("\{{quoted}: {noise}}"),
  ]

  for status in [200, 202, 302, 422] {
    for body in bodies {
      reply = web.reply(u16(status), body, headers: [("content-type", "text/plain")])
      var http = web.FakeHttp { replies: [reply] }, service = new_service()
      answer = with Http = edit http { service.page(window([], 0, 9), 0, 10) }
      expect answer is :failed(SearchFailed { reason, .. })
        and not reason.chars.any(char => char.is_unsafe_to_print())
    }
  }
}
