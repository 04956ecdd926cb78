const fields: List<Field> = [
  Field { name: "plan", values: :listed(["free", "a & b", "true"]) },
  Field { name: "score", values: :numbers(Span { first: -5, last: 5 }) },
]

fn new_service() -> Service {
  Service.new(web.Client { site: web.site("https://shop.example/customers") }, fields)
}

fn window(take fixed: List<Int>, first: Int, last: Int) -> Window {
  Window { fixed, span: Span { first, last } }
}

// What the search gives if the service responds with this body.
fn answer_to(asked: Window, body: Str) -> Search.page {
  var http = web.FakeHttp { replies: [web.reply(200, body)] }, service = new_service()
  with Http = edit http { service.page(asked, 0, 10) }
}

fn page_of(item: Str) -> Text { `{"total_count": 1, "items": [` + item + `]}` }

test "a window becomes filters" {
  var http = web.FakeHttp { replies: [web.reply(404), web.reply(404)] }, service = new_service()
  with Http = edit http {
    _ = service.page(window([7], 0, 1), 99, 100)
    _ = service.page(window([7, 0], -5, 0), 0, 1)
  }

  base = "https://shop.example/customers?offset"
  instant = "filter=created%3A7..7"
  expect http.sent[0].url == "{base}=99&limit=100&{instant}%3Bplan%3Afree%2Ca%20%26%20b"
  expect http.sent[1].url == "{base}=0&limit=1&{instant}%3Bplan%3Afree%3Bscore%3A-5..0"
}

test "a record keeps all of its data, on one line" {
  item = "\{\"id\": 12345678901234567890,\n\"created\": 7, \"owes\": 1.50, \"note\": \"a\\nb\"}"
  customer = Customer {
    id: "12345678901234567890",
    json: `{"id":12345678901234567890,"created":7,"owes":1.50,"note":"a\nb"}`,
    positions: [7, none, none],
  }

  expect answer_to(window([], 0, 9), page_of(item))
    == :found(Page { count: 1, customers: [customer] })
}

test "a record that repeats a name, or is deeply nested, is kept as it came" {
  custom: Text = each(`{"phone":"1","phone":"2"}`, "[".repeat(300) + "]".repeat(300))
  item = `{"id":"a","created":7,"custom":` + custom + "}"
  expect answer_to(window([], 0, 9), page_of(item)) == :found(Page {
    count: 1,
    customers: [Customer { id: "a", json: item, positions: [7, none, none] }],
  })
}

test "any record comes out on one line, however the service lays it out" (notes: json.Sample) {
  item = `{"id":"a","created":7,"notes":` + json.encode(notes.tree()) + "}"
  expect answer_to(window([], 0, 9), json.pretty(page_of(item))) == :found(Page {
    count: 1,
    customers: [Customer { id: "a", json: item, positions: [7, none, none] }],
  })

  expect not item.has('\n')
}

test "an id is the same whether it's a number or a string" {
  id = each(`7`, `"7"`, `"\u0037"`)
  expect answer_to(window([], 0, 9), page_of(`{"created": 7, "id": ` + id + "}")) is :found(page)
    and page.customers[0].id == "7"
}

test "ids that are strings of digits can be searched by a range" {
  var http = web.FakeHttp { replies: [web.reply(200, page_of(`{"id": "17", "created": 7}`))] }
  var service = Service.new(web.Client { site: web.site("https://shop.example/customers") }, [
    Field { name: "id", values: :numbers(Span { first: 0, last: 99 }) },
  ])

  answer = with Http = edit http { service.page(window([7], 0, 99), 0, 10) }
  expect answer is :found(page) and page.customers[0].id == "17"
}

// The ways that services write a whole number.
fn spellings(number: Int) -> List<Text> { ["{number}", "\"{number}\"", "{number}.0", "{number}e0"] }

test "a number is in a range by its value, however it's written" (number: Int, span: Span) {
  searched = each(span, Span { first: number, last: number })
  for written in spellings(number) {
    as_time = answer_to(Window { span: searched }, page_of(`{"id": 1, "created": ` + written + "}"))
    as_field = answer_to(
      Window { fixed: [7, 0], span: searched },
      page_of(`{"id": 1, "created": 7, "plan": "free", "score": ` + written + "}"),
    )

    expect (as_time is :found(_)) == (searched.first <= number <= searched.last)
    expect (as_field is :found(_)) == (searched.first <= number <= searched.last)
  }
}

test "what isn't a whole number is in no range" {
  written = each("0.5", `"0.5"`, `""`, `"one"`, "null", "true", "[1]", "1e30")
  expect answer_to(window([], 0, 9), page_of(`{"id": 1, "created": ` + written + "}")) is :failed(_)
}

test "a listed value needn't be a string" {
  expect answer_to(window([7], 2, 2), page_of(`{"id": "a", "created": 7, "plan": true}`))
    is :found(_)
}

test "a record from outside the window fails the search" {
  item = each(
    `{"id": "a", "created": 8, "plan": "free", "score": 0}`,
    `{"id": "a", "created": 7, "plan": "a & b", "score": 0}`,
    `{"id": "a", "created": 7, "plan": "free", "score": 1}`,
    `{"id": "a", "created": 7, "plan": "free"}`,
  )
  expect answer_to(window([7, 0], -5, 0), page_of(item)) is :failed(reason)
    and reason.contains("isn't what was searched for")
}

test "an answer that isn't a page fails the search" {
  body: Text = each(
    "<html>",
    `{"items": []}`,
    `{"total_count": -1, "items": []}`,
    `{"total_count": 0}`,
    page_of(`{"created": 7}`),
    page_of(`{"id": "", "created": 7}`),
  )
  expect answer_to(window([], 0, 9), body) is :failed(_)
}
