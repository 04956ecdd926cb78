// The fake service that the scenes run against. It fails a test if it's searched during a wait.
import json
import time
import server/scenarios { FakeResponse, PeerRequest, Peers }

with scenarios, Peers = Shop {}

pub data Row is json.Json {
  id: Int,
  created: Int?,
  plan: Text? = none,
  score: F64? = none,
  full_name: Text? = none,
}

// The customers in `sent_as` are searched by their rows, but sent as those bytes. `turnover` has
// how many sign up after each search, or if it's negative, how many of the first are deleted.
pub shared data Shop {
  rows: List<Row> = [],
  sent_as: Map<Int, List<u8>> = Map(),
  turnover: List<Int> = [],
  token: Text = "placeholder",
  page_status: Int = 200,
  cap: Int = 4,
  twists: List<Twist> = [],

  // The rest is what the shop has seen. `last_sent` ended the last answer, if that was a page.
  searches: Int = 0,
  blocked_until: Moment = Moment.epoch(),
  last_sent: Int? = none,
  sent_on_later_pages: Set<Int> = Set(),
}

// A twist is the one way to have the shop refuse a search, hold it up, or change just before it.
pub data Twist { aim: Aim, event: Event, repeat: Repeat, times_used: Int = 0 }

// A window is named by its last filter. The numbered aims are for trying each search in turn.
pub type Aim =
  | after(customer: Int)  // the search after the page that ends with this customer
  | search_of(filter: Text)
  | count_of(filter: Text)  // but not one of the opening counts
  | page_of(filter: Text, offset: Int)
  | beyond_cap
  | one_in(Int)
  | opening_count(Int)
  | after_opening(Int)

// A run begins with this many counts, unless the shop changes or has customers outside its dates.
pub const opening_counts = 4

pub const first_page = Aim.after_opening(1)

pub type Event =
  | answer(FakeResponse)
  | numbered_answer(status: Int, word: Text)  // with a message such as "Busy 1", and then "Busy 2"
  | wait(status: Int, seconds: Int)
  | wait_until_date  // a 403, whose wait ends within 30 seconds
  | slow_answer
  | delete_first
  | reorder(to_front: Int, to_back: Int)

pub const expired_token = Event.answer(FakeResponse { status: 401 })

pub fn refusal(status: Int, body: [u8], content_type: Str = "application/json") -> FakeResponse {
  FakeResponse { status, headers: [("content-type", "{content_type}")], binary_body: copy body }
}

// With `from_then_on`, it also meets every search after the first one that it's aimed at.
pub type Repeat = once | whenever | from_then_on

// Call this just before a run, since the searches are numbered from here.
pub fn twist(repeat: Repeat, take aim: Aim, take event: Event) {
  Peers.twists.push(Twist { aim, event, repeat })
  Peers.searches = 0
  Peers.last_sent = none
}

// A twist that missed its aim would leave its test with nothing to show.
pub fn end_twists() {
  expect Peers.twists.all(one => one.times_used > 0)
  Peers.twists = []
}

data Query { filters: List<Text>, offset: Int, limit: Int }

fn Query.of(request: PeerRequest) -> Query {
  Query {
    filters: request.query.get("filter")?.split(';').map(filter => "{filter}") else [],
    offset: request.query.get("offset")?.to_int() else panic("no offset"),
    limit: request.query.get("limit")?.to_int() else panic("no limit"),
  }
}

pub Shop is Peers {
  fn respond(edit self, request: PeerRequest) -> FakeResponse {
    if request.header("authorization") != "Bearer {@token}" { return FakeResponse { status: 401 } }

    expect request.at >= @blocked_until
    @searches += 1
    query = Query.of(request)
    last_sent = @last_sent.take()
    for at in 0..@twists.size {
      if not @is_due(@twists[at], query, last_sent) { continue }

      @twists[at].times_used += 1
      if @play(@twists[at], request.at) is some(answer) { return answer }
    }

    page = @page(query)
    @turn_over(request.at)
    FakeResponse { status: @page_status, binary_body: page }
  }
}

fn Shop.is_due(self, one: Twist, query: Query, last_sent: Int?) -> Bool {
  if one.times_used > 0 and one.repeat is not :whenever { return one.repeat is :from_then_on }

  window = query.filters.last()
  match one.aim {
    :after(customer) => last_sent == customer
    :search_of(filter) => window == filter
    :count_of(filter) => window == filter and query.limit == 1 and @searches > opening_counts
    :page_of(filter, offset) => window == filter and query.offset == offset
    :beyond_cap => query.offset + query.limit > @cap
    :one_in(period) => @searches % period == 0
    :opening_count(number) => @searches == number
    :after_opening(number) => @searches == opening_counts + number
  }
}

// Returns the answer that takes the place of the page, if there is one.
fn Shop.play(edit self, one: Twist, now: Moment) -> FakeResponse? {
  match one.event {
    :answer(answer) => return answer
    :numbered_answer(status, word) =>
      return refusal(status, "{word} {one.times_used}", "text/plain")
    :wait(status, seconds) => {
      @blocked_until = now + Duration.from_seconds(seconds)
      return FakeResponse { status, headers: [("retry-after", "{seconds}")] }
    }
    :wait_until_date => {
      @blocked_until = (now + 30s).round_down(1s)
      until = time.format_http(@blocked_until)
      return FakeResponse { status: 403, headers: [("retry-after", until)] }
    }
    :slow_answer => return FakeResponse { delay_ms: 50_000 }
    :delete_first => _ = @rows.remove(0)
    :reorder(to_front, to_back) => @rows.sort_by(row => (row.id != to_front, row.id == to_back))
  }

  none
}

fn Shop.page(edit self, query: Query) -> List<u8> {
  expect query.offset + query.limit <= @cap
  matches = @rows.filter(row => query.filters.all(filter => row.matches(filter)))
  items = matches[min(query.offset, matches.size)..].first_items(query.limit)
  @last_sent = items.last()?.id
  if query.offset > 0 { @sent_on_later_pages.extend(items.map(row => row.id)) }

  records = items.map(row => concat([@sent_as.get(row.id) else json.encode(row).into_bytes()]))
  concat(["\{\"total_count\":{matches.size},\"items\":[", records.join(","), "]}"])
}

fn Shop.turn_over(edit self, now: Moment) {
  change = @turnover.get(@searches - 1) else return
  for at in 0..change {
    @rows.push(Row { id: @searches * 10_000 + at, created: now.seconds() })
  }

  if change < 0 { @rows.remove_range(0, min(-change, @rows.size)) }
}

fn Row.matches(self, filter: Str) -> Bool {
  (name, some(values)) = filter.cut(':') else panic("a filter has no colon")
  if name == "plan" { return @plan is some(plan) and values.split(',').has(plan) }
  if name == "plna" { return false }

  (low, some(high)) = values.cut_text("..") else panic("a range has no dots")
  (some(first), some(last)) = (low.to_int(), high.to_int()) else return false
  if name == "score" {
    return @score is some(score) and F64(first) <= score <= F64(last)
  }

  value = if name == "id" { @id } else { @created else return false }
  first <= value <= last
}
