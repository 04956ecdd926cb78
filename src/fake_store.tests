// A service for tests, whose customers change between searches.
import ./search { BadFlaw, BadRecord, Customer, Item, Page, Search, SearchFailed }
import ./windows { Span, Window }

// `positions` are the creation time and then the other fields. A bad record may show nothing on its
// `blank_axis`, though it's searched by its position there.
pub data Row { id: Text, positions: List<Int>, flaw: BadFlaw? = none, blank_axis: Size? = none }

pub type Change =
  | delete(id: Text)
  | insert(index: Size, Row)
  | move_to_front(id: Text)
  | move(id: Text, index: Size)
  | update(Row)
  | fail_with(SearchFailed)

pub const no_answer = Change.fail_with(SearchFailed { reason: "no answer" })

// A search, and all of the service's customers at that moment.
pub data Snapshot { asked: Window, rows: List<Row> }

// Each of `changes` is made just before the search with its number, counting from 0.
pub data FakeStore {
  cap: Int,
  rows: List<Row>,
  changes: List<(Int, Change)> = [],
  largest_page: Size = Size.largest(),
  searches: Int = 0,
  history: List<Snapshot> = [],
  sent_ids: Set<Text> = Set(),
}

pub FakeStore is Search {
  fn page(edit self, window: Window, offset: Size, limit: Int) -> Search.page {
    expect offset + limit <= @cap
    due = @changes.filter(((search, _)) => search == @searches).map(((_, change)) => change)
    @searches += 1
    for change in due { @apply(change) }
    @history.push(Snapshot { asked: window, rows: @rows })
    if due.last_where(change => change is :fail_with(_)) is some(:fail_with(failure)) {
      return :failed(failure)
    }

    matches = @rows.filter(row => is_match(row, window))
    shown = matches[min(offset, matches.size)..].first_items(min(limit, @largest_page))
    is_only_a_count = offset == 0 and limit == 1
    if not is_only_a_count { @sent_ids.extend(shown.map(row => row.id)) }
    :found(Page { count: matches.size, items: shown.map(row => row.item()) })
  }
}

fn Row.item(self) -> Item {
  text = "record {@id}"
  var positions = @positions.map(position => some(position))
  flaw = @flaw else return :customer(Customer { id: @id, json: text, positions })
  if @blank_axis is some(axis) { positions[axis] = none }
  :bad(BadRecord { flaw, likeness: text, positions })
}

fn FakeStore.apply(edit self, change: Change) {
  match change {
    :delete(id) => @rows.retain(row => row.id != id)
    :insert(index, row) => @rows.insert(min(index, @rows.size), row)
    :move_to_front(id) => @rows.sort_by(row => row.id != id)
    :move(id, index) => if @rows.find_where(row => row.id == id) is some(at) {
      moved = @rows.remove(at)
      @rows.insert(min(index, @rows.size), moved)
    }
    :update(updated) => for edit row in @rows {
      if row.id == updated.id { row = updated }
    }
    :fail_with(_) => {}
  }
}

pub fn is_match(row: Row, window: Window) -> Bool {
  for axis, position in window.fixed {
    if row.positions[axis] != position { return false }
  }

  window.span.first <= row.positions[window.fixed.size] <= window.span.last
}

// Customers "0", "1" and so on, created at these times.
pub fn created_at(times: [Int]) -> List<Row> {
  List.filled_by(times.size, at => Row { id: "{at}", positions: [times[at]] })
}

pub fn all_time() -> Window { Window { span: Span { first: 0, last: 15 } } }
