import ./fake_store { Change, FakeStore, Row, all_time, created_at }
import ./search { Search }
import ./windows { Span }

const cap = 5

const plan = Plan {
  fields: [
    Field { name: "plan", values: :listed(["free", "team"]) },
    Field { name: "score", values: :numbers(Span { first: 0, last: 3 }) },
  ],
  limits: Limits { cap, page_size: 3 },
}

fn crawl_store(take rows: List<Row>, take changes: List<(Int, Change)> = []) -> Coverage {
  var store = FakeStore { cap, rows, changes }
  with Search = edit store { explore(all_time(), plan) }
}

// Customers "0", "1" and so on, all created at one instant, with these plans and scores.
fn imported(values: [(Int, Int)]) -> List<Row> {
  List.filled_by(values.size, at => Row { id: "{at}", positions: [7, values[at].0, values[at].1] })
}

fn ids(found: Coverage) -> List<Text> { found.source.records().map((id, _) => "{id}").sorted() }

test "crowded dates are split until each window is below the cap" {
  found = crawl_store(created_at([0, 0, 1, 1, 2, 7, 8, 15, 15, 15, 15]))
  expect found.is_complete(cap) and found.distinct == 11
}

test "a crowded instant is split by one field and then the next" {
  found = crawl_store(imported([(0, 0), (0, 0), (0, 1), (0, 2), (0, 3), (0, 3), (1, 0), (1, 3)]))
  expect found.is_complete(cap) and found.distinct == 8
}

test "records that no field tells apart are read up to the cap, and aren't complete" {
  found = crawl_store(imported(List.filled(each(5, 9), (1, 2))))
  expect not found.is_complete(cap) and found.distinct == cap
}

test "a value that isn't among a field's leaves the export incomplete" {
  found = crawl_store(imported([(0, 0), (0, 1), (1, 2), (1, 3), (2, 0)]))
  expect not found.is_complete(cap) and ids(found) == ["0", "1", "2", "3"]
}

test "a failed search loses only its own window" {
  var store = FakeStore { cap, rows: created_at([0, 1, 2, 13, 14]), changes: [(1, :fail_search)] }
  found = with Search = edit store { explore(all_time(), plan) }
  expect not found.is_complete(cap) and ids(found) == ["3", "4"]
}

// Few values are drawn, so that instants get crowded.
type Time = Int where 6 <= it <= 8
type PlanIndex = Int where 0 <= it <= 1
type Score = Int where 0 <= it <= 3
data Drawn { created: Time, plan: PlanIndex, score: Score }

fn Drawn.row(self, id: Str) -> Row { Row { id, positions: [@created, @plan, @score] } }

fn rows_of(drawn: [Drawn]) -> List<Row> { List.filled_by(drawn.size, at => drawn[at].row("{at}")) }

test "a quiet service is exported in full, unless a cap's worth of records are alike" (
  drawn: List<Drawn>,
) {
  rows = rows_of(drawn)
  found = crawl_store(rows)
  expect found.is_complete(cap) == drawn.all(one => drawn.count(other => other == one) < cap)
  if found.is_complete(cap) { expect ids(found) == rows.map(row => row.id).sorted() }
}
