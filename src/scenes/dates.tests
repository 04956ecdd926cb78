// A run's dates, and the customers who are outside them or have none.
import server/scenarios { CommandResult, Peers, run_command }
import ./shop { Row, Shop }
import ./steps { exported, saved_account, with_shop }
import ./stock { add_customers, fill_shop, small }

with scenarios, Peers = Shop {}

const year_1 = -62_135_596_800
const year_2100 = 4_102_444_800

type Nearby = Int where -2 <= it <= 2
type Created = unknown | at(Int) | near_year_1(Nearby) | near_the_run(Nearby)
type Few = Int where 0 <= it <= 3

test "--since is included and --until isn't, and those outside are counted" {
  with_shop(() => {
    run = run_command("out {small} --since 2026-01-01T00:00:01Z --until 2026-01-01T00:00:05Z")
    expect run.exit_code == 0 and exported().map(row => row.id) == [1]
    expect saved_account().records_outside_dates == 8
  })
}

test "with no dates, everyone is exported from the year 1 to the second before the run" {
  with_shop(() => {
    now = Clock.now().seconds()
    times = [-62_135_596_800, -1, 0, now - 1, now + 60]
    Peers.rows = List.filled_by(times.size, id => Row { id, created: times[id], plan: "free" })
    expect run_command("out {small}").exit_code == 0
    expect exported().map(row => row.id) == [0, 1, 2, 3]
    expect saved_account().records_outside_dates == 1
  })
}

test "customers with no creation time make an export of everyone incomplete" {
  with_shop(() => {
    fill_shop(500)
    add_customers(7, none)
    add_customers(2, year_2100)
    expect run_command("out") == CommandResult {
      exit_code: 1,
      stdout: "INCOMPLETE: exported 500 records.\n"
        + "7 records have no creation time, and can't be exported.\n"
        + "The service also has 2 other records, outside the dates that were searched.\n",
    }

    saved = saved_account()
    expect exported() == Peers.rows[..500] and not saved.complete
    expect saved.records_without_dates == 7 and saved.records_outside_dates == 2
    expect saved.windows.map(entry => entry.status) == [:complete]
  })
}

test "a run with either date is judged on its dates, and still counts those with none" {
  with_shop(() => {
    fill_shop(500)
    add_customers(7, none)
    add_customers(2, year_2100)
    expect run_command(each("out --until 2021-01-01", "out --since 0001-01-01")) == CommandResult {
      stdout: "Complete: exported 500 records.\n"
        + "7 records have no creation time, and can't be exported.\n"
        + "The service also has 2 other records, outside the dates that were searched.\n",
    }

    saved = saved_account()
    expect exported() == Peers.rows[..500] and saved.complete
    expect saved.records_without_dates == 7 and saved.records_outside_dates == 2
  })
}

test "a customer from before the year 1 makes an export of everyone incomplete" {
  with_shop(() => {
    fill_shop(3)
    add_customers(1, year_1 - 1)
    expect run_command("out") == CommandResult {
      exit_code: 1,
      stdout: "INCOMPLETE: exported 3 records.\n"
        + "The service also has 1 other record, outside the dates that were searched.\n"
        + "Of those, 1 is dated before the year 1, so this isn't everyone.\n",
    }
  })
}

test "an export of everyone is complete just if it has all but those created since it began" (
  times: List<Created>,
) {
  with_shop(() => {
    began = Clock.now().seconds()
    fill_shop(0)
    for created in times {
      add_customers(1, match created {
        :unknown => none
        :at(seconds) => seconds
        :near_year_1(seconds) => year_1 + seconds
        :near_the_run(seconds) => began + seconds
      })
    }

    run = run_command("out")
    found = exported()
    has_everyone =
      Peers.rows.all(row => found.has(row) or (row.created is some(at) and at >= began))
    expect run.exit_code == if has_everyone { 0 } else { 1 }
    expect saved_account().complete == has_everyone
    expect run.stdout.starts_with("Complete") == has_everyone

    undated = times.count(created => created is :unknown)
    expect saved_account().records_without_dates == undated
    expect saved_account().records_outside_dates == times.size - undated - found.size
  })
}

test "signups during a run aren't taken for customers with no creation time" {
  with_shop(() => {
    fill_shop(500)
    Peers.turnover = List.filled(100, 1)
    expect run_command("out").exit_code == 0 and exported() == Peers.rows[..500]
    expect saved_account().records_without_dates == 0
  })
}

test "signups alone, or deletions alone, never add to those with no creation time" (
  changes: List<Few>,
  are_signups: Bool,
  undated: Few,
) {
  with_shop(() => {
    fill_shop(50)
    add_customers(undated, none)
    Peers.turnover = changes.map(count => if are_signups { Int(count) } else { -count })
    _ = run_command("out")
    expect saved_account().records_without_dates <= undated
  })
}

test "one burst of signups or deletions doesn't hide a customer with no creation time" {
  with_shop(() => {
    fill_shop(50)
    add_customers(1, none)
    Peers.turnover = List.filled(each(0..5), 0) + [each(-3, 3)]
    expect run_command("out").exit_code == 1 and saved_account().records_without_dates == 1
  })
}
