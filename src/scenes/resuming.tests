// What a resume reuses, reads again and carries over.
import tasks
import server/scenarios { CommandResult, Peers, remove_file, run_command }
import ../account { Account }
import ./shop { Shop, expired_token, opening_counts, twist }
import ./steps {
  contents, exported, interrupt, is_nothing_saved, run_until, saved_account, saved_errors,
  saved_files, with_shop,
}
import ./stock {
  add_customers, both_fields, customers, dates, early_half, fill_shop, four_windows, late_half,
  small,
}

with scenarios, Peers = Shop {}

fn save_1898_of_3200() {
  fill_shop(3200)
  run_until(1898, "old {four_windows}")
  expect exported("old") == Peers.rows[..1898] and saved_account("old").records_reused == 0
}

type SearchNumber = Int where 1 <= it <= 26

test "a resume with a new token reads only the windows that weren't complete" {
  with_shop(() => {
    save_1898_of_3200()
    untouched = contents("old")
    Peers.token = "renewed"
    expect run_command("CUSTOMERS_TOKEN=renewed out --resume old") == CommandResult {
      stdout: "Complete: exported 3,200 records.\n1,600 records were reused from the earlier export.\n",
    }

    expect exported() == Peers.rows and saved_account().records_reused == 1600
    expect Peers.sent_on_later_pages.all(id => id > 1600) and contents("old") == untouched
  })
}

test "a resume drops deleted customers and takes newer records, where it reads again" {
  with_shop(() => {
    save_1898_of_3200()
    Peers.rows[1649].full_name = "Ann"
    Peers.rows.retain(row => row.id != 5 and row.id != 1700)
    expect run_command("out --resume old").exit_code == 0
    expect exported() == Peers.rows and saved_account().records_reused == 800
  })
}

test "a resume that gets less far loses nobody, and can be resumed without the first export" {
  with_shop(() => {
    save_1898_of_3200()
    run_until(1799, "next --resume old")
    expect exported("next") == Peers.rows[..1898] and saved_account("next").records_reused == 1699

    for name in saved_files { remove_file("old/{name}") }
    expect run_command("out --resume next").exit_code == 0 and exported() == Peers.rows
  })
}

test "two incomplete readings aren't complete, though together they match the count" {
  with_shop(() => {
    fill_shop(894)
    everyone = copy Peers.rows
    run_until(298, "old")

    Peers.rows = everyone[1..].reversed()
    run_until(300, "out --resume old")
    expect exported() == everyone.filter(row => row.id != 299)

    [whole] = saved_account().windows else panic("there should be one window")
    expect whole.server_count == 893 and whole.distinct_records == 893 and whole.status != :complete
  })
}

test "a resume keeps the default end, is still for everyone, and counts the others afresh" {
  with_shop(() => {
    fill_shop(500)
    add_customers(7, none)
    expect run_command("old").exit_code == 1

    add_customers(1, Clock.now().seconds())
    _ = tasks.sleep(2s)
    expect run_command("next --resume old").exit_code == 1 and exported("next") == Peers.rows[..500]
    expect saved_account("next")
      is Account { records_reused: 500, records_without_dates: 7, records_outside_dates: 1, .. }

    Peers.rows.retain(row => row.created is not none)
    expect run_command("out --resume next").exit_code == 0 and exported() == Peers.rows[..500]
  })
}

test "a resume of a run with dates is judged on them alone" {
  with_shop(() => {
    fill_shop(3)
    add_customers(1, none)
    expect run_command("old --since 0001-01-01").exit_code == 0
    expect run_command("out --resume old").exit_code == 0
  })
}

test "a new cap judges every window, even one that isn't reached, and carries over" {
  with_shop(() => {
    save_1898_of_3200()
    run_until(100, "next --resume old --cap 800")
    expect exported("next") == Peers.rows[..1898]
    expect saved_account("next").windows.all(entry => entry.status != :complete)

    expect run_command("out --resume next").exit_code == 0 and exported() == Peers.rows
    expect saved_account().cap == 800 and saved_account().records_reused == 0
  })
}

test "a window that reaches a lower cap, and isn't reached, is said not to be split yet" {
  with_shop(() => {
    fill_shop(3200)
    expect run_command("d {four_windows}").exit_code == 0

    for half in [early_half, late_half] { twist(:whenever, :search_of(half), expired_token) }
    run = run_command("e --resume d --cap 500 --passes 1")
    expect run.exit_code == 1 and exported("e") == Peers.rows and saved_errors("e").is_empty()
    expect saved_account("e").windows.count(entry => entry.status is :capped) == 4
    expect run.stdout.count("): it reaches the cap, and hasn't been split yet (800 of 800)\n") == 4
  })
}

test "however often a run is interrupted, it loses nobody, and keeps its cap and fields" (
  first_stop: SearchNumber,
  later_stops: [SearchNumber; 3],
) {
  set_time_limit(120s)
  with_shop(() => {
    _ = interrupt("run0 {dates} {small} {both_fields}", :after_opening(first_stop))
    for at, stop in later_stops {
      run = interrupt("run{at + 1} --resume run{at} --page-size 2", :after_opening(stop))
      was_cut_off = Peers.searches == opening_counts + stop
      expect run.stdout.contains("interrupted") == was_cut_off
      expect run.exit_code == if was_cut_off { 1 } else { 0 }

      kept = exported("run{at + 1}")
      expect exported("run{at}").all(row => kept.has(row))
    }

    expect run_command("out --resume run3").exit_code == 0 and exported() == customers()
  })
}

test "whatever fails, a resume leaves the earlier export alone, and any new one has its customers" {
  set_time_limit(120s)
  with_shop(() => {
    fill_shop(6)
    run_until(3, "old --since 2020-09-13T12:26:41Z --until 2020-09-13T12:26:47Z {small}")
    untouched = contents("old")
    run = simulate(() => run_command("out --resume old"))
    expect contents("old") == untouched
    if is_nothing_saved() {
      expect run.exit_code != 0 and run.exit_code != 1
      return
    }

    expect exported().first_items(3) == exported("old")
    expect run_command("last --resume out").exit_code == 0 and exported("last") == Peers.rows
  })
}

test "two runs can resume one export at once" {
  with_shop(() => {
    run_until(4, "old {dates} {small} {both_fields}")
    runs = simulate(only: [], () => tasks.map_index(2, at => run_command("out{at} --resume old")))
    expect runs.all(run => run.exit_code == 0)
    expect exported("out0") == customers() and exported("out1") == customers()
  })
}
