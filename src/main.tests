// These tests run the real main against a fake service, on a simulated network, disk and clock.
import codec
import gzip
import tasks
import unix { SignalKind }
import server/scenarios {
  CommandResult, FakeResponse, Peers, count_files_containing, peer_address, read_file,
  read_file_bytes, remove_file, run_command, set_peer, start_command, wait_for, write_file,
}
import ./scenes/shop {
  Aim, Event, Row, Shop, end_twists, expired_token, first_page, opening_counts, refusal, twist,
}
import ./scenes/steps {
  contents, exported, interrupt, is_nothing_saved, run_until, saved_account, saved_files, with_shop,
}
import ./scenes/stock {
  add_customers, all_dates, both_fields, customers, dates, early_half, fill_shop, four_windows,
  half_with_import, import_ids, late_half, one_second, small, spoil,
}

with scenarios, Peers = Shop {}

test "every customer is exported once, through rate limits" {
  with_shop(() => {
    twist(:whenever, :one_in(5), :wait(429, 45))
    run = run_command("out {small} {both_fields}")
    expect run.exit_code == 0 and run.stdout == "Complete: exported 9 records.\n"
    expect run.stderr.contains("rate limited: waiting 45s")
    expect exported() == customers() and saved_account().complete
  })
}

test "a refusal's wait holds back the searches for other windows" {
  with_shop(() => {
    twist(:once, :after_opening(each(1..=17)), :wait_until_date)
    run = run_command("out {dates} {small} {both_fields}")
    expect run.stderr.contains("the service asks for a wait of")
    expect run.exit_code == 0 and exported() == customers()
  })
}

test "the pages that were read before a token expired are exported" {
  with_shop(() => {
    fill_shop(900)
    twist(:from_then_on, :after(298), expired_token)
    expect run_command("out").exit_code == 1
    expect exported() == Peers.rows[..298]

    whole = saved_account().windows[0]
    expect whole.server_count == 900 and whole.distinct_records == 298 and whole.status == :failed
    expect whole.error is some(reason) and reason.contains("401")
  })
}

test "a crowded window's first page is exported if its pieces can't be searched" {
  with_shop(() => {
    fill_shop(3000)
    twist(:from_then_on, :after(100), expired_token)
    expect run_command("out").exit_code == 1
    expect exported() == Peers.rows[..100]
  })
}

test "a later pass finishes a window that had one page refused" {
  with_shop(() => {
    fill_shop(900)
    twist(:once, :after(298), expired_token)
    expect run_command("out").exit_code == 0 and exported() == Peers.rows
  })
}

test "a record with no usable id is left out, and its window says so" {
  with_shop(() => {
    fill_shop(3000)
    spoil(18, each(`"id":null`, `"name":"Ann"`, `"id":""`, `"id":{}`))
    run = run_command("out")
    expect run.exit_code == 1 and exported() == Peers.rows.filter(row => row.id != 18)

    [short] = saved_account().windows.filter(entry => entry.error is not none)
      else panic("one window should be at fault")
    expect short.since.to_parts().0 <= 1_600_000_018 < short.until.to_parts().0
    expect short.error == "a record had no usable id, and was left out"
    expect run.stdout
      == "INCOMPLETE: exported 2,999 records.\n"
        + "Window {short.number} ({short.since} to {short.until}): its pages don't match the "
        + "server's count ({short.distinct_records} of {short.distinct_records + 1}): "
        + "a record had no usable id, and was left out\n"
  })
}

test "a record that isn't UTF-8 is left out, and its window says so" {
  with_shop(() => {
    fill_shop(3000)
    spoil(18, concat([`"id":18,"name":"Ren`, [0xE9], `"`]))
    run = run_command("out")
    expect run.exit_code == 1 and exported() == Peers.rows.filter(row => row.id != 18)
    expect read_file_bytes("out/customers.jsonl")?.utf8() is not none
    expect run.stdout.ends_with("): a record wasn't UTF-8, and was left out\n")
  })
}

test "a bad record costs nobody else at the start, at the end, or where two pages meet" {
  with_shop(() => {
    fill_shop(900)
    bad = [1, 100, 900]
    for id in bad { spoil(id, `"id":null`) }
    expect run_command("out").exit_code == 1
    expect exported() == Peers.rows.filter(row => not bad.has(row.id))
  })
}

test "a whole page of bad records costs nobody else" {
  with_shop(() => {
    fill_shop(3000)
    for id in 1..=150 { spoil(id, `"id":null`) }
    expect run_command("out").exit_code == 1 and exported() == Peers.rows[150..]
  })
}

// `odd_name` is sound, and has the characters that might be put in place of a bad byte.
type Damage = sound | odd_name | no_id(BadId) | not_utf8(BadBytes, Place)

table BadId | member: Str {
  missing   | `"uuid":1`
  null      | `"id":null`
  empty     | `"id":""`
  flag      | `"id":true`
  list      | `"id":[1]`
}

table BadBytes | hex: Str {
  latin1       | "e9"
  cut_short    | "f09f98"
  overlong     | "c0af"
  surrogate    | "eda080"
}

type Place = in_id | in_value | in_name | in_repeated_name | deep_inside

fn Damage.members(self, id: Int) -> List<u8> {
  sound_id = "\"id\":{id}"
  match self {
    :sound => concat([sound_id])
    :odd_name => concat([sound_id, `,"name":"é¿¡�\ufffd"`])
    :no_id(bad) => concat([bad.member])
    :not_utf8(bad, place) => {
      text = concat([`"`, codec.from_hex(bad.hex) else panic("not hex"), `"`])
      match place {
        :in_id => concat([`"id":`, text])
        :in_value => concat([sound_id, `,"name":`, text])
        :in_name => concat([sound_id, ",", text, ":1"])
        :in_repeated_name => concat([sound_id, `,"name":`, text, `,"name":"Ann"`])
        :deep_inside => concat([sound_id, `,"notes":`, "[".repeat(300), text, "]".repeat(300)])
      }
    }
  }
}

type PageSize = Int where 2 <= it <= 4

test "bad records cost only themselves, wherever they fall, and each reason is given" (
  damages: List<Damage>,
  page_size: PageSize,
) {
  with_shop(() => {
    fill_shop(damages.size)
    for at, damage in damages { spoil(at + 1, damage.members(at + 1)) }
    run = run_command("out --cap 6 --page-size {page_size} --passes 1")

    sound = Peers.rows.filter(row => damages[row.id - 1] is :sound | :odd_name)
    expect run.exit_code == if sound.size == damages.size { 0 } else { 1 }
    expect exported() == sound
    expect run.stdout.contains("no usable id") == damages.any(damage => damage is :no_id(_))
    expect run.stdout.contains("UTF-8") == damages.any(damage => damage is :not_utf8(_, _))
  })
}

test "a crowd that can't be split is reported, and the rest is exported" {
  with_shop(() => {
    expect run_command("out {dates} {small} --split-by plan:free,team") == CommandResult {
      exit_code: 1,
      stdout: "INCOMPLETE: exported 9 records.\n"
        + "Window 9 (2026-01-01T00:00:05Z to 2026-01-01T00:00:06Z, plan:team): "
        + "it reaches the cap, and can't be split any further (4 of 4)\n",
    }

    expect exported() == customers() and not saved_account().complete
  })
}

test "a field's missing value is reported at its instant" {
  with_shop(() => {
    run = run_command("out {dates} {small} --split-by plan:free")
    expect run.exit_code == 1 and exported().size == 5
    expect run.stdout.contains("00:00:06Z): its pieces don't add up to the server's count (2 of 6)")
  })
}

test "--since is included and --until isn't, and those outside are counted" {
  with_shop(() => {
    run = run_command("out {small} --since 2026-01-01T00:00:01Z --until 2026-01-01T00:00:05Z")
    expect run.exit_code == 0 and exported().map(row => row.id) == [1]
    expect saved_account().records_outside_dates == 8
  })
}

test "with no dates, everyone is exported from the year 1 to the second before the run" {
  with_shop(() => {
    now = Clock.now().seconds()
    times = [-62_135_596_800, -1, 0, now - 1, now + 60]
    Peers.rows = List.filled_by(times.size, id => Row { id, created: times[id], plan: "free" })
    expect run_command("out {small}").exit_code == 0
    expect exported().map(row => row.id) == [0, 1, 2, 3]
    expect saved_account().records_outside_dates == 1
  })
}

const year_2100 = 4_102_444_800

test "customers with no creation time make an export of everyone incomplete" {
  with_shop(() => {
    fill_shop(500)
    add_customers(7, none)
    add_customers(2, year_2100)
    expect run_command("out") == CommandResult {
      exit_code: 1,
      stdout: "INCOMPLETE: exported 500 records.\n"
        + "7 records have no creation time, and can't be exported.\n"
        + "The service also has 2 other records, outside the dates that were searched.\n",
    }

    saved = saved_account()
    expect exported() == Peers.rows[..500] and not saved.complete
    expect saved.records_without_dates == 7 and saved.records_outside_dates == 2
    expect saved.windows.map(entry => entry.status) == [:complete]
  })
}

test "a run with either date is judged on its dates, and still counts those with none" {
  with_shop(() => {
    fill_shop(500)
    add_customers(7, none)
    add_customers(2, year_2100)
    expect run_command(each("out --until 2021-01-01", "out --since 0001-01-01")) == CommandResult {
      stdout: "Complete: exported 500 records.\n"
        + "7 records have no creation time, and can't be exported.\n"
        + "The service also has 2 other records, outside the dates that were searched.\n",
    }

    saved = saved_account()
    expect exported() == Peers.rows[..500] and saved.complete
    expect saved.records_without_dates == 7 and saved.records_outside_dates == 2
  })
}

test "signups during a run aren't taken for customers with no creation time" {
  with_shop(() => {
    fill_shop(500)
    Peers.turnover = List.filled(100, 1)
    expect run_command("out").exit_code == 0 and exported() == Peers.rows[..500]
    expect saved_account().records_without_dates == 0
  })
}

const year_1 = -62_135_596_800

type Nearby = Int where -2 <= it <= 2

type Created = unknown | at(Int) | near_year_1(Nearby) | near_the_run(Nearby)

test "an export of everyone is complete just if it has all but those created since it began" (
  times: List<Created>,
) {
  with_shop(() => {
    began = Clock.now().seconds()
    fill_shop(0)
    for created in times {
      add_customers(1, match created {
        :unknown => none
        :at(seconds) => seconds
        :near_year_1(seconds) => year_1 + seconds
        :near_the_run(seconds) => began + seconds
      })
    }

    run = run_command("out")
    found = exported()
    has_everyone =
      Peers.rows.all(row => found.has(row) or (row.created is some(at) and at >= began))
    expect run.exit_code == if has_everyone { 0 } else { 1 }
    expect saved_account().complete == has_everyone
    expect run.stdout.starts_with("Complete") == has_everyone

    undated = times.count(created => created is :unknown)
    expect saved_account().records_without_dates == undated
    expect saved_account().records_outside_dates == times.size - undated - found.size
  })
}

test "a customer from before the year 1 makes an export of everyone incomplete" {
  with_shop(() => {
    fill_shop(3)
    add_customers(1, year_1 - 1)
    expect run_command("out") == CommandResult {
      exit_code: 1,
      stdout: "INCOMPLETE: exported 3 records.\n"
        + "The service also has 1 other record, outside the dates that were searched.\n"
        + "Of those, 1 is dated before the year 1, so this isn't everyone.\n",
    }
  })
}

type Few = Int where 0 <= it <= 3

test "signups alone, or deletions alone, never add to those with no creation time" (
  changes: List<Few>,
  are_signups: Bool,
  undated: Few,
) {
  with_shop(() => {
    fill_shop(50)
    add_customers(undated, none)
    Peers.turnover = changes.map(count => if are_signups { Int(count) } else { -count })
    _ = run_command("out")
    expect saved_account().records_without_dates <= undated
  })
}

test "one burst of signups or deletions doesn't hide a customer with no creation time" {
  with_shop(() => {
    fill_shop(50)
    add_customers(1, none)
    Peers.turnover = List.filled(each(0..5), 0) + [each(-3, 3)]
    expect run_command("out").exit_code == 1 and saved_account().records_without_dates == 1
  })
}

test "nothing is saved if any count of the census is refused" {
  with_shop(() => {
    twist(:once, :opening_count(each(1..=opening_counts)), :wait_until_date)
    expect run_command("out {small}").exit_code == 3 and is_nothing_saved()
  })
}

test "an empty service has an empty export" {
  with_shop(() => {
    Peers.rows = []
    expect run_command("out {small}") == CommandResult { stdout: "Complete: exported 0 records.\n" }
    expect exported().is_empty()
  })
}

test "an earlier export is left alone, and that's found before any search" {
  with_shop(() => {
    expect run_command("out {dates} {small} {both_fields}").exit_code == 0
    Peers.rows = []
    Peers.searches = 0
    expect run_command("out {small}").exit_code == 3
    expect Peers.searches == 0 and exported() == customers()
  })
}

test "a folder that someone makes during the run isn't replaced" {
  with_shop(() => {
    twist(:whenever, :one_in(5), :wait(429, 45))
    (run, _) = tasks.all(
      () => run_command("out {dates} {small} {both_fields}"),
      () => {
        _ = tasks.sleep(10s)
        write_file("out/notes.txt", "mine")
      },
    )

    expect run.exit_code == 3 and Peers.searches > 5
    expect read_file("out/notes.txt") == "mine" and is_nothing_saved()
  })
}

test "of two runs into one folder, just one saves" {
  with_shop(() => {
    runs = simulate(
      only: [],
      () => tasks.map_index(2, _ => run_command("out {dates} {small} {both_fields}")),
    )
    expect runs.map(run => run.exit_code).sorted() == [0, 3]
    expect exported() == customers()
  })
}

test "nothing is saved if the service refuses the token or is down" {
  with_shop(() => {
    set_peer("shop", each(:status(401), :down, :stall))
    run = run_command("out {small}")
    expect run.exit_code == 3 and run.stderr.contains("customer-export: can't search the service")
    expect is_nothing_saved() and not run.stderr.contains("placeholder")
  })
}

test "only a 200 is a page, whatever the body says" {
  with_shop(() => {
    Peers.rows = []
    Peers.page_status = 202
    run = run_command("out")
    expect run.exit_code == 3 and run.stderr.contains("202") and is_nothing_saved()
  })
}

test "whatever fails, both files are there or neither, and complete means complete" {
  set_time_limit(120s)
  with_shop(() => {
    run = simulate(() => run_command("out {dates} {small} {both_fields}"))
    if is_nothing_saved() {
      expect run.exit_code != 0 and run.exit_code != 1
      expect run_command("out {dates} {small} {both_fields}").exit_code == 0
    }

    expect exported().size == saved_account().records
    if run.exit_code == 0 { expect saved_account().complete }
    if saved_account().complete { expect exported() == customers() }
  })
}

test "a wrong command line exits with 2" {
  with_shop(() => {
    wrong = each(
      "",
      "out --cap 1",
      "out --page-size 1",
      "out --passes 0",
      "out --since 2026-01-02 --until 2026-01-02",
      "out --since 2999-01-01",
      "out --split-by plan",
      "out --split-by plan:a --split-by plan:b",
      "CUSTOMERS_URL=nowhere out",
    )
    expect run_command(wrong).exit_code == 2 and Peers.searches == 0
  })
}

test "a signal saves what was read, without sitting out a wait, a retry or a slow answer" {
  with_shop(() => {
    fill_shop(3200)
    holdup = each(Event.wait(429, 6), :wait(503, 0), :slow_answer)
    run = interrupt("out {four_windows}", :after(1898), holdup, each(:int, :term))
    expect run.exit_code == 1 and run.stdout.contains("interrupted")
    expect exported() == Peers.rows[..1898] and not saved_account().complete
  })
}

test "a signal during the opening counts saves nothing" {
  with_shop(() => {
    run = interrupt("out {small}", :opening_count(each(1..=opening_counts)))
    expect run.exit_code == 3 and run.stderr.contains("stopped") and is_nothing_saved()
  })
}

test "a signal between two passes leaves work undone" {
  with_shop(() => {
    run = interrupt("out {small}", first_page, :wait(403, 0))
    expect run.exit_code == 1 and run.stdout.contains("interrupted")
    expect Peers.searches == opening_counts + 1
  })
}

fn save_1898_of_3200() {
  fill_shop(3200)
  run_until(1898, "old {four_windows}")
  expect exported("old") == Peers.rows[..1898] and saved_account("old").records_reused == 0
}

test "a resume with a new token reads only the windows that weren't complete" {
  with_shop(() => {
    save_1898_of_3200()
    untouched = contents("old")
    Peers.token = "renewed"
    expect run_command("CUSTOMERS_TOKEN=renewed out --resume old") == CommandResult {
      stdout: "Complete: exported 3,200 records.\n1,600 records were reused from the earlier export.\n",
    }

    expect exported() == Peers.rows and saved_account().records_reused == 1600
    expect Peers.sent_on_later_pages.all(id => id > 1600) and contents("old") == untouched
  })
}

test "a resume drops deleted customers and takes newer records, where it reads again" {
  with_shop(() => {
    save_1898_of_3200()
    Peers.rows[1649].full_name = "Ann"
    Peers.rows.retain(row => row.id != 5 and row.id != 1700)
    expect run_command("out --resume old").exit_code == 0
    expect exported() == Peers.rows and saved_account().records_reused == 800
  })
}

test "a resume that gets less far loses nobody, and can be resumed without the first export" {
  with_shop(() => {
    save_1898_of_3200()
    run_until(1799, "next --resume old")
    expect exported("next") == Peers.rows[..1898] and saved_account("next").records_reused == 1699

    for name in saved_files { remove_file("old/{name}") }
    expect run_command("out --resume next").exit_code == 0 and exported() == Peers.rows
  })
}

test "two incomplete readings aren't complete, though together they match the count" {
  with_shop(() => {
    fill_shop(894)
    everyone = copy Peers.rows
    run_until(298, "old")

    Peers.rows = everyone[1..].reversed()
    run_until(300, "out --resume old")
    expect exported() == everyone.filter(row => row.id != 299)

    [whole] = saved_account().windows else panic("there should be one window")
    expect whole.server_count == 893 and whole.distinct_records == 893 and whole.status != :complete
  })
}

test "a resume keeps the default end, is still for everyone, and counts the others afresh" {
  with_shop(() => {
    fill_shop(500)
    add_customers(7, none)
    expect run_command("old").exit_code == 1

    add_customers(1, Clock.now().seconds())
    _ = tasks.sleep(2s)
    expect run_command("next --resume old").exit_code == 1 and exported("next") == Peers.rows[..500]
    expect saved_account("next")
      is Account { records_reused: 500, records_without_dates: 7, records_outside_dates: 1, .. }

    Peers.rows.retain(row => row.created is not none)
    expect run_command("out --resume next").exit_code == 0 and exported() == Peers.rows[..500]
  })
}

test "a resume of a run with dates is judged on them alone" {
  with_shop(() => {
    fill_shop(3)
    add_customers(1, none)
    expect run_command("old --since 0001-01-01").exit_code == 0
    expect run_command("out --resume old").exit_code == 0
  })
}

type SearchNumber = Int where 1 <= it <= 26

test "however often a run is interrupted, it loses nobody, and keeps its cap and fields" (
  first_stop: SearchNumber,
  later_stops: [SearchNumber; 3],
) {
  set_time_limit(120s)
  with_shop(() => {
    _ = interrupt("run0 {dates} {small} {both_fields}", :after_opening(first_stop))
    for at, stop in later_stops {
      run = interrupt("run{at + 1} --resume run{at} --page-size 2", :after_opening(stop))
      was_cut_off = Peers.searches == opening_counts + stop
      expect run.stdout.contains("interrupted") == was_cut_off
      expect run.exit_code == if was_cut_off { 1 } else { 0 }

      kept = exported("run{at + 1}")
      expect exported("run{at}").all(row => kept.has(row))
    }

    expect run_command("out --resume run3").exit_code == 0 and exported() == customers()
  })
}

test "a signal before a complete piece is counted again leaves work undone" {
  with_shop(() => {
    fill_shop(1600)
    expect run_command("old {four_windows}").exit_code == 0

    // Customer 800 ends the first window, and the count for the second comes next.
    _ = Peers.rows.remove(0)
    run = interrupt("out --resume old", :after(800))
    expect run.exit_code == 1 and run.stdout.contains("interrupted") and exported() == Peers.rows
  })
}

test "a crowded instant loses nobody to a field that nobody has, and a better one finishes it" {
  with_shop(() => {
    fill_shop(0)
    add_customers(1500, 1_600_000_000)
    expect run_command("old").exit_code == 1 and exported("old") == Peers.rows[..1000]

    expect run_command("next --resume old --split-by plna:free,team").exit_code == 1
    expect exported("next") == Peers.rows[..1000]

    expect run_command("out --resume next --split-by id:0..9999").exit_code == 0
    expect exported() == Peers.rows
  })
}

fn filtered_windows(folder: Str) -> List<account.Entry> {
  saved_account(folder).windows.filter(entry => not entry.filters.is_empty())
}

test "a complete instant is read again if it was divided by other fields, and only then" {
  with_shop(() => {
    expect run_command("old {dates} {small} {both_fields}").exit_code == 0
    expect run_command("same --resume old {both_fields}").exit_code == 0
    expect saved_account("same").records_reused == 9

    expect run_command("out --resume old --split-by id:0..9").exit_code == 0
    expect exported() == customers() and saved_account().records_reused == 3
    expect filtered_windows("out").all(entry => entry.filters[0].starts_with("id:"))
  })
}

test "an instant keeps its old fields and its standing until a run reaches it" {
  with_shop(() => {
    expect run_command("old {dates} {small} {both_fields}").exit_code == 0

    twist(:once, :count_of(each(all_dates, half_with_import)), expired_token)
    expect run_command("next --resume old --split-by id:0..9 --passes 1").exit_code == 1
    expect exported("next") == customers() and filtered_windows("next") == filtered_windows("old")

    expect run_command("out --resume next").exit_code == 0 and saved_account().records_reused == 3
    expect run_command("back --resume next {both_fields}").exit_code == 0
    expect saved_account("back").records_reused == 9
  })
}

test "a new cap judges every window, even one that isn't reached, and carries over" {
  with_shop(() => {
    save_1898_of_3200()
    run_until(100, "next --resume old --cap 800")
    expect exported("next") == Peers.rows[..1898]
    expect saved_account("next").windows.all(entry => entry.status != :complete)

    expect run_command("out --resume next").exit_code == 0 and exported() == Peers.rows
    expect saved_account().cap == 800 and saved_account().records_reused == 0
  })
}

// The shop fails the test if it's searched during a wait.
test "a resume first waits out the rest of the wait that a signal cut short" {
  with_shop(() => {
    fill_shop(3200)
    signal = each(SignalKind.int, :term)
    expect interrupt("old {four_windows}", :after(1898), :wait(429, 6), signal).exit_code == 1

    _ = tasks.sleep(1s)
    run = run_command("out --resume old")
    expect run.exit_code == 0 and exported() == Peers.rows and run.stderr.contains("waiting 4.")

    // By now the wait is over.
    expect run_command("again --resume old").stderr == ""
  })
}

test "a wait that came with a run's last answer is still owed, however long it is" {
  with_shop(() => {
    twist(:once, first_page, :wait(403, each(7200, 400_000_000_000, Int.max_value())))
    expect run_command("old {small} --passes 1").exit_code == 1

    run = start_command("out --resume old")
    expect run.wait_for_exit(1h) is none and run.stderr().contains("waiting")
    run.signal(:int)
    expect run.wait_for_exit(100ms) == 3 and is_nothing_saved()
    expect Peers.searches == opening_counts + 1
  })
}

test "whatever fails, a resume leaves the earlier export alone, and any new one has its customers" {
  set_time_limit(120s)
  with_shop(() => {
    fill_shop(6)
    run_until(3, "old --since 2020-09-13T12:26:41Z --until 2020-09-13T12:26:47Z {small}")
    untouched = contents("old")
    run = simulate(() => run_command("out --resume old"))
    expect contents("old") == untouched
    if is_nothing_saved() {
      expect run.exit_code != 0 and run.exit_code != 1
      return
    }

    expect exported().first_items(3) == exported("old")
    expect run_command("last --resume out").exit_code == 0 and exported("last") == Peers.rows
  })
}

test "two runs can resume one export at once" {
  with_shop(() => {
    run_until(4, "old {dates} {small} {both_fields}")
    runs = simulate(only: [], () => tasks.map_index(2, at => run_command("out{at} --resume old")))
    expect runs.all(run => run.exit_code == 0)
    expect exported("out0") == customers() and exported("out1") == customers()
  })
}

fn expect_refusal(command: Str, reason: Str) {
  Peers.searches = 0
  run = run_command(command)
  expect run.exit_code == 2 and Peers.searches == 0 and is_nothing_saved()
  expect run.stderr.contains("can't resume old: ") and run.stderr.contains(reason)
}

test "an export is refused if a file is missing, cut short, edited or another export's" {
  with_shop(() => {
    expect run_command("old {dates} {small} {both_fields}").exit_code == 0
    expect run_command("other {dates} {small} --passes 1").exit_code == 1
    for name in saved_files {
      whole = read_file("old/{name}") else panic("it wasn't saved")
      swapped = read_file("other/{name}") else panic("it wasn't saved")
      for damaged in ["{whole.lines()[0]}\n", whole.replace("free", "team"), swapped] {
        write_file("old/{name}", damaged)
        expect_refusal("out --resume old", name)
      }

      remove_file("old/{name}")
      expect_refusal("out --resume old", name)
      write_file("old/{name}", whole)
    }
  })
}

test "an export from another address is refused" {
  with_shop(() => {
    expect run_command("old {dates} {small} {both_fields}").exit_code == 0
    other = "{peer_address("shop")}{each("/people", "/customers?shop=2")}"
    expect_refusal("CUSTOMERS_URL={other} out --resume old", "another CUSTOMERS_URL")
  })
}

test "a resume can't save inside the earlier export, or over it" {
  with_shop(() => {
    expect run_command("old {dates} {small} {both_fields}").exit_code == 0
    untouched = contents("old")
    expect_refusal("old/out --resume old", "inside it")
    expect run_command("old --resume old").exit_code == 3 and contents("old") == untouched
  })
}

test "neither the token nor the address is saved, even with an error" {
  with_shop(() => {
    // The service breaks down during this wait, once the first page has been read.
    twist(:once, :after(1), :wait(429, 5))
    address = peer_address("shop")
    run = start_command("CUSTOMERS_URL={address}/hidden?key=hidden out {small} --passes 1")
    wait_for(1m, () => Peers.twists[0].times_used == 1)
    set_peer("shop", each(:status(401), :status(302), :down, :drop, :stall))

    expect run.wait_for_exit(1h) == 1 and count_files_containing("created") == 1
    for secret in ["placeholder", "hidden", address.trim_prefix("http://")] {
      expect count_files_containing(secret) == 0
    }
  })
}

const account_before_resuming = """
  \{
    "complete": true,
    "records": 2,
    "records_outside_dates": 0,
    "records_without_dates": 0,
    "cap": 1000,
    "windows": [
      \{
        "number": 1,
        "since": "2020-09-13T12:26:41Z",
        "until": "2020-09-13T13:20:01Z",
        "filters": [],
        "server_count": 2,
        "distinct_records": 2,
        "was_split": false,
        "status": "complete"
      }
    ]
  }

  """

fn error_with_no_settings(options: Str, files: [(Str, [u8])] = []) -> Text {
  var stderr = ""
  scenarios.run(main, autostart: false, files: files, () => {
    run = run_command("tuesday --resume monday {options}")
    expect run.exit_code == 2 and run.stdout == ""
    stderr = run.stderr
  })

  stderr
}

test "dates can't be given with --resume, which is checked before the folder" {
  (option, date) = each(("--since", "2026-05-01"), ("--until", "2026-06-01"))
  expect error_with_no_settings("{option} {date}").contains("{option} can't be given")
}

test "a folder that's missing is refused before the settings are read" {
  expect error_with_no_settings("").contains("can't resume monday: monday/account.json: no such")
}

test "an export from before there was resuming is refused before the settings are read" {
  stderr = error_with_no_settings("", [
    (
      "monday/customers.jsonl",
      "\{\"id\":1,\"created\":1600000001}\n\{\"id\":2,\"created\":1600000002}\n",
    ),
    ("monday/account.json", account_before_resuming),
  ])

  expect stderr.contains("can't resume monday: it has no resume.jsonl")
}

const too_deep = `{"error": "too_deep", "message": "Only the first 500 results are available"}`

fn refuse_beyond_500(take answer: FakeResponse) {
  fill_shop(900)
  Peers.cap = 500
  twist(:whenever, :beyond_cap, :answer(answer))
}

// The run's one window failed with this error, after it had read `count` customers.
fn expect_failure(run: CommandResult, count: Size, error: Str) {
  expect run.exit_code == 1 and exported() == Peers.rows[..count]
  expect saved_account().windows is [whole] and whole.error == error
  expect run.stdout.ends_with("({count} of 900): {error}\n")
}

test "a refusal's message is in the account and the summary" {
  with_shop(() => {
    (content_type, body, error): (Str, Text, Text) = each(
      ("application/json", `{"message": 7, "error": "Too\u0007\n deep"}`, "answered 422: Too deep"),
      ("application/json", `{"message": " ", "error": "Too deep"}`, "answered 422"),
      ("application/json", `{"detail": "Too deep"}`, "answered 422"),
      ("text/plain; charset=utf-8", "\tToo\r\ndeep\n", "answered 422: Too deep"),
      ("text/plain", "é".repeat(201), "answered 422: {"é".repeat(200)}..."),
      ("text/html", "<h1>Too deep</h1>", "answered 422"),
    )
    refuse_beyond_500(refusal(422, body, content_type))
    expect_failure(run_command("out"), 496, error)
  })
}

test "a refusal of the opening counts has its message on standard error" {
  with_shop(() => {
    expired = refusal(401, `{"error": {"code": 7, "message": "Your session has expired"}}`)
    twist(:once, :opening_count(1), :answer(expired))
    expect run_command("out") == CommandResult {
      exit_code: 3,
      stderr: "customer-export: can't search the service: answered 401: Your session has expired\n",
    }

    expect is_nothing_saved()
  })
}

test "after several tries, the message is the last answer's" {
  with_shop(() => {
    fill_shop(900)
    twist(:from_then_on, :after(298), :numbered_answer(503, "Busy"))
    expect_failure(run_command("out --passes 1"), 298, "answered 503: Busy 6")
    expect Peers.twists[0].times_used == 6
  })
}

test "a message that repeats the token or the address is saved without them" {
  with_shop(() => {
    address = "{peer_address("shop")}/customers?key=sesame"
    echo = "No customers for Bearer placeholder at {address}&offset=495, with the key sesame"
    refuse_beyond_500(refusal(403, echo, "text/plain"))
    run = run_command("CUSTOMERS_URL={address} out")
    expect_failure(
      run,
      496,
      "answered 403: No customers for Bearer *** at ***&offset=495, with the key ***",
    )
    for secret in ["placeholder", "sesame", peer_address("shop").trim_prefix("http://")] {
      expect count_files_containing(secret) == 0
    }
  })
}

test "--message-length cuts the message, and a resume with the cap that it names has everyone" {
  with_shop(() => {
    whole = "answered 422: Only the first 500 results are available"
    (options, is_zipped, error) = each(
      ("", false, whole),
      ("", true, whole),
      ("--message-length 40", false, whole),
      ("--message-length 14", false, "answered 422: Only the first..."),
      ("--message-length 0", false, "answered 422"),
    )

    var answer = refusal(422, too_deep)
    if is_zipped {
      answer.headers.push(("content-encoding", "gzip"))
      answer.binary_body = gzip.compress(too_deep)
    }

    refuse_beyond_500(answer)
    expect_failure(run_command("out {options}"), 496, error)

    expect run_command("all --resume out --cap 500").exit_code == 0
      and exported("all") == Peers.rows
    expect saved_account("all").windows.all(entry => entry.error is none)
  })
}

test "--message-length doesn't carry over to a resume" {
  with_shop(() => {
    refuse_beyond_500(refusal(422, too_deep))
    expect run_command("old --message-length {each(0, 14)}").exit_code == 1
    run = run_command("out --resume old")
    expect_failure(run, 496, "answered 422: Only the first 500 results are available")
  })
}

test "--message-length doesn't change an error that an earlier run saved" {
  with_shop(() => {
    fill_shop(1600)
    Peers.cap = 500
    twist(:whenever, :beyond_cap, :answer(refusal(422, too_deep)))
    expect run_command("old {four_windows} --passes 1").exit_code == 1

    // This half has both failed windows, which so stay as they were.
    twist(:once, :count_of(early_half), expired_token)
    run = run_command("out --resume old --passes 1 --message-length {each(0, 14)}")
    expect saved_account().windows == saved_account("old").windows
    expect run.stdout.count(": Only the first 500 results are available\n") == 2
  })
}

test "--message-length is a whole number from 0 up, and can be given with --resume" {
  scenarios.run(main, autostart: false, () => {
    (command, complaint) = each(
      ("monday --message-length -1", "--message-length"),
      ("monday --message-length 1.5", "--message-length"),
      ("monday --message-length 0", "CUSTOMERS_URL"),
      ("tuesday --message-length 500 --resume monday", "monday"),
    )
    run = run_command(command)
    expect run.exit_code == 2 and run.stdout == "" and run.stderr.contains(complaint)
  })
}

const odd_token = "Zk9x/Qm4+7Lw2pA=="

fn bad_key(key: Str) -> Event { :answer(refusal(401, "Bad key {key} given", "text/plain")) }

test "a key is hidden though it's only partly escaped, or lacks its closing signs" {
  with_shop(() => {
    key = each(
      "Zk9x/Qm4%2B7Lw2pA%3D%3D",
      `Zk9x/Qm4+7Lw2pA\u003d\u003d`,
      "Zk9x/Qm4+7Lw2pA",
      `%5ak9x\/Qm4\u002B7Lw2pA%3d=`,
      "se/same%2B42",
    )
    fill_shop(300)
    Peers.token = odd_token
    twist(:from_then_on, :after(100), bad_key(key))

    address = "{peer_address("shop")}/customers?key=se%2Fsame%2B42"
    run = run_command("CUSTOMERS_URL={address} CUSTOMERS_TOKEN={odd_token} out --passes 1")
    error = "answered 401: Bad key *** given"
    expect run.exit_code == 1 and exported() == Peers.rows[..100]
    expect saved_account().windows.map(entry => entry.error) == [error]
    expect run.stdout.ends_with(": {error}\n")
    expect count_files_containing("7Lw2pA") == 0 and count_files_containing("same%2B42") == 0
  })
}

test "a resume doesn't save a token that an earlier export's error has" {
  with_shop(() => {
    // The first run has another token, so it saves this one, as an older version could its own.
    fill_shop(1600)
    run_until(800, "old {four_windows} --passes 1", bad_key("Zk9x/Qm4%2B7Lw2pA%3D%3D"))
    expect read_file("old/account.json")?.contains("7Lw2pA") == true

    // This half has the first failed window, which so isn't reached.
    Peers.token = odd_token
    _ = interrupt("CUSTOMERS_TOKEN={odd_token} out --resume old", :count_of(early_half))
    expect contents("out").all(text => text?.contains("7Lw2pA") == false)
    expect saved_account().windows.any(entry => entry.error == "answered 401: Bad key *** given")
  })
}

// There are 3,000, and each one's score is its id modulo 100, but for customer 5's.
fn import_scores(odd_score: F64) {
  import_ids(1, 3000)
  for edit row in Peers.rows {
    row.score = if row.id == 5 { odd_score } else { F64(row.id % 100) }
  }
}

test "a fraction in a range costs only its own customer, as a value outside the range does" {
  set_time_limit(120s)
  with_shop(() => {
    import_scores(each(7.5, 50.5, 500.0))
    run = run_command("out --split-by score:0..100")
    expect run.exit_code == 1 and exported() == Peers.rows.filter(row => row.id != 5)
    expect saved_account().windows.all(entry => entry.status != :failed)
    expect run.stdout.contains("its pieces don't add up")
  })
}

test "a customer with a fraction is kept if an earlier reading had them" {
  set_time_limit(120s)
  with_shop(() => {
    import_scores(each(7.5, 50.5))
    expect run_command("old").exit_code == 1 and exported("old") == Peers.rows[..1000]
    expect run_command("out --resume old --split-by score:0..100").exit_code == 1
    expect exported() == Peers.rows
  })
}

type Halves = Int where -5 <= it <= 7

type Scores = List<Halves> where 4 <= it.size <= 16

test "a crowded instant has just those whose value was given, whatever the others have" (
  scores: Scores,
  page_size: PageSize,
) {
  set_time_limit(120s)
  with_shop(() => {
    import_ids(1, scores.size)
    for at, halves in scores { Peers.rows[at].score = F64(halves) / 2.0 }
    fields = "--split-by score:-2..3 --split-by id:1..16"
    run = run_command("out {one_second} {fields} --cap 4 --page-size {page_size} --passes 1")

    given = Peers.rows.filter(row => scores[row.id - 1] is -4 | -2 | 0 | 2 | 4 | 6)
    expect exported() == given and saved_account().windows.all(entry => entry.status != :failed)
    expect run.exit_code == if given.size == scores.size { 0 } else { 1 }
    expect run.stdout.contains("its pieces don't add up") == (given.size < scores.size)
  })
}

test "a crowd is split though all that the cap lets through have fractions" {
  with_shop(() => {
    import_ids(1, 6)
    for edit row in Peers.rows {
      row.score = if row.id <= 4 { 0.5 } else { 2.0 }
    }

    expect run_command("out {small} --split-by score:0..3 --passes 1").exit_code == 1
    expect exported() == Peers.rows[4..]
  })
}

test "a range's ends are whole numbers, though a list may have a fraction" {
  scenarios.run(main, autostart: false, () => {
    (command, complaint) = each(
      ("monday --split-by score:0..7.5", "--split-by"),
      ("monday --split-by score:0.5..100", "--split-by"),
      ("monday --split-by score:7,7.5,8", "CUSTOMERS_URL"),
      ("tuesday --resume monday --cap 1", "--cap"),
    )
    run = run_command(command)
    expect run.exit_code == 2 and run.stdout == "" and run.stderr.contains(complaint)
  })
}

// The export has everyone up to `last` who still exists, and a resume has just those who do.
fn expect_survivors_up_to(last: Int, run: CommandResult) {
  kept = Set.of(exported("old").map(row => row.id))
  expect run.exit_code == 1
    and Peers.rows.count(row => row.id <= last and not kept.has(row.id)) == 0

  end_twists()
  expect run_command("out --resume old").exit_code == 0
  expect exported() == Peers.rows and Peers.rows.size == 1599
}

test "those on a shifted range's pages are kept if its first half is refused" {
  with_shop(() => {
    import_ids(1, 1600)
    twist(:once, :page_of("id:1..800", 99), :delete_first)
    twist(:whenever, :search_of("id:1..400"), expired_token)
    expect_survivors_up_to(1600, run_command("old --split-by id:1..1600 --passes 1"))
  })
}

test "those on a shifted range's pages are kept if the run ends at its second half" {
  with_shop(() => {
    import_ids(2_000_000_001, 2_000_001_600)
    twist(:once, :page_of("id:2000000001..2000000800", 99), :delete_first)
    second_half = Aim.search_of("id:2000000401..2000000800")

    command = "old --split-by id:2000000001..2000001600 --passes 1"
    is_signal = each(false, true)
    if not is_signal { twist(:from_then_on, second_half, expired_token) }
    run = if is_signal { interrupt(command, second_half) } else { run_command(command) }
    expect_survivors_up_to(2_000_000_800, run)
  })
}

test "a range that misses a customer keeps them and says so, though a null id is taken for 0" {
  with_shop(() => {
    import_ids(0, 1200)
    spoil(0, `"id":null`)
    Peers.rows.insert(1, Row { id: 5000, created: 1_600_000_000 })
    expect run_command("old --passes 1").exit_code == 1
    expect exported("old").size == 999 and exported("old").last()?.id == 5000

    run = run_command("out --resume old --split-by id:0..2000")
    expect run.exit_code == 1 and exported().size == 1201 and exported().last()?.id == 5000
    expect run.stdout.contains(
      "12:26:41Z): its pieces don't add up to the server's count (1201 of 1202)"
    )

    // A range that has everyone is only short of the bad record, so it drops a deleted customer.
    _ = Peers.rows.pop()
    wider = run_command("all --resume out --split-by id:0..9999")
    expect exported("all") == Peers.rows[2..] + [Peers.rows[1]]
    expect not wider.stdout.contains("add up") and wider.stdout.count("no usable id") == 1
  })
}

fn errors(folder: Str) -> List<Text> {
  saved_account(folder).windows.filter_map(entry => entry.error)
}

test "a window that's refused again has the latest reason, unless a signal cuts its search off" {
  with_shop(() => {
    fill_shop(3200)
    twist(:whenever, :search_of(late_half), :numbered_answer(401, "No"))
    expect run_command("a {four_windows}").exit_code == 1 and exported("a").size == 1600
    expect errors("a") == ["answered 401: No 5"]

    end_twists()
    twist(:whenever, :search_of(late_half), :answer(refusal(403, "Archived", "text/plain")))
    run = run_command("b --resume a --passes 1")
    expect run.exit_code == 1 and exported("b").size == 1600
    expect errors("b") == ["answered 403: Archived"]
    expect run.stdout.ends_with(": its search failed: answered 403: Archived\n")

    end_twists()
    expect interrupt("c --resume b", :search_of(late_half)).exit_code == 1
    expect errors("c") == ["answered 403: Archived"]

    expect run_command("d --resume b").exit_code == 0 and exported("d") == Peers.rows
    expect errors("d").is_empty()
  })
}

test "a window that reaches a lower cap, and isn't reached, is said not to be split yet" {
  with_shop(() => {
    fill_shop(3200)
    expect run_command("d {four_windows}").exit_code == 0

    for half in [early_half, late_half] { twist(:whenever, :search_of(half), expired_token) }
    run = run_command("e --resume d --cap 500 --passes 1")
    expect run.exit_code == 1 and exported("e") == Peers.rows and errors("e").is_empty()
    expect saved_account("e").windows.count(entry => entry.status is :capped) == 4
    expect run.stdout.count("): it reaches the cap, and hasn't been split yet (800 of 800)\n") == 4
  })
}

test "a crowd that a new field would divide is said not to be split yet" {
  with_shop(() => {
    old_fields = each("", "--split-by plan:free,team")
    expect run_command("old {dates} {small} {old_fields}").stdout.contains("can't be split")

    run = interrupt("out --resume old {both_fields}", :count_of(half_with_import))
    expect run.stdout.contains("hasn't been split yet")
      and not run.stdout.contains("can't be split")
    expect run_command("all --resume out").exit_code == 0
  })
}

// The program saved this before it was tidied up, and it has to go on opening.
const monday = embed "samples/monday/"

// Puts that export in the folder "monday".
fn restore_monday() {
  for (name, text) in monday { write_file("monday/{name}", text) }
}

test "an export that an earlier version saved is accepted, and checked before the settings" {
  scenarios.run(main, autostart: false, () => {
    restore_monday()
    expect_complaint("tuesday --resume monday", "CUSTOMERS_URL")
    expect_complaint("monday/tuesday --resume monday", "inside")

    records = read_file("monday/customers.jsonl") else panic("it wasn't written")
    write_file("monday/customers.jsonl", records.replace(`"score":2`, `"score":1`))
    expect_complaint("tuesday --resume monday", "customers.jsonl")
  })
}

fn expect_complaint(command: Str, complaint: Str) {
  run = run_command(command)
  expect run.exit_code == 2 and run.stdout == "" and run.stderr.contains(complaint)
}

test "options that contradict each other are refused before the settings are read" {
  scenarios.run(main, autostart: false, () => {
    expect_complaint("monday --split-by plan:free --split-by plan:team", "twice")
    expect_complaint("monday --since 2026-06-01 --until 2026-06-01T00:00:00Z", "before")
  })
}

// The customers from 1 on, all created at one instant, with these scores.
fn import_with_scores(scores: [F64]) {
  import_ids(1, scores.size)
  for at, score in scores { Peers.rows[at].score = score }
}

test "a fraction and a bad record each have their own reason, and only the fraction is kept" {
  with_shop(() => {
    import_with_scores([0.5, 0.0, 1.0, 2.0, 3.0, 3.0])
    Peers.sent_as[6] = concat([`{"id":null,"created":1600000000,"score":3}`])
    expect run_command("old {one_second} --cap 4 --passes 1").exit_code == 1
    expect exported("old") == Peers.rows[..4]

    instant = "2020-09-13T12:26:40Z to 2020-09-13T12:26:41Z"
    expect run_command("out --resume old --split-by score:0..3 --passes 1") == CommandResult {
      exit_code: 1,
      stdout: "INCOMPLETE: exported 5 records.\n"
        + "1 record was reused from the earlier export.\n"
        + "Window 1 ({instant}): its pieces don't add up to the server's count (5 of 6)\n"
        + "Window 3 ({instant}, score:0..1): its pages don't match the server's count (2 of 3): "
        + "a record had a fraction, and a --split-by range only has whole numbers\n"
        + "Window 4 ({instant}, score:2..3): its pages don't match the server's count (2 of 3): "
        + "a record had no usable id, and was left out\n",
    }

    expect exported() == Peers.rows[..5]
  })
}

test "a whole number that's a string with a point fails its search" {
  with_shop(() => {
    import_with_scores([1.0, 2.0, 3.0, 0.0, 1.0, 2.0])
    Peers.sent_as[6] = concat([`{"id":6,"created":1600000000,"score":"2.0"}`])
    expect run_command("out {one_second} --cap 4 --passes 1 --split-by score:0..3").exit_code == 1
    expect exported() == Peers.rows[..5]

    [failed] = saved_account().windows.filter(entry => entry.error is not none)
      else panic("one window should be at fault")
    expect failed.filters == ["score:2..3"]
    expect failed.error?.ends_with(`"items[2].score": isn't what was searched for`) == true
  })
}

// README.md gives this as a limit.
test "a bad record that's counted twice stands in for a customer, until the next resume" {
  with_shop(() => {
    fill_shop(300)
    spoil(1, `"id":null`)
    sound = copy Peers.rows[1..]
    expect run_command("a --passes 1").exit_code == 1 and exported("a") == sound

    twist(:once, :after(100), :reorder(to_front: 250, to_back: 1))
    expect run_command("b --resume a --passes 1").exit_code == 1
    expect exported("b") == sound.filter(row => row.id != 250)

    expect run_command("c --resume b --passes 1").exit_code == 1 and exported("c") == sound
  })
}
