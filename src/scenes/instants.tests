// Crowded instants, and the fields that divide them.
import server/scenarios { CommandResult, Peers, run_command }
import ../account { Entry }
import ./shop { Aim, Shop, end_twists, expired_token, twist }
import ./steps { exported, interrupt, saved_account, with_shop }
import ./stock {
  add_customers, all_dates, both_fields, customers, dates, fill_shop, half_with_import, import_ids,
  small,
}

with scenarios, Peers = Shop {}

fn filtered_windows(folder: Str) -> List<Entry> {
  saved_account(folder).windows.filter(entry => not entry.filters.is_empty())
}

// The export has everyone up to `last` who still exists, and a resume has just those who do.
fn expect_survivors_up_to(last: Int, run: CommandResult) {
  kept = Set.of(exported("old").map(row => row.id))
  expect run.exit_code == 1
    and Peers.rows.count(row => row.id <= last and not kept.has(row.id)) == 0

  end_twists()
  expect run_command("out --resume old").exit_code == 0
  expect exported() == Peers.rows and Peers.rows.size == 1599
}

test "a crowd that can't be split is reported, and the rest is exported" {
  with_shop(() => {
    expect run_command("out {dates} {small} --split-by plan:free,team") == CommandResult {
      exit_code: 1,
      stdout: "INCOMPLETE: exported 9 records.\n"
        + "Window 9 (2026-01-01T00:00:05Z to 2026-01-01T00:00:06Z, plan:team): "
        + "it reaches the cap, and can't be split any further (4 of 4)\n",
    }

    expect exported() == customers() and not saved_account().complete
  })
}

test "a field's missing value is reported at its instant" {
  with_shop(() => {
    run = run_command("out {dates} {small} --split-by plan:free")
    expect run.exit_code == 1 and exported().size == 5
    expect run.stdout.contains("00:00:06Z): its pieces don't add up to the server's count (2 of 6)")
  })
}

test "those on a shifted range's pages are kept if its first half is refused" {
  with_shop(() => {
    import_ids(1, 1600)
    twist(:once, :page_of("id:1..800", 99), :delete_first)
    twist(:whenever, :search_of("id:1..400"), expired_token)
    expect_survivors_up_to(1600, run_command("old --split-by id:1..1600 --passes 1"))
  })
}

test "those on a shifted range's pages are kept if the run ends at its second half" {
  with_shop(() => {
    import_ids(2_000_000_001, 2_000_001_600)
    twist(:once, :page_of("id:2000000001..2000000800", 99), :delete_first)
    second_half = Aim.search_of("id:2000000401..2000000800")

    command = "old --split-by id:2000000001..2000001600 --passes 1"
    is_signal = each(false, true)
    if not is_signal { twist(:from_then_on, second_half, expired_token) }
    run = if is_signal { interrupt(command, second_half) } else { run_command(command) }
    expect_survivors_up_to(2_000_000_800, run)
  })
}

test "a crowded instant loses nobody to a field that nobody has, and a better one finishes it" {
  with_shop(() => {
    fill_shop(0)
    add_customers(1500, 1_600_000_000)
    expect run_command("old").exit_code == 1 and exported("old") == Peers.rows[..1000]

    expect run_command("next --resume old --split-by plna:free,team").exit_code == 1
    expect exported("next") == Peers.rows[..1000]

    expect run_command("out --resume next --split-by id:0..9999").exit_code == 0
    expect exported() == Peers.rows
  })
}

test "a complete instant is read again if it was divided by other fields, and only then" {
  with_shop(() => {
    expect run_command("old {dates} {small} {both_fields}").exit_code == 0
    expect run_command("same --resume old {both_fields}").exit_code == 0
    expect saved_account("same").records_reused == 9

    expect run_command("out --resume old --split-by id:0..9").exit_code == 0
    expect exported() == customers() and saved_account().records_reused == 3
    expect filtered_windows("out").all(entry => entry.filters[0].starts_with("id:"))
  })
}

test "an instant keeps its old fields and its standing until a run reaches it" {
  with_shop(() => {
    expect run_command("old {dates} {small} {both_fields}").exit_code == 0

    twist(:once, :count_of(each(all_dates, half_with_import)), expired_token)
    expect run_command("next --resume old --split-by id:0..9 --passes 1").exit_code == 1
    expect exported("next") == customers() and filtered_windows("next") == filtered_windows("old")

    expect run_command("out --resume next").exit_code == 0 and saved_account().records_reused == 3
    expect run_command("back --resume next {both_fields}").exit_code == 0
    expect saved_account("back").records_reused == 9
  })
}

test "a crowd that a new field would divide is said not to be split yet" {
  with_shop(() => {
    old_fields = each("", "--split-by plan:free,team")
    expect run_command("old {dates} {small} {old_fields}").stdout.contains("can't be split")

    run = interrupt("out --resume old {both_fields}", :count_of(half_with_import))
    expect run.stdout.contains("hasn't been split yet")
      and not run.stdout.contains("can't be split")
    expect run_command("all --resume out").exit_code == 0
  })
}
