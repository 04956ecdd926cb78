// The command line, and the folder that a run makes. scenes/ has the other tests of the whole
// program, by topic.
import tasks
import server/scenarios { CommandResult, Peers, read_file, run_command, write_file }
import ./scenes/shop { Shop, twist }
import ./scenes/steps { expect_complaint, exported, is_nothing_saved, saved_account, with_shop }
import ./scenes/stock { both_fields, customers, dates, small }

with scenarios, Peers = Shop {}

test "a wrong command line exits with 2" {
  with_shop(() => {
    wrong = each(
      "",
      "out --cap 1",
      "out --page-size 1",
      "out --passes 0",
      "out --since 2026-01-02 --until 2026-01-02",
      "out --since 2999-01-01",
      "out --split-by plan",
      "out --split-by plan:a --split-by plan:b",
      "CUSTOMERS_URL=nowhere out",
    )
    expect run_command(wrong).exit_code == 2 and Peers.searches == 0
  })
}

test "options that contradict each other are refused before the settings are read" {
  scenarios.run(main, autostart: false, () => {
    expect_complaint("monday --split-by plan:free --split-by plan:team", "twice")
    expect_complaint("monday --since 2026-06-01 --until 2026-06-01T00:00:00Z", "before")
  })
}

test "--message-length is a whole number from 0 up, and can be given with --resume" {
  scenarios.run(main, autostart: false, () => {
    (command, complaint) = each(
      ("monday --message-length -1", "--message-length"),
      ("monday --message-length 1.5", "--message-length"),
      ("monday --message-length 0", "CUSTOMERS_URL"),
      ("tuesday --message-length 500 --resume monday", "monday"),
    )
    expect_complaint(command, complaint)
  })
}

test "a range's ends are whole numbers, though a list may have a fraction" {
  scenarios.run(main, autostart: false, () => {
    (command, complaint) = each(
      ("monday --split-by score:0..7.5", "--split-by"),
      ("monday --split-by score:0.5..100", "--split-by"),
      ("monday --split-by score:7,7.5,8", "CUSTOMERS_URL"),
      ("tuesday --resume monday --cap 1", "--cap"),
    )
    expect_complaint(command, complaint)
  })
}

test "every customer is exported once, through rate limits" {
  with_shop(() => {
    twist(:whenever, :one_in(5), :wait(429, 45))
    run = run_command("out {small} {both_fields}")
    expect run.exit_code == 0 and run.stdout == "Complete: exported 9 records.\n"
    expect run.stderr.contains("rate limited: waiting 45s")
    expect exported() == customers() and saved_account().complete
  })
}

test "an empty service has an empty export" {
  with_shop(() => {
    Peers.rows = []
    expect run_command("out {small}") == CommandResult { stdout: "Complete: exported 0 records.\n" }
    expect exported().is_empty()
  })
}

test "an earlier export is left alone, and that's found before any search" {
  with_shop(() => {
    expect run_command("out {dates} {small} {both_fields}").exit_code == 0
    Peers.rows = []
    Peers.searches = 0
    expect run_command("out {small}").exit_code == 3
    expect Peers.searches == 0 and exported() == customers()
  })
}

test "a folder that someone makes during the run isn't replaced" {
  with_shop(() => {
    twist(:whenever, :one_in(5), :wait(429, 45))
    (run, _) = tasks.all(
      () => run_command("out {dates} {small} {both_fields}"),
      () => {
        _ = tasks.sleep(10s)
        write_file("out/notes.txt", "mine")
      },
    )

    expect run.exit_code == 3 and Peers.searches > 5
    expect read_file("out/notes.txt") == "mine" and is_nothing_saved()
  })
}

test "of two runs into one folder, just one saves" {
  with_shop(() => {
    runs = simulate(
      only: [],
      () => tasks.map_index(2, _ => run_command("out {dates} {small} {both_fields}")),
    )
    expect runs.map(run => run.exit_code).sorted() == [0, 3]
    expect exported() == customers()
  })
}

test "whatever fails, both files are there or neither, and complete means complete" {
  set_time_limit(120s)
  with_shop(() => {
    run = simulate(() => run_command("out {dates} {small} {both_fields}"))
    if is_nothing_saved() {
      expect run.exit_code != 0 and run.exit_code != 1
      expect run_command("out {dates} {small} {both_fields}").exit_code == 0
    }

    expect exported().size == saved_account().records
    if run.exit_code == 0 { expect saved_account().complete }
    if saved_account().complete { expect exported() == customers() }
  })
}
