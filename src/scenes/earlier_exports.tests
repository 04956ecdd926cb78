// Which exports can be resumed, and which are refused.
import server/scenarios { Peers, peer_address, read_file, remove_file, run_command, write_file }
import ../main
import ./shop { Shop }
import ./steps { contents, expect_complaint, is_nothing_saved, saved_files, with_shop }
import ./stock { both_fields, dates, small }

with scenarios, Peers = Shop {}

// The program saved this before it was tidied up, and it has to go on opening.
const monday = embed "monday/"

// Puts that export in the folder "monday".
fn restore_monday() {
  for (name, text) in monday { write_file("monday/{name}", text) }
}

const account_before_resuming = """
  \{
    "complete": true,
    "records": 2,
    "records_outside_dates": 0,
    "records_without_dates": 0,
    "cap": 1000,
    "windows": [
      \{
        "number": 1,
        "since": "2020-09-13T12:26:41Z",
        "until": "2020-09-13T13:20:01Z",
        "filters": [],
        "server_count": 2,
        "distinct_records": 2,
        "was_split": false,
        "status": "complete"
      }
    ]
  }

  """

fn expect_refusal(command: Str, reason: Str) {
  Peers.searches = 0
  run = run_command(command)
  expect run.exit_code == 2 and Peers.searches == 0 and is_nothing_saved()
  expect run.stderr.contains("can't resume old: ") and run.stderr.contains(reason)
}

fn error_with_no_settings(options: Str, files: [(Str, [u8])] = []) -> Text {
  var stderr = ""
  scenarios.run(main.main, autostart: false, files: files, () => {
    run = run_command("tuesday --resume monday {options}")
    expect run.exit_code == 2 and run.stdout == ""
    stderr = run.stderr
  })

  stderr
}

test "an export that an earlier version saved is accepted, and checked before the settings" {
  scenarios.run(main.main, autostart: false, () => {
    restore_monday()
    expect_complaint("tuesday --resume monday", "CUSTOMERS_URL")
    expect_complaint("monday/tuesday --resume monday", "inside")

    records = read_file("monday/customers.jsonl") else panic("it wasn't written")
    write_file("monday/customers.jsonl", records.replace(`"score":2`, `"score":1`))
    expect_complaint("tuesday --resume monday", "customers.jsonl")
  })
}

test "an export is refused if a file is missing, cut short, edited or another export's" {
  with_shop(() => {
    expect run_command("old {dates} {small} {both_fields}").exit_code == 0
    expect run_command("other {dates} {small} --passes 1").exit_code == 1
    for name in saved_files {
      whole = read_file("old/{name}") else panic("it wasn't saved")
      swapped = read_file("other/{name}") else panic("it wasn't saved")
      for damaged in ["{whole.lines()[0]}\n", whole.replace("free", "team"), swapped] {
        write_file("old/{name}", damaged)
        expect_refusal("out --resume old", name)
      }

      remove_file("old/{name}")
      expect_refusal("out --resume old", name)
      write_file("old/{name}", whole)
    }
  })
}

test "an export from another address is refused" {
  with_shop(() => {
    expect run_command("old {dates} {small} {both_fields}").exit_code == 0
    other = "{peer_address("shop")}{each("/people", "/customers?shop=2")}"
    expect_refusal("CUSTOMERS_URL={other} out --resume old", "another CUSTOMERS_URL")
  })
}

test "a resume can't save inside the earlier export, or over it" {
  with_shop(() => {
    expect run_command("old {dates} {small} {both_fields}").exit_code == 0
    untouched = contents("old")
    expect_refusal("old/out --resume old", "inside it")
    expect run_command("old --resume old").exit_code == 3 and contents("old") == untouched
  })
}

test "dates can't be given with --resume, which is checked before the folder" {
  (option, date) = each(("--since", "2026-05-01"), ("--until", "2026-06-01"))
  expect error_with_no_settings("{option} {date}").contains("{option} can't be given")
}

test "a folder that's missing is refused before the settings are read" {
  expect error_with_no_settings("").contains("can't resume monday: monday/account.json: no such")
}

test "an export from before there was resuming is refused before the settings are read" {
  stderr = error_with_no_settings("", [
    (
      "monday/customers.jsonl",
      "\{\"id\":1,\"created\":1600000001}\n\{\"id\":2,\"created\":1600000002}\n",
    ),
    ("monday/account.json", account_before_resuming),
  ])

  expect stderr.contains("can't resume monday: it has no resume.jsonl")
}
