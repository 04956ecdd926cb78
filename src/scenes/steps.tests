// Runs the real main against the shop, on a simulated network, disk and clock, and reads what it
// saved.
import json
import tasks
import unix { SignalKind }
import server/scenarios {
  CommandResult, Peers, peer_address, read_file, run_command, start_command, wait_for,
}
import ../account { Account }
import ../main
import ./shop { Aim, Event, Row, Shop, end_twists, expired_token, twist }
import ./stock { customers }

with scenarios, Peers = Shop {}

pub fn with_shop(scene: fn()) {
  Peers.rows = customers()
  variables: [Str] = [
    "CUSTOMERS_URL={peer_address("shop")}/customers",
    "CUSTOMERS_TOKEN=placeholder",
  ]
  scenarios.run(main.main, autostart: false, settings: variables, scene)
  end_twists()
}

// The token expires after the page that ends with this customer, and works again for the next run.
pub fn run_until(last_customer: Int, command: Str, take refused: Event = expired_token) {
  twist(:from_then_on, :after(last_customer), refused)
  expect run_command(command).exit_code == 1

  end_twists()
  Peers.sent_on_later_pages = Set()
}

// Sends the signal just after the search that's aimed at, if the run gets that far. The run has to
// end at once.
pub fn interrupt(
  command: Str,
  take aim: Aim,
  take event: Event = :slow_answer,
  signal: SignalKind = :int,
) -> CommandResult {
  twist(:once, aim, event)
  run = start_command(command)
  wait_for(10m, () => run.exit_code() is not none or Peers.twists.last()?.times_used == 1)

  _ = tasks.sleep(100ms)
  searches = Peers.searches
  if run.exit_code() is none { run.signal(signal) }
  exit_code = run.wait_for_exit(100ms) else panic("the run didn't stop")
  expect Peers.searches == searches

  expect Peers.twists.pop()?.times_used == 1 or aim is :after_opening(_)
  CommandResult { exit_code, stdout: run.stdout(), stderr: run.stderr() }
}

pub fn expect_complaint(command: Str, complaint: Str) {
  run = run_command(command)
  expect run.exit_code == 2 and run.stdout == "" and run.stderr.contains(complaint)
}

pub fn exported(folder: Str = "out") -> List<Row> {
  text = read_file("{folder}/customers.jsonl") else panic("there's no export")
  text.lines().map(line => json.decode<Row>(line)).sorted_by(row => row.id)
}

pub fn saved_account(folder: Str = "out") -> Account {
  json.decode<Account>(read_file("{folder}/account.json") else panic("there's no account"))
}

pub fn saved_errors(folder: Str) -> List<Text> {
  saved_account(folder).windows.filter_map(entry => entry.error)
}

pub fn is_nothing_saved() -> Bool {
  read_file("out/customers.jsonl") is none and read_file("out/account.json") is none
}

pub const saved_files = ["customers.jsonl", "account.json", "resume.jsonl"]

pub fn contents(folder: Str) -> List<Text?> {
  saved_files.map(name => read_file("{folder}/{name}"))
}
