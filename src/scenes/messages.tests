// The service's messages in errors, and the secrets that are kept out of them.
import gzip
import server/scenarios {
  CommandResult, FakeResponse, Peers, count_files_containing, peer_address, read_file, run_command,
  set_peer, start_command, wait_for,
}
import ./shop { Event, Shop, expired_token, refusal, twist }
import ./steps {
  contents, exported, interrupt, is_nothing_saved, run_until, saved_account, with_shop,
}
import ./stock { customers, early_half, fill_shop, four_windows, small }

with scenarios, Peers = Shop {}

const too_deep = `{"error": "too_deep", "message": "Only the first 500 results are available"}`
const odd_token = "Zk9x/Qm4+7Lw2pA=="

fn bad_key(key: Str) -> Event { :answer(refusal(401, "Bad key {key} given", "text/plain")) }

fn refuse_beyond_500(take answer: FakeResponse) {
  fill_shop(900)
  Peers.cap = 500
  twist(:whenever, :beyond_cap, :answer(answer))
}

// The run's one window failed with this error, after it had read `count` customers.
fn expect_failure(run: CommandResult, count: Size, error: Str) {
  expect run.exit_code == 1 and exported() == Peers.rows[..count]
  expect saved_account().windows is [whole] and whole.error == error
  expect run.stdout.ends_with("({count} of 900): {error}\n")
}

test "a refusal's message is in the account and the summary" {
  with_shop(() => {
    (content_type, body, error): (Str, Text, Text) = each(
      ("application/json", `{"message": 7, "error": "Too\u0007\n deep"}`, "answered 422: Too deep"),
      ("application/json", `{"message": " ", "error": "Too deep"}`, "answered 422"),
      ("application/json", `{"detail": "Too deep"}`, "answered 422"),
      ("text/plain; charset=utf-8", "\tToo\r\ndeep\n", "answered 422: Too deep"),
      ("text/plain", "é".repeat(201), "answered 422: {"é".repeat(200)}..."),
      ("text/html", "<h1>Too deep</h1>", "answered 422"),
    )
    refuse_beyond_500(refusal(422, body, content_type))
    expect_failure(run_command("out"), 496, error)
  })
}

test "a refusal of the opening counts has its message on standard error" {
  with_shop(() => {
    expired = refusal(401, `{"error": {"code": 7, "message": "Your session has expired"}}`)
    twist(:once, :opening_count(1), :answer(expired))
    expect run_command("out") == CommandResult {
      exit_code: 3,
      stderr: "customer-export: can't search the service: answered 401: Your session has expired\n",
    }

    expect is_nothing_saved()
  })
}

test "after several tries, the message is the last answer's" {
  with_shop(() => {
    fill_shop(900)
    twist(:from_then_on, :after(298), :numbered_answer(503, "Busy"))
    expect_failure(run_command("out --passes 1"), 298, "answered 503: Busy 6")
    expect Peers.twists[0].times_used == 6
  })
}

test "--message-length cuts the message, and a resume with the cap that it names has everyone" {
  with_shop(() => {
    whole = "answered 422: Only the first 500 results are available"
    (options, is_zipped, error) = each(
      ("", false, whole),
      ("", true, whole),
      ("--message-length 40", false, whole),
      ("--message-length 14", false, "answered 422: Only the first..."),
      ("--message-length 0", false, "answered 422"),
    )

    var answer = refusal(422, too_deep)
    if is_zipped {
      answer.headers.push(("content-encoding", "gzip"))
      answer.binary_body = gzip.compress(too_deep)
    }

    refuse_beyond_500(answer)
    expect_failure(run_command("out {options}"), 496, error)

    expect run_command("all --resume out --cap 500").exit_code == 0
      and exported("all") == Peers.rows
    expect saved_account("all").windows.all(entry => entry.error is none)
  })
}

test "--message-length doesn't carry over to a resume" {
  with_shop(() => {
    refuse_beyond_500(refusal(422, too_deep))
    expect run_command("old --message-length {each(0, 14)}").exit_code == 1
    run = run_command("out --resume old")
    expect_failure(run, 496, "answered 422: Only the first 500 results are available")
  })
}

test "--message-length doesn't change an error that an earlier run saved" {
  with_shop(() => {
    fill_shop(1600)
    Peers.cap = 500
    twist(:whenever, :beyond_cap, :answer(refusal(422, too_deep)))
    expect run_command("old {four_windows} --passes 1").exit_code == 1

    // This half has both failed windows, which so stay as they were.
    twist(:once, :count_of(early_half), expired_token)
    run = run_command("out --resume old --passes 1 --message-length {each(0, 14)}")
    expect saved_account().windows == saved_account("old").windows
    expect run.stdout.count(": Only the first 500 results are available\n") == 2
  })
}

test "neither the token nor the address is saved, even with an error" {
  with_shop(() => {
    // The service breaks down during this wait, once the first page has been read.
    twist(:once, :after(1), :wait(429, 5))
    address = peer_address("shop")
    run = start_command("CUSTOMERS_URL={address}/hidden?key=hidden out {small} --passes 1")
    wait_for(1m, () => Peers.twists[0].times_used == 1)
    set_peer("shop", each(:status(401), :status(302), :down, :drop, :stall))

    expect run.wait_for_exit(1h) == 1 and count_files_containing("created") == 1
    for secret in ["placeholder", "hidden", address.trim_prefix("http://")] {
      expect count_files_containing(secret) == 0
    }
  })
}

test "a message that repeats the token or the address is saved without them" {
  with_shop(() => {
    address = "{peer_address("shop")}/customers?key=sesame"
    echo = "No customers for Bearer placeholder at {address}&offset=495, with the key sesame"
    refuse_beyond_500(refusal(403, echo, "text/plain"))
    run = run_command("CUSTOMERS_URL={address} out")
    expect_failure(
      run,
      496,
      "answered 403: No customers for Bearer *** at ***&offset=495, with the key ***",
    )
    for secret in ["placeholder", "sesame", peer_address("shop").trim_prefix("http://")] {
      expect count_files_containing(secret) == 0
    }
  })
}

test "a key is hidden though it's only partly escaped, or lacks its closing signs" {
  with_shop(() => {
    key = each(
      "Zk9x/Qm4%2B7Lw2pA%3D%3D",
      `Zk9x/Qm4+7Lw2pA\u003d\u003d`,
      "Zk9x/Qm4+7Lw2pA",
      `%5ak9x\/Qm4\u002B7Lw2pA%3d=`,
      "se/same%2B42",
    )
    fill_shop(300)
    Peers.token = odd_token
    twist(:from_then_on, :after(100), bad_key(key))

    address = "{peer_address("shop")}/customers?key=se%2Fsame%2B42"
    run = run_command("CUSTOMERS_URL={address} CUSTOMERS_TOKEN={odd_token} out --passes 1")
    error = "answered 401: Bad key *** given"
    expect run.exit_code == 1 and exported() == Peers.rows[..100]
    expect saved_account().windows.map(entry => entry.error) == [error]
    expect run.stdout.ends_with(": {error}\n")
    expect count_files_containing("7Lw2pA") == 0 and count_files_containing("same%2B42") == 0
  })
}

test "a resume doesn't save a token that an earlier export's error has" {
  with_shop(() => {
    // The first run has another token, so it saves this one, as an older version could its own.
    fill_shop(1600)
    run_until(800, "old {four_windows} --passes 1", bad_key("Zk9x/Qm4%2B7Lw2pA%3D%3D"))
    expect read_file("old/account.json")?.contains("7Lw2pA") == true

    // This half has the first failed window, which so isn't reached.
    Peers.token = odd_token
    _ = interrupt("CUSTOMERS_TOKEN={odd_token} out --resume old", :count_of(early_half))
    expect contents("out").all(text => text?.contains("7Lw2pA") == false)
    expect saved_account().windows.any(entry => entry.error == "answered 401: Bad key *** given")
  })
}
