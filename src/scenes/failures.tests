// Searches that are refused or told to wait, and runs that are stopped by a signal.
import tasks
import unix { SignalKind }
import server/scenarios { Peers, run_command, set_peer, start_command }
import ./shop { Event, Shop, end_twists, expired_token, first_page, opening_counts, refusal, twist }
import ./steps { exported, interrupt, is_nothing_saved, saved_account, saved_errors, with_shop }
import ./stock { both_fields, customers, dates, fill_shop, four_windows, late_half, small }

with scenarios, Peers = Shop {}

test "nothing is saved if any count of the census is refused" {
  with_shop(() => {
    twist(:once, :opening_count(each(1..=opening_counts)), :wait_until_date)
    expect run_command("out {small}").exit_code == 3 and is_nothing_saved()
  })
}

test "nothing is saved if the service refuses the token or is down" {
  with_shop(() => {
    set_peer("shop", each(:status(401), :down, :stall))
    run = run_command("out {small}")
    expect run.exit_code == 3 and run.stderr.contains("customer-export: can't search the service")
    expect is_nothing_saved() and not run.stderr.contains("placeholder")
  })
}

test "only a 200 is a page, whatever the body says" {
  with_shop(() => {
    Peers.rows = []
    Peers.page_status = 202
    run = run_command("out")
    expect run.exit_code == 3 and run.stderr.contains("202") and is_nothing_saved()
  })
}

test "the pages that were read before a token expired are exported" {
  with_shop(() => {
    fill_shop(900)
    twist(:from_then_on, :after(298), expired_token)
    expect run_command("out").exit_code == 1
    expect exported() == Peers.rows[..298]

    whole = saved_account().windows[0]
    expect whole.server_count == 900 and whole.distinct_records == 298 and whole.status == :failed
    expect whole.error is some(reason) and reason.contains("401")
  })
}

test "a crowded window's first page is exported if its pieces can't be searched" {
  with_shop(() => {
    fill_shop(3000)
    twist(:from_then_on, :after(100), expired_token)
    expect run_command("out").exit_code == 1
    expect exported() == Peers.rows[..100]
  })
}

test "a later pass finishes a window that had one page refused" {
  with_shop(() => {
    fill_shop(900)
    twist(:once, :after(298), expired_token)
    expect run_command("out").exit_code == 0 and exported() == Peers.rows
  })
}

test "a window that's refused again has the latest reason, unless a signal cuts its search off" {
  with_shop(() => {
    fill_shop(3200)
    twist(:whenever, :search_of(late_half), :numbered_answer(401, "No"))
    expect run_command("a {four_windows}").exit_code == 1 and exported("a").size == 1600
    expect saved_errors("a") == ["answered 401: No 5"]

    end_twists()
    twist(:whenever, :search_of(late_half), :answer(refusal(403, "Archived", "text/plain")))
    run = run_command("b --resume a --passes 1")
    expect run.exit_code == 1 and exported("b").size == 1600
    expect saved_errors("b") == ["answered 403: Archived"]
    expect run.stdout.ends_with(": its search failed: answered 403: Archived\n")

    end_twists()
    expect interrupt("c --resume b", :search_of(late_half)).exit_code == 1
    expect saved_errors("c") == ["answered 403: Archived"]

    expect run_command("d --resume b").exit_code == 0 and exported("d") == Peers.rows
    expect saved_errors("d").is_empty()
  })
}

test "a refusal's wait holds back the searches for other windows" {
  with_shop(() => {
    twist(:once, :after_opening(each(1..=17)), :wait_until_date)
    run = run_command("out {dates} {small} {both_fields}")
    expect run.stderr.contains("the service asks for a wait of")
    expect run.exit_code == 0 and exported() == customers()
  })
}

// The shop fails the test if it's searched during a wait.
test "a resume first waits out the rest of the wait that a signal cut short" {
  with_shop(() => {
    fill_shop(3200)
    signal = each(SignalKind.int, :term)
    expect interrupt("old {four_windows}", :after(1898), :wait(429, 6), signal).exit_code == 1

    _ = tasks.sleep(1s)
    run = run_command("out --resume old")
    expect run.exit_code == 0 and exported() == Peers.rows and run.stderr.contains("waiting 4.")

    // By now the wait is over.
    expect run_command("again --resume old").stderr == ""
  })
}

test "a wait that came with a run's last answer is still owed, however long it is" {
  with_shop(() => {
    twist(:once, first_page, :wait(403, each(7200, 400_000_000_000, Int.max_value())))
    expect run_command("old {small} --passes 1").exit_code == 1

    run = start_command("out --resume old")
    expect run.wait_for_exit(1h) is none and run.stderr().contains("waiting")
    run.signal(:int)
    expect run.wait_for_exit(100ms) == 3 and is_nothing_saved()
    expect Peers.searches == opening_counts + 1
  })
}

test "a signal saves what was read, without sitting out a wait, a retry or a slow answer" {
  with_shop(() => {
    fill_shop(3200)
    holdup = each(Event.wait(429, 6), :wait(503, 0), :slow_answer)
    run = interrupt("out {four_windows}", :after(1898), holdup, each(:int, :term))
    expect run.exit_code == 1 and run.stdout.contains("interrupted")
    expect exported() == Peers.rows[..1898] and not saved_account().complete
  })
}

test "a signal during the opening counts saves nothing" {
  with_shop(() => {
    run = interrupt("out {small}", :opening_count(each(1..=opening_counts)))
    expect run.exit_code == 3 and run.stderr.contains("stopped") and is_nothing_saved()
  })
}

test "a signal between two passes leaves work undone" {
  with_shop(() => {
    run = interrupt("out {small}", first_page, :wait(403, 0))
    expect run.exit_code == 1 and run.stdout.contains("interrupted")
    expect Peers.searches == opening_counts + 1
  })
}

test "a signal before a complete piece is counted again leaves work undone" {
  with_shop(() => {
    fill_shop(1600)
    expect run_command("old {four_windows}").exit_code == 0

    // Customer 800 ends the first window, and the count for the second comes next.
    _ = Peers.rows.remove(0)
    run = interrupt("out --resume old", :after(800))
    expect run.exit_code == 1 and run.stdout.contains("interrupted") and exported() == Peers.rows
  })
}
