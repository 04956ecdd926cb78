// customer-export FOLDER [--split-by FIELD]...
//
// Exports every customer from the service at CUSTOMERS_URL, whose token is CUSTOMERS_TOKEN.
import cli
import error
import file_trees
import io
import sockets { SignalQueue }
import system
import tasks
import web
import ./account { Account }
import ./census
import ./crawl { Plan }
import ./jsonl
import ./options { Options }
import ./pacing { PacedClient }
import ./saved { Fingerprint, Run }
import ./search { Search, SearchFailed }
import ./service { Service }
import ./windows { Window }

// Every request goes through the function that keeps to the service's waits.
claim never uses Http except [PacedClient.send]

// Files are only written as one new folder, which never takes the place of another.
claim never uses files except [file_trees.save_tree_with, file_trees.TreeWriter.add_file]

claim before file_trees.save_tree_with(_, options, _) {
  options.durable and not options.replace_target and not options.allow_empty_target
}

const program_name = "customer-export"

const exit_complete: u8 = 0
const exit_incomplete: u8 = 1
const exit_bad_setting: u8 = 2
const exit_nothing_saved: u8 = 3

// A run was interrupted if a signal left it with work to do.
data Outcome { account: Account, was_interrupted: Bool }

// A signal cancels the searches and waits in `work`, and nothing after it.
fn until_signal<R, E>(signals: SignalQueue, work: fn() -> R fails E) -> R {
  tasks.cancel_when(work, () => { _ = signals.next() })
}

// The folder appears with all of its files or not at all. The searching is done while it's being
// made, so that a folder that exists or can't be written is found before hours of work.
fn export(folder: Path, run: Run, plan: Plan, api: web.Client, signals: SignalQueue) -> Outcome {
  // The lines and the account both come from one crawl, of the window that was asked for.
  claim crawl.cover.calls.size <= 1
  claim before crawl.cover(covered, used) { covered == Window { span: run.dates } and used == plan }
  claim before jsonl.write(written, _) {
    any crawl.cover returned found { identical(written, found) }
  }

  claim if succeeds {
    any crawl.cover returned found {
      any census.count returned others {
        others.is_for_everyone == run.is_for_everyone
          and result.account == Account.new(found, plan.fields, plan.limits.cap, others)
      }
    }
  }

  claim if succeeds { jsonl.write returned _ }

  // A second client wouldn't know of the waits that the first was given.
  claim PacedClient.new.calls.size <= 1

  var service = Service.new(api, plan.fields), outcome: Outcome? = none
  file_trees.save_tree_with(
    folder,
    system.TreeOptions { max_total_bytes: Size.largest() },
    tree => {
      (others, found, was_stopped) = until_signal(signals, () => {
        counted = census.count(edit service, run.dates, run.is_for_everyone, plan.passes)
        covered = with Search = edit service { crawl.cover(Window { span: run.dates }, plan) }
        (counted, covered, tasks.is_canceled())
      })

      account = Account.new(found, plan.fields, plan.limits.cap, others)

      saved.write(edit tree, found, account, run)
      outcome = Outcome {
        account,
        was_interrupted: was_stopped and not found.is_complete(plan.limits.cap),
      }
    },
  )

  outcome else panic("a folder that was saved has an account")
}

fn report(exit_code: u8, message: Str) -> u8 {
  io.report(exit_code, "customer-export: {system.unquoted_line(message)}")
}

fn main() -> u8 {
  // Once an export is saved, the exit code is 0 if it's complete, and 1 if it isn't.
  claim every export returned done {
    result == if done.account.complete { 0 } else { 1 }
  }

  claim if export failed _ { result == 3 }

  chosen = cli.read<Options>(program_name) catch e { return cli.report(e) }
  window = chosen.window(Clock.now()) else return cli.report(
    cli.invalid(program_name, "--since has to be before --until, or before now")
  )

  api = web.from_env(url: "CUSTOMERS_URL", bearer: "CUSTOMERS_TOKEN") catch e {
    return io.report(exit_bad_setting, "customer-export: {e}")
  }

  address = Env.get("CUSTOMERS_URL") else panic("the client was made from this setting")
  plan = chosen.plan()
  run = Run {
    address: Fingerprint.of(address),
    dates: window.span,
    is_for_everyone: chosen.is_for_everyone(),
    cap: plan.limits.cap,
    fields: plan.fields,
  }

  folder = chosen.folder.path()
  client = web.Client { ..api, timeout: 1m }
  outcome = sockets.receive_signals([:int, :term], signals => {
    export(folder, run, plan, client, signals)
  }) catch e {
    return match e {
      SearchFailed(failed) =>
        report(exit_nothing_saved, "can't search the service: {failed.reason}")
      error.Error(failed) =>
        report(exit_nothing_saved, "can't save the export: {failed.operator_message()}")
    }
  }

  // The export is saved by now, so a summary that's lost doesn't change the exit code.
  io.write_stdout(outcome.account.summary(outcome.was_interrupted)) catch e {
    Log.line("customer-export: can't print the summary: {e}")
  }

  if outcome.account.complete { exit_complete } else { exit_incomplete }
}
