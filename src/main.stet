// customer-export FOLDER [--resume OLD] [--split-by FIELD]...
//
// Exports every customer from the service at CUSTOMERS_URL, whose token is CUSTOMERS_TOKEN.
import cli
import error
import file_trees
import io
import sockets { SignalQueue }
import system
import tasks
import web
import ./account { Account }
import ./census
import ./coverage { Coverage }
import ./crawl { Plan }
import ./jsonl
import ./messages { MessageLength }
import ./options { Options }
import ./pacing { PacedClient }
import ./saved { Fingerprint, Run }
import ./search { Search, SearchFailed }
import ./service { Service }
import ./start { CannotStart, Start }
import ./windows { Span, Window }

// Every request goes through the function that keeps to the service's waits.
claim never uses Http except [PacedClient.send]

// Files are only written as one new folder, which never takes the place of another.
claim never uses files except [
  files.read,
  file_trees.save_tree_with,
  file_trees.TreeWriter.add_file,
]

claim before file_trees.save_tree_with(_, options, _) {
  options.durable and not options.replace_target and not options.allow_empty_target
}

const program_name = "customer-export"

const exit_complete: u8 = 0
const exit_incomplete: u8 = 1
const exit_bad_setting: u8 = 2
const exit_nothing_saved: u8 = 3

// A run was interrupted if a signal left it with work to do.
data Outcome { account: Account, was_resumed: Bool, was_interrupted: Bool }

// A signal cancels the searches and waits in `work`, and nothing after it.
fn until_signal<R, E>(signals: SignalQueue, work: fn() -> R fails E) -> R {
  tasks.cancel_when(work, () => { _ = signals.next() })
}

spec fn is_crawl_of(found: Coverage?, dates: Span, plan: Plan) -> Bool {
  whole = found else return true
  whole.window.fixed.is_empty()
    and whole.window.span == dates
    and whole.is_well_divided(plan.fields)
}

fn find(dates: Span, plan: Plan, take earlier: Coverage?) -> Coverage {
  proved require is_crawl_of(earlier, dates, plan)
  claim is_crawl_of(result, dates, plan)
  claim before crawl.cover(_, used) { used == plan }
  claim before crawl.resume(_, used) { used == plan }
  claim crawl.cover.calls.size + crawl.resume.calls.size <= 1
  claim any crawl.cover returned found { identical(result, found) }
    or any crawl.resume returned found { identical(result, found) }

  match take earlier {
    some(found) => crawl.resume(found, plan)
    none => crawl.cover(Window { span: dates }, plan)
  }
}

// The folder appears with all of its files or not at all. The searching is done while it's being
// made, so that a folder that exists or can't be written is found before hours of work.
fn export(
  folder: Path,
  run: Run,
  plan: Plan,
  take earlier: Coverage?,
  api: web.Client,
  message_length: MessageLength,
  signals: SignalQueue,
) -> Outcome {
  proved require is_crawl_of(earlier, run.dates, plan)

  // The lines and the account both come from one crawl, of the window that was asked for.
  claim find.calls.size <= 1
  claim before find(dates, used, _) { dates == run.dates and used == plan }
  claim before jsonl.write(written, _) {
    any find returned found { identical(written, found) }
  }

  claim if succeeds {
    any find returned found {
      any census.count returned others {
        others.is_for_everyone == run.is_for_everyone
          and result.account == Account.new(found, plan.fields, plan.limits.cap, others)
      }
    }
  }

  claim if succeeds { jsonl.write returned _ }

  // A second client wouldn't know of the waits that the first was given.
  claim PacedClient.new.calls.size <= 1

  was_resumed = earlier is not none
  var outcome: Outcome? = none
  file_trees.save_tree_with(
    folder,
    system.TreeOptions { max_total_bytes: Size.largest() },
    tree => {
      var service = Service.new(api, plan.fields, run.owed_wait(Clock.now()), message_length)
      (others, found, was_stopped) = until_signal(signals, () => {
        counted = census.count(edit service, run.dates, run.is_for_everyone, plan.passes)
        covered = with Search = edit service { find(run.dates, plan, earlier.take()) }
        (counted, covered, tasks.is_canceled())
      })

      account = Account.new(found, plan.fields, plan.limits.cap, others)
      saved.write(edit tree, found, account, run.with_end_of_wait(service.end_of_wait()))
      outcome = Outcome {
        account,
        was_resumed,
        was_interrupted: was_stopped and not found.is_complete(plan.limits.cap),
      }
    },
  )

  outcome else panic("a folder that was saved has an account")
}

fn main() -> u8 {
  // Once an export is saved, the exit code is 0 if it's complete, and 1 if it isn't.
  claim every export returned done {
    result == if done.account.complete { 0 } else { 1 }
  }

  claim if export failed _ { result == 3 }

  chosen = cli.read<Options>(program_name) catch e { return cli.report(e) }
  sockets.receive_signals([:int, :term], signals => carry_out(chosen, signals))
}

fn carry_out(chosen: Options, signals: SignalQueue) -> u8 {
  claim every export returned done {
    result == if done.account.complete { 0 } else { 1 }
  }

  claim if export failed _ { result == 3 }

  // If an earlier export is refused, nothing is searched or saved.
  claim if saved.read failed _ or Fingerprint.matches returned false {
    result == 2 and export never called
  }

  Start { api, run, earlier } = start.prepare(chosen) catch e { return report_cannot_start(e) }
  folder = chosen.folder.path()
  plan = chosen.plan(run)
  outcome = export(folder, run, plan, earlier, api, chosen.message_length, signals) catch e {
    return report(exit_nothing_saved, match e {
      SearchFailed(failed) => "can't search the service: {failed.reason}"
      error.Error(failed) => "can't save the export: {failed.operator_message()}"
    })
  }

  print_summary(outcome, signals)
  if outcome.account.complete { exit_complete } else { exit_incomplete }
}

fn report_cannot_start(problem: CannotStart) -> u8 {
  match problem {
    :dates_out_of_order =>
      cli.report(cli.invalid(program_name, "--since has to be before --until, or before now"))
    :bad_setting(reason) => report(exit_bad_setting, reason)
    :cannot_resume(old_folder, reason) =>
      report(exit_bad_setting, "can't resume {old_folder}: {reason}")
  }
}

// The export is saved by now, so a summary that's lost doesn't change the exit code.
fn print_summary(outcome: Outcome, signals: SignalQueue) {
  summary = outcome.account.summary(outcome.was_resumed, outcome.was_interrupted)

  // Only a new signal gives up on it, as when nobody is reading the output.
  while signals.next(wait: 0s) is not none {}

  until_signal(signals, () => io.write_stdout(summary)) catch e {
    Log.line(complaint("can't print the summary: {e}"))
  }
}

fn report(exit_code: u8, message: Str) -> u8 { io.report(exit_code, complaint(message)) }

fn complaint(message: Str) -> LogLine { system.unquoted_line("{program_name}: {message}") }
