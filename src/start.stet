// Gets a run ready, from its options, its settings and any export that it resumes.
import io
import web
import ./coverage { Coverage }
import ./messages
import ./options { Options }
import ./saved { Refusal, Run }
import ./secrets { Secrets }
import ./windows { Window }

// `earlier` is what was found by the run that this one resumes.
pub data Start { api: web.Client, run: Run, earlier: Coverage? }

pub type CannotStart =
  | dates_out_of_order
  | bad_setting(reason: Text)
  | cannot_resume(old_folder: Text, reason: Text)

pub fn prepare(chosen: Options) -> Start {
  // What an earlier run found is for this run's dates, and its pieces still share them out.
  claim if succeeds and result.earlier is some(found) {
    found.window == Window { span: result.run.dates } and found.is_well_divided(result.run.fields)
  }

  old_folder = chosen.resume else return afresh(chosen)
  resumed(old_folder.path(), chosen) catch Refusal(e) {
    fail CannotStart.cannot_resume(old_folder.text(), e.reason)
  }
}

fn afresh(chosen: Options) -> Start {
  dates = chosen.dates(Clock.now()) else fail CannotStart.dates_out_of_order
  api = new_client()
  Start { api, run: chosen.first_run(dates, address()), earlier: none }
}

// The earlier run's cap and fields carry over, unless others were chosen.
fn resumed(old_folder: Path, chosen: Options) -> Start {
  var earlier = saved.read(old_folder, chosen.fields())
  if chosen.cap is some(cap) { earlier.run.cap = cap }

  if would_be_inside(chosen.folder.path(), old_folder) {
    fail Refusal { reason: "the new folder is inside it, and would change it" }
  }

  api = new_client()
  if not earlier.run.address.matches(address()) {
    fail Refusal { reason: "it came from another CUSTOMERS_URL" }
  }

  secrets = Secrets.of(api)
  earlier.found.reword_errors(reason => messages.hide_again(reason, secrets))
  Start { api, run: take earlier.run, earlier: take earlier.found }
}

// A new folder that can't be looked at, or that's the old one itself, is refused when it's made.
fn would_be_inside(new_folder: Path, old_folder: Path) -> Bool {
  (io.is_within(new_folder, old_folder) and not io.exists(new_folder)) catch _ { false }
}

fn new_client() -> web.Client {
  api = web.from_env(url: "CUSTOMERS_URL", bearer: "CUSTOMERS_TOKEN") catch e {
    fail CannotStart.bad_setting("{e}")
  }

  web.Client { ..api, timeout: 1m }
}

fn address() -> Setting {
  Env.get("CUSTOMERS_URL") else panic("the client was made from this setting")
}
