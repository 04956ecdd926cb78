// An export's folder: its records, its account, and what a later run needs to go on from them.
import codec
import file_trees { TreeWriter }
import io
import json { Json }
import sha256 { Sha256 }
import ./account { Account }
import ./coverage { Coverage, Doubts, Records, Source }
import ./jsonl
import ./search { Flaw, TwoOrMore }
import ./service
import ./windows { Field, Span, Window }

const records_file = "customers.jsonl"
const account_file = "account.json"

// This has a State on one line, and that line's checksum on the next.
const state_file = "resume.jsonl"

// What a run hands on to one that resumes it. A wait may end too late to be written as a date, so
// its end is a Unix time.
pub data Run {
  address: Fingerprint,
  dates: Span,
  is_for_everyone: Bool,
  cap: TwoOrMore,
  fields: List<Field>,
  end_of_wait_ms: Int? = none,
}

pub fn Run.with_end_of_wait(take self, end: Moment?) -> Run {
  Run { ..self, end_of_wait_ms: end?.micros().ceil_div(1000) }
}

pub fn Run.owed_wait(self, now: Moment) -> Duration {
  end = @end_of_wait_ms else return 0s
  max(Duration.from_ms(end - now.ms()), 0s)
}

// Enough to know the service's address again, without keeping it.
pub data Fingerprint { salt: Text, digest: Text }

pub fn Fingerprint.of(address: Str) -> Fingerprint {
  salt = codec.hex(Random.bytes(16))
  Fingerprint { salt, digest: checksum("{salt}{address}") }
}

pub fn Fingerprint.matches(self, address: Str) -> Bool { @digest == checksum("{@salt}{address}") }

// `windows` are in the account's order. Their bounds follow from splitting the run's dates again.
data State { records_sha256: Text, account_sha256: Text, run: Run, windows: List<Reading> }

State is Json { is_saved = true }

// A Coverage, with ids in place of records, and without its pieces.
data Reading {
  count: Size?,
  was_split: Bool,
  was_steady: Bool,
  error: Text?,
  left_out: List<Flaw>,
  paged: List<Text>,
  carried: List<Text>,
  old_fields: List<Field>?,
}

pub fn write(edit tree: TreeWriter, found: Coverage, account: Account, run: Run) {
  var records_hash = Sha256()
  tree.add_file(records_file, fill: add => jsonl.write(found, line => {
    records_hash.add(line)
    add(line)
  }))

  account_text = "{json.pretty(json.encode(account))}\n"
  tree.add_file(account_file, fill: add => add(account_text))

  var readings = List<Reading>()
  add_readings(edit readings, found)
  state = json.encode(State {
    records_sha256: codec.hex(records_hash.digest()),
    account_sha256: checksum(account_text),
    run,
    windows: readings,
  })

  tree.add_file(state_file, fill: add => {
    add(state)
    add(seal(state))
  })
}

fn checksum(contents: [u8]) -> Text { codec.hex(sha256.sha256(contents)) }

// All that follows the State in its file.
fn seal(state: [u8]) -> Text { "\n\"{checksum(state)}\"\n" }

fn add_readings(edit readings: List<Reading>, found: Coverage) {
  readings.push(Reading {
    count: found.count,
    was_split: found.source is :pieces(_),
    was_steady: found.was_steady,
    error: found.error,
    left_out: found.left_out,
    paged: if found.source is :pages(records) { records.keys() } else { [] },
    carried: found.carried.keys(),
    old_fields: found.old_fields,
  })

  if found.source is :pieces(pieces) {
    for piece in pieces { add_readings(edit readings, piece) }
  }
}

pub data Export { run: Run, found: Coverage }

// Why an export can't be resumed.
pub data Refusal { reason: Text }

// Any `new_fields` take the place of the run's own.
pub fn read(folder: Path, take new_fields: List<Field> = []) -> Export {
  claim if succeeds {
    result.found.window == Window { span: result.run.dates }
      and result.found.is_well_divided(result.run.fields)
  }

  (state, records) = read_files(folder) catch io.Error(e) {
    fail Refusal { reason: "{e.unquoted()}" }
  }

  var run = take state.run
  var rest = Unplaced.new(take state.windows, records, run.fields)
  if not new_fields.is_empty() { run.fields = new_fields }

  found = rest.rebuild(Window { span: run.dates }, run.fields)
  if not rest.readings.is_empty() or not rest.records.is_empty() { fail changed(state_file) }

  Export { run, found }
}

fn changed(name: Str) -> Refusal {
  Refusal {
    reason: "{name} doesn't match its checksum in {state_file}, so a file was cut short, edited or "
      + "swapped for another export's",
  }
}

fn read_files(folder: Path) -> (State, Records) {
  account_text = io.read("{folder}/{account_file}")
  state = read_state(folder)
  if checksum(account_text) != state.account_sha256 { fail changed(account_file) }

  file = io.open("{folder}/{records_file}")
  var records_hash = Sha256()
  file.read_with(chunk => records_hash.add(chunk))
  if codec.hex(records_hash.digest()) != state.records_sha256 { fail changed(records_file) }

  var records = Records()
  file.each_line(line => {
    (id, record) = service.read_exported(line) else fail changed(records_file)
    records[id] = record
  })

  (state, records)
}

fn read_state(folder: Path) -> State {
  sealed = io.read("{folder}/{state_file}") catch io.Error { reason: :missing, .. } {
    fail Refusal {
      reason: "it has no {state_file}, so it may be from before exports could be resumed",
    }
  }

  (state, _) = sealed.cut('\n')
  if sealed[state.size..] != seal(state).bytes { fail changed(state_file) }

  json.decode_saved<State>(state) catch e {
    fail Refusal { reason: "its {state_file} can't be read by this version: {e}" }
  }
}

// The readings and records that aren't yet back in a Coverage. The next reading is the last, and
// `uses_left` has how many of the readings list each id.
type Unplaced {
  readings: List<Reading>,
  records: Records,
  uses_left: Map<Text, Int>,
  saved_fields: List<Field>,
}

fn Unplaced.new(
  take readings: List<Reading>,
  take records: Records,
  take saved_fields: List<Field>,
) -> Unplaced {
  var uses_left = Map<Text, Int>()
  for reading in readings {
    for id in reading.paged + reading.carried { uses_left.increment(id) }
  }

  readings.reverse()
  Unplaced { readings, records, uses_left, saved_fields }
}

fn Unplaced.rebuild(edit self, window: Window, fields: [Field]) -> Coverage {
  claim if succeeds { result.window == window and result.is_well_divided(fields) }

  reading = @readings.pop() else fail changed(state_file)
  is_by_fields = not window.fixed.is_empty() or (window.is_instant() and reading.was_split)
  its_fields = copy (reading.old_fields else @saved_fields)
  old_fields = if is_by_fields and its_fields != fields { some(its_fields) } else { none }

  var source = Source.pages(@hand_out(reading.paged))
  if reading.was_split {
    smaller = window.pieces(if old_fields is some(others) { others } else { fields })
    if smaller.is_empty() { fail changed(state_file) }

    var pieces = List<Coverage>()
    for at, piece in smaller {
      invariant pieces.map(done => done.window) == smaller[..at]
      invariant every done in pieces { done.is_well_divided(fields) }

      pieces.push(@rebuild(piece, fields))
    }

    source = :pieces(pieces)
  }

  doubts = Doubts {
    was_steady: reading.was_steady,
    error: reading.error,
    left_out: reading.left_out,
    carried: @hand_out(reading.carried),
  }

  Coverage.new(window, reading.count, source, doubts).with_old_fields(old_fields)
}

// A record is moved at its last use, so that the export isn't in memory twice.
fn Unplaced.hand_out(edit self, ids: [Text]) -> Records {
  var records = Records()
  for id in ids {
    edit uses_left = @uses_left.get(id) else panic("every listed id was counted")
    uses_left -= 1
    record: coverage.Record? = if uses_left == 0 {
      @records.swap_remove(id)
    } else {
      @records.get(id)
    }

    records[id] = record else fail changed(state_file)
  }

  records
}
