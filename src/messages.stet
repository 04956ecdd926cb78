// Words the error of a search that failed, with the service's own message if it gave one.
import gzip
import json
import web
import ./pacing
import ./secrets { Secrets }

// This counts Unicode code points.
pub type MessageLength = Int where it >= 0

pub const default_length: MessageLength = 200

// This is all that the HTTP library reads of an error's body. Zipping one doesn't get it more room,
// or a small answer could use up the memory that the export is in.
const max_body = 16 << 20

const any_valid_json = json.Options { allow_duplicates: true, keep_deeper_raw: true }

pub fn describe(sent: web.SendResult, secrets: Secrets, length: MessageLength) -> Text
    uses nothing {
  // A message adds no line break or control character, and no more than it has room for.
  claim if is_printable(sent.describe()) { is_printable(result) }
  claim result.char_count() <= sent.describe().char_count() + ": ".size + length + "...".size
  claim if length == 0 or not (sent is :response(response) and response.status >= 400) {
    result == sent.describe()
  }

  if length > 0 and sent is :response(response) and message_in(response) is some(message) {
    // Closing up white space can break a secret or complete one, so they're hidden on both sides.
    line = secrets.hide_in(one_line(secrets.hide_in(message)))
    if not line.is_empty() { return "{sent.describe()}: {shortened(line, length)}" }
  }

  sent.describe()
}

// An older version may have missed a secret in the message of an error that it saved.
pub fn hide_again(error: Str, secrets: Secrets) -> Text {
  if error.starts_with("answered ") and error.cut_text(": ") is (status, some(message)) {
    "{status}: {secrets.hide_in(message)}"
  } else {
    error
  }
}

spec fn is_printable(text: [u8]) -> Bool {
  every code in utf8_chars(text) { code is not 0..=0x1F | 0x7F..=0x9F | 0x2028 | 0x2029 }
}

fn message_in(response: web.Response) -> Text? {
  if response.status < 400 { return none }

  body = try text_of(response)
  json_message(body) else if is_plain_text(response) { body } else { none }
}

// This is none if the body is damaged, or isn't UTF-8.
fn text_of(response: web.Response) -> Text? {
  if response.truncated { return none }
  if not pacing.is_zipped(response) { return try response.body.utf8() }

  unzipped = gzip.decompress(response.body, max_output: max_body) catch _ { return none }
  unzipped.into_text()
}

fn json_message(body: Str) -> Text? {
  answer = json.parse_with(body, any_valid_json) catch _ { return none }
  error = answer.at("error")
  try (answer.at("message").as_text() else error.as_text() else error.at("message").as_text())
}

fn is_plain_text(response: web.Response) -> Bool {
  content_type = response.header("content-type") else return false
  content_type.cut(';').0.trim().equals_no_case_ascii("text/plain")
}

// Each run of white space and control characters becomes one space, and the ends are trimmed.
fn one_line(text: Str) -> Text {
  claim is_printable(result)

  var line = "", is_after_gap = false
  for char in text.chars {
    invariant is_printable(line)

    is_gap = char.is_space() or char.is_unsafe_to_print()
    if not is_gap {
      if is_after_gap and not line.is_empty() { line.push_char(' ') }
      line.push_char(char)
    }

    is_after_gap = is_gap
  }

  line
}

fn shortened(line: Str, length: MessageLength) -> Text {
  claim if is_printable(line) { is_printable(result) }
  claim result.char_count() <= length + "...".size

  var start = "", count = 0
  for char in line.chars {
    invariant start.char_count() == count <= length
    invariant if is_printable(line) { is_printable(start) and is_printable(_rest) }

    if count == length { return "{start}..." }
    start.push_char(char)
    count += 1
  }

  start
}
