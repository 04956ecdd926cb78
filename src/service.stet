// The service's search API over HTTP, as README.md describes it.
import decimal
import json
import web
import ./caller { Caller }
import ./coverage { Record }
import ./messages { MessageLength }
import ./search { BadRecord, Customer, Item, Page, Search, SearchFailed }
import ./windows { Field, Positions, Span, Window }

pub const any_time = Span { first: Int.min_value(), last: Int.max_value() }

// `axes` has the creation time, and then the fields that can divide an instant.
pub type Service { caller: Caller, axes: List<Field> }

pub fn Service.new(
  take api: web.Client,
  fields: [Field],
  owed_wait: Duration = 0s,
  message_length: MessageLength = messages.default_length,
) -> Service {
  var axes: List<Field> = [Field { name: "created", values: :numbers(any_time) }]
  axes.extend(fields)
  Service { caller: Caller.new(api, owed_wait, message_length), axes }
}

pub fn Service.end_of_wait(self) -> Moment? { @caller.end_of_wait() }

pub Service is Search {
  fn page(edit self, window: Window, offset: Size, limit: Int) -> Search.page {
    :found(@fetch(window.spans(), offset, limit) catch e { return :failed(e) })
  }
}

// With no spans, this counts every customer, even one who has no creation time.
pub fn Service.count(edit self, spans: [Span]) -> Size { @fetch(spans, 0, 1).count }

// `spans` limit the search on the leading axes.
fn Service.fetch(edit self, spans: [Span], offset: Size, limit: Int) -> Page {
  filters = List.filled_by(spans.size, axis => @axes[axis].filter(spans[axis]))
  var url: Url = "?offset={offset}&limit={limit}"
  if not filters.is_empty() { url = url.add_query_param("filter", filters.join(";")) }

  body = @caller.get(url)
  read_page(body, @axes, spans) catch e {
    fail SearchFailed { reason: "the service's answer can't be used: {e}" }
  }
}

// Records are passed on as they came, so they may repeat a name or nest to any depth.
const any_valid_json = json.Options { allow_duplicates: true, keep_deeper_raw: true }

fn read_page(body: [u8], axes: [Field], spans: [Span]) -> Page {
  (answer, not_utf8) = parse_answer(body)
  count = answer.at("total_count").int(min: 0, max: Size.largest())

  var items = List<Item>()
  for record in answer.at("items").items() {
    items.push(read_item(record, not not_utf8.has(items.size), axes, spans))
  }

  Page { count, items }
}

// Also returns the indexes of the items that aren't UTF-8. json refuses a whole text for one such
// byte, so that text is parsed twice, with two stand-ins for them, to see which parts differ.
fn parse_answer(body: [u8]) -> (json.Doc, Set<Int>) {
  if body.utf8() is not none { return (json.parse_with(body, any_valid_json), Set()) }

  answer = json.parse_with(with_stand_in(body, '¿'), any_valid_json)
  twin = json.parse_with(with_stand_in(body, '¡'), any_valid_json)
  if other_members(answer) != other_members(twin) { fail answer.root().error("isn't UTF-8") }

  twin_records = twin.at("items").list(f: record => record.json())
  var not_utf8 = Set<Int>()
  for index, record in answer.at("items").items().list() {
    if record.json() != twin_records[index] { not_utf8.add(index) }
  }

  (answer, not_utf8)
}

// A stand-in that isn't ASCII can only be part of a string, so it can't mend broken JSON.
fn with_stand_in(bytes: [u8], stand_in: Char) -> Text {
  var text = "", at = 0
  while at < bytes.size {
    (char, size) = bytes.decode_char(at) else (stand_in, 1)
    text.push_char(char)
    at += size
  }

  text
}

// The names and values of everything in an answer but its items.
fn other_members(answer: json.Doc) -> List<(Text, Text)> {
  answer.root()
    .entries()
    .filter(member => member.name != "items")
    .map(member => ("{member.name}", member.value.json()))
}

fn read_item(record: json.Node, is_utf8: Bool, axes: [Field], spans: [Span]) -> Item {
  id = read_id(record.at("id"))
  positions = axes.map(field => position_of(record.at(field.name), field))
  fit = check_fit(record, id is not none, positions, axes, spans)

  text = record.json()
  if not is_utf8 {
    return :bad(BadRecord { flaw: :not_utf8, likeness: text, positions })
  }

  usable = id else return :bad(BadRecord { flaw: :no_id, likeness: text, positions })
  match fit {
    :in_place => :customer(Customer { id: usable, json: text, positions })
    :between_places => :fraction(text)
  }
}

// A record is between places if it has a fraction inside a range that was searched.
type Fit = in_place | between_places

// Fails if the record is outside the search. If the service ignored a filter, splitting would go on
// and on without thinning the crowd.
inline fn check_fit(
  record: json.Node,
  has_id: Bool,
  positions: Positions,
  axes: [Field],
  spans: [Span],
) -> Fit {
  var fit = Fit.in_place
  for axis, span in spans {
    if positions[axis] is some(position) and span.has(position) { continue }

    // A record with no id isn't put outside by what it lacks. A service may take that id for 0.
    value = record.at(axes[axis].name)
    if not has_id and (axes[axis].name == "id" or not value.has_value()) { continue }

    // The service is right to send a fraction that's inside a field's range.
    is_inside = axis > 0 and axes[axis].values is :numbers(_) and is_fraction_in(value, span)
    if not is_inside { fail value.error("isn't what was searched for") }
    fit = :between_places
  }

  fit
}

// A line of an earlier export, and its id.
pub fn read_exported(line: [u8]) -> (Text, Record)? {
  customer = json.parse_with(line, any_valid_json) catch _ { return none }
  created = try whole_number(customer.at("created"))
  (try read_id(customer.at("id")), Record { json: try line.utf8(), created, is_reused: true })
}

fn position_of(value: json.Node, field: Field) -> Int? {
  match field.values {
    :numbers(_) => whole_number(value)
    :listed(choices) => {
      word: Text = if value.as_text() is some(text) { text } else { value.json() }
      choices.find(word)
    }
  }
}

// A service may write 17 as "17" or as 17.0.
fn whole_number(value: json.Node) -> Int? {
  if value.as_text() is some(digits) { return digits.to_int() }
  value.decimal(Int.min_value(), Int.max_value(), places: 0) catch _ { none }
}

// This goes by the digits, since a float could round a number into the span.
fn is_fraction_in(value: json.Node, span: Span) -> Bool {
  :number(text) | :text(text) = value.value() else return false
  number = decimal.split(text) else return false
  (digits, scale) = number.significant()
  if scale >= 0 { return false }

  whole = "0{digits[..max(digits.size + scale, 0)]}".to_int() else return false
  below = if number.is_negative { -whole - 1 } else { whole }
  span.first <= below < span.last
}

fn read_id(id: json.Node) -> Text? {
  if id.value() is :number(text) | :text(text) and not text.is_empty() { text } else { none }
}
