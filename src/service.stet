// The service's search API over HTTP, as README.md describes it.
import json
import web
import ./caller { Caller }
import ./search { Customer, Page, Search, SearchFailed }
import ./windows { Field, Span, Window }

// `axes` has the creation time, and then the fields that can divide an instant.
pub type Service { caller: Caller, axes: List<Field> }

pub fn Service.new(take api: web.Client, fields: [Field]) -> Service {
  any_time = Span { first: Int.min_value(), last: Int.max_value() }
  var axes: List<Field> = [Field { name: "created", values: :numbers(any_time) }]
  axes.extend(fields)
  Service { caller: Caller.new(api), axes }
}

pub Service is Search {
  fn page(edit self, window: Window, offset: Size, limit: Int) -> Search.page {
    :found(@fetch(window.spans(), offset, limit) catch e { return :failed(e.reason) })
  }
}

// Counts the customers that are outside a window of dates, or have no creation time.
pub fn Service.count_outside(edit self, window: Window) -> Size {
  inside = @fetch(window.spans(), 0, 1).count
  all = @fetch([], 0, 1).count
  if all > inside { all - inside } else { 0 }  // Some may be deleted between the two counts.
}

// `spans` limit the search on the leading axes.
fn Service.fetch(edit self, spans: [Span], offset: Size, limit: Int) -> Page {
  filters = List.filled_by(spans.size, axis => @axes[axis].filter(spans[axis]))
  var url: Url = "?offset={offset}&limit={limit}"
  if not filters.is_empty() { url = url.add_query_param("filter", filters.join(";")) }

  body = @caller.get(url)
  read_page(body, @axes, spans) catch e {
    fail SearchFailed { reason: "the service's answer can't be used: {e}" }
  }
}

// Records are passed on as they came, so they may repeat a name or nest to any depth.
const any_valid_json = json.Options { allow_duplicates: true, keep_deeper_raw: true }

fn read_page(body: [u8], axes: [Field], spans: [Span]) -> Page {
  answer = json.parse_with(body, any_valid_json)
  count = answer.at("total_count").int(min: 0, max: Size.largest())
  customers = answer.at("items").list(f: item => {
    positions = axes.map(field => position_of(item.at(field.name), field))

    // If the service ignored a filter, splitting would go on and on without thinning the crowd.
    for axis, span in spans {
      if positions[axis] is some(position) and span.has(position) { continue }
      fail item.at(axes[axis].name).error("isn't what was searched for")
    }

    Customer { id: read_id(item.at("id")), json: item.json(), positions }
  })

  Page { count, customers }
}

fn position_of(value: json.Node, field: Field) -> Int? {
  match field.values {
    :numbers(_) => whole_number(value)
    :listed(choices) => {
      word: Text = if value.as_text() is some(text) { text } else { value.json() }
      choices.find(word)
    }
  }
}

// A service may write 17 as "17" or as 17.0.
fn whole_number(value: json.Node) -> Int? {
  if value.as_text() is some(digits) { return digits.to_int() }
  value.decimal(Int.min_value(), Int.max_value(), places: 0) catch _ { none }
}

fn read_id(id: json.Node) -> Text {
  if id.value() is :number(digits) { digits } else { id.text(min: 1) }
}
