// The one way to reach the service. It holds each request back for as long as the last answer said.
import gzip
import json
import tasks
import time
import web
import ./search

// Records may be large, and the page size is the user's choice. This is the most that json reads.
const max_body = json.max_size

// If a signal cuts off an error's body, the library gives only its status. It may have had a wait.
const wait_for_lost_headers = 1m

// It can't be copied, since the copy wouldn't hear of the waits that the original was given.
pub unique type PacedClient {
  api: web.Client,
  pub readonly demanded_wait: Duration,
  demanded_at: Moment,
}
  // The library's own retries wouldn't keep to every wait.
  claim @api.retry is none

// `owed_wait` is the rest of a wait that the service demanded of an earlier run.
pub fn PacedClient.new(take api: web.Client, owed_wait: Duration = 0s) -> PacedClient {
  claim result.demanded_wait == owed_wait

  PacedClient {
    api: web.Client { ..api, retry: none },
    demanded_wait: owed_wait,
    demanded_at: Clock.now(),
  }
}

// When the service's last wait is over, or none if it already is.
pub fn PacedClient.end_of_wait(self) -> Moment? {
  end = @demanded_at + @demanded_wait
  if @demanded_wait > 0s and end > Clock.now() { end } else { none }
}

// Sends a GET after `own_wait`, or after the wait that the service demanded if that's longer.
// Waiting here, and not when the answer comes, means that a run doesn't wait just to end.
pub fn PacedClient.send(edit self, url: Url, own_wait: Duration) -> web.SendResult {
  // The request isn't sent until the wait that the last answer demanded has been slept in full.
  claim before Http.send(_, _, _) {
    any pause(wait) returned _ { wait >= old @demanded_wait }
  }

  claim Http.send.calls.size <= 1

  // The next request owes the wait in this answer's headers, whatever its status or its body.
  claim if succeeds { web.Client.open called }
  claim every web.Client.open returned call { @demanded_wait == wait_demanded_by(call.response) }
  claim every web.Client.open failed sent {
    succeeds
      and identical(sent, result)
      and if sent is :response(response) { @demanded_wait == wait_demanded_by(response) }
  }

  // A 2xx keeps its status and its page, unless its body breaks off or can't be unzipped.
  claim every web.Call.next failed broken { succeeds and identical(broken, result) }
  claim fails
    or web.Client.open failed _
    or web.Call.next failed _
    or any web.Client.open returned call {
      if result is :response(response) {
        response.status == call.response.status and is_page_of(call.response, response.body)
      } else {
        gzip.decompress failed _
      }
    }

  // A wait that's interrupted is still owed.
  claim if fails {
    web.Client.open never called and @demanded_wait == old @demanded_wait
  }

  pause(max(own_wait, @demanded_wait))

  // The library drops an answer's headers, and so its wait, if the body is damaged. `open` keeps
  // those of a 2xx, and `truncate_body` those of an error, as long as we undo the gzip ourselves.
  request = web.Request { headers: [("accept-encoding", "gzip")], max_body, truncate_body: true }
  var call = @api.open(url, request, time_limit: @api.timeout else forever) catch sent {
    @demanded_wait = match sent {
      :response(response) => wait_demanded_by(response)
      :canceled(some(_)) => wait_for_lost_headers
      else => 0s
    }

    @demanded_at = Clock.now()
    return sent
  }

  @demanded_wait = wait_demanded_by(call.response)
  @demanded_at = Clock.now()
  read_body(edit call)
}

fn read_body(edit call: web.Call) -> web.SendResult {
  head = copy call.response
  var body = List<u8>()
  loop {
    invariant body == received() and web.Call.next never failed

    piece = next_piece(edit call) catch broken { return broken }
    body.extend(piece else break)
  }

  if is_zipped(head) {
    body = gzip.decompress(body, max_output: max_body) catch _ {
      return :truncated(head.status, :bad_gzip)
    }
  }

  :response(web.Response { ..head, body, truncated: call.response.truncated })
}

// Returns each piece as a result, so that a claim can join them.
fn next_piece(edit call: web.Call) -> List<u8>? {
  claim web.Call.next.calls.size == 1
  claim every web.Call.next(_, given) returned has_more {
    succeeds and result == if has_more { some(given) } else { none }
  }

  var piece = List<u8>()
  if call.next(edit piece) { piece } else { none }
}

pub fn is_zipped(response: web.Response) -> Bool {
  response.header("content-encoding")?.lower_ascii() is some("gzip" | "x-gzip")
}

spec fn received() -> [u8] {
  next_piece.calls.flat_map(call => if call.result is some(some(piece)) { piece } else { [] })
}

// The page is all of the body's pieces in order, unzipped if the headers say so.
spec fn is_page_of(head: web.Response, page: [u8]) -> Bool {
  last web.Call.next returned false
    and if is_zipped(head) {
      any gzip.decompress(zipped) returned unzipped { zipped == received() and unzipped == page }
    } else {
      page == received()
    }
}

// A gateway and the service behind it may each add a Retry-After.
fn wait_demanded_by(response: web.Response) -> Duration {
  // If our clock and the service's disagree, the earlier gives the longer wait until a date.
  ours = response.received_at
  theirs = time.parse_http(response.header("date") else "", ours) else ours
  now = min(ours, theirs)

  response.headers.all("retry-after").filter_map(value => read_wait(value, now)).max() else 0s
}

// web.retry_wait would cut a long wait down to a day.
fn read_wait(retry_after: Str, now: Moment) -> Duration? {
  headers = web.Headers.of([("retry-after", retry_after)])
  web.Response { status: 429, headers }.retry_after(now, limit: forever)
}

// Only returns once the whole wait is over, and never after a cancel. Yielding lets in a signal
// that came while we were computing.
fn pause(wait: Duration) {
  may_go_on = if wait > 0s { tasks.sleep(wait) is :woke } else { tasks.yield_now() }
  if not may_go_on { fail search.stopped }
}
