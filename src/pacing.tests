import time
import ./search { SearchFailed }

type Seconds = Int where 0 <= it <= 200_000
type ClockError = Int where -100_000 <= it <= 100_000
data Demand { seconds: Seconds, is_a_date: Bool }

test "every wait is over by the service's clock, and only a slow clock here adds to it" (
  demands: List<Demand>,
  seconds_fast: ClockError,
) {
  service_now = Moment.from_seconds(1_800_000_000)
  var headers: List<(Text, Text)> = [("date", time.format_http(service_now))]
  for demand in demands {
    date = time.format_http(service_now + Duration.from_seconds(demand.seconds))
    headers.push(("retry-after", if demand.is_a_date { date } else { "{demand.seconds}" }))
  }

  wait = wait_demanded_by(web.Response {
    status: 429,
    headers: web.Headers.of(headers.map(header => (header.0[..], header.1[..]))),
    received_at: service_now + Duration.from_seconds(seconds_fast),
  })

  longest = demands.map(demand => demand.seconds).max() else 0
  expect longest <= wait.seconds() <= longest + max(-seconds_fast, 0)
}

test "a wait that's interrupted is still owed" {
  var http = web.FakeHttp {
    replies: [web.reply(403, headers: [("retry-after", "30")]), web.reply(200)],
  }

  var client = PacedClient.new(web.Client { site: web.site("https://shop.example/customers") })
  start = Clock.now()
  with Http = edit http {
    _ = client.send("?offset=0", 0s)
    expect tasks.within(10s, () => client.send("?offset=0", 0s)) fails SearchFailed { .. }
    expect Http.sent.size == 1
    expect client.send("?offset=0", 0s).status() == 200 and Clock.now() - start >= 30s
  }
}

test "a 2xx comes through with its own status and body" (body: List<u8>, is_zipped: Bool) {
  var client = PacedClient.new(web.Client { site: web.site("https://shop.example/customers") })
  for status in 200..300 {
    page: List<u8> = if status == 204 { [] } else { body }  // A 204 can't have a body.
    var reply = web.Response { status: u16(status), body: page }
    if is_zipped and status != 204 {
      reply.headers =
        web.Headers.of([("content-encoding", if status % 2 == 0 { "gzip" } else { "X-Gzip" })])
      reply.body = gzip.compress(page)
    }

    var http = web.FakeHttp { replies: [:response(reply)] }
    sent = with Http = edit http { client.send("?offset=0", 0s) }
    expect sent is :response(response) and response.status == status and response.body == page
  }
}
