import time

data Outcome { bodies: List<Text?>, tries: Int, waited: Duration }

// Makes some calls to a service that gives these replies.
fn call(take replies: List<web.SendResult>, calls: Int = 1) -> Outcome {
  var http = web.FakeHttp { replies }, bodies = List<Text?>()
  var caller = Caller.new(web.Client { site: web.site("https://shop.example/customers") })
  start = Clock.now()
  with Http = edit http {
    for _ in 0..calls {
      bodies.push(caller.get("?offset=0").into_text() catch _ { none })
    }
  }

  Outcome {
    bodies,
    tries: http.sent.size,
    waited: Duration.from_seconds((Clock.now() - start).seconds()),
  }
}

fn ok() -> web.SendResult { web.reply(200, "ok") }

fn come_back_in(status: u16, seconds: Str) -> web.SendResult {
  web.reply(status, headers: [("retry-after", seconds)])
}

test "a rate limit is waited out for as long as it says, however often it comes" {
  expect call(List.filled(20, come_back_in(429, "90")) + [ok()])
    == Outcome { bodies: ["ok"], tries: 21, waited: 30m }
}

test "with no wait to go by, the waits double up to a minute" {
  limited = each(web.reply(429), come_back_in(429, "0"), come_back_in(429, "soon"))
  expect call(List.filled(8, limited) + [ok()]).waited == 63s + 2m
}

test "server errors and lost replies are retried" {
  expect call([web.reply(500), :timed_out, come_back_in(503, "30"), ok()])
    == Outcome { bodies: ["ok"], tries: 4, waited: 33s }
}

test "a refusal isn't retried" {
  expect call([web.reply(each(302, 400, 401, 404))])
    == Outcome { bodies: [none], tries: 1, waited: 0s }
}

test "no 2xx but a 200 is an answer" {
  expect call([web.reply(u16(each(201..300)), "ok")])
    == Outcome { bodies: [none], tries: 1, waited: 0s }
}

test "a wait that comes with the last try holds back the next call" {
  expect call(List.filled(6, come_back_in(503, "60")) + [ok()], calls: 2)
    == Outcome { bodies: [none, "ok"], tries: 7, waited: 6m }
}

test "a wait holds back the next call, whatever status it comes with" {
  status: u16 = each(200, 204, 302, 401, 403, 404, 408, 429, 500, 503)
  expect call([come_back_in(status, "30"), ok(), ok()], calls: 2).waited == 30s
}

test "a wait until a date is kept though this machine's clock is a minute fast" {
  service_now = Clock.now() - 1m
  limited = web.Response {
    status: 429,
    headers: web.Headers.of([
      ("date", time.format_http(service_now)),
      ("retry-after", time.format_http(service_now + 30s)),
    ]),
    received_at: Clock.now(),
  }

  expect call([:response(limited), ok()]).waited == 30s
}

test "of two waits in one answer, the longer is kept" {
  limited = web.reply(429, headers: [("retry-after", "1"), ("retry-after", "30")])
  expect call([limited, ok()]).waited == 30s
}

test "a wait of more than a day is kept in full" {
  expect call([come_back_in(429, "172800"), ok()]).waited == 48h
}

test "a wait isn't sat out if there's no call after it" {
  expect call([come_back_in(403, "30")]).waited == 0s
}

test "a body that was cut short isn't used" {
  cut = web.Response { status: 200, body: copy "ok".bytes, truncated: true }
  expect call([:response(cut)]).bodies == [none]
}

test "after three calls in a row go unanswered, no more are sent" {
  unanswered = List.filled(6, web.reply(500))
  expect call(unanswered + unanswered + unanswered, calls: 5).tries == 18

  recovering = unanswered + unanswered + [ok()] + unanswered + [ok()]
  expect call(recovering, calls: 5).bodies == [none, none, "ok", none, "ok"]
}

table Trouble | status: u16 {
  refused     | 422
  late        | 408
  limited     | 429
  busy        | 503
}

data Reply { trouble: Trouble?, wait_seconds: u8, message: Text }

fn Reply.sent(self, has_message: Bool) -> web.SendResult {
  trouble = @trouble else return ok()
  wait = "{@wait_seconds}"
  web.reply(trouble.status, if has_message { @message } else { "" }, headers: [
    ("content-type", "text/plain"),
    ("retry-after", wait),
  ])
}

test "messages change no answer, try or wait" (replies: List<Reply>) {
  recovery = List.filled(4, ok())
  expect call(replies.map(reply => reply.sent(has_message: true)) + recovery, calls: 4)
    == call(replies.map(reply => reply.sent(has_message: false)) + recovery, calls: 4)
}
