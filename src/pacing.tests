test "a wait that's interrupted is still owed" {
  var http = web.FakeHttp {
    replies: [web.reply(403, headers: [("retry-after", "30")]), web.reply(200)],
  }

  var client = PacedClient.new(web.Client { site: web.site("https://shop.example/customers") })
  start = Clock.now()
  with Http = edit http {
    _ = client.send("?offset=0", 0s)
    expect tasks.within(10s, () => client.send("?offset=0", 0s)) fails SearchFailed { .. }
    expect Http.sent.size == 1
    expect client.send("?offset=0", 0s).status() == 200 and Clock.now() - start >= 30s
  }
}
