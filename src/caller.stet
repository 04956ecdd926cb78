// Calls the service, waiting out its rate limits and retrying when it's in trouble.
import web
import ./messages { MessageLength }
import ./pacing { PacedClient }
import ./search { SearchFailed }
import ./secrets { Secrets }

// The waits between the tries of a call that gets no answer, or a server error.
const retry_waits = [1s, 2s, 4s, 8s, 16s]

// Once this many calls in a row have used up their tries, the service counts as down.
const calls_in_an_outage = 3

// If a 429 doesn't say how long to wait, the waits start here and double.
const first_guessed_wait = 1s
const longest_guessed_wait = 1m

pub type Caller {
  client: PacedClient,
  secrets: Secrets,
  message_length: MessageLength,
  unanswered_in_a_row: Size = 0,
}

pub fn Caller.new(
  take api: web.Client,
  owed_wait: Duration = 0s,
  message_length: MessageLength = messages.default_length,
) -> Caller {
  if owed_wait > 0s {
    Log.line("the earlier run's Retry-After is still running: waiting {owed_wait}")
  }

  Caller { secrets: Secrets.of(api), message_length, client: PacedClient.new(api, owed_wait) }
}

pub fn Caller.end_of_wait(self) -> Moment? { @client.end_of_wait() }

// Returns the body of a 200. A rate limit is waited out for as long as it lasts, and doesn't use up
// any tries, which is why this isn't left to web.Retry.
pub fn Caller.get(edit self, url: Url) -> List<u8> {
  claim if succeeds {
    last PacedClient.send returned :response(response)
      and response.status == 200
      and result == response.body
  }

  if @unanswered_in_a_row >= calls_in_an_outage { fail search.not_tried }

  var retries: Size = 0, guessed_wait = first_guessed_wait, own_wait = 0s
  loop {
    sent = @client.send(url, own_wait)
    demanded_wait = @client.demanded_wait
    if sent.status() == 429 {
      own_wait = if demanded_wait > 0s { demanded_wait } else { guessed_wait }
      guessed_wait = min(guessed_wait * 2, longest_guessed_wait)
      Log.line("rate limited: waiting {own_wait}")
      continue
    }

    if demanded_wait > 0s { Log.line("the service asks for a wait of {demanded_wait}") }

    if not is_passing_trouble(sent) {
      @unanswered_in_a_row = 0
      return @whole_body(sent)
    } else if retries < retry_waits.size {
      own_wait = retry_waits[retries]
      retries += 1
    } else {
      @unanswered_in_a_row += 1
      fail @failure(sent)
    }
  }
}

fn Caller.whole_body(self, take sent: web.SendResult) -> List<u8> {
  if sent is :response(response) and response.status == 200 {
    if response.truncated {
      fail SearchFailed { reason: "the service's answer is too large" }
    }

    return response.body
  }

  fail @failure(sent)
}

fn Caller.failure(self, sent: web.SendResult) -> SearchFailed {
  if sent is :canceled(_) { return search.stopped }
  SearchFailed { reason: messages.describe(sent, @secrets, @message_length) }
}

fn is_passing_trouble(sent: web.SendResult) -> Bool {
  match sent {
    :response(response) => response.status >= 500 or response.status == 408
    :not_sent(reason) => not reason.is_lasting()
    :truncated(_, _) | :lost(_) | :timed_out => true
    :too_large(_, _) | :invalid(_) | :canceled(_) => false
  }
}
