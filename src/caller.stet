// Calls the service, waiting out its rate limits and retrying when it's in trouble.
import json
import tasks
import web
import ./search { SearchFailed }

// Records may be large, and the page size is the user's choice. This is the most that json reads.
const max_body = json.max_size

// The waits between the tries of a call that gets no answer, or a server error.
const retry_waits = [1s, 2s, 4s, 8s, 16s]

// Once this many calls in a row have used up their tries, the service counts as down.
const calls_in_an_outage = 3

// If a 429 doesn't say how long to wait, the waits start here and double.
const first_guessed_wait = 1s
const longest_guessed_wait = 1m

pub type Caller { api: web.Client, unanswered_in_a_row: Size = 0 }

pub fn Caller.new(take api: web.Client) -> Caller { Caller { api } }

// Returns the body of a 200. A rate limit is waited out for as long as it lasts, and doesn't use up
// any tries, which is why this isn't left to web.Retry.
pub fn Caller.get(edit self, url: Url) -> List<u8> {
  if @unanswered_in_a_row >= calls_in_an_outage {
    fail SearchFailed { reason: "not tried, because the service had stopped answering" }
  }

  var retries: Size = 0, guessed_wait = first_guessed_wait
  loop {
    sent = @api.send(url, web.Request { max_body, decompress: true })
    asked_wait = web.retry_wait(sent)
    if sent.status() == 429 {
      wait = if asked_wait > 0s { asked_wait } else { guessed_wait }
      guessed_wait = min(guessed_wait * 2, longest_guessed_wait)
      Log.line("rate limited: waiting {wait}")
      pause(wait)
    } else if not is_passing_trouble(sent) {
      @unanswered_in_a_row = 0
      if sent is :response(response) and response.status == 200 { return response.body }
      fail SearchFailed { reason: sent.describe() }
    } else if retries < retry_waits.size {
      pause(max(retry_waits[retries], asked_wait))
      retries += 1
    } else {
      @unanswered_in_a_row += 1
      pause(asked_wait)  // The next call has to respect it too.
      fail SearchFailed { reason: sent.describe() }
    }
  }
}

fn is_passing_trouble(sent: web.SendResult) -> Bool {
  match sent {
    :response(response) => response.status >= 500 or response.status == 408
    :not_sent(reason) => not reason.is_lasting()
    :truncated(_, _) | :lost(_) | :timed_out => true
    :too_large(_, _) | :invalid(_) | :canceled(_) => false
  }
}

fn pause(wait: Duration) {
  if tasks.sleep(wait) is not :woke { fail SearchFailed { reason: "the search was interrupted" } }
}
