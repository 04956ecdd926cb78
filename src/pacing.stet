// The one way to reach the service. It holds each request back for as long as the last answer said.
import json
import tasks
import web
import ./search { SearchFailed }

// Records may be large, and the page size is the user's choice. This is the most that json reads.
const max_body = json.max_size

// It can't be copied, since the copy wouldn't hear of the waits that the original was given.
pub unique type PacedClient { api: web.Client, pub readonly demanded_wait: Duration = 0s }
  // The library's own retries wouldn't keep to every wait.
  claim @api.retry is none

pub fn PacedClient.new(take api: web.Client) -> PacedClient {
  PacedClient { api: web.Client { ..api, retry: none } }
}

// Sends a GET after `own_wait`, or after the wait that the service demanded if that's longer.
// Waiting here, and not when the answer comes, means that a run doesn't wait just to end.
pub fn PacedClient.send(edit self, url: Url, own_wait: Duration) -> web.SendResult {
  // The request isn't sent until the wait that the last answer demanded has been slept in full.
  claim before web.Client.send(_, _, _) {
    any pause(wait) returned _ { wait >= old @demanded_wait }
  }

  claim Http.send.calls.size <= 1

  // The next request owes the wait in this answer, whatever its status.
  claim if succeeds {
    last web.Client.send returned answer
      and identical(answer, result)
      and @demanded_wait == wait_demanded_by(answer)
  }

  // A wait that's interrupted is still owed.
  claim if fails {
    web.Client.send never called and @demanded_wait == old @demanded_wait
  }

  pause(max(own_wait, @demanded_wait))

  // Without `truncate_body`, an error whose body broke off would lose its Retry-After.
  sent = @api.send(url, web.Request { max_body, truncate_body: true, decompress: true })
  @demanded_wait = wait_demanded_by(sent)
  sent
}

// web.retry_wait would cut a long wait down to a day.
fn wait_demanded_by(sent: web.SendResult) -> Duration {
  :response(response) = sent else return 0s
  response.retry_after(response.received_at, limit: forever) else 0s
}

// Only returns once the whole wait is over.
fn pause(wait: Duration) {
  if wait > 0s and tasks.sleep(wait) is not :woke {
    fail SearchFailed { reason: "the search was interrupted" }
  }
}
