// Waits out a rate limit that doesn't say when it ends. This wraps Http, below a client's own
// retries, so that it uses up none of their tries or their budget, and leaves them all other
// failures.
import backoff
import tasks
import web

// With these, a call is refused at most 14 times. If each answer takes 30 s, the last still comes
// within 170 s of the first try that was refused.
const patience: Duration = 100s
const first_delay: Duration = 1s
const max_delay: Duration = 10s

// Each call needs a new one.
pub type Patience { first_refused_at: MonotonicTime? = none, refusals: Size = 0 }

pub fn Patience.new() -> Patience { Patience {} }

pub Patience is web.Http {
  fn send(edit self, url: Url, via: web.Route, request: web.Request) -> web.Http.send {
    // No page is made up. The last answer is passed on as it came, except that a 429 may be marked.
    claim last web.Http.send returned answer
      and (identical(answer, result) or (is_429(answer) and is_429(result)))

    loop {
      tried_at = Clock.monotonic()
      result = web.Http.send(url, via, request)
      :ok(:response(response)) = result else return result
      if response.status != 429 or response.headers.has("retry-after") { return result }

      since = @first_refused_at else tried_at
      @first_refused_at = since
      @refusals += 1
      if tried_at - since >= patience { return :ok(:response(as_final(response))) }
      if tasks.sleep(backoff.delay_after(@refusals, first_delay, max_delay)) != :woke {
        return result
      }
    }
  }

  forward send_listed,
    send_public,
    count_try,
    new_call,
    read,
    write,
    finish,
    close,
    socket_headers,
    accept_socket,
    run_socket,
    receive,
    send_message,
    unsent_bytes,
    wait_until_sent,
    close_socket,
    wait_to_retry
}

spec fn is_429(answer: web.Http.send) -> Bool {
  answer is :ok(:response(response)) and response.status == 429
}

// Tells the client not to go on to tries of its own.
fn as_final(take response: web.Response) -> web.Response {
  web.Response { ..response, headers: web.Headers.of([("x-should-retry", "false")]) }
}
