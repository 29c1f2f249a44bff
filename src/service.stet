// The computing service's calls, which SERVICE.md describes.
import json { Json }
import web
import ./ledger { State, Work }
import ./money { Cents }

pub type Service { api: web.Client }

pub fn from_settings() -> Service {
  Service { api: web.from_env(url: "FLOOD_URL", bearer: "FLOOD_TOKEN") }
}

// Returns the service with a time limit for each call, which covers all of its attempts.
pub fn Service.within(self, limit: Duration) -> Service {
  // Without `keep_last_response`, three 503s in a row would look like no answer at all.
  retry = web.Retry {
    max_attempts: 3,
    first_delay: 1s,
    time_limit: limit,
    keep_last_response: true,
  }

  Service { api: web.Client { ..@api, timeout: limit, retry } }
}

// A call that got no usable answer, and may or may not have taken effect.
pub data Trouble {
  message: Text,
  is_denied: Bool = false,
  is_unreachable: Bool = false,
  is_unanswered: Bool = false,
}

data Price { price_cents: Cents }
data Results { charged_cents: Cents, losses_cents: List<List<Cents>> }
data Stopped { charged_cents: Cents, message: Text = "" }
data Refusal is Json { message: Text }

type Reply =
  | quoted(Price)
  | running
  | done(Results)
  | out_of_memory(Stopped)
  | failed(Stopped)
  | withdrawn

Reply is Json { tag = :member("state") }

fn response_of(take result: web.SendResult) -> web.Response {
  match result {
    :response(response) => response
    other => fail Trouble {
      message: other.describe(),
      is_unreachable: other is :not_sent(_),
      is_unanswered: true,
    }
  }
}

fn read_reply(response: web.Response) -> Reply {
  if not response.ok() {
    fail Trouble {
      message: "the service answered with status {response.status}",
      is_denied: response.status is 401 | 403,
    }
  }

  json.decode<Reply>(response.body) catch e {
    fail Trouble { message: "the service's answer can't be read: {e}" }
  }
}

pub type Quote =
  | price(Cents)
  | unsendable  // The request was too large to send, which says nothing about the job's memory.
  | refused(message: Text)

// Describes a job to the service, which costs nothing.
pub fn Service.quote(self, id: Str, work: Work) -> Quote {
  body = json.object()
    .put("model", work.model)
    .put("basin", work.basin)
    .raw_list("buildings", work.buildings)
    .raw_list("storms", work.storms)
    .finish()
  response = response_of(@api.send("/jobs/{id}", web.Request { method: "PUT", body: :json(body) }))
  if response.status == 413 { return :unsendable }
  if response.status is 400 | 422 {
    reason = json.try_decode<Refusal>(response.lossy_text())
    return :refused(reason?.message else "status {response.status}")
  }

  :quoted(price) = read_reply(response) else fail Trouble { message: "the service gave no price" }
  :price(price.price_cents)
}

// This is the only call that spends money. Its attempts may be spread over a minute, so each has to
// pass `check` first.
pub fn Service.start<E>(self, id: Str, work: Work, check: fn() fails E) -> State {
  (call, once) = (request("POST", work), web.Client { ..@api, retry: none })
  var objection: E? = none
  sent = web.with_retries(call, @api.retry else web.Retry { max_attempts: 1 }, () => {
    check() catch e {
      objection = e
      return :canceled(none)
    }

    once.send("/jobs/{id}/start", call)
  })

  if take objection is some(failure) { fail failure }
  read_state(sent, work)
}

pub fn Service.withdraw(self, id: Str, work: Work) -> State {
  @ask("POST", "/jobs/{id}/withdraw", work)
}

pub fn Service.poll(self, id: Str, work: Work) -> State { @ask("GET", "/jobs/{id}", work) }

// Leaves room for a service that puts each loss on an indented line of its own.
fn max_reply_size(work: Work) -> Int { (1 << 20) + 64 * work.pair_count() }

fn request(method: Str, work: Work) -> web.Request {
  web.Request { method, effect: :repeatable, max_body: max_reply_size(work) }
}

fn Service.ask(self, method: Str, path: Url, work: Work) -> State {
  read_state(@api.send(path, request(method, work)), work)
}

// A job that's still quoted is :unconfirmed, since a start that was sent earlier may yet arrive.
fn read_state(take sent: web.SendResult, work: Work) -> State {
  state: State = match take read_reply(response_of(sent)) {
    :quoted(_) => :unconfirmed
    :running => :running
    :done(results) => :ended(results.charged_cents, :done(take results.losses_cents))
    :out_of_memory(stopped) => :ended(stopped.charged_cents, :out_of_memory)
    :failed(stopped) => :ended(stopped.charged_cents, :failed(stopped.message))
    :withdrawn => :ended(0, :withdrawn)
  }

  if not ledger.fits(state, work) {
    fail Trouble { message: "the service's losses don't match the job's buildings and storms" }
  }

  state
}
