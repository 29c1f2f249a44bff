fn two_pairs() -> Work {
  Work {
    model: "m1",
    basin: "Avon",
    buildings: [`{"id":"b1"}`],
    storms: [`{"id":"s1"}`, `{"id":"s2"}`],
  }
}

fn sample_service() -> Service {
  Service { api: web.Client { site: web.site("https://flood.example") } }
}

fn quoted_with(status: u16, body: Str) -> Quote {
  var http = web.FakeHttp { replies: [web.reply(status, body)] }
  with Http = edit http { sample_service().quote("j1", two_pairs()) }
}

fn polled_with(status: u16, body: Str) -> State {
  var http = web.FakeHttp { replies: [web.reply(status, body)] }
  with Http = edit http { sample_service().poll("j1", two_pairs()) }
}

test "a quote is a price, or a reason why there's none" {
  expect quoted_with(201, `{"state":"quoted","price_cents":500}`) == :price(500)
  expect quoted_with(413, "") == :unsendable
  expect quoted_with(422, `{"message":"no such basin"}`) == :refused("no such basin")
  expect quoted_with(400, "<html>") == :refused("status 400")
  expect quoted_with(201, `{"state":"quoted","price_cents":-1}`) fails Trouble { .. }
  expect quoted_with(200, `{"state":"running"}`) fails Trouble { .. }
  expect quoted_with(401, "") fails Trouble { is_denied: true, .. }
}

test "each state of a job is read" {
  expect polled_with(200, `{"state":"quoted","price_cents":500}`) == :unconfirmed
  expect polled_with(200, `{"state":"running","percent":40}`) == :running
  expect polled_with(200, `{"state":"done","charged_cents":4,"losses_cents":[[0,9]]}`)
    == :ended(4, :done([[0, 9]]))
  expect polled_with(200, `{"state":"out_of_memory","charged_cents":2}`)
    == :ended(2, :out_of_memory)
  expect polled_with(200, `{"state":"failed","charged_cents":1,"message":"no"}`)
    == :ended(1, :failed("no"))
  expect polled_with(200, `{"state":"withdrawn"}`) == :ended(0, :withdrawn)
}

test "the losses of a large job can be read, even with each on an indented line" {
  work = Work { ..two_pairs(), storms: List.filled_by(40_000, at => "s{at}") }
  losses = List.filled(40_000, Text("\n            100000000000000")).join(",")
  body = `{"state":"done","charged_cents":4,"losses_cents":[[` + losses + "]]}"
  var http = web.FakeHttp { replies: [web.reply(200, body)] }
  state = with Http = edit http { sample_service().poll("j1", work) }
  expect state is :ended(4, :done(_))
}

test "an answer that's in doubt never ends a job" {
  expect polled_with(each(404, 409, 500), `{"state":"withdrawn"}`) fails Trouble {
    is_denied: false,
    ..,
  }
}

test "losses that can't be trusted are never taken" {
  body = each(
    `{"state":"done","charged_cents":4,"losses_cents":[[0]]}`,
    `{"state":"done","charged_cents":4,"losses_cents":[[0],[9]]}`,
    `{"state":"done","charged_cents":4,"losses_cents":[[0,-9]]}`,
    `{"state":"done","charged_cents":4,"losses_cents":[[0,9.5]]}`,
    `{"state":"done","charged_cents":4,"losses_cents":[[0,null]]}`,
    `{"state":"done","charged_cents":4,"losses_cents":[[0,9`,
    `{"state":"done","losses_cents":[[0,9]]}`,
    `{"state":"paused"}`,
  )
  expect polled_with(200, body) fails Trouble { .. }
}
