// What the package sends to the coaching service, and what it makes of each kind of reply.

import error
import grants { FakeSite }
import rebalancer {
  FinishTooLate, Kilometre, Plan, Race, Split, fetch_plan, fetch_splits, rebalance,
}
import web
import ./helpers { flat_marathon }

with grants.Site = FakeSite {}

const race = Race { course: [Kilometre {}, Kilometre {}], target_ms: 600_000, cap: 280_000 }
const one_split = `{"runner":"Ann","splits":[{"km":1,"elapsed_ms":310000,"heart_rate":150}]}`

test "one GET fetches the splits, and fields that aren't needed are skipped" {
  grants.Site.replies = [web.reply(200, one_split)]
  expect fetch_plan(race, "ann").times_ms == [290_000]

  [request] = grants.Site.sent else panic("one request was sent")
  expect request.service == "coaching" and request.method == "GET"
  expect request.path == "/runs/ann/splits"
}

test "splits are returned as they were sent, and a plan isn't made from ones that disagree" {
  body = `{"splits":[{"km":2,"elapsed_ms":5},{"km":1,"elapsed_ms":9},{"km":1,"elapsed_ms":9}]}`
  grants.Site.by_path["/runs/ann/splits"] = web.reply(200, body)
  first = Split { km: 1, elapsed_ms: 9 }
  second = Split { km: 2, elapsed_ms: 5 }
  expect fetch_splits("ann") == [second, first, first]
  expect fetch_plan(race, "ann") fails rebalancer.SplitError.contradiction(_, _)
}

test "a run's id can't reach another path" {
  expect fetch_plan(race, "a/b?c#d") fails error.Error { .. }
  expect fetch_plan(race, each("..", "../admin")) fails error.Error { .. }
  expect grants.Site.sent.map(request => request.path) == ["/runs/a%2Fb%3Fc%23d/splits"]
}

test "an unknown run is missing, and isn't planned from the start" {
  expect fetch_plan(race, "nobody") fails error.Error { cause: :missing, .. }
}

test "a call that goes wrong is a failure, and isn't tried again" {
  grants.Site.replies = [
    each(web.reply(401), web.reply(503, one_split), :timed_out, :not_sent(:not_granted)),
    web.reply(200, one_split),
  ]
  expect fetch_plan(race, "ann") fails error.Error { .. }
}

test "a caller's client can retry" {
  grants.Site.replies = [web.reply(503), web.reply(200, one_split)]
  client = grants.SiteClient { service: rebalancer.service_name, retry: web.Retry {} }
  expect fetch_plan(race, "ann", client).times_ms == [290_000]
}

test "a caller's client sets the timeout" {
  grants.Site.replies = [web.reply(200, one_split)]
  client = grants.SiteClient { service: rebalancer.service_name, timeout: 2s }
  expect fetch_plan(race, "ann", client) succeeds
  expect grants.Site.sent.map(request => request.timeout) == [2s]
}

test "a reply that isn't a list of whole, unsigned splits is refused" {
  body = each(
    "",
    "<html>",
    `{}`,
    `{"splits":[{"km":1}]}`,
    `{"splits":[{"km":-1,"elapsed_ms":310000}]}`,
    `{"splits":[{"km":1,"elapsed_ms":-1}]}`,
    `{"splits":[{"km":1,"elapsed_ms":310000.5}]}`,
    `{"splits":[{"km":1,"elapsed_ms":9223372036854775808}]}`,
    `{"splits":[{"km":1,"elapsed_ms":310000}`,
  )
  grants.Site.replies = [web.reply(200, body)]
  expect fetch_plan(race, "ann") fails error.Error { .. }
}

fn plan_from_reply(body: Str) -> Plan {
  grants.Site.replies = [web.reply(200, body)]
  fetch_plan(flat_marathon, "ann")
}

test "a reply that has lost its splits gives the plan from before any split" {
  expect plan_from_reply(`{"splits": [{"km": 21, "elapsed_ms": 6300000}]}`).km_done == 21

  plan = plan_from_reply(each(`{"splits": []}`, `{"error": "timing feed down", "splits": []}`))
  expect plan.km_done == 0 and plan == rebalance(flat_marathon, [])
}

test "a reply with a next page is planned from its first" {
  body = `{"splits": [{"km": 1, "elapsed_ms": 300000}], "next": "/runs/ann/splits?page=2"}`
  expect plan_from_reply(body).km_done == 1
}

test "one row that isn't a whole split leaves no plan, and nor does a null list" {
  km_21 = `{"km": 21, "elapsed_ms": 6300000}`
  km_22 = `{"km": 22, "elapsed_ms": 6600000}`
  halfway = `{"km": 21.0975, "elapsed_ms": 6330000}`
  finish = `{"km": 42.195, "elapsed_ms": 12600000}`
  missed = `{"km": 20, "elapsed_ms": null}`
  rows = each("[{km_21}, {halfway}, {km_22}]", "[{km_21}, {finish}]", "[{missed}, {km_21}]", "null")

  expect plan_from_reply(`{"splits": ` + rows + `}`) fails error.Error { cause: :invalid, .. }
  expect plan_from_reply(`{"splits": ` + "[{km_21}, {km_22}]" + `}`).km_done == 22
}

test "splits that can't be planned from are refused" {
  grants.Site.replies = [
    web.reply(200, `{"splits":[{"km":3,"elapsed_ms":900000}]}`),
    web.reply(200, `{"splits":[{"km":1,"elapsed_ms":9223372036854775807}]}`),
  ]
  expect fetch_plan(race, "ann") fails rebalancer.SplitError.past_finish(_)
  expect fetch_plan(race, "ann") fails FinishTooLate {}
}

test "each fetch uses up one of a grant's calls" {
  service = web.Client { site: web.site("https://coach.example") }
  with Http = web.FakeHttp { replies: List.filled(3, web.reply(200, one_split)) } {
    with grants.Site = grants.allow(service, [grants.get("/runs/ann/splits").max_calls(2)]) {
      for _ in 0..2 { expect fetch_plan(race, "ann").times_ms == [290_000] }
      expect fetch_plan(race, "ann") fails error.Error { cause: :setting, .. }
    }
  }
}

test "a grant for one run doesn't reach another" {
  var http = web.FakeHttp { replies: [web.reply(200, one_split)] }
  service = web.Client { site: web.site("https://coach.example") }
  with Http = edit http {
    with grants.Site = grants.allow(service, [grants.get("/runs/ann/splits")]) {
      expect fetch_plan(race, "bo") fails error.Error { .. }
      expect fetch_plan(race, "ann").times_ms == [290_000]
    }
  }

  expect http.sent.size == 1
}
