// A coaching service for the tests of programs that import this package.
//
//     test "a slow first kilometre is made up" with rebalancer {
//       grants.Site.record("ann", km: 1, elapsed_ms: 330_000)
//       expect rebalancer.fetch_plan(race, "ann").lost_ms == 30_000
//     }

import web

with grants.Site = replaceable(FakeCoaching {})

// It responds with 503 while `is_down` is set, and with 404 for a run that it doesn't have.
pub shared data FakeCoaching { runs: Map<Text, List<Split>> = Map(), is_down: Bool = false }

// Adds a run that has no splits yet.
pub fn FakeCoaching.start(edit self, run_id: Str) { _ = @runs.get_or_insert(run_id, []) }

// Adds a split, and its run if that's new. Nothing is checked, so a test can record a bad one.
pub fn FakeCoaching.record(edit self, run_id: Str, km: Size, elapsed_ms: Millis) {
  @runs.get_or_insert(run_id, []).push(Split { km, elapsed_ms })
}

pub FakeCoaching is grants.Site {
  fn send(self, service: Str, path: Str, request: web.Request) -> grants.Site.send {
    if service != service_name or request.method != "GET" { return :ok(:not_sent(:not_granted)) }
    if not path.starts_with("/") { return :ok(:invalid("its path has to start with a slash")) }
    if not can_be_granted(path, request) { return :ok(:not_sent(:not_granted)) }
    :ok(@reply_to(path))
  }
}

const credential_headers: List<Text> = ["authorization", "cookie", "proxy-authorization"]

// Whatever its rules, a real grant refuses a package's own credential, and a path that a server
// could take for another, such as one with `%2e%2e` in it. `web.Request.check` and
// `web.object_path` aren't used, since importers would have to grant more for them.
fn can_be_granted(path: Str, request: web.Request) -> Bool {
  // `path_safe` would also change a name that starts with `~~`, which a grant does send.
  escaped = path.replace("~", "%7E")
  escaped.split('/').all(name => name.is_empty() or web.path_safe(name) == name)
    and not credential_headers.any(name => request.has_header(name))
}

fn FakeCoaching.reply_to(self, path: Str) -> web.SendResult {
  if @is_down { return web.reply(503) }

  run_id = run_id_in(path) else return web.reply(404)
  recorded = @runs.get(run_id) else return web.reply(404)
  web.reply(200, json.encode(SplitsReply { splits: recorded }))
}

fn run_id_in(path: Str) -> Text? {
  ["", "runs", run_id, "splits"] = path.split('/').list() else return none
  run_id.percent_decode()
}
