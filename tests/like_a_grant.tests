// An importer's tests are only worth something if the fake answers as a real grant would.

import error
import grants
import rebalancer { fetch_splits, service_name }
import web

with rebalancer

// What has a meaning in an address, and a little that hasn't.
table Piece | text: Str {
  letter    | "a"
  accent    | "é"
  dot       | "."
  two_dots  | ".."
  slash     | "/"
  backslash | "\\"
  percent   | "%"
  hex_dot   | "%2e"
  semicolon | ";"
  query     | "?"
  fragment  | "#"
  space     | " "
  tilde     | "~"
  tab       | "\t"
  nul       | "\u{0}"
}

// Nearly every longer id would have some piece that can't be sent, which would hide the others.
type Pieces = List<Piece> where it.size <= 5

type Outcome = fetched | missing | failed(Int)

fn outcome_of(run_id: Str, client: grants.SiteClient) -> Outcome {
  _ = fetch_splits(run_id, client) catch e {
    return if e.cause is :missing { :missing } else { :failed(e.status) }
  }

  :fetched
}

fn expect_like_a_grant(run_id: Str, has_run: Bool, client: grants.SiteClient) {
  if has_run { grants.Site.start(run_id) }
  faked = outcome_of(run_id, client)

  reply = if has_run { web.reply(200, `{"splits":[]}`) } else { web.reply(404) }
  service = web.Client { site: web.site("https://coach.example") }
  with Http = web.FakeHttp { replies: [reply] } {
    with grants.Site = grants.allow(service, [grants.get("/runs/{run_id}/splits")]) {
      expect faked == outcome_of(run_id, client)
    }
  }
}

test "the fake treats any run's id as a real grant does" (pieces: Pieces, has_run: Bool) {
  run_id = pieces.map(piece => piece.text).join("")
  expect_like_a_grant(run_id, has_run, grants.site(service_name))
}

test "the fake refuses a credential from the caller's client, as a real grant does" {
  name = each("authorization", "Authorization", "cookie", "proxy-authorization")
  client = grants.SiteClient { service: service_name, headers: [(name, "secret")] }
  expect_like_a_grant("ann", has_run: true, client)
}
