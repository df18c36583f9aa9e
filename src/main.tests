// These tests run the real server on a simulated network, disk and clock.
import json
import tasks
import server/access_test { Customer }
import server/request_search
import server/scenarios { Reply, TestClient, anonymous, as_user, day, kill, start, wait }
import ./listing { NewClaim }

pub fn with_server(scene: fn()) { with_server_on([], "sue", scene) }

// Starts the server on a disk that has these files, with this supervisor in its settings.
pub fn with_server_on(files: [(Str, [u8])], supervisor: Str, scene: fn()) {
  (name, password) = ("SUPERVISOR_NAME={supervisor}", "SUPERVISOR_PASSWORD={supervisor} password")
  scenarios.run(main, settings: [name, password], files: files, scene)
}

fn log_in(name: Str) -> TestClient {
  as_user(name)
    .with_login(anonymous().post("/login", "name={name}&password={name}+password", :form))
}

// ## People

fn invite(supervisor: TestClient, name: Str) -> Reply {
  supervisor.post("/people", json.object().put("name", name).finish())
}

fn accept(invitation: Reply, name: Str) -> Reply {
  form = "invitation={invitation.text_at("invitation")}&password={name}+password"
  anonymous().post("/join", form, :form)
}

fn hire(supervisor: TestClient, name: Str) -> TestClient {
  expect accept(invite(supervisor, name), name).status() == 204
  log_in(name)
}

// ## Plans

// Each band is its lowest payment and its sample size.
fn plan_json(bands: [(Int, Int)], target: Int = 0, typical_error: Int = 10_000) -> Text {
  items = bands.map(((from, sample)) => "\{\"from_cents\":{from},\"sample\":{sample}}").join(",")
  "\{\"period\":\"2026-Q4\",\"bands\":[{items}],\"target_margin_cents\":{target},"
    + "\"typical_error_cents\":{typical_error},\"seed\":\"demo\"}"
}

// ## Lists

fn decided(id: Str, decided_by: Str, paid_cents: Int) -> NewClaim {
  NewClaim { id, decided_by, paid_cents, facts: "The file of {id}" }
}

fn batch_json(claims: [NewClaim]) -> Text { json.object().put("claims", copy claims).finish() }

// Returns the new audit's path.
fn draft(supervisor: TestClient, plan: Str, claims: [NewClaim]) -> Text {
  audit = "/audits/{supervisor.post("/audits", plan).text_at("id")}"
  expect supervisor.post("{audit}/claims", batch_json(claims)).status() == 200
  audit
}

// ## The draw

fn freeze(supervisor: TestClient, audit: Str, claims: Int, reviewers: [Text]) -> Reply {
  body = json.object().put("claims", claims).put("reviewers", copy reviewers).finish()
  supervisor.post("{audit}/freeze", body)
}

// Returns one field of each item in a reply's list.
fn column(reply: Reply, list: Str, field: Str) -> List<Text> {
  List.filled_by(reply.int_at("{list}.size"), at => reply.text_at("{list}.{at}.{field}"))
}

// ## Reviews

fn review_path(audit: Str, claim_id: Str) -> Text {
  "{audit.replace("/audits/", "/reviews/")}/{claim_id}"
}

fn rework(reviewer: TestClient, audit: Str, claim_id: Str, cents: Int) -> Reply {
  reviewer.put(review_path(audit, claim_id), json.object().put("amount_cents", cents).finish())
}

fn give_up(reviewer: TestClient, audit: Str, claim_id: Str) -> Reply {
  reviewer.put(review_path(audit, claim_id), `{"missing_reason":"The file is lost"}`)
}

fn reassign(supervisor: TestClient, audit: Str, claim_id: Str, name: Str) -> Reply {
  supervisor.put("{audit}/cases/{claim_id}/reviewer", json.object().put("name", name).finish())
}

// ## Closing

fn closing_json(round: Int?, is_forced: Bool) -> Text {
  var body = json.object().put("count_pending_as_missing", is_forced)
  if round is some(number) { body = body.put("round", number) }
  body.finish()
}

fn close(supervisor: TestClient, audit: Str, round: Int = 1) -> Reply {
  supervisor.post("{audit}/close", closing_json(round, is_forced: true))
}

// ## Rechecks

fn recheck(supervisor: TestClient, audit: Str, reviewers: [Text]) -> Reply {
  supervisor.post("{audit}/recheck", json.object().put("reviewers", copy reviewers).finish())
}

// ## Every route

// The "customers" that are kept apart are reviewers. This takes one of their audits through every
// stage, and leaves a case open.
fn set_up_reviewer(name: Str) -> Customer {
  sue = log_in("sue")
  _ = hire(sue, name)
    .post("/password", "password={name}+password&new_password={name}+password", :form)
  (reviewer, spare) = (log_in(name), hire(sue, "{name}-spare"))

  // Two cases go missing, and it takes the other three claims to meet this target.
  plan = plan_json([(0, 2), (1, 2)], target: 5_000, typical_error: 500)
  audit = draft(sue, plan, List.filled_by(5, i => decided("{name}-{i}", "sue", 500)))
  expect freeze(sue, audit, 5, [name]).status() == 200
  for claim_id in column(reviewer.get("/reviews"), "reviews", "claim_id") {
    expect give_up(reviewer, audit, claim_id).status() == 200
  }

  expect sue.post("{audit}/close", closing_json(1, is_forced: false)).status() == 200
  extending = json.object().put("reviewers", ["{name}-spare"]).finish()
  expect sue.post("{audit}/extend", extending).status() == 200
  claim_ids = column(spare.get("/reviews"), "reviews", "claim_id")
  for claim_id in claim_ids[..2] { expect reassign(sue, audit, claim_id, name).status() == 200 }
  expect rework(reviewer, audit, claim_ids[0], 400).status() == 200
  expect rework(spare, audit, claim_ids[2], 400).status() == 200

  // A second audit is left in a recheck.
  disputed = draft(sue, plan, [decided("{name}-disputed", "sue", 500)])
  expect freeze(sue, disputed, 1, ["{name}-spare"]).status() == 200
  expect rework(spare, disputed, "{name}-disputed", 400).status() == 200
  expect close(sue, disputed).status() == 200 and recheck(sue, disputed, [name]).status() == 200
  Customer {
    people: [reviewer],
    staff: [sue],
    staff_only: ["/audits/*", "/people/*"],
    leavers: [(spare, sue.new_request("DELETE", "/people/{name}-spare", ""))],
  }
}

test "each route keeps reviewers apart, and out of the supervisors' work" with scenarios {
  set_time_limit(5m)

  // An invitation is meant to work for whoever holds it.
  access_test.run(with_server, set_up_reviewer, [:shared_input("POST /join", "invitation")])
}

// This sends thousands of generated requests, and fails if one breaks a rule in state.stet, causes
// a panic or gets a 500.
test "no sequence of requests breaks a rule" (seed: request_search.Seed) with scenarios {
  set_time_limit(2m)
  request_search.run(with_server, seed, set_up_reviewer)
}
