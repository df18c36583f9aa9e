// These tests run the real server on a simulated network, disk and clock.
import json
import tasks
import server/access_test { Customer }
import server/request_search
import server/scenarios { Reply, TestClient, anonymous, as_user, day, kill, start, wait }
import ./listing { NewClaim }

pub fn with_server(scene: fn()) {
  scenarios.run(main, settings: ["SUPERVISOR_NAME=sue", "SUPERVISOR_PASSWORD=sue password"], scene)
}

fn log_in(name: Str) -> TestClient {
  as_user(name)
    .with_login(anonymous().post("/login", "name={name}&password={name}+password", :form))
}

// ## People

fn invite(supervisor: TestClient, name: Str) -> Reply {
  supervisor.post("/people", json.object().put("name", name).finish())
}

fn accept(invitation: Reply, name: Str) -> Reply {
  form = "invitation={invitation.text_at("invitation")}&password={name}+password"
  anonymous().post("/join", form, :form)
}

fn hire(supervisor: TestClient, name: Str) -> TestClient {
  expect accept(invite(supervisor, name), name).status() == 204
  log_in(name)
}

fn restart_with_supervisor(name: Str) {
  kill()
  start(["SUPERVISOR_NAME={name}", "SUPERVISOR_PASSWORD={name} password"])
}

// ## Plans

// Each band is its lowest payment and its sample size.
fn plan_json(bands: [(Int, Int)], target: Int = 0, typical_error: Int = 10_000) -> Text {
  items = bands.map(((from, sample)) => "\{\"from_cents\":{from},\"sample\":{sample}}").join(",")
  "\{\"period\":\"2026-Q4\",\"bands\":[{items}],\"target_margin_cents\":{target},"
    + "\"typical_error_cents\":{typical_error},\"seed\":\"demo\"}"
}

// ## Lists

fn decided(id: Str, decided_by: Str, paid_cents: Int) -> NewClaim {
  NewClaim { id, decided_by, paid_cents, facts: "The file of {id}" }
}

fn batch_json(claims: [NewClaim]) -> Text { json.object().put("claims", copy claims).finish() }

// Returns the new audit's path.
fn draft(supervisor: TestClient, plan: Str, claims: [NewClaim]) -> Text {
  audit = "/audits/{supervisor.post("/audits", plan).text_at("id")}"
  expect supervisor.post("{audit}/claims", batch_json(claims)).status() == 200
  audit
}

// ## The draw

fn freeze(supervisor: TestClient, audit: Str, claims: Int, reviewers: [Text]) -> Reply {
  body = json.object().put("claims", claims).put("reviewers", copy reviewers).finish()
  supervisor.post("{audit}/freeze", body)
}

// Returns one field of each item in a reply's list.
fn column(reply: Reply, list: Str, field: Str) -> List<Text> {
  List.filled_by(reply.int_at("{list}.size"), at => reply.text_at("{list}.{at}.{field}"))
}

// ## Reviews

fn review_path(audit: Str, claim_id: Str) -> Text {
  "{audit.replace("/audits/", "/reviews/")}/{claim_id}"
}

fn rework(reviewer: TestClient, audit: Str, claim_id: Str, cents: Int) -> Reply {
  reviewer.put(review_path(audit, claim_id), json.object().put("amount_cents", cents).finish())
}

fn give_up(reviewer: TestClient, audit: Str, claim_id: Str) -> Reply {
  reviewer.put(review_path(audit, claim_id), `{"missing_reason":"The file is lost"}`)
}

fn reassign(supervisor: TestClient, audit: Str, claim_id: Str, name: Str) -> Reply {
  supervisor.put("{audit}/cases/{claim_id}/reviewer", json.object().put("name", name).finish())
}

// ## Closing

fn closing_json(round: Int?, is_forced: Bool) -> Text {
  var body = json.object().put("count_pending_as_missing", is_forced)
  if round is some(number) { body = body.put("round", number) }
  body.finish()
}

fn close(supervisor: TestClient, audit: Str, round: Int = 1) -> Reply {
  supervisor.post("{audit}/close", closing_json(round, is_forced: true))
}

// ## Missing claims

// An audit in which Ann is the only reviewer.
data Trial { sue: TestClient, ann: TestClient, audit: Text, claims: List<NewClaim> }

fn Trial.open_cases(self) -> List<Text> {
  column(@ann.get("/reviews?limit=1000"), "reviews", "claim_id")
}

// Ann agrees with the payment of each open case whose file isn't lost.
fn Trial.review(self, lost: [Text] = []) {
  for claim_id in @open_cases() {
    listed = @claims.first_where(one => one.id == claim_id) else panic("it's on the list")
    reply = if lost.has(claim_id) {
      give_up(@ann, @audit, claim_id)
    } else {
      rework(@ann, @audit, claim_id, listed.paid_cents)
    }

    expect reply.status() == 200
  }
}

fn Trial.finish_round(self, lost: [Text] = []) -> Reply {
  @review(lost)
  @sue.post("{@audit}/close", `{}`)
}

// Returns one figure of the overpaid total, and the same of the underpaid one.
fn totals(report: Reply, field: Str) -> (Int, Int) {
  (report.int_at("overpaid.{field}"), report.int_at("underpaid.{field}"))
}

// ## Rechecks

fn recheck(supervisor: TestClient, audit: Str, reviewers: [Text]) -> Reply {
  supervisor.post("{audit}/recheck", json.object().put("reviewers", copy reviewers).finish())
}

fn Trial.cases(self, field: Str) -> List<Text> {
  column(@sue.get("{@audit}/cases"), "cases", field)
}

// ## How reviewers are getting on

// A name, and then pending, completed, missing, overpaid, underpaid and overruled.
type ReviewerRow = (Str, Int, Int, Int, Int, Int, Int)

fn reviewers_json(rows: [ReviewerRow], unassigned: Int = 0) -> Text {
  items = rows.map(((name, pending, completed, missing, overpaid, underpaid, overruled)) => {
    json.object()
      .put("name", name)
      .put("pending", pending)
      .put("completed", completed)
      .put("missing", missing)
      .put("overpaid_cents", overpaid)
      .put("underpaid_cents", underpaid)
      .put("overruled", overruled)
      .finish()
  })

  "\{\"reviewers\":[{items.join(",")}],\"unassigned\":{unassigned}}"
}

// ## Payments that are too large for their band

// These are named from 0, as in C0, and Bo decided them all.
fn from_zero(prefix: Str, amounts: [Int]) -> List<NewClaim> {
  List.filled_by(amounts.size, i => decided("{prefix}{i}", "bo", amounts[i]))
}

// ## Upgrading

// The last release that had a default typical error saved these files. They hold one audit, which
// was planned without one, and with a target of 0. It has C-1 to C-5, each paid 30,000. In round 1,
// C-2 was right and C-5 went missing. That release asked for the other three, which are pending.
const old_files = embed "../test/previous_release/"

test "an older audit keeps its typical error, follows today's rules, and can be finished"
    with scenarios {
  settings = ["SUPERVISOR_NAME=sam", "SUPERVISOR_PASSWORD=sam password"]
  scenarios.run(main, settings: settings, files: old_files, () => {
    sam = log_in("sam")
    audit = "/audits/{sam.get("/audits").text_at("audits.0.id")}"
    expect sam.get(audit).int_at("plan.typical_error_cents") == 10_000
    first = sam.get("{audit}/report")
    expect totals(first, "unverified_cents") == (75_000, 25_000)
    expect first.text_at("verdict") == "inconclusive"

    cy = hire(sam, "cy")
    for claim_id in ["C-1", "C-3", "C-4"] {
      expect reassign(sam, audit, claim_id, "cy").status() == 200
      expect rework(cy, audit, claim_id, 30_000).status() == 200
    }

    last = sam.post("{audit}/close", `{}`)
    expect last.int_at("round") == 2 and totals(last, "unverified_cents") == (30_000, 10_000)
  })
}

test "an older audit can be rechecked, and keeps its figures" with scenarios {
  settings = ["SUPERVISOR_NAME=sam", "SUPERVISOR_PASSWORD=sam password"]
  scenarios.run(main, settings: settings, files: old_files, () => {
    sam = log_in("sam")
    audit = "/audits/{sam.get("/audits").text_at("audits.0.id")}"
    saved: List<Reply> = [sam.get("{audit}/report"), close(sam, audit, round: 2)]
    expect saved.map(report => report.int_at("unsettled")) == [1, 4]

    cy = hire(sam, "cy")
    expect recheck(sam, audit, ["cy"]).status() == 200
    expect cases_of(cy, audit) == ["C-1", "C-3", "C-4", "C-5"]
    for claim_id in cases_of(cy, audit) {
      expect rework(cy, audit, claim_id, 30_000).status() == 200
    }

    last = sam.post("{audit}/close", `{}`)
    expect last.text_at("verdict") == "sufficient" and last.int_at("unsettled") == 0
    expect column(last, "cases", "round") == ["2", "1", "2", "2", "1"]

    restart_with_supervisor("sam")
    for at, report in saved + [last] {
      expect sam.get("{audit}/report?round={at + 1}").body == report.body
    }
  })
}

test "an older audit lists its reviewers" with scenarios {
  settings = ["SUPERVISOR_NAME=sam", "SUPERVISOR_PASSWORD=sam password"]
  scenarios.run(main, settings: settings, files: old_files, () => {
    sam = log_in("sam")
    audit = "/audits/{sam.get("/audits").text_at("audits.0.id")}"
    expect sam.get("{audit}/reviewers").body == reviewers_json([("ann", 3, 1, 1, 0, 0, 0)])
  })
}

// The last release that took any payment and any typical error saved these files. They hold three
// audits, newest first:
// - a draft with a typical error of 30,000, whose band from 1 has payments of 1,000,000 and 30,000
// - an open one with a typical error of 1 and a target of 0, whose band from 20,000 has one payment
//   of 1,000,000 and four of 30,000
// - a closed one that it called sufficient, in which Ann gave 300,000 for one of five payments of
//   30,000
const files_before_refusals = embed "../test/before_refusals/"

fn with_unchecked_audit(at: Int, scene: fn(TestClient, Str)) {
  settings = ["SUPERVISOR_NAME=sam", "SUPERVISOR_PASSWORD=sam password"]
  scenarios.run(main, settings: settings, files: files_before_refusals, () => {
    sam = log_in("sam")
    scene(sam, "/audits/{sam.get("/audits").text_at("audits.{at}.id")}")
  })
}

test "an older draft keeps a payment that's too large, but takes no other" with scenarios {
  with_unchecked_audit(0, (sam, audit) => {
    another = batch_json([decided("C2", "bo", 1_000_000)])
    expect sam.post("{audit}/claims", another).text_at("error") == "too_large_for_band"
    expect freeze(sam, audit, 2, ["ann"]).status() == 200
    expect column(close(sam, audit), "cases", "paid_cents") == ["1000000", "30000"]
  })
}

test "an older audit can be finished though its list and its typical error would be refused"
    with scenarios {
  with_unchecked_audit(1, (sam, audit) => {
    claims = from_zero("C", [1_000_000, 30_000, 30_000, 30_000, 30_000])
    trial = Trial { sue: sam, ann: hire(sam, "cy"), audit, claims }
    for claim_id in trial.cases("claim_id") {
      expect reassign(sam, audit, claim_id, "cy").status() == 200
    }

    expect trial.finish_round().text_at("verdict") == "extend"
    expect sam.post("{audit}/extend", `{"reviewers":["cy"]}`).int_at("sampled") == 5
    expect trial.finish_round().text_at("verdict") == "sufficient"
  })
}

test "an older report that called a slip sufficient now says recheck" with scenarios {
  with_unchecked_audit(2, (sam, audit) => {
    report = sam.get("{audit}/report")
    expect report.text_at("verdict") == "recheck"
    expect totals(report, "estimate_cents") == (0, 270_000)
    expect totals(report, "margin_cents") == (0, 0) and totals(report, "unverified_cents") == (0, 0)
  })
}

// ## Every route

// Returns the ids of the reviewer's open cases in this audit.
fn cases_of(reviewer: TestClient, audit: Str) -> List<Text> {
  listed = reviewer.get("/reviews")
  (audit_ids, claim_ids) =
    (column(listed, "reviews", "audit_id"), column(listed, "reviews", "claim_id"))
  var found = List<Text>()
  for at, id in audit_ids {
    if audit == "/audits/{id}" { found.push(claim_ids[at]) }
  }

  found
}

// The "customers" that are kept apart are reviewers. This takes one of their audits through every
// stage, and leaves a case open.
fn set_up_reviewer(name: Str) -> Customer {
  sue = log_in("sue")
  _ = hire(sue, name)
    .post("/password", "password={name}+password&new_password={name}+password", :form)
  (reviewer, spare) = (log_in(name), hire(sue, "{name}-spare"))

  // Two cases go missing, and it takes the other three claims to meet this target.
  plan = plan_json([(0, 2), (1, 2)], target: 5_000, typical_error: 500)
  audit = draft(sue, plan, List.filled_by(5, i => decided("{name}-{i}", "sue", 500)))
  expect freeze(sue, audit, 5, [name]).status() == 200
  for claim_id in column(reviewer.get("/reviews"), "reviews", "claim_id") {
    expect give_up(reviewer, audit, claim_id).status() == 200
  }

  expect sue.post("{audit}/close", closing_json(1, is_forced: false)).status() == 200
  extending = json.object().put("reviewers", ["{name}-spare"]).finish()
  expect sue.post("{audit}/extend", extending).status() == 200
  claim_ids = column(spare.get("/reviews"), "reviews", "claim_id")
  for claim_id in claim_ids[..2] { expect reassign(sue, audit, claim_id, name).status() == 200 }
  expect rework(reviewer, audit, claim_ids[0], 400).status() == 200
  expect rework(spare, audit, claim_ids[2], 400).status() == 200

  // A second audit is left in a recheck.
  disputed = draft(sue, plan, [decided("{name}-disputed", "sue", 500)])
  expect freeze(sue, disputed, 1, ["{name}-spare"]).status() == 200
  expect rework(spare, disputed, "{name}-disputed", 400).status() == 200
  expect close(sue, disputed).status() == 200 and recheck(sue, disputed, [name]).status() == 200
  Customer {
    people: [reviewer],
    staff: [sue],
    staff_only: ["/audits/*", "/people/*"],
    leavers: [(spare, sue.new_request("DELETE", "/people/{name}-spare", ""))],
  }
}

test "each route keeps reviewers apart, and out of the supervisors' work" with scenarios {
  set_time_limit(5m)

  // An invitation is meant to work for whoever holds it.
  access_test.run(with_server, set_up_reviewer, [:shared_input("POST /join", "invitation")])
}

// This sends thousands of generated requests, and fails if one breaks a rule in state.stet, causes
// a panic or gets a 500.
test "no sequence of requests breaks a rule" (seed: request_search.Seed) with scenarios {
  set_time_limit(2m)
  request_search.run(with_server, seed, set_up_reviewer)
}
