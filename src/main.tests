// These tests run the real server on a simulated network, disk and clock.
import json
import tasks
import server/access_test { Customer }
import server/request_search
import server/scenarios { Reply, TestClient, anonymous, as_user, day, kill, start, wait }
import server/two_worlds
import ./listing { NewClaim }

pub fn with_server(scene: fn()) {
  scenarios.run(main, settings: ["SUPERVISOR_NAME=sue", "SUPERVISOR_PASSWORD=sue password"], scene)
}

fn log_in(name: Str) -> TestClient {
  as_user(name)
    .with_login(anonymous().post("/login", "name={name}&password={name}+password", :form))
}

// ## People

fn invite(supervisor: TestClient, name: Str) -> Reply {
  supervisor.post("/people", json.object().put("name", name).finish())
}

fn accept(invitation: Reply, name: Str) -> Reply {
  form = "invitation={invitation.text_at("invitation")}&password={name}+password"
  anonymous().post("/join", form, :form)
}

fn hire(supervisor: TestClient, name: Str) -> TestClient {
  expect accept(invite(supervisor, name), name).status() == 204
  log_in(name)
}

fn restart_with_supervisor(name: Str) {
  kill()
  start(["SUPERVISOR_NAME={name}", "SUPERVISOR_PASSWORD={name} password"])
}

// ## Plans

// Each band is its lowest payment and its sample size.
fn plan_json(bands: [(Int, Int)], target: Int = 0, typical_error: Int = 10_000) -> Text {
  items = bands.map(((from, sample)) => "\{\"from_cents\":{from},\"sample\":{sample}}").join(",")
  "\{\"period\":\"2026-Q4\",\"bands\":[{items}],\"target_margin_cents\":{target},"
    + "\"typical_error_cents\":{typical_error},\"seed\":\"demo\"}"
}

// ## Lists

fn decided(id: Str, decided_by: Str, paid_cents: Int) -> NewClaim {
  NewClaim { id, decided_by, paid_cents, facts: "The file of {id}" }
}

fn batch_json(claims: [NewClaim]) -> Text { json.object().put("claims", copy claims).finish() }

// Returns the new audit's path.
fn draft(supervisor: TestClient, plan: Str, claims: [NewClaim]) -> Text {
  audit = "/audits/{supervisor.post("/audits", plan).text_at("id")}"
  expect supervisor.post("{audit}/claims", batch_json(claims)).status() == 200
  audit
}

// ## The draw

fn freeze(supervisor: TestClient, audit: Str, claims: Int, reviewers: [Text]) -> Reply {
  body = json.object().put("claims", claims).put("reviewers", copy reviewers).finish()
  supervisor.post("{audit}/freeze", body)
}

// Returns one field of each item in a reply's list.
fn column(reply: Reply, list: Str, field: Str) -> List<Text> {
  List.filled_by(reply.int_at("{list}.size"), at => reply.text_at("{list}.{at}.{field}"))
}

// ## Reviews

fn review_path(audit: Str, claim_id: Str) -> Text {
  "{audit.replace("/audits/", "/reviews/")}/{claim_id}"
}

fn rework(reviewer: TestClient, audit: Str, claim_id: Str, cents: Int) -> Reply {
  reviewer.put(review_path(audit, claim_id), json.object().put("amount_cents", cents).finish())
}

fn give_up(reviewer: TestClient, audit: Str, claim_id: Str) -> Reply {
  reviewer.put(review_path(audit, claim_id), `{"missing_reason":"The file is lost"}`)
}

fn reassign(supervisor: TestClient, audit: Str, claim_id: Str, name: Str) -> Reply {
  supervisor.put("{audit}/cases/{claim_id}/reviewer", json.object().put("name", name).finish())
}

// ## Closing

fn closing_json(round: Int?, is_forced: Bool) -> Text {
  var body = json.object().put("count_pending_as_missing", is_forced)
  if round is some(number) { body = body.put("round", number) }
  body.finish()
}

fn close(supervisor: TestClient, audit: Str, round: Int = 1) -> Reply {
  supervisor.post("{audit}/close", closing_json(round, is_forced: true))
}

// ## Extending

fn extend(supervisor: TestClient, audit: Str) -> Reply {
  supervisor.post("{audit}/extend", `{"reviewers":["ann","bo"]}`)
}

// ## Missing claims

// An audit in which Ann is the only reviewer.
data Trial { sue: TestClient, ann: TestClient, audit: Text, claims: List<NewClaim> }

fn Trial.open_cases(self) -> List<Text> {
  column(@ann.get("/reviews?limit=1000"), "reviews", "claim_id")
}

// Ann agrees with the payment of each open case whose file isn't lost.
fn Trial.review(self, lost: [Text] = []) {
  for claim_id in @open_cases() {
    listed = @claims.first_where(one => one.id == claim_id) else panic("it's on the list")
    reply = if lost.has(claim_id) {
      give_up(@ann, @audit, claim_id)
    } else {
      rework(@ann, @audit, claim_id, listed.paid_cents)
    }

    expect reply.status() == 200
  }
}

fn Trial.finish_round(self, lost: [Text] = []) -> Reply {
  @review(lost)
  @sue.post("{@audit}/close", `{}`)
}

// Returns one figure of the overpaid total, and the same of the underpaid one.
fn totals(report: Reply, field: Str) -> (Int, Int) {
  (report.int_at("overpaid.{field}"), report.int_at("underpaid.{field}"))
}

// ## Rechecks

fn recheck(supervisor: TestClient, audit: Str, reviewers: [Text]) -> Reply {
  supervisor.post("{audit}/recheck", json.object().put("reviewers", copy reviewers).finish())
}

fn Trial.cases(self, field: Str) -> List<Text> {
  column(@sue.get("{@audit}/cases"), "cases", field)
}

// ## How reviewers are getting on

// A name, and then pending, completed, missing, overpaid, underpaid and overruled.
type ReviewerRow = (Str, Int, Int, Int, Int, Int, Int)

fn reviewers_json(rows: [ReviewerRow], unassigned: Int = 0) -> Text {
  items = rows.map(((name, pending, completed, missing, overpaid, underpaid, overruled)) => {
    json.object()
      .put("name", name)
      .put("pending", pending)
      .put("completed", completed)
      .put("missing", missing)
      .put("overpaid_cents", overpaid)
      .put("underpaid_cents", underpaid)
      .put("overruled", overruled)
      .finish()
  })

  "\{\"reviewers\":[{items.join(",")}],\"unassigned\":{unassigned}}"
}

// ## Payments that are too large for their band

// These are named from 0, as in C0, and Bo decided them all.
fn from_zero(prefix: Str, amounts: [Int]) -> List<NewClaim> {
  List.filled_by(amounts.size, i => decided("{prefix}{i}", "bo", amounts[i]))
}

// ## Upgrading

// The last release that had a default typical error saved these files. They hold one audit, which
// was planned without one, and with a target of 0. It has C-1 to C-5, each paid 30,000. In round 1,
// C-2 was right and C-5 went missing. That release asked for the other three, which are pending.
const old_files = embed "../test/previous_release/"

test "an older audit keeps its typical error, follows today's rules, and can be finished"
    with scenarios {
  settings = ["SUPERVISOR_NAME=sam", "SUPERVISOR_PASSWORD=sam password"]
  scenarios.run(main, settings: settings, files: old_files, () => {
    sam = log_in("sam")
    audit = "/audits/{sam.get("/audits").text_at("audits.0.id")}"
    expect sam.get(audit).int_at("plan.typical_error_cents") == 10_000
    first = sam.get("{audit}/report")
    expect totals(first, "unverified_cents") == (75_000, 25_000)
    expect first.text_at("verdict") == "inconclusive"

    cy = hire(sam, "cy")
    for claim_id in ["C-1", "C-3", "C-4"] {
      expect reassign(sam, audit, claim_id, "cy").status() == 200
      expect rework(cy, audit, claim_id, 30_000).status() == 200
    }

    last = sam.post("{audit}/close", `{}`)
    expect last.int_at("round") == 2 and totals(last, "unverified_cents") == (30_000, 10_000)
  })
}

test "an older audit can be rechecked, and keeps its figures" with scenarios {
  settings = ["SUPERVISOR_NAME=sam", "SUPERVISOR_PASSWORD=sam password"]
  scenarios.run(main, settings: settings, files: old_files, () => {
    sam = log_in("sam")
    audit = "/audits/{sam.get("/audits").text_at("audits.0.id")}"
    saved: List<Reply> = [sam.get("{audit}/report"), close(sam, audit, round: 2)]
    expect saved.map(report => report.int_at("unsettled")) == [1, 4]

    cy = hire(sam, "cy")
    expect recheck(sam, audit, ["cy"]).status() == 200
    expect cases_of(cy, audit) == ["C-1", "C-3", "C-4", "C-5"]
    for claim_id in cases_of(cy, audit) {
      expect rework(cy, audit, claim_id, 30_000).status() == 200
    }

    last = sam.post("{audit}/close", `{}`)
    expect last.text_at("verdict") == "sufficient" and last.int_at("unsettled") == 0
    expect column(last, "cases", "round") == ["2", "1", "2", "2", "1"]

    restart_with_supervisor("sam")
    for at, report in saved + [last] {
      expect sam.get("{audit}/report?round={at + 1}").body == report.body
    }
  })
}

test "an older audit lists its reviewers" with scenarios {
  settings = ["SUPERVISOR_NAME=sam", "SUPERVISOR_PASSWORD=sam password"]
  scenarios.run(main, settings: settings, files: old_files, () => {
    sam = log_in("sam")
    audit = "/audits/{sam.get("/audits").text_at("audits.0.id")}"
    expect sam.get("{audit}/reviewers").body == reviewers_json([("ann", 3, 1, 1, 0, 0, 0)])
  })
}

// The last release that took any payment and any typical error saved these files. They hold three
// audits, newest first:
// - a draft with a typical error of 30,000, whose band from 1 has payments of 1,000,000 and 30,000
// - an open one with a typical error of 1 and a target of 0, whose band from 20,000 has one payment
//   of 1,000,000 and four of 30,000
// - a closed one that it called sufficient, in which Ann gave 300,000 for one of five payments of
//   30,000
const files_before_refusals = embed "../test/before_refusals/"

fn with_unchecked_audit(at: Int, scene: fn(TestClient, Str)) {
  settings = ["SUPERVISOR_NAME=sam", "SUPERVISOR_PASSWORD=sam password"]
  scenarios.run(main, settings: settings, files: files_before_refusals, () => {
    sam = log_in("sam")
    scene(sam, "/audits/{sam.get("/audits").text_at("audits.{at}.id")}")
  })
}

test "an older draft keeps a payment that's too large, but takes no other" with scenarios {
  with_unchecked_audit(0, (sam, audit) => {
    another = batch_json([decided("C2", "bo", 1_000_000)])
    expect sam.post("{audit}/claims", another).text_at("error") == "too_large_for_band"
    expect freeze(sam, audit, 2, ["ann"]).status() == 200
    expect column(close(sam, audit), "cases", "paid_cents") == ["1000000", "30000"]
  })
}

test "an older audit can be finished though its list and its typical error would be refused"
    with scenarios {
  with_unchecked_audit(1, (sam, audit) => {
    claims = from_zero("C", [1_000_000, 30_000, 30_000, 30_000, 30_000])
    trial = Trial { sue: sam, ann: hire(sam, "cy"), audit, claims }
    for claim_id in trial.cases("claim_id") {
      expect reassign(sam, audit, claim_id, "cy").status() == 200
    }

    expect trial.finish_round().text_at("verdict") == "extend"
    expect sam.post("{audit}/extend", `{"reviewers":["cy"]}`).int_at("sampled") == 5
    expect trial.finish_round().text_at("verdict") == "sufficient"
  })
}

test "an older report that called a slip sufficient now says recheck" with scenarios {
  with_unchecked_audit(2, (sam, audit) => {
    report = sam.get("{audit}/report")
    expect report.text_at("verdict") == "recheck"
    expect totals(report, "estimate_cents") == (0, 270_000)
    expect totals(report, "margin_cents") == (0, 0) and totals(report, "unverified_cents") == (0, 0)
  })
}

// ## Every route

// Its typical error lets a list be frozen whichever bands its payments are in.
fn plan_for_any_amounts() -> Text {
  plan_json([(0, 2), (1, 3), (50_000, 5)], typical_error: 50_000)
}

// Sends the same claims to each audit, and returns the last reply.
fn send_amounts(supervisor: TestClient, audits: [Text], amounts: [Int]) -> Reply {
  claims = List.filled_by(amounts.size, i => decided("c{i}", "sue", amounts[i]))
  audits.map(audit => supervisor.post("{audit}/claims", batch_json(claims)))[audits.size - 1]
}

// two_worlds can't make up a body for these routes by itself.
fn try_refused_writes(outsiders: [TestClient], audit: Str) {
  for outsider in outsiders {
    guess =
      outsider.post("/password", `{"password":"a wrong guess","new_password":"something new"}`)
    expect guess.status() is 401 | 403
    expect extend(outsider, audit).status() is 401 | 403 | 409
    expect recheck(outsider, audit, ["ann", "bo"]).status() is 401 | 403 | 409
  }
}

// This runs in two worlds, where the same claims were paid different amounts, in different bands.
// The reviewers then try every route, and the test fails if they're sent anything different.
test "reviewers can't tell what a claim was paid, before closing or after" with scenarios {
  set_time_limit(2m)
  two_worlds.run(with_server, worlds => {
    sue = log_in("sue")
    (ann, bo) = (hire(sue, "ann"), hire(sue, "bo"))
    (earlier, later) =
      (draft(sue, plan_for_any_amounts(), []), draft(sue, plan_for_any_amounts(), []))
    _ = worlds.secretly_either(
      owner: sue,
      outsiders: [ann, bo, anonymous()],
      () => send_amounts(sue, [earlier, later], [0, 12_345, 67_890]),
      () => send_amounts(sue, [earlier, later], [54_321, 0, 500]),
    )

    for audit in [earlier, later] {
      expect freeze(sue, audit, 3, ["ann", "bo"]).status() == 200
      expect rework(ann, audit, "c0", 0).status() == 200
    }

    expect close(sue, earlier).status() == 200
    expect extend(ann, earlier).status() == 403
    try_refused_writes([ann, bo, anonymous()], earlier)
  })
}

// Three groups of six claims, one for each band. Each `turn` moves every group to the next band.
// The same claims are still drawn, since the plan treats the bands alike.
fn groups(turn: Int) -> List<NewClaim> {
  List.filled_by(18, i => {
    paid = [0, 12_345 + i, 67_890 - i][(i / 6 + turn) % 3]
    decided("{["p", "q", "r"][i / 6]}{i % 6}", "sue", paid)
  })
}

// Any margin will do, so an extension is only asked for to make up for missing claims.
fn groups_plan() -> Text {
  plan_json([(0, 2), (1, 2), (50_000, 2)], target: 1_000_000_000_000, typical_error: 50_000)
}

// Returns the ids of the reviewer's open cases in this audit.
fn cases_of(reviewer: TestClient, audit: Str) -> List<Text> {
  listed = reviewer.get("/reviews")
  (audit_ids, claim_ids) =
    (column(listed, "reviews", "audit_id"), column(listed, "reviews", "claim_id"))
  var found = List<Text>()
  for at, id in audit_ids {
    if audit == "/audits/{id}" { found.push(claim_ids[at]) }
  }

  found
}

test "reviewers can't tell what a claim was paid in any round of a sample" with scenarios {
  set_time_limit(3m)
  two_worlds.run(with_server, worlds => {
    sue = log_in("sue")
    (ann, bo) = (hire(sue, "ann"), hire(sue, "bo"))
    audit = draft(sue, groups_plan(), [])
    _ = worlds.secretly_either(
      owner: sue,
      outsiders: [ann, bo],
      () => sue.post("{audit}/claims", batch_json(groups(turn: 0))),
      () => sue.post("{audit}/claims", batch_json(groups(turn: 1).reversed())),
    )

    // Ann's answers are right for some claims in one world, and for others in the other. Bo's
    // cases go missing, so each band is extended by one.
    expect freeze(sue, audit, 18, ["ann", "bo"]).int_at("sampled") == 6
    for claim_id in cases_of(ann, audit) { expect rework(ann, audit, claim_id, 0).status() == 200 }
    for claim_id in cases_of(bo, audit) { expect give_up(bo, audit, claim_id).status() == 200 }
    expect close(sue, audit).status() == 200
    expect extend(sue, audit).int_at("sampled") == 9

    // The extension is left open, with a case in each state.
    (anns, bos) = (cases_of(ann, audit), cases_of(bo, audit))
    expect rework(ann, audit, anns[0], 0).status() == 200
    expect give_up(bo, audit, bos[0]).status() == 200
    for reviewer in [ann, bo] { expect extend(reviewer, audit).status() == 403 }
    try_refused_writes([ann, bo], audit)

    worlds.also_get(["/reviews?limit=1"])
  })
}

test "a supervisor can't tell what a claim was paid before closing" with scenarios {
  with_server(() => {
    sue = log_in("sue")
    _ = invite(sue, "ann")
    shown = [[0, 12_345, 67_890], [54_321, 0, 500]].map(amounts => {
      audit = draft(sue, plan_for_any_amounts(), [])
      _ = send_amounts(sue, [audit], amounts)
      _ = freeze(sue, audit, 3, ["ann"])
      created_at = sue.get(audit).text_at("created_at")
      bodies = ["", "/cases", "/report"].map(path => sue.get("{audit}{path}").body).join(" ")
      bodies.replace(audit.trim_prefix("/audits/"), "").replace(created_at, "")
    })

    expect shown[0] == shown[1]
  })
}

// Leaves the first of Ann's cases completed, the second missing and the rest pending.
fn start_work(ann: TestClient, audit: Str, cents: Int) -> Reply {
  claim_ids = cases_of(ann, audit)
  expect give_up(ann, audit, claim_ids[1]).status() == 200
  rework(ann, audit, claim_ids[0], cents)
}

// These are the supervisor's writes that reply about a case, or that are refused because of one.
fn try_to_steer(sue: TestClient, audit: Str) {
  expect sue.post("{audit}/close", `{}`).text_at("error") == "cases_pending"
  expect extend(sue, audit).text_at("error") == "not_closed"
  for claim_id in column(sue.get("{audit}/cases"), "cases", "claim_id") {
    for name in ["ann", "bo"] {
      expect reassign(sue, audit, claim_id, name).status() is 200 | 409
    }
  }
}

// Ann is the secret's owner here, since she sees her own answer. It's a right denial in one world,
// and an overpayment in the other. Closing is the one route that's meant to tell.
test "a supervisor can't tell what was paid or answered while the first round is open"
    with scenarios {
  set_time_limit(3m)
  two_worlds.run(
    with_server,
    worlds => {
      sue = log_in("sue")
      (ann, bo) = (hire(sue, "ann"), hire(sue, "bo"))
      audit = draft(sue, groups_plan(), [])
      _ = worlds.secretly_either(
        owner: ann,
        outsiders: [sue, bo],
        () => open_first_round(sue, ann, audit, groups(turn: 0), answer: 0),
        () => open_first_round(sue, ann, audit, groups(turn: 1), answer: 500),
      )

      try_to_steer(sue, audit)
      try_refused_writes([sue, bo], audit)
    },
    except: ["POST /audits/:id/close"],
  )
}

fn open_first_round(
  sue: TestClient,
  ann: TestClient,
  audit: Str,
  claims: [NewClaim],
  answer: Int,
) -> Reply {
  expect sue.post("{audit}/claims", batch_json(claims)).status() == 200
  expect freeze(sue, audit, 18, ["ann"]).int_at("sampled") == 6
  start_work(ann, audit, answer)
}

// The first round is the same in both worlds, and its report can be read. The claims that it
// didn't draw keep their bands, whose sizes that report shows, but were paid other amounts. Ann's
// new answer finds an error in just one world.
test "a supervisor can't tell what was paid or answered while an extension is open" with scenarios {
  set_time_limit(3m)
  two_worlds.run(
    with_server,
    worlds => {
      sue = log_in("sue")
      (ann, bo) = (hire(sue, "ann"), hire(sue, "bo"))
      audit = draft(sue, groups_plan(), [])
      _ = worlds.secretly_either(
        owner: ann,
        outsiders: [sue, bo],
        () => open_extension(sue, ann, audit, raise: 0, overpaid: 0),
        () => open_extension(sue, ann, audit, raise: 1_000, overpaid: 500),
      )

      try_to_steer(sue, audit)
      try_refused_writes([sue, bo], audit)
      worlds.also_get(["{audit}/report?round=1", "{audit}/report?round=2"])
    },
    except: ["POST /audits/:id/close"],
  )
}

// By sha256sum, these have the lowest tickets of their groups.
const first_of_groups: List<Text> = ["p4", "p5", "q0", "q1", "r4", "r5"]

fn open_extension(
  sue: TestClient,
  ann: TestClient,
  audit: Str,
  raise: Int,
  overpaid: Int,
) -> Reply {
  claims = groups(turn: 1).map(listed => {
    is_raised = listed.paid_cents > 0 and not first_of_groups.has(listed.id)
    NewClaim { ..listed, paid_cents: listed.paid_cents + if is_raised { raise } else { 0 } }
  })

  _ = open_first_round(sue, ann, audit, claims, answer: 100)
  expect column(close(sue, audit), "cases", "claim_id") == first_of_groups
  expect extend(sue, audit).int_at("sampled") == 11
  first_id = cases_of(ann, audit)[0]
  first = claims.first_where(listed => listed.id == first_id) else panic("it's on the list")
  start_work(ann, audit, first.paid_cents - overpaid)
}

// Sue decided c0 to c2. Ann gives the first two this amount and doesn't get to the third, and her
// round is closed.
fn close_first_round(
  sue: TestClient,
  ann: TestClient,
  audit: Str,
  paid: [Int],
  answer: Int,
) -> Reply {
  _ = send_amounts(sue, [audit], paid)
  expect freeze(sue, audit, 3, ["ann"]).status() == 200
  for claim_id in ["c0", "c1"] { expect rework(ann, audit, claim_id, answer).status() == 200 }
  close(sue, audit)
}

// Bo's cases are a recheck in one world, and a first round with other payments in the other.
test "a reviewer can't tell a recheck from a first review" with scenarios {
  set_time_limit(3m)
  two_worlds.run(with_server, worlds => {
    sue = log_in("sue")
    (ann, bo) = (hire(sue, "ann"), hire(sue, "bo"))
    audit = draft(sue, plan_for_any_amounts(), [])
    _ = worlds.secretly_either(
      owner: sue,
      outsiders: [bo],
      () => {
        _ = close_first_round(sue, ann, audit, paid: [0, 12_345, 67_890], answer: 100)
        recheck(sue, audit, ["bo"])
      },
      () => {
        _ = send_amounts(sue, [audit], [54_321, 0, 500])
        freeze(sue, audit, 3, ["bo"])
      },
    )

    expect start_work(bo, audit, 100).status() == 200
    try_refused_writes([bo], audit)
    worlds.also_get(["/reviews?limit=1"])
  })
}

// Ann has open cases in the audits on each side, so that her list has pages.
test "a reviewer can't tell that someone else is rechecking their cases" with scenarios {
  set_time_limit(3m)
  two_worlds.run(with_server, worlds => {
    sue = log_in("sue")
    (ann, bo) = (hire(sue, "ann"), hire(sue, "bo"))
    audits = List.filled_by(3, _ => draft(sue, plan_for_any_amounts(), []))
    for other in [audits[0], audits[2]] {
      _ = send_amounts(sue, [other], [0])
      expect freeze(sue, other, 1, ["ann"]).status() == 200
    }

    audit = audits[1]
    _ = close_first_round(sue, ann, audit, paid: [100, 12_345, 67_890], answer: 100)
    _ = worlds.secretly(owner: sue, outsiders: [ann], () => {
      opened = recheck(sue, audit, ["bo"])
      expect start_work(bo, audit, 0).status() == 200
      opened
    })

    for claim_id in ["c0", "c1", "c2"] { expect rework(ann, audit, claim_id, 1).status() == 409 }
    try_refused_writes([ann], audit)
    worlds.also_get(["/reviews?limit=1"])
  })
}

// Bo's answer settles its case in just one world.
test "a supervisor can't tell what was answered while a recheck is open" with scenarios {
  set_time_limit(3m)
  two_worlds.run(
    with_server,
    worlds => {
      sue = log_in("sue")
      (ann, bo) = (hire(sue, "ann"), hire(sue, "bo"))
      audit = draft(sue, plan_for_any_amounts(), [])
      _ = close_first_round(sue, ann, audit, paid: [0, 12_345, 67_890], answer: 100)
      expect recheck(sue, audit, ["bo"]).status() == 200
      _ = worlds.secretly_either(
        owner: bo,
        outsiders: [sue, ann],
        () => start_work(bo, audit, 100),
        () => start_work(bo, audit, 200),
      )

      try_to_steer(sue, audit)
      try_refused_writes([sue, ann], audit)
      worlds.also_get(["{audit}/report?round=1", "{audit}/report?round=2"])
    },
    except: ["POST /audits/:id/close"],
  )
}

// The "customers" that are kept apart are reviewers. This takes one of their audits through every
// stage, and leaves a case open.
fn set_up_reviewer(name: Str) -> Customer {
  sue = log_in("sue")
  _ = hire(sue, name)
    .post("/password", "password={name}+password&new_password={name}+password", :form)
  (reviewer, spare) = (log_in(name), hire(sue, "{name}-spare"))

  // Two cases go missing, and it takes the other three claims to meet this target.
  plan = plan_json([(0, 2), (1, 2)], target: 5_000, typical_error: 500)
  audit = draft(sue, plan, List.filled_by(5, i => decided("{name}-{i}", "sue", 500)))
  expect freeze(sue, audit, 5, [name]).status() == 200
  for claim_id in column(reviewer.get("/reviews"), "reviews", "claim_id") {
    expect give_up(reviewer, audit, claim_id).status() == 200
  }

  expect sue.post("{audit}/close", closing_json(1, is_forced: false)).status() == 200
  extending = json.object().put("reviewers", ["{name}-spare"]).finish()
  expect sue.post("{audit}/extend", extending).status() == 200
  claim_ids = column(spare.get("/reviews"), "reviews", "claim_id")
  for claim_id in claim_ids[..2] { expect reassign(sue, audit, claim_id, name).status() == 200 }
  expect rework(reviewer, audit, claim_ids[0], 400).status() == 200
  expect rework(spare, audit, claim_ids[2], 400).status() == 200

  // A second audit is left in a recheck.
  disputed = draft(sue, plan, [decided("{name}-disputed", "sue", 500)])
  expect freeze(sue, disputed, 1, ["{name}-spare"]).status() == 200
  expect rework(spare, disputed, "{name}-disputed", 400).status() == 200
  expect close(sue, disputed).status() == 200 and recheck(sue, disputed, [name]).status() == 200
  Customer {
    people: [reviewer],
    staff: [sue],
    staff_only: ["/audits/*", "/people/*"],
    leavers: [(spare, sue.new_request("DELETE", "/people/{name}-spare", ""))],
  }
}

test "each route keeps reviewers apart, and out of the supervisors' work" with scenarios {
  set_time_limit(5m)

  // An invitation is meant to work for whoever holds it.
  access_test.run(with_server, set_up_reviewer, [:shared_input("POST /join", "invitation")])
}

// This sends thousands of generated requests, and fails if one breaks a rule in state.stet, causes
// a panic or gets a 500.
test "no sequence of requests breaks a rule" (seed: request_search.Seed) with scenarios {
  set_time_limit(2m)
  request_search.run(with_server, seed, set_up_reviewer)
}
