// The tests in this folder run the real server on a simulated network, disk and clock. Each file
// has one subject's rules, and this one has the steps that they share.
//
// A step that returns its Reply leaves the caller to judge it. The others expect to succeed.
import json { Json }
import server/scenarios { Reply, TestClient, anonymous, as_user, kill, start }
import ../listing { NewClaim }
import ../main { with_server }

// ## People

pub fn try_log_in(name: Str, password: Str) -> Reply {
  anonymous().post("/login", "name={name}&password={password.replace(" ", "+")}", :form)
}

pub fn log_in(name: Str) -> TestClient {
  as_user(name).with_login(try_log_in(name, "{name} password"))
}

pub fn invite(supervisor: TestClient, name: Str) -> Reply {
  supervisor.post("/people", json.object().put("name", name).finish())
}

pub fn accept(invitation: Reply, name: Str) -> Reply {
  form = "invitation={invitation.text_at("invitation")}&password={name}+password"
  anonymous().post("/join", form, :form)
}

pub fn hire(supervisor: TestClient, name: Str) -> TestClient {
  expect accept(invite(supervisor, name), name).status() == 204
  log_in(name)
}

// Gives the scene Sue, who is the supervisor, and then Ann and Bo, who are reviewers.
pub fn with_staff(scene: fn(TestClient, TestClient, TestClient)) {
  with_server(() => {
    sue = log_in("sue")
    scene(sue, hire(sue, "ann"), hire(sue, "bo"))
  })
}

// Kills the server, and starts it with this supervisor in its settings.
pub fn restart(supervisor: Str = "sue") {
  kill()
  start(["SUPERVISOR_NAME={supervisor}", "SUPERVISOR_PASSWORD={supervisor} password"])
}

// ## Plans and lists

// Each band is its lowest payment and its sample size.
pub fn plan_json(
  bands: [(Int, Int)],
  target: Int = 0,
  typical_error: Int = 10_000,
  seed: Str? = "demo",
) -> Text {
  var plan = json.object()
    .put("period", "2026-Q4")
    .put("bands", bands.map(((from_cents, sample)) => AnyBand { from_cents, sample }))
    .put("target_margin_cents", target)
    .put("typical_error_cents", typical_error)
  if seed is some(text) { plan = plan.put("seed", text) }
  plan.finish()
}

// Unlike a plan's Band, this can hold numbers that have to be refused.
data AnyBand is Json { from_cents: Int, sample: Int }

pub fn decided(id: Str, decided_by: Str, paid_cents: Int) -> NewClaim {
  NewClaim { id, decided_by, paid_cents, facts: "The file of {id}" }
}

// One claim for each amount. Their ids count up from `first_id`, which ends in one digit.
pub fn numbered(first_id: Str, amounts: [Int], decided_by: Str = "bo") -> List<NewClaim> {
  prefix = first_id[..first_id.size - 1]
  first = first_id.last_bytes(1).to_int() else panic("the first id ends in a digit")
  List.filled_by(amounts.size, i => decided("{prefix}{first + i}", decided_by, amounts[i]))
}

// An audit on the server, and the client who takes each step in it. That's the supervisor who
// started it, unless `by` says otherwise. `claims` are those that it was started with.
pub data TestAudit { id: Text, caller: TestClient, claims: List<NewClaim> = [] }

pub fn TestAudit.by(self, caller: TestClient) -> TestAudit { TestAudit { ..self, caller } }

pub fn draft(supervisor: TestClient, plan: Str, take claims: List<NewClaim> = []) -> TestAudit {
  id = supervisor.post("/audits", plan).text_at("id")
  audit = TestAudit { id, caller: supervisor, claims }
  expect audit.add_claims(audit.claims).status() == 200
  audit
}

pub fn TestAudit.add_claims(self, claims: [NewClaim]) -> Reply {
  @post("/claims", batch_json(claims))
}

pub fn batch_json(claims: [NewClaim]) -> Text { json.object().put("claims", copy claims).finish() }

pub fn TestAudit.get(self, route: Str = "") -> Reply { @caller.get("/audits/{@id}{route}") }

// A test only needs this for a body that no step can send.
pub fn TestAudit.post(self, route: Str, body: Str) -> Reply {
  @caller.post("/audits/{@id}{route}", body)
}

// ## Opening and closing rounds

// Returns an audit whose first round is open.
pub fn frozen(
  supervisor: TestClient,
  plan: Str,
  take claims: List<NewClaim>,
  reviewers: [Text] = ["ann"],
) -> TestAudit {
  audit = draft(supervisor, plan, claims)
  expect audit.freeze(audit.claims.size, reviewers).status() == 200
  audit
}

pub fn TestAudit.freeze(self, claims: Int, reviewers: [Text]) -> Reply {
  @post("/freeze", json.object().put("claims", claims).put("reviewers", copy reviewers).finish())
}

pub fn TestAudit.extend(self, reviewers: [Text]) -> Reply {
  @post("/extend", json.object().put("reviewers", copy reviewers).finish())
}

pub fn TestAudit.recheck(self, reviewers: [Text]) -> Reply {
  @post("/recheck", json.object().put("reviewers", copy reviewers).finish())
}

// Sends just the fields that it's given. `is_forced` is the body's `count_pending_as_missing`.
pub fn TestAudit.close(self, round: Int? = none, is_forced: Bool? = none) -> Reply {
  var body = json.object()
  if round is some(number) { body = body.put("round", number) }
  if is_forced is some(choice) { body = body.put("count_pending_as_missing", choice) }
  @post("/close", body.finish())
}

// ## Working on cases

pub fn TestAudit.reassign(self, claim_id: Str, name: Str) -> Reply {
  @caller.put("/audits/{@id}/cases/{claim_id}/reviewer", json.object().put("name", name).finish())
}

pub fn TestAudit.answer(self, reviewer: TestClient, claim_id: Str, body: Str) -> Reply {
  reviewer.put("/reviews/{@id}/{claim_id}", body)
}

pub fn TestAudit.rework(self, reviewer: TestClient, claim_id: Str, cents: Int) -> Reply {
  @answer(reviewer, claim_id, json.object().put("amount_cents", cents).finish())
}

pub fn TestAudit.give_up(self, reviewer: TestClient, claim_id: Str) -> Reply {
  @answer(reviewer, claim_id, `{"missing_reason":"The file is lost"}`)
}

pub fn TestAudit.rework_each(self, reviewer: TestClient, amounts: [(Str, Int)]) {
  for (claim_id, cents) in amounts { expect @rework(reviewer, claim_id, cents).status() == 200 }
}

// The reviewer agrees with the payment of each of their open cases whose file isn't lost.
pub fn TestAudit.review_all(self, reviewer: TestClient, lost: [Text] = []) {
  for claim_id in @open_cases(reviewer) {
    reply = if lost.has(claim_id) {
      @give_up(reviewer, claim_id)
    } else {
      listed = @claims.first_where(one => one.id == claim_id) else panic("it's on the list")
      @rework(reviewer, claim_id, listed.paid_cents)
    }

    expect reply.status() == 200
  }
}

pub fn TestAudit.finish_round(self, reviewer: TestClient, lost: [Text] = []) -> Reply {
  @review_all(reviewer, lost)
  @close()
}

// ## Reading

// Returns the ids of the reviewer's open cases in this audit.
pub fn TestAudit.open_cases(self, reviewer: TestClient) -> List<Text> {
  listed = reviewer.get("/reviews?limit=1000")
  claim_ids = column(listed, "reviews", "claim_id")
  var found = List<Text>()
  for at, audit_id in column(listed, "reviews", "audit_id") {
    if audit_id == @id { found.push(claim_ids[at]) }
  }

  found
}

// Returns one field of each case in the supervisor's list.
pub fn TestAudit.cases(self, field: Str) -> List<Text> { column(@get("/cases"), "cases", field) }

pub fn TestAudit.pending(self) -> Int { @cases("status").count(status => status == "pending") }

pub fn TestAudit.report(self, round: Int? = none) -> Reply {
  if round is some(number) { @get("/report?round={number}") } else { @get("/report") }
}

pub fn TestAudit.reviewers(self) -> Reply { @get("/reviewers") }

// Returns one field of each item in a reply's list.
pub fn column(reply: Reply, list: Str, field: Str) -> List<Text> {
  List.filled_by(reply.int_at("{list}.size"), at => reply.text_at("{list}.{at}.{field}"))
}

// Returns one figure of the overpaid total, and the same of the underpaid one.
pub fn totals(report: Reply, field: Str) -> (Int, Int) {
  (report.int_at("overpaid.{field}"), report.int_at("underpaid.{field}"))
}
