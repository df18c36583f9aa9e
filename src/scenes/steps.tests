// The tests in this folder run the real server on a simulated network, disk and clock. Each file
// has one subject's rules, and this one has the steps that they share.
//
// A step that returns its Reply leaves the caller to judge it. The others expect to succeed.
import json { Json }
import server/scenarios { Reply, TestClient, anonymous, as_user, kill, start }
import ../listing { NewClaim }
import ../main { with_server }

// ## People

pub fn try_log_in(name: Str, password: Str) -> Reply {
  anonymous().post("/login", "name={name}&password={password.replace(" ", "+")}", :form)
}

pub fn log_in(name: Str) -> TestClient {
  as_user(name).with_login(try_log_in(name, "{name} password"))
}

pub fn invite(supervisor: TestClient, name: Str) -> Reply {
  supervisor.post("/people", json.object().put("name", name).finish())
}

pub fn accept(invitation: Reply, name: Str) -> Reply {
  form = "invitation={invitation.text_at("invitation")}&password={name}+password"
  anonymous().post("/join", form, :form)
}

pub fn hire(supervisor: TestClient, name: Str) -> TestClient {
  expect accept(invite(supervisor, name), name).status() == 204
  log_in(name)
}

// Kills the server, and starts it with this supervisor in its settings.
pub fn restart(supervisor: Str = "sue") {
  kill()
  start(["SUPERVISOR_NAME={supervisor}", "SUPERVISOR_PASSWORD={supervisor} password"])
}

// ## Plans and lists

// Each band is its lowest payment and its sample size.
pub fn plan_json(
  bands: [(Int, Int)],
  target: Int = 0,
  typical_error: Int = 10_000,
  seed: Str? = "demo",
) -> Text {
  var plan = json.object()
    .put("period", "2026-Q4")
    .put("bands", bands.map(((from_cents, sample)) => AnyBand { from_cents, sample }))
    .put("target_margin_cents", target)
    .put("typical_error_cents", typical_error)
  if seed is some(text) { plan = plan.put("seed", text) }
  plan.finish()
}

// Unlike a plan's Band, this can hold numbers that have to be refused.
data AnyBand is Json { from_cents: Int, sample: Int }

// An audit on the server, and the client who takes each step in it. That's the supervisor who
// started it, unless `by` says otherwise. `claims` are those that it was started with.
pub data TestAudit { id: Text, caller: TestClient, claims: List<NewClaim> = [] }

pub fn draft(supervisor: TestClient, plan: Str, take claims: List<NewClaim> = []) -> TestAudit {
  id = supervisor.post("/audits", plan).text_at("id")
  audit = TestAudit { id, caller: supervisor, claims }
  expect audit.add_claims(audit.claims).status() == 200
  audit
}

pub fn TestAudit.add_claims(self, claims: [NewClaim]) -> Reply {
  @post("/claims", batch_json(claims))
}

pub fn batch_json(claims: [NewClaim]) -> Text { json.object().put("claims", copy claims).finish() }

pub fn TestAudit.get(self, route: Str = "") -> Reply { @caller.get("/audits/{@id}{route}") }

// A test only needs this for a body that no step can send.
pub fn TestAudit.post(self, route: Str, body: Str) -> Reply {
  @caller.post("/audits/{@id}{route}", body)
}
