// Starting the real server on a simulated network, disk and clock, and the tests that call every
// route, which find a new one by themselves. The tests of each rule are in scenes/.
import server/access_test { Customer }
import server/request_search
import server/scenarios
import ./scenes/steps { decided, frozen, hire, log_in, numbered, plan_json }

with scenarios

pub fn with_server(scene: fn()) { with_server_on([], "sue", scene) }

// Starts the server on a disk that has these files, with this supervisor in its settings.
pub fn with_server_on(files: [(Str, [u8])], supervisor: Str, scene: fn()) {
  (name, password) = ("SUPERVISOR_NAME={supervisor}", "SUPERVISOR_PASSWORD={supervisor} password")
  scenarios.run(main, settings: [name, password], files: files, scene)
}

// The "customers" that are kept apart are reviewers. This takes one of their audits through every
// stage, and leaves a case open.
fn set_up_reviewer(name: Str) -> Customer {
  sue = log_in("sue")
  _ = hire(sue, name)
    .post("/password", "password={name}+password&new_password={name}+password", :form)
  (reviewer, spare) = (log_in(name), hire(sue, "{name}-spare"))

  // Two cases go missing, and it takes the other three claims to meet this target.
  plan = plan_json([(0, 2), (1, 2)], target: 5_000, typical_error: 500)
  audit = frozen(sue, plan, numbered("{name}-0", [500; 5], "sue"), [name])
  audit.review_all(reviewer, lost: audit.open_cases(reviewer))
  expect audit.close(round: 1, is_forced: false).status() == 200
  expect audit.extend(["{name}-spare"]).status() == 200
  claim_ids = audit.open_cases(spare)
  for claim_id in claim_ids[..2] { expect audit.reassign(claim_id, name).status() == 200 }
  expect audit.rework(reviewer, claim_ids[0], 400).status() == 200
  expect audit.rework(spare, claim_ids[2], 400).status() == 200

  // A second audit is left in a recheck.
  disputed = frozen(sue, plan, [decided("{name}-disputed", "sue", 500)], ["{name}-spare"])
  expect disputed.rework(spare, "{name}-disputed", 400).status() == 200
  expect disputed.close(round: 1, is_forced: true).status() == 200
  expect disputed.recheck([name]).status() == 200
  Customer {
    people: [reviewer],
    staff: [sue],
    staff_only: ["/audits/*", "/people/*"],
    leavers: [(spare, sue.new_request("DELETE", "/people/{name}-spare", ""))],
  }
}

test "each route keeps reviewers apart, and out of the supervisors' work" {
  set_time_limit(5m)

  // An invitation is meant to work for whoever holds it.
  access_test.run(with_server, set_up_reviewer, [:shared_input("POST /join", "invitation")])
}

// This sends thousands of generated requests, and fails if one breaks a rule in state.stet, causes
// a panic or gets a 500.
test "no sequence of requests breaks a rule" (seed: request_search.Seed) {
  set_time_limit(2m)
  request_search.run(with_server, seed, set_up_reviewer)
}
