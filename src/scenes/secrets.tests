// What no reply may give away. Most of these run the server in two worlds that differ by a secret,
// and compare what every route says to those who mustn't know it, so they find a new route by
// themselves.
import server/scenarios { Reply, TestClient, anonymous }
import server/two_worlds
import ../listing { NewClaim }
import ../main { with_server }
import ./steps { TestAudit, column, decided, draft, hire, log_in, numbered, plan_json, with_staff }

with scenarios

// Its typical error lets a list be frozen whichever bands its payments are in.
fn plan_for_any_amounts() -> Text {
  plan_json([(0, 2), (1, 3), (50_000, 5)], typical_error: 50_000)
}

// Sends the same claims to each audit, and returns the last reply.
fn add_payments(audits: [TestAudit], amounts: [Int]) -> Reply {
  audits.map(audit => audit.add_claims(numbered("c0", amounts, "sue")))[audits.size - 1]
}

// two_worlds can't make up a body for these routes by itself.
fn try_refused_writes(outsiders: [TestClient], audit: TestAudit) {
  for outsider in outsiders {
    guess =
      outsider.post("/password", `{"password":"a wrong guess","new_password":"something new"}`)
    expect guess.status() is 401 | 403
    expect audit.by(outsider).extend(["ann", "bo"]).status() is 401 | 403 | 409
    expect audit.by(outsider).recheck(["ann", "bo"]).status() is 401 | 403 | 409
  }
}

// Three groups of six claims, one for each band. Each `turn` moves every group to the next band.
// The same claims are still drawn, since the plan treats the bands alike.
fn groups(turn: Int) -> List<NewClaim> {
  List.filled_by(18, i => {
    paid = [0, 12_345 + i, 67_890 - i][(i / 6 + turn) % 3]
    decided("{["p", "q", "r"][i / 6]}{i % 6}", "sue", paid)
  })
}

// Any margin will do, so an extension is only asked for to make up for missing claims.
fn groups_plan() -> Text {
  plan_json([(0, 2), (1, 2), (50_000, 2)], target: 1_000_000_000_000, typical_error: 50_000)
}

// Leaves the first of Ann's cases completed, the second missing and the rest pending.
fn start_work(ann: TestClient, audit: TestAudit, cents: Int) -> Reply {
  claim_ids = audit.open_cases(ann)
  expect audit.give_up(ann, claim_ids[1]).status() == 200
  audit.rework(ann, claim_ids[0], cents)
}

// These are the supervisor's writes that reply about a case, or that are refused because of one.
fn try_to_steer(audit: TestAudit) {
  expect audit.close().text_at("error") == "cases_pending"
  expect audit.extend(["ann", "bo"]).text_at("error") == "not_closed"
  for claim_id in audit.cases("claim_id") {
    for name in ["ann", "bo"] { expect audit.reassign(claim_id, name).status() is 200 | 409 }
  }
}

fn open_first_round(ann: TestClient, audit: TestAudit, claims: [NewClaim], answer: Int) -> Reply {
  expect audit.add_claims(claims).status() == 200
  expect audit.freeze(18, ["ann"]).int_at("sampled") == 6
  start_work(ann, audit, answer)
}

// By sha256sum, these have the lowest tickets of their groups.
const first_of_groups: List<Text> = ["p4", "p5", "q0", "q1", "r4", "r5"]

fn open_extension(ann: TestClient, audit: TestAudit, raise: Int, overpaid: Int) -> Reply {
  claims = groups(turn: 1).map(listed => {
    is_raised = listed.paid_cents > 0 and not first_of_groups.has(listed.id)
    NewClaim { ..listed, paid_cents: listed.paid_cents + if is_raised { raise } else { 0 } }
  })

  _ = open_first_round(ann, audit, claims, answer: 100)
  expect column(audit.close(round: 1, is_forced: true), "cases", "claim_id") == first_of_groups
  expect audit.extend(["ann", "bo"]).int_at("sampled") == 11
  first_id = audit.open_cases(ann)[0]
  first = claims.first_where(listed => listed.id == first_id) else panic("it's on the list")
  start_work(ann, audit, first.paid_cents - overpaid)
}

// Sue decided c0 to c2. Ann gives the first two this amount and doesn't get to the third, and her
// round is closed.
fn close_first_round(ann: TestClient, audit: TestAudit, paid: [Int], answer: Int) -> Reply {
  _ = add_payments([audit], paid)
  expect audit.freeze(3, ["ann"]).status() == 200
  for claim_id in ["c0", "c1"] { expect audit.rework(ann, claim_id, answer).status() == 200 }
  audit.close(round: 1, is_forced: true)
}

// ## What reviewers are told

// This runs in two worlds, where the same claims were paid different amounts, in different bands.
// The reviewers then try every route, and the test fails if they're sent anything different.
test "reviewers can't tell what a claim was paid, before closing or after" {
  set_time_limit(2m)
  two_worlds.run(with_server, worlds => {
    sue = log_in("sue")
    (ann, bo) = (hire(sue, "ann"), hire(sue, "bo"))
    (earlier, later) = (draft(sue, plan_for_any_amounts()), draft(sue, plan_for_any_amounts()))
    _ = worlds.secretly_either(
      owner: sue,
      outsiders: [ann, bo, anonymous()],
      () => add_payments([earlier, later], [0, 12_345, 67_890]),
      () => add_payments([earlier, later], [54_321, 0, 500]),
    )

    for audit in [earlier, later] {
      expect audit.freeze(3, ["ann", "bo"]).status() == 200
      expect audit.rework(ann, "c0", 0).status() == 200
    }

    expect earlier.close(round: 1, is_forced: true).status() == 200
    expect earlier.by(ann).extend(["ann", "bo"]).status() == 403
    try_refused_writes([ann, bo, anonymous()], earlier)
  })
}

test "reviewers can't tell what a claim was paid in any round of a sample" {
  set_time_limit(3m)
  two_worlds.run(with_server, worlds => {
    sue = log_in("sue")
    (ann, bo) = (hire(sue, "ann"), hire(sue, "bo"))
    audit = draft(sue, groups_plan())
    _ = worlds.secretly_either(
      owner: sue,
      outsiders: [ann, bo],
      () => audit.add_claims(groups(turn: 0)),
      () => audit.add_claims(groups(turn: 1).reversed()),
    )

    // Ann's answers are right for some claims in one world, and for others in the other. Bo's
    // cases go missing, so each band is extended by one.
    expect audit.freeze(18, ["ann", "bo"]).int_at("sampled") == 6
    for claim_id in audit.open_cases(ann) { expect audit.rework(ann, claim_id, 0).status() == 200 }
    for claim_id in audit.open_cases(bo) { expect audit.give_up(bo, claim_id).status() == 200 }
    expect audit.close(round: 1, is_forced: true).status() == 200
    expect audit.extend(["ann", "bo"]).int_at("sampled") == 9

    // The extension is left open, with a case in each state.
    (anns, bos) = (audit.open_cases(ann), audit.open_cases(bo))
    expect audit.rework(ann, anns[0], 0).status() == 200
    expect audit.give_up(bo, bos[0]).status() == 200
    for reviewer in [ann, bo] {
      expect audit.by(reviewer).extend(["ann", "bo"]).status() == 403
    }

    try_refused_writes([ann, bo], audit)

    worlds.also_get(["/reviews?limit=1"])
  })
}

// Bo's cases are a recheck in one world, and a first round with other payments in the other.
test "a reviewer can't tell a recheck from a first review" {
  set_time_limit(3m)
  two_worlds.run(with_server, worlds => {
    sue = log_in("sue")
    (ann, bo) = (hire(sue, "ann"), hire(sue, "bo"))
    audit = draft(sue, plan_for_any_amounts())
    _ = worlds.secretly_either(
      owner: sue,
      outsiders: [bo],
      () => {
        _ = close_first_round(ann, audit, paid: [0, 12_345, 67_890], answer: 100)
        audit.recheck(["bo"])
      },
      () => {
        _ = add_payments([audit], [54_321, 0, 500])
        audit.freeze(3, ["bo"])
      },
    )

    expect start_work(bo, audit, 100).status() == 200
    try_refused_writes([bo], audit)
    worlds.also_get(["/reviews?limit=1"])
  })
}

// Ann has open cases in the audits on each side, so that her list has pages.
test "a reviewer can't tell that someone else is rechecking their cases" {
  set_time_limit(3m)
  two_worlds.run(with_server, worlds => {
    sue = log_in("sue")
    (ann, bo) = (hire(sue, "ann"), hire(sue, "bo"))
    audits = List.filled_by(3, _ => draft(sue, plan_for_any_amounts()))
    for other in [audits[0], audits[2]] {
      _ = add_payments([other], [0])
      expect other.freeze(1, ["ann"]).status() == 200
    }

    audit = audits[1]
    _ = close_first_round(ann, audit, paid: [100, 12_345, 67_890], answer: 100)
    _ = worlds.secretly(owner: sue, outsiders: [ann], () => {
      opened = audit.recheck(["bo"])
      expect start_work(bo, audit, 0).status() == 200
      opened
    })

    for claim_id in ["c0", "c1", "c2"] { expect audit.rework(ann, claim_id, 1).status() == 409 }
    try_refused_writes([ann], audit)
    worlds.also_get(["/reviews?limit=1"])
  })
}

// ## What supervisors are told

test "a supervisor can't tell what a claim was paid before closing" {
  with_staff((sue, _, _) => {
    shown = [[0, 12_345, 67_890], [54_321, 0, 500]].map(amounts => {
      audit = draft(sue, plan_for_any_amounts())
      _ = add_payments([audit], amounts)
      _ = audit.freeze(3, ["ann"])
      created_at = audit.get().text_at("created_at")
      bodies = ["", "/cases", "/report"].map(route => audit.get(route).body).join(" ")
      bodies.replace(audit.id, "").replace(created_at, "")
    })

    expect shown[0] == shown[1]
  })
}

// Ann is the secret's owner here, since she sees her own answer. It's a right denial in one world,
// and an overpayment in the other. Closing is the one route that's meant to tell.
test "a supervisor can't tell what was paid or answered while the first round is open" {
  set_time_limit(3m)
  two_worlds.run(
    with_server,
    worlds => {
      sue = log_in("sue")
      (ann, bo) = (hire(sue, "ann"), hire(sue, "bo"))
      audit = draft(sue, groups_plan())
      _ = worlds.secretly_either(
        owner: ann,
        outsiders: [sue, bo],
        () => open_first_round(ann, audit, groups(turn: 0), answer: 0),
        () => open_first_round(ann, audit, groups(turn: 1), answer: 500),
      )

      try_to_steer(audit)
      try_refused_writes([sue, bo], audit)
    },
    except: ["POST /audits/:id/close"],
  )
}

// The first round is the same in both worlds, and its report can be read. The claims that it
// didn't draw keep their bands, whose sizes that report shows, but were paid other amounts. Ann's
// new answer finds an error in just one world.
test "a supervisor can't tell what was paid or answered while an extension is open" {
  set_time_limit(3m)
  two_worlds.run(
    with_server,
    worlds => {
      sue = log_in("sue")
      (ann, bo) = (hire(sue, "ann"), hire(sue, "bo"))
      audit = draft(sue, groups_plan())
      _ = worlds.secretly_either(
        owner: ann,
        outsiders: [sue, bo],
        () => open_extension(ann, audit, raise: 0, overpaid: 0),
        () => open_extension(ann, audit, raise: 1_000, overpaid: 500),
      )

      try_to_steer(audit)
      try_refused_writes([sue, bo], audit)
      worlds.also_get(["/audits/{audit.id}/report?round=1", "/audits/{audit.id}/report?round=2"])
    },
    except: ["POST /audits/:id/close"],
  )
}

// Bo's answer settles its case in just one world.
test "a supervisor can't tell what was answered while a recheck is open" {
  set_time_limit(3m)
  two_worlds.run(
    with_server,
    worlds => {
      sue = log_in("sue")
      (ann, bo) = (hire(sue, "ann"), hire(sue, "bo"))
      audit = draft(sue, plan_for_any_amounts())
      _ = close_first_round(ann, audit, paid: [0, 12_345, 67_890], answer: 100)
      expect audit.recheck(["bo"]).status() == 200
      _ = worlds.secretly_either(
        owner: bo,
        outsiders: [sue, ann],
        () => start_work(bo, audit, 100),
        () => start_work(bo, audit, 200),
      )

      try_to_steer(audit)
      try_refused_writes([sue, ann], audit)
      worlds.also_get(["/audits/{audit.id}/report?round=1", "/audits/{audit.id}/report?round=2"])
    },
    except: ["POST /audits/:id/close"],
  )
}
