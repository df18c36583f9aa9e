// These tests break each rule in `State.rules` on purpose. The routes never do, so nothing else
// would notice if a rule were weakened or removed.
import ./plan { Band }

fn audit_at(rounds_drawn: Size, rounds_closed: Size) -> Audit {
  bands = [0, 1].map(from_cents => Band { from_cents, sample: 2 })
  Audit {
    plan: Plan { period: "2026", bands, target_margin_cents: 0 },
    seed: Seed { text: "demo", chosen_by: :supervisor },
    created_by: "sue",
    created_at: Moment.epoch(),
    rounds_drawn,
    rounds_closed,
  }
}

fn by_cy(paid: Cents) -> Decision { Decision { decided_by: "cy", facts: "", paid: Sealed(paid) } }
fn for_ann(round: Size) -> Case { Case { round, decision: by_cy(5), reviewer: "ann" } }
fn claim_key(audit_id: Str, number: u8) -> ClaimKey { (audit_id, 1, [number; 32]) }

// One audit is a draft, and the other is in its second round.
fn office() -> State {
  var state = State {}
  state.audits.put("draft", audit_at(0, 0))
  state.audits.put("frozen", audit_at(2, 1))
  state.claims.put(claim_key("draft", 0), Claim { id: "a", decision: by_cy(5) })
  state.cases.put(("frozen", "closed"), for_ann(round: 1))
  state.cases.put(("frozen", "pending"), for_ann(round: 2))
  state.cases.put(("frozen", "completed"), Case { ..for_ann(round: 2), outcome: :completed(5) })
  state
}

fn is_allowed(user_id: Str, make_edit: fn(edit State)) -> Bool {
  before = office()
  var after = copy before, tx = saved_state.fake_tx(user_id, Moment.epoch())
  make_edit(edit after)
  saved_state.run_rules(before, after, edit tx)
  tx.broken_rule is none
}

fn may_edit_audit(id: Str, make_edit: fn(edit Audit)) -> Bool {
  is_allowed("sue", state => { expect state.audits.update(id, make_edit) })
}

fn may_edit_case(user_id: Str, claim_id: Str, make_edit: fn(edit Case)) -> Bool {
  is_allowed(user_id, state => { expect state.cases.update(("frozen", claim_id), make_edit) })
}

test "an audit only moves forward, with the same plan and seed" {
  expect may_edit_audit("frozen", audit => audit.rounds_closed = 2)
  expect not may_edit_audit("frozen", audit => audit.rounds_drawn = 1)
  expect not may_edit_audit("frozen", audit => audit.seed.text = "luckier")
  expect not may_edit_audit("frozen", audit => audit.plan.target_margin_cents = 9)
  expect not is_allowed("sue", state => state.audits.put("draft", audit_at(1, 1)))
  expect not is_allowed("sue", state => state.audits.put("new", audit_at(1, 1)))
  expect not is_allowed("sue", state => state.audits.remove("frozen"))
}

test "a list only grows, and only until it's frozen" {
  other = Claim { id: "b", decision: by_cy(5) }
  expect is_allowed("sue", state => state.claims.put(claim_key("draft", 1), other))
  expect not is_allowed("sue", state => state.claims.put(claim_key("frozen", 1), other))
  expect not is_allowed("sue", state => state.claims.put(claim_key("draft", 0), other))
  expect not is_allowed("sue", state => state.claims.remove(claim_key("draft", 0)))
}

test "a case comes from its round's draw, and is never swapped" {
  expect is_allowed("sue", state => {
    state.audits.put("draft", audit_at(1, 0))
    state.cases.put(("draft", "a"), for_ann(round: 1))
  })

  expect not is_allowed("sue", state => state.cases.put(("frozen", "easy"), for_ann(round: 2)))
  expect not is_allowed("ann", state => state.cases.remove(("frozen", "pending")))
  expect not may_edit_case("ann", "pending", case => case.decision = by_cy(6))
  expect not may_edit_case("ann", "pending", case => case.round = 1)
}

test "nobody reviews their own decision" {
  expect may_edit_case("sue", "pending", case => case.reviewer = "bo")
  expect not may_edit_case("sue", "pending", case => case.reviewer = "cy")
}

test "only a case's reviewer answers it, and an amount stays theirs" {
  expect may_edit_case("ann", "completed", case => case.outcome = :completed(6))
  expect not may_edit_case("sue", "pending", case => case.outcome = :completed(6))
  expect not may_edit_case("ann", "completed", case => case.outcome = :missing("lost"))
  expect not may_edit_case("sue", "completed", case => case = Case { ..for_ann(2), reviewer: "bo" })
}

test "a case never changes once its round is closed" {
  expect not may_edit_case("ann", "closed", case => case.outcome = :completed(6))
  expect not may_edit_case("sue", "closed", case => case.reviewer = "bo")
}
