// These tests break each rule that `State.rules` runs, on purpose. The routes never do, so nothing
// else would notice if a rule were weakened or removed.
import clock { FakeRandom }
import error
import server/members
import ./people
import ./plan { Band }

// Sue is a supervisor, and the rest are reviewers. A new FakeRandom gives them the same ids each
// time.
fn tx_with_accounts(callers_role: Int = 0) -> Tx {
  with Random = FakeRandom.new() {
    var tx = saved_state.fake_tx("", Moment.epoch(), callers_role)
    for (name, role) in [("sue", supervisor_role), ("ann", 0), ("bo", 0), ("cy", 0), ("di", 0)] {
      member = members.add_account(edit tx, name, members.no_password(), database)
      members.set_role(edit tx, member.id, role, members.allowed_by_app(), database)
    }

    tx
  }
}

fn id_of(name: Str) -> Text { people.id_of(tx_with_accounts().members, name, "name") }

fn audit_at(rounds_drawn: Size, rounds_closed: Size) -> Audit {
  bands = [0, 1].map(from_cents => Band { from_cents, sample: 2 })
  Audit {
    plan: Plan { period: "2026", bands, target_margin_cents: 0, typical_error_cents: 10_000 },
    seed: Seed { text: "demo", chosen_by: :supervisor },
    created_by: "sue",
    created_at: Moment.epoch(),
    rounds_drawn,
    rounds_closed,
  }
}

fn by_cy(paid: Cents) -> Decision {
  Decision { decided_by: id_of("cy"), facts: "", paid: Sealed(paid) }
}

fn for_ann(round: Size) -> Case { Case { round, decision: by_cy(5), reviewer: id_of("ann") } }
fn claim_key(audit_id: Str, number: u8) -> ClaimKey { (audit_id, 1, [number; 32]) }

// A draft and a closed audit each have the claims a to d, in the order of their tickets, and plan
// to sample two. The frozen audit is in its second round, where Bo is rechecking one case. In the
// disputed audit, a is settled, b differs and c is missing.
fn office() -> State {
  var state = State {}
  state.audits.put("draft", audit_at(0, 0))
  state.audits.put("frozen", audit_at(2, 1))
  state.audits.put("closed", audit_at(1, 1))
  state.audits.put("disputed", audit_at(1, 1))
  for audit_id in ["draft", "closed", "disputed"] {
    for at, id in ["a", "b", "c", "d"] {
      state.claims.put(claim_key(audit_id, u8(at)), Claim { id, decision: by_cy(5) })
    }
  }

  for id in ["a", "b"] {
    state.cases.put(("closed", id), Case { ..for_ann(round: 1), outcome: :completed(5) })
  }

  state.cases.put(("frozen", "closed"), for_ann(round: 1))
  state.cases.put(("frozen", "pending"), for_ann(round: 2))
  state.cases.put(("frozen", "completed"), Case { ..for_ann(round: 2), outcome: :completed(5) })
  differs = Case { ..for_ann(round: 1), outcome: :completed(6) }
  state.cases.put(("frozen", "rechecked"), Case { ..differs.reopened(2), reviewer: id_of("bo") })

  state.cases.put(("disputed", "a"), Case { ..for_ann(round: 1), outcome: :completed(5) })
  state.cases.put(("disputed", "b"), differs)
  state.cases.put(("disputed", "c"), Case { ..for_ann(round: 1), outcome: :missing("lost") })
  state
}

// Returns the first rule that the edit breaks. Tests name it, so that one rule can't cover for
// another that has been weakened.
fn broken_by(name: Str, make_edit: fn(edit State)) -> Text? { broken_in(office(), name, make_edit) }

fn broken_in(before: State, name: Str, make_edit: fn(edit State)) -> Text? {
  var after = copy before, tx = tx_with_accounts(if name == "sue" { supervisor_role } else { 0 })
  saved_state.act_as(edit tx, id_of(name))
  make_edit(edit after)
  saved_state.run_rules(before, after, edit tx)
  tx.broken_rule.map(broken => copy Str(broken.text()))
}

fn broken_by_audit(id: Str, make_edit: fn(edit Audit)) -> Text? {
  broken_by("sue", state => { expect state.audits.update(id, make_edit) })
}

fn broken_by_case(name: Str, claim_id: Str, make_edit: fn(edit Case)) -> Text? {
  broken_by(name, state => { expect state.cases.update(("frozen", claim_id), make_edit) })
}

// Opens the audit's next round with these cases.
fn broken_by_draw(audit_id: Str, claim_ids: [Str], swapped: Decision? = none) -> Text? {
  decision = swapped else by_cy(5)
  broken_by("sue", state => {
    expect state.audits.update(audit_id, audit => audit.rounds_drawn += 1)
    round = state.rounds_drawn(audit_id)
    for id in claim_ids {
      state.cases.put((audit_id, id), Case { ..for_ann(round), decision })
    }
  })
}

// Opens the audit's next round as a recheck of these cases.
fn reopen(edit state: State, audit_id: Str, claim_ids: [Str]) {
  expect state.audits.update(audit_id, audit => audit.rounds_drawn += 1)
  round = state.rounds_drawn(audit_id)
  for id in claim_ids {
    expect state.cases.update((audit_id, id), case => case = case.reopened(round))
  }
}

// Rechecks the disputed audit's unsettled cases, and edits one as it does so.
fn broken_by_recheck(claim_id: Str, make_edit: fn(edit Case)) -> Text? {
  broken_by("sue", state => {
    reopen(edit state, "disputed", ["b", "c"])
    expect state.cases.update(("disputed", claim_id), make_edit)
  })
}

test "an audit only moves forward, with the same plan and seed" {
  rule = "an audit only moves forward, with the same plan and seed"
  expect broken_by_audit("frozen", audit => audit.rounds_closed = 2) is none
  expect broken_by_audit("frozen", audit => audit.rounds_drawn = 1) == rule
  expect broken_by_audit("frozen", audit => audit.seed.text = "luckier") == rule
  expect broken_by_audit("frozen", audit => audit.plan.target_margin_cents = 9) == rule
  expect broken_by("sue", state => state.audits.put("draft", audit_at(1, 1))) == rule
  expect broken_by("sue", state => state.audits.put("new", audit_at(1, 1))) == rule
  expect broken_by("sue", state => state.audits.remove("frozen")) == rule
}

test "a list only grows, and only until it's frozen" {
  rule = "a list only grows, and only until it's frozen"
  other = Claim { id: "e", decision: by_cy(5) }
  expect broken_by("sue", state => state.claims.put(claim_key("draft", 4), other)) is none
  expect broken_by("sue", state => state.claims.put(claim_key("frozen", 4), other)) == rule
  expect broken_by("sue", state => state.claims.put(claim_key("draft", 0), other)) == rule
  expect broken_by("sue", state => state.claims.remove(claim_key("draft", 0))) == rule
}

test "a case comes from its round's draw, and is never swapped" {
  rule = "a case comes from its round's draw, and is never swapped"
  expect broken_by_draw("draft", ["a", "b"]) is none
  expect broken_by("sue", state => state.cases.put(("frozen", "easy"), for_ann(round: 2))) == rule
  expect broken_by("ann", state => state.cases.remove(("frozen", "pending"))) == rule
  expect broken_by_case("ann", "pending", case => case.decision = by_cy(6)) == rule
  expect broken_by_case("ann", "pending", case => case.round = 1) == rule
  expect broken_by_recheck("b", case => case.earlier = []) == rule
  expect broken_by("sue", state => {
    state.audits.put("draft", audit_at(1, 0))
    for id in ["a", "b"] {
      state.cases.put(("draft", id), for_ann(round: 1).reopened(1))
    }
  }) == rule
}

const fair_round =
  "a round takes just the claims that are due, or the unsettled cases within 40,000 reviews"

test "a round draws the claims that are due, and no others" {
  rule = fair_round
  expect broken_by_draw("draft", ["a", "b"]) is none
  expect broken_by_draw("draft", ["a", "c"]) == rule
  expect broken_by_draw("draft", ["a", "unlisted"]) == rule
  expect broken_by_draw("draft", ["a"]) == rule
  expect broken_by_draw("draft", ["a", "b", "c"]) == rule

  for decision in [
    by_cy(6),
    Decision { ..by_cy(5), decided_by: id_of("di") },
    Decision { ..by_cy(5), facts: "easy" },
  ] {
    expect broken_by_draw("draft", ["a", "b"], decision) == rule
  }

  // The target is 0, so the closed audit's report asks for all the rest.
  expect broken_by_draw("closed", ["c", "d"]) is none
  expect broken_by_draw("closed", ["c"]) == rule
  expect broken_by_draw("closed", []) == rule
}

test "a recheck takes every unsettled case, and no other" {
  expect broken_by("sue", state => reopen(edit state, "disputed", ["b", "c"])) is none
  picks: List<List<Str>> = [[], ["b"], ["c"], ["a", "b"], ["a", "b", "c"]]
  for ids in picks {
    expect broken_by("sue", state => reopen(edit state, "disputed", ids)) == fair_round
  }

  expect broken_by("sue", state => {
    reopen(edit state, "disputed", ["b", "c"])
    state.cases.put(("disputed", "d"), for_ann(round: 2))
  }) == fair_round

  // Nor can a case be tried again under cover of an extension.
  expect broken_by("sue", state => {
    reopen(edit state, "closed", ["a"])
    for id in ["c", "d"] { state.cases.put(("closed", id), for_ann(round: 2)) }
  }) == fair_round
}

// The disputed audit's missing case has been rechecked this many times.
fn office_after(rechecks: Size) -> State {
  var state = office()
  state.audits.put("disputed", audit_at(rechecks + 1, rechecks + 1))
  earlier =
    List.filled_by(rechecks, i => Review { round: i + 1, reviewer: none, outcome: :pending })
  state.cases.put(("disputed", "c"), Case { ..for_ann(round: rechecks + 1), earlier })
  state
}

test "an audit's rechecks may add 40,000 reviews, and no more" {
  (rechecks, rule) = each((39_998, none), (39_999, some(fair_round)))
  before = office_after(rechecks)
  expect broken_in(before, "sue", state => reopen(edit state, "disputed", ["b", "c"])) == rule

  var after = copy before
  if rule is none {
    sampling.recheck(edit after, "disputed", [])
  } else {
    expect sampling.recheck(edit after, "disputed", []) fails error.Error { status: 409, .. }
  }

  expect after.recheck_reviews("disputed") == if rule is none { 40_000 } else { rechecks }
}

test "nobody reviews their own decision" {
  rule = "nobody reviews their own decision"
  expect broken_by_case("sue", "pending", case => case.reviewer = id_of("bo")) is none
  expect broken_by_case("sue", "pending", case => case.reviewer = id_of("cy")) == rule
}

test "nobody gives one case an amount in two rounds" {
  rule = "nobody gives one case an amount in two rounds"
  expect broken_by_recheck("c", case => case.reviewer = id_of("ann")) is none
  expect broken_by_recheck("b", case => case.reviewer = id_of("ann")) == rule
  expect broken_by_case("sue", "rechecked", case => case.reviewer = id_of("di")) is none
  expect broken_by_case("sue", "rechecked", case => case.reviewer = id_of("ann")) == rule
}

test "supervisors never review" {
  rule = "supervisors never review"
  expect broken_by_case("sue", "pending", case => case.reviewer = id_of("bo")) is none
  expect broken_by_case("sue", "pending", case => case.reviewer = id_of("sue")) == rule
  expect broken_by_case("sue", "pending", case => case.reviewer = "no account") == rule
  expect broken_by("sue", state => {
    state.audits.put("draft", audit_at(1, 0))
    for id in ["a", "b"] {
      state.cases.put(("draft", id), Case { ..for_ann(1), reviewer: id_of("sue") })
    }
  }) == rule
}

test "only a case's reviewer answers it, and an amount stays theirs" {
  rule = "only a case's reviewer answers it, and an amount stays theirs"
  expect broken_by_case("ann", "completed", case => case.outcome = :completed(6)) is none
  expect broken_by_case("sue", "pending", case => case.outcome = :completed(6)) == rule
  expect broken_by_case("ann", "completed", case => case.outcome = :missing("lost")) == rule
  expect broken_by_case("bo", "rechecked", case => case.outcome = :completed(6)) is none
  expect broken_by_case("ann", "rechecked", case => case.outcome = :completed(6)) == rule
  expect broken_by_recheck("b", case => case.outcome = :completed(6)) == rule
  expect broken_by_case("sue", "completed", case => case = Case {
    ..for_ann(2),
    reviewer: id_of("bo"),
  }) == rule
}

test "a review never changes once its round is closed" {
  rule = "a review never changes once its round is closed"
  expect broken_by_case("ann", "closed", case => case.outcome = :completed(6)) == rule
  expect broken_by_case("sue", "closed", case => case.reviewer = id_of("bo")) == rule
  expect broken_by_case("bo", "rechecked", case => case.earlier[0].outcome = :completed(5)) == rule
  expect broken_by_recheck("b", case => case.earlier[0].outcome = :completed(5)) == rule

  // Only the change that opens a round can add a review.
  expect broken_by_case("sue", "closed", case => case = case.reopened(2)) == rule
}

test "only a supervisor invites, runs an audit or reassigns a case" {
  (name, rule) = each(
    ("sue", none),
    ("ann", some("only a supervisor invites, runs an audit or reassigns a case")),
  )
  other = Claim { id: "e", decision: by_cy(5) }
  expect broken_by(name, state => state.inviters.put(id_of("di"), id_of(name))) == rule
  expect broken_by(name, state => state.claims.put(claim_key("draft", 4), other)) == rule
  expect broken_by(name, state => state.audits.put("frozen", audit_at(2, 2))) == rule
  expect broken_by(name, state => reopen(edit state, "disputed", ["b", "c"])) == rule
  expect broken_by_case(name, "pending", case => case.reviewer = id_of("bo")) == rule
}
