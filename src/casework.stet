// What can happen while a round is open: answering a case, reassigning it, and closing the round.
import error
import ./state { Audit, Case, CaseKey, Outcome, State }

// Saves a reviewer's answer, which may correct their earlier one. Someone else's case gets 404, as
// if it weren't in the sample. Their own old case is just closed, even if someone is rechecking it.
pub fn record(edit state: State, reviewer: Text, key: CaseKey, outcome: Outcome) -> Case {
  var case = error.found(state.cases.get(key))
  if case.reviewer != some(reviewer) {
    was_theirs = case.earlier.any(review => review.reviewer == some(reviewer))
    fail if was_theirs { round_closed() } else { error.not_found() }
  }

  if not case.may_go_to(reviewer) { panic("nobody is assigned a case that they may not take") }
  check_open(state, key, case)
  if case.outcome is :completed(_) and outcome is not :completed(_) { fail already_completed() }

  case.outcome = outcome
  state.cases.put(key, case)
  case
}

// Gives a case to another reviewer, who starts afresh. A completed case stays where it is, so that
// nobody can ask around for an answer that they prefer.
pub fn reassign(edit state: State, key: CaseKey, reviewer: Text) -> Case {
  var case = error.found(state.cases.get(key))
  check_open(state, key, case)
  if case.reviewer == some(reviewer) { return case }
  if case.outcome is :completed(_) { fail already_completed() }
  if reviewer == case.decision.decided_by {
    fail error.conflict("nobody reviews their own decision", code: "own_decision")
  }

  if case.had_earlier_amount_from(reviewer) {
    fail error.conflict("they have already given this case an amount", code: "already_reviewed")
  }

  case.reviewer = reviewer
  case.outcome = :pending
  state.cases.put(key, case)
  case
}

// Closing can't be undone, so the supervisor has to say so if unanswered cases are to go missing.
// They then have to name the round too, since a request that's late could meet an extension.
pub fn close_round(edit state: State, audit_id: Str, round: Int?, count_pending_as_missing: Bool) {
  claim if succeeds {
    (old state).audits.row(audit_id) is some(was)
      and state.audits.row(audit_id) == some(Audit { ..was, rounds_closed: was.rounds_drawn })
      and was.rounds_closed + 1 == was.rounds_drawn
      and (round is none or round == some(was.rounds_drawn))
  }

  claim if count_pending_as_missing and round is none { fails }
  claim if fails { identical(state, old state) }

  if count_pending_as_missing {
    _ = error.check_field("round", round, "is needed to count pending cases as missing")
  }

  var audit = error.found(state.audits.get(audit_id))
  if audit.stage() is not :open { fail error.conflict("no round is open", code: "not_open") }
  if round is some(named) and named != audit.rounds_drawn {
    fail error.conflict("the round that's open is {audit.rounds_drawn}", code: "wrong_round")
  }

  cases = state.cases.all().under(audit_id).values()
  pending = cases.count(case => case.round == audit.rounds_drawn and case.outcome is :pending)
  if pending > 0 and not count_pending_as_missing {
    fail error.conflict("not every case is answered: {pending} pending", code: "cases_pending")
  }

  audit.rounds_closed = audit.rounds_drawn
  state.audits.put(audit_id, audit)
}

fn check_open(state: State, key: CaseKey, case: Case) {
  if not state.is_open(key.0, case.round) { fail round_closed() }
}

fn round_closed() -> error.Error {
  error.conflict("this case's round is closed", code: "closed")
}

fn already_completed() -> error.Error {
  error.conflict("this case has been completed", code: "completed")
}
