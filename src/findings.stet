// What closing a round reveals. This is the only way to an original amount.
import json { Json }
import ./plan { Cents }
import ./settling
import ./state { Case, CaseKey, Review, State }

// A case as it stood when some round closed. `counted` is the one of its reviews that the figures
// go by.
pub data Finding {
  claim_id: Text,
  drawn_in: Size,
  decided_by: Text,
  paid: Cents,
  reviews: List<Review>,
  counted: Review,
}

// Returns none unless `round` is closed, and the case had been drawn by then.
pub fn finding(state: State, key: CaseKey, round: Int) -> Finding? {
  claim (result is not none)
    == (state.cases.row(key) is some(case) and is_revealed(case, state, key.0, round))
  claim if result is some(found) {
    found.claim_id == key.1 and is_from(found, state, key.0, round)
  }

  case = try state.cases.get(key)
  audit = try state.audits.get(key.0)
  if not (case.drawn_in() <= round <= audit.rounds_closed) { return none }
  reviews = case.reviews_through(round)
  Finding {
    claim_id: key.1,
    drawn_in: case.drawn_in(),
    decided_by: case.decision.decided_by,
    paid: case.decision.paid.open(),
    reviews,
    counted: settling.review_that_counts(reviews),
  }
}

// Returns the findings as they stood when `round` closed, in the order of their claims' ids.
pub fn through_round(state: State, audit_id: Str, round: Int) -> List<Finding> {
  claim has_each_case_once(result, state, audit_id, round)

  keys = state.cases.keys_in(:under(audit_id))
  var findings = List<Finding>()
  for at, key in keys {
    invariant every found in findings { is_from(found, state, audit_id, round) }
    invariant every found in findings {
      every i in at..keys.size { found.claim_id != keys[i].1 }
    }

    invariant findings.all_distinct(found => found.claim_id)
    invariant every i in 0..at {
      if state.cases.row(keys[i]) is some(case) and is_revealed(case, state, audit_id, round) {
        any found in findings { found.claim_id == keys[i].1 }
      }
    }

    if finding(state, key, round) is some(found) { findings.push(found) }
  }

  findings
}

// The findings are this audit's cases, from the closed rounds up to `round`, and none is repeated.
pub spec fn has_each_case_once(
  findings: [Finding],
  state: State,
  audit_id: Str,
  round: Int,
) -> Bool {
  leaves_none_out = every claim_id: Text {
    if state.cases.row((audit_id, claim_id)) is some(case)
        and is_revealed(case, state, audit_id, round) {
      any found in findings { found.claim_id == claim_id }
    }
  }

  leaves_none_out
    and every found in findings { is_from(found, state, audit_id, round) }
    and findings.all_distinct(found => found.claim_id)
}

spec fn is_from(found: Finding, state: State, audit_id: Str, round: Int) -> Bool {
  state.cases.row((audit_id, found.claim_id)) is some(case)
    and is_revealed(case, state, audit_id, round)
    and found.drawn_in == case.drawn_in()
    and found.paid == case.decision.paid.amount()
    and found.reviews == case.reviews_through(round)
    and not found.reviews.is_empty()
    and found.counted == settling.review_that_counts(found.reviews)
}

spec fn is_revealed(case: Case, state: State, audit_id: Str, round: Int) -> Bool {
  state.audits.row(audit_id) is some(audit) and case.drawn_in() <= round <= audit.rounds_closed
}

// This goes by the latest closed round, as that round's report does.
pub fn is_unsettled(state: State, key: CaseKey) -> Bool {
  claim result
    == (state.cases.row(key) is some(case)
      and state.audits.row(key.0) is some(audit)
      and case.drawn_in() <= audit.rounds_closed
      and not settling.is_settled(
        settling.amounts(case.reviews_through(audit.rounds_closed)),
        case.decision.paid.amount(),
      ))

  audit = state.audits.get(key.0) else return false
  finding(state, key, audit.rounds_closed) is some(found) and not found.is_settled()
}

// They're in the order of their claims' ids.
pub fn unsettled_cases(state: State, audit_id: Str) -> List<CaseKey> {
  claim every key: CaseKey {
    result.has(key) == (key.0 == audit_id and is_unsettled(state, key))
  }

  claim result.size == state.cases.keys_in(:under(audit_id)).count(key => is_unsettled(state, key))

  state.cases.keys_in(:under(audit_id)).filter(key => is_unsettled(state, key))
}

// Returns none if the claim is missing, which includes one that was unanswered at closing.
pub fn Finding.reworked(self) -> Cents? { @counted.outcome.amount() }

pub fn Finding.is_settled(self) -> Bool { settling.is_settled(settling.amounts(@reviews), @paid) }

pub fn Finding.has_unsettled_amount(self) -> Bool { @reworked() is not none and not @is_settled() }

pub type Direction = overpaid | underpaid

// How much the claim was overpaid, or underpaid. Returns none if it's missing.
pub fn Finding.error(self, direction: Direction) -> Cents? { @error_by(@counted, direction) }

// The same by any one of its reviews, whether or not that's the one that counts.
pub fn Finding.error_by(self, review: Review, direction: Direction) -> Cents? {
  right = try review.outcome.amount()
  match direction {
    :overpaid => max(@paid - right, 0)
    :underpaid => max(right - @paid, 0)
  }
}

// How much a missing claim could be hiding. Returns none if it's completed. No payment can be
// overpaid by more than itself, but nothing limits an underpayment, so that takes the plan's
// typical error.
pub fn Finding.stake(self, direction: Direction, typical_error: Cents) -> Cents? {
  if @reworked() is not none { return none }
  match direction {
    :overpaid => @paid
    :underpaid => typical_error
  }
}

// What was found in the sample itself, before it's scaled up.
pub data Tally is Json {
  drawn: Int,
  completed: Int,
  missing: Int,
  missing_paid_cents: Int,
  overpaid_cents: Int,
  underpaid_cents: Int,
}

pub fn tally(findings: [Finding]) -> Tally {
  claim result.drawn == findings.size and result.completed + result.missing == findings.size
  claim result.completed == findings.count(found => found.counted.outcome is :completed(_))
  claim result.missing_paid_cents
    == findings.sum(found => if found.counted.outcome is :completed(_) { 0 } else { found.paid })
  claim result.overpaid_cents == findings.sum(found => max(excess(found), 0))
  claim result.underpaid_cents == findings.sum(found => max(-excess(found), 0))

  Tally {
    drawn: findings.size,
    completed: findings.count(found => found.reworked() is not none),
    missing: findings.count(found => found.reworked() is none),
    missing_paid_cents: findings.sum(found => if found.reworked() is none {
      Int(found.paid)
    } else {
      0
    }),
    overpaid_cents: findings.sum(found => Int(found.error(:overpaid) else 0)),
    underpaid_cents: findings.sum(found => Int(found.error(:underpaid) else 0)),
  }
}

// What was paid beyond the right amount, which is negative for an underpayment.
pub spec fn excess(found: Finding) -> Int {
  if found.counted.outcome is :completed(right) { found.paid - right } else { 0 }
}
