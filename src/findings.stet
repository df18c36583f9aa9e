// What closing a round reveals. This is the only way to an original amount.
import json { Json }
import ./plan { Cents }
import ./sealed { Sealed }
import ./state { Case, CaseKey, State }

pub data Finding { claim_id: Text, paid: Cents, case: Case }

// Returns none until the case's round is closed.
pub fn finding(state: State, key: CaseKey) -> Finding? {
  claim (result is not none)
    == (state.cases.row(key) is some(case)
      and state.audits.row(key.0) is some(audit)
      and case.round <= audit.rounds_closed)

  claim if result is some(found) {
    found.claim_id == key.1
      and state.cases.row(key) == some(found.case)
      and Sealed(found.paid) == found.case.decision.paid
  }

  case = try state.cases.get(key)
  audit = try state.audits.get(key.0)
  if case.round > audit.rounds_closed { return none }
  Finding { claim_id: key.1, paid: case.decision.paid.open(), case }
}

// Returns the findings of every closed round up to `round`, in the order of their claims' ids.
pub fn through_round(state: State, audit_id: Str, round: Int) -> List<Finding> {
  // No case of those rounds is left out.
  claim every claim_id: Text {
    if state.cases.row((audit_id, claim_id)) is some(case)
        and state.audits.row(audit_id) is some(audit)
        and case.round <= min(round, audit.rounds_closed) {
      any found in result { found.claim_id == claim_id and found.case == case }
    }
  }

  keys = state.cases.keys_in(:under(audit_id))
  keys.filter_map(key => finding(state, key)).filter(found => found.case.round <= round)
}

// Returns none if the claim is missing, which includes one that was unanswered at closing.
pub fn Finding.reworked(self) -> Cents? {
  if @case.outcome is :completed(cents) { cents } else { none }
}

pub type Direction = overpaid | underpaid

// How much the claim was overpaid, or underpaid. Returns none if it's missing.
pub fn Finding.error(self, direction: Direction) -> Cents? {
  right = try @reworked()
  match direction {
    :overpaid => max(@paid - right, 0)
    :underpaid => max(right - @paid, 0)
  }
}

// What was found in the sample itself, before it's scaled up.
pub data Tally is Json {
  drawn: Int,
  completed: Int,
  missing: Int,
  missing_paid_cents: Int,
  overpaid_cents: Int,
  underpaid_cents: Int,
}

pub fn tally(findings: [Finding]) -> Tally {
  claim result.drawn == findings.size and result.completed + result.missing == findings.size
  claim result.completed == findings.count(found => found.case.outcome is :completed(_))
  claim result.overpaid_cents == findings.sum(found => max(excess(found), 0))
  claim result.underpaid_cents == findings.sum(found => max(-excess(found), 0))

  Tally {
    drawn: findings.size,
    completed: findings.count(found => found.reworked() is not none),
    missing: findings.count(found => found.reworked() is none),
    missing_paid_cents: findings.sum(found => if found.reworked() is none {
      Int(found.paid)
    } else {
      0
    }),
    overpaid_cents: findings.sum(found => Int(found.error(:overpaid) else 0)),
    underpaid_cents: findings.sum(found => Int(found.error(:underpaid) else 0)),
  }
}

// What was paid beyond the right amount, which is negative for an underpayment.
pub spec fn excess(found: Finding) -> Int {
  if found.case.outcome is :completed(right) { found.paid - right } else { 0 }
}
