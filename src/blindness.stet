// Proves that what's shown about a case doesn't depend on its amounts, and nor do the refusals.
// Nor does what a reviewer is shown depend on any other round's review.
// Each function makes a reply, changes the secret, and makes the reply again. Nothing calls them.
import error
import server/members { Members }
import ./plan { Cents }
import ./reviewing
import ./scorecard
import ./sealed { Sealed }
import ./state { Case, CaseKey, Decision, Outcome, Review, State }
import ./supervising

type Reply<T> = sent(T) | refused(error.Error)

fn reply<T>(make: fn() -> T fails error.Error) -> Reply<T> {
  :sent(make() catch refusal { return :refused(refusal) })
}

fn with_payment(case: Case, paid: Sealed) -> Case {
  Case { ..case, decision: Decision { ..case.decision, paid } }
}

// A supervisor isn't told the reviewer's amount either.
fn with_amounts(case: Case, paid: Sealed, reworked: Cents) -> Case {
  outcome: Outcome = if case.outcome is :completed(_) { :completed(reworked) } else { case.outcome }
  Case { ..with_payment(case, paid), outcome }
}

fn with_case(state: State, key: CaseKey, case: Case) -> State {
  var changed = copy state
  changed.cases.put(key, case)
  changed
}

// A claim's key on the list has its band, and a denial's band is its amount.
fn with_list_of(state: State, elsewhere: State) -> State {
  var changed = copy state
  changed.claims = copy elsewhere.claims
  changed
}

pub fn listed_review_is_blind(
  state: State,
  key: CaseKey,
  case: Case,
  paid: Sealed,
  elsewhere: State,
) -> Bool {
  claim result

  other = with_payment(case, paid)
  reviewing.view_if_open(state, key, case)
    == reviewing.view_if_open(with_case(with_list_of(state, elsewhere), key, other), key, other)
}

pub fn answering_is_blind(
  edit state: State,
  reviewer: Text,
  key: CaseKey,
  answer: Outcome,
  secret: CaseKey,
  paid: Sealed,
  elsewhere: State,
) -> ProofOnly<Bool> fails nothing {
  claim result

  case = state.cases.get(secret) else return proof_only(true)
  other = with_case(with_list_of(state, elsewhere), secret, with_payment(case, paid))
  first = reply(() => reviewing.answered(edit state, reviewer, key, answer))
  state = other
  second = reply(() => reviewing.answered(edit state, reviewer, key, answer))
  proof_only(identical(first, second))
}

// With no earlier reviews, it's a new case.
pub fn listed_review_hides_earlier_ones(
  state: State,
  key: CaseKey,
  case: Case,
  earlier: List<Review>,
) -> Bool {
  claim result

  other = Case { ..case, earlier }
  reviewing.view_if_open(state, key, case)
    == reviewing.view_if_open(with_case(state, key, other), key, other)
}

// The case's own reviewer gets the same reply as if it were a new case.
pub fn answering_hides_earlier_reviews(
  edit state: State,
  key: CaseKey,
  answer: Outcome,
) -> ProofOnly<Bool> fails nothing {
  claim result

  case = state.cases.get(key) else return proof_only(true)
  reviewer = case.reviewer else return proof_only(true)
  other = with_case(state, key, Case { ..case, earlier: [] })
  first = reply(() => reviewing.answered(edit state, reviewer, key, answer))
  state = other
  second = reply(() => reviewing.answered(edit state, reviewer, key, answer))
  proof_only(identical(first, second))
}

// Everyone else gets the same reply about a closed case as they did before it was rechecked,
// whatever has come of that.
pub fn answering_hides_a_recheck(
  edit state: State,
  reviewer: Text,
  key: CaseKey,
  answer: Outcome,
  recheck: Review,
  later: State,
) -> ProofOnly<Bool> fails nothing {
  claim result

  case = state.cases.get(key) else return proof_only(true)
  if state.is_open(key.0, case.round) or recheck.reviewer == some(reviewer) {
    return proof_only(true)
  }

  rechecked = Case {
    ..case.reopened(recheck.round),
    reviewer: recheck.reviewer,
    outcome: recheck.outcome,
  }

  first = reply(() => reviewing.answered(edit state, reviewer, key, answer))
  state = with_case(later, key, rechecked)
  second = reply(() => reviewing.answered(edit state, reviewer, key, answer))
  proof_only(identical(first, second))
}

pub fn listed_case_is_blind(
  accounts: Members,
  claim_id: Str,
  case: Case,
  is_open: Bool,
  paid: Sealed,
  reworked: Cents,
) -> Bool {
  claim result

  supervising.case_view(accounts, claim_id, case, is_open)
    == supervising.case_view(accounts, claim_id, with_amounts(case, paid, reworked), is_open)
}

pub fn reassigning_is_blind(
  edit state: State,
  accounts: Members,
  key: CaseKey,
  reviewer: Text,
  secret: CaseKey,
  paid: Sealed,
  reworked: Cents,
  elsewhere: State,
) -> ProofOnly<Bool> fails nothing {
  claim result

  case = state.cases.get(secret) else return proof_only(true)
  other = with_case(with_list_of(state, elsewhere), secret, with_amounts(case, paid, reworked))
  first = reply(() => supervising.reassigned(edit state, accounts, key, reviewer))
  state = other
  second = reply(() => supervising.reassigned(edit state, accounts, key, reviewer))
  proof_only(identical(first, second))
}

pub fn audit_view_is_blind(
  state: State,
  audit_id: Str,
  secret: CaseKey,
  paid: Sealed,
  reworked: Cents,
) -> ProofOnly<Bool> fails nothing {
  claim result

  case = state.cases.get(secret) else return proof_only(true)
  other = with_case(state, secret, with_amounts(case, paid, reworked))
  first = reply(() => supervising.view(state, audit_id))
  second = reply(() => supervising.view(other, audit_id))
  proof_only(identical(first, second))
}

// The list of reviewers takes nothing else from an open round.
pub fn counted_review_is_blind(
  state: State,
  key: CaseKey,
  secret: CaseKey,
  paid: Sealed,
  reworked: Cents,
  elsewhere: State,
) -> Bool {
  claim result

  case = state.cases.get(secret) else return true
  other = with_case(with_list_of(state, elsewhere), secret, with_amounts(case, paid, reworked))
  scorecard.open_review(state, key) == scorecard.open_review(other, key)
}
