// What a case's reviews come to: which of them counts, and whether it needs another. Callers pass
// only the reviews of closed rounds, oldest first.
import ./plan { Cents }
import ./state { Review }

pub fn amounts(reviews: [Review]) -> List<Cents> {
  claim result == reviews.filter_map(review => if review.outcome is :completed(cents) {
    some(cents)
  } else {
    none
  })

  claim result.is_empty() == reviews.all(review => review.outcome is not :completed(_))

  reviews.filter_map(review => review.outcome.amount())
}

// Two amounts that differ don't settle a case, even if one of them is the payment.
pub fn is_settled(given: [Cents], paid: Cents) -> Bool {
  claim result
    == ((given.size == 1 and given[0] == paid)
      or (given.size == 2 and given[0] == given[1])
      or given.size >= 3)

  // A settled amount is never one person's outlier. Of the decider and the reviewers, two gave at
  // least that much, and two gave at most that much.
  claim if result {
    amount_that_counts(given) is some(counted)
      and given.count(cents => cents >= counted) + (if paid >= counted { 1 } else { 0 }) >= 2
      and given.count(cents => cents <= counted) + (if paid <= counted { 1 } else { 0 }) >= 2
  }

  match given {
    [] => false
    [only] => only == paid
    [first, second] => first == second
    else => true
  }
}

// Three amounts settle a case, so none has more.
fn amount_that_counts(given: [Cents]) -> Cents? {
  claim (result is none) == given.is_empty()
  claim if given.size < 3 { result == given.first() }
  claim if result is some(counted) { given.has(counted) }
  claim if given.size == 3 and result is some(middle) {
    given.count(cents => cents < middle) <= 1 and given.count(cents => cents > middle) <= 1
  }

  match given {
    [a, b, c, ..] => max(min(a, b), min(max(a, b), c))
    else => given.first()
  }
}

// The first review that gave the amount that counts, or the latest if none gave an amount.
pub fn review_that_counts(reviews: [Review]) -> Review {
  require not reviews.is_empty()
  claim reviews.has(result)
  claim result.outcome.amount() == amount_that_counts(amounts(reviews))
  claim (result.outcome is :completed(_)) == reviews.any(review => review.outcome is :completed(_))

  counted = amount_that_counts(amounts(reviews)) else return reviews[reviews.size - 1]
  reviews.first_where(review => review.outcome.amount() == some(counted))
    else panic("the amount that counts was given")
}
