// What a case's line has to say, for the claims in case_lines.stet. This is written from
// README.md's words, and calls none of the code that it judges. settling.stet has its own claims.
part of case_lines

pub spec fn is_line_for(found: Finding, shown: Line) -> Bool {
  is_right = match found.counted.outcome {
    // Putting the difference right gives the reviewer's amount, and it goes only one way.
    :completed(right) => shown.status is :completed
      and shown.missing_reason is none
      and shown.reworked_cents == some(right)
      and shown.overpaid_cents is some(over)
      and shown.underpaid_cents is some(under)
      and found.paid - over + under == right
      and min(over, under) == 0
    :pending | :missing(_) => shown.status is :missing
      and shown.missing_reason is not none
      and (shown.reworked_cents, shown.overpaid_cents, shown.underpaid_cents) is (none, none, none)
  }

  shown.claim_id == found.claim_id
    and shown.round == found.drawn_in
    and shown.paid_cents == found.paid
    and is_right
    and shown.settled == settling.is_settled(settling.amounts(found.reviews), found.paid)
    and shown.reviews.size == found.reviews.size
    and every at, review in found.reviews { is_entry_for(review, shown.reviews[at]) }
}

spec fn is_entry_for(review: Review, shown: ReviewEntry) -> Bool {
  is_right = match review.outcome {
    :completed(cents) => shown.amount_cents == some(cents) and shown.missing_reason is none
    :pending | :missing(_) => shown.amount_cents is none and shown.missing_reason is not none
  }

  shown.round == review.round and is_right
}
