// A report's line for each case, which reveals its payment and its closed reviews.
part case_lines_spec

import json { Json }
import server/members { Members }
import ./findings { Finding }
import ./people
import ./plan { Cents }
import ./settling
import ./state { Review }

pub type Status = completed | missing

// A missing claim has a reason, and no amount but what it was paid.
pub data Line is Json {
  claim_id: Text,
  round: Int,
  decided_by: Text,
  reviewer: Text?,
  status: Status,
  missing_reason: Text?,
  paid_cents: Cents,
  reworked_cents: Cents?,
  overpaid_cents: Cents?,
  underpaid_cents: Cents?,
  settled: Bool,
  reviews: List<ReviewEntry>,
}

pub data ReviewEntry is Json {
  round: Int,
  reviewer: Text?,
  amount_cents: Cents?,
  missing_reason: Text?,
}

pub fn line(accounts: Members, found: Finding) -> Line {
  claim is_line_for(found, result)

  counted = review_entry(accounts, found.counted)
  Line {
    claim_id: found.claim_id,
    round: found.drawn_in,
    decided_by: people.name_of(accounts, found.decided_by),
    reviewer: counted.reviewer,
    status: if found.reworked() is none { :missing } else { :completed },
    missing_reason: counted.missing_reason,
    paid_cents: found.paid,
    reworked_cents: found.reworked(),
    overpaid_cents: found.error(:overpaid),
    underpaid_cents: found.error(:underpaid),
    settled: found.is_settled(),
    reviews: found.reviews.map(review => review_entry(accounts, review)),
  }
}

fn review_entry(accounts: Members, review: Review) -> ReviewEntry {
  claim is_entry_for(review, result)

  ReviewEntry {
    round: review.round,
    reviewer: review.reviewer.map(id => people.name_of(accounts, id)),
    amount_cents: review.outcome.amount(),
    missing_reason: match review.outcome {
      :pending => "Not reviewed before closing"
      :missing(reason) => copy reason
      :completed(_) => none
    },
  }
}
