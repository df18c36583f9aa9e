// How each of an audit's reviewers is getting on. Amounts come only from closed rounds, since a
// total that moved with an open round's answer would give that answer and its payment away.
import format
import json { Json }
import server/members { Members }
import ./findings { Finding }
import ./people
import ./state { CaseKey, Progress, Review, State }

// All that may be known of a review before its round is closed.
pub data OpenReview { reviewer: Text?, status: Progress }

pub fn open_reviews(state: State, audit_id: Str) -> List<OpenReview> {
  state.cases.keys_in(:under(audit_id)).filter_map(key => open_review(state, key))
}

// Returns none unless the case has a review in the open round.
fn open_review(state: State, key: CaseKey) -> OpenReview? {
  case = try state.cases.get(key)
  if not state.is_open(key.0, case.round) { return none }
  OpenReview { reviewer: case.reviewer, status: case.outcome.progress() }
}

pub data Figures is Json {
  pending: Int = 0,
  completed: Int = 0,
  missing: Int = 0,
  overpaid_cents: Int = 0,
  underpaid_cents: Int = 0,
  overruled: Int = 0,
}

fn Figures.add_status(edit self, status: Progress) {
  match status {
    :pending => @pending += 1
    :completed => @completed += 1
    :missing => @missing += 1
  }
}

fn Figures.add_closed(edit self, found: Finding, review: Review) {
  @add_status(review.outcome.progress_at_closing())
  @overpaid_cents += found.error_by(review, :overpaid) else 0
  @underpaid_cents += found.error_by(review, :underpaid) else 0
  if review.outcome is :completed(cents)
      and found.reworked() != some(cents)
      and found.is_settled() {
    @overruled += 1
  }
}

// The keys are accounts' ids.
pub data Scores { by_reviewer: Map<Text, Figures>, unassigned: Int }

// `closed` has the cases as they stood at the last closing, and `open` the reviews since then.
// They're added up in place, since a much rechecked audit's reviews are too many to copy again.
pub fn scores(closed: [Finding], open: [OpenReview]) -> Scores {
  var by_reviewer = Map<Text, Figures>()
  for found in closed {
    for review in found.reviews {
      reviewer = review.reviewer else continue
      by_reviewer.get_or_insert(reviewer, Figures {}).add_closed(found, review)
    }
  }

  for review in open {
    reviewer = review.reviewer else continue
    by_reviewer.get_or_insert(reviewer, Figures {}).add_status(review.status)
  }

  Scores { by_reviewer, unassigned: open.count(review => review.reviewer is none) }
}

pub data Row is Json { name: Text, figures: format.Flat<Figures> }
pub data Scorecard is Json { reviewers: List<Row>, unassigned: Int }

pub fn Scores.with_names(self, accounts: Members) -> Scorecard {
  rows = @by_reviewer.map((id, figures) => {
    Row { name: people.name_of(accounts, id), figures: format.Flat(figures) }
  })

  // Reviewers are all invited, so their names are ASCII.
  Scorecard { reviewers: rows.sorted_by(row => row.name.lower_ascii()), unassigned: @unassigned }
}
