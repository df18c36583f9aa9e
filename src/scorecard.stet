// How each of an audit's reviewers is getting on. Amounts come only from closed rounds, since a
// total that moved with an open round's answer would give that answer and its payment away.
part scorecard_spec

import format
import json { Json }
import server/members { Members }
import ./findings { Finding }
import ./people
import ./settling
import ./state { CaseKey, Progress, Review, State }

// All that may be known of a review before its round is closed.
pub data OpenReview { reviewer: Text?, status: Progress }

pub fn open_reviews(state: State, audit_id: Str) -> List<OpenReview> {
  claim every wanted: OpenReview {
    result.count(review => review == wanted)
      == state.cases.keys_in(:under(audit_id)).count(key => open_review(state, key) == some(wanted))
  }

  state.cases.keys_in(:under(audit_id)).filter_map(key => open_review(state, key))
}

// Returns none unless the case has a review in the open round.
pub fn open_review(state: State, key: CaseKey) -> OpenReview? {
  claim (result is not none)
    == (state.cases.row(key) is some(case)
      and state.audits.row(key.0) is some(audit)
      and audit.rounds_closed < case.round == audit.rounds_drawn)

  claim if result is some(review) {
    state.cases.row(key) is some(case)
      and review.reviewer == case.reviewer
      and (case.outcome, review.status) is (:pending, :pending)
        | (:completed(_), :completed)
        | (:missing(_), :missing)
  }

  case = try state.cases.get(key)
  if not state.is_open(key.0, case.round) { return none }
  OpenReview { reviewer: case.reviewer, status: case.outcome.progress() }
}

pub data Figures is Json {
  pending: Int = 0,
  completed: Int = 0,
  missing: Int = 0,
  overpaid_cents: Int = 0,
  underpaid_cents: Int = 0,
  overruled: Int = 0,
}

fn Figures.add_status(edit self, status: Progress) {
  claim every column: Column {
    @at(column) == (old self).at(column) + open_share(status, column)
  }

  match status {
    :pending => @pending += 1
    :completed => @completed += 1
    :missing => @missing += 1
  }
}

fn Figures.add_closed(edit self, found: Finding, review: Review) {
  claim every column: Column {
    @at(column) == (old self).at(column) + closed_share(found, review, column)
  }

  @add_status(review.outcome.progress_at_closing())
  @overpaid_cents += found.error_by(review, :overpaid) else 0
  @underpaid_cents += found.error_by(review, :underpaid) else 0
  if review.outcome is :completed(cents)
      and found.reworked() != some(cents)
      and found.is_settled() {
    @overruled += 1
  }
}

// The keys are accounts' ids.
pub data Scores { by_reviewer: Map<Text, Figures>, unassigned: Int }

// `closed` has the cases as they stood at the last closing, and `open` the reviews since then.
// They're added up in place, since a much rechecked audit's reviews are too many to copy again.
pub fn scores(closed: [Finding], open: [OpenReview]) -> Scores {
  claim has_totals(result.by_reviewer, closed, open)
  claim result.unassigned == open.count(review => review.reviewer is none)

  // No review is lost or counted twice.
  claim reviews_in(result.by_reviewer) + result.unassigned == assigned_in(closed) + open.size

  var by_reviewer = Map<Text, Figures>()
  for done, found in closed {
    invariant has_totals(by_reviewer, closed[..done], [])
    invariant reviews_in(by_reviewer) == assigned_in(closed[..done])

    for at, review in found.reviews {
      invariant every id: Text, column: Column {
        shown(by_reviewer, id, column)
          == closed_total(closed[..done], id, column)
            + case_total(found, found.reviews[..at], id, column)
      }

      invariant every _, figures in by_reviewer { figures.reviews() > 0 }
      invariant reviews_in(by_reviewer)
        == assigned_in(closed[..done]) + found.reviews[..at].count(one => one.reviewer is not none)

      reviewer = review.reviewer else continue
      by_reviewer.get_or_insert(reviewer, Figures {}).add_closed(found, review)
    }
  }

  for done, review in open {
    invariant has_totals(by_reviewer, closed, open[..done])
    invariant reviews_in(by_reviewer) + open[..done].count(one => one.reviewer is none)
      == assigned_in(closed) + done

    reviewer = review.reviewer else continue
    by_reviewer.get_or_insert(reviewer, Figures {}).add_status(review.status)
  }

  Scores { by_reviewer, unassigned: open.count(review => review.reviewer is none) }
}

pub data Row is Json { name: Text, figures: format.Flat<Figures> }
pub data Scorecard is Json { reviewers: List<Row>, unassigned: Int }

pub fn Scores.with_names(self, accounts: Members) -> Scorecard {
  claim result.unassigned == @unassigned and result.reviewers.size == @by_reviewer.size
  claim every id, figures in @by_reviewer {
    any row in result.reviewers {
      accounts.get(id) is some(member) and row.name == member.name and row.figures.value == figures
    }
  }

  rows = @by_reviewer.map((id, figures) => {
    Row { name: people.name_of(accounts, id), figures: format.Flat(figures) }
  })

  // Reviewers are all invited, so their names are ASCII.
  Scorecard { reviewers: rows.sorted_by(row => row.name.lower_ascii()), unassigned: @unassigned }
}
