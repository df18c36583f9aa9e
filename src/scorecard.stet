// How each of an audit's reviewers is getting on. Amounts come only from closed rounds, since a
// total that moved with an open round's answer would give that answer and its payment away.
import format
import json { Json }
import server/members { Members }
import ./findings { Finding }
import ./people
import ./plan { Cents }
import ./state { CaseKey, Progress, Review, State }

// What one review adds to its reviewer's figures.
pub data Entry {
  reviewer: Text?,
  status: Progress,
  overpaid: Cents = 0,
  underpaid: Cents = 0,
  is_overruled: Bool = false,
}

pub fn open_entries(state: State, audit_id: Str) -> List<Entry> {
  state.cases.keys_in(:under(audit_id)).filter_map(key => open_entry(state, key))
}

// Returns none unless the case has a review in the open round.
fn open_entry(state: State, key: CaseKey) -> Entry? {
  case = try state.cases.get(key)
  if not state.is_open(key.0, case.round) { return none }
  Entry { reviewer: case.reviewer, status: case.outcome.progress() }
}

fn closed_entry(found: Finding, review: Review) -> Entry {
  Entry {
    reviewer: review.reviewer,
    status: review.outcome.progress_at_closing(),
    overpaid: found.error_by(review, :overpaid) else 0,
    underpaid: found.error_by(review, :underpaid) else 0,
    is_overruled: review.outcome is :completed(cents)
      and found.reworked() != some(cents)
      and found.is_settled(),
  }
}

pub data Figures is Json {
  pending: Int,
  completed: Int,
  missing: Int,
  overpaid_cents: Int,
  underpaid_cents: Int,
  overruled: Int,
}

fn add_up(entries: [Entry]) -> Figures {
  Figures {
    pending: entries.count(entry => entry.status is :pending),
    completed: entries.count(entry => entry.status is :completed),
    missing: entries.count(entry => entry.status is :missing),
    overpaid_cents: entries.sum(entry => Int(entry.overpaid)),
    underpaid_cents: entries.sum(entry => Int(entry.underpaid)),
    overruled: entries.count(entry => entry.is_overruled),
  }
}

// `reviewer` is an account's id.
pub data Score { reviewer: Text, figures: Figures }
pub data Scores { scores: List<Score>, unassigned: Int }

// `closed` has the cases as they stood at the last closing, and `open` the reviews since then.
pub fn scores(closed: [Finding], open: [Entry]) -> Scores {
  entries =
    closed.flat_map(found => found.reviews.map(review => closed_entry(found, review))) + open
  groups = entries.group_by(entry => copy entry.reviewer)
  Scores {
    scores: groups.filter_map((reviewer, theirs) => {
      Score { reviewer: try reviewer, figures: add_up(theirs) }
    }),
    unassigned: open.count(entry => entry.reviewer is none),
  }
}

pub data Row is Json { name: Text, figures: format.Flat<Figures> }
pub data Scorecard is Json { reviewers: List<Row>, unassigned: Int }

pub fn Scores.with_names(self, accounts: Members) -> Scorecard {
  rows = @scores.map(score => Row {
    name: people.name_of(accounts, score.reviewer),
    figures: format.Flat(score.figures),
  })

  // Reviewers are all invited, so their names are ASCII.
  Scorecard { reviewers: rows.sorted_by(row => row.name.lower_ascii()), unassigned: @unassigned }
}
