// How each of an audit's reviewers is getting on.
import format
import json { Json }
import server/members { Members }
import ./findings { Finding }
import ./people
import ./state { CaseKey, Progress, Review, State }

// What one review adds to its reviewer's figures.
pub data Entry { reviewer: Text?, status: Progress }

pub fn open_entries(state: State, audit_id: Str) -> List<Entry> {
  state.cases.keys_in(:under(audit_id)).filter_map(key => open_entry(state, key))
}

// Returns none unless the case has a review in the open round.
fn open_entry(state: State, key: CaseKey) -> Entry? {
  case = try state.cases.get(key)
  if not state.is_open(key.0, case.round) { return none }
  Entry { reviewer: case.reviewer, status: case.outcome.progress() }
}

fn closed_entry(review: Review) -> Entry {
  Entry { reviewer: review.reviewer, status: review.outcome.progress_at_closing() }
}

pub data Figures is Json { pending: Int, completed: Int, missing: Int }

fn add_up(entries: [Entry]) -> Figures {
  Figures {
    pending: entries.count(entry => entry.status is :pending),
    completed: entries.count(entry => entry.status is :completed),
    missing: entries.count(entry => entry.status is :missing),
  }
}

// `reviewer` is an account's id.
pub data Score { reviewer: Text, figures: Figures }
pub data Scores { scores: List<Score>, unassigned: Int }

// `closed` has the cases as they stood at the last closing, and `open` the reviews since then.
pub fn scores(closed: [Finding], open: [Entry]) -> Scores {
  entries = closed.flat_map(found => found.reviews.map(review => closed_entry(review))) + open
  groups = entries.group_by(entry => copy entry.reviewer)
  Scores {
    scores: groups.filter_map((reviewer, theirs) => {
      Score { reviewer: try reviewer, figures: add_up(theirs) }
    }),
    unassigned: open.count(entry => entry.reviewer is none),
  }
}

pub data Row is Json { name: Text, figures: format.Flat<Figures> }
pub data Scorecard is Json { reviewers: List<Row>, unassigned: Int }

pub fn Scores.with_names(self, accounts: Members) -> Scorecard {
  rows = @scores.map(score => Row {
    name: people.name_of(accounts, score.reviewer),
    figures: format.Flat(score.figures),
  })

  // Reviewers are all invited, so their names are ASCII.
  Scorecard { reviewers: rows.sorted_by(row => row.name.lower_ascii()), unassigned: @unassigned }
}
