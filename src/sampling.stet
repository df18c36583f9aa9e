// Drawing a round of the sample, and sharing its cases among the reviewers.
import error
import ./report
import ./state { Case, Claim, State }

// Freezes the list and draws the first round. The supervisor says how many claims they sent, so
// that a lost batch can't shrink the period unnoticed.
pub fn freeze(edit state: State, audit_id: Str, claims_sent: Int, reviewers: [Text]) {
  audit = error.found(state.audits.get(audit_id))
  if audit.stage() is not :draft { fail error.conflict("the list is frozen", code: "frozen") }
  listed = state.claims.count_under(audit_id)
  if listed == 0 { fail error.conflict("the list is empty", code: "empty_list") }
  if listed != claims_sent {
    fail error.conflict("the list has {listed} claims", code: "wrong_count")
  }

  draw_round(edit state, audit_id, audit.plan.bands.map(band => Int(band.sample)), reviewers)
}

// Draws just what the last report asked for, so that nobody can keep drawing until they like the
// result.
pub fn extend(edit state: State, audit_id: Str, reviewers: [Text]) {
  audit = error.found(state.audits.get(audit_id))
  if audit.stage() is not :closed {
    fail error.conflict("an extension follows a closed round", code: "not_closed")
  }

  closed = report.closed_round(state, audit_id)
  :extend(extension) = closed.verdict()
    else fail error.conflict("the report doesn't call for an extension", code: "no_extension")
  draw_round(edit state, audit_id, closed.sizes_after(extension), reviewers)
}

// Brings each band's sample up to its size in `sizes`, or to the whole band if that's smaller.
fn draw_round(edit state: State, audit_id: Str, sizes: [Int], reviewers: [Text]) {
  var audit = state.audits.get(audit_id) else panic("the caller has found the audit")
  audit.rounds_drawn += 1
  round = audit.rounds_drawn
  state.audits.put(audit_id, audit)

  var queue = copy reviewers
  for drawn in lowest_tickets(state, audit_id, sizes) {
    if state.cases.has((audit_id, drawn.id)) { continue }  // An earlier round drew it.
    reviewer = next_reviewer(edit queue, drawn.decision.decided_by)
    state.cases.insert((audit_id, drawn.id), Case { round, decision: drawn.decision, reviewer })
  }
}

// The result is in the order of the ids, so that who gets a case says nothing of its band.
fn lowest_tickets(state: State, audit_id: Str, sizes: [Int]) -> List<Claim> {
  var drawn = List<Claim>()
  for band, size in sizes {
    drawn.append(state.claims.all().under((audit_id, band)).limit(size).values())
  }

  drawn.sort_by(listed => listed.id[..])
  drawn
}

// Returns the first in the queue who didn't make the decision, and sends them to its back.
fn next_reviewer(edit queue: List<Text>, decided_by: Str) -> Text? {
  claim if result is some(reviewer) { reviewer != decided_by and (old queue).has(reviewer) }
  claim (result is none) == (old queue).all(reviewer => reviewer == decided_by)

  reviewer = queue.remove(try queue.find_where(id => id != decided_by))
  queue.push(reviewer)
  reviewer
}

test "reviewers take turns, and one who is passed over is next" {
  var queue: List<Text> = ["ann", "bo", "cy"]
  turns = ["ann", "di", "di", "di"].map(decided_by => next_reviewer(edit queue, decided_by) else "")
  expect turns == ["bo", "ann", "cy", "bo"]
}
