// Opening a round, by a draw or a recheck, and sharing its cases among the reviewers.
import error
import ./closed_round
import ./findings
import ./plan { max_sample }
import ./state { Case, CaseKey, Claim, ClaimKey, max_recheck_reviews, Review, State }

// Freezes the list and draws the first round. The supervisor says how many claims they sent, so
// that a lost batch can't shrink the period unnoticed.
pub fn freeze(edit state: State, audit_id: Str, claims_sent: Int, reviewers: [Text]) {
  audit = error.found(state.audits.get(audit_id))
  if audit.stage() is not :draft { fail error.conflict("the list is frozen", code: "frozen") }
  listed = state.claims.count_under(audit_id)
  if listed == 0 { fail error.conflict("the list is empty", code: "empty_list") }
  if listed != claims_sent {
    fail error.conflict("the list has {listed} claims", code: "wrong_count")
  }

  if audit.plan.typical_error_is_too_low(state.band_sizes(audit_id, audit.plan)) {
    fail error.conflict(
      "the typical error is below the mean payment, so start an audit with a higher typical error",
      code: "typical_error_too_low",
    )
  }

  due = claims_due(state, audit_id) else panic("a draft is due its first round")
  draw_round(edit state, audit_id, due, reviewers)
}

// Draws just what the last report asked for, so that nobody can keep drawing until they like the
// result.
pub fn extend(edit state: State, audit_id: Str, reviewers: [Text]) {
  audit = error.found(state.audits.get(audit_id))
  if audit.stage() is not :closed {
    fail error.conflict("an extension follows a closed round", code: "not_closed")
  }

  due = claims_due(state, audit_id)
    else fail error.conflict("the report doesn't call for an extension", code: "no_extension")
  draw_round(edit state, audit_id, due, reviewers)
}

// Gives every unsettled case one more review, so that nobody picks which findings are tried again.
pub fn recheck(edit state: State, audit_id: Str, reviewers: [Text]) {
  audit = error.found(state.audits.get(audit_id))
  if audit.stage() is not :closed {
    fail error.conflict("a recheck follows a closed round", code: "not_closed")
  }

  due = findings.unsettled_cases(state, audit_id)
  if due.is_empty() {
    fail error.conflict("every case is settled", code: "all_settled")
  }

  if state.recheck_reviews(audit_id) + due.size > max_recheck_reviews {
    fail error.conflict(
      "an audit's rechecks may add at most {max_recheck_reviews} reviews",
      code: "too_many_rechecks",
    )
  }

  round = open_round(edit state, audit_id)
  var queue = copy reviewers
  spec before = state.cases
  for done, key in due {
    invariant every id in queue { reviewers.has(id) }
    invariant every i in 0..done {
      state.cases.row(due[i]) is some(case) and case.round == round
    }

    invariant every other: CaseKey {
      state.cases.row(other) == before.row(other)
        or (due.has(other)
          and before.row(other) is some(was)
          and state.cases.row(other) is some(case)
          and is_recheck(was, case, round, reviewers))
    }

    was = state.cases.get(key) else panic("it was just found")
    if was.round >= round { panic("a case's reviews are all from earlier rounds") }
    var case = was.reopened(round)
    case.reviewer = next_reviewer(edit queue, id => case.may_go_to(id))
    state.cases.put(key, case)
  }
}

spec fn is_recheck(was: Case, case: Case, round: Int, reviewers: [Text]) -> Bool {
  was.round < case.round
    and case.round == round
    and case.decision == was.decision
    and case.outcome is :pending
    and case.earlier
      == was.earlier + [Review { round: was.round, reviewer: was.reviewer, outcome: was.outcome }]
    and if case.reviewer is some(id) { reviewers.has(id) and case.may_go_to(id) } else { true }
}

// Returns the new round's number.
fn open_round(edit state: State, audit_id: Str) -> Size {
  var audit = state.audits.get(audit_id) else panic("the caller has found the audit")
  audit.rounds_drawn += 1
  state.audits.put(audit_id, audit)
  audit.rounds_drawn
}

fn draw_round(edit state: State, audit_id: Str, due: [Claim], reviewers: [Text]) {
  round = open_round(edit state, audit_id)
  var queue = copy reviewers
  spec before = state.cases
  for done, drawn in due {
    invariant every id in queue { reviewers.has(id) }
    invariant every key: CaseKey {
      state.cases.row(key) == before.row(key)
        or (state.cases.row(key) is some(case)
          and (case.reviewer is none or any id in reviewers { case.reviewer == some(id) }))
    }

    invariant state.cases.count_in(:under(audit_id)) == before.count_in(:under(audit_id)) + done
    invariant every i in 0..done {
      state.cases.row((audit_id, due[i].id)) is some(case) and case.decision == due[i].decision
    }

    invariant every key: CaseKey {
      state.cases.row(key) == before.row(key)
        or (key.0 == audit_id and any i in 0..done { due[i].id == key.1 })
    }

    reviewer = next_reviewer(edit queue, id => id != drawn.decision.decided_by)
    state.cases.insert((audit_id, drawn.id), Case { round, decision: drawn.decision, reviewer })
  }
}

// The claims that the next round has to draw, or none if no round is due. They're in the order of
// their ids, so that who gets a case says nothing of its band.
pub fn claims_due(state: State, audit_id: Str) -> List<Claim>? {
  claim (result is none) == (sizes_due(state, audit_id) is none)

  // They're each band's lowest tickets, but for those that an earlier round drew.
  claim if result is some(due) and sizes_due(state, audit_id) is some(sizes) {
    every listed in due {
      state.cases.row((audit_id, listed.id)) is none and any band, size in sizes {
        any (_, drawn) in lowest_tickets(state, audit_id, band, size) { drawn == listed }
      }
    }
  }

  claim if result is some(due) and sizes_due(state, audit_id) is some(sizes) {
    every band, size in sizes {
      every (_, listed) in lowest_tickets(state, audit_id, band, size) {
        state.cases.row((audit_id, listed.id)) is not none or due.has(listed)
      }
    }
  }

  sizes = try sizes_due(state, audit_id)
  bands = List.filled_by(sizes.size, band => lowest_tickets(state, audit_id, band, sizes[band]))
  sample = bands.flat_map(rows => rows.map(row => copy row.1))
  prove every rows in bands {
    every at, row in rows { rows.map(one => one.1)[at] == row.1 }
  }

  prove every rows in bands {
    every row in rows { sample.has(row.1) }
  }

  new = sample.filter(listed => not state.cases.has((audit_id, listed.id)))
  prove every listed in sample {
    state.cases.row((audit_id, listed.id)) is not none or new.has(listed)
  }

  spec unsorted = new
  due = new.sorted_by(listed => listed.id[..])
  prove every listed in unsorted { due.has(listed) }
  due
}

// How large each band's sample has to be after the next round, or none if no round is due.
fn sizes_due(state: State, audit_id: Str) -> List<Int>? {
  claim match state.audits.row(audit_id) {
    some(audit) if audit.rounds_drawn == 0 =>
      result is some(sizes) and sizes == audit.plan.bands.map(band => Int(band.sample))
    some(audit) if audit.rounds_drawn == audit.rounds_closed => {
      closed = closed_round.find(state, audit_id)
      if closed.verdict() is :extend(asked) {
        result == some(closed.sizes_after(asked))
      } else {
        result is none
      }
    }
    else => result is none
  }

  audit = try state.audits.get(audit_id)
  match audit.stage() {
    :draft => audit.plan.bands.map(band => Int(band.sample))
    :open => none
    :closed => {
      closed = closed_round.find(state, audit_id) catch _ { panic("its last round is closed") }
      if closed.verdict() is :extend(asked) { closed.sizes_after(asked) } else { none }
    }
  }
}

// Returns `size` of a band's claims, or the whole band if that's smaller.
fn lowest_tickets(state: State, audit_id: Str, band: Int, size: Int) -> List<(ClaimKey, Claim)> {
  require 0 <= size <= max_sample
  claim result.size == min(size, state.claims.count_in(:under((audit_id, band))))
  claim result.all_distinct(row => row.0)
  claim every (key, listed) in result {
    key.0 == audit_id and key.1 == band and state.claims.row(key) == some(listed)
  }

  // No claim is passed over for one with a higher ticket.
  claim every key: ClaimKey {
    if key.0 == audit_id and key.1 == band and state.claims.row(key) is not none {
      result.any(row => row.0 == key) or result.all(row => row.0 < key)
    }
  }

  state.claims.all().under((audit_id, band)).limit(size).to_list()
}

// Returns the first in the queue who may take the case, and sends them to its back.
fn next_reviewer(edit queue: List<Text>, may_take: fn(Text) -> Bool) -> Text? {
  claim if result is some(reviewer) { may_take(reviewer) and (old queue).has(reviewer) }
  claim (result is none) == (old queue).all(reviewer => not may_take(reviewer))
  claim every id in queue { (old queue).has(id) }

  reviewer = queue.remove(try queue.find_where(may_take))
  queue.push(reviewer)
  reviewer
}

test "reviewers take turns, and one who is passed over is next" {
  var queue: List<Text> = ["ann", "bo", "cy"]
  turns = ["ann", "di", "di", "di"].map(
    decided_by => next_reviewer(edit queue, id => id != decided_by) else ""
  )
  expect turns == ["bo", "ann", "cy", "bo"]
}
