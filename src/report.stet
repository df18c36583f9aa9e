// A closed round's report, which covers the earlier rounds too. It's worked out from rows that can
// no longer change, so it reads the same whenever it's asked for.
import error
import json { Json }
import server/members { Members }
import ./findings { Finding, Tally }
import ./lottery { Seed }
import ./people
import ./plan { Cents }
import ./state { Audit, State }

pub data BandReport is Json { from_cents: Int, claims: Int, sample: Tally }

pub data Report is Json {
  period: Text,
  round: Int,
  seed: Seed,
  claims: Int,
  sample: Tally,
  bands: List<BandReport>,
  cases: List<Line>,
}

// All that a report is made from. `band_sizes` has how many claims each band has on the list.
pub data ClosedRound { audit: Audit, round: Int, band_sizes: List<Size>, found: List<Finding> }

// Reads the latest closed round, unless `wanted` names another.
pub fn closed_round(state: State, audit_id: Str, wanted: Int? = none) -> ClosedRound {
  audit = error.found(state.audits.get(audit_id))
  round = wanted else audit.rounds_closed
  if not (1 <= round <= audit.rounds_closed) {
    fail error.conflict("nothing is revealed until its round is closed", code: "not_closed")
  }

  band_sizes =
    List.filled_by(audit.plan.bands.size, band => Size(state.claims.count_under((audit_id, band))))
  ClosedRound { audit, round, band_sizes, found: findings.through_round(state, audit_id, round) }
}

pub fn report(closed: ClosedRound, accounts: Members) -> Report {
  plan = closed.audit.plan
  bands = List.filled_by(plan.bands.size, band => BandReport {
    from_cents: plan.bands[band].from_cents,
    claims: closed.band_sizes[band],
    sample: findings.tally(closed.found.filter(one => plan.band_of(one.paid) == band)),
  })

  Report {
    period: plan.period,
    round: closed.round,
    seed: closed.audit.seed,
    claims: closed.band_sizes.sum(),
    sample: findings.tally(closed.found),
    bands,
    cases: closed.found.map(one => line(accounts, one)),
  }
}

pub type Status = completed | missing

// A missing claim has a reason, and no amount but what it was paid.
pub data Line is Json {
  claim_id: Text,
  round: Int,
  decided_by: Text,
  reviewer: Text?,
  status: Status,
  missing_reason: Text?,
  paid_cents: Cents,
  reworked_cents: Cents?,
  overpaid_cents: Cents?,
  underpaid_cents: Cents?,
}

fn line(accounts: Members, found: Finding) -> Line {
  Line {
    claim_id: found.claim_id,
    round: found.case.round,
    decided_by: people.name_of(accounts, found.case.decision.decided_by),
    reviewer: found.case.reviewer.map(id => people.name_of(accounts, id)),
    status: if found.reworked() is none { :missing } else { :completed },
    missing_reason: match found.case.outcome {
      :pending => "Not reviewed before closing"
      :missing(reason) => copy reason
      :completed(_) => none
    },
    paid_cents: found.paid,
    reworked_cents: found.reworked(),
    overpaid_cents: found.error(:overpaid),
    underpaid_cents: found.error(:underpaid),
  }
}
