// A closed round's report, which covers the earlier rounds too. It's worked out from reviews that
// can no longer change, so it reads the same whenever it's asked for.
part report_spec

import error
import json { Json }
import server/members { Members }
import ./case_lines { Line }
import ./estimate { Estimate, Stratum }
import ./extension { BandResult, Extension, Verdict }
import ./findings { Direction, Finding, Tally }
import ./lottery { Seed }
import ./plan { Band, Cents, denials, max_sample, Plan }
import ./state { Audit, State }

pub data BandReport is Json {
  from_cents: Int,
  claims: Int,
  sample: Tally,
  overpaid: Estimate,
  underpaid: Estimate,
}

pub data BandToExtend is Json { from_cents: Int, draw: Int }
pub data Advice is Json { bands: List<BandToExtend> }

pub data Report is Json {
  period: Text,
  round: Int,
  seed: Seed,
  claims: Int,
  sample: Tally,
  unsettled: Int,
  overpaid: Estimate,
  underpaid: Estimate,
  target_margin_cents: Int,
  verdict: Text,
  extension: Advice?,
  bands: List<BandReport>,
  cases: List<Line>,
}

// All that a report is made from. `band_sizes` has how many claims each band has on the list.
pub data ClosedRound { audit: Audit, round: Int, band_sizes: List<Size>, found: List<Finding> }
  where band_sizes.size == audit.plan.bands.size

// Reads the latest closed round, unless `wanted` names another.
pub fn closed_round(state: State, audit_id: Str, wanted: Int? = none) -> ClosedRound {
  claim succeeds
    == (state.audits.row(audit_id) is some(audit)
      and 1 <= (wanted else audit.rounds_closed) <= audit.rounds_closed)

  claim if succeeds {
    state.audits.row(audit_id) == some(result.audit)
      and result.round == (wanted else result.audit.rounds_closed)
      and findings.has_each_case_once(result.found, state, audit_id, result.round)
  }

  claim if succeeds {
    result.band_sizes.size == result.audit.plan.bands.size
      and every band, size in result.band_sizes {
        size == state.claims.count_in(:under((audit_id, band)))
      }
  }

  audit = error.found(state.audits.get(audit_id))
  round = wanted else audit.rounds_closed
  if not (1 <= round <= audit.rounds_closed) {
    fail error.conflict("nothing is revealed until its round is closed", code: "not_closed")
  }

  band_sizes = state.band_sizes(audit_id, audit.plan)
  ClosedRound { audit, round, band_sizes, found: findings.through_round(state, audit_id, round) }
}

fn ClosedRound.found_in(self, band: Int) -> List<Finding> {
  claim result == @cases_in(band)

  @found.filter(one => @audit.plan.band_of(one.paid) == band)
}

// A missing claim adds a stake here and no error, not even a 0.
fn ClosedRound.stratum(self, band: Int, direction: Direction) -> Stratum {
  claim if band == denials and direction is :overpaid {
    result.claims == 0 and result.errors.is_empty() and result.stakes.is_empty()
  } else {
    result.claims == @band_sizes[band]
      and result.errors.size == completed_of(@cases_in(band))
      and result.errors.sum() == errors_of(@cases_in(band), direction)
      and result.errors.size + result.stakes.size == @cases_in(band).size
      and result.stakes.sum() == @stakes_of(@cases_in(band), direction)
  }

  assumed_error = @audit.plan.assumed_error_in(band)

  // A denial can't have been overpaid, so there's nothing to estimate.
  if band == denials and direction is :overpaid {
    return Stratum { claims: 0, errors: [], stakes: [], assumed_error }
  }

  found = @found_in(band)
  Stratum {
    claims: @band_sizes[band],
    errors: errors_in(found, direction),
    stakes: @stakes_in(found, direction),
    assumed_error,
  }
}

fn errors_in(cases: [Finding], direction: Direction) -> List<Cents> {
  claim result.size == completed_of(cases) and result.sum() == errors_of(cases, direction)

  cases.filter_map(one => one.error(direction))
}

fn ClosedRound.stakes_in(self, cases: [Finding], direction: Direction) -> List<Cents> {
  claim result.size == cases.size - completed_of(cases)
  claim result.sum() == @stakes_of(cases, direction)

  cases.filter_map(one => one.stake(direction, @audit.plan.typical_error_cents))
}

fn ClosedRound.estimate(self, band: Int, direction: Direction) -> Estimate {
  claim result == @stratum(band, direction).estimate()
  claim result.unverified_cents == @unverified_in(band, direction)
  claim result.unverified_cents >= @stakes_of(@cases_in(band), direction)

  prove if band == denials { @stakes_of(@cases_in(band), :overpaid) == 0 }
  @stratum(band, direction).estimate()
}

fn ClosedRound.band_report(self, band: Int) -> BandReport {
  claim @is_band_report(band, result)

  BandReport {
    from_cents: @audit.plan.bands[band].from_cents,
    claims: @band_sizes[band],
    sample: findings.tally(@found_in(band)),
    overpaid: @estimate(band, :overpaid),
    underpaid: @estimate(band, :underpaid),
  }
}

fn ClosedRound.estimates(self, direction: Direction) -> List<Estimate> {
  List.filled_by(@band_sizes.size, band => @estimate(band, direction))
}

fn ClosedRound.total(self, direction: Direction) -> Estimate {
  claim result.unverified_cents == @unverified(direction)
  claim every found in @found { result.unverified_cents >= @stake_of(found, direction) }

  bands = @estimates(direction)
  prove every found in @found {
    bands[@audit.plan.band_of(found.paid)].unverified_cents >= @stake_of(found, direction)
  } by {
    spec cases = @cases_in(@audit.plan.band_of(found.paid))
    prove cases.has(found)
    prove @stakes_of(cases, direction) >= @stake_of(found, direction)
  }

  estimate.combine(bands)
}

pub fn ClosedRound.verdict(self) -> Verdict {
  claim (result is :sufficient | :recheck)
    == (@total(:overpaid).margin_cents is some(over)
      and @total(:underpaid).margin_cents is some(under)
      and max(over, under) <= @audit.plan.target_margin_cents
      and @total(:overpaid).unverified_cents <= @audit.plan.target_margin_cents
      and @total(:underpaid).unverified_cents <= @audit.plan.target_margin_cents)

  claim if result is :sufficient | :recheck {
    (result is :recheck) == @found.any(one => one.has_unsettled_amount())
  }

  bands = List.filled_by(@band_sizes.size, band => BandResult {
    overpaid: @stratum(band, :overpaid),
    underpaid: @stratum(band, :underpaid),
    undrawn: @band_sizes[band] - @found_in(band).size,
  })

  extension.verdict(
    @total(:overpaid),
    @total(:underpaid),
    @audit.plan.target_margin_cents,
    bands,
    room: max_sample - @found.size,
    has_unsettled_amount: @found.any(one => one.has_unsettled_amount()),
  )
}

// How many claims each band's sample has once these are drawn too.
pub fn ClosedRound.sizes_after(self, extended: Extension) -> List<Int> {
  claim result.size == @band_sizes.size
  claim every band, size in result { size == @cases_in(band).size + extended.draws[band] }

  List.filled_by(@band_sizes.size, band => @found_in(band).size + extended.draws[band])
}

fn advice(plan: Plan, proposed: Extension) -> Advice {
  claim shows_draws(result, plan, proposed.draws)

  bands = List.filled_by(plan.bands.size, band => {
    BandToExtend { from_cents: plan.bands[band].from_cents, draw: proposed.draws[band] }
  })

  Advice { bands: bands.filter(band => band.draw > 0) }
}

pub fn report(closed: ClosedRound, accounts: Members) -> Report {
  claim result.period == closed.audit.plan.period and result.round == closed.round
  claim result.seed == closed.audit.seed
  claim result.target_margin_cents == closed.audit.plan.target_margin_cents
  claim result.cases.size == closed.found.size
  claim every at, found in closed.found { case_lines.is_line_for(found, result.cases[at]) }
  claim result.unsettled == closed.found.count(found => not found.is_settled())
  claim result.sample.drawn == closed.found.size
  claim result.sample.completed == completed_of(closed.found)
  claim result.sample.completed + result.sample.missing == closed.found.size
  claim result.sample.overpaid_cents == closed.found.sum(found => max(findings.excess(found), 0))
  claim result.sample.underpaid_cents == closed.found.sum(found => max(-findings.excess(found), 0))
  claim (result.verdict == "sufficient" or result.verdict == "recheck")
    == (result.overpaid.margin_cents is some(over)
      and result.underpaid.margin_cents is some(under)
      and max(over, under) <= closed.audit.plan.target_margin_cents
      and closed.unverified(:overpaid) <= closed.audit.plan.target_margin_cents
      and closed.unverified(:underpaid) <= closed.audit.plan.target_margin_cents)

  claim result.overpaid.unverified_cents == closed.unverified(:overpaid)
  claim result.underpaid.unverified_cents == closed.unverified(:underpaid)

  // However many other claims are reworked, they never make up for one that's missing.
  claim every found in closed.found {
    found.counted.outcome is :completed(_)
      or (result.overpaid.unverified_cents >= found.paid
        and result.underpaid.unverified_cents >= closed.audit.plan.typical_error_cents)
  }

  claim if result.verdict == "sufficient" {
    every found in closed.found {
      found.counted.outcome is :completed(_) or found.paid <= result.target_margin_cents
    }
  }

  // A sufficient report never rests on one person's slip, since no settled amount is an outlier.
  claim if result.verdict == "sufficient" {
    every shown in result.cases { shown.reworked_cents is none or shown.settled }
  }

  claim if result.verdict == "recheck" {
    any found in closed.found {
      found.counted.outcome is :completed(_) and not found.is_settled()
    }
  }

  // Each band's estimates come from its own size and cases, and the totals from those.
  claim result.bands.size == closed.band_sizes.size and result.claims == closed.band_sizes.sum()
  claim every band, shown in result.bands { closed.is_band_report(band, shown) }
  claim is_total(result.overpaid, result.bands.map(band => band.overpaid))
  claim is_total(result.underpaid, result.bands.map(band => band.underpaid))

  // The next round is drawn by `verdict` too, so it's just what the report asks for.
  claim result.verdict == closed.verdict().word()
  claim if closed.verdict() is :extend(proposed) {
    result.verdict == "extend"
      and result.extension is some(shown)
      and shows_draws(shown, closed.audit.plan, proposed.draws)
  } else {
    result.verdict != "extend" and result.extension is none
  }

  plan = closed.audit.plan
  verdict = closed.verdict()
  bands = List.filled_by(closed.band_sizes.size, band => closed.band_report(band))
  prove bands.map(band => band.overpaid) == closed.estimates(:overpaid)
  prove bands.map(band => band.underpaid) == closed.estimates(:underpaid)
  Report {
    period: plan.period,
    round: closed.round,
    seed: closed.audit.seed,
    claims: closed.band_sizes.sum(),
    sample: findings.tally(closed.found),
    unsettled: closed.found.count(one => not one.is_settled()),
    overpaid: closed.total(:overpaid),
    underpaid: closed.total(:underpaid),
    target_margin_cents: plan.target_margin_cents,
    verdict: verdict.word(),
    extension: if verdict is :extend(proposed) { advice(plan, proposed) } else { none },
    bands,
    cases: closed.found.map(one => case_lines.line(accounts, one)),
  }
}
