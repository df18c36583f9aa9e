// A closed round's estimates and verdict, which cover the earlier rounds too. Its report shows
// them, and the next draw goes by them.
part closed_round_spec

import error
import ./estimate { Estimate, Stratum }
import ./extension { BandResult, Extension, Verdict }
import ./findings { Direction, Finding }
import ./plan { Cents, denials, max_sample }
import ./state { Audit, State }

// All that a report is made from. `band_sizes` has how many claims each band has on the list.
pub data ClosedRound { audit: Audit, round: Int, band_sizes: List<Size>, found: List<Finding> }
  where band_sizes.size == audit.plan.bands.size

// Reads the latest closed round, unless `wanted` names another.
pub fn find(state: State, audit_id: Str, wanted: Int? = none) -> ClosedRound {
  claim succeeds
    == (state.audits.row(audit_id) is some(audit)
      and 1 <= (wanted else audit.rounds_closed) <= audit.rounds_closed)

  claim if succeeds {
    state.audits.row(audit_id) == some(result.audit)
      and result.round == (wanted else result.audit.rounds_closed)
      and findings.has_each_case_once(result.found, state, audit_id, result.round)
  }

  claim if succeeds {
    result.band_sizes.size == result.audit.plan.bands.size
      and every band, size in result.band_sizes {
        size == state.claims.count_in(:under((audit_id, band)))
      }
  }

  audit = error.found(state.audits.get(audit_id))
  round = wanted else audit.rounds_closed
  if not (1 <= round <= audit.rounds_closed) {
    fail error.conflict("nothing is revealed until its round is closed", code: "not_closed")
  }

  band_sizes = state.band_sizes(audit_id, audit.plan)
  ClosedRound { audit, round, band_sizes, found: findings.through_round(state, audit_id, round) }
}

pub fn ClosedRound.found_in(self, band: Int) -> List<Finding> {
  claim result == @cases_in(band)

  @found.filter(one => @audit.plan.band_of(one.paid) == band)
}

// A missing claim adds a stake here and no error, not even a 0.
fn ClosedRound.stratum(self, band: Int, direction: Direction) -> Stratum {
  claim if band == denials and direction is :overpaid {
    result.claims == 0 and result.errors.is_empty() and result.stakes.is_empty()
  } else {
    result.claims == @band_sizes[band]
      and result.errors.size == completed_of(@cases_in(band))
      and result.errors.sum() == errors_of(@cases_in(band), direction)
      and result.errors.size + result.stakes.size == @cases_in(band).size
      and result.stakes.sum() == @stakes_of(@cases_in(band), direction)
  }

  assumed_error = @audit.plan.assumed_error_in(band)

  // A denial can't have been overpaid, so there's nothing to estimate.
  if band == denials and direction is :overpaid {
    return Stratum { claims: 0, errors: [], stakes: [], assumed_error }
  }

  found = @found_in(band)
  Stratum {
    claims: @band_sizes[band],
    errors: errors_in(found, direction),
    stakes: @stakes_in(found, direction),
    assumed_error,
  }
}

fn errors_in(cases: [Finding], direction: Direction) -> List<Cents> {
  claim result.size == completed_of(cases) and result.sum() == errors_of(cases, direction)

  cases.filter_map(one => one.error(direction))
}

fn ClosedRound.stakes_in(self, cases: [Finding], direction: Direction) -> List<Cents> {
  claim result.size == cases.size - completed_of(cases)
  claim result.sum() == @stakes_of(cases, direction)

  cases.filter_map(one => one.stake(direction, @audit.plan.typical_error_cents))
}

pub fn ClosedRound.estimate(self, band: Int, direction: Direction) -> Estimate {
  claim result == @stratum(band, direction).estimate()
  claim result.unverified_cents == @unverified_in(band, direction)
  claim result.unverified_cents >= @stakes_of(@cases_in(band), direction)

  prove if band == denials { @stakes_of(@cases_in(band), :overpaid) == 0 }
  @stratum(band, direction).estimate()
}

pub fn ClosedRound.estimates(self, direction: Direction) -> List<Estimate> {
  List.filled_by(@band_sizes.size, band => @estimate(band, direction))
}

pub fn ClosedRound.total(self, direction: Direction) -> Estimate {
  claim result.unverified_cents == @unverified(direction)
  claim every found in @found { result.unverified_cents >= @stake_of(found, direction) }

  bands = @estimates(direction)
  prove every found in @found {
    bands[@audit.plan.band_of(found.paid)].unverified_cents >= @stake_of(found, direction)
  } by {
    spec cases = @cases_in(@audit.plan.band_of(found.paid))
    prove cases.has(found)
    prove @stakes_of(cases, direction) >= @stake_of(found, direction)
  }

  estimate.combine(bands)
}

pub fn ClosedRound.verdict(self) -> Verdict {
  claim (result is :sufficient | :recheck)
    == (@total(:overpaid).margin_cents is some(over)
      and @total(:underpaid).margin_cents is some(under)
      and max(over, under) <= @audit.plan.target_margin_cents
      and @total(:overpaid).unverified_cents <= @audit.plan.target_margin_cents
      and @total(:underpaid).unverified_cents <= @audit.plan.target_margin_cents)

  claim if result is :sufficient | :recheck {
    (result is :recheck) == @found.any(one => one.has_unsettled_amount())
  }

  bands = List.filled_by(@band_sizes.size, band => BandResult {
    overpaid: @stratum(band, :overpaid),
    underpaid: @stratum(band, :underpaid),
    undrawn: @band_sizes[band] - @found_in(band).size,
  })

  extension.verdict(
    @total(:overpaid),
    @total(:underpaid),
    @audit.plan.target_margin_cents,
    bands,
    room: max_sample - @found.size,
    has_unsettled_amount: () => @found.any(one => one.has_unsettled_amount()),
  )
}

// How many claims each band's sample has once these are drawn too.
pub fn ClosedRound.sizes_after(self, extended: Extension) -> List<Int> {
  claim result.size == @band_sizes.size
  claim every band, size in result { size == @cases_in(band).size + extended.draws[band] }

  List.filled_by(@band_sizes.size, band => @found_in(band).size + extended.draws[band])
}
