// What a closed round's cases come to, for the claims in closed_round.stet and report.stet. This is
// written from README.md's method, and calls none of the code that it judges.
part of closed_round

pub spec fn ClosedRound.cases_in(self, band: Int) -> [Finding] {
  @found.filter(found => @audit.plan.band_holds(band, found.paid))
}

pub spec fn completed_of(cases: [Finding]) -> Int {
  cases.count(found => found.counted.outcome is :completed(_))
}

pub spec fn errors_of(cases: [Finding], direction: Direction) -> Int {
  match direction {
    :overpaid => cases.sum(found => max(findings.excess(found), 0))
    :underpaid => cases.sum(found => max(-findings.excess(found), 0))
  }
}

// How much the missing cases of all bands could be hiding.
pub spec fn ClosedRound.unverified(self, direction: Direction) -> Int {
  range_list(0, @band_sizes.size).sum(band => @unverified_in(band, direction))
}

// The band's claims times its stakes, over its number drawn, rounded up.
pub spec fn ClosedRound.unverified_in(self, band: Int, direction: Direction) -> Int {
  cases = @cases_in(band)
  stakes = @stakes_of(cases, direction)
  if stakes == 0 {
    0
  } else {
    ((@band_sizes.get(band) else 0) * stakes).ceil_div(cases.size)
  }
}

spec fn ClosedRound.stakes_of(self, cases: [Finding], direction: Direction) -> Int {
  cases.sum(found => @stake_of(found, direction))
}

spec fn ClosedRound.stake_of(self, found: Finding, direction: Direction) -> Int {
  match (found.counted.outcome, direction) {
    (:completed(_), _) => 0
    (_, :overpaid) => found.paid
    (_, :underpaid) => @audit.plan.typical_error_cents
  }
}
