// A closed round's report, which covers the earlier rounds too. It's worked out from reviews that
// can no longer change, so it reads the same whenever it's asked for.
part report_spec

import json { Json }
import server/members { Members }
import ./case_lines { Line }
import ./closed_round { ClosedRound, completed_of, errors_of }
import ./estimate { Estimate }
import ./extension { Extension }
import ./findings { Tally }
import ./lottery { Seed }
import ./plan { Band, Plan }

pub data BandReport is Json {
  from_cents: Int,
  claims: Int,
  sample: Tally,
  overpaid: Estimate,
  underpaid: Estimate,
}

pub data BandToExtend is Json { from_cents: Int, draw: Int }
pub data Advice is Json { bands: List<BandToExtend> }

pub data Report is Json {
  period: Text,
  round: Int,
  seed: Seed,
  claims: Int,
  sample: Tally,
  unsettled: Int,
  overpaid: Estimate,
  underpaid: Estimate,
  target_margin_cents: Int,
  verdict: Text,
  extension: Advice?,
  bands: List<BandReport>,
  cases: List<Line>,
}

fn band_report(closed: ClosedRound, band: Int) -> BandReport {
  claim is_band_report(closed, band, result)

  BandReport {
    from_cents: closed.audit.plan.bands[band].from_cents,
    claims: closed.band_sizes[band],
    sample: findings.tally(closed.found_in(band)),
    overpaid: closed.estimate(band, :overpaid),
    underpaid: closed.estimate(band, :underpaid),
  }
}

fn advice(plan: Plan, proposed: Extension) -> Advice {
  claim shows_draws(result, plan, proposed.draws)

  bands = List.filled_by(plan.bands.size, band => {
    BandToExtend { from_cents: plan.bands[band].from_cents, draw: proposed.draws[band] }
  })

  Advice { bands: bands.filter(band => band.draw > 0) }
}

pub fn report(closed: ClosedRound, accounts: Members) -> Report {
  // It's about this audit and round.
  claim result.period == closed.audit.plan.period and result.round == closed.round
  claim result.seed == closed.audit.seed
  claim result.target_margin_cents == closed.audit.plan.target_margin_cents

  // Each case has one line, and is counted once in the sample's sums.
  claim result.cases.size == closed.found.size
  claim every at, found in closed.found { case_lines.is_line_for(found, result.cases[at]) }
  claim result.unsettled == closed.found.count(found => not found.is_settled())
  claim result.sample.drawn == closed.found.size
  claim result.sample.completed == completed_of(closed.found)
  claim result.sample.completed + result.sample.missing == closed.found.size
  claim result.sample.overpaid_cents == closed.found.sum(found => max(findings.excess(found), 0))
  claim result.sample.underpaid_cents == closed.found.sum(found => max(-findings.excess(found), 0))

  // Each band's estimates come from its own size and cases, and the totals from those.
  claim result.bands.size == closed.band_sizes.size and result.claims == closed.band_sizes.sum()
  claim every band, shown in result.bands { is_band_report(closed, band, shown) }
  claim is_total(result.overpaid, result.bands.map(band => band.overpaid))
  claim is_total(result.underpaid, result.bands.map(band => band.underpaid))

  // However many other claims are reworked, they never make up for one that's missing.
  claim result.overpaid.unverified_cents == closed.unverified(:overpaid)
  claim result.underpaid.unverified_cents == closed.unverified(:underpaid)
  claim every found in closed.found {
    found.counted.outcome is :completed(_)
      or (result.overpaid.unverified_cents >= found.paid
        and result.underpaid.unverified_cents >= closed.audit.plan.typical_error_cents)
  }

  // The verdict is one of these two just when the sample meets the target.
  claim (result.verdict == "sufficient" or result.verdict == "recheck")
    == (result.overpaid.margin_cents is some(over)
      and result.underpaid.margin_cents is some(under)
      and max(over, under) <= closed.audit.plan.target_margin_cents
      and closed.unverified(:overpaid) <= closed.audit.plan.target_margin_cents
      and closed.unverified(:underpaid) <= closed.audit.plan.target_margin_cents)

  // A sufficient report never rests on one person's slip, since no settled amount is an outlier.
  claim if result.verdict == "sufficient" {
    every shown in result.cases { shown.reworked_cents is none or shown.settled }
  }

  claim if result.verdict == "recheck" {
    any found in closed.found {
      found.counted.outcome is :completed(_) and not found.is_settled()
    }
  }

  // The next round is drawn by `verdict` too, so it's just what the report asks for.
  claim result.verdict == closed.verdict().word()
  claim if closed.verdict() is :extend(proposed) {
    result.verdict == "extend"
      and result.extension is some(shown)
      and shows_draws(shown, closed.audit.plan, proposed.draws)
  } else {
    result.verdict != "extend" and result.extension is none
  }

  plan = closed.audit.plan
  verdict = closed.verdict()
  bands = List.filled_by(closed.band_sizes.size, band => band_report(closed, band))
  prove bands.map(band => band.overpaid) == closed.estimates(:overpaid)
  prove bands.map(band => band.underpaid) == closed.estimates(:underpaid)
  Report {
    period: plan.period,
    round: closed.round,
    seed: closed.audit.seed,
    claims: closed.band_sizes.sum(),
    sample: findings.tally(closed.found),
    unsettled: closed.found.count(one => not one.is_settled()),
    overpaid: closed.total(:overpaid),
    underpaid: closed.total(:underpaid),
    target_margin_cents: plan.target_margin_cents,
    verdict: verdict.word(),
    extension: if verdict is :extend(proposed) { advice(plan, proposed) } else { none },
    bands,
    cases: closed.found.map(one => case_lines.line(accounts, one)),
  }
}
