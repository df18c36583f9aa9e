// What a report's figures have to be, for the claims in report.stet. This is written from
// README.md's method, and calls none of the code that it judges.
part of report

spec fn is_band_report(closed: ClosedRound, band: Int, shown: BandReport) -> Bool {
  cases = closed.cases_in(band)
  (claims, completed) = (closed.band_sizes.get(band) else 0, completed_of(cases))
  (overpaid, underpaid) = (errors_of(cases, :overpaid), errors_of(cases, :underpaid))

  // No denial was overpaid, whether it was sampled or not.
  overpaid_is_right = if band == 0 {
    shown.overpaid.estimate_cents == some(0) and shown.overpaid.margin_cents == some(0)
  } else {
    is_scaled_up(shown.overpaid, claims, completed, overpaid)
  }

  closed.audit.plan.bands.get(band) is some(planned)
    and shown.from_cents == planned.from_cents
    and shown.claims == claims
    and shown.sample.drawn == cases.size
    and shown.sample.completed == completed
    and shown.sample.missing == shown.sample.drawn - completed
    and shown.sample.overpaid_cents == overpaid
    and shown.sample.underpaid_cents == underpaid
    and overpaid_is_right
    and is_scaled_up(shown.underpaid, claims, completed, underpaid)
    and shown.overpaid.unverified_cents == closed.unverified_in(band, :overpaid)
    and shown.underpaid.unverified_cents == closed.unverified_in(band, :underpaid)
}

// The estimate is `claims` times the mean error of the completed reviews, to the nearest cent. It
// takes one review to have an estimate, and two to have a margin, unless the band has no more.
spec fn is_scaled_up(shown: Estimate, claims: Int, completed: Int, errors: Int) -> Bool {
  is_nearest = match shown.estimate_cents {
    none => claims > 0 and completed == 0
    some(cents) if claims == 0 => cents == 0
    some(cents) => completed > 0 and 2 * (cents * completed - claims * errors).abs() <= completed
  }

  is_nearest and (shown.margin_cents is none) == (completed < min(claims, 2))
}

spec fn is_total(total: Estimate, bands: [Estimate]) -> Bool {
  adds_up = match total.estimate_cents {
    none => bands.any(band => band.estimate_cents is none)
    some(cents) => bands.all(band => band.estimate_cents is not none)
      and cents == bands.sum(band => band.estimate_cents else 0)
  }

  adds_up
    and (total.margin_cents is none) == bands.any(band => band.margin_cents is none)
    and total.unverified_cents == bands.sum(band => band.unverified_cents)
}

// The advice lists just the bands that are to be drawn from, each with its own number.
spec fn shows_draws(shown: Advice, plan: Plan, draws: [Size]) -> Bool {
  lists_each = every at, band in plan.bands {
    draws.get(at) == some(0) or any listed in shown.bands { is_draw(listed, band, draws.get(at)) }
  }

  lists_no_others = every listed in shown.bands {
    any at, band in plan.bands { is_draw(listed, band, draws.get(at)) }
  }

  lists_each and lists_no_others
}

spec fn is_draw(listed: BandToExtend, band: Band, draw: Size?) -> Bool {
  listed.from_cents == band.from_cents
    and draw is some(count)
    and count > 0
    and listed.draw == count
}
