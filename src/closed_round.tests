// These tests run whole audits, extending each as its reports ask, and count how often the last
// report is sufficient, and covers the true totals. README.md has a table of the results.
import random { Rng }
import ./lottery { Seed }
import ./plan { Band, Plan }
import ./state { Outcome, Review }

// `sample` is each band's in the first round, and `lost` is the share of wrong decisions whose
// files can't be found.
data Office { max_weeks: Int, sample: Int, typical_error_dollars: Int, lost: F64 = 0.0 }
data Decided { paid: Cents, right: Cents, is_lost: Bool }

// A claim is for 1 to `max_weeks` weeks of $80 to $600. A fifth are denials, and 8% of those are
// wrong. 6% of the payments are wholly wrong, and 10% are out by up to half, either way.
fn Office.decide(self, edit rng: Rng) -> Decided {
  amount = rng.between(8_000, 60_000) * rng.between(1, @max_weeks)
  paid = if rng.chance(0.2) { 0 } else { amount }
  luck = rng.below(100)
  right = match (paid, luck) {
    (0, 0..=7) => amount
    (0, _) | (_, 0..=5) => 0
    (_, 6..=15) => paid + rng.between(-paid / 2, paid / 2)
    else => paid
  }

  Decided { paid, right, is_lost: rng.chance(@lost) and paid != right }
}

// Three bands split the payments into thirds, and the target is 3% of all that was paid.
fn Office.audit(self, list: [Decided]) -> Audit {
  payments = list.map(one => one.paid).filter(paid => paid > 0).sorted()
  floors = [0, 1, payments[payments.size / 3], payments[payments.size * 2 / 3]]
  plan = Plan {
    period: "2026",
    bands: floors.map(from_cents => Band { from_cents, sample: @sample }),
    target_margin_cents: payments.sum(paid => Int(paid)) * 3 / 100,
    typical_error_cents: @typical_error_dollars * 100,
  }

  seed = Seed { text: "unused", chosen_by: :service }
  Audit { plan, seed, created_by: "sue", created_at: Moment.epoch() }
}

// A recheck confirms each difference, and finds no lost file.
fn reviewed(decided: Decided) -> Finding {
  outcome: Outcome = if decided.is_lost { :missing("lost") } else { :completed(decided.right) }
  counted = Review { round: 1, reviewer: none, outcome }
  recheck = Review { ..counted, round: 2 }
  Finding {
    claim_id: "",
    drawn_in: 1,
    decided_by: "bo",
    paid: decided.paid,
    reviews: if decided.right == decided.paid { [counted] } else { [counted, recheck] },
    counted,
  }
}

// Each band's claims are in the order of the draw.
fn run_to_the_end(audit: Audit, bands: [List<Decided>]) -> ClosedRound {
  band_sizes = bands.map(claims => Size(claims.size))
  var sizes = audit.plan.bands.map(band => Int(band.sample))
  loop {
    var found = List<Finding>()
    for band, claims in bands { found.append(claims.first_items(sizes[band]).map(reviewed)) }
    closed = ClosedRound { audit, round: 1, band_sizes, found }
    match closed.verdict() {
      :sufficient | :recheck | :inconclusive => return closed
      :extend(asked) => sizes = closed.sizes_after(asked)
    }
  }
}

// Whether the truth is within the margin of the estimate, and whether it's within the margin plus
// the unverified amount.
fn covers(total: Estimate, truth: Int) -> (Bool, Bool) {
  (some(cents), some(margin)) =
    (total.estimate_cents, total.margin_cents) else return (false, false)
  miss = (cents - truth).abs()
  (miss <= margin, miss <= margin + total.unverified_cents)
}

data Ending { is_sufficient: Bool, overpaid: (Bool, Bool), underpaid: (Bool, Bool), cases: Int }

// The percentage of audits that were sufficient, and that covered each total in those two ways, and
// their mean number of cases. All are rounded down.
data Coverage { sufficient: Int, overpaid: (Int, Int), underpaid: (Int, Int), cases: Int }

fn percent(endings: [Ending], holds: fn(Ending) -> Bool) -> Int {
  100 * endings.count(holds) / endings.size
}

fn Office.coverage(self) -> Coverage {
  var rng = random.new(1)
  list = List.filled_by(20_000, _ => @decide(edit rng))
  audit = @audit(list)
  overpaid = list.sum(one => max(one.paid - one.right, 0))
  underpaid = list.sum(one => max(one.right - one.paid, 0))

  var bands = List.filled_by(4, band => list.filter(one => audit.plan.band_of(one.paid) == band))

  // The table is only of plans that the service allows.
  expect not audit.plan.typical_error_is_too_low(bands.map(claims => Size(claims.size)))
  for band, claims in bands {
    expect claims.all(one => one.paid <= 3 * audit.plan.assumed_error_in(band))
  }

  endings = List.filled_by(1_000, _ => {
    for edit claims in bands { rng.shuffle(edit claims) }
    last = run_to_the_end(audit, bands)
    Ending {
      is_sufficient: last.verdict() is :sufficient,
      overpaid: covers(last.total(:overpaid), overpaid),
      underpaid: covers(last.total(:underpaid), underpaid),
      cases: last.found.size,
    }
  })

  Coverage {
    sufficient: percent(endings, one => one.is_sufficient),
    overpaid: (percent(endings, one => one.overpaid.0), percent(endings, one => one.overpaid.1)),
    underpaid: (percent(endings, one => one.underpaid.0), percent(endings, one => one.underpaid.1)),
    cases: endings.sum(one => one.cases) / endings.size,
  }
}

// The figures are exact, so that README.md's table can't go stale when the method changes.
test "the margins cover 95% of whole audits if the typical error is the largest payment" {
  set_time_limit(2m)
  expect Office { max_weeks: 1, sample: 40, typical_error_dollars: 600 }.coverage()
    == Coverage { sufficient: 100, overpaid: (99, 99), underpaid: (100, 100), cases: 588 }
  expect Office { max_weeks: 26, sample: 15, typical_error_dollars: 15_600 }.coverage()
    == Coverage { sufficient: 100, overpaid: (99, 99), underpaid: (100, 100), cases: 1_001 }
}

test "the margins just about cover 95% if it's the mean payment, or the first round is large" {
  set_time_limit(2m)
  expect Office { max_weeks: 1, sample: 40, typical_error_dollars: 340 }.coverage()
    == Coverage { sufficient: 100, overpaid: (97, 97), underpaid: (99, 99), cases: 457 }
  expect Office { max_weeks: 26, sample: 15, typical_error_dollars: 4_600 }.coverage()
    == Coverage { sufficient: 100, overpaid: (95, 95), underpaid: (97, 97), cases: 543 }
  expect Office { max_weeks: 26, sample: 200, typical_error_dollars: 2_636 }.coverage()
    == Coverage { sufficient: 100, overpaid: (94, 94), underpaid: (96, 96), cases: 800 }
}

test "the margins can fall short of 95% with the lowest typical error that's allowed" {
  set_time_limit(2m)
  expect Office { max_weeks: 1, sample: 40, typical_error_dollars: 227 }.coverage()
    == Coverage { sufficient: 100, overpaid: (96, 96), underpaid: (96, 96), cases: 414 }
  expect Office { max_weeks: 26, sample: 15, typical_error_dollars: 2_636 }.coverage()
    == Coverage { sufficient: 100, overpaid: (93, 93), underpaid: (93, 93), cases: 467 }
}

test "if wrong decisions go missing, it takes the unverified amount to cover the truth" {
  set_time_limit(2m)
  expect Office { max_weeks: 1, sample: 40, typical_error_dollars: 600, lost: 0.5 }.coverage()
    == Coverage { sufficient: 0, overpaid: (86, 100), underpaid: (99, 100), cases: 241 }
  expect Office { max_weeks: 26, sample: 15, typical_error_dollars: 4_600, lost: 0.5 }.coverage()
    == Coverage { sufficient: 0, overpaid: (45, 100), underpaid: (87, 100), cases: 371 }
  expect Office { max_weeks: 26, sample: 15, typical_error_dollars: 4_600, lost: 0.1 }.coverage()
    == Coverage { sufficient: 98, overpaid: (90, 98), underpaid: (96, 100), cases: 529 }
}
