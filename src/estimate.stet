// Scaling a sample's errors up to the whole list, with 95% margins of error.
import json { Json }
import ./plan { Cents }

// One band's errors in one direction. `errors` has one for each completed review, and most are 0.
// `stakes` has one for each missing case, which is the error that it could be hiding.
pub data Stratum { claims: Size, errors: List<Cents>, stakes: List<Cents>, assumed_error: Cents }
  where errors.size + stakes.size <= claims

// The estimate is none until a review is completed, and the margin until two are, unless that's
// the whole band. Both go by the completed reviews alone, and `unverified_cents` is how much the
// missing cases could be hiding.
pub data Estimate { estimate_cents: Int?, margin_cents: Int?, unverified_cents: Int }
pub Estimate is Json { writes_null = true }

pub fn Stratum.estimate(self) -> Estimate {
  claim (result.margin_cents is none) == (@errors.size < min(@claims, 2))
  claim if @errors.size == @claims { result.margin_cents == some(0) }
  claim result.unverified_cents >= @stakes.sum()
  claim result.unverified_cents
    == if @stakes.sum() == 0 {
      0
    } else {
      (@claims * @stakes.sum()).ceil_div(@errors.size + @stakes.size)
    }

  margin = @margin_after(0, @variance())
  Estimate {
    estimate_cents: @scaled_up(),
    margin_cents: margin.map(exact => cents_up(exact)),
    unverified_cents: @unverified_after(0),
  }
}

// The stakes, scaled up to the whole band, if `more` cases were drawn and completed.
pub fn Stratum.unverified_after(self, more: Size) -> Int {
  at_stake = @stakes.sum(cents => Int(cents))
  drawn = @errors.size + @stakes.size + more
  if at_stake == 0 { 0 } else { (@claims * at_stake).ceil_div(drawn) }
}

// The reviews' mean error times the number of claims, to the nearest cent.
fn Stratum.scaled_up(self) -> Int? {
  claim (result is none) == (@claims > 0 and @errors.is_empty())
  claim if result is some(cents) {
    2 * (cents * @errors.size - @claims * @errors.sum()).abs() <= @errors.size
  }

  // It's never less than was actually found, and it's exactly that if every claim was reworked.
  claim if result is some(cents) { cents >= @errors.sum() }
  claim if @errors.size == @claims { result is some(cents) and cents == @errors.sum() }

  if @claims == 0 { return 0 }
  if @errors.is_empty() { return none }
  found = @errors.sum(cents => Int(cents))
  (2 * @claims * found + @errors.size) / (2 * @errors.size)
}

// The sample variance of the errors, or 0 if there are too few to have one.
pub fn Stratum.variance(self) -> F64 {
  if @errors.size < 2 { return 0.0 }
  mean = F64(@errors.sum(cents => Int(cents))) / F64(@errors.size)
  @errors.sum(cents => (F64(cents) - mean).powi(2)) / F64(@errors.size - 1)
}

// The margin in cents, if `more` reviews were completed and all the errors had this variance.
pub fn Stratum.margin_after(self, more: Size, variance: F64) -> F64? {
  completed = @errors.size + more
  if completed >= @claims { return 0.0 }
  if completed < 2 { return none }

  // Errors are rare, so a sample can find none by luck, and its own variance would then promise
  // certainty. This adds what two more errors of the assumed size would, which for a clean sample
  // comes close to the "rule of three".
  cautious = variance + 2.0 * F64(@assumed_error).powi(2) / F64(completed)
  unseen = F64(@claims - completed)
  student_t(completed - 1) * (F64(@claims) * unseen * cautious / F64(completed)).sqrt()
}

// The estimate for all bands. Theirs are rounded first, so that a report adds up to the cent.
pub fn combine(bands: [Estimate]) -> Estimate {
  claim (result.estimate_cents is none) == bands.any(band => band.estimate_cents is none)
  claim (result.margin_cents is none) == bands.any(band => band.margin_cents is none)
  claim if result.estimate_cents is some(cents) {
    cents == bands.sum(band => band.estimate_cents else 0)
  }

  claim result.unverified_cents == bands.sum(band => band.unverified_cents)

  total = bands.sum(band => band.estimate_cents else 0)
  margin = combined_margin(bands.filter_map(band => band.margin_cents))
  Estimate {
    estimate_cents: if bands.all(band => band.estimate_cents is not none) { total } else { none },
    margin_cents: if bands.all(band => band.margin_cents is not none) { margin } else { none },
    unverified_cents: bands.sum(band => band.unverified_cents),
  }
}

// The bands are sampled independently, so their margins add as squares.
pub fn combined_margin(margins: [Int]) -> Int {
  cents_up(margins.sum(margin => F64(margin).powi(2)).sqrt())
}

pub fn cents_up(margin: F64) -> Int {
  margin.ceil().to_int() else panic("the limits on claims and amounts keep a margin in range")
}

const t_table = [
  12.706, 4.303, 3.182, 2.776, 2.571, 2.447, 2.365, 2.306, 2.262, 2.228,
  2.201, 2.179, 2.160, 2.145, 2.131, 2.120, 2.110, 2.101, 2.093, 2.086,
]

// The two-sided 95% point of Student's t. Past the table, its series is right to three places.
fn student_t(degrees_of_freedom: Int) -> F64 {
  require degrees_of_freedom >= 1

  degrees = F64(degrees_of_freedom)
  t_table.get(degrees_of_freedom - 1) else (1.96 + 2.372 / degrees + 2.823 / degrees.powi(2))
}
