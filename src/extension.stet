// The verdict on a sample, and if it's too small, how many more to draw from each band.
import ./estimate { Estimate, Stratum }
import ./findings { Direction }

// The most that an extension draws for the unverified totals, beyond what the margins call for.
const max_for_unverified = 100

// `undrawn` is how many of the band's claims aren't in the sample yet.
pub data BandResult { overpaid: Stratum, underpaid: Stratum, undrawn: Size }

// `draws` has a number for each band.
pub data Extension { draws: List<Size> }

// A sample that meets the target is sufficient, unless an amount needs a recheck to settle it. One
// that misses the target is extended if that would be enough, supposing that every new case is
// completed, and their errors vary as the earlier ones did. Otherwise it's inconclusive.
pub type Verdict = sufficient | recheck | extend(Extension) | inconclusive

// The word that a report gives.
pub table Verdict.word(self) -> Str {
  :sufficient   => "sufficient"
  :recheck      => "recheck"
  :extend(_)    => "extend"
  :inconclusive => "inconclusive"
}

// `room` is how many more cases the audit may have. `has_unsettled_amount` reads every review, so
// it's only called if it matters.
pub fn verdict(
  overpaid: Estimate,
  underpaid: Estimate,
  target: Int,
  bands: [BandResult],
  room: Size,
  has_unsettled_amount: fn() -> Bool,
) -> Verdict {
  if [overpaid, underpaid].all(total => meets(total.margin_cents, total.unverified_cents, target)) {
    return if has_unsettled_amount() { :recheck } else { :sufficient }
  }

  forecasts = bands.map(band => Forecast(band))
  draws = propose(forecasts, target, room)
  would_suffice = Direction.all.all(direction => {
    margin = total_margin(forecasts, draws, direction)
    meets(margin, total_unverified(forecasts, draws, direction), target)
  })

  if would_suffice { :extend(Extension { draws }) } else { :inconclusive }
}

fn meets(margin: Int?, unverified: Int, target: Int) -> Bool {
  margin is some(cents) and max(cents, unverified) <= target
}

// Adds one claim at a time, wherever it helps most, until both margins should meet the target, and
// then both unverified totals.
fn propose(forecasts: [Forecast], target: Int, room: Size) -> List<Size> {
  var draws = List.filled(forecasts.size, Size(0))
  for _ in 0..room {
    band = best_for_margins(forecasts, draws, target) else break
    draws[band] += 1
  }

  for _ in 0..min(max_for_unverified, room - draws.sum()) {
    band = best_for_unverified(forecasts, draws, target) else break
    draws[band] += 1
  }

  draws
}

// Returns the band to draw from next, or none if no draw is needed or none would help. One whose
// margin is unknown comes first.
fn best_for_margins(forecasts: [Forecast], draws: [Size], target: Int) -> Size? {
  directions = too_wide(forecasts, draws, target)
  var best: Size? = none, best_gain = 0.0
  for band, forecast in forecasts {
    if draws[band] >= forecast.band.undrawn { continue }
    if Direction.all.any(direction => forecast.margin(direction, draws[band]) is none) {
      return band
    }

    gain = directions.sum(direction => forecast.gain(direction, draws[band]))
    if gain > best_gain {
      best = band
      best_gain = gain
    }
  }

  best
}

// Returns the band that takes most off the totals that are over the target, and the lowest of any
// that tie. Returns none if neither is over, or no claim is left.
fn best_for_unverified(forecasts: [Forecast], draws: [Size], target: Int) -> Size? {
  directions =
    Direction.all.filter(direction => total_unverified(forecasts, draws, direction) > target)
  if directions.is_empty() { return none }
  var best: Size? = none, best_gain = 0
  for band, forecast in forecasts {
    if draws[band] >= forecast.band.undrawn { continue }
    gain = directions.sum(direction => {
      forecast.unverified(direction, draws[band]) - forecast.unverified(direction, draws[band] + 1)
    })

    // The amounts are rounded up, so a draw that takes nothing off may lead to one that does.
    if best is none or gain > best_gain {
      best = band
      best_gain = gain
    }
  }

  best
}

// The directions whose total would have a margin that's over the target. A total that has no margin
// isn't one, since narrowing its other bands wouldn't give it one.
fn too_wide(forecasts: [Forecast], draws: [Size], target: Int) -> List<Direction> {
  Direction.all.filter(direction => {
    total_margin(forecasts, draws, direction) is some(margin) and margin > target
  })
}

// Returns none if any band would have no margin.
fn total_margin(forecasts: [Forecast], draws: [Size], direction: Direction) -> Int? {
  var margins = List<Int>()
  for band, forecast in forecasts {
    margins.push(estimate.cents_up(try forecast.margin(direction, draws[band])))
  }

  estimate.combined_margin(margins)
}

fn total_unverified(forecasts: [Forecast], draws: [Size], direction: Direction) -> Int {
  List.filled_by(forecasts.size, band => forecasts[band].unverified(direction, draws[band])).sum()
}

// A band with its variances, which are too slow to work out again for each draw.
type Forecast { band: BandResult, overpaid_variance: F64, underpaid_variance: F64 }

fn Forecast.new(band: BandResult) -> Forecast {
  Forecast {
    band,
    overpaid_variance: band.overpaid.variance(),
    underpaid_variance: band.underpaid.variance(),
  }
}

// The band's margin after `more` reviews.
fn Forecast.margin(self, direction: Direction, more: Size) -> F64? {
  match direction {
    :overpaid => @band.overpaid.margin_after(more, @overpaid_variance)
    :underpaid => @band.underpaid.margin_after(more, @underpaid_variance)
  }
}

// The band's unverified amount after `more` reviews.
fn Forecast.unverified(self, direction: Direction, more: Size) -> Int {
  match direction {
    :overpaid => @band.overpaid.unverified_after(more)
    :underpaid => @band.underpaid.unverified_after(more)
  }
}

// How much the review after `more` takes off the square of the total's margin.
fn Forecast.gain(self, direction: Direction, more: Size) -> F64 {
  (some(margin), some(next)) = (@margin(direction, more), @margin(direction, more + 1))
    else panic("a margin that's known stays known")
  margin.powi(2) - next.powi(2)
}
