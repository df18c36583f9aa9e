import random

fn estimate_of(claims: Size, errors: [Cents], stakes: [Cents] = []) -> Estimate {
  Stratum { claims, errors: copy errors, stakes: copy stakes, assumed_error: 10_000 }.estimate()
}

fn known(estimate_cents: Int, margin_cents: Int) -> Estimate {
  Estimate { estimate_cents, margin_cents, unverified_cents: 0 }
}

// The variance is 200,000,000 / 3, and 2 * 10,000^2 / 4 is added to it. So the margin is
// 3.182 * sqrt(100 * 96 * 116,666,667 / 4).
expect estimate_of(100, [0, 10_000, 10_000, 20_000]) == known(1_000_000, 1_683_757)

test "a half cent rounds up, and less rounds down" {
  expect estimate_of(3, [1, 0]).estimate_cents == 2
  expect estimate_of(4, [1, 0, 0]).estimate_cents == 1
}

test "a band that's empty or wholly reworked has no margin" {
  expect estimate_of(0, []) == known(0, 0)
  expect estimate_of(1, [7]) == known(7, 0) and estimate_of(2, [7, 500]) == known(507, 0)
}

test "too few reviews leave a figure unknown, for the band and for the total" {
  (unseen, seen_once) = (estimate_of(5, []), estimate_of(5, [7]))
  expect unseen == Estimate { estimate_cents: none, margin_cents: none, unverified_cents: 0 }
  expect seen_once == Estimate { estimate_cents: 35, margin_cents: none, unverified_cents: 0 }
  expect combine([known(1, 1), unseen]) == unseen
  expect combine([known(1, 1), seen_once])
    == Estimate { estimate_cents: 36, margin_cents: none, unverified_cents: 0 }
}

expect combine([known(10, 300), known(5, 400)]) == known(15, 500)

test "missing cases add an unverified amount, and leave the estimate and its margin alone" {
  expect estimate_of(100, [0, 10_000, 10_000, 20_000], stakes: [1, 0, 7])
    == Estimate { ..known(1_000_000, 1_683_757), unverified_cents: 115 }
  expect estimate_of(5, [], stakes: [7, 3])
    == Estimate { estimate_cents: none, margin_cents: none, unverified_cents: 25 }
}

test "a sample never promises certainty about claims that it didn't see" (
  errors: List<Cents>,
  unseen: u16,
) {
  expect estimate_of(errors.size + 1 + unseen, errors).margin_cents != 0
}

test "a clean sample's margin is near the rule of three" {
  // 100 clean reviews leave room for 3% of 10,000 claims to be $100 out.
  expect estimate_of(10_000, List.filled(100, 0)).margin_cents is some(2_700_000..=3_000_000)
}

test "the largest list and amounts don't overflow" {
  expect estimate_of(1_000_000, List.filled(10_000, 100_000_000)).estimate_cents
    == 100_000_000_000_000
  expect estimate_of(1_000_000, [], stakes: List.filled(10_000, 100_000_000)).unverified_cents
    == 100_000_000_000_000
  expect estimate_of(1_000_000, [0, 100_000_000]).margin_cents
    is some(635_000_000_000_000..=636_000_000_000_000)
}

test "t agrees with the published tables" {
  for (degrees, t) in [(21, 2.080), (25, 2.060), (30, 2.042), (60, 2.000), (120, 1.980)] {
    expect (student_t(degrees) - t).abs() < 0.001
  }
}

// This is what a margin is for, and it's checked here without the formula.
test "the margin covers the true total in at least 95% of samples" {
  (error_rate, sample_size) = (each(0.01, 0.1, 0.4), each(10, 40))
  var rng = random.new(1)
  bands = [(2_000, 10_000), (1_000, 30_000), (100, 200_000)].map(((claims, assumed_error)) => {
    errors = List.filled_by(claims, _ => {
      Cents(if rng.chance(error_rate) { rng.between(1, 2 * assumed_error) } else { 0 })
    })

    Stratum { claims, errors, stakes: [], assumed_error }
  })

  truth = bands.sum(band => band.errors.sum(cents => Int(cents)))
  var covered = 0
  for _ in 0..400 {
    samples = bands.map(band => Stratum { ..band, errors: rng.sample(band.errors, sample_size) })
    total = combine(samples.map(sample => sample.estimate()))
    miss = (total.estimate_cents else panic("it's known")) - truth
    if miss.abs() <= (total.margin_cents else panic("it's known")) { covered += 1 }
  }

  expect covered >= 380
}
