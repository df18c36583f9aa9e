test "a payment on a boundary belongs to the band that begins there" {
  bands = [0, 1, 20_000].map(from_cents => Band { from_cents, sample: 2 })
  plan = Plan { period: "2026", bands, target_margin_cents: 0, typical_error_cents: 10_000 }
  expect [0, 1, 19_999, 20_000, max_cents].map(paid => plan.band_of(paid)) == [0, 1, 1, 2, 2]
}
