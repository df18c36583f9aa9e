import ./plan { Cents }

// Each missing case has $1 at stake.
fn stratum(claims: Size, errors: [Cents], missing: Size) -> Stratum {
  Stratum { claims, errors: copy errors, stakes: List.filled(missing, 100), assumed_error: 100 }
}

// A band in which `errors` were overpaid, `missing` more were drawn, and nothing was underpaid.
fn band(claims: Size, errors: [Cents], missing: Size = 0) -> BandResult {
  BandResult {
    overpaid: stratum(claims, errors, missing),
    underpaid: stratum(claims, List.filled(errors.size, 0), missing),
    undrawn: claims - errors.size - missing,
  }
}

fn judge(bands: [BandResult], target: Int, room: Size = 10_000) -> Verdict {
  overpaid = estimate.combine(bands.map(one => one.overpaid.estimate()))
  underpaid = estimate.combine(bands.map(one => one.underpaid.estimate()))
  verdict(overpaid, underpaid, target, bands, room, has_unsettled_amount: () => false)
}

fn drawing(draws: [Size]) -> Verdict { :extend(Extension { draws: copy draws }) }

// Half of these reviews found $100 overpaid.
fn noisy(reviews: Size) -> List<Cents> { List.filled_by(reviews, i => Cents(i % 2 * 10_000)) }

test "a margin that equals the target is enough, and a cent more isn't" {
  bands = [band(1_000, noisy(30))]
  margin = bands[0].overpaid.estimate().margin_cents else panic("it's known")
  expect judge(bands, margin) == :sufficient
  expect judge(bands, margin - 1) == drawing([1])
}

test "either direction can call for an extension" {
  one = band(1_000, noisy(30))
  flipped = BandResult { ..one, overpaid: one.underpaid, underpaid: one.overpaid }
  expect judge([flipped], 1_000_000) is :extend(_)
  expect judge([flipped], 1_000_000) == judge([one], 1_000_000)
}

test "only the band whose errors vary is extended, by about enough" {
  quiet = band(1_000, List.filled(30, 0))
  :extend(Extension { draws }) = judge([quiet, band(1_000, noisy(30))], 1_000_000) else {
    panic("the margin is nearly twice the target")
  }

  expect draws[0] == 0
  expect judge([quiet, band(1_000, noisy(30 + draws[1]))], 1_000_000) == :sufficient
  expect judge([quiet, band(1_000, noisy(25 + draws[1]))], 1_000_000) is :extend(_)
}

test "a band with no margin is extended, however loose the target" {
  bands = [band(50, [], missing: 2), band(50, [0], missing: 1), band(50, [0, 0]), band(0, [])]
  expect judge(bands, Int.max_value()) == drawing([2, 1, 0, 0])
}

test "a target of 0 takes every claim, and is out of reach if one is missing" {
  expect judge([band(9, [0, 0]), band(5, [0, 7])], 0) == drawing([7, 3])
  expect judge([band(9, [0, 0], missing: 1)], 0) == :inconclusive
}

test "an extension that needs more room than is left isn't begun" {
  bands = [band(9, [0, 0])]
  expect judge(bands, 0, room: 7) == drawing([7]) and judge(bands, 0, room: 6) == :inconclusive
}

test "an extension has to bring both unverified totals within the target" {
  // Two more reviews give a margin of 8,037, and leave 10 * stake / 3 unverified.
  (stake, expected) = each((3_900, drawing([2])), (3_901, drawing([3])))
  var one = band(10, [], missing: 1)
  edit side = if each(true, false) { one.overpaid } else { one.underpaid }
  side.stakes[0] = stake
  expect judge([one], 13_000) == expected
  expect judge([one], 13_000, room: 2) == if stake == 3_900 { expected } else { :inconclusive }
}

test "of two bands that would take as much off an unverified total, the lower is drawn from" {
  // Each has 30,000 unverified, and a margin of under 3,000.
  one = band(1_000, List.filled(70, 0), missing: 30)
  expect judge([one, one], 59_999) == drawing([1, 0])
}

test "with nothing left to draw, a sample that misses the target is inconclusive" {
  expect judge([band(3, [0, 0], missing: 1)], 0) == :inconclusive
  expect judge([band(1, [], missing: 1), band(50, [0, 0])], 1_000_000) == :inconclusive
  expect judge([band(1_000, noisy(30))], 0, room: 0) == :inconclusive
}

data Drawn { errors: List<Cents>, missing: u8, undrawn: u8 }

fn Drawn.claims(self) -> Size { @errors.size + @missing + @undrawn }

test "an extension fits, and none is withheld while every claim could still be reworked" (
  drawn: List<Drawn>,
  target: u32,
  room: u8,
) {
  bands = drawn.map(one => band(one.claims(), one.errors, one.missing))
  match judge(bands, target, room) {
    :extend(Extension { draws }) => {
      expect 1 <= draws.sum() <= room
      for at, one in bands { expect draws[at] <= one.undrawn }
    }
    :inconclusive =>
      expect room < bands.sum(one => one.undrawn) or drawn.any(one => one.missing > 0)
    :sufficient => expect bands.all(
      one => one.overpaid.estimate().margin_cents is some(cents) and cents <= target
    )
    :recheck => panic("every amount is settled")
  }
}

// A denial can't be overpaid, so missing ones leave just the underpaid total unknown.
fn denials(claims: Size, errors: [Cents], missing: Size = 0) -> BandResult {
  BandResult {
    overpaid: stratum(0, [], 0),
    underpaid: stratum(claims, errors, missing),
    undrawn: claims - errors.size - missing,
  }
}

test "a sample isn't extended for one total when the other can never have a margin" {
  payments = band(1_000, noisy(30))
  expect judge([payments], 1_000_000) is :extend(_)
  expect judge([denials(1, [], missing: 1), payments], 1_000_000) == :inconclusive
}

// The total's margin once these draws are completed, and find no errors.
fn margin_with(bands: [BandResult], draws: [Size], direction: Direction) -> Int? {
  estimates = List.filled_by(bands.size, at => {
    var grown = if direction is :overpaid { bands[at].overpaid } else { bands[at].underpaid }
    grown.errors.grow_to(min(grown.errors.size + draws[at], grown.claims), 0)
    grown.estimate()
  })

  estimate.combine(estimates).margin_cents
}

test "a band goes past two reviews only for a total that misses the target, and will have a margin" (
  denied: Drawn,
  paid: List<Drawn>,
  target: u32,
  room: u8,
) {
  bands = [denials(denied.claims(), denied.errors, denied.missing)]
    + paid.map(one => band(one.claims(), one.errors, one.missing))
  :extend(Extension { draws }) = judge(bands, target, room) else return
  helps_a_total = Direction.all.any(direction => {
    now = margin_with(bands, List.filled(bands.size, 0), direction)
    unverified = unverified_totals(bands, List.filled(bands.size, 0))[Int(direction)]
    not (now is some(cents) and max(cents, unverified) <= target)
      and margin_with(bands, draws, direction) is not none
  })

  for at, one in bands {
    expect helps_a_total or draws[at] <= max(2 - one.underpaid.errors.size, 0)
  }
}

// Each new review finds the mean of the earlier errors, so they vary no more than they did.
fn with_reviews(earlier: Stratum, count: Size) -> Stratum {
  if earlier.claims == 0 { return earlier }  // These are the denials, which can't be overpaid.
  reviews = earlier.errors.size
  mean = (earlier.errors.sum(cents => Int(cents)) + reviews / 2) / max(reviews, 1)
  Stratum { ..earlier, errors: earlier.errors + List.filled(count, Cents(mean)) }
}

fn after_draws(bands: [BandResult], draws: [Size]) -> List<BandResult> {
  List.filled_by(bands.size, at => BandResult {
    overpaid: with_reviews(bands[at].overpaid, draws[at]),
    underpaid: with_reviews(bands[at].underpaid, draws[at]),
    undrawn: bands[at].undrawn - draws[at],
  })
}

fn suffices_after(bands: [BandResult], draws: [Size], target: Int) -> Bool {
  judge(after_draws(bands, draws), target) is :sufficient
}

test "completing an extension makes the sample sufficient, if its errors vary no more than before" (
  denied: Drawn,
  paid: List<Drawn>,
  target: u32,
  room: u8,
) {
  bands = [denials(denied.claims(), denied.errors, denied.missing)]
    + paid.map(one => band(one.claims(), one.errors, one.missing))
  :extend(Extension { draws }) = judge(bands, target, room) else return
  expect suffices_after(bands, draws, target)
}

// A band whose reviews find no errors, so that a forecast for it is exact. These sizes give margins
// and unverified amounts on both sides of the target.
type Few = Int where 0 <= it <= 6
data Clean { completed: Few, missing: Few, undrawn: u8 }
type CleanBands = List<Clean> where 1 <= it.size <= 3
type Dollars = Int where 0 <= it <= 100

fn Clean.result(self, is_denials: Bool) -> BandResult {
  (claims, errors) = (@completed + @missing + @undrawn, List.filled(@completed, Cents(0)))
  if is_denials { denials(claims, errors, @missing) } else { band(claims, errors, @missing) }
}

fn with_nothing_at_stake(one: BandResult) -> BandResult {
  BandResult {
    ..one,
    overpaid: Stratum { ..one.overpaid, stakes: [] },
    underpaid: Stratum { ..one.underpaid, stakes: [] },
  }
}

fn unverified_totals(bands: [BandResult], draws: [Size]) -> List<Int> {
  grown = after_draws(bands, draws)
  [
    grown.sum(one => one.overpaid.estimate().unverified_cents),
    grown.sum(one => one.underpaid.estimate().unverified_cents),
  ]
}

// README.md's rule for lost files, done by trying each band and working the totals out again.
fn plus_lost_files(
  bands: [BandResult],
  for_margins: [Size],
  target: Int,
  room: Size,
) -> List<Size> {
  var draws = copy for_margins
  while draws.sum() < min(for_margins.sum() + 100, room) {
    over = [0, 1].filter(total => unverified_totals(bands, draws)[total] > target)
    if over.is_empty() { break }
    var tries = List<(Int, Int)>()
    for at, one in bands {
      var tried = copy draws
      tried[at] += 1
      if tried[at] > one.undrawn { continue }
      tries.push((over.sum(total => unverified_totals(bands, tried)[total]), at))
    }

    (_, best) = tries.min() else break
    draws[best] += 1
  }

  draws
}

test "a sample is extended just if its margins' draws and 100 more would make it sufficient" (
  clean: CleanBands,
  dollars: Dollars,
  little_room: u8,
) {
  room = each(10_000, Size(little_room))
  (has_denials, target) = (each(true, false), dollars * 100)
  bands = List.filled_by(clean.size, at => clean[at].result(has_denials and at == 0))
  by_margins = bands.map(with_nothing_at_stake)
  for_margins = match judge(by_margins, target) {
    :sufficient => List.filled(bands.size, Size(0))
    :extend(asked) => asked.draws
    :inconclusive => {
      expect not suffices_after(by_margins, bands.map(one => one.undrawn), target)
      expect judge(bands, target) == :inconclusive
      return
    }
    :recheck => panic("every amount is settled")
  }

  draws = plus_lost_files(bands, for_margins, target, room)
  match judge(bands, target, room) {
    :sufficient => expect draws.sum() == 0
    :extend(asked) => expect asked.draws == draws and suffices_after(bands, draws, target)
    :inconclusive => expect draws.sum() > room or not suffices_after(bands, draws, target)
    :recheck => panic("every amount is settled")
  }
}
