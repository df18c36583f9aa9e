// Whole audits, against a plain list. The model repeats the server's rules on purpose, and has to
// share no code with it.
import codec
import json
import random { Rng }
import sha256
import server/scenarios { Reply, TestClient }
import ../main { with_server }
import ./scorecards { ReviewerRow, reviewers_json }
import ./steps { column, draft, hire, log_in, numbered, plan_json, totals, with_staff }

with scenarios

// The amounts are on both sides of each band's edge. A claim with no right amount goes missing.
table Amount | cents: Int {
  denied     | 0
  least      | 1
  under_edge | 499
  on_edge    | 500
  most       | 100_000_000
}

// This is the least that lets the largest amount into the band from 500.
const model_typical_error = 33_333_334

data ModelClaim { paid: Amount, right: Amount? }
type ModelClaims = List<ModelClaim> where 1 <= it.size <= 24

// Returns the positions of a band's claims, in the order of README.md's draw.
fn draw_order(claims: [ModelClaim], band: Int) -> List<Int> {
  (low, high) = [(0, 0), (1, 499), (500, 100_000_000)][band]
  List
    .filled_by(claims.size, at => at)
    .filter(at => low <= claims[at].paid.cents <= high)
    .sorted_by(at => codec.hex(sha256.sha256("demo:c{at}")))
}

fn model_estimate(band_size: Int, errors: [Int]) -> Text {
  if band_size == 0 { return "0" }
  if errors.is_empty() { return "null" }
  "{(F64(band_size * errors.sum()) / F64(errors.size)).round()}"
}

fn model_unverified(band_size: Int, drawn: Int, stakes: Int) -> Int {
  if stakes == 0 { 0 } else { (band_size * stakes + drawn - 1) / drawn }
}

// `sizes` is how many claims each band's sample should have.
fn expect_report(report: Reply, claims: [ModelClaim], sizes: [Int]) {
  var drawn = List<Text>(), unverified = (0, 0)
  for band, size in sizes {
    order = draw_order(claims, band)
    sample = order.first_items(size)
    drawn.append(sample.map(at => "c{at}"))
    expect report.int_at("bands.{band}.claims") == order.size
    expect report.int_at("bands.{band}.sample.drawn") == size

    excesses =
      sample.filter_map(at => claims[at].right.map(right => claims[at].paid.cents - right.cents))
    overpaid = model_estimate(order.size, excesses.map(excess => max(excess, 0)))
    underpaid = model_estimate(order.size, excesses.map(excess => max(-excess, 0)))
    expect report.json_at("bands.{band}.overpaid.estimate_cents")
      == if band == 0 { "0" } else { overpaid }
    expect report.json_at("bands.{band}.underpaid.estimate_cents") == underpaid

    missing = sample.filter(at => claims[at].right is none)
    over = model_unverified(order.size, size, missing.sum(at => claims[at].paid.cents))
    under = model_unverified(order.size, size, missing.size * model_typical_error)
    expect report.int_at("bands.{band}.overpaid.unverified_cents") == over
    expect report.int_at("bands.{band}.underpaid.unverified_cents") == under
    unverified = (unverified.0 + over, unverified.1 + under)
  }

  expect totals(report, "unverified_cents") == unverified
  expect column(report, "cases", "claim_id") == drawn.sorted()
}

fn add_draws(edit sizes: List<Int>, report: Reply) {
  for at, from_cents in column(report, "extension.bands", "from_cents") {
    band = ["0", "1", "500"].find(from_cents[..]) else panic("it's one of the plan's bands")
    sizes[band] += report.int_at("extension.bands.{at}.draw")
  }
}

// Answers and closes each round, and extends the audit until its report stops asking.
fn expect_whole_audit(sue: TestClient, ann: TestClient, claims: [ModelClaim], target: Int) {
  listed = numbered("c0", claims.map(one => one.paid.cents))
  audit = draft(sue, plan_json([(0, 2), (1, 3), (500, 2)], target, model_typical_error), listed)
  expect audit.freeze(claims.size, ["ann"]).status() == 200
  var sizes = List.filled_by(3, band => min([2, 3, 2][band], draw_order(claims, band).size))
  var reports = List<Text>()
  loop {
    for at, one in claims {
      if one.right is some(right) { _ = audit.rework(ann, "c{at}", right.cents) }
    }

    report = audit.close(round: reports.size + 1, is_forced: true)
    expect_report(report, claims, sizes)
    reports.push(report.body)
    if report.text_at("verdict") != "extend" { break }
    add_draws(edit sizes, report)
    expect audit.extend(["ann", "bo"]).int_at("sampled") == sizes.sum()
  }

  expect audit.extend(["ann", "bo"]).text_at("error") == "no_extension"
  for at, body in reports { expect audit.report(at + 1).body == body }
}

// The two audits use the same ids, so either would notice the other's cases.
test "each round draws and estimates as a plain list does" (
  first: ModelClaims,
  second: ModelClaims,
) {
  set_time_limit(2m)
  with_staff((sue, ann, _) => {
    expect_whole_audit(sue, ann, first, target: 5 * model_typical_error)
    expect_whole_audit(sue, ann, second, target: 100_000 * model_typical_error)
  })
}

// Bo decided every claim.
type Colleague = ann | bo | cy | di
type ModelAnswer = gives(Amount) | agrees | loses | ignores

// A round is an extension if it may be and `prefers_extension` is set, and otherwise a recheck.
// Each claim has its own place in `answers`.
data ModelRound { prefers_extension: Bool, team: List<Colleague>, answers: List<ModelAnswer> }

fn any_amount(edit rng: Rng) -> Amount { Amount.all[rng.below(Amount.all.size)] }

// Most answers differ from the payment, so that many cases get to a third amount.
fn any_round(edit rng: Rng, claims: Size) -> ModelRound {
  ModelRound {
    prefers_extension: rng.chance(0.5),
    team: List.filled_by(rng.between(1, 6), _ => Colleague.all[rng.below(4)]),
    answers: List.filled_by<ModelAnswer>(claims, _ => match rng.below(10) {
      0 => :agrees
      1 => :loses
      2 => :ignores
      else => :gives(any_amount(edit rng))
    }),
  }
}

data ModelReview { round: Int, by: Colleague?, gave: Amount?, reason: Text? }
data ModelCase { paid: Amount, reviews: List<ModelReview> = [] }

fn ModelCase.given(self) -> List<Amount> { @reviews.filter_map(review => review.gave) }

fn ModelCase.is_unsettled(self) -> Bool {
  given = @given()
  is_settled = given == [@paid] or (given.size == 2 and given[0] == given[1]) or given.size == 3
  not @reviews.is_empty() and not is_settled
}

fn ModelCase.right(self) -> Amount? {
  given = @given()
  if given.size == 3 { given.sorted_by(amount => amount.cents)[1] } else { given.first() }
}

// The case goes to whoever has waited longest, of those who may take it.
fn ModelCase.add_review(edit self, round: Int, edit queue: List<Colleague>, answer: ModelAnswer) {
  by = queue.first_where(who => {
    who != :bo and @reviews.all(review => review.by != some(who) or review.gave is none)
  })

  if by is some(who) { queue = queue.filter(other => other != who) + [who] }
  var review = ModelReview { round, by, gave: none, reason: none }
  match if by is none { ModelAnswer.ignores } else { answer } {
    :gives(amount) => review.gave = amount
    :agrees => review.gave = @paid
    :loses => review.reason = "The file is lost"
    :ignores => review.reason = "Not reviewed before closing"
  }

  @reviews.push(review)
}

fn ModelReview.json(self) -> Text {
  var entry = json.object().put("round", @round)
  if @by is some(who) { entry = entry.put("reviewer", who.name) }
  if @gave is some(amount) { entry = entry.put("amount_cents", amount.cents) }
  if @reason is some(reason) { entry = entry.put("missing_reason", copy reason) }
  entry.finish()
}

fn expect_lines(report: Reply, cases: [ModelCase]) {
  expect report.int_at("unsettled") == cases.count(case => case.is_unsettled())
  for at, case in cases.filter(case => not case.reviews.is_empty()) {
    line = json.parse(report.json_at("cases.{at}"))
    expect line.at("reviews").json() == "[{case.reviews.map(review => review.json()).join(",")}]"
    expect line.at("settled").bool() == not case.is_unsettled()
    expect line.at("round").int() == case.reviews[0].round
    expect line.at("reworked_cents").opt_int() == case.right()?.cents

    like_it = case.reviews.filter(review => review.gave == case.right())
    named = if case.right() is none { like_it[like_it.size - 1] } else { like_it[0] }
    expect line.at("reviewer").opt_text() == named.by.map(who => copy who.name)
    expect line.at("missing_reason").opt_text() == named.reason
  }
}

// Returns none if they have no review.
fn model_row(who: Colleague, cases: [ModelCase], open_round: Int?) -> ReviewerRow? {
  var pending = 0, completed = 0, missing = 0, overpaid = 0, underpaid = 0, overruled = 0
  for case in cases {
    at_closing = ModelCase {
      ..case,
      reviews: case.reviews.filter(review => some(review.round) != open_round),
    }

    for review in case.reviews.filter(review => review.by == some(who)) {
      is_open = some(review.round) == open_round
      if review.gave is some(amount) {
        completed += 1
        if is_open { continue }
        overpaid += max(case.paid.cents - amount.cents, 0)
        underpaid += max(amount.cents - case.paid.cents, 0)
        if not at_closing.is_unsettled() and at_closing.right() != some(amount) { overruled += 1 }
      } else if is_open and review.reason == some("Not reviewed before closing") {
        pending += 1
      } else {
        missing += 1
      }
    }
  }

  if pending + completed + missing == 0 { return none }
  (who.name, pending, completed, missing, overpaid, underpaid, overruled)
}

fn model_reviewers(cases: [ModelCase], open_round: Int?) -> Text {
  unassigned = cases.sum(case => {
    case.reviews.count(review => some(review.round) == open_round and review.by is none)
  })

  reviewers_json(Colleague.all.filter_map(who => model_row(who, cases, open_round)), unassigned)
}

test "rechecks and extensions in any order go as they do on a plain list" (seed: u64) {
  set_time_limit(2m)
  var rng = random.new(seed)
  payments = List.filled_by(rng.between(1, 10), _ => any_amount(edit rng))
  rounds = List.filled_by(8, _ => any_round(edit rng, payments.size))
  with_server(() => {
    sue = log_in("sue")
    colleagues = Colleague.all.map(who => hire(sue, who.name))
    listed = numbered("c0", payments.map(paid => paid.cents))
    plan = plan_json([(0, 2), (1, 2), (500, 2)], 5 * model_typical_error, model_typical_error)
    audit = draft(sue, plan, listed)
    var cases = payments.map(paid => ModelCase { paid }), reports = List<Reply>()
    unreviewed = payments.map(paid => ModelClaim { paid, right: none })
    orders = List.filled_by(3, band => draw_order(unreviewed, band))
    var sizes = orders.map(order => min(2, order.size))

    for step in rounds {
      (round, names) = (reports.size + 1, step.team.map(who => copy who.name))
      var is_recheck = false
      if round == 1 {
        expect audit.freeze(cases.size, names).status() == 200
      } else if step.prefers_extension and reports[round - 2].text_at("verdict") == "extend" {
        add_draws(edit sizes, reports[round - 2])
        expect audit.extend(names).status() == 200
      } else {
        is_recheck = cases.any(case => case.is_unsettled())
        expect audit.recheck(names).status() == if is_recheck { 200 } else { 409 }
        if not is_recheck { continue }
      }

      drawn = List.filled_by(3, band => copy orders[band][..sizes[band]]).flat_map(ats => ats)
      var queue = List<Colleague>()
      for who in step.team { queue.push_unique(who) }
      for at in drawn.sorted() {
        if not (if is_recheck { cases[at].is_unsettled() } else { cases[at].reviews.is_empty() }) {
          continue
        }

        cases[at].add_review(round, edit queue, step.answers[at])
        review = cases[at].reviews.last() else panic("it was just added")
        reviewer = colleagues[Int(review.by else continue)]
        if review.gave is some(amount) {
          expect audit.rework(reviewer, "c{at}", amount.cents).status() == 200
        } else if step.answers[at] is :loses {
          expect audit.give_up(reviewer, "c{at}").status() == 200
        }
      }

      expect audit.get("/reviewers").body == model_reviewers(cases, open_round: round)
      report = audit.close(round, is_forced: true)
      expect audit.get("/reviewers").body == model_reviewers(cases, open_round: none)
      expect_report(
        report,
        cases.map(case => ModelClaim { paid: case.paid, right: case.right() }),
        sizes,
      )
      expect_lines(report, cases)
      reports.push(report)
    }

    for at, report in reports { expect audit.report(at + 1).body == report.body }
  })
}
