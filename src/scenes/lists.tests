// Sending an audit's claims, and freezing its list.
import random
import server/scenarios
import ../listing { NewClaim }
import ../main { with_server }
import ./samples { a_few_large, half_denied, plan_for_100, quarter, quarter_plan }
import ./steps {
  TestAudit, batch_json, decided, draft, frozen, invite, log_in, numbered, plan_json, restart,
  with_staff,
}

with scenarios

// ## Batches

test "a list comes in batches, and one bad claim refuses its whole batch" {
  with_staff((sue, _, _) => {
    audit = draft(sue, plan_json([(0, 2), (1, 2)]), [decided("a", "ann", 0)])
    good = decided("b", "ANN", 500)

    misspelled = audit.add_claims([good, decided("c", "anne", 500)])
    expect misspelled.status() == 400 and misspelled.text_at("field") == "claims[1].decided_by"

    // A duplicate is found in any band, and in the same batch or an earlier one.
    for again in [decided("a", "ann", 0), decided("a", "ann", 500), good] {
      duplicate = audit.add_claims([good, again])
      expect duplicate.status() == 409 and duplicate.text_at("field") == "claims[1].id"
    }

    for amount in ["-1", "100000001", "5.5", "null"] {
      expect audit.post("/claims", batch_json([good]).replace("500", amount)).status() == 400
    }

    expect audit.get().int_at("claims") == 1
    expect audit.add_claims([good]).int_at("claims") == 2
    expect TestAudit { id: "unknown", caller: sue }.add_claims([good]).status() == 404
  })
}

test "a refusal names a value that no audit could take, or else the first bad claim" {
  with_staff((sue, _, _) => {
    audit = draft(sue, plan_for_100(), [decided("C0", "bo", 30_000)])
    too_large = decided("C1", "bo", 90_001)
    batches: List<(List<NewClaim>, Int, Str, Str)> = [
      ([too_large, decided("C2", "nobody", 500)], 400, "too_large_for_band", "paid_cents"),
      ([decided("C0", "bo", 90_001)], 409, "duplicate_claim", "id"),
      ([decided("C0", "nobody", 90_001)], 400, "unknown_person", "decided_by"),
    ]

    for (claims, status, code, field) in batches {
      refusal = audit.add_claims(claims)
      expect refusal.status() == status and refusal.text_at("error") == code
      expect refusal.text_at("field") == "claims[0].{field}"
    }

    two_negative = batch_json(numbered("C1", [90_001, 500, 500])).replace("500", "-1")
    refusal = audit.post("/claims", two_negative)
    expect refusal.status() == 400 and refusal.text_at("field") == "claims[1].paid_cents"
  })
}

test "facts may have 4,000 bytes, however few letters that is" {
  with_staff((sue, _, _) => {
    longest = NewClaim { ..decided("C0", "bo", 30_000), facts: "é".repeat(2_000) }
    audit = draft(sue, plan_for_100())
    refusal = audit.post("/claims", batch_json([longest]).replace(`é"`, `éa"`))
    expect refusal.status() == 400 and refusal.text_at("field") == "claims[0].facts"
    expect audit.add_claims([longest]).status() == 200
  })
}

test "a batch that's repeated under its key gets the same reply, even after a restart" {
  with_staff((sue, _, _) => {
    audit = draft(sue, plan_for_100())
    keyed = audit.by(sue.with_header("Idempotency-Key", "first-batch"))
    claims = numbered("C0", [30_000; 2])
    first = keyed.add_claims(claims)
    expect first.status() == 200 and first.int_at("claims") == 2

    if each(false, true) { restart() }
    again = keyed.add_claims(claims)
    expect again.status() == 200 and again.body == first.body

    unkeyed = audit.add_claims(claims)
    expect unkeyed.status() == 409 and unkeyed.text_at("error") == "duplicate_claim"
    expect unkeyed.text_at("field") == "claims[0].id"
    other = keyed.add_claims(numbered("C2", [30_000]))
    expect other.status() == 409 and other.text_at("error") == "key_reused"
  })
}

// ## Payments that are too large for their band

test "large payments can't hide in a band of small ones" {
  with_staff((sue, _, _) => {
    audit = draft(sue, plan_json([(0, 2), (1, 100)], 2_400_000, typical_error: 40_000))
    refusal = audit.add_claims(a_few_large())
    expect refusal.status() == 400 and refusal.text_at("field") == "claims[0].paid_cents"
    expect refusal.contains("plan a band for larger payments, or a higher typical error")
    expect audit.get().int_at("claims") == 0
  })
}

test "a claim may be paid three times its band's X, and not a cent more" {
  with_staff((sue, _, _) => {
    plan = plan_json([(0, 2), (1, 100), (200_000, 2)], 1_400_000, typical_error: 30_000)
    audit = draft(sue, plan, numbered("A0", [0, 90_000, 200_000, 600_000]))
    batches: List<(List<Int>, Int)> = [
      ([90_001], 0),
      ([199_999], 0),
      ([600_001], 0),
      ([30_000, 90_001, 600_001], 1),
    ]
    for (amounts, at) in batches {
      refusal = audit.add_claims(numbered("C0", amounts))
      expect refusal.status() == 400 and refusal.text_at("field") == "claims[{at}].paid_cents"
    }

    expect audit.get().int_at("claims") == 4
  })
}

// ## Freezing

test "a list is frozen once, and only when it's whole" {
  with_server(() => {
    sue = log_in("sue")
    for name in ["ann", "bo", "gone"] { _ = invite(sue, name) }
    _ = sue.delete("/people/gone")
    expect draft(sue, quarter_plan()).freeze(0, ["ann"]).text_at("error") == "empty_list"

    audit = draft(sue, quarter_plan(), quarter())
    expect audit.freeze(19, ["ann"]).text_at("error") == "wrong_count"
    for name in ["sue", "gone", "nobody"] {
      expect audit.freeze(18, ["ann", name]).text_at("field") == "reviewers[1]"
    }

    expect audit.freeze(18, ["ann"]).text_at("status") == "open"
    expect audit.freeze(18, ["bo"]).text_at("error") == "frozen"
    expect audit.add_claims([decided("late", "bo", 5)]).text_at("error") == "frozen"
  })
}

// ## Typical errors that are too low

const three_bands = [(0, 10), (1, 2), (20_000, 10)]

test "a list isn't frozen with a typical error that would hide its lost denials" {
  with_staff((sue, _, _) => {
    for typical_error in [1, 19_999] {
      audit = draft(sue, plan_json(three_bands, 20_000_000, typical_error), half_denied())
      before = audit.get()
      refusal = audit.freeze(4_000, ["ann"])
      expect refusal.status() == 409
      expect refusal.contains("start an audit with a higher typical error")
      expect not refusal.text_at("message").bytes.any(byte => byte.is_digit())
      expect audit.get().body == before.body and before.text_at("status") == "draft"
    }

    only_denials =
      draft(sue, plan_json(three_bands, 20_000_000, typical_error: 1), numbered("D0", [0; 2_000]))
    expect only_denials.freeze(2_000, ["ann"]).status() == 200
  })
}

test "lost denials count at the lowest typical error that's allowed" {
  with_staff((sue, ann, _) => {
    audit = frozen(sue, plan_json(three_bands, 20_000_000, typical_error: 20_000), half_denied())
    denials = audit.open_cases(ann).filter(id => id.starts_with("D"))
    report = audit.finish_round(ann, lost: denials[..5])
    expect report.json_at("underpaid")
      == `{"estimate_cents":0,"margin_cents":33865005,"unverified_cents":20000000}`
    expect report.text_at("verdict") == "extend"
    expect report.json_at("extension.bands") == `[{"from_cents":0,"draw":4}]`
  })
}

test "a list freezes just if the typical error reaches the mean of its payments' floors" (
  seed: u64,
) {
  set_time_limit(2m)
  var rng = random.new(seed), floors: List<Int> = [0, 1]
  for _ in 0..rng.between(1, 6) {
    floors.push(floors[floors.size - 1] + rng.between(3, 50_000))
  }

  counted_as = List.filled_by(rng.between(1, 12), _ => floors[rng.below(floors.size)])
  claims = numbered("C0", counted_as.map(floor => floor + min(floor, rng.below(3))))
  paid = counted_as.filter(floor => floor > 0)
  least = if paid.is_empty() { 1 } else { paid.sum().ceil_div(paid.size) }
  choices = [1, rng.between(1, 2 * least), max(least - 1, 1), least]

  with_staff((sue, _, _) => {
    for typical_error in choices {
      audit = draft(sue, plan_json(floors.map(floor => (floor, 2)), 0, typical_error), claims)
      status = audit.freeze(claims.size, ["ann"]).status()
      expect (status, audit.get().int_at("round"))
        == if typical_error < least { (409, 0) } else { (200, 1) }
    }
  })
}
