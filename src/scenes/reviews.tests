// Answering and reassigning cases while their round is open.
import json
import json
import tasks
import server/scenarios
import ./samples { frozen_five, frozen_quarter }
import ./steps { column, restart, with_staff }

with scenarios

test "a reviewer is shown the facts of their own cases, and nothing more" {
  with_staff((sue, ann, bo) => {
    audit = frozen_quarter(sue)
    expect column(ann.get("/reviews"), "reviews", "claim_id") == ["s5", "s8", "s9", "x1"]
    expect bo.get("/reviews").json_at("reviews.2")
      == json.object()
        .put("audit_id", audit.id)
        .put("claim_id", "x0")
        .put("facts", "The file of x0")
        .put("status", "pending")
        .finish()
    expect sue.get("/reviews").int_at("reviews.size") == 0
    expect ann.get("/audits").status() == 403
    for route in ["", "/cases"] { expect audit.by(ann).get(route).status() == 403 }
  })
}

test "a page of reviews has to have a limit of 1 to 1,000" {
  with_staff((_, ann, _) => {
    refusal = ann.get("/reviews?limit={each(0, 1_001)}")
    expect refusal.status() == 400 and refusal.text_at("field") == "limit"
  })
}

test "only a case's reviewer answers it, and they may correct an amount but not drop it" {
  with_staff((sue, ann, bo) => {
    audit = frozen_quarter(sue)
    for other in [sue, bo] { expect audit.rework(other, "s5", 1).status() == 404 }
    expect audit.rework(ann, "s0", 1).status() == 404  // It wasn't drawn.
    bad_answers = [
      `{}`,
      `{"amount_cents":1,"missing_reason":"a"}`,
      `{"amount_cents":-1}`,
      `{"missing_reason":" "}`,
    ]
    for bad in bad_answers { expect audit.answer(ann, "s5", bad).status() == 400 }

    expect audit.give_up(ann, "s5").text_at("status") == "missing"
    expect audit.rework(ann, "s5", 100).text_at("status") == "completed"
    expect audit.rework(ann, "s5", 0).status() == 200
    expect audit.give_up(ann, "s5").status() == 409
    expect ann.get("/reviews").int_at("reviews.0.amount_cents") == 0
    expect audit.get("/cases").json_at("cases.2")
      == `{"claim_id":"s5","round":1,"reviewer":"ann","status":"completed"}`
  })
}

test "a reason may have 500 bytes, however few letters that is" {
  with_staff((sue, ann, _) => {
    audit = frozen_five(sue)
    longest = json.object().put("missing_reason", "é".repeat(250)).finish()
    expect audit.answer(ann, "C0", longest).status() == 200
    refusal = audit.answer(ann, "C0", longest.replace(`é"`, `éa"`))
    expect refusal.status() == 400 and refusal.text_at("field") == "missing_reason"
  })
}

test "an unfinished case can go to any reviewer but the one who decided it" {
  with_staff((sue, ann, bo) => {
    audit = frozen_quarter(sue)
    expect audit.reassign("s5", "Bo").text_at("error") == "own_decision"
    expect audit.reassign("s5", "sue").text_at("error") == "not_a_reviewer"
    expect audit.by(ann).reassign("x1", "bo").status() == 403

    _ = audit.give_up(ann, "x1")
    expect audit.reassign("x1", "ann").text_at("status") == "missing"
    expect audit.reassign("x1", "bo").text_at("status") == "pending"
    expect audit.rework(ann, "x1", 1).status() == 404 and audit.rework(bo, "x1", 1).status() == 200
    expect audit.reassign("x1", "ann").text_at("error") == "completed"
  })
}

test "a disabled reviewer can't reach their cases, and the unfinished ones can go to another" {
  with_staff((sue, ann, _) => {
    audit = frozen_quarter(sue)
    expect audit.rework(ann, "s5", 1).status() == 200
    expect sue.delete("/people/ann").status() == 204
    expect ann.get("/reviews").status() == 401
    for claim_id in ["s5", "x1"] { expect audit.rework(ann, claim_id, 2).status() == 401 }

    expect audit.reassign("x1", "bo").status() == 200
    expect audit.reassign("x1", "ann").text_at("error") == "not_a_reviewer"
    expect audit.close(round: 1, is_forced: true).int_at("cases.2.reworked_cents") == 1
  })
}

// ## Races and failures

test "of an answer and a reassignment that race, just one is saved" {
  with_staff((sue, ann, _) => {
    audit = frozen_quarter(sue)
    statuses = simulate(only: [], () => tasks.map_index(2, i => {
      if i == 0 { audit.rework(ann, "x1", 0).status() } else { audit.reassign("x1", "bo").status() }
    }))

    expect statuses == [200, 409] or statuses == [404, 200]
  })
}

test "whatever fails, an acknowledged answer is in the report" {
  with_staff((sue, ann, _) => {
    audit = frozen_quarter(sue)
    claim_ids = ["s5", "s8"]
    replies = simulate(() => tasks.map_index(2, i => audit.rework(ann, claim_ids[i], 100 + i)))

    closed = audit.close(round: 1, is_forced: true)
    for i, reply in replies {
      if reply.end is :status(200) {
        expect closed.int_at("cases.{2 + i}.reworked_cents") == 100 + i
      }
    }

    restart()
    expect audit.report().body == closed.body
  })
}
