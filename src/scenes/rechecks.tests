// Rechecking the cases that aren't settled.
import json
import tasks
import server/scenarios { Reply }
import ./samples { disputed_audit, flat_plan, quarter, quarter_plan }
import ./steps {
  TestAudit, column, draft, frozen, hire, invite, numbered, restart, totals, with_staff,
}

with scenarios

test "a report counts the cases that differ or are missing as unsettled" {
  with_staff((sue, ann, _) => {
    report = disputed_audit(sue, ann).report(round: 1)
    expect report.int_at("unsettled") == 4
    expect column(report, "cases", "settled") == ["true", "false", "false", "false", "false"]
    expect report.json_at("cases.2.reviews") == `[{"round":1,"reviewer":"ann","amount_cents":0}]`
    expect report.json_at("cases.4.reviews")
      == `[{"round":1,"reviewer":"ann","missing_reason":"The file is lost"}]`
  })
}

test "a second amount settles a case if it agrees, and a third always does" {
  with_staff((sue, ann, _) => {
    audit = disputed_audit(sue, ann)
    (cy, di) = (hire(sue, "cy"), hire(sue, "di"))
    first = audit.report(round: 1)
    opened = audit.recheck(["ann", "bo", "cy", "di"])
    expect opened.status() == 200 and opened.body == audit.get().body
    expect (opened.int_at("round"), opened.int_at("sampled")) == (2, 5)
    expect audit.cases("reviewer") == ["ann", "cy", "di", "cy", "ann"]
    audit.rework_each(cy, [("C-2", 30_000), ("C-4", 33_000)])
    audit.rework_each(di, [("C-3", 0)])
    audit.rework_each(ann, [("C-5", 30_000)])

    second = audit.close()
    expect second.int_at("unsettled") == 2
    expect column(second, "cases", "reworked_cents") == ["30000", "3000", "0", "36000", "30000"]
    expect totals(second, "estimate_cents") == (57_000, 6_000)
    expect totals(second, "margin_cents") == (0, 0) and totals(second, "unverified_cents") == (0, 0)
    expect second.json_at("cases.4")
      == `{"claim_id":"C-5","round":1,"decided_by":"bo","reviewer":"ann","status":"completed",`
        + `"paid_cents":30000,"reworked_cents":30000,"overpaid_cents":0,"underpaid_cents":0,`
        + `"settled":true,"reviews":[`
        + `{"round":1,"reviewer":"ann","missing_reason":"The file is lost"},`
        + `{"round":2,"reviewer":"ann","amount_cents":30000}]}`

    expect audit.recheck(["ann", "cy", "di"]).status() == 200
    expect audit.open_cases(di) == ["C-2", "C-4"]
    audit.rework_each(di, [("C-2", 30_000), ("C-4", 30_000)])

    third = audit.close()
    expect column(third, "cases", "reworked_cents") == ["30000", "30000", "0", "33000", "30000"]
    expect column(third, "cases", "reviewer") == ["ann", "cy", "ann", "cy", "ann"]
    expect column(third, "cases", "reviews.size") == ["1", "3", "2", "3", "2"]
    expect totals(third, "estimate_cents") == (30_000, 3_000) and third.int_at("unsettled") == 0
    refusal = audit.recheck(["ann", "cy", "di"])
    expect refusal.status() == 409 and refusal.text_at("error") == "all_settled"

    if each(false, true) { restart() }
    for at, report in [first, second, third] { expect audit.report(at + 1).body == report.body }
  })
}

test "a recheck takes a supervisor, reviewers and a closed round" {
  with_staff((sue, ann, _) => {
    audit = disputed_audit(sue, ann)
    expect audit.by(hire(sue, "cy")).recheck(["cy"]).status() == 403
    expect audit.recheck([]).status() == 400
    expect audit.recheck(["cy", "sue"]).text_at("field") == "reviewers[1]"
    expect TestAudit { id: "unknown", caller: sue }.recheck(["cy"]).status() == 404
    expect draft(sue, quarter_plan(), quarter()).recheck(["cy"]).status() == 409

    expect audit.recheck(["cy"]).status() == 200
    for refusal in [audit.recheck(["cy"]), audit.extend(["ann"])] {
      expect refusal.status() == 409 and refusal.text_at("error") == "not_closed"
    }
  })
}

test "a rechecked case can't go to its decider, or to anyone who gave it an amount" {
  with_staff((sue, ann, _) => {
    audit = disputed_audit(sue, ann)
    for name in ["cy", "di"] { _ = invite(sue, name) }
    expect audit.recheck(["ann", "bo", "cy", "di"]).status() == 200
    for (claim_id, name, code) in [
      ("C-2", "ann", "already_reviewed"),
      ("C-2", "bo", "own_decision"),
      ("C-1", "di", "closed"),
    ] {
      refusal = audit.reassign(claim_id, name)
      expect refusal.status() == 409 and refusal.text_at("error") == code
    }

    expect audit.reassign("C-2", "di").status() == 200
    for name in ["cy", "ann"] { expect audit.reassign("C-5", name).status() == 200 }
    expect audit.cases("reviewer") == ["ann", "di", "di", "cy", "ann"]
    expect audit.cases("round") == ["1", "2", "2", "2", "2"]
    expect audit.cases("status") == ["completed", "pending", "pending", "pending", "pending"]
  })
}

test "a recheck looks like a new case to its reviewer, and like a closed one to the last" {
  with_staff((sue, ann, _) => {
    audit = disputed_audit(sue, ann)
    (cy, di) = (hire(sue, "cy"), hire(sue, "di"))
    closed = audit.rework(ann, "C-2", 1)
    expect audit.recheck(["ann", "bo", "cy", "di"]).status() == 200
    for (reviewer, at, claim_id) in [(cy, 1, "C-4"), (ann, 0, "C-5")] {
      expect reviewer.get("/reviews").json_at("reviews.{at}")
        == json.object()
          .put("audit_id", audit.id)
          .put("claim_id", claim_id)
          .put("facts", "The file of {claim_id}")
          .put("status", "pending")
          .finish()
    }

    // Cy may call the file missing, though Ann found it, and may then correct that.
    expect audit.give_up(cy, "C-2").text_at("status") == "missing"
    audit.rework_each(cy, [("C-2", 1), ("C-2", 2)])
    expect audit.give_up(cy, "C-2").text_at("error") == "completed"
    expect audit.rework(di, "C-2", 1).status() == 404

    expect audit.reassign("C-5", "di").status() == 200
    for claim_id in ["C-1", "C-2", "C-5"] {
      for refusal in [audit.rework(ann, claim_id, 1), audit.give_up(ann, claim_id)] {
        expect refusal.status() == 409 and refusal.body == closed.body
      }
    }

    expect audit.close(round: 2, is_forced: true).int_at("cases.1.reviews.1.amount_cents") == 2
    for reviewer in [ann, cy] { expect audit.rework(reviewer, "C-2", 1).body == closed.body }
  })
}

test "a recheck that's missing or unanswered takes no amount away" {
  with_staff((sue, ann, _) => {
    audit = disputed_audit(sue, ann)
    expect audit.recheck(["ann"]).status() == 200
    expect audit.open_cases(ann) == ["C-5"]
    listed = audit.get("/cases")
    for at in 1..4 { expect listed.json_at("cases.{at}.reviewer") == "null" }
    expect audit.close().status() == 409

    (first, second) = (audit.report(round: 1), audit.close(round: 2, is_forced: true))
    expect (second.int_at("sample.completed"), second.int_at("sample.missing")) == (4, 1)
    expect totals(second, "estimate_cents") == (71_250, 7_500)
    expect totals(second, "unverified_cents") == (30_000, 30_000)
    expect second.int_at("unsettled") == 4
    expect second.json_at("cases.2")
      == `{"claim_id":"C-3","round":1,"decided_by":"bo","reviewer":"ann","status":"completed",`
        + `"paid_cents":30000,"reworked_cents":0,"overpaid_cents":30000,"underpaid_cents":0,`
        + `"settled":false,"reviews":[{"round":1,"reviewer":"ann","amount_cents":0},`
        + `{"round":2,"missing_reason":"Not reviewed before closing"}]}`
    expect second.text_at("cases.4.missing_reason") == "Not reviewed before closing"

    cy = hire(sue, "cy")
    expect audit.recheck(["cy"]).status() == 200
    for claim_id in audit.open_cases(cy) { expect audit.give_up(cy, claim_id).status() == 200 }

    third = audit.close()
    expect column(third, "cases", "reviewer") == ["ann", "ann", "ann", "ann", "cy"]
    expect third.text_at("cases.4.missing_reason") == "The file is lost"
    expect audit.cases("status") == ["completed", "missing", "missing", "missing", "missing"]
    for later in [second, third] {
      for field in ["sample", "unsettled", "overpaid", "underpaid", "verdict", "bands"] {
        expect later.json_at(field) == first.json_at(field)
      }
    }
  })
}

test "an inconclusive audit goes on once its files turn up" {
  with_staff((sue, ann, _) => {
    audit = frozen(sue, flat_plan(), numbered("C-1", [30_000; 2_000]))
    first = audit.finish_round(ann, lost: List.filled_by(1_000, i => "C-{2 * i + 1}"))
    expect first.text_at("verdict") == "inconclusive"
    expect audit.recheck(["ann"]).status() == 200 and audit.open_cases(ann).size == 17
    second = audit.finish_round(ann)
    expect (second.int_at("sample.drawn"), second.int_at("sample.missing")) == (40, 0)
    expect totals(second, "unverified_cents") == (0, 0)
    expect totals(second, "margin_cents") == (4_247_621, 4_247_621)
    expect second.text_at("verdict") == "extend"
    expect second.json_at("extension.bands") == `[{"from_cents":1,"draw":43}]`

    expect audit.extend(["ann"]).int_at("sampled") == 83
    third = audit.finish_round(ann)
    expect third.int_at("round") == 3 and third.text_at("verdict") == "sufficient"
    expect totals(third, "margin_cents") == (1_991_108, 1_991_108)
    expect audit.report(round: 1).body == first.body
  })
}

// Returns the underpaid estimate and its margin, the draw, and how many cases are unsettled.
fn slip_figures(report: Reply) -> (Int, Int, Int, Int) {
  (
    report.int_at("underpaid.estimate_cents"),
    report.int_at("underpaid.margin_cents"),
    report.int_at("extension.bands.0.draw"),
    report.int_at("unsettled"),
  )
}

test "it takes two other reviewers to undo an extra zero" {
  with_staff((sue, ann, _) => {
    audit = frozen(sue, flat_plan(), numbered("C-1", [30_000; 2_000]))
    audit.review_all(ann)
    audit.rework_each(ann, [("C-1036", 300_000)])
    slipped = (13_500_000, 27_363_383, 1_517, 1)
    expect slip_figures(audit.close()) == slipped
    for (name, figures) in [("cy", slipped), ("di", (0, 4_247_621, 43, 0))] {
      reviewer = hire(sue, name)
      expect audit.recheck([name]).status() == 200
      audit.rework_each(reviewer, [("C-1036", 30_000)])
      expect slip_figures(audit.close()) == figures
    }

    expect audit.extend(["ann"]).int_at("sampled") == 40 + 43
  })
}

// ## Races and failures

test "of a recheck and an extension that race, just one opens a round" {
  with_staff((sue, _, _) => {
    plan = flat_plan([(0, 2), (1, 2)], target: 1_000_000_000)
    audit = frozen(sue, plan, numbered("C-1", [500; 9]))
    expect audit.close(round: 1, is_forced: true).text_at("verdict") == "extend"
    statuses = simulate(only: [], () => tasks.map_index(3, i => {
      if i == 0 { audit.extend(["ann"]).status() } else { audit.recheck(["ann"]).status() }
    }))

    expect statuses.sorted() == [200, 409, 409] and audit.pending() == 2
    expect audit.get().int_at("sampled") == if statuses[0] == 200 { 4 } else { 2 }
  })
}

test "whatever fails, a recheck is opened whole and only once" {
  with_staff((sue, ann, _) => {
    audit = disputed_audit(sue, ann)
    first = audit.report(round: 1)
    replies = simulate(() => tasks.map_index(2, _ => audit.recheck(["ann"])))

    acknowledged = replies.count(reply => reply.end is :status(200))
    expect (acknowledged, audit.recheck(["ann"]).status()) is (0, 200) | (0, 409) | (1, 409)
    expect audit.cases("round") == ["1", "2", "2", "2", "2"]
    expect audit.report(round: 1).body == first.body
  })
}
