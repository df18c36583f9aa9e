// When a report is `sufficient`, and when it says `recheck` instead. extensions.tests has the
// choice between `extend` and `inconclusive`.
import server/scenarios
import ./samples { a_few_large, flat_plan, frozen_five, frozen_quarter, rework_quarter }
import ./steps { column, frozen, hire, numbered, plan_json, totals, with_staff }

with scenarios

test "the report says whether to extend the sample, and in which bands" {
  with_staff((sue, ann, bo) => {
    audit = frozen_quarter(sue, target: each(781_022, 781_021))
    rework_quarter(audit, ann, bo)
    closed = audit.close(round: 1, is_forced: true)
    if closed.int_at("underpaid.margin_cents") == closed.int_at("target_margin_cents") {
      // The sample is large enough, though three of its amounts aren't settled yet.
      expect closed.text_at("verdict") == "recheck" and not closed.contains("extension")
    } else {
      expect closed.text_at("verdict") == "extend"
      expect closed.json_at("extension") == `{"bands":[{"from_cents":0,"draw":1}]}`
    }
  })
}

test "an unverified total that equals the target is allowed, and a cent more isn't" {
  with_staff((sue, ann, _) => {
    (target, verdict) = each((600_000, "sufficient"), (599_999, "extend"))
    audit = frozen(sue, flat_plan([(0, 2), (1, 400)], target), numbered("C-1", [30_000; 2_000]))
    report = audit.finish_round(ann, lost: audit.open_cases(ann)[..4])
    expect report.text_at("verdict") == verdict
    if verdict == "extend" { expect column(report, "extension.bands", "draw") == ["1"] }
    expect totals(report, "margin_cents") == (377_266, 377_266)
    expect totals(report, "unverified_cents") == (600_000, 600_000)
  })
}

// ## Amounts that aren't settled

test "a sample isn't sufficient until one reviewer's slip is settled" {
  with_staff((sue, ann, _) => {
    audit = frozen_five(sue)
    audit.review_all(ann)
    audit.rework_each(ann, [("C1", 300_000)])
    for name in ["cy", "di"] {
      report = audit.close()
      expect report.text_at("verdict") == "recheck" and not report.contains("extension")
      expect totals(report, "estimate_cents") == (0, 270_000)
      expect totals(report, "margin_cents") == (0, 0) and audit.extend(["ann"]).status() == 409

      reviewer = hire(sue, name)
      expect audit.recheck([name]).status() == 200
      audit.rework_each(reviewer, [("C1", 30_000)])
    }

    last = audit.close()
    expect last.text_at("verdict") == "sufficient" and totals(last, "estimate_cents") == (0, 0)
    for round in [1, 2] { expect audit.report(round).text_at("verdict") == "recheck" }
  })
}

test "a missing case doesn't call for a recheck" {
  with_staff((sue, ann, _) => {
    report = frozen_five(sue).finish_round(ann, lost: ["C1"])
    expect report.text_at("verdict") == "sufficient" and report.int_at("unsettled") == 1
  })
}

test "a sufficient audit needs a recheck again if a lost file turns up with a difference" {
  with_staff((sue, ann, _) => {
    audit = frozen_five(sue)
    expect audit.finish_round(ann, lost: ["C1"]).text_at("verdict") == "sufficient"
    cy = hire(sue, "cy")
    for (reviewer, verdict) in [(ann, "recheck"), (cy, "sufficient")] {
      expect audit.recheck([reviewer.name]).status() == 200
      audit.rework_each(reviewer, [("C1", 20_000)])
      report = audit.close()
      expect report.text_at("verdict") == verdict
      expect totals(report, "estimate_cents") == (10_000, 0)
      expect totals(report, "margin_cents") == (0, 0)
      expect totals(report, "unverified_cents") == (0, 0)
    }

    expect audit.report(round: 1).text_at("verdict") == "sufficient"
  })
}

test "large payments' errors are found in a band of their own, and then confirmed" {
  with_staff((sue, ann, _) => {
    bands = [(0, 2), (1, 100), (500_000, 20)]
    plan = plan_json(bands, 2_400_000, typical_error: 40_000, seed: "a")
    audit = frozen(sue, plan, a_few_large())
    audit.review_all(ann)
    for (reviewer, verdict) in [(ann, "recheck"), (hire(sue, "cy"), "sufficient")] {
      for i in 0..10 { expect audit.rework(reviewer, "C{i}", 0).status() == 200 }

      report = audit.close()
      expect report.text_at("verdict") == verdict
      expect report.json_at("overpaid")
        == `{"estimate_cents":10000000,"margin_cents":2165621,"unverified_cents":0}`
      expect audit.recheck(["cy"]).status() == if verdict == "recheck" { 200 } else { 409 }
    }
  })
}
