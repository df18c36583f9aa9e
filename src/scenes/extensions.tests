// What an extension draws, and when a report is `inconclusive` because none would do.
import server/scenarios
import ./samples {
  first_sample, flat_plan, frozen_quarter, half_denied, plan_for_100, rework_quarter,
}
import ./steps { column, frozen, numbered, totals, with_staff }

with scenarios

test "an extension draws the next ticket, and stays blind until it's closed too" {
  with_staff((sue, ann, bo) => {
    audit = frozen_quarter(sue, target: 781_021)
    rework_quarter(audit, ann, bo)
    expect audit.extend(["ann", "bo"]).text_at("error") == "not_closed"
    first = audit.close(round: 1, is_forced: true)
    expect audit.extend(["ann", "bo"]).int_at("round") == 2
    expect audit.extend(["ann", "bo"]).text_at("error") == "not_closed"

    expect audit.open_cases(bo) == ["d4"]
    expect ann.get("/reviews").int_at("reviews.size") == 0
    expect audit.rework(bo, "d0", 0).text_at("error") == "closed"
    expect audit.rework(bo, "d4", 0).status() == 200
    expect audit.report().body == first.body
    expect audit.report(round: 2).text_at("error") == "not_closed"

    second = audit.close(round: 2, is_forced: true)
    expect second.int_at("sample.drawn") == 8
      and second.int_at("underpaid.estimate_cents") == 40_003
    expect second.text_at("verdict") == "recheck"
    rounds: List<Text> = ["1", "1", "2", "1", "1", "1", "1", "1"]  // d4 is the third.
    for reply in [second, audit.get("/cases")] { expect column(reply, "cases", "round") == rounds }

    expect audit.report(round: 1).body == first.body
    expect audit.extend(["ann", "bo"]).text_at("error") == "no_extension"
  })
}

test "no extension takes the place of a missing claim" {
  with_staff((sue, ann, bo) => {
    audit = frozen_quarter(sue, target: 100_000)
    expect audit.rework(bo, "x0", 0).status() == 200 and audit.rework(ann, "x1", 0).status() == 200

    // The other five go missing, and it takes four more from each of their bands to meet the
    // target.
    expect audit.close(round: 1, is_forced: true).text_at("verdict") == "extend"
    expect audit.extend(["ann", "bo"]).int_at("sampled") == 15
    for reviewer in [ann, bo] {
      for claim_id in audit.open_cases(reviewer) {
        expect not first_sample.has(claim_id)
          and audit.rework(reviewer, claim_id, 0).status() == 200
      }
    }

    last = audit.close()
    expect (last.int_at("sample.completed"), last.int_at("sample.missing")) == (10, 5)
    expect totals(last, "unverified_cents") == (52_908, 20_000 + 42_858)
    expect last.text_at("verdict") == "recheck"
    expect audit.extend(["ann", "bo"]).text_at("error") == "no_extension"
  })
}

// ## Making up for lost files

const three_lost: List<Text> = ["C413", "C725", "C902"]

test "three lost files don't end an audit that a few more reviews would finish" {
  with_staff((sue, ann, _) => {
    audit = frozen(sue, plan_for_100(), numbered("C0", [30_000; 2_000]))
    first = audit.finish_round(ann, lost: three_lost)
    expect totals(first, "margin_cents") == (1_693_802, 1_693_802)
    expect totals(first, "unverified_cents") == (1_800_000, 1_800_000)
    expect first.text_at("verdict") == "extend"
    expect first.json_at("extension.bands") == `[{"from_cents":1,"draw":29}]`

    expect audit.extend(["ann"]).int_at("sampled") == 129
    last = audit.finish_round(ann)
    expect totals(last, "margin_cents") == (1_290_167, 1_290_167)
    expect totals(last, "unverified_cents") == (1_395_349, 1_395_349)
    expect last.text_at("verdict") == "sufficient"
  })
}

test "files that are lost from two bands are made up for in both" {
  with_staff((sue, ann, _) => {
    audit = frozen(sue, flat_plan([(0, 100), (1, 100)], target: 2_400_000), half_denied())
    first = audit.finish_round(ann, lost: three_lost + ["D1003", "D1009"])
    expect first.text_at("verdict") == "extend"
    expect first.json_at("extension.bands")
      == `[{"from_cents":0,"draw":11},{"from_cents":1,"draw":37}]`

    expect audit.extend(["ann"]).status() == 200
    last = audit.finish_round(ann)
    expect totals(last, "unverified_cents") == (1_313_869, 2_394_951)
    expect last.text_at("verdict") == "sufficient"
  })
}

test "lost files are made up for by 100 more reviews, and not by 101" {
  with_staff((sue, ann, _) => {
    (target, verdict) = each((2_400_000, "extend"), (2_399_999, "inconclusive"))
    plan = flat_plan([(0, 2), (1, 400)], target)
    audit = frozen(sue, plan, numbered("C0", [30_000; 2_000]))
    report = audit.finish_round(ann, lost: audit.open_cases(ann)[..20])
    expect totals(report, "unverified_cents") == (3_000_000, 3_000_000)
    expect report.text_at("verdict") == verdict
    if verdict == "extend" { expect column(report, "extension.bands", "draw") == ["100"] }
  })
}

// ## Targets that are out of reach

test "no extension is asked for when missing claims rule out a target of 0" {
  with_staff((sue, ann, bo) => {
    audit = frozen_quarter(sue, target: 0)
    if each(true, false) {
      expect audit.rework(bo, "x0", 0).status() == 200
        and audit.rework(ann, "x1", 0).status() == 200
    }

    expect audit.close(round: 1, is_forced: true).text_at("verdict") == "inconclusive"
    expect audit.extend(["ann", "bo"]).text_at("error") == "no_extension"
  })
}

test "no extension is asked for when neither total could ever have a margin" {
  with_staff((sue, ann, bo) => {
    audit = frozen_quarter(sue, target: 0)
    for claim_id in ["s5", "s8", "s9"] { _ = audit.rework(ann, claim_id, 12_345) }
    for claim_id in ["d0", "d3"] { _ = audit.rework(bo, claim_id, 0) }

    // Both of the large payments go missing, and their band has no others.
    closed = audit.close(round: 1, is_forced: true)
    expect closed.json_at("overpaid")
      == `{"estimate_cents":null,"margin_cents":null,"unverified_cents":135780}`
    expect closed.json_at("underpaid")
      == `{"estimate_cents":null,"margin_cents":null,"unverified_cents":20000}`

    expect closed.text_at("verdict") == "inconclusive"
    expect audit.extend(["ann", "bo"]).text_at("error") == "no_extension"
  })
}

test "a sample that loses half of its files is inconclusive at once" {
  with_staff((sue, ann, _) => {
    audit = frozen(sue, flat_plan(), numbered("C-1", [30_000; 2_000]))
    report = audit.finish_round(ann, lost: List.filled_by(1_000, i => "C-{2 * i + 1}"))
    expect report.int_at("sample.missing") == 17
    for total in ["overpaid", "underpaid"] {
      expect report.json_at(total)
        == `{"estimate_cents":0,"margin_cents":7606107,"unverified_cents":25500000}`
    }

    expect report.text_at("verdict") == "inconclusive" and not report.contains("extension")
    expect audit.extend(["ann"]).status() == 409
  })
}

test "one lost file that puts the target out of reach asks for no more reviews" {
  with_staff((sue, ann, _) => {
    claims = numbered("C-1", [30_000; 2_000]) + numbered("L-1", [2_000_000; 3])
    plan = flat_plan([(0, 2), (1, 20), (1_000_000, 3)], target: 1_000_000)
    audit = frozen(sue, plan, claims)
    report = audit.finish_round(ann, lost: ["L-1"])
    expect totals(report, "margin_cents") == (17_894_884, 17_894_884)
    expect totals(report, "unverified_cents") == (2_000_000, 30_000)
    expect report.text_at("verdict") == "inconclusive" and not report.contains("extension")
    expect audit.extend(["ann"]).status() == 409
  })
}
