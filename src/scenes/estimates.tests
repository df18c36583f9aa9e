// A report's estimates, margins and unverified amounts.
import server/scenarios
import ./samples { flat_plan, frozen_quarter, rework_quarter }
import ./steps { column, draft, frozen, numbered, plan_json, totals, with_staff }

with scenarios

test "the report scales each band up by its own size" {
  with_staff((sue, ann, bo) => {
    audit = frozen_quarter(sue)
    rework_quarter(audit, ann, bo)
    closed = audit.close(round: 1, is_forced: true)
    expect column(closed, "bands", "overpaid.estimate_cents") == ["0", "3", "0"]
    expect column(closed, "bands", "underpaid.estimate_cents") == ["60000", "3", "0"]
    expect column(closed, "bands", "underpaid.margin_cents") == ["762360", "169713", "0"]
    expect closed.json_at("overpaid")
      == `{"estimate_cents":3,"margin_cents":169713,"unverified_cents":0}`
    expect closed.json_at("underpaid")
      == `{"estimate_cents":60003,"margin_cents":781022,"unverified_cents":0}`
  })
}

test "a clean band's margin allows for a typical error, or its lowest payment if that's more" {
  with_staff((sue, ann, _) => {
    plan = plan_json([(0, 2), (1, 2), (4_000, 2)], typical_error: 3_000)
    audit = draft(sue, plan, numbered("c0", List.filled_by(9, i => i % 3 * 2_000), "sue"))
    _ = audit.freeze(9, ["ann"])
    for i in 0..9 { _ = audit.rework(ann, "c{i}", i % 3 * 2_000) }  // Six of these were drawn.

    // 12.706 * sqrt(3 * 1 * 3,000^2 / 2) is 46,684.8.
    closed = audit.close()
    expect column(closed, "bands", "underpaid.margin_cents") == ["46685", "46685", "62247"]
    expect column(closed, "bands", "overpaid.margin_cents") == ["0", "46685", "62247"]
  })
}

// ## Missing claims

test "a missing claim isn't counted as a right one" {
  with_staff((sue, ann, _) => {
    audit = frozen_quarter(sue)
    for claim_id in ["s5", "x1"] { _ = audit.rework(ann, claim_id, 0) }
    closed = audit.close(round: 1, is_forced: true)
    expect closed.int_at("overpaid.estimate_cents") == 10 * 12_345 + 2 * 67_890

    // Unanswered cases are missing too, so all six denials, 6 2/3 of the ten small payments and one
    // large one are unverified.
    expect closed.int_at("overpaid.unverified_cents") == 82_300 + 67_890
    expect closed.json_at("underpaid")
      == `{"estimate_cents":null,"margin_cents":null,"unverified_cents":136667}`
  })
}

test "a missing claim counts in its own round's report, and in the next" {
  with_staff((sue, ann, _) => {
    audit = frozen(sue, flat_plan(), numbered("C-1", [30_000; 2_000]))
    first = audit.finish_round(ann, lost: ["C-1036", "C-1047"])
    expect totals(first, "margin_cents") == (4_481_188, 4_481_188)
    expect totals(first, "unverified_cents") == (3_000_000, 3_000_000)
    expect first.text_at("verdict") == "extend"
    expect first.json_at("extension.bands") == `[{"from_cents":1,"draw":45}]`

    expect audit.extend(["ann"]).status() == 200
    second = audit.finish_round(ann)
    expect totals(second, "margin_cents") == (1_991_108, 1_991_108)
    expect totals(second, "unverified_cents") == (1_411_765, 1_411_765)
    expect second.text_at("verdict") == "sufficient"
    expect audit.report(round: 1).body == first.body
  })
}

test "each band's unverified amounts are rounded up, and then added" {
  with_staff((sue, ann, _) => {
    claims = numbered("D-1", [0; 10]) + numbered("C-1", [10_000; 10])
    plan = plan_json([(0, 3), (1, 3)], target: 100_000_000, typical_error: 25_000)
    audit = frozen(sue, plan, claims)
    report = audit.finish_round(ann, lost: ["D-6", "C-10"])
    expect column(report, "bands", "overpaid.unverified_cents") == ["0", "33334"]
    expect column(report, "bands", "underpaid.unverified_cents") == ["83334", "83334"]
    expect totals(report, "unverified_cents") == (33_334, 166_668)
    expect report.text_at("verdict") == "sufficient"
  })
}
