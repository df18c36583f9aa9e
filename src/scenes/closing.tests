// Closing a round, and what that reveals.
import tasks
import server/scenarios
import ./samples { first_sample, flat_plan, frozen_quarter, rework_quarter }
import ./steps { column, frozen, numbered, totals, with_staff }

with scenarios

test "closing reveals each difference, and totals the two directions apart" {
  with_staff((sue, ann, bo) => {
    audit = frozen_quarter(sue)
    rework_quarter(audit, ann, bo)
    for round in [none, some(0), some(1)] {
      expect audit.report(round).text_at("error") == "not_closed"
    }

    expect audit.by(ann).close(round: 1, is_forced: true).status() == 403
    closed = audit.close()
    expect closed.json_at("seed") == `{"text":"demo","chosen_by":"supervisor"}`
    expect closed.json_at("sample")
      == `{"drawn":7,"completed":7,"missing":0,"missing_paid_cents":0,"overpaid_cents":1,"underpaid_cents":20001}`
    expect column(closed, "bands", "claims") == ["6", "10", "2"]
    expect column(closed, "bands", "sample.underpaid_cents") == ["20000", "1", "0"]
    expect closed.json_at("cases.2")
      == `{"claim_id":"s5","round":1,"decided_by":"bo","reviewer":"ann","status":"completed",`
        + `"paid_cents":12345,"reworked_cents":12344,"overpaid_cents":1,"underpaid_cents":0,`
        + `"settled":false,"reviews":[{"round":1,"reviewer":"ann","amount_cents":12344}]}`
    expect audit.report().body == closed.body
    expect audit.by(ann).report().status() == 403
  })
}

test "a claim that isn't completed is reported as missing, for good" {
  with_staff((sue, ann, bo) => {
    audit = frozen_quarter(sue)
    _ = audit.rework(bo, "d0", 0)
    _ = audit.give_up(ann, "s5")
    expect audit.close().text_at("error") == "cases_pending"

    closed = audit.close(round: 1, is_forced: true)
    expect column(closed, "cases", "claim_id") == first_sample
    expect column(closed, "cases", "status") == ["completed"] + List.filled<Text>(6, "missing")
    expect closed.text_at("cases.1.missing_reason") == "Not reviewed before closing"
    expect closed.text_at("cases.2.missing_reason") == "The file is lost"
    expect closed.int_at("sample.missing_paid_cents") == 3 * 12_345 + 2 * 67_890

    expect audit.rework(bo, "d0", 5).text_at("error") == "closed"
    expect audit.rework(ann, "s8", 5).text_at("error") == "closed"
    expect audit.reassign("x1", "bo").text_at("error") == "closed"
    expect audit.close(round: 1, is_forced: true).text_at("error") == "not_open"
    expect ann.get("/reviews").int_at("reviews.size") == 0
    expect audit.cases("status") == column(closed, "cases", "status")
  })
}

// ## Closes that come late

test "a late close that names no round can't make an extension missing" {
  with_staff((sue, ann, _) => {
    audit = frozen(sue, flat_plan(), numbered("C-1", [30_000; 2_000]))
    expect audit.finish_round(ann).text_at("verdict") == "extend"
      and audit.extend(["ann"]).status() == 200
    late = audit.close(is_forced: true)
    expect audit.pending() == 43
    expect late.status() == 400 and late.text_at("field") == "round"
  })
}

test "a close that names a round closes that one or none" {
  with_staff((sue, ann, _) => {
    audit = frozen(sue, flat_plan(), numbered("C-1", [30_000; 2_000]))
    audit.review_all(ann)
    expect audit.close(is_forced: true).status() == 400
    early = audit.close(round: 2)
    expect early.status() == 409 and early.text_at("error") == "wrong_round"

    first = audit.close(round: 1, is_forced: true)
    expect first.text_at("verdict") == "extend"
    expect first.json_at("extension") == `{"bands":[{"from_cents":1,"draw":43}]}`
    expect audit.extend(["ann"]).status() == 200
    expect audit.close(round: 1, is_forced: true).status() == 409 and audit.pending() == 43

    last = audit.finish_round(ann)
    expect last.text_at("verdict") == "sufficient"
    expect totals(last, "margin_cents") == (1_991_108, 1_991_108)
    expect totals(last, "unverified_cents") == (0, 0)
  })
}

type NamedRound = Int where -1 <= it <= 4
type RoundStep = close(round: NamedRound?, is_forced: Bool) | close_open_round | answer | extend
type RoundSteps = List<RoundStep> where it.size <= 16

// Every file is lost and any margin will do, so each report asks for two more cases.
test "a close ends only the round that it names, and has to name one to give up on cases" (
  steps: RoundSteps,
) {
  set_time_limit(2m)
  with_staff((sue, ann, _) => {
    plan = flat_plan([(0, 2), (1, 2)], target: 1_000_000_000)
    audit = frozen(sue, plan, numbered("C-1", [500; 40]))
    var round = 1, is_open = true, pending = 2
    for step in steps {
      match step {
        :close(named, is_forced) => {
          is_allowed = is_open and (named else round) == round and (is_forced or pending == 0)
          status = if is_forced and named is none { 400 } else if is_allowed { 200 } else { 409 }
          expect audit.close(named, is_forced).status() == status
          if status == 200 { is_open = false }
        }
        :close_open_round => {
          expect (audit.close(round, is_forced: true).status() == 200) == is_open
          is_open = false
        }
        :answer => {
          audit.review_all(ann, lost: audit.open_cases(ann))
          pending = 0
        }
        :extend => {
          expect (audit.extend(["ann"]).status() == 200) == not is_open
          if not is_open { (round, is_open, pending) = (round + 1, true, 2) }
        }
      }

      shown = audit.get()
      expect (shown.int_at("round"), shown.text_at("status") == "open") == (round, is_open)
      expect audit.pending() == if is_open { pending } else { 0 }
    }
  })
}

// ## Races

test "an answer that races the closing is either in the report or refused" {
  with_staff((sue, ann, _) => {
    audit = frozen_quarter(sue)
    replies = simulate(only: [], () => tasks.map_index(3, i => {
      if i == 0 { audit.rework(ann, "s5", 0) } else { audit.close(round: 1, is_forced: true) }
    }))

    expect [replies[1].status(), replies[2].status()].sorted() == [200, 409]
    report = audit.report()
    expect replies[1..].any(reply => reply.body == report.body)
    expect (replies[0].status(), report.int_at("sample.completed")) is (200, 1) | (409, 0)
  })
}

test "closes of the first round that race its extension leave the new cases pending" {
  with_staff((sue, _, _) => {
    plan = flat_plan([(0, 2), (1, 2)], target: 1_000_000_000)
    audit = frozen(sue, plan, numbered("C-1", [500; 9]))
    closes = simulate(only: [], () => tasks.map_index(3, i => {
      status = audit.close(round: 1, is_forced: true).status()
      if i == 0 { expect audit.extend(["ann"]).status() == 200 }
      status
    }))

    expect closes.sorted() == [200, 409, 409] and audit.pending() == 2
  })
}
