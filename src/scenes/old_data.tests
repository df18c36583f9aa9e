// Data that earlier releases saved. Those releases really wrote the files in test/old_data, so
// never edit them or save them again.
import server/members
import server/saved_state
import server/scenarios { Reply, TestClient }
import ../casework
import ../closed_round
import ../lottery { Seed }
import ../main { with_server_on }
import ../plan { Band, Plan }
import ../report
import ../sampling
import ../sealed { Sealed }
import ../state { Audit, Claim, Decision, State, database }
import ./samples { a_few_large }
import ./scorecards { reviewers_json }
import ./steps { TestAudit, column, decided, hire, log_in, numbered, restart, totals }

with scenarios

// Starts the server on these files, and gives the scene a new supervisor and one of the audits.
// The newest is at 0.
fn with_old_audit(files: [(Str, [u8])], at: Int, scene: fn(TestClient, TestAudit)) {
  with_server_on(files, "sam", () => {
    sam = log_in("sam")
    scene(sam, TestAudit { id: sam.get("/audits").text_at("audits.{at}.id"), caller: sam })
  })
}

// ## From when the typical error had a default

// The last release that had a default typical error saved these files. They hold one audit, which
// was planned without one, and with a target of 0. It has C-1 to C-5, each paid 30,000. In round 1,
// C-2 was right and C-5 went missing. That release asked for the other three, which are pending.
const default_typical_error = embed "../../test/old_data/default_typical_error/"

test "an older audit keeps its typical error, follows today's rules, and can be finished" {
  with_old_audit(default_typical_error, 0, (sam, audit) => {
    expect audit.get().int_at("plan.typical_error_cents") == 10_000
    first = audit.report()
    expect totals(first, "unverified_cents") == (75_000, 25_000)
    expect first.text_at("verdict") == "inconclusive"

    cy = hire(sam, "cy")
    for claim_id in ["C-1", "C-3", "C-4"] {
      expect audit.reassign(claim_id, "cy").status() == 200
      expect audit.rework(cy, claim_id, 30_000).status() == 200
    }

    last = audit.close()
    expect last.int_at("round") == 2 and totals(last, "unverified_cents") == (30_000, 10_000)
  })
}

test "an older audit can be rechecked, and keeps its figures" {
  with_old_audit(default_typical_error, 0, (sam, audit) => {
    saved: List<Reply> = [audit.report(), audit.close(round: 2, is_forced: true)]
    expect saved.map(one => one.int_at("unsettled")) == [1, 4]

    cy = hire(sam, "cy")
    expect audit.recheck(["cy"]).status() == 200
    expect audit.open_cases(cy) == ["C-1", "C-3", "C-4", "C-5"]
    for claim_id in audit.open_cases(cy) {
      expect audit.rework(cy, claim_id, 30_000).status() == 200
    }

    last = audit.close()
    expect last.text_at("verdict") == "sufficient" and last.int_at("unsettled") == 0
    expect column(last, "cases", "round") == ["2", "1", "2", "2", "1"]

    restart(supervisor: "sam")
    for at, shown in saved + [last] { expect audit.report(at + 1).body == shown.body }
  })
}

test "an older audit lists its reviewers" {
  with_old_audit(default_typical_error, 0, (_, audit) => {
    expect audit.reviewers().body == reviewers_json([("ann", 3, 1, 1, 0, 0, 0)])
  })
}

// ## From when any list could be frozen

// The last release that took any payment and any typical error saved these files. They hold three
// audits, newest first:
// - a draft with a typical error of 30,000, whose band from 1 has payments of 1,000,000 and 30,000
// - an open one with a typical error of 1 and a target of 0, whose band from 20,000 has one payment
//   of 1,000,000 and four of 30,000
// - a closed one that it called sufficient, in which Ann gave 300,000 for one of five payments of
//   30,000
const unchecked_lists = embed "../../test/old_data/unchecked_lists/"

test "an older draft keeps a payment that's too large, but takes no other" {
  with_old_audit(unchecked_lists, 0, (_, audit) => {
    another = decided("C2", "bo", 1_000_000)
    expect audit.add_claims([another]).text_at("error") == "too_large_for_band"
    expect audit.freeze(2, ["ann"]).status() == 200
    expect column(audit.close(round: 1, is_forced: true), "cases", "paid_cents")
      == ["1000000", "30000"]
  })
}

test "an older audit can be finished though its list and its typical error would be refused" {
  with_old_audit(unchecked_lists, 1, (sam, saved) => {
    claims = numbered("C0", [1_000_000, 30_000, 30_000, 30_000, 30_000])
    (audit, cy) = (TestAudit { ..saved, claims }, hire(sam, "cy"))
    for claim_id in audit.cases("claim_id") {
      expect audit.reassign(claim_id, "cy").status() == 200
    }

    expect audit.finish_round(cy).text_at("verdict") == "extend"
    expect audit.extend(["cy"]).int_at("sampled") == 5
    expect audit.finish_round(cy).text_at("verdict") == "sufficient"
  })
}

test "an older report that called a slip sufficient now says recheck" {
  with_old_audit(unchecked_lists, 2, (_, audit) => {
    shown = audit.report()
    expect shown.text_at("verdict") == "recheck"
    expect totals(shown, "estimate_cents") == (0, 270_000)
    expect totals(shown, "margin_cents") == (0, 0) and totals(shown, "unverified_cents") == (0, 0)
  })
}

// That release could also save 20 payments of $10,000 in a band with 1,980 of $300. The list is
// built here, to keep the saved files small.
fn frozen_with_large_payments(decided_by: Text, reviewer: Text) -> State {
  bands: List<Band> = [Band { from_cents: 0, sample: 2 }, Band { from_cents: 1, sample: 100 }]
  plan = Plan { period: "2026", bands, target_margin_cents: 2_400_000, typical_error_cents: 40_000 }
  seed = Seed { text: "a", chosen_by: :supervisor }
  var state = State {}
  state.audits.put("old", Audit { plan, seed, created_by: "sue", created_at: Moment.epoch() })
  for sent in a_few_large() {
    decision = Decision { decided_by, facts: sent.facts, paid: Sealed(sent.paid_cents) }
    state.claims.put(("old", 1, seed.ticket(sent.id)), Claim { id: sent.id, decision })
  }

  sampling.freeze(edit state, "old", 2_000, [reviewer])
  state
}

test "a list that was frozen with large payments can be answered and closed, with its old margins" {
  var tx = saved_state.fake_tx("", Moment.epoch(), 0)
  ann = members.add_account(edit tx, "ann", members.no_password(), database)
  bo = members.add_account(edit tx, "bo", members.no_password(), database)
  var state = frozen_with_large_payments(decided_by: bo.id, reviewer: ann.id)
  for key in state.cases.all().keys() {
    _ = casework.record(edit state, ann.id, key, :completed(30_000))
  }

  casework.close_round(edit state, "old", 1, count_pending_as_missing: false)
  shown = report.report(closed_round.find(state, "old"), tx.members)
  expect shown.overpaid.margin_cents == some(2_188_078) and shown.underpaid == shown.overpaid
}
