// Which claims the first round draws, and who gets them.
import tasks
import server/scenarios
import ../main { with_server }
import ./samples { first_sample, frozen_five, quarter, quarter_plan }
import ./steps { column, draft, invite, log_in, with_staff }

with scenarios

// Ann and Bo can be named as deciders and given cases, though they haven't joined yet.
test "the seed decides the sample, whatever order the list came in" {
  with_server(() => {
    sue = log_in("sue")
    for name in ["ann", "bo"] { _ = invite(sue, name) }
    for claims in [quarter(), quarter().reversed()] {
      audit = draft(sue, quarter_plan(), claims)
      expect audit.freeze(18, ["ann", "bo"]).int_at("sampled") == 7
      cases = audit.get("/cases")
      expect column(cases, "cases", "claim_id") == first_sample
      expect column(cases, "cases", "reviewer") == ["bo", "bo", "ann", "ann", "ann", "bo", "ann"]
    }
  })
}

test "each audit that's given no seed gets its own" {
  with_staff((sue, _, _) => {
    seeds = List.filled_by(2, _ => {
      audit = draft(sue, quarter_plan(seed: none), quarter())
      expect audit.freeze(18, ["ann"]).status() == 200
      audit.close(round: 1, is_forced: true).text_at("seed.text")
    })

    expect seeds[0] != seeds[1] and seeds.all(seed => seed.size == 32)
  })
}

test "a claim stays in the sample though the only reviewer decided it" {
  with_staff((sue, _, _) => {
    audit = draft(sue, quarter_plan(), quarter())
    _ = audit.freeze(18, ["ann", "ANN"])
    cases = audit.get("/cases")
    expect column(cases, "cases", "claim_id") == first_sample
    expect cases.json_at("cases.0.reviewer") == "null"
      and cases.text_at("cases.2.reviewer") == "ann"
  })
}

test "the cases come in pages, and only the last has no next" {
  with_staff((sue, _, _) => {
    audit = frozen_five(sue)
    first = audit.get("/cases?limit=2")
    second = audit.get("/cases?limit=2&from={first.text_at("next")}")
    last = audit.get("/cases?limit=2&from={second.text_at("next")}")
    expect column(first, "cases", "claim_id") == ["C0", "C1"]
    expect column(second, "cases", "claim_id") == ["C2", "C3"]
    expect column(last, "cases", "claim_id") == ["C4"] and not last.body.contains("next")
  })
}

test "whatever fails, the sample is drawn whole and only once" {
  with_staff((sue, _, _) => {
    audit = draft(sue, quarter_plan(), quarter())
    replies = simulate(() => tasks.map_index(2, _ => audit.freeze(18, ["ann", "bo"])))

    acknowledged = replies.count(reply => reply.end is :status(200))
    retry = audit.freeze(18, ["ann", "bo"])
    expect (acknowledged, retry.status()) is (0, 200) | (0, 409) | (1, 409)
    expect audit.get().int_at("round") == 1
    expect audit.cases("claim_id") == first_sample
  })
}
