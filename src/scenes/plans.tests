// Starting an audit, and the list of audits.
import json
import server/scenarios { anonymous }
import ../main { with_server }
import ./steps { draft, log_in, plan_json }

with scenarios

test "a supervisor starts an audit" {
  with_server(() => {
    plan = plan_json([(0, 2), (1, 2)])
    expect anonymous().post("/audits", plan).status() == 401
    created = log_in("sue").post("/audits", plan)
    expect created.status() == 201 and created.int_at("plan.bands.size") == 2
  })
}

test "an audit isn't started without a typical error" {
  with_server(() => {
    sue = log_in("sue")
    bands = `[{"from_cents":0,"sample":2},{"from_cents":1,"sample":40}]`
    plan = `{"period":"2026-Q4","seed":"demo","target_margin_cents":2000000,"bands":` + bands + `}`
    refusal = sue.post("/audits", plan)
    expect refusal.status() == 400 and refusal.text_at("field") == "typical_error_cents"
    expect sue.get("/audits").int_at("audits.size") == 0
  })
}

// The fields are read from a reply, so this covers any that a plan gains later.
test "the service fills in no field of a plan that's left out or null" {
  with_server(() => {
    sue = log_in("sue")
    created = sue.post("/audits", plan_json([(0, 2), (1, 2)]))
    whole = json.decode<json.Tree>(created.json_at("plan"))
    is_null = each(false, true)
    for field, _ in json.decode<Map<Text, json.Tree>>(whole.json()) {
      var partial = copy whole
      expect partial.remove(field) is not none
      if is_null { expect partial.put(field, :null) }
      refusal = sue.post("/audits", partial.json())
      expect refusal.status() == 400 and refusal.text_at("field") == field
    }

    expect sue.post("/audits", whole.json()).status() == 201
    expect sue.get("/audits").int_at("audits.size") == 2
  })
}

test "a plan's bands have to rise from the denials, and each has to be sampled" {
  with_server(() => {
    sue = log_in("sue")
    bad_bands: List<List<(Int, Int)>> = [
      [],
      [(0, 2)],
      [(1, 2), (500, 2)],
      [(0, 2), (500, 2)],
      [(0, 2), (1, 2), (500, 2), (500, 2)],
      [(0, 2), (1, 2), (500, 2), (400, 2)],
      [(0, 1), (1, 2)],
      [(0, 5_000), (1, 5_001)],
      List.filled_by(21, i => (i, 2)),
    ]

    for bands in bad_bands { expect sue.post("/audits", plan_json(bands)).status() == 400 }
  })
}

test "audits are listed newest first, with who chose the seed but not the seed" {
  with_server(() => {
    sue = log_in("sue")
    _ = draft(sue, plan_json([(0, 2), (1, 2)], seed: "demo"))
    _ = draft(sue, plan_json([(0, 2), (1, 2)], seed: none))
    first = sue.get("/audits?limit=1")
    second = sue.get("/audits?limit=1&from={first.text_at("next")}")
    expect first.text_at("audits.0.seed_chosen_by") == "service"
    expect second.text_at("audits.0.seed_chosen_by") == "supervisor" and not second.contains("demo")
  })
}
