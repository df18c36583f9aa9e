// These tests run the real server on a simulated network, disk and clock.
import server/scenarios { Reply, TestClient, anonymous, as_user }

fn with_server(scene: fn()) {
  scenarios.run(main, settings: ["SUPERVISOR_NAME=sue", "SUPERVISOR_PASSWORD=sue password"], scene)
}

fn log_in(name: Str) -> TestClient {
  as_user(name)
    .with_login(anonymous().post("/login", "name={name}&password={name}+password", :form))
}

// ## Plans

// Each band is its lowest payment and its sample size.
fn plan_json(bands: [(Int, Int)], target: Int = 0) -> Text {
  items = bands.map(((from, sample)) => "\{\"from_cents\":{from},\"sample\":{sample}}").join(",")
  "\{\"period\":\"2026-Q4\",\"bands\":[{items}],\"target_margin_cents\":{target}}"
}

test "a supervisor starts an audit" with scenarios {
  with_server(() => {
    plan = plan_json([(0, 2), (1, 2)])
    expect anonymous().post("/audits", plan).status() == 401
    created = log_in("sue").post("/audits", plan)
    expect created.status() == 201 and created.int_at("plan.bands.size") == 2
  })
}

test "a plan's bands have to rise from the denials, and each has to be sampled" with scenarios {
  with_server(() => {
    sue = log_in("sue")
    bad_bands: List<List<(Int, Int)>> = [
      [],
      [(0, 2)],
      [(1, 2), (500, 2)],
      [(0, 2), (500, 2)],
      [(0, 2), (1, 2), (500, 2), (500, 2)],
      [(0, 2), (1, 2), (500, 2), (400, 2)],
      [(0, 1), (1, 2)],
      [(0, 5_000), (1, 5_001)],
      List.filled_by(21, i => (i, 2)),
    ]

    for bands in bad_bands { expect sue.post("/audits", plan_json(bands)).status() == 400 }
  })
}
