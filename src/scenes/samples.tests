// The lists and plans that several files' tests share. A claim's id decides its ticket, so renaming
// one changes the draw.
import server/scenarios { TestClient }
import ../listing { NewClaim }
import ./steps { TestAudit, frozen, numbered, plan_json }

// ## A small quarter with three bands

// Six denials by Ann, ten small payments by Bo and two large ones by Sue.
pub fn quarter() -> List<NewClaim> {
  numbered("d0", [0; 6], "ann") + numbered("s0", [12_345; 10]) + numbered("x0", [67_890; 2], "sue")
}

pub fn quarter_plan(target: Int = 0, seed: Str? = "demo") -> Text {
  plan_json([(0, 2), (1, 3), (50_000, 5)], target, seed: seed)
}

// By sha256sum, these have the lowest tickets of their bands.
pub const first_sample: List<Text> = ["d0", "d3", "s5", "s8", "s9", "x0", "x1"]

// Ann has s5, s8, s9 and x1 to review, and Bo has d0, d3 and x0.
pub fn frozen_quarter(sue: TestClient, target: Int = 0) -> TestAudit {
  frozen(sue, quarter_plan(target), quarter(), ["ann", "bo"])
}

// One denial was wrong, and the small payments' errors would cancel out. The rest are right.
pub fn rework_quarter(audit: TestAudit, ann: TestClient, bo: TestClient) {
  audit.rework_each(ann, [("s5", 12_344), ("s8", 12_346), ("s9", 12_345), ("x1", 67_890)])
  audit.rework_each(bo, [("d0", 20_000), ("d3", 0), ("x0", 67_890)])
}

// ## Payments of $300, which Bo decided and Ann reviews

pub fn flat_plan(bands: [(Int, Int)] = [(0, 2), (1, 40)], target: Int = 2_000_000) -> Text {
  plan_json(bands, target, typical_error: 30_000)
}

pub fn plan_for_100() -> Text { flat_plan([(0, 2), (1, 100)], target: 1_400_000) }

// All of C0 to C4 are drawn.
pub fn frozen_five(sue: TestClient) -> TestAudit {
  frozen(sue, plan_for_100(), numbered("C0", [30_000; 5]))
}

// Of C-1 to C-5, Ann agrees with C-1 alone, and can't find C-5. Returns with that round closed.
pub fn disputed_audit(sue: TestClient, ann: TestClient) -> TestAudit {
  audit = frozen(sue, flat_plan(), numbered("C-1", [30_000; 5]))
  audit.rework_each(ann, [("C-1", 30_000), ("C-2", 3_000), ("C-3", 0), ("C-4", 36_000)])
  expect audit.give_up(ann, "C-5").status() == 200
  expect audit.close().status() == 200
  audit
}

pub fn half_denied() -> List<NewClaim> {
  numbered("C0", [30_000; 2_000]) + numbered("D0", [0; 2_000])
}

// C0 to C19 were paid $10,000, and the rest $300.
pub fn a_few_large() -> List<NewClaim> {
  numbered("C0", List.filled(20, 1_000_000) + List.filled(1_980, 30_000))
}
