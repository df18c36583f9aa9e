// The lists and plans that several files' tests share. A claim's id decides its ticket, so renaming
// one changes the draw.
import server/scenarios { TestClient }
import ../listing { NewClaim }
import ./steps { TestAudit, frozen, numbered, plan_json }

// ## A small quarter with three bands

// Six denials by Ann, ten small payments by Bo and two large ones by Sue.
pub fn quarter() -> List<NewClaim> {
  numbered("d0", [0; 6], "ann") + numbered("s0", [12_345; 10]) + numbered("x0", [67_890; 2], "sue")
}

pub fn quarter_plan(target: Int = 0, seed: Str? = "demo") -> Text {
  plan_json([(0, 2), (1, 3), (50_000, 5)], target, seed: seed)
}

// By sha256sum, these have the lowest tickets of their bands.
pub const first_sample: List<Text> = ["d0", "d3", "s5", "s8", "s9", "x0", "x1"]

// ## Payments of $300, which Bo decided and Ann reviews

pub fn half_denied() -> List<NewClaim> {
  numbered("C0", [30_000; 2_000]) + numbered("D0", [0; 2_000])
}

// C0 to C19 were paid $10,000, and the rest $300.
pub fn a_few_large() -> List<NewClaim> {
  numbered("C0", List.filled(20, 1_000_000) + List.filled(1_980, 30_000))
}
