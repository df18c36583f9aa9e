// The order in which claims are drawn. Each claim gets a ticket, and a band's sample is its lowest
// tickets. So the order of the list doesn't matter, and a larger sample contains the smaller one.
import codec
import json { Json }
import sha256
import ./identifier { Identifier }

pub type Chooser = service | supervisor
pub data Seed is Json { text: Identifier, chosen_by: Chooser }
pub type Ticket = [u8; 32]

pub fn random_seed() -> Seed {
  Seed { text: codec.hex(Random.bytes(16)), chosen_by: :service }
}

// README.md gives this formula, so that anyone with the list and the seed can repeat the draw.
pub fn Seed.ticket(self, claim_id: Identifier) -> Ticket { sha256.sha256("{@text}:{claim_id}") }

test "a ticket is what sha256sum gives" {
  ticket = Seed { text: "demo", chosen_by: :supervisor }.ticket("C-1")
  expect codec.hex(ticket) == "a9f62461a0e5d0fa1749bf1d73ef0928a79b22757f7a31ac9a8fb521940fdaeb"
}

// A reviewer who could try every seed would find the one under which their cases' tickets are low.
test "the service's seeds don't repeat, and vary in all 32 digits" {
  seeds = List.filled_by(1_000, _ => random_seed().text)
  expect Set.of(seeds).size == 1_000
  for at in 0..31 {
    expect Set.of(seeds.map(seed => (seed[at], seed[at + 1]))).size > 200
  }
}
