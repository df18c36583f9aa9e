// The stored data, and the rules that every change to it has to follow.
import server/saved_state { Tx }
import server/store
import ./identifier { Identifier }
import ./lottery { Seed, Ticket }
import ./plan { Plan }
import ./sealed { Sealed }

pub const supervisor_role = 1

pub data Audit { plan: Plan, seed: Seed, created_by: Text, created_at: Moment }

// What a reviewer works from.
pub type Facts = Text where it.size <= 4_000, "may have at most 4,000 bytes"

// `decided_by` is an account's id.
pub data Decision { decided_by: Text, facts: Facts, paid: Sealed }
pub data Claim { id: Identifier, decision: Decision }

// An audit, a band and a ticket, so that each band's claims are stored in the order of the draw.
pub type ClaimKey = (Text, Int, Ticket)

pub data ClaimIndexes { id: store.Index<(Text, Text)> }

pub ClaimIndexes is store.Indexes<ClaimKey, Claim> {
  fn add_keys(edit self, key: ClaimKey, listed: Claim) { @id.add_unique((key.0, listed.id)) }
}

pub type State {
  pub audits: store.Table<Text, Audit> = store.Table(),
  pub claims: store.Table<ClaimKey, Claim, store.InMemory, ClaimIndexes> = store.Table(),
}

pub State is store.Tables

pub const database = saved_state.Database<State>.new()

pub State is saved_state.Stored {
  keeps_members = true

  fn rules(before: State, after: State, edit tx: Tx) {
    State { audits, claims } = after  // A new table won't compile until it's listed here.

    plan_is_fixed = audits.all_old_rows(before.audits, _ => false)
    tx.guard_rule("an audit is never removed, and its plan never changes", plan_is_fixed)

    list_is_fixed = claims.all_old_rows(before.claims, _ => false)
    tx.guard_rule("a listed claim never changes", list_is_fixed)
  }
}
