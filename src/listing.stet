// Building an audit's list of claims.
import error
import json { Json }
import server/members { Members }
import ./identifier { Identifier }
import ./people
import ./plan { Cents }
import ./sealed { Sealed }
import ./state { Claim, ClaimKey, Decision, Facts, State }

pub const max_claims = 1_000_000

// `decided_by` is an account's name, and a denial is a payment of 0.
pub data NewClaim is Json { id: Identifier, decided_by: Text, paid_cents: Cents, facts: Facts }

pub fn add_claims(edit state: State, accounts: Members, audit_id: Str, batch: [NewClaim]) {
  // The list gains just the claims that were sent, each with its own amount, facts and decider.
  claim if succeeds {
    state.claims.count_in(:under(audit_id))
        == (old state).claims.count_in(:under(audit_id)) + batch.size
      and every new in batch { is_listed(state, accounts, audit_id, new) }
  }

  audit = error.found(state.audits.get(audit_id))
  if audit.stage() is not :draft { fail error.conflict("the list is frozen", code: "frozen") }
  if batch.size > max_claims - state.claims.count_under(audit_id) {
    fail error.conflict("an audit may have at most {max_claims} claims", code: "too_many_claims")
  }

  for at, new in batch {
    invariant state.claims.count_in(:under(audit_id))
      == (old state).claims.count_in(:under(audit_id)) + at
    invariant every i in 0..at { is_listed(state, accounts, audit_id, batch[i]) }

    // A misspelled name would let its owner review their own decision, so it has to be known.
    decided_by = people.id_of(accounts, new.decided_by, "claims[{at}].decided_by")
    if state.claims.count_by(it => it.id, (audit_id, new.id)) > 0 {
      duplicate = error.conflict("is already on the list", code: "duplicate_claim")
      fail error.with_field(duplicate, "claims[{at}].id")
    }

    band = audit.plan.band_of(new.paid_cents)
    if audit.plan.is_too_large_for(band, new.paid_cents) {
      fail error.with_field(too_large_for_band(), "claims[{at}].paid_cents")
    }

    key = (audit_id, band, audit.seed.ticket(new.id))
    decision = Decision { decided_by, facts: new.facts, paid: Sealed(new.paid_cents) }
    state.claims.insert(key, Claim { id: new.id, decision })
  }
}

fn too_large_for_band() -> error.Error {
  error.bad_request(
    "is too large for its band, so plan a band for larger payments, or a higher typical error",
    code: "too_large_for_band",
  )
}

spec fn is_listed(state: State, accounts: Members, audit_id: Str, sent: NewClaim) -> Bool {
  any key: ClaimKey {
    key.0 == audit_id
      and state.claims.row(key) is some(listed)
      and listed.id == sent.id
      and listed.decision.paid.amount() == sent.paid_cents
      and listed.decision.facts == sent.facts
      and accounts.any_by_name(sent.decided_by)?.id == some(listed.decision.decided_by)
  }
}
