// The stored data, and the rules that every change to it has to follow.
import server/saved_state { Tx }
import server/store
import ./plan { Plan }

pub const supervisor_role = 1

pub data Audit { plan: Plan, created_by: Text, created_at: Moment }

pub type State { pub audits: store.Table<Text, Audit> = store.Table() }
pub State is store.Tables

pub const database = saved_state.Database<State>.new()

pub State is saved_state.Stored {
  keeps_members = true

  fn rules(before: State, after: State, edit tx: Tx) {
    State { audits } = after  // A new table won't compile until it's listed here.

    plan_is_fixed = audits.all_old_rows(before.audits, _ => false)
    tx.guard_rule("an audit is never removed, and its plan never changes", plan_is_fixed)
  }
}
