// Finding the accounts that requests name.
import error
import server/members { Member, Members }
import ./state { supervisor_role }

// Supervisors send the lists and read the reports, so their reviews wouldn't be blind.
fn may_review(member: Member) -> Bool { member.role < supervisor_role and not member.disabled }

// Returns the account's id. `field` is where the request named it. Any name will do, confirmed or
// not, since nobody signs up by themselves.
pub fn id_of(accounts: Members, name: Str, field: Str) -> Text { find(accounts, name, field).id }

pub fn reviewer_id(accounts: Members, name: Str, field: Str) -> Text {
  claim if succeeds { is_reviewer(accounts, result) }

  id = id_of(accounts, name, field)
  if not may_review(account(accounts, id)) {
    fail error.with_field(error.bad_request("isn't a reviewer", code: "not_a_reviewer"), field)
  }

  id
}

// Someone who is named twice is returned once.
pub fn reviewer_ids(accounts: Members, names: [Text]) -> List<Text> {
  claim if succeeds {
    every id in result { is_reviewer(accounts, id) }
  }

  var ids = List<Text>()
  for at, name in names {
    ids.push_unique(reviewer_id(accounts, name, "reviewers[{at}]"))
  }

  ids
}

pub spec fn is_reviewer(accounts: Members, id: Str) -> Bool {
  accounts.get(id) is some(member) and member.role < supervisor_role
}

pub fn name_of(accounts: Members, id: Str) -> Text { account(accounts, id).name }

pub fn account(accounts: Members, id: Str) -> Member {
  accounts.get(id) else panic("an account is never removed")
}

fn find(accounts: Members, name: Str, field: Str) -> Member {
  accounts.any_by_name(name)
    else fail error.with_field(error.bad_request("has no account", code: "unknown_person"), field)
}
