// Finding the accounts that requests name.
import error
import server/members { Member, Members }
import ./state { supervisor_role }

// Supervisors send the lists and read the reports, so their reviews wouldn't be blind.
fn may_review(member: Member) -> Bool { member.role < supervisor_role and not member.disabled }

// Returns the account's id. `field` is where the request named it. Any name will do, confirmed or
// not, since nobody signs up by themselves.
pub fn id_of(accounts: Members, name: Str, field: Str) -> Text { find(accounts, name, field).id }

pub fn reviewer_id(accounts: Members, name: Str, field: Str) -> Text {
  member = find(accounts, name, field)
  if not may_review(member) {
    fail error.with_field(error.bad_request("isn't a reviewer", code: "not_a_reviewer"), field)
  }

  member.id
}

// Someone who is named twice is returned once.
pub fn reviewer_ids(accounts: Members, names: [Text]) -> List<Text> {
  var ids = List<Text>()
  for at, name in names {
    ids.push_unique(reviewer_id(accounts, name, "reviewers[{at}]"))
  }

  ids
}

pub fn name_of(accounts: Members, id: Str) -> Text {
  accounts.get(id)?.name else panic("an account is never removed")
}

fn find(accounts: Members, name: Str, field: Str) -> Member {
  accounts.any_by_name(name)
    else fail error.with_field(error.bad_request("has no account", code: "unknown_person"), field)
}
