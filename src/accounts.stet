// The routes for the office's accounts. Supervisors come from the server's settings, and invite
// everyone else. No route changes a role, so nobody who has read a report can go on to review.
import error
import json { Json }
import server/account
import server/auth
import server/http { Anyone, NoLimit, Request, Response, SignedIn, Staff }
import server/members
import server/password_reset
import server/saved_state { Draft }
import server/verbs { Verbs }
import ./identifier { Identifier }
import ./people
import ./state { database, supervisor_role }

pub fn add_routes(edit router: http.Router<Text>) {
  router.read("GET /people", list)
  router.write("POST /people", invite)
  router.write("DELETE /people/:name", disable)
  router.write("POST /logout", log_out)

  // These hash a password, so they get a longer time limit.
  router.with(members.slow, group => {
    group.write("POST /join", join)
    group.write("POST /login", log_in)
    group.write("POST /password", change_password)
  })
}

type Role = supervisor | reviewer
type Standing = invited | active | disabled
data Person is Json { name: Text, role: Role, status: Standing }
data People is Json { people: List<Person> }

fn person(member: members.Member) -> Person {
  Person {
    name: member.name,
    role: if member.role >= supervisor_role { :supervisor } else { :reviewer },
    status: if member.disabled { :disabled } else if member.invited { :invited } else { :active },
  }
}

fn list(_: Staff<Text>) -> People {
  People { people: database.members().list().items.map(member => person(member)) }
}

data Invitee is Json { name: Identifier }

fn invite(caller: Staff<Text>, request: Request, invitee: Invitee) -> Response {
  code = auth.new_token()
  response = database.write(request, caller, (state, tx) => {
    permission = members.as_staff(caller)
    member = password_reset.invite_by_hand(edit tx, invitee.name, code, permission, database)
    state.inviters.put(member.id, tx.user_id)
    http.json_of(201, person(member))
  })

  response.with_token("invitation", code)
}

// The account is kept, since lists of claims go on naming the person who decided each.
fn disable(caller: Staff<Text>, request: Request, name: Str) -> Response {
  database.write(request, caller, (_, tx) => {
    member = error.found(tx.members.any_by_name(name))
    if member.id == tx.user_id {
      fail error.conflict("you can't disable your own account", code: "own_account")
    }

    // `as_staff` would leave no way to shut out a supervisor who has left.
    members.disable(edit tx, member.id, members.allowed_by_app(), database)
    http.empty(204)
  })
}

// The library limits the guessing of invitations and passwords itself.
fn join(_: Anyone<NoLimit>, request: Request) -> Response {
  (code, password) = (account.text_in(request, "invitation"), account.password_in(request))
  password_reset.finish(request, code, password, database, (Draft { state, tx }, member) => {
    // A supervisor who has been shut out may have kept the code, and could come back by it.
    inviter = state.inviters.get(member.id).map(id => people.account(tx.members, id))
    if inviter?.disabled != some(false) {
      fail error.forbidden("ask a supervisor for a new invitation", code: "bad_code")
    }

    http.empty(204)
  })
}

fn log_in(_: Anyone<NoLimit>, request: Request) -> Response {
  members.log_in_by_name(request, database)
}

fn log_out(caller: SignedIn<Text>, request: Request) -> Response {
  members.log_out(request, caller, database)
}

fn change_password(caller: SignedIn<Text>, request: Request) -> Response {
  (current, new) = (account.password_in(request), account.password_in(request, "new_password"))
  members.new_password(request, caller, current, new, database, (_, member) => {
    http.json_of(200, person(member))
  })
}
