// Invitations, sessions, passwords and disabling.
import server/scenarios { Reply, day, wait }
import ../main { with_server }
import ./steps { accept, hire, invite, log_in, restart, try_log_in }

with scenarios

test "an invitation works once, and makes a reviewer" {
  with_server(() => {
    sue = log_in("sue")
    invitation = invite(sue, "ann")
    expect sue.get("/people").contains(`{"name":"ann","role":"reviewer","status":"invited"}`)
    expect accept(invitation, "ann").status() == 204
    expect accept(invitation, "thief").status() == 403
    expect invite(log_in("ann"), "bo").status() == 403

    // Nobody gets a second account by spelling their name another way.
    expect invite(sue, "ANN").status() == 409 and invite(sue, "ann ").status() == 400
    expect invite(sue, "sue").status() == 409
  })
}

test "an invitation lasts a week, and can be made again" {
  with_server(() => {
    sue = log_in("sue")
    expired = invite(sue, "ann")
    wait(day * 8)
    expect accept(expired, "ann").status() == 403
    expect accept(invite(sue, "ann"), "ann").status() == 204
  })
}

test "someone who is disabled is shut out at once" {
  with_server(() => {
    sue = log_in("sue")
    (ann, invitation) = (hire(sue, "ann"), invite(sue, "bo"))
    expect sue.delete("/people/ann").status() == 204 and sue.delete("/people/bo").status() == 204
    expect ann.post("/logout", "").status() == 401
    expect accept(invitation, "bo").status() == 403
    expect sue.delete("/people/sue").status() == 409 and sue.delete("/people/cy").status() == 404
  })
}

test "a disabled supervisor can't come back by an invitation that they kept" {
  with_server(() => {
    sue = log_in("sue")
    restart(supervisor: "sam")
    kept = invite(log_in("sam"), "ann")
    expect sue.delete("/people/sam").status() == 204
    expect accept(kept, "ann").status() == 403
    expect try_log_in("ann", "ann password").status() == 401

    // The real Ann can still be invited by someone else.
    expect hire(sue, "ann").get("/reviews").status() == 200
  })
}

type Inviter = sam | tom
type Newcomer = ann | bo
type Staffing = invite(Inviter, Newcomer) | disable_inviter(Inviter) | disable(Newcomer) | restart
type StaffingSteps = List<Staffing> where it.size <= 10
data Invitation { by: Inviter, to: Newcomer, reply: Reply }

test "an invitation works just if it's the latest, and neither side has been disabled" (
  steps: StaffingSteps,
) {
  set_time_limit(2m)
  with_server(() => {
    sue = log_in("sue")
    for inviter in Inviter.all { restart(supervisor: inviter.name) }
    inviters = Inviter.all.map(inviter => log_in(inviter.name))

    var made = List<Invitation>(), disabled = Set<Text>()
    opening: List<Staffing> = [:invite(:sam, :ann), :invite(:tom, :bo)]
    for step in opening + steps {
      match step {
        :invite(by, to) => {
          reply = invite(inviters[Int(by)], to.name)
          expect (reply.status() == 201) == not (disabled.has(by.name) or disabled.has(to.name))
          if reply.status() == 201 { made.push(Invitation { by, to, reply }) }
        }
        :disable_inviter(who) => {
          expect sue.delete("/people/{who.name}").status() == 204
          disabled.add(who.name)
        }
        :disable(who) => if sue.delete("/people/{who.name}").status() == 204 {
          disabled.add(who.name)
        }
        :restart => restart()
      }
    }

    for at, one in made {
      is_latest = made[at + 1..].all(later => later.to != one.to)
      works = is_latest and not disabled.has(one.by.name) and not disabled.has(one.to.name)
      expect accept(one.reply, one.to.name).status() == if works { 204 } else { 403 }
    }
  })
}

test "no reviewer is made a supervisor by the server's settings" {
  with_server(() => {
    sue = log_in("sue")
    (ann, invitation) = (hire(sue, "ann"), invite(sue, "bo"))
    for name in ["ann", "BO", "sam"] { restart(supervisor: name) }

    expect accept(invitation, "bo").status() == 204
    for reviewer in [ann, log_in("bo")] { expect reviewer.get("/audits").status() == 403 }
    expect log_in("sam").get("/audits").status() == 200
  })
}

test "logging out ends just that session" {
  with_server(() => {
    (first, second) = (hire(log_in("sue"), "ann"), log_in("ann"))
    expect first.post("/logout", "").status() == 204
    expect first.get("/reviews").status() == 401 and second.get("/reviews").status() == 200
  })
}

test "changing a password takes the current one" {
  with_server(() => {
    sue = log_in("sue")
    expect sue.post("/password", "password=a+guess&new_password=something+new", :form).status()
      == 403
    expect sue.post("/password", "password=sue+password&new_password=something+new", :form).status()
      == 200
    expect try_log_in("sue", "something new").status() == 200
  })
}
