// The list of an audit's reviewers, which shows how each is getting on.
import json
import tasks
import server/scenarios { anonymous }
import ./samples { disputed_audit, flat_plan }
import ./steps { draft, frozen, hire, invite, numbered, restart, with_staff }

with scenarios

// A name, and then pending, completed, missing, overpaid, underpaid and overruled.
pub type ReviewerRow = (Str, Int, Int, Int, Int, Int, Int)

pub fn reviewers_json(rows: [ReviewerRow], unassigned: Int = 0) -> Text {
  items = rows.map(((name, pending, completed, missing, overpaid, underpaid, overruled)) => {
    json.object()
      .put("name", name)
      .put("pending", pending)
      .put("completed", completed)
      .put("missing", missing)
      .put("overpaid_cents", overpaid)
      .put("underpaid_cents", underpaid)
      .put("overruled", overruled)
      .finish()
  })

  "\{\"reviewers\":[{items.join(",")}],\"unassigned\":{unassigned}}"
}

test "a draft has no reviewers, and a frozen list has those who were given a case" {
  with_staff((sue, ann, _) => {
    audit = draft(sue, flat_plan(), numbered("C-1", [30_000; 5]))
    expect audit.reviewers().body == `{"reviewers":[],"unassigned":0}`

    expect audit.freeze(5, ["ann", "bo"]).status() == 200
    expect audit.reviewers().body
      == `{"reviewers":[{"name":"ann","pending":5,"completed":0,"missing":0,`
        + `"overpaid_cents":0,"underpaid_cents":0,"overruled":0}],"unassigned":0}`
    expect audit.give_up(ann, "C-5").status() == 200
    expect audit.reviewers().body == reviewers_json([("ann", 4, 0, 1, 0, 0, 0)])

    expect audit.by(ann).reviewers().status() == 403
    expect audit.by(anonymous()).reviewers().status() == 401
    expect sue.get("/audits/unknown/reviewers").status() == 404
  })
}

test "a reviewer's row covers every round, and a reassigned review moves with its case" {
  with_staff((sue, ann, _) => {
    audit = disputed_audit(sue, ann)
    expect audit.reviewers().body == reviewers_json([("ann", 0, 4, 1, 57_000, 6_000, 0)])

    for name in ["cy", "di"] { _ = invite(sue, name) }
    expect audit.recheck(["ann", "bo", "cy", "di"]).status() == 200
    anns: ReviewerRow = ("ann", 1, 4, 1, 57_000, 6_000, 0)
    opened = reviewers_json([anns, ("cy", 2, 0, 0, 0, 0, 0), ("di", 1, 0, 0, 0, 0, 0)])
    expect audit.reviewers().body == opened
    expect audit.reassign("C-3", "cy").status() == 200
    expect audit.reviewers().body == reviewers_json([anns, ("cy", 3, 0, 0, 0, 0, 0)])
    expect audit.reassign("C-3", "di").status() == 200
    expect audit.reviewers().body == opened
  })
}

test "totals go by a reviewer's own amounts, which are overruled only in a settled case" {
  with_staff((sue, ann, _) => {
    audit = disputed_audit(sue, ann)
    (cy, di) = (hire(sue, "cy"), hire(sue, "di"))
    expect audit.recheck(["ann", "bo", "cy", "di"]).status() == 200
    audit.rework_each(cy, [("C-2", 30_000), ("C-4", 33_000)])
    audit.rework_each(di, [("C-3", 0)])
    audit.rework_each(ann, [("C-5", 30_000)])
    expect audit.close().status() == 200
    expect audit.reviewers().body == reviewers_json([
      ("ann", 0, 5, 1, 57_000, 6_000, 0),
      ("cy", 0, 2, 0, 0, 3_000, 0),
      ("di", 0, 1, 0, 30_000, 0, 0),
    ])

    // Di's amounts will settle both cases, but nothing shows that until her round is closed.
    expect audit.recheck(["di"]).status() == 200
    audit.rework_each(di, [("C-2", 30_000), ("C-4", 30_000)])
    expect audit.reviewers().body == reviewers_json([
      ("ann", 0, 5, 1, 57_000, 6_000, 0),
      ("cy", 0, 2, 0, 0, 3_000, 0),
      ("di", 0, 3, 0, 30_000, 0, 0),
    ])

    expect audit.close().status() == 200
    settled = reviewers_json([
      ("ann", 0, 5, 1, 57_000, 6_000, 2),
      ("cy", 0, 2, 0, 0, 3_000, 0),
      ("di", 0, 3, 0, 30_000, 0, 1),
    ])

    expect audit.reviewers().body == settled
    expect sue.delete("/people/di").status() == 204 and audit.reviewers().body == settled
    restart()
    expect audit.reviewers().body == settled
  })
}

test "an amount counts as completed at once, but joins the totals when its round closes" {
  with_staff((sue, ann, _) => {
    audit = frozen(sue, flat_plan(), numbered("C-1", [30_000; 5]))
    audit.rework_each(ann, [("C-1", 29_999), ("C-2", 30_001)])
    expect audit.reviewers().body == reviewers_json([("ann", 3, 2, 0, 0, 0, 0)])
    expect audit.close(round: 1, is_forced: true).status() == 200
    expect audit.reviewers().body == reviewers_json([("ann", 0, 2, 3, 1, 1, 0)])

    // C-1's payment is known by now, but a total that included Cy's answer would give that away.
    cy = hire(sue, "cy")
    expect audit.recheck(["cy"]).status() == 200
    audit.rework_each(cy, [("C-1", 0)])
    anns: ReviewerRow = ("ann", 0, 2, 3, 1, 1, 0)
    expect audit.reviewers().body == reviewers_json([anns, ("cy", 4, 1, 0, 0, 0, 0)])
    expect audit.close(round: 2, is_forced: true).status() == 200
    expect audit.reviewers().body == reviewers_json([anns, ("cy", 0, 1, 4, 30_000, 0, 0)])
  })
}

test "reviews are unassigned only while their round is open, and unanswered ones go missing" {
  with_staff((sue, ann, _) => {
    audit = disputed_audit(sue, ann)
    expect audit.recheck(["ann"]).status() == 200
    expect audit.reviewers().body
      == reviewers_json([("ann", 1, 4, 1, 57_000, 6_000, 0)], unassigned: 3)
    expect audit.close(round: 2, is_forced: true).status() == 200
    expect audit.reviewers().body == reviewers_json([("ann", 0, 4, 2, 57_000, 6_000, 0)])
  })
}

test "each audit has its own reviewers, in the order of their names in lower case" {
  with_staff((sue, ann, _) => {
    audit = disputed_audit(sue, ann)
    before = audit.reviewers().body
    for name in ["Zed", "cy"] { _ = invite(sue, name) }
    second = draft(sue, flat_plan(), audit.claims)
    expect second.freeze(5, ["Zed", "cy"]).status() == 200
    expect second.reviewers().body
      == reviewers_json([("cy", 2, 0, 0, 0, 0, 0), ("Zed", 3, 0, 0, 0, 0, 0)])
    expect audit.reviewers().body == before
  })
}

test "a list of reviewers that races a reassignment and a closing shows one moment" {
  with_staff((sue, ann, _) => {
    audit = frozen(sue, flat_plan(), numbered("C-1", [30_000; 2]))
    audit.rework_each(ann, [("C-1", 0)])
    replies = simulate(only: [], () => tasks.map_index(4, i => match i {
      0 => {
        _ = invite(sue, "cy")
        audit.reassign("C-2", "cy")
      }
      1 => audit.close(round: 1, is_forced: true)
      else => audit.reviewers()
    }))

    closed = if replies[0].status() == 200 {
      reviewers_json([("ann", 0, 1, 0, 30_000, 0, 0), ("cy", 0, 0, 1, 0, 0, 0)])
    } else {
      reviewers_json([("ann", 0, 1, 1, 30_000, 0, 0)])
    }

    opened = reviewers_json([("ann", 1, 1, 0, 0, 0, 0)])
    reassigned = reviewers_json([("ann", 0, 1, 0, 0, 0, 0), ("cy", 1, 0, 0, 0, 0, 0)])
    expect audit.reviewers().body == closed
    expect replies[2..].all(reply => [opened, reassigned, closed].has(reply.body))
  })
}
