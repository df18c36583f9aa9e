# Notes

## What must always hold
1. An audit's plan and seed never change, and nor does a frozen list.
2. No claim joins a list if it was paid more than three times its band's assumed error.
3. No sampled claim is dropped or swapped for another. A draw takes each band's lowest tickets, as many
   as the plan or the last report asked for.
4. A recheck takes every unsettled case and no other, and draws no claim.
5. A round that opens can be closed, and its report read. So an audit's rechecks add at most 40,000
   reviews.
6. Nobody reviews their own decision, or gives one case an amount in two rounds.
7. Supervisors never review, and nobody's role changes.
8. Only a review's own reviewer gives its amount.
9. Closed work never changes, whatever is rechecked later. That covers a closed round's reviews, its
   report and any settled amount.
10. Only a supervisor invites people, runs an audit or reassigns a case.
11. No list is frozen with a typical error below its mean payment, with each payment counted as its
    band's `from_cents`.
12. A close that names one round never closes another.
13. Nobody is shown a decision's amount before the round that drew it is closed, or someone else's
    answer before its own round is. Reviewers are never shown either.
14. No reply tells a reviewer that their case is a recheck, or that someone else is rechecking it.
15. Every sampled claim is reported once, as completed or missing. In the list of an audit's reviewers,
    every review that has a reviewer is counted once, in that person's row and under one status.
16. Overpayments and underpayments are totaled separately, to the cent, and never cancel out, in a
    report or in a reviewer's row. A row's totals and its `overruled` cover closed rounds only.
17. A band's estimates come from its own size and its own completed cases.
18. A missing case counts in the unverified amounts of its own round's report and of every later one,
    until a recheck gives it an amount.
19. A sample is never called sufficient while either margin is unknown, or a margin or an unverified
    total is over the target, or a case that has an amount is unsettled.

## Other rules
- All supervisors share all audits. One can disable another, but not themselves, and nothing undoes it.
- An invitation works once, for a week, and not once the supervisor who made it is disabled. Inviting
  the same name again replaces it, until it's used.
- People's names ignore case, and claims' ids don't. An id, an invited name or a seed has 1 to 64
  ASCII letters, digits, `-`, `_` or `.`, and doesn't begin with a dot.
- One bad claim refuses its whole batch. The reply names the first value that no audit could take,
  such as a negative payment. If there's none, it names the first claim that this audit can't take,
  for an unknown decider, a repeated id or too large a payment, which are checked in that order.
- A claim can't be taken off a draft, so start a new audit.
- An empty list can't be frozen. An empty band counts as 0, with no margin.
- Reviewers take turns in the order of the claims' ids, and someone who is passed over is next. If the
  only reviewer named made a decision, its case has no reviewer until a supervisor gives it one.
- A disabled reviewer's cases stay theirs until they're reassigned.
- Until closing, a reviewer may correct their amount, or complete a case that they called missing.
  A completed case can't become missing or be reassigned. Reassigning a missing one makes it pending.
  In a recheck, all of this goes by the new review alone.
- The list of cases goes by the latest review. So a case whose recheck went unanswered is `missing`
  there, though the report has it as `completed` by an earlier amount.
- In a report, a review or a line that nobody was given has no `reviewer`.
- Before closing, supervisors see which claims were drawn and each one's status, but no band or
  reviewer's amount.
- An extension first brings each band up to two completed reviews, and then adds one claim at a time
  where that narrows the margins most.
- What a claim takes off an unverified total goes by the rounded amounts. If none would take off a cent,
  that's a tie too, so it comes from the lowest band that has a claim left.
- A report is worked out each time it's read, so an audit from an earlier release follows today's
  rules, and may say `inconclusive` of a round that was extended. If its plan gave no typical error,
  that's $100.
- A draft from an earlier release may have a payment that's too large for its band, and may be frozen
  with it.
