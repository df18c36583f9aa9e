# Notes

## Open questions
- Is 40,000 the right limit on the reviews that rechecks add? It's the four rechecks of 10,000 cases that
  were asked for. An audit that reaches it with an amount unsettled can never be `sufficient`, and its
  report may go on saying `recheck` though none is allowed.

## What must always hold
1. Nobody reviews their own decision, or gives one case an amount in two rounds.
2. Nobody is shown a decision's amount before the round that drew it is closed, or someone else's
   answer before its own round is. Reviewers are never shown either.
3. A frozen list never changes, and no sampled claim is dropped or swapped for another. A draw takes
   each band's lowest tickets, as many as the plan or the last report asked for.
4. Every sampled claim is reported once, as completed or missing.
5. Overpayments and underpayments are totaled separately, to the cent, and never cancel out.
6. Only a review's own reviewer gives its amount, and nobody changes it after closing.
7. A sample is never called sufficient while either margin is unknown, or a margin or an unverified
   total is over the target, or a case that has an amount is unsettled.
8. Supervisors never review, and nobody's role changes.
9. A band's estimates come from its own size and its own completed cases.
10. Only a supervisor invites people, runs an audit or reassigns a case.
11. A missing case counts in the unverified amounts of its own round's report and of every later one,
    until a recheck gives it an amount.
12. A close that names one round never closes another.
13. A recheck takes every unsettled case and no other, and draws no claim. A settled amount never
    changes.
14. A closed round's report never changes, whatever is rechecked later.
15. No reply tells a reviewer that their case is a recheck, or that someone else is rechecking it.
16. In the list of an audit's reviewers, every review that has a reviewer is counted once, in that
    person's row and under one status.
17. A reviewer's overpayments and underpayments are totaled separately, to the cent, and never cancel
    out. They and `overruled` cover closed rounds only.
18. No claim joins a list if it was paid more than three times its band's X.
19. No list is frozen with a typical error below its mean payment, with each payment counted as its
    band's `from_cents`.
20. A round that opens can be closed, and its report read.

## Other rules
README.md gives the limits of the first four.
- Only supervisors see reports, and every report gives the seed.
- A supervisor may choose the seed, and sets the target before the draw.
- One supervisor's invitation is enough. The office sees to it that each person has one account.
- Nobody can reset a password.
- All supervisors share all audits. One can disable another, but not themselves, and nothing undoes it.
- An invitation works once, for a week, and not once the supervisor who made it is disabled. Inviting
  the same name again replaces it, until it's used.
- People's names ignore case, and claims' ids don't. An id, an invited name or a seed has 1 to 64
  ASCII letters, digits, `-`, `_` or `.`, and doesn't begin with a dot.
- One bad claim refuses its whole batch, and the reply names the first, whatever is wrong with it. A
  claim can't be taken off a draft, so start a new audit.
- An empty list can't be frozen. An empty band counts as 0, with no margin.
- Reviewers take turns in the order of the claims' ids. If the only reviewer named made a decision,
  its case has no reviewer until a supervisor gives it one. Someone who is passed over is next.
- A disabled reviewer's cases stay theirs until they're reassigned.
- Until closing, a reviewer may correct their amount, or complete a case that they called missing.
  A completed case can't become missing or be reassigned. Reassigning a missing one makes it pending.
  In a recheck, all of this goes by the new review alone.
- The list of cases goes by the latest review. So a case whose recheck went unanswered is `missing`
  there, though the report has it as `completed` by an earlier amount.
- A review that nobody was given has no `reviewer` in a report, just as a line has none.
- Before closing, supervisors see which claims were drawn and each one's status, but no band or
  reviewer's amount. They see the seed once the first round is closed.
- An extension is exactly what the last report asked for. It first brings each band up to two
  completed reviews, and then adds one claim at a time where that narrows the margins most. If the
  limit of 10,000 cases would stop it short of the target, the verdict is `inconclusive`.
- What a claim takes off an unverified total goes by the rounded amounts. If none would take off a cent,
  that's a tie too, so it comes from the lowest band that has a claim left.
- A report is worked out each time it's read, so an audit from an earlier release follows today's
  rules, and may say `inconclusive` of a round that was extended. It keeps its typical error, which is
  $100 if none was given, and a round that's open can still be finished.
- A draft from an earlier release keeps any payment that's too large for its band, and may be frozen with it.
