# Reviews

## 2027-01-08, at b2e304b
**I found no bug that a real user would meet.** Everything here was run against the built server.

### What I tried
- 500 random audits, with 2,320 rounds of draws, extensions, rechecks and reassignments, against a
  model written from README.md. They had ties, empty bands, payments on a band's edge and 59 kills.
  Every draw, turn, page, estimate, margin and reviewer's row agreed, as did `sufficient`, and no old
  report changed. I didn't check that each extension was the smallest that would do.
- Strangers and reviewers on the supervisors' routes, repeats with and without a key, odd names, ids,
  numbers and queries, a supervisor's setting that names a reviewer, and README.md's example.
- Callers at once: freezes, rechecks, answers against a close, and supervisors disabling each other.
- A million claims with the longest facts (4.7 GB, and 30 s to restart), an extension of 9,996 such
  cases, 2,501 accounts, and a reviewer with 600,000 closed cases (0.4 s for their list).

### For the owner to decide
README.md or NOTES.md names each of these gaps, but I saw that each can hurt. The worst is first.
1. **One supervisor can pass their own decisions.** Sue froze three of her own claims for di, who hadn't
   joined yet. She invited di again, joined with the new code, and answered them herself. The report
   was `sufficient`, found no errors and named di. Should joining take a second supervisor?
2. **A low `typical_error_cents` hides lost files, as well as narrowing the margins.** With it at 1, and
   5 of 10 sampled denials missing, out of 2,000, the report was `sufficient`, and put underpayments
   at $0 ± $30.01 with $10 unverified. If those five were each owed $300, that scales up to $300,000.
   Should a value far below the list's mean payment be refused, or flagged in the report?
3. **A guessable seed shows a reviewer the denials.** With the seed `2026-Q4`, 200 denials in 10,000
   claims and 20 drawn from each band, sorting her cases by ticket told Ann the band of all 40.
   Should a chosen seed have a least length?
4. **`sufficient` doesn't wait for cases to be settled.** Of five claims paid $300, Ann gave one $3,000.
   The report was `sufficient`, with $2,700 underpaid and a margin of 0. It stayed so after Cy's recheck
   agreed with the payment. Only `unsettled: 1` warns of it. Should the verdict?
5. **A first reviewer who agrees with a wrong payment is never checked.** The recheck gets 409, and
   their `overruled` stays 0. Should some agreed cases be rechecked too?
6. **Disabling is for good, and a password can't be reset.** The name can't be invited again, and an
   account under a new name isn't known as the one that made their decisions, so it may review them.

NOTES.md's open question stands. An open round's answer moved no total, which keeps rule 2.

### Seen only at sizes that no office would reach
Each had 10,000 cases that all went missing in every round.
- A close can get 413 too, which README.md says only of a recheck. With every reason made of 499
  control characters and a letter, round 7 couldn't be closed, even after a restart. The earlier
  report could still be read. With 500 letters or quotes, every round that opened also closed.
- README.md's 89th recheck isn't a floor. With one byte of facts and one reviewer, the 72nd got 413.
- One answer got 500 `unsure` for its 250 ms of CPU, after eight such rounds. It didn't happen again
  in 330,000 more.
