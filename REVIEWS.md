# Reviews

## 2027-01-08, at b2e304b
**I found no bug that a real user would meet.** Everything here was run against the built server.

### What I tried
- 500 random audits, with 2,320 rounds of draws, extensions, rechecks and reassignments, against a
  model written from README.md. They had ties, empty bands, payments on a band's edge and 59 kills.
  Every draw, turn, page, estimate, margin and reviewer's row agreed, as did `sufficient`, and no old
  report changed. I didn't check that each extension was the smallest that would do.
- Strangers and reviewers on the supervisors' routes, repeats with and without a key, odd names, ids,
  numbers and queries, a supervisor's setting that names a reviewer, and README.md's example.
- Callers at once: freezes, rechecks, answers against a close, and supervisors disabling each other.
- A million claims with the longest facts (4.7 GB, and 30 s to restart), an extension of 9,996 such
  cases, 2,501 accounts, and a reviewer with 600,000 closed cases (0.4 s for their list).

### For the owner to decide
README.md or NOTES.md names each of these gaps, but I saw that each can hurt. The worst is first.
1. **One supervisor can pass their own decisions.** Sue froze three of her own claims for di, who hadn't
   joined yet. She invited di again, joined with the new code, and answered them herself. The report
   was `sufficient`, found no errors and named di. Should joining take a second supervisor?
2. **A low `typical_error_cents` hides lost files, as well as narrowing the margins.** With it at 1, and
   5 of 10 sampled denials missing, out of 2,000, the report was `sufficient`, and put underpayments
   at $0 ± $30.01 with $10 unverified. If those five were each owed $300, that scales up to $300,000.
   Should a value far below the list's mean payment be refused, or flagged in the report?
3. **A guessable seed shows a reviewer the denials.** With the seed `2026-Q4`, 200 denials in 10,000
   claims and 20 drawn from each band, sorting her cases by ticket told Ann the band of all 40.
   Should a chosen seed have a least length?
4. **`sufficient` doesn't wait for cases to be settled.** Of five claims paid $300, Ann gave one $3,000.
   The report was `sufficient`, with $2,700 underpaid and a margin of 0. It stayed so after Cy's recheck
   agreed with the payment. Only `unsettled: 1` warns of it. Should the verdict?
5. **A first reviewer who agrees with a wrong payment is never checked.** The recheck gets 409, and
   their `overruled` stays 0. Should some agreed cases be rechecked too?
6. **Disabling is for good, and a password can't be reset.** The name can't be invited again, and an
   account under a new name isn't known as the one that made their decisions, so it may review them.

NOTES.md's open question stands. An open round's answer moved no total, which keeps rule 2.

### Seen only at sizes that no office would reach
Each had 10,000 cases that all went missing in every round.
- A close can get 413 too, which README.md says only of a recheck. With every reason made of 499
  control characters and a letter, round 7 couldn't be closed, even after a restart. The earlier
  report could still be read. With 500 letters or quotes, every round that opened also closed.
- README.md's 89th recheck isn't a floor. With one byte of facts and one reviewer, the 72nd got 413.
- One answer got 500 `unsure` for its 250 ms of CPU, after eight such rounds. It didn't happen again
  in 330,000 more.

## 2027-01-08, at 1d86404
**I found no bug,** but the first gap below can give an office a badly wrong answer. I looked where
the review above didn't, and used the built server for all but the long wait.

### What I tried
- Whether an extension is "just large enough", by trying every possible draw in 694 small audits. Of 489
  extensions, 487 were the smallest, and two were one case over. Each drew just what it asked for.
- Whether the margins cover the truth on lists unlike README.md's, in 800 whole audits.
- Data saved by builds of bbfa1ae and 781c721, with audits as drafts, open, closed and extended. Every
  old figure was kept, and all could be finished and rechecked, with the same results.
- The data's files cut short, changed by a bit or removed, and its folder linked, opened twice and
  replaced while in use. With a full disk or memory, a batch was refused whole, and a round still closed.
- A simulated wait of 102 days, restarts that name a disabled supervisor, 12,000 accounts, odd JSON,
  keyed repeats of large closes, paging while cases move, and amounts or seeds in the log.
- 16 callers answering while 8 read a report of 10,000 cases. No answer was lost, and none got a 500.

### For the owner to decide
The program does what README.md says in both, but each can hurt. The worst is first.
1. **With a few large payments, the 95% margin can miss most of the time, though `typical_error_cents`
   is the mean payment, as advised.** README.md says that its figures are no guarantee, but never says
   that large payments need a band of their own.
   - List C0 to C1999. C0 to C19 were paid $10,000, and the rest $300. C0 to C9 were owed nothing, and
     the rest are right. Use bands from 0 (sample 2) and 1 (sample 100), the seed `a`, a typical error
     of $400 and a target of $24,000. The report was `sufficient`, with **$0 ± $21,880.78 overpaid**
     and nothing missing or unsettled. The true total is **$100,000**.
   - Each row below is 200 audits, extended as asked, and all ended `sufficient`. Each list had 400
     denials, 1,568 payments of $80 to $600, of which 6% were wholly wrong, and 32 of $8,000 to $15,000.
     The first round took 40 from each band, and the target was 5% of all payments.

     | Large ones wrong | Bands of payments | Typical error | Overpaid margin covers | Mean cases |
     |-:|-|-|-:|-:|
     | 30% | one | the mean | **38%** | 624 |
     | 6% | one | the mean | **84%** | 260 |
     | 30% | one | the largest | 97% | 1,614 |
     | 30% | two, split at $1,000 | the mean | 99.5% | 153 |

   Should README.md say how to choose bands, or a report warn of a band whose largest payment is far
   above its X?
2. **Three lost files can end an audit that a few more reviews would finish.** List C0 to C1999, each
   paid $300, with the same bands, the seed `demo`, a typical error of $300 and a target of $14,000.
   C413, C725 and C902 go missing, and the other 97 are right. The verdict was `inconclusive`, and
   extending got 409, as with four lower targets, down to $3,000. A new audit with the same seed and a
   sample of 129 was `sufficient`, so 29 more would have done. Unless the files turn up, the office has
   to start again, and redo all 97. Should an extension be sized for the unverified totals too?

### Also seen
- After a kill, a journal that's then cut short is taken for an unfinished write. The server started, with
  a closed audit back as a draft, and said in its log that it had dropped an incomplete end. After a
  clean stop, it refused to start. That's the store's way, but README.md says nothing of backups.
- A keyed repeat of a close of 9,998 cases gets 409 `already_done`, where one of 300 gets the report again.
- An unused invitation from bbfa1ae gets 403 after the upgrade, and says to ask for a new one.
