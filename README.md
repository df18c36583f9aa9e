# Blind Claim Audit Sample

An unemployment insurance office can check only a small share of its benefit decisions. This HTTP
service picks that share fairly, and has each amount worked out again by someone who can't see the
original. It then estimates how much was overpaid and how much was underpaid across the whole period,
and says whether more decisions need checking. Use made-up or anonymized claims only.

## How an audit works

A **claim** is one benefit decision. It has the facts, the amount that was paid, and the name of its
**decider**. All money is in cents, and a **denial** is a payment of 0. A **supervisor** runs the audit,
and **reviewers** work the amounts out again. Supervisors never review, and nobody reviews their own
decision.

1. The supervisor makes a **plan**, which can't be changed. It splits the claims into **bands** by the
   size of their payments, and says how many to sample from each. Its **target** is how far out the
   office can accept an estimate being. Its **typical error** is how large a mistake to allow for in
   the claims that nobody checks.
2. They send the period's claims while the audit is a **draft**, and then **freeze** the list so that it
   can't change. The service then draws the sample. A piece of text called the **seed** decides the
   draw, so anyone who has the seed and the list can repeat it.
3. Each sampled claim is a **case**, and goes to a reviewer, who sees only its facts. Their **review**
   either gives an amount, which makes it **completed**, or says why the file is **missing**.
4. The reviews that are handed out together are a **round**. The supervisor closes the round, and gets a
   **report** that covers every round so far.

A report gives three figures for overpayments, and the same three for underpayments. The two never
cancel out.

- The **estimate** is what the sample's errors come to when they're scaled up to the whole list.
- The **margin** is how far the estimate may be from the truth by the luck of the draw. It's meant to
  cover the truth in 95% of audits.
- The **unverified amount** is how much the missing cases could be hiding besides.

Reviewers make mistakes too. So a case is **settled** once its reviewers have given just one amount and
that equals the payment, or two that equal each other, or any three. Every other case is **unsettled**,
including a missing one. Only closed rounds count toward this.

There are two kinds of later round. A **recheck** gives every unsettled case one more review. An
**extension** draws more claims, exactly as the last report asked. The report's **verdict** says what to
do next:

| Verdict | What it means |
|-|-|
| `sufficient` | Both margins and both unverified amounts are each at most the target, and every case that has an amount is settled. The audit is done. |
| `recheck` | Those four figures meet the target, but a case that has an amount is unsettled. Open a recheck. |
| `extend` | A figure misses the target, and more cases should be enough. The report says how many to draw from which bands. |
| `inconclusive` | A figure misses the target, and no extension that's allowed would be enough. That ends the audit, unless a recheck changes the verdict. |

## Running an audit

Build the server and start it, with a supervisor named Sue:

    stet build
    SUPERVISOR_NAME=sue SUPERVISOR_PASSWORD='a long password' tmp/main

It listens on 127.0.0.1:8080 and saves its data in the folder data/. The settings `HOST`, `PORT` and
`DATA` change those. To add another supervisor, start it with a new name. Supervisors invite everyone else.

Now run this in another terminal. It needs curl and jq, and takes four claims through a whole audit.

```sh
api() { curl -s -X "$2" "127.0.0.1:8080$3" ${1:+-H} ${1:+"Authorization: Bearer $1"} ${4:+--json} ${4:+"$4"}; }
sue=$(api "" POST /login '{"name":"sue","password":"a long password"}' | jq -r .token)

# Everyone who decided a claim needs an account, though they needn't accept the invitation.
api $sue POST /people '{"name":"bo"}'
for name in ann cy; do
  code=$(api $sue POST /people '{"name":"'$name'"}' | jq -r .invitation)
  api "" POST /join '{"invitation":"'$code'","password":"only '$name' knows"}'
done
ann=$(api "" POST /login '{"name":"ann","password":"only ann knows"}' | jq -r .token)
cy=$(api "" POST /login '{"name":"cy","password":"only cy knows"}' | jq -r .token)

# Plan the audit, send its claims, and freeze the list, which draws the sample.
id=$(api $sue POST /audits '{"period":"2026-Q4","seed":"demo","target_margin_cents":50000,
  "typical_error_cents":33000,"bands":[{"from_cents":0,"sample":2},{"from_cents":1,"sample":2}]}' | jq -r .id)
api $sue POST /audits/$id/claims '{"claims":[
  {"id":"C-1","decided_by":"bo","paid_cents":0,"facts":"Laid off. Weekly wage $500."},
  {"id":"C-2","decided_by":"bo","paid_cents":30000,"facts":"Laid off. Weekly wage $600."},
  {"id":"C-3","decided_by":"bo","paid_cents":32000,"facts":"Laid off. Weekly wage $600."},
  {"id":"C-4","decided_by":"bo","paid_cents":35000,"facts":"Laid off. Weekly wage $600."}]}'
api $sue POST /audits/$id/freeze '{"claims":4,"reviewers":["ann"]}'

# Ann works out each amount from the facts alone.
api $ann GET /reviews
api $ann PUT /reviews/$id/C-1 '{"amount_cents":25000}'
api $ann PUT /reviews/$id/C-2 '{"amount_cents":30000}'
api $ann PUT /reviews/$id/C-3 '{"amount_cents":30000}'

# C-1 and C-3 differ from their payments, so they're unsettled. Recheck them before extending.
api $sue POST /audits/$id/close '{}' | jq '{unsettled, overpaid, underpaid, verdict}'
api $sue POST /audits/$id/recheck '{"reviewers":["ann","cy"]}'
api $cy GET /reviews
api $cy PUT /reviews/$id/C-1 '{"amount_cents":25000}'
api $cy PUT /reviews/$id/C-3 '{"amount_cents":30000}'

# Cy agrees with Ann, which settles both. The report says to extend the band of payments.
api $sue POST /audits/$id/close '{}' | jq '{unsettled, overpaid, underpaid, verdict, extension}'
api $sue POST /audits/$id/extend '{"reviewers":["ann"]}'
api $ann PUT /reviews/$id/C-4 '{"amount_cents":30000}'

# The sample is now large enough, but C-4 differs too, so the verdict is "recheck".
api $sue POST /audits/$id/close '{}' | jq '{unsettled, verdict}'
api $sue POST /audits/$id/recheck '{"reviewers":["cy"]}'
api $cy PUT /reviews/$id/C-4 '{"amount_cents":30000}'

# Every amount is settled, and the verdict is "sufficient". This prints the last report.
api $sue POST /audits/$id/close '{}' | jq
```

### Reading the last report

Leaving out its lists of `bands` and `cases`, the example's last report is this:

```json
{
  "period": "2026-Q4",
  "round": 4,
  "seed": {"text": "demo", "chosen_by": "supervisor"},
  "claims": 4,
  "sample": {"drawn": 4, "completed": 4, "missing": 0, "missing_paid_cents": 0,
             "overpaid_cents": 7000, "underpaid_cents": 25000},
  "unsettled": 0,
  "overpaid": {"estimate_cents": 7000, "margin_cents": 0, "unverified_cents": 0},
  "underpaid": {"estimate_cents": 25000, "margin_cents": 0, "unverified_cents": 0},
  "target_margin_cents": 50000,
  "verdict": "sufficient"
}
```

- Start with `verdict`. It's `sufficient` because both margins and both unverified amounts are within
  the target of $500, and no case is `unsettled`.
- `overpaid` and `underpaid` are the audit's answer. The office overpaid $70, which is $20 on C-3 and $50
  on C-4. It underpaid $250, by wrongly denying C-1.
- The margins are 0 only because all four claims were reworked. In a real audit, an estimate of $70,000
  with a margin of $9,000 would put the true total at about $61,000 to $79,000.
- The unverified amounts are 0 because no file was missing. Otherwise, add each to its margin. Even in a
  `sufficient` report, the two together can be twice the target.
- `claims` counts the whole list, and `sample` has what was found in the cases themselves, before it's
  scaled up. Its `missing_paid_cents` is what the missing ones were paid.
- `bands` gives the counts and figures for each band, and `cases` has a **line** for each case. C-3's
  line says that it was paid 32000 and reworked as 30000, so it was overpaid by 2000. Its `reviews` show
  that Ann gave that amount in round 1 and Cy gave it in round 2, so it's `settled`.

## Planning an audit

A small sample can find no errors by luck. So each band's margin also allows for unseen errors of a
certain size, which is the band's **assumed error**. That's the plan's `typical_error_cents`, or the
band's lowest payment, `from_cents`, if that's more. The first band is from 0, for denials, and the
second is from 1. You choose the rest.

1. **Set `typical_error_cents` to at least the mean payment, leaving denials out.** No value suits every
   office, so there's no default. A lower one makes the margins too narrow. A first round that misses
   the large errors by luck then isn't extended, and the audit stops too soon. That's worst for
   underpayments, since a wrong denial costs a whole payment.
2. **Give large payments bands of their own.** A sample can easily miss a few payments that are far above
   their band's assumed error, and then the margin misses their errors too. Begin a new band wherever the
   payments jump in size, and otherwise by about twice the last band's assumed error.
3. **If a band has only a few large payments, sample them all.**

So for 1,980 payments of $300 and 20 of $10,000, take a typical error of $400, and add a band from
$5,000 with a sample of 20.

The service refuses two plain mistakes. A plan can't be changed, so after either, start a new audit.

- **It refuses a claim that was paid more than three times its band's assumed error.** The whole batch of
  claims that it came in gets 400, naming that `paid_cents`.
- **It refuses a typical error that's plainly too low.** Freezing gets 409, and changes nothing, if it's
  below the list's mean payment even when each payment is counted as its band's `from_cents`. That mean
  leaves denials out and isn't rounded, and a list of only denials passes. A payment in the band from 1
  counts as one cent, so this can't catch a low value if that band has nearly all of them.

**These two refusals don't guarantee 95%.** On a made-up list with one band of payments, 2% of them
three times the rest's mean and more often wrong, the overpaid margin covered the truth in 87% of audits.

## Rechecks

**Recheck before you extend.** Until then one reviewer's amount stands, so their slips count as the
office's errors. In a sample of 40 from 2,000 claims, one extra zero made the report ask for 1,517 more
reviews. Two rechecks of that one case brought it down to 43.

- **The amount that counts** for a case is the middle one by size if its closed reviews gave three, and
  otherwise the first. A case is missing just when it has none. Every figure goes by those amounts, and
  counts each claim once.
- **A recheck is allowed after any verdict,** and again while anything is unsettled. It draws no claim.
  It gets 409 before the list is frozen, while a round is open, or if nothing is unsettled. Closing it
  gives a fresh verdict, and an extension follows the latest report.
- **Reviewers take turns,** passing over the decider and anyone who has given that case an amount.
  Someone who only called it missing may have it again. If nobody named may take a case, it has no
  reviewer until it's given one. Reassigning it to someone who may not take it gets 409.
- **The new reviews** are answered, corrected, reassigned and closed as in any round, and look like new
  cases to their reviewers. One that ends missing or unanswered takes no earlier amount away.
- **A report's line** has `settled`, and `reviews`, oldest first. Each of those has its `round`,
  `reviewer`, and `amount_cents` or `missing_reason`. The line's own `round` is the one that drew it,
  and its `reviewer` is the first who gave the amount that counts. A missing case's reviewer and reason
  are its latest.

Rechecks have these limits:
- **An audit's rechecks may add 40,000 reviews in all,** answered or not, which keeps every round small
  enough to close. So 10,000 cases can all be rechecked four times, and 100 cases 400 times. A recheck
  that would go past that gets 409, and changes nothing. **An audit that reaches the limit may go on
  saying `recheck`,** though none is allowed. With an amount left unsettled, it can never be `sufficient`.
- **Settling a case can take three reviewers besides its decider,** since nobody gives it two amounts.
  An office with fewer may have to invite another before its audit can be `sufficient`.
- **A wrong decision that the first reviewer agrees with is never rechecked,** since that settles it.
- **Someone who knows that a round is a recheck knows that its cases differed or were missing.** No
  reply tells a reviewer, but one who gets back a case that they called missing can guess.
- A supervisor can't choose the cases, but chooses whether to recheck again, and can close a recheck with
  some unanswered. Those stay unsettled, and their lines show it.

## How reviewers are getting on

`GET /audits/:id/reviewers` can be read at any stage, and isn't paged. Its `reviewers` has a row for
each person who has a review in any round, even if they've been disabled, in the order of their names
in lower case. A reassigned review belongs only to whoever has it now. There are no rows until the
list is frozen.

| Figure | Rounds | What it covers |
|-|-|-|
| `pending`, `completed`, `missing` | all | their reviews, by status. One that was unanswered at closing is missing |
| `overpaid_cents`, `underpaid_cents` | closed | the differences between the payments and their own amounts, whether or not those count. The two never cancel out, and aren't scaled up |
| `overruled` | closed | how many of their amounts differ from the one that counts in a settled case |
| `unassigned`, beside the rows | open | the reviews that have no reviewer, or 0 if no round is open |

- **An open round's amounts are left out until it's closed.** They count as `completed` at once, but
  a total that moved with each answer would give away its difference, and so the amount or the payment.
- **`overruled` isn't a full count of a reviewer's mistakes,** since an amount that nobody rechecks is
  never overruled. That includes every first amount that agrees with a wrong payment.
- **The rows don't add up to a report's totals,** since a rechecked case is in each of its reviewers'.

## What the office has to watch

- **Only supervisors see reports, and every report gives the seed,** so that any draw can be checked.
  The seed and a claim's id give it a **ticket**, and each band's lowest tickets are drawn. A small band
  is drawn to higher tickets than a large one, so whoever has the seed can tell an open extension's
  denials by their ids. In one trial a supervisor was right for all 81 cases. A report also shows which
  bands are extended. Keep every report from the reviewers until the audit is over.
- **A supervisor may choose the seed,** as when an outside body supplies it. They could try seeds until
  they like the sample, so the report says who chose it. A reviewer who knows or guesses it can tell
  denials in the same way, and one was right for 39 of 40 cases. Leave it out, and the service picks one.
- **A supervisor sets the target before the draw,** and it can't be changed. The service doesn't judge
  whether it's sensible. They can audit a period again with another, but no audit can be deleted or
  hidden.
- **One supervisor's invitation is enough,** and the service can't tell that two accounts are one
  person. A supervisor could accept their own invitation and review their own decisions under that
  name, even once they're disabled. The office sees to it that each person has one account.
- **Nobody can reset a password,** since whoever could would be able to answer as its owner. Someone
  who loses theirs is locked out, so reassign their unfinished cases. A second account wouldn't be
  known as the one that made their decisions.

## Backing up and restoring

Everything is in the data's folder, including the accounts. The server makes no backups by itself.

**Stop the server cleanly before you copy that folder, and check that the copy is whole.** It isn't
enough that a copy opens. One that was cut short, from a server that had been killed, still opened, and a
closed audit was back as a draft. The server takes such an end for a write that never finished. After a
kill or a crash, start the server on its own data, and stop it cleanly.

To back up, stop the server with Ctrl-C or SIGTERM, and wait for it to exit. Then run this, and start it
again:

```sh
(umask 077 && tar -czf backup.tar.gz -C data .) && sha256sum backup.tar.gz > backup.sha256
```

Keep both files on another machine, and away from the reviewers, since the amounts aren't encrypted.

To restore, stop the server, and unpack the backup into a new folder. This stops if it has been damaged:

```sh
sha256sum -c backup.sha256 && mkdir restored && tar -xzf backup.tar.gz -C restored &&
  DATA=restored DATA_THERE=1 tmp/main
```

Use those settings from then on. `DATA_THERE=1` makes the server refuse a folder that has no data, where
it would otherwise start empty. Check that `GET /audits` shows each audit's status and round as they were.

Reports read as before, open rounds go on, and whoever was logged in still is. All that came after the
backup is lost, so disable again anyone who has been disabled since, and expect the old passwords. A
round that has been closed since will be open again, though its report has been seen.

## Routes and limits

Send the `token` from `/login` in an `Authorization: Bearer` header, as the example does.

| Route | Who | Body, or what it shows |
|-|-|-|
| `POST /login`, `/join` | anyone | `name` or `invitation`, and `password` |
| `POST /logout`, `/password` | signed in | to change it, `password` and `new_password` |
| `POST /people`, `GET /people` | supervisor | `name`, to invite a reviewer |
| `DELETE /people/:name` | supervisor | disables the account |
| `POST /audits` | supervisor | `period`, `bands`, `target_margin_cents`, `typical_error_cents`; optional `seed` |
| `GET /audits`, `/audits/:id` | supervisor | the plan, the counts, and a status of `draft`, `open` or `closed` |
| `POST /audits/:id/claims` | supervisor | `claims`, each with `id`, `decided_by`, `paid_cents` and `facts` |
| `POST /audits/:id/freeze` | supervisor | `claims`, which is how many were sent, and `reviewers` |
| `GET /audits/:id/cases` | supervisor | each sampled claim once, with the round, reviewer and status of its latest review |
| `GET /audits/:id/reviewers` | supervisor | each reviewer's counts and totals, and `unassigned` |
| `PUT /audits/:id/cases/:claim/reviewer` | supervisor | `name`, to reassign an unfinished case |
| `GET /reviews` | reviewer | their own cases in open rounds |
| `PUT /reviews/:id/:claim` | reviewer | `amount_cents`, or `missing_reason` |
| `POST /audits/:id/close` | supervisor | optional `round` and `count_pending_as_missing`; replies with the report |
| `GET /audits/:id/report` | supervisor | the latest closed round's report, or that of `?round=1` |
| `POST /audits/:id/extend` | supervisor | `reviewers` |
| `POST /audits/:id/recheck` | supervisor | `reviewers` |

A round with unanswered cases only closes if `count_pending_as_missing` is true, and then `round` is
needed too. A close whose `round` isn't the open one gets 409, and changes nothing.

The lists of audits, cases and reviews take `?limit=` (100, or up to 1,000) and `?from=`, which is
the previous page's `next`. A write to an audit may carry an `Idempotency-Key` header.

An audit has up to 1,000,000 claims of up to $1,000,000, with 4,000 bytes of facts each. A batch has
up to 5,000 claims and 8 MiB. There are 2 to 20 bands, and up to 10,000 cases in all rounds together.
A recheck doesn't count toward those. The data is held in memory: a million claims with short facts
took about 500 MB. The largest report is about 190 MB, and takes about 500 MB of free memory to make.

## How the figures are worked out

- **The draw** takes each band's claims with the lowest tickets, or all of a small band. A ticket is the
  SHA-256 of `SEED:ID`. An extension takes the next lowest.
- **A band's estimate** is N × the mean error of its m completed reviews, to the nearest cent, where
  N is its number of claims. Overpayments and underpayments each get their own.
- **Its 95% margin** is t × √(N × (N − m) × v / m), rounded up, with Student's t for m − 1 degrees of
  freedom. v is the errors' sample variance plus 2X² / m, where X is the band's assumed error. So a
  sample which finds no errors by luck doesn't claim certainty.
- **Its unverified amount** is needed because the estimate and the margin take the missing cases to be
  like the completed ones. Each missing case has a **stake**, which is what it was paid, for `overpaid`,
  and `typical_error_cents`, for `underpaid`. The amount is N × the sum of those stakes ÷ the number
  drawn, rounded up, and 0 if none is missing. **A missing claim may have been underpaid by more than its
  stake.** A case that's missing counts in every later report too, until a recheck gives it an amount.
- **The totals** add the bands' estimates and unverified amounts, and add their margins as squares. An
  estimate is `null` if a band has no completed review, and a margin if it has under two and isn't
  wholly reworked. An unverified amount never is. Denials are never overpaid.
- **If both margins and both unverified totals meet the target,** the verdict is `sufficient` or
  `recheck`, and extending gets 409. Missing cases don't cause `recheck`, and it never replaces `extend`
  or `inconclusive`.
- **Otherwise an extension is chosen,** first from the margins, and just large enough for them, even if
  that's no claims. While an unverified total would still be over the target, up to 100 more are added,
  one at a time. Each comes from the band where it takes most off the totals that are still over, added
  together, and the lower band wins a tie. It never takes the audit past 10,000 cases.
- **The verdict is then `extend`,** with how many to draw from which bands, if both margins and both
  unverified totals would meet the target, supposing that every new case is completed and that errors
  vary as before. If not, it's `inconclusive`.

## How far to trust the figures

**Extending until the margin is narrow enough makes the final estimates a little low.** Over 2,000
simulated audits of one made-up quarter, the estimates averaged 97% of the true overpayments and 93% of
the true underpayments.

**The margins don't always cover the truth in 95% of audits.** For each row of the table below,
src/closed_round.tests runs 1,000 whole audits, extending each as its reports ask. It counts how often
the last report is `sufficient`, how often its margin covers the true total, and how often its margin
plus its unverified amount does. Chance can move a figure by about 2 points. Each list has 20,000
claims in four bands, and the target is 3% of all payments. A fifth are denials, 8% of them wrong. 6%
of payments are wholly wrong, and 10% are out by up to half. Each pair of figures is for the overpaid
total and then the underpaid one. No reviewer slips, so a recheck confirms each difference. No lost
file turns up.

| A claim is | First round, per band | Typical error | Wrong decisions that go missing | `sufficient` | Margin covers | Margin plus unverified covers | Mean cases |
|-|-:|-|-:|-:|-:|-:|-:|
| one week of $80 to $600 | 40 | $227, the least allowed | none | 100% | 96%, 96% | 96%, 96% | 414 |
| | 40 | $340, the mean | none | 100% | 97%, 99% | 97%, 99% | 457 |
| | 40 | $600, the largest | none | 100% | 99%, 100% | 99%, 100% | 588 |
| | 40 | $600, the largest | half | 0% | **86%**, 99% | 100%, 100% | 241 |
| 1 to 26 such weeks | 15 | $2,636, the least allowed | none | 100% | **93%**, **93%** | **93%**, **93%** | 467 |
| | 200 | $2,636, the least allowed | none | 100% | **94%**, 96% | **94%**, 96% | 800 |
| | 15 | $4,600, the mean | none | 100% | 95%, 97% | 95%, 97% | 543 |
| | 15 | $15,600, the largest | none | 100% | 99%, 100% | 99%, 100% | 1,001 |
| | 15 | $4,600, the mean | a tenth | 98% | **90%**, 96% | 98%, 100% | 529 |
| | 15 | $4,600, the mean | half | 0% | **45%**, **87%** | 100%, 100% | 371 |

So the 95% held where the typical error was at least the mean payment and no case was missing. It could
fall short at the least that freezing allows, to the dollar. Where cases went missing because they were
wrong, it could take the margin plus the unverified amount, so read the two together, even in a
`sufficient` report. These are measurements and not a guarantee. Each margin is also for its own total,
and not for both at once.

## What's proved, and what's only tested

Something is **proved** if `stet prove` shows that it holds for every input. It's **only tested** if
`stet test --scripts` tries it on examples and generated inputs, which could miss a mistake.

The proofs trust the library's store, accounts, router and SHA-256, and say nothing of a call that
panics. They're of two kinds:
- **Rules about what's saved** hold for every route, and are also checked as each change is saved,
  unless they say otherwise. They cover new changes, and not rows that were already saved.
- **Rules about a reply** cover the function that works it out, and not the route around it.

It's only tested that each route passes on what its request said, and sends the right JSON.

**The list and the draw.** These things are proved:
- A batch that's accepted adds just its own claims to its audit's list, each with the amount, facts
  and decider sent. This is proved only of today's route for batches.
- No route lists a claim under any band or ticket but its own. This isn't checked at run time.
- No route lists a claim that was paid more than three times its band's assumed error. At run time,
  only the route for batches checks this.
- No route changes an audit's plan or seed, or a frozen list. None removes a case, changes the
  decision in it, or adds one except when a round is drawn.
- A draw adds just the claims with each band's lowest tickets that aren't cases yet, each with the
  decider, facts and amount that it has on the frozen list.
- The first round takes the plan's number from each band, or all of a small band. An extension is
  only drawn if the last report asks for one, and goes as far down each band's tickets as that
  report's `drawn` plus its `draw`.

It's only tested that this comes to exactly `draw` new cases, that `draw` is a sensible number, that a
ticket is the hash of `SEED:ID`, that the service's seeds are random, that freezing refuses a low
typical error, and that no id is listed twice, which the store checks at run time.

**The reviews.** These things are proved:
- No route gives a case to the account that made its decision, to one that gave it an amount in an
  earlier round, or to a supervisor. The compiler refuses code that calls the library's `set_role`,
  `set_password` or `remove_account`.
- Only a review's own reviewer answers it, a completed review stays completed and theirs, and nothing
  changes or removes a review once its round is closed.
- A round that isn't a draw adds one pending review to every unsettled case of its audit, and changes
  or adds no other. Nothing else gives a case another review, so a settled amount never changes.
- No route opens a recheck that would take its audit's rechecks past 40,000 reviews.
- A close that names a round closes that one or none, and one that sets `count_pending_as_missing` is
  refused unless it names a round. This is proved only of today's route for closing.
- Only a supervisor starts an audit, adds to its list, opens or closes a round, or reassigns a case.

It's only tested how names are matched to accounts, that the settings can't make a reviewer a supervisor,
that the amount saved is the one that the reviewer sent, how cases are shared out, that a round
with unanswered cases stays open unless `count_pending_as_missing` is set, and that the largest round
can be closed and its report read.

**Blindness.** These things are proved:
- A stored payment is only read once the round that drew it is closed. Only the routes under `/audits`
  may ask for one, and each of those is marked as for staff.
- A reviewer's entry for a case, and the reply to their answer, are the same whatever was paid.
- A supervisor's entry for a case, the reply to a reassignment and an audit's summary are the same
  whatever the case was paid, and whatever amount its latest reviewer gave.
- The frozen list's amounts and bands make no difference to those two entries and two replies either.
- A case's earlier reviews make no difference to its new reviewer's entry, or to the reply to their
  answer. Anyone else who tries to answer it gets the reply that they got before the recheck.

Those replies include refusals. It's only tested that a reviewer's list has just their own cases, that
the seed appears only in reports, that nothing else marks a case as a recheck, and that the summary
and the order and paging of lists give no amount away. The tests run the whole server twice, with
different amounts or with and without a recheck, and compare the replies. Timing isn't compared.

Some things do depend on the amounts: which claims are drawn, how many, whether there's an extension,
and which cases are rechecked. So a report that extends only the denials tells supervisors what the
new cases were paid, and its seed can show them which are denials. A refusal to freeze gives no figure
from the list, but does tell a supervisor that its mean payment is above the typical error.

**The report.** These things are proved:
- It's made from each of that audit's cases up to that round, once, and from no others. Each gets a
  line with the round that drew it, as completed with its exact difference, or as missing.
- A line lists the round and amount of each of its case's reviews up to the report's round, and no later
  change can alter those. The amount that counts, `settled` and `unsettled` follow the rules above.
- A settled amount is never one person's outlier: of the decider and the reviewers, two gave at least
  that much, and two gave at most that much.
- It gives the audit's own period, seed and target, and the round that it covers.
- The sample's overpaid and underpaid sums are exact and separate, in each band and in all.
- A band's two estimates are its number of claims on the list times the mean overpayment, and the
  mean underpayment, of its own completed cases, to the nearest cent. A missing case is left out of
  the mean, and denials are never overpaid. Each total is the sum of its bands.
- An estimate or a margin is `null` just when a band has too few completed reviews for it.
- A band's two unverified amounts are its number of claims times its missing cases' stakes, over its
  number drawn, rounded up, and each total is the sum of its bands. So a total is never less than the
  stake of any case that's still missing, from that round or an earlier one.
- The verdict is `sufficient` just when the two margins in the report are known, and they and the two
  unverified totals are each at most the target, and every case that has an amount is settled. It's
  `recheck` just when all but the last of those hold.

**The size of each margin is only tested,** against a second calculation and by the coverage above. So
it's proved that `sufficient` agrees with the margins shown, and not that they're wide enough. These are
only tested too: the choice between `extend` and `inconclusive`, the names and reasons on the lines, and
that all of a closed round's report reads the same after later rounds and a restart.

**The list of reviewers.** These things are proved:
- It's made from that audit's cases as they stood at the last closing, each once, and from the open
  round's reviews. Of an open review it uses only the reviewer and the status, and never an amount.
- Each of those reviews that has a reviewer is counted once, in that person's row and under its one
  status. Nobody has a row without a review, and `unassigned` counts the open ones that have nobody.
- A row's overpaid and underpaid totals are the exact, separate sums of that person's own differences
  in closed rounds, and `overruled` is as described above.

It's only tested that the rows are in order, and that every saved review is in a closed round or the open
one, so that none is left out.

**Throughout,** these are only tested: that valid requests are accepted, that "staff" means supervisors,
who may call the routes for accounts, when an invitation works, and races, crashes and disk faults.

The office has to see that each person has one account and gets their own invitation, that a list is
complete and its `decided_by` true, that ids and facts don't state the amount, and that reviewers can't
learn or guess a seed that a supervisor chose. The supervisor who sends a list has seen its amounts,
and the files in data/ aren't encrypted.
