// The stored data, and the rules that every change to it has to follow.
import server/members { Members }
import server/saved_state { Tx }
import server/store
import ./findings
import ./identifier { Identifier }
import ./lottery { Seed, Ticket }
import ./plan { Cents, Plan }
import ./sampling
import ./sealed { Sealed }

pub const supervisor_role = 1

// How many reviews an audit's rechecks may add in all, which is four for each of the most cases. A
// report lists every review, so this limits its size, and test/largest_report.py closes the
// largest.
pub const max_recheck_reviews = 40_000

// The first round is drawn when the list is frozen, and each extension or recheck is another.
pub data Audit {
  plan: Plan,
  seed: Seed,
  created_by: Text,
  created_at: Moment,
  rounds_drawn: Size = 0,
  rounds_closed: Size = 0,
} where rounds_closed <= rounds_drawn <= rounds_closed + 1

pub type Stage = draft | open | closed

pub fn Audit.stage(self) -> Stage {
  if @rounds_drawn == 0 { :draft } else if @rounds_closed < @rounds_drawn { :open } else { :closed }
}

// What a reviewer works from.
pub type Facts = Text where it.size <= 4_000, "may have at most 4,000 bytes"

// `decided_by` is an account's id.
pub data Decision { decided_by: Text, facts: Facts, paid: Sealed }
pub data Claim { id: Identifier, decision: Decision }

// An audit, a band and a ticket, so that each band's claims are stored in the order of the draw.
pub type ClaimKey = (Text, Int, Ticket)

pub data ClaimIndexes { id: store.Index<(Text, Text)> }

pub ClaimIndexes is store.Indexes<ClaimKey, Claim> {
  fn add_keys(edit self, key: ClaimKey, listed: Claim) { @id.add_unique((key.0, listed.id)) }
}

pub type Reason = Text where not it.is_blank() and it.size <= 500, "must be 1 to 500 bytes of text"

// A completed case has the amount that its reviewer worked out.
pub type Outcome = pending | completed(Cents) | missing(Reason)
pub type Progress = pending | completed | missing

pub table Outcome.progress(self) -> Progress {
  :pending      => :pending
  :completed(_) => :completed
  :missing(_)   => :missing
}

// A review that was unanswered at closing is missing.
pub fn Outcome.progress_at_closing(self) -> Progress {
  if self is :pending { :missing } else { @progress() }
}

pub fn Outcome.amount(self) -> Cents? {
  if self is :completed(cents) { cents } else { none }
}

// What one round made of a case.
pub data Review { round: Size, reviewer: Text?, outcome: Outcome }

// A sampled claim. `round`, `reviewer` and `outcome` are its latest review, which has no reviewer
// if nobody on offer may take it. `earlier` has the reviews before that, oldest first.
pub data Case {
  round: Size,
  decision: Decision,
  reviewer: Text?,
  outcome: Outcome = :pending,
  earlier: List<Review> = [],
}

pub fn Case.drawn_in(self) -> Size {
  claim result == @reviews()[0].round

  @earlier.first()?.round else @round
}

pub fn Case.reviews(self) -> List<Review> {
  @earlier + [Review { round: @round, reviewer: @reviewer, outcome: @outcome }]
}

pub fn Case.reviews_through(self, round: Int) -> List<Review> {
  claim result
    == @earlier.filter(review => review.round <= round)
      + if @round <= round {
        [Review { round: @round, reviewer: @reviewer, outcome: @outcome }]
      } else {
        []
      }

  @reviews().filter(review => review.round <= round)
}

pub fn Case.had_earlier_amount_from(self, reviewer: Str) -> Bool {
  @earlier.any(review => review.reviewer == some(reviewer) and review.outcome is :completed(_))
}

pub fn Case.may_go_to(self, reviewer: Str) -> Bool {
  reviewer != @decision.decided_by and not @had_earlier_amount_from(reviewer)
}

// The case with one more review, which nobody has been given yet.
pub fn Case.reopened(self, round: Size) -> Case {
  Case { round, decision: @decision, reviewer: none, earlier: @reviews() }
}

// An audit and a claim's id.
pub type CaseKey = (Text, Text)

pub data CaseIndexes { reviewer: store.Index<Text> }

pub CaseIndexes is store.Indexes<CaseKey, Case> {
  fn add_keys(edit self, _key: CaseKey, case: Case) {
    if case.reviewer is some(id) { @reviewer.add(id) }
  }
}

pub type State {
  pub audits: store.Table<Text, Audit> = store.Table(),
  pub claims: store.Table<ClaimKey, Claim, store.InMemory, ClaimIndexes> = store.Table(),
  pub cases: store.Table<CaseKey, Case, store.InMemory, CaseIndexes> = store.Table(),

  // For each account that was invited, the id of the supervisor who last invited it.
  pub inviters: store.Table<Text, Text> = store.Table(),
}

pub State is store.Tables

pub fn State.is_open(self, audit_id: Str, round: Size) -> Bool {
  @audits.get(audit_id) is some(audit) and audit.stage() is :open and round == audit.rounds_drawn
}

// How many claims each band has on the audit's list.
pub fn State.band_sizes(self, audit_id: Str, plan: Plan) -> List<Size> {
  List.filled_by(plan.bands.size, band => Size(@claims.count_under((audit_id, band))))
}

// How many reviews the audit's rechecks have added.
pub fn State.recheck_reviews(self, audit_id: Str) -> Int {
  claim result == @cases.keys_in(:under(audit_id)).sum(key => @cases.row(key)?.earlier.size else 0)

  @cases.keys_in(:under(audit_id)).filter_map(key => @cases.get(key)?.earlier.size).sum()
}

pub const database = saved_state.Database<State>.new()

pub State is saved_state.Stored {
  keeps_members = true

  // These are NOTES.md's rules 1 to 10, in its order. Each is enforced in two ways, which is why it
  // takes two statements. `keeps_rule` runs at every change, and refuses one that breaks the rule.
  // `proved require` never runs, so that call can't go inside it. It takes the call's answer, and
  // has `stet prove` show that no route could be refused.
  fn rules(before: State, after: State, edit tx: Tx) {
    // A new table won't compile until it's listed here.
    State { audits: _, claims: _, cases: _, inviters: _ } = after

    plan_is_fixed = tx.keeps_rule(
      "an audit only moves forward, with the same plan and seed",
      after.moves_audits_forward(before),
    )
    proved require plan_is_fixed

    list_is_fixed = tx.keeps_rule(
      "a list only grows, and only until it's frozen",
      after.only_adds_to_drafts(before),
    )
    proved require list_is_fixed

    // These are proved but never run, since running them would have to open each amount.
    if not tx.skips_proof {
      proved require after.lists_no_outsized_payment(before)
      proved require after.files_new_claims_fairly(before)
    }

    sample_is_fixed = tx.keeps_rule(
      "a case comes from its round's draw, and is never swapped",
      after.keeps_each_case(before),
    )
    proved require sample_is_fixed

    round_is_fair = tx.keeps_rule(
      "a round takes just the claims that are due, or the unsettled cases within 40,000 reviews",
      after.opens_fair_rounds_within_limit(before),
    )
    proved require round_is_fair

    decider_is_excluded =
      tx.keeps_rule("nobody reviews their own decision", after.excludes_deciders(before))
    proved require decider_is_excluded

    amounts_are_independent = tx.keeps_rule(
      "nobody gives one case an amount in two rounds",
      after.excludes_earlier_reviewers(before),
    )
    proved require amounts_are_independent

    reviewers_are_blind =
      tx.keeps_rule("supervisors never review", after.excludes_supervisors(before, tx.members))
    proved require reviewers_are_blind

    answers_are_own = tx.keeps_rule(
      "only a case's reviewer answers it, and an amount stays theirs",
      after.takes_only_own_answers(before, tx.user_id),
    )
    proved require answers_are_own

    closed_is_final = tx.keeps_rule(
      "a review never changes once its round is closed",
      after.keeps_closed_work(before),
    )
    proved require closed_is_final

    is_within_role = tx.keeps_rule(
      "only a supervisor invites, runs an audit or reassigns a case",
      tx.role >= supervisor_role or after.changes_only_answers(before),
    )
    proved require is_within_role
  }
}

// In the functions below, `self` is the state after a change, and `before` is the one before it.

// ## Plans and lists

fn State.moves_audits_forward(self, before: State) -> Bool {
  @audits.all_changes(before.audits, (_, was, is_now) => match (was, is_now) {
    (some(old_audit), some(audit)) => old_audit.leads_to(audit)
    (none, some(audit)) => audit.stage() is :draft
    (_, none) => false
  })
}

fn Audit.leads_to(self, next: Audit) -> Bool {
  next == Audit { ..self, rounds_drawn: next.rounds_drawn, rounds_closed: next.rounds_closed }
    and next.rounds_drawn >= @rounds_drawn
    and @rounds_closed <= next.rounds_closed <= @rounds_drawn
}

fn State.only_adds_to_drafts(self, before: State) -> Bool {
  @claims.all_changes(before.claims, (key, was, _) => {
    was is none and @audits.get(key.0) is some(audit) and audit.stage() is :draft
  })
}

// A band's margin allows for errors of about its assumed error, and would miss far larger ones.
spec fn State.lists_no_outsized_payment(self, before: State) -> Bool {
  every key: ClaimKey {
    if before.claims.row(key) is none and @claims.row(key) is some(listed) {
      @audits.row(key.0) is some(audit)
        and audit.plan.bands.get(key.1) is some(band)
        and listed.decision.paid.amount()
          <= 3 * max(audit.plan.typical_error_cents, band.from_cents)
    }
  }
}

// The draw and the bands' sizes go by the keys alone, so each has to have its claim's own band and
// ticket.
spec fn State.files_new_claims_fairly(self, before: State) -> Bool {
  every key: ClaimKey {
    if before.claims.row(key) is none and @claims.row(key) is some(listed) {
      @audits.row(key.0) is some(audit)
        and audit.plan.band_holds(key.1, listed.decision.paid.amount())
        and key.2 == audit.seed.ticket(listed.id)
    }
  }
}

// ## Draws and rechecks

fn State.keeps_each_case(self, before: State) -> Bool {
  @cases.all_changes(before.cases, (key, was, is_now) => match (was, is_now) {
    (some(old_case), some(case)) =>
      case.drawn_in() == old_case.drawn_in() and case.decision == old_case.decision
    (none, some(case)) => case.earlier.is_empty() and @has_opened(before, key.0, case.round)
    (_, none) => false
  })
}

// The limit shares this rule so that the unsettled cases are only found once.
fn State.opens_fair_rounds_within_limit(self, before: State) -> Bool {
  @audits.all_changes(before.audits, (id, _, _) => {
    if @rounds_drawn(id) == before.rounds_drawn(id) { return true }
    if @has_drawn_what_was_due(before, id) { return true }
    unsettled = findings.unsettled_cases(before, id)
    @has_rechecked_just(unsettled, before, id)
      and before.recheck_reviews(id) + unsettled.size <= max_recheck_reviews
  })
}

// `claims_due` has claims of its own, which say that these are the frozen list's lowest tickets.
fn State.has_drawn_what_was_due(self, before: State, audit_id: Str) -> Bool {
  due = sampling.claims_due(before, audit_id) else return false
  @cases.count_under(audit_id) == before.cases.count_under(audit_id) + due.size
    and due.all(listed => {
      @cases.get((audit_id, listed.id)) is some(case) and case.decision == listed.decision
    })
    and @cases.all_changes(before.cases, (key, was, _) => key.0 != audit_id or was is none)
}

fn State.has_rechecked_just(self, unsettled: [CaseKey], before: State, audit_id: Str) -> Bool {
  before.audits.get(audit_id)?.stage() == some(:closed)
    and not unsettled.is_empty()
    and unsettled.all(key => @cases.get(key)?.round == some(@rounds_drawn(audit_id)))
    and @cases.all_changes(
      before.cases,
      (key, _, _) => key.0 != audit_id or findings.is_unsettled(before, key),
    )
}

fn State.has_opened(self, before: State, audit_id: Str, round: Size) -> Bool {
  before.rounds_drawn(audit_id) < round <= @rounds_drawn(audit_id)
}

fn State.rounds_drawn(self, audit_id: Str) -> Size { @audits.get(audit_id)?.rounds_drawn else 0 }

// ## Who may be given a case

fn State.excludes_deciders(self, before: State) -> Bool {
  @cases.all_changes(before.cases, (_, _, is_now) => {
    if is_now is some(case) { case.reviewer != some(case.decision.decided_by) } else { true }
  })
}

// Someone who only called the case missing may have it again.
fn State.excludes_earlier_reviewers(self, before: State) -> Bool {
  @cases.all_changes(before.cases, (_, _, is_now) => {
    case = is_now else return true
    case.reviewer is none
      or case.earlier.all(
        review => review.reviewer != case.reviewer or review.outcome is not :completed(_)
      )
  })
}

// Supervisors send the lists and read the reports, so their reviews wouldn't be blind.
// package.stet keeps any route from changing a role afterward.
fn State.excludes_supervisors(self, before: State, accounts: Members) -> Bool {
  @cases.all_new_values(
    before.cases,
    case => copy case.reviewer,
    reviewer => {
      id = reviewer else return true
      accounts.get(id) is some(member) and member.role < supervisor_role
    },
  )
}

// ## Who may change what

fn State.takes_only_own_answers(self, before: State, caller_id: Str) -> Bool {
  @cases.all_changes(before.cases, (_, was, is_now) => match (was, is_now) {
    (some(old_case), some(case)) if old_case.round != case.round => case.outcome is :pending
    (some(old_case), some(case)) if old_case.reviewer == case.reviewer => {
      drops_amount = old_case.outcome is :completed(_) and case.outcome is not :completed(_)
      case.reviewer == some(caller_id) and not drops_amount
    }
    (some(old_case), some(case)) =>
      old_case.outcome is not :completed(_) and case.outcome is :pending
    (none, some(case)) => case.outcome is :pending
    (_, none) => true
  })
}

fn State.keeps_closed_work(self, before: State) -> Bool {
  @cases.all_changes(before.cases, (key, was, is_now) => {
    old_case = was else return true
    is_now is some(case) and @keeps_closed_reviews(before, key.0, old_case, case)
  })
}

// Either the open round's review is edited, or a new round adds one after all the others.
fn State.keeps_closed_reviews(self, before: State, audit_id: Str, was: Case, case: Case) -> Bool {
  if case.round == was.round {
    before.is_open(audit_id, case.round) and case.earlier == was.earlier
  } else {
    @has_opened(before, audit_id, case.round) and case.earlier == was.reviews()
  }
}

// So a closed round's report is always made from the same reviews, and never from an open one.
pub proof fn closed_rounds_read_the_same(
  before: State,
  after: State,
  audit_id: Str,
  was: Case,
  case: Case,
  round: Int,
) {
  require after.keeps_closed_reviews(before, audit_id, was, case)
  require before.audits.row(audit_id) is some(audit) and round <= audit.rounds_closed
  claim case.reviews_through(round) == was.reviews_through(round)
}

fn State.changes_only_answers(self, before: State) -> Bool {
  @audits.all_changes(before.audits, (_, _, _) => false)
    and @claims.all_changes(before.claims, (_, _, _) => false)
    and @inviters.all_changes(before.inviters, (_, _, _) => false)
    and @cases.all_changes(before.cases, (_, was, is_now) => was?.reviewer == is_now?.reviewer)
}
