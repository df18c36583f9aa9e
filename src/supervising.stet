// The routes by which a supervisor runs an audit.
import error
import format
import json { Json }
import server/http { Request, Response, Staff }
import server/members { Members }
import server/verbs { Verbs }
import ./casework
import ./closed_round
import ./findings
import ./identifier { Identifier }
import ./listing { NewClaim }
import ./lottery { Chooser, Seed }
import ./paging { Paging }
import ./people
import ./plan { Plan }
import ./report { Report }
import ./sampling
import ./scorecard { Scorecard, Scores }
import ./state { Audit, Case, CaseKey, database, Progress, Stage, State }

pub fn add_routes(edit router: http.Router<Text>) {
  claim before http.Router.adds(_, route, _) { route.entry is :staff }

  router.write("POST /audits", create)
  router.read("GET /audits", list)
  router.read("GET /audits/:id", show)
  router.read("GET /audits/:id/cases", list_cases)
  router.write("PUT /audits/:id/cases/:claim_id/reviewer", reassign)
  router.with(http.Options { max_body: 8 << 20, cpu: 2s }, group => {
    group.write("POST /audits/:id/claims", add_claims)
    group.write("POST /audits/:id/freeze", freeze)
  })

  // These go through all of an audit's reviews. The largest report is about 190 MB of JSON, and one
  // from before rechecks had a limit can be larger.
  router.with(http.Options { max_body: 8 << 20, cpu: 10s, memory: 1 << 30 }, group => {
    group.write("POST /audits/:id/close", close)
    group.read("GET /audits/:id/report", show_report)
    group.write("POST /audits/:id/extend", extend)
    group.write("POST /audits/:id/recheck", recheck)
    group.read("GET /audits/:id/reviewers", list_reviewers)
  })
}

// This leaves out the seed, which would tell a band's claims apart by their tickets.
pub data AuditView is Json {
  id: Text,
  plan: Plan,
  seed_chosen_by: Chooser,
  created_at: Moment,
  status: Stage,
  round: Int,
  claims: Int,
  sampled: Int,
}

pub fn view(state: State, id: Str) -> AuditView {
  audit = error.found(state.audits.get(id))
  AuditView {
    id,
    plan: audit.plan,
    seed_chosen_by: audit.seed.chosen_by,
    created_at: audit.created_at,
    status: audit.stage(),
    round: audit.rounds_drawn,
    claims: state.claims.count_under(id),
    sampled: state.cases.count_under(id),
  }
}

data NewAudit is Json { plan: format.Flat<Plan>, seed: Identifier? }

fn create(caller: Staff<Text>, request: Request, new: NewAudit) -> Response {
  seed = new.seed.map(text => Seed { text, chosen_by: :supervisor }) else lottery.random_seed()
  database.write(request, caller, (state, tx) => {
    id = tx.new_id()
    audit = Audit { plan: new.plan.value, seed, created_by: tx.user_id, created_at: tx.now }
    state.audits.insert(id, audit)
    http.json_of(201, view(state, id))
  })
}

data AuditPage is Json { audits: List<AuditView>, next: Text? }

fn list(_: Staff<Text>, request: Request, paging: Paging) -> AuditPage {
  database.read(request, state => {
    page = state.audits.all().reversed().page(paging.from, paging.limit, (id, _) => view(state, id))
    AuditPage { audits: page.items, next: page.next }
  })
}

fn show(_: Staff<Text>, request: Request, id: Str) -> AuditView {
  database.read(request, state => view(state, id))
}

// Other writers wait while a batch is saved, so a long list comes in several.
type BatchOfClaims = List<NewClaim> where it.size <= 5_000, "may have at most 5,000 claims"
data Batch is Json { claims: BatchOfClaims }

fn add_claims(caller: Staff<Text>, request: Request, id: Str, batch: Batch) -> Response {
  database.write(request, caller, (state, tx) => {
    listing.add_claims(edit state, tx.members, id, batch.claims)
    http.json_of(200, view(state, id))
  })
}

type Reviewers = List<Text> where 1 <= it.size <= 1_000, "must have 1 to 1,000 names"
data Freezing is Json { claims: Int, reviewers: Reviewers }

fn freeze(caller: Staff<Text>, request: Request, id: Str, freezing: Freezing) -> Response {
  database.write(request, caller, (state, tx) => {
    reviewers = people.reviewer_ids(tx.members, freezing.reviewers)
    sampling.freeze(edit state, id, freezing.claims, reviewers)
    http.json_of(200, view(state, id))
  })
}

// This leaves out the band, since a denial's band is its amount. It also leaves out the
// reviewer's amount, so that a supervisor who knows the list can't time the closing by the result.
pub data CaseView { claim_id: Text, round: Int, reviewer: Text?, status: Progress }
pub CaseView is Json { writes_null = true }
data CasePage is Json { cases: List<CaseView>, next: Text? }

pub fn case_view(accounts: Members, claim_id: Str, case: Case, is_open: Bool) -> CaseView {
  reviewer = case.reviewer.map(id => people.name_of(accounts, id))
  status = if is_open { case.outcome.progress() } else { case.outcome.progress_at_closing() }
  CaseView { claim_id, round: case.round, reviewer, status }
}

fn list_cases(_: Staff<Text>, request: Request, id: Str, paging: Paging) -> CasePage {
  page = database.read(request, state => {
    if not state.audits.has(id) { fail error.not_found() }
    state.cases.all()
      .under(id)
      .page(
        paging.from,
        paging.limit,
        (key, case) => (copy key.1, copy case, state.is_open(id, case.round)),
      )
  })

  accounts = database.members()  // These are read last, so that they include every reviewer.
  cases =
    page.items.map(((claim_id, case, is_open)) => case_view(accounts, claim_id, case, is_open))
  CasePage { cases, next: page.next }
}

data Assignee is Json { name: Text }

fn reassign(
  caller: Staff<Text>,
  request: Request,
  id: Str,
  claim_id: Str,
  to: Assignee,
) -> Response {
  database.write(request, caller, (state, tx) => {
    reviewer = people.reviewer_id(tx.members, to.name, "name")
    http.json_of(200, reassigned(edit state, tx.members, (id, claim_id), reviewer))
  })
}

pub fn reassigned(edit state: State, accounts: Members, key: CaseKey, reviewer: Text) -> CaseView {
  case_view(accounts, key.1, casework.reassign(edit state, key, reviewer), is_open: true)
}

data Closing is Json { round: Int?, count_pending_as_missing: Bool = false }

fn close(caller: Staff<Text>, request: Request, id: Str, closing: Closing) -> Response {
  claim before casework.close_round(_, audit_id, round, count_pending_as_missing) {
    audit_id == id and closing == Closing { round, count_pending_as_missing }
  }

  database.write(request, caller, (state, tx) => {
    casework.close_round(edit state, id, closing.round, closing.count_pending_as_missing)
    http.json_of(200, report.report(closed_round.find(state, id), tx.members))
  })
}

data WhichRound is http.Query { round: Int? }

fn show_report(_: Staff<Text>, request: Request, id: Str, which: WhichRound) -> Report {
  closed = database.read(request, state => closed_round.find(state, id, which.round))

  // The accounts are read last, so that they include everyone who is named.
  report.report(closed, database.members())
}

data NewRound is Json { reviewers: Reviewers }

fn extend(caller: Staff<Text>, request: Request, id: Str, new: NewRound) -> Response {
  database.write(request, caller, (state, tx) => {
    sampling.extend(edit state, id, people.reviewer_ids(tx.members, new.reviewers))
    http.json_of(200, view(state, id))
  })
}

fn recheck(caller: Staff<Text>, request: Request, id: Str, new: NewRound) -> Response {
  database.write(request, caller, (state, tx) => {
    sampling.recheck(edit state, id, people.reviewer_ids(tx.members, new.reviewers))
    http.json_of(200, view(state, id))
  })
}

fn list_reviewers(_: Staff<Text>, request: Request, id: Str) -> Scorecard {
  scores = database.read(request, state => reviewers_scores(state, id))

  // These are read last, so that they include every reviewer.
  scores.with_names(database.members())
}

fn reviewers_scores(state: State, id: Str) -> Scores {
  claim succeeds == (state.audits.row(id) is not none)
  claim if succeeds { scorecard.scores returned result }
  claim before scorecard.scores(found, open) {
    state.audits.row(id) is some(stored)
      and (stored.rounds_closed == 0 and found.is_empty()
        or findings.has_each_case_once(found, state, id, stored.rounds_closed))
      and open == scorecard.open_reviews(state, id)
  }

  audit = error.found(state.audits.get(id))
  closed = if audit.rounds_closed == 0 { [] } else { closed_round.find(state, id).found }
  scorecard.scores(closed, scorecard.open_reviews(state, id))
}
