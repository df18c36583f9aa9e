// The routes by which a reviewer reworks their cases.
import error
import json { Json }
import server/http { Request, Response, SignedIn }
import server/verbs { Verbs }
import ./casework
import ./paging { Paging }
import ./plan { Cents }
import ./state { Case, CaseKey, database, Outcome, Progress, Reason, State }

pub fn add_routes(edit router: http.Router<Text>) {
  router.read("GET /reviews", list)

  // A write may have to help compact the store's files. After the largest round opens, that can
  // take more than the usual 250 ms.
  router.with(http.Options { cpu: 2s }, group => group.write("PUT /reviews/:id/:claim_id", answer))
}

// All that a reviewer is told about a case. `amount_cents` is their own answer.
pub data ReviewView is Json {
  audit_id: Text,
  claim_id: Text,
  facts: Text,
  status: Progress,
  amount_cents: Cents?,
  missing_reason: Text?,
}

fn view(key: CaseKey, case: Case) -> ReviewView {
  ReviewView {
    audit_id: key.0,
    claim_id: key.1,
    facts: case.decision.facts,
    status: case.outcome.progress(),
    amount_cents: if case.outcome is :completed(cents) { cents } else { none },
    missing_reason: if case.outcome is :missing(reason) { copy reason } else { none },
  }
}

pub fn view_if_open(state: State, key: CaseKey, case: Case) -> ReviewView? {
  if state.is_open(key.0, case.round) { view(key, case) } else { none }
}

data ReviewPage is Json { reviews: List<ReviewView>, next: Text? }

fn list(caller: SignedIn<Text>, request: Request, paging: Paging) -> ReviewPage {
  database.read(request, state => {
    mine = state.cases.all_with_key(it => it.reviewer, caller.id)
    page = mine.page(paging.from, paging.limit, (key, case) => view_if_open(state, key, case))

    ReviewPage { reviews: page.items, next: page.next }
  })
}

data Answer is Json { amount_cents: Cents?, missing_reason: Reason? }

fn Answer.outcome(self) -> Outcome {
  match (@amount_cents, @missing_reason) {
    (some(cents), none) => :completed(cents)
    (none, some(reason)) => :missing(reason)
    else => fail error.bad_request("send either amount_cents or missing_reason")
  }
}

fn answer(
  caller: SignedIn<Text>,
  request: Request,
  id: Str,
  claim_id: Str,
  sent: Answer,
) -> Response {
  outcome = sent.outcome()
  database.write(request, caller, (state, tx) => {
    http.json_of(200, answered(edit state, tx.user_id, (id, claim_id), outcome))
  })
}

pub fn answered(edit state: State, reviewer: Text, key: CaseKey, outcome: Outcome) -> ReviewView {
  view(key, casework.record(edit state, reviewer, key, outcome))
}
