// What a reviewer's figures have to be, for the claims in scorecard.stet. This is written from
// README.md's words, and calls none of the code that it judges. settling.stet has its own claims.
part of scorecard

type Column = pending | completed | missing | overpaid | underpaid | overruled

spec fn Figures.at(self, column: Column) -> Int {
  match column {
    :pending => @pending
    :completed => @completed
    :missing => @missing
    :overpaid => @overpaid_cents
    :underpaid => @underpaid_cents
    :overruled => @overruled
  }
}

// What one review from a closed round adds to a column of its reviewer's row.
spec fn closed_share(found: Finding, review: Review, column: Column) -> Int {
  :completed(cents) = review.outcome else return if column is :missing { 1 } else { 0 }
  is_overruled = settling.is_settled(settling.amounts(found.reviews), found.paid)
    and found.counted.outcome != :completed(cents)

  match column {
    :pending | :missing => 0
    :completed => 1
    :overpaid => max(found.paid - cents, 0)
    :underpaid => max(cents - found.paid, 0)
    :overruled => if is_overruled { 1 } else { 0 }
  }
}

spec fn open_share(status: Progress, column: Column) -> Int {
  match (status, column) {
    (:pending, :pending) | (:completed, :completed) | (:missing, :missing) => 1
    else => 0
  }
}

spec fn case_total(found: Finding, reviews: [Review], id: Str, column: Column) -> Int {
  reviews.sum(review => if review.reviewer == some(id) {
    closed_share(found, review, column)
  } else {
    0
  })
}

spec fn closed_total(closed: [Finding], id: Str, column: Column) -> Int {
  closed.sum(found => case_total(found, found.reviews, id, column))
}

spec fn open_total(open: [OpenReview], id: Str, column: Column) -> Int {
  open.sum(review => if review.reviewer == some(id) {
    open_share(review.status, column)
  } else {
    0
  })
}

// Someone who has no row has 0 in every column.
spec fn shown(by_reviewer: Map<Text, Figures>, id: Str, column: Column) -> Int {
  if by_reviewer.get(id) is some(figures) { figures.at(column) } else { 0 }
}

spec fn Figures.reviews(self) -> Int { @pending + @completed + @missing }

// Each figure is the total of that person's own reviews, and nobody has a row without a review.
spec fn has_totals(by_reviewer: Map<Text, Figures>, closed: [Finding], open: [OpenReview]) -> Bool {
  adds_up = every id: Text, column: Column {
    shown(by_reviewer, id, column)
      == closed_total(closed, id, column) + open_total(open, id, column)
  }

  adds_up and every _, figures in by_reviewer { figures.reviews() > 0 }
}

spec fn reviews_in(by_reviewer: Map<Text, Figures>) -> Int {
  by_reviewer.values().sum(figures => figures.reviews())
}

spec fn assigned_in(closed: [Finding]) -> Int {
  closed.sum(found => found.reviews.count(review => review.reviewer is not none))
}
