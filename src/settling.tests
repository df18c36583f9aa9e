import ./state { Outcome }

test "a case is settled by one amount that's the payment, two that agree, or any three" {
  settled: List<List<Cents>> = [[500], [0, 0], [7, 7], [1, 2, 3], [1, 500, 1]]
  unsettled: List<List<Cents>> = [[], [499], [501], [1, 2], [1, 500]]
  expect settled.all(given => is_settled(given, paid: 500))
  expect not unsettled.any(given => is_settled(given, paid: 500))
  expect is_settled([0], paid: 0) and not is_settled([], paid: 0)
}

// Returns the round whose review counts. A none is a round in which the file was lost.
fn round_that_counts(answers: [Cents?]) -> Int {
  reviews = List.filled_by(answers.size, at => {
    outcome: Outcome = if answers[at] is some(cents) { :completed(cents) } else { :missing("lost") }
    Review { round: at + 1, reviewer: none, outcome }
  })

  review_that_counts(reviews).round
}

test "the first amount counts until there are three, and then the middle one by size" {
  expect round_that_counts([9]) == 1 and round_that_counts([9, 5]) == 1
  expect round_that_counts([5, 1, 9]) == 1 and round_that_counts([5, 9, 1]) == 1
  expect round_that_counts([1, 5, 9]) == 2 and round_that_counts([9, 5, 1]) == 2
  expect round_that_counts([1, 9, 5]) == 3 and round_that_counts([9, 1, 5]) == 3
}

test "an amount that was given twice goes by whoever gave it first" {
  expect round_that_counts([5, 5]) == 1 and round_that_counts([5, 9, 5]) == 1
  expect round_that_counts([9, 5, 5]) == 2
}

test "a review with no amount counts only if there are no others, and then it's the latest" {
  expect round_that_counts([none, none, none]) == 3
  expect round_that_counts([0, none, none]) == 1 and round_that_counts([none, 9, 5]) == 2
  expect round_that_counts([none, 1, none, 9, 5]) == 5
}
