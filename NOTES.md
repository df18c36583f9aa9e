# Notes

## Open questions
- **Who may see the amounts after closing?** Only supervisors, and they never review. A report shows
  which bands are to be extended, so a reviewer who read it could tell that their next case is a denial.
- **What stands in for a missing claim?** Nothing is drawn in its place. The estimates assume that it
  is like the completed claims of its band, which flatters the result if the hard cases are the ones
  that go missing. So each report also says how many are missing, and what they were paid.
- **When must the sample be extended?** When the 95% margin of error of either total is wider than a
  target that the supervisor sets before the draw.
- **May the supervisor choose the seed?** Yes, as when an outside body supplies it. But they could
  then try seeds until they like the sample, so by default the service picks it, and the report says
  who did.

## What must always hold
1. Nobody reviews their own decision.
2. Nobody is shown a decision's amount before its round is closed, and reviewers never are.
3. A frozen list never changes, and no sampled claim is dropped or swapped for another.
4. Every sampled claim is reported as completed or missing.
5. Overpayments and underpayments are totaled separately, to the cent, and never cancel out.
6. Only a claim's reviewer gives its amount, and nobody changes it after closing.
7. A sample is never called sufficient while a margin of error is unknown or wider than the target.
