#!/usr/bin/env python3
"""Takes audits to the limit of 40,000 reviews from rechecks, by many rounds and by many cases."""
from harness import (FLOORS, Server, answer_all, call, check_no_recheck_is_left, check_reviewers, draft,
                     draft_of_equal_payments, hire, invite_staff, log_in, open_rounds, plan_of_20_bands)


def many_rounds(sue, reviewers):
    """Rechecks 100 cases 400 times, and lists the reviewers in each round."""
    paid = {str(n): FLOORS[n % 20] for n in range(100)}
    audit = draft(sue, plan_of_20_bands(sample=500, target_margin_cents=0), paid, facts="x", batch_size=2_000)
    for number in open_rounds(sue, audit, 100, reviewers, rechecks=400):
        rows = call(sue, "GET", f"{audit}/reviewers")["reviewers"]
        assert sum(row["pending"] for row in rows) == 100
        assert sum(row["missing"] for row in rows) == 100 * (number - 1)
        report = call(sue, "POST", f"{audit}/close", {"round": number, "count_pending_as_missing": True})

    check_no_recheck_is_left(sue, audit, reviewers)
    check_reviewers(sue, audit, report)


def many_cases(sue, ann):
    """10,000 differences go unanswered in four rechecks. The verdict asks for a fifth, which is refused."""
    audit, paid = draft_of_equal_payments(sue)
    call(sue, "POST", f"{audit}/freeze", {"claims": 10_000, "reviewers": ["ann"]})
    answer_all(ann, lambda id: {"amount_cents": paid[id] + 1})
    call(sue, "POST", f"{audit}/close", {})
    for number in range(2, 6):
        call(sue, "POST", f"{audit}/recheck", {"reviewers": ["cy"]})
        report = call(sue, "POST", f"{audit}/close", {"round": number, "count_pending_as_missing": True})

    assert (report["round"], report["verdict"], report["unsettled"]) == (5, "recheck", 10_000)
    assert report["underpaid"]["estimate_cents"] == 10_000
    check_no_recheck_is_left(sue, audit, ["cy"])


with Server():
    sue = log_in("sue")
    many_rounds(sue, invite_staff(sue, 1_000))
    hire(sue, "cy")
    many_cases(sue, hire(sue, "ann"))
