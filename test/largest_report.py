#!/usr/bin/env python3
"""Closes and reads the largest report that the limits allow, so that any other fits too.

It has the most cases and reviews, and the longest ids, reviewer's name, facts and reasons. Each byte of a
reason but one takes six in JSON, and none can take more.
"""
import json

from harness import (Server, answer_all, call, check_no_recheck_is_left, check_reviewers, close_and_read,
                     draft_of_longest_claims, hire, invite_staff, log_in, open_rounds)

REVIEWER = "a" * 64
REASON = "\x01" * 499 + "a"

with Server():
    sue = log_in("sue")
    invite_staff(sue)
    reviewer = hire(sue, REVIEWER)

    audit = draft_of_longest_claims(sue)
    for _ in open_rounds(sue, audit, 10_000, [REVIEWER], rechecks=4):
        answer_all(reviewer, lambda _: {"missing_reason": REASON})
        closed = close_and_read(sue, audit)

    before = call(sue, "GET", audit)
    check_no_recheck_is_left(sue, audit, [REVIEWER])
    assert call(sue, "POST", f"{audit}/extend", {"reviewers": [REVIEWER]}, status=409)["error"] == "no_extension"
    assert call(sue, "GET", audit) == before

    report = json.loads(closed)
    assert [review["missing_reason"] for case in report["cases"] for review in case["reviews"]] == [REASON] * 50_000
    check_reviewers(sue, audit, report)
    print(f"The report has {len(closed):,} bytes.")
