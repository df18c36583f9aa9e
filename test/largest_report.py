#!/usr/bin/env python3
"""Closes and reads the largest report that the limits allow, so that any other fits too.

It has the most cases and reviews, and the longest ids, reviewer's name, facts and reasons. Each byte of a
reason but one takes six in JSON, and none can take more.
"""
import json

from largest import FLOORS, PASSWORD, answer_all, call, check_reviewers, draft, log_in, send, slowest, start

REVIEWER = "a" * 64
REASON = "\x01" * 499 + "a"

server = start()
try:
    sue = log_in("sue")
    call(sue, "POST", "/people", {"name": "r0"})
    invitation = call(sue, "POST", "/people", {"name": REVIEWER})["invitation"]
    call(None, "POST", "/join", {"invitation": invitation, "password": PASSWORD})
    reviewer, team = log_in(REVIEWER), {"reviewers": [REVIEWER]}

    paid = {f"{n:064}": FLOORS[n % 20] for n in range(10_000)}
    audit = draft(sue, paid, sample=500, facts="x" * 4_000, batch_size=2_000, target_margin_cents=0)
    for step, body in [("freeze", {"claims": len(paid)})] + [("recheck", {})] * 4:
        call(sue, "POST", f"{audit}/{step}", {**body, **team})
        answer_all(reviewer, lambda _: {"missing_reason": REASON})
        status, closed = send(sue, "POST", f"{audit}/close", {})
        assert status == 200, closed
        assert send(sue, "GET", f"{audit}/report") == (200, closed)

    before = call(sue, "GET", audit)
    assert call(sue, "POST", f"{audit}/recheck", team, status=409)["error"] == "too_many_rechecks"
    assert call(sue, "POST", f"{audit}/extend", team, status=409)["error"] == "no_extension"
    assert call(sue, "GET", audit) == before

    report = json.loads(closed)
    assert [review["missing_reason"] for case in report["cases"] for review in case["reviews"]] == [REASON] * 50_000
    check_reviewers(sue, audit, report)
    print(f"The report has {len(closed):,} bytes. The slowest calls, in seconds:", slowest)
finally:
    server.kill()
