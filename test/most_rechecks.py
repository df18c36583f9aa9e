#!/usr/bin/env python3
"""Rechecks 100 cases 400 times, which is the most that's allowed, and lists the reviewers in each round."""
from largest import FLOORS, call, check_reviewers, draft, log_in, slowest, start

server = start()
try:
    sue = log_in("sue")
    reviewers = [f"r{n}" for n in range(1_000)]
    for name in reviewers:
        call(sue, "POST", "/people", {"name": name})

    paid = {str(n): FLOORS[n % 20] for n in range(100)}
    audit = draft(sue, paid, sample=500, facts="x", batch_size=2_000, target_margin_cents=0)
    steps = [("freeze", {"claims": len(paid)})] + [("recheck", {})] * 400
    for number, (step, body) in enumerate(steps, 1):
        call(sue, "POST", f"{audit}/{step}", {**body, "reviewers": reviewers})
        rows = call(sue, "GET", f"{audit}/reviewers")["reviewers"]
        assert sum(row["pending"] for row in rows) == 100
        assert sum(row["missing"] for row in rows) == 100 * (number - 1)
        report = call(sue, "POST", f"{audit}/close", {"round": number, "count_pending_as_missing": True})

    assert call(sue, "POST", f"{audit}/recheck", {"reviewers": reviewers}, status=409)["error"] == "too_many_rechecks"
    check_reviewers(sue, audit, report)
    print("The slowest calls, in seconds:", slowest)
finally:
    server.kill()
