#!/usr/bin/env python3
"""Lists the reviewers of 10,000 cases in each of 85 rounds, which is nearly as many as a recheck allows.

A list that copied every review ran out of memory in round 66. This takes over a minute, so the gate
leaves it out. Run it in an empty folder, with the built server's path in PROGRAM and a free PORT.
"""
import pathlib
import sys

sys.path.insert(0, str(pathlib.Path(__file__).resolve().parent.parent / "test"))
from largest import FLOORS, call, check_reviewers, draft, log_in, slowest, start

server = start()
try:
    sue = log_in("sue")
    reviewers = [f"r{n}" for n in range(1_000)]
    for name in reviewers:
        call(sue, "POST", "/people", {"name": name})

    paid = {str(n): FLOORS[n % 20] for n in range(10_000)}
    audit = draft(sue, paid, sample=500, facts="x", batch_size=2_000, target_margin_cents=0)
    steps = [("freeze", {"claims": len(paid)})] + [("recheck", {})] * 84
    for number, (step, body) in enumerate(steps, 1):
        call(sue, "POST", f"{audit}/{step}", {**body, "reviewers": reviewers})
        rows = call(sue, "GET", f"{audit}/reviewers")["reviewers"]
        assert sum(row["pending"] for row in rows) == 10_000
        assert sum(row["missing"] for row in rows) == 10_000 * (number - 1)
        report = call(sue, "POST", f"{audit}/close", {"round": number, "count_pending_as_missing": True})

    check_reviewers(sue, audit, report)
    print("The slowest calls, in seconds:", slowest)
finally:
    server.kill()
