#!/usr/bin/env python3
"""Has 10,000 cases go missing in round after round, with the reasons that take most room in a report.

This takes over a minute, so the gate leaves it out. Run it in an empty folder, with the built server's
path in PROGRAM and a free PORT.
"""
import pathlib
import sys

sys.path.insert(0, str(pathlib.Path(__file__).resolve().parent.parent / "test"))
from largest import PASSWORD, answer_all, call, log_in, send, slowest, start


def lose_every_file(sue, ann, reason):
    bands = [{"from_cents": 0, "sample": 2}, {"from_cents": 1, "sample": 9_998}]
    plan = {"period": "2026", "bands": bands, "typical_error_cents": 30_000, "target_margin_cents": 1_400_000}
    audit = "/audits/" + call(sue, "POST", "/audits", plan)["id"]
    claims = [{"id": f"C{n}", "decided_by": "bo", "paid_cents": 0 if n < 2 else 30_000, "facts": "x"}
              for n in range(10_000)]
    for batch in claims[:5_000], claims[5_000:]:
        call(sue, "POST", f"{audit}/claims", {"claims": batch})

    call(sue, "POST", f"{audit}/freeze", {"claims": 10_000, "reviewers": ["ann"]})
    for number in range(1, 13):
        answer_all(ann, lambda _: {"missing_reason": reason})
        closed = send(sue, "POST", f"{audit}/close", {})
        assert closed[0] == 200, (number, closed)
        assert send(sue, "GET", f"{audit}/report") == closed
        before = call(sue, "GET", audit)
        if send(sue, "POST", f"{audit}/recheck", {"reviewers": ["ann"]})[0] != 200:
            assert number > 4 and call(sue, "GET", audit) == before
            assert send(sue, "GET", f"{audit}/report") == closed
            return


if __name__ == "__main__":
    server = start()
    try:
        sue = log_in("sue")
        call(sue, "POST", "/people", {"name": "bo"})
        invitation = call(sue, "POST", "/people", {"name": "ann"})["invitation"]
        call(None, "POST", "/join", {"invitation": invitation, "password": PASSWORD})
        for reason in "\x01" * 499 + "a", '"' * 500:
            lose_every_file(sue, log_in("ann"), reason)
        print("The slowest calls, in seconds:", slowest)
    finally:
        server.kill()
