#!/usr/bin/env python3
"""Has 10,000 cases go missing in all five of their rounds, with the reasons that take most room in a report.

This takes over a minute, so the gate leaves it out. Run it in an empty folder, with the built server's
path in PROGRAM and a free PORT.
"""
import pathlib
import sys

sys.path.insert(0, str(pathlib.Path(__file__).resolve().parent.parent / "test"))
from harness import (Server, answer_all, check_no_recheck_is_left, close_and_read, draft_of_equal_payments, hire,
                     invite_staff, log_in, open_rounds, send)


def lose_every_file(sue, ann, reason):
    audit, _ = draft_of_equal_payments(sue)
    for _ in open_rounds(sue, audit, 10_000, ["ann"], rechecks=4):
        answer_all(ann, lambda _: {"missing_reason": reason})
        closed = close_and_read(sue, audit)

    check_no_recheck_is_left(sue, audit, ["ann"])
    assert send(sue, "GET", f"{audit}/report") == (200, closed)


with Server():
    sue = log_in("sue")
    invite_staff(sue)
    ann = hire(sue, "ann")
    for reason in "\x01" * 499 + "a", '"' * 500:
        lose_every_file(sue, ann, reason)
