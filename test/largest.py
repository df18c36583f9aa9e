#!/usr/bin/env python3
"""Runs the largest audits through the built server, and kills it on the way.

The draw and the estimates are worked out again here, from README.md's words.
"""
import bisect
import collections
import functools
import hashlib
import math
import random
import statistics
from fractions import Fraction

from harness import (DECIDER, FLOORS, TYPICAL_ERROR, Server, answer_all, call, check_reviewers, draft,
                     draft_of_longest_claims, hire, invite_staff, log_in, open_rounds, pages, plan_of_20_bands)


@functools.cache
def student_t(degrees):
    """Finds the two-sided 95% point by integrating the density."""
    scale = math.exp(math.lgamma((degrees + 1) / 2) - math.lgamma(degrees / 2)) / math.sqrt(degrees * math.pi)
    t, area, step = 0.0, 0.0, 0.0001
    while area < 0.475:
        area += step * scale * (1 + (t + step / 2) ** 2 / degrees) ** (-(degrees + 1) / 2)
        t += step
    return t


def check_report(report, paid, right):
    """`right` has each claim's right amount, or None if its file is lost."""
    seed, drawn = report["seed"]["text"], []
    ids_by_band = [[] for _ in FLOORS]
    for id, cents in paid.items():
        ids_by_band[bisect.bisect_right(FLOORS, cents) - 1].append(id)

    for floor, ids, band in zip(FLOORS, ids_by_band, report["bands"]):
        ids.sort(key=lambda id: hashlib.sha256(f"{seed}:{id}".encode()).digest())
        sample = ids[:band["sample"]["drawn"]]
        drawn += sample
        done = [id for id in sample if right[id] is not None]
        assert (band["claims"], band["sample"]["missing"]) == (len(ids), len(sample) - len(done))
        for direction, sign in ("overpaid", 1), ("underpaid", -1):
            errors = [max(sign * (paid[id] - right[id]), 0) for id in done]
            size, count = len(ids), len(done)
            estimate = math.floor(Fraction(size * sum(errors), count) + Fraction(1, 2))
            variance = statistics.variance(errors) + 2 * max(TYPICAL_ERROR, floor) ** 2 / count
            margin = student_t(count - 1) * math.sqrt(size * (size - count) * variance / count)
            if (floor, direction) == (0, "overpaid"):
                margin = 0
            assert band["sample"][f"{direction}_cents"] == sum(errors)
            assert band[direction]["estimate_cents"] == estimate
            stakes = [paid[id] if direction == "overpaid" else TYPICAL_ERROR for id in sample if right[id] is None]
            assert band[direction]["unverified_cents"] == math.ceil(Fraction(size * sum(stakes), len(sample)))
            # The server's t has three decimal places.
            assert math.isclose(band[direction]["margin_cents"], margin, rel_tol=0.0005)

    assert [case["claim_id"] for case in report["cases"]] == sorted(drawn)
    for direction in "overpaid", "underpaid":
        bands = [band[direction] for band in report["bands"]]
        for figure in "estimate_cents", "unverified_cents":
            assert report[direction][figure] == sum(band[figure] for band in bands)
        assert abs(report[direction]["margin_cents"] - math.hypot(*(band["margin_cents"] for band in bands))) <= 1


def check_reviewers(sue, audit, report):
    """Tallies the last report's reviews by hand. No round may be open."""
    rows = collections.defaultdict(collections.Counter)
    for case in report["cases"]:
        for review in case["reviews"]:
            row, cents = rows[review["reviewer"]], review.get("amount_cents")
            row["missing" if cents is None else "completed"] += 1
            if cents is not None:
                row["overpaid_cents"] += max(case["paid_cents"] - cents, 0)
                row["underpaid_cents"] += max(cents - case["paid_cents"], 0)
                row["overruled"] += case["settled"] and cents != case["reworked_cents"]

    fields = "pending", "completed", "missing", "overpaid_cents", "underpaid_cents", "overruled"
    expected = [{"name": name, **{field: rows[name][field] for field in fields}}
                for name in sorted(rows, key=str.lower)]
    assert call(sue, "GET", f"{audit}/reviewers") == {"reviewers": expected, "unassigned": 0}


def longest_list(sue, ann, cy):
    """A million claims, and a small sample that's extended to the limit and then rechecked."""
    rng = random.Random(1)
    paid = {f"C-{n}": rng.randint(1, 100_000_000) if n % 10 else 0 for n in range(1_000_000)}
    right = {id: rng.randint(0, 100_000_000) if rng.random() < 0.2 else cents for id, cents in paid.items()}
    right.update({f"C-{n}": None for n in range(0, 1_000_000, 97)})
    # With this seed, the target takes an extension of all 9,800 cases that the audit has room for.
    plan = plan_of_20_bands(sample=10, seed="demo", target_margin_cents=186_490_000_000)
    audit = draft(sue, plan, paid, facts="Wages and weeks", batch_size=5_000)
    one_more = {"id": "extra", "decided_by": DECIDER, "paid_cents": 0, "facts": ""}
    call(sue, "POST", f"{audit}/claims", {"claims": [one_more]}, status=409)

    for step, body in ("freeze", {"claims": len(paid)}), ("extend", {}):
        call(sue, "POST", f"{audit}/{step}", {**body, "reviewers": ["ann", DECIDER]})
        answer_all(ann, lambda id: {"missing_reason": "Lost"} if right[id] is None else {"amount_cents": right[id]})
        report = call(sue, "POST", f"{audit}/close", {})
        check_report(report, paid, right)

    assert (report["sample"]["drawn"], report["verdict"]) == (10_000, "inconclusive")

    # The lost files turn up, and a second reviewer finds just what the first did.
    unsettled = sum(right[case["claim_id"]] != case["paid_cents"] for case in report["cases"])
    assert report["unsettled"] == unsettled
    right = {id: paid[id] if cents is None else cents for id, cents in right.items()}
    assert call(sue, "POST", f"{audit}/recheck", {"reviewers": ["cy"]})["sampled"] == 10_000
    answer_all(cy, lambda id: {"amount_cents": right[id]})
    rechecked = call(sue, "POST", f"{audit}/close", {})
    check_report(rechecked, paid, right)
    assert sum(len(case["reviews"]) for case in rechecked["cases"]) == 10_000 + unsettled
    assert rechecked["unsettled"] == 0 and report == call(sue, "GET", f"{audit}/report?round=2")
    check_reviewers(sue, audit, rechecked)
    return audit, rechecked


def largest_sample(sue, reviewers):
    """The most cases at once, with the longest ids and facts, among the most reviewers."""
    audit = draft_of_longest_claims(sue)
    for number in open_rounds(sue, audit, 10_000, reviewers, rechecks=2):
        assigned = [case["reviewer"] for case in pages(sue, f"{audit}/cases", "cases")]
        assert len(assigned) == 10_000 and set(assigned) == set(reviewers) - {DECIDER}
        rows = call(sue, "GET", f"{audit}/reviewers")["reviewers"]
        assert {row["name"]: row["pending"] for row in rows} == collections.Counter(assigned)
        report = call(sue, "POST", f"{audit}/close", {"round": number, "count_pending_as_missing": True})
        assert report["sample"]["missing"] == 10_000 and report == call(sue, "GET", f"{audit}/report")
        assert all(len(case["reviews"]) == number for case in report["cases"])
        check_reviewers(sue, audit, report)


with Server() as server:
    sue = log_in("sue")
    reviewers = invite_staff(sue, 998) + ["ann", "cy"]
    audit, report = longest_list(sue, hire(sue, "ann"), hire(sue, "cy"))
    largest_sample(sue, reviewers)

    server.kill()
    server.start()
    assert call(sue, "GET", f"{audit}/report") == report
    server.stop_cleanly()
