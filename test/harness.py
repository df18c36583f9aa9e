"""What the scripts share: running the built server, calling it, and the steps of a large audit.

This isn't a test. Only a file that begins with #! is run as one.
"""
import collections
import http.client
import json
import os
import subprocess
import time
from concurrent.futures import ThreadPoolExecutor

PASSWORD = "a long password"
DECIDER = "r0"  # who decided every claim
FLOORS = [0, 1] + [5_000_000 * n for n in range(1, 19)]
TYPICAL_ERROR = 50_000_000
slowest = {}


class Server:
    """Runs the built server for a `with` block, with sue as its supervisor."""

    def __enter__(self):
        self.start()
        return self

    def __exit__(self, *_):
        self.kill()
        print("The slowest calls, in seconds:", slowest)

    def start(self):
        settings = {**os.environ, "SUPERVISOR_NAME": "sue", "SUPERVISOR_PASSWORD": PASSWORD}
        with open("server.log", "a") as log:
            self.process = subprocess.Popen(os.environ["PROGRAM"], env=settings, stdout=subprocess.PIPE, stderr=log)
        assert self.process.stdout.readline(), "the server didn't start"

    def kill(self):
        self.process.kill()
        self.process.wait()

    def stop_cleanly(self):
        self.process.terminate()
        assert self.process.wait(30) == 0


def send(token, method, path, body=None):
    """Returns the reply's status and bytes."""
    headers = {"content-type": "application/json"}
    if token:
        headers["authorization"] = f"Bearer {token}"
    sent = None if body is None else json.dumps(body)
    began = time.monotonic()
    connection = http.client.HTTPConnection("127.0.0.1", int(os.environ["PORT"]), timeout=60)
    connection.request(method, path, sent, headers)
    response = connection.getresponse()
    reply = response.read()
    connection.close()
    if path.startswith("/audits/") and path.count("/") > 2:
        route = path.split("?")[0].split("/")[-1]
        slowest[route] = max(slowest.get(route, 0), round(time.monotonic() - began, 2))
    return response.status, reply


def call(token, method, path, body=None, status=None):
    got, reply = send(token, method, path, body)
    assert got == status if status else got < 300, (path, got, reply)
    return json.loads(reply) if reply else None


def log_in(name):
    return call(None, "POST", "/login", {"name": name, "password": PASSWORD})["token"]


def invite(sue, name):
    """Returns the invitation."""
    return call(sue, "POST", "/people", {"name": name})["invitation"]


def hire(sue, name):
    """Returns the new reviewer's token."""
    call(None, "POST", "/join", {"invitation": invite(sue, name), "password": PASSWORD})
    return log_in(name)


def invite_staff(sue, count=1):
    """Invites the decider and enough others to make `count`, and returns their names. None of them joins."""
    names = [DECIDER] + [f"r{n}" for n in range(1, count)]
    for name in names:
        invite(sue, name)
    return names


def pages(token, path, field):
    cursor = ""
    while cursor is not None:
        page = call(token, "GET", f"{path}?limit=1000&from={cursor}")
        yield from page[field]
        cursor = page.get("next")


def plan_of_20_bands(sample, **choices):
    bands = [{"from_cents": floor, "sample": sample} for floor in FLOORS]
    return {"period": "2026", "bands": bands, "typical_error_cents": TYPICAL_ERROR, **choices}


def draft(sue, plan, paid, facts, batch_size):
    """`paid` has each claim's id and payment. Returns the new audit's path."""
    audit = "/audits/" + call(sue, "POST", "/audits", plan)["id"]
    claims = [{"id": id, "decided_by": DECIDER, "paid_cents": cents, "facts": facts} for id, cents in paid.items()]
    for at in range(0, len(claims), batch_size):
        call(sue, "POST", f"{audit}/claims", {"claims": claims[at:at + batch_size]})
    return audit


def draft_of_longest_claims(sue):
    """10,000 claims with the longest ids and facts, all of which will be drawn."""
    paid = {f"{n:064}": FLOORS[n % 20] for n in range(10_000)}
    return draft(sue, plan_of_20_bands(sample=500, target_margin_cents=0), paid, facts="x" * 4_000, batch_size=2_000)


def draft_of_equal_payments(sue):
    """Two denials and 9,998 payments of $300, all of which will be drawn. Returns the path and the payments."""
    bands = [{"from_cents": 0, "sample": 2}, {"from_cents": 1, "sample": 9_998}]
    plan = {"period": "2026", "bands": bands, "typical_error_cents": 30_000, "target_margin_cents": 1_400_000}
    paid = {f"C{n}": 0 if n < 2 else 30_000 for n in range(10_000)}
    return draft(sue, plan, paid, facts="x", batch_size=5_000), paid


def open_rounds(sue, audit, claims, reviewers, rechecks):
    """Opens the first round and then each recheck, and yields its number. The caller has to close it."""
    call(sue, "POST", f"{audit}/freeze", {"claims": claims, "reviewers": reviewers})
    yield 1
    for number in range(2, rechecks + 2):
        call(sue, "POST", f"{audit}/recheck", {"reviewers": reviewers})
        yield number


def answer_all(reviewer, answer):
    def answer_one(review):
        path = f"/reviews/{review['audit_id']}/{review['claim_id']}"
        call(reviewer, "PUT", path, answer(review["claim_id"]))

    with ThreadPoolExecutor(8) as pool:
        list(pool.map(answer_one, list(pages(reviewer, "/reviews", "reviews"))))


def close_and_read(sue, audit):
    """Closes a round that's wholly answered, and returns its report's bytes, which have to read the same again."""
    status, closed = send(sue, "POST", f"{audit}/close", {})
    assert status == 200, closed
    assert send(sue, "GET", f"{audit}/report") == (200, closed)
    return closed


def check_no_recheck_is_left(sue, audit, reviewers):
    before = call(sue, "GET", audit)
    refusal = call(sue, "POST", f"{audit}/recheck", {"reviewers": reviewers}, status=409)
    assert refusal["error"] == "too_many_rechecks" and call(sue, "GET", audit) == before


def check_reviewers(sue, audit, report):
    """Tallies the last report's reviews by hand. No round may be open."""
    rows = collections.defaultdict(collections.Counter)
    for case in report["cases"]:
        for review in case["reviews"]:
            row, cents = rows[review["reviewer"]], review.get("amount_cents")
            row["missing" if cents is None else "completed"] += 1
            if cents is not None:
                row["overpaid_cents"] += max(case["paid_cents"] - cents, 0)
                row["underpaid_cents"] += max(cents - case["paid_cents"], 0)
                row["overruled"] += case["settled"] and cents != case["reworked_cents"]

    fields = "pending", "completed", "missing", "overpaid_cents", "underpaid_cents", "overruled"
    expected = [{"name": name, **{field: rows[name][field] for field in fields}}
                for name in sorted(rows, key=str.lower)]
    assert call(sue, "GET", f"{audit}/reviewers") == {"reviewers": expected, "unassigned": 0}
