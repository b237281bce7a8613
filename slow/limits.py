#!/usr/bin/env python3
"""Settles a pool that nearly fills a request's body, and tries a client's daily limit.

It takes about a minute. Like the scripts in test/, it needs PROGRAM, PORT and DATABASE_URL.
"""
import pathlib, sys, time

sys.path.insert(0, str(pathlib.Path(__file__).resolve().parent.parent / "test"))
from served import add_account, server, sign_in

POOL_MEMBERS, REPORTS_A_DAY = 1400, 20_000
LARGEST_PAYMENT = 10_000_000_000


def check_largest_pool(treasurer):
    editor = sign_in(treasurer, add_account(treasurer, "editor"))
    editor.ok("POST", "/matches", {"name": "Final", "played_on": "2026-01-01"})
    team = [add_account(treasurer, "photographer") for _ in range(POOL_MEMBERS)]
    for photographer in team:
        editor.ok("PUT", f"/matches/1/photographers/{photographer}")
    pool = {"members": [{"photographer_id": id, "shares": 1_000_000} for id in team]}
    editor.ok("PUT", "/matches/1/pool", pool)
    assert editor.ok("GET", "/matches/1/pool") == pool

    # The database's rules multiply cents by shares, so settle the most of both.
    editor.ok("POST", "/pictures", {"match_id": 1, "photographer_id": team[0], "caption": "A goal"})
    sale = {"month": "2026-01", "picture_id": 1, "cents": LARGEST_PAYMENT}
    treasurer.ok("POST", "/sales", {**sale, "client_id": add_account(treasurer, "client")})
    treasurer.ok("POST", "/settlements", {"month": "2026-01", "commission_basis_points": 0})
    part, spare = divmod(LARGEST_PAYMENT, POOL_MEMBERS)
    paid = [payout["payout_cents"] for payout in treasurer.every_item("/settlements/2026-01/payouts")]
    assert paid == [part + 1] * spare + [part] * (POOL_MEMBERS - spare)


def check_daily_limit(treasurer):
    client = sign_in(treasurer, add_account(treasurer, "client"))
    began, sent = time.time(), 0
    while (status := client.send("POST", "/uses", {"kind": "none"})[0]) == 400:
        sent += 1
        assert sent < 2 * REPORTS_A_DAY
    refilled = (time.time() - began) * REPORTS_A_DAY / 86_400
    assert status == 429 and REPORTS_A_DAY <= sent <= REPORTS_A_DAY + refilled + 1, (status, sent)


with server() as treasurer:
    check_largest_pool(treasurer)
    check_daily_limit(treasurer)
