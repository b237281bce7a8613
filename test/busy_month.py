#!/usr/bin/env python3
"""Settles a large month on the built server while clients go on reporting, and checks the money.
Then reworks it, with some of the pictures credited to someone else. One match's pictures are
removed first, and its team unassigned. Last, every advance is removed and given back.

The month is loaded by SQL, since that many requests would take minutes. CLIENTS sets its size,
and MISCREDITED the percentage of pictures that are corrected.
"""
import os, threading, time
from served import add_account, run_sql, server, sign_in

CLIENTS = int(os.environ.get("CLIENTS", 50))
MISCREDITED = int(os.environ.get("MISCREDITED", 10))
PHOTOGRAPHERS, MATCHES, PICTURES, USES_PER_CLIENT = 300, 2000, 60_000, 2000
LARGEST_PAYMENT = 10_000_000_000

# Account 1 is the admin's. The photographers come next, and then the clients.
FIRST_CLIENT = PHOTOGRAPHERS + 2
CLEARED_MATCH = 999  # It has advances, and no pool.


def load_month():
    statements = f"""
        insert into account (name, role)
          select 'P' || n, 'photographer' from generate_series(1, {PHOTOGRAPHERS}) n;
        insert into account (name, role) select 'C' || n, 'client' from generate_series(1, {CLIENTS}) n;
        insert into match (name, played_on)
          select 'M' || n, '2026-01-01' from generate_series(1, {MATCHES}) n;
        insert into assignment
          select id, 2 + (id * 3 + n) % {PHOTOGRAPHERS} from match, generate_series(0, 2) n;
        insert into pool_member
          select match_id, photographer_id, 1 + photographer_id % 3 from assignment where match_id % 2 = 0;
        insert into advance (match_id, photographer_id, cents)
          select match_id, photographer_id, match_id * 100 from assignment where match_id % 3 = 0;
        insert into picture (match_id, photographer_id, caption)
          select match_id, photographer_id, repeat('x', 2000)
          from assignment, generate_series(1, {PICTURES // MATCHES // 3});
        insert into receipt (client_id, month, cents)
          select id, '2026-01', case when id = {FIRST_CLIENT} then {LARGEST_PAYMENT} else id * 1009 end
          from account where role = 'client';
        insert into picture_use (client_id, picture_id, kind, weight, used_on, month)
          select id, 1 + (id * 7919 + n / 2 * 53) % {PICTURES}, 'inside_page', 6, '2026-01-15', '2026-01'
          from account, generate_series(1, {USES_PER_CLIENT}) n where role = 'client';
        analyze account, match, assignment, pool_member, advance, picture, receipt, picture_use;
    """
    run_sql(statements)


def clear_match(treasurer):
    editor = sign_in(treasurer, add_account(treasurer, "editor"))
    pictures = f"/pictures?match_id={CLEARED_MATCH}"
    for picture in editor.ok("GET", pictures)["items"]:
        editor.ok("DELETE", f"/pictures/{picture['id']}")
    assert editor.ok("GET", pictures)["items"] == []
    for member in editor.ok("GET", f"/assignments?match_id={CLEARED_MATCH}")["items"]:
        editor.ok("DELETE", f"/matches/{CLEARED_MATCH}/photographers/{member['photographer_id']}")


def keep_reporting(client, until, statuses):
    while not until.is_set():
        use = {"picture_id": 1, "kind": "front_page", "used_on": "2026-02-01"}
        statuses.append(client.send("POST", "/uses", use)[0])
        time.sleep(0.02)


def settle_while_clients_report(treasurer, month):
    clients = [sign_in(treasurer, FIRST_CLIENT + n) for n in range(4)]
    settled, statuses = threading.Event(), []
    reporters = [
        threading.Thread(target=keep_reporting, args=(client, settled, statuses)) for client in clients
    ]
    for reporter in reporters:
        reporter.start()
    began = time.time()
    try:
        terms = {"month": month, "commission_basis_points": 1250}
        settlement = treasurer.ok("POST", "/settlements", terms)
    finally:
        settled.set()
        for reporter in reporters:
            reporter.join()
    print(f"settled {month} in {time.time() - began:.1f} s, beside {len(statuses)} reports")
    assert set(statuses) == {201}, set(statuses)
    return settlement


def total(items, field):
    return sum(item[field] for item in items)


def check_money(treasurer, settlement):
    received = total(treasurer.every_item("/receipts"), "cents")
    payouts = list(treasurer.every_item("/settlements/2026-01/payouts"))
    recovered = total(payouts, "recovered_cents")
    assert settlement["receipts_cents"] == received and settlement["unused_cents"] == 0
    assert total(payouts, "payout_cents") + recovered + settlement["commission_cents"] == received
    assert recovered > 0

    coverage = list(treasurer.every_item("/coverage"))
    assert len(coverage) == MATCHES and total(coverage, "earned_cents") == received
    assert total(coverage, "recovered_cents") == recovered
    assert coverage[CLEARED_MATCH - 1]["recovered_cents"] > 0
    check_statements(treasurer, "2026-01", payouts)


def check_statements(treasurer, month, payouts):
    for payout in payouts:
        statement = treasurer.ok("GET", f"/photographers/{payout['photographer_id']}/statements/{month}")
        assert statement["payout_cents"] == payout["payout_cents"]
        for match in statement["matches"]:
            assert total(match["pictures"], "earned_cents") == match["earned_cents"]


def check_rework(treasurer):
    before = list(treasurer.every_item("/settlements/2026-01/payouts"))
    treasurer.ok("POST", "/settlements/2026-01/reopen")

    # A picture goes to the next of its match's team of three.
    teammate = f"2 + (match_id * 3 + (photographer_id - 1) % 3) % {PHOTOGRAPHERS}"
    corrected = f"is_listed and id % 100 < {MISCREDITED}"
    run_sql(f"update picture set photographer_id = {teammate} where {corrected}")
    settlement = settle_while_clients_report(treasurer, "2026-02")
    assert settlement["reworked"] == ["2026-01"] and settlement["receipts_cents"] == 0

    payouts = list(treasurer.every_item("/settlements/2026-02/payouts"))
    moved = total(payouts, "payout_cents") + total(payouts, "recovered_cents")
    assert moved + settlement["commission_cents"] == 0
    assert total(payouts, "overpaid_cents") > 0
    assert all(item["to_pay_cents"] - item["overpaid_cents"] == item["payout_cents"] for item in payouts)
    assert list(treasurer.every_item("/settlements/2026-01/payouts")) == before
    check_statements(treasurer, "2026-02", payouts)


def check_giving_back(treasurer):
    recovered = total(treasurer.every_item("/coverage"), "recovered_cents")
    for advance in list(treasurer.every_item("/advances")):
        treasurer.ok("DELETE", f"/advances/{advance['id']}")
    assert recovered > 0 and total(treasurer.every_item("/coverage"), "recovered_cents") == 0

    for month, due in [("2026-03", recovered), ("2026-04", 0)]:
        settlement = treasurer.ok("POST", "/settlements", {"month": month, "commission_basis_points": 0})
        assert settlement["payout_cents"] == due and settlement["recovered_cents"] == -due


with server() as treasurer:
    load_month()
    clear_match(treasurer)
    check_money(treasurer, settle_while_clients_report(treasurer, "2026-01"))
    check_rework(treasurer)
    check_giving_back(treasurer)
