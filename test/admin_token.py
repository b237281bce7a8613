#!/usr/bin/env python3
"""Revokes ADMIN_TOKEN beside a second copy, changes the setting, and lets it in again."""
import pathlib, re
from served import ADMIN_TOKEN, PORT, Caller, add_account, run_sql, server, sign_in

NEW_SETTING = "another token for these scripts"
README = pathlib.Path(__file__).resolve().parent.parent / "README.md"
RECOVERY = re.search(r"```sql\n(.*?)```", README.read_text(), re.DOTALL)[1]


def status(caller):
    return caller.send("GET", "/settlements")[0]


with server() as admin, server(port=PORT + 1) as admin_at_second:
    assert status(admin) == status(admin_at_second) == 200
    tess = sign_in(admin, add_account(admin, "treasurer"))
    tess.ok("DELETE", "/accounts/1/token")
    assert status(admin) == status(admin_at_second) == 401
    handed_out = sign_in(tess, 1).token
    assert status(admin) == 401 and status(Caller(handed_out, PORT + 1)) == 200

# A token that was handed out works as the setting too, but only until it's replaced.
with server(handed_out) as admin:
    handed_out = sign_in(admin, 1).token
    assert status(admin) == 401

with server(NEW_SETTING) as admin:
    assert status(admin) == 401
    run_sql(RECOVERY)
    assert status(admin) == 200
    assert status(Caller(ADMIN_TOKEN)) == status(Caller(handed_out)) == 401
    Caller(tess.token).ok("DELETE", "/accounts/1/token")
    assert status(admin) == 401
