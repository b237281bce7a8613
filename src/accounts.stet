// The treasurer adds accounts, and hands out their tokens.
import error
import json { Json }
import sql { Row }
import server/auth
import server/db { Page, Tx }
import server/http { Created }
import server/row
import server/verbs { Verbs }
import ./access { Role, Treasurer, User }
import ./wire { Added, Name, Paging }

pub fn add_routes(edit router: http.Router<Text>) {
  router.change("POST /accounts", add_account)
  router.read("GET /accounts", list_accounts)

  // A token is never stored, so a repeat can't be sent it again. It gets 409 `already_done`.
  router.change("POST /accounts/:id/token", replace_token)
  router.change("DELETE /accounts/:id/token", revoke_token)
}

data NewAccount is Json { name: Name, role: Role }

fn add_account(treasurer: Treasurer, edit tx: Tx, new: NewAccount) -> Created<Added> {
  Created(row.required(tx.execute_one<Added>("""
    insert into {access.accounts_to_change(treasurer)} (name, role) values ({new.name}, {new.role})
    returning id
    """)))
}

data Account is Json, Row { id: Int, name: Text, role: Role }

fn list_accounts(user: User, paging: Paging) -> Page<Account> {
  db.page<Account>(access.visible_accounts(user), "id", paging.page())
}

// Ends whatever signed the account in until now. A new token may never arrive, so some other
// account has to be a treasurer who can sign in.
fn set_token(treasurer: Treasurer, edit tx: Tx, id: Int, hash: [u8; 32]?) {
  tx.must_change("""
    update {access.accounts_to_change(treasurer)}
    set token_hash = {hash}, accepts_admin_token = false where id = {id}
    """)
  other = tx.one<Int>("""
    select id from {access.accounts_to_change(treasurer)}
    where id <> {id} and role = 'treasurer' and (token_hash is not null or accepts_admin_token) limit 1
    """)
  if other is none {
    fail error.conflict("no treasurer would be able to sign in", code: "last_treasurer")
  }
}

fn replace_token(treasurer: Treasurer, edit tx: Tx, id: Int) -> http.Response {
  token = auth.new_token()
  set_token(treasurer, edit tx, id, token.hash)
  http.json_with_token(201, "token", token)
}

// Someone who leaves keeps their account, since their pictures go on earning.
fn revoke_token(treasurer: Treasurer, edit tx: Tx, id: Int) {
  set_token(treasurer, edit tx, id, none)
}
