// Who is calling, and which rows they may reach. A statement takes each table from one of these
// functions, so a handler can't forget whose rows it's reading.

import json { Json }
import keys
import sql { Row }
import server/auth
import server/http { SignedIn, Staff }
import server/tables

// ## Callers

// The library knows a role by its number, and takes the last one for staff. The others aren't
// ranked, and an account's role never changes.
pub type Role = client | photographer | editor | treasurer
pub Role is Json
pub Role is Row

pub type User = SignedIn<Text>
pub type Treasurer = Staff<Text>

fn role_of(user: User) -> Role { Role.all[user.role] }

fn id_of(user: User) -> Int {
  user.id.to_int() else panic("sign_in gives an account's number")
}

// The first migration adds this account, which is a treasurer's.
const admin_id: Str = "1"

data TokenOwner is Row { id: Int, role: Role }

// The admin's token is a setting. Every other is stored, as its hash.
pub fn sign_in(request: http.SignInRequest, admin_token: keys.Key) -> auth.SignIn<Text> {
  proof = auth.verify_key("ADMIN_TOKEN", request.bearer(), admin_token) catch e {
    return auth.key_unavailable(e)
  }

  if proof is not none {
    return auth.by_proof_lookup(proof, _ => :found(copy admin_id, Int(Role.treasurer)))
  }

  auth.by_hash(request.bearer(), hash => {
    owner = Accounts.whole().find_by_token<TokenOwner>("token_hash", hash) else return :unknown
    :found("{owner.id}", Int(owner.role))
  })
}

// ## Accounts

pub type Accounts {}

Accounts is tables.Shared {
  name = "account"
  fixed = ["role"]
}

pub fn accounts_to_change(_: Treasurer) -> sql.Writable<Accounts, sql.Everyone> { Accounts.rows() }

// An editor needs the photographers' ids, to assign them.
pub fn visible_accounts(user: User) -> sql.Rows<Accounts> {
  accounts = Accounts.rows().read_only()
  match role_of(user) {
    :treasurer => accounts
    :editor => accounts.where("role = 'photographer' or id = {id_of(user)}")
    :photographer | :client => accounts.where("id = {id_of(user)}")
  }
}
