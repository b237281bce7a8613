// Who is calling, and which rows they may reach. A statement takes each table from one of these
// functions, so a handler can't forget whose rows it's reading.

import error
import json { Json }
import keys
import sql { Row }
import server/auth
import server/db { Tx }
import server/http { MaybeStaff, SignedIn, Staff }
import server/rate
import server/tables
import server/verbs
import ./division { Credit }

// ## Callers

// The library knows a role by its number, and takes the last one for staff. The others aren't
// ranked, and an account's role never changes.
pub type Role = client | photographer | editor | treasurer
pub Role is Json
pub Role is Row

pub type User = SignedIn<Text>
pub type Treasurer = Staff<Text>

// Someone who looks at money. The treasurer sees everyone's, and anyone else only their own.
pub type Viewer = MaybeStaff<Text>

fn role_of(user: User) -> Role { Role.all[user.role] }

fn id_of(user: User) -> Int {
  user.id.to_int() else panic("sign_in gives an account's number")
}

pub check Editor {}

pub Editor is verbs.Caller<Text> {
  checks = ["editor"]
  fn admit(take by: User, _: (), edit _tx: verbs.NoDatabase) -> Editor {
    if role_of(by) != :editor { fail error.forbidden("only an editor may do that") }
    Editor {}
  }
}

// A client that reports or withdraws a use.
pub check Client { user: User }

// Clients are outsiders, so there's a limit on how much they can store.
const reports = rate.Rate { name: "reports", n: 20_000, per: 24h, burst: 20_000 }

pub Client is verbs.Caller<Text> {
  checks = ["client"]
  fn enter(by: User, _: http.Request) { rate.enforce(reports, by.id) }

  fn admit(take by: User, _: (), edit _tx: verbs.NoDatabase) -> Client {
    if role_of(by) != :client { fail error.forbidden("only a client may do that") }
    Client { user: by }
  }
}

data TokenOwner is Row { id: Int, role: Role }

// The admin's token is a setting, which signs in account 1 until that account's token is replaced
// or revoked. Every other token is stored, as its hash.
pub fn sign_in(request: http.SignInRequest, admin_token: keys.Key) -> auth.SignIn<Text> {
  proof = auth.verify_key("ADMIN_TOKEN", request.bearer(), admin_token) catch e {
    return auth.key_unavailable(e)
  }

  as_admin = auth.by_proof_lookup(proof, _ => {
    found(
      db.one<TokenOwner>(
        "select id, role from {Accounts.rows()} where id = 1 and accepts_admin_token"
      )
    )
  })

  // A token that was handed out goes on working, even if someone has made it the setting.
  if as_admin is not :unknown { return as_admin }
  auth.by_hash(request.bearer(), hash => {
    found(Accounts.whole().find_by_token<TokenOwner>("token_hash", hash))
  })
}

fn found(owner: TokenOwner?) -> auth.LookupResult<Text> {
  TokenOwner { id, role } = owner else return :unknown
  :found("{id}", Int(role))
}

// ## Accounts

pub type Accounts {}

Accounts is tables.Shared {
  name = "account"
  fixed = ["role"]
}

pub fn accounts_to_change(_: Treasurer) -> sql.Writable<Accounts, sql.Everyone> { Accounts.rows() }

// An editor needs the photographers' ids, to assign them.
pub fn visible_accounts(user: User) -> sql.Rows<Accounts> {
  accounts = Accounts.rows().read_only()
  match role_of(user) {
    :treasurer => accounts
    :editor => accounts.where("role = 'photographer' or id = {id_of(user)}")
    :photographer | :client => accounts.where("id = {id_of(user)}")
  }
}

pub fn has_role(edit tx: Tx, account_id: Int, role: Role) -> Bool {
  tx.one<Role>("select role from {Accounts.rows()} where id = {account_id}") == role
}

// ## Matches

pub type Matches {}
Matches is tables.Shared { name = "match" }

pub fn matches() -> sql.Rows<Matches> { Matches.rows().read_only() }
pub fn matches_to_change(_: Editor) -> sql.Writable<Matches, sql.Everyone> { Matches.rows() }

pub type Assignments {}

Assignments is tables.Shared {
  name = "assignment"
  fixed = ["match_id", "photographer_id"]
}

pub fn assignments_to_change(_: Editor) -> sql.Writable<Assignments, sql.Everyone> {
  Assignments.rows()
}

// A photographer sees the whole team of each match that they're assigned to.
pub fn visible_assignments(user: User) -> sql.Rows<Assignments> {
  all = Assignments.rows().read_only()
  match role_of(user) {
    :treasurer | :editor => all
    :photographer => all.where(
      "match_id in (select own.match_id from {all} own where own.photographer_id = {id_of(user)})"
    )
    :client => fail error.forbidden("assignments are for the cooperative's members")
  }
}

pub fn is_assigned(edit tx: Tx, credit: Credit) -> Bool {
  tx.one<Int>("""
    select match_id from {Assignments.rows()}
    where match_id = {credit.match_id} and photographer_id = {credit.photographer_id}
    """)
    is not none
}

// ## Pools

pub type PoolMembers {}
PoolMembers is tables.Shared { name = "pool_member" }

pub fn pool_members_to_change(_: Editor) -> sql.Writable<PoolMembers, sql.Everyone> {
  PoolMembers.rows()
}

pub fn all_pool_members(_: Treasurer) -> sql.Rows<PoolMembers> { PoolMembers.rows().read_only() }

// Whoever sees a match's team sees its agreement.
pub fn visible_pool_members(user: User) -> sql.Rows<PoolMembers> {
  teams = visible_assignments(user)
  PoolMembers.rows().read_only().where("match_id in (select team.match_id from {teams} team)")
}

// ## Pictures

pub type Pictures {}
Pictures is tables.Shared { name = "picture" }

fn listed_pictures() -> sql.Writable<Pictures, sql.Everyone> { Pictures.rows().where("is_listed") }

pub fn pictures() -> sql.Rows<Pictures> { listed_pictures().read_only() }
pub fn pictures_to_change(_: Editor) -> sql.Writable<Pictures, sql.Everyone> { listed_pictures() }

// Even a removed picture's credit says who is paid.
pub fn pictures_to_correct(_: Editor) -> sql.Writable<Pictures, sql.Everyone> { Pictures.rows() }

// For settlements and statements alone. A removed picture still earns by its earlier uses and
// sales.
pub fn pictures_even_if_removed() -> sql.Rows<Pictures> { Pictures.rows().read_only() }

// ## Advances

pub type Advances {}

Advances is tables.OfMember {
  name = "advance"
  member_column = "photographer_id"
}

pub fn all_advances(treasurer: Treasurer) -> sql.Writable<Advances, sql.Everyone> {
  Advances.whole().for_staff(treasurer)
}

pub fn visible_advances(viewer: Viewer) -> sql.Rows<Advances> {
  if viewer.staff is some(treasurer) { return all_advances(treasurer).read_only() }
  Advances.readable(viewer.caller.owner())
}

// ## Receipts

pub type Receipts {}

Receipts is tables.OfMember {
  name = "receipt"
  member_column = "client_id"
}

pub fn all_receipts(treasurer: Treasurer) -> sql.Writable<Receipts, sql.Everyone> {
  Receipts.whole().for_staff(treasurer)
}

pub fn visible_receipts(viewer: Viewer) -> sql.Rows<Receipts> {
  if viewer.staff is some(treasurer) { return all_receipts(treasurer).read_only() }
  Receipts.readable(viewer.caller.owner())
}

// ## Uses

pub type Uses {}

Uses is tables.OfMember {
  name = "picture_use"
  member_column = "client_id"
}

pub fn own_uses(client: Client) -> sql.Writable<Uses> { Uses.writable(client.user.owner()) }

pub fn all_uses(treasurer: Treasurer) -> sql.Rows<Uses> {
  Uses.whole().for_staff(treasurer).read_only()
}

pub fn visible_uses(viewer: Viewer) -> sql.Rows<Uses> {
  if viewer.staff is some(treasurer) { return all_uses(treasurer) }
  Uses.readable(viewer.caller.owner())
}

// ## Settlements

pub type Settlements {}
Settlements is tables.Shared { name = "settlement" }

pub fn all_settlements(_: Treasurer) -> sql.Writable<Settlements, sql.Everyone> {
  Settlements.rows()
}

pub type Reopened {}
Reopened is tables.Shared { name = "reopened" }

pub fn reopened_months(_: Treasurer) -> sql.Writable<Reopened, sql.Everyone> { Reopened.rows() }

pub type Allocations {}
Allocations is tables.Shared { name = "allocation" }

pub fn all_allocations(_: Treasurer) -> sql.Writable<Allocations, sql.Everyone> {
  Allocations.rows()
}

// How each of the viewer's own receipts was divided.
pub fn visible_divisions(viewer: Viewer) -> sql.Rows<Allocations> {
  receipts = visible_receipts(viewer)
  Allocations.rows().read_only().where("receipt_id in (select paid.id from {receipts} paid)")
}

// The client's own fees that are divided among pictures, and that the next settlement will rework.
pub fn own_fees_to_rework(client: Client) -> sql.Rows<Receipts> {
  Receipts.readable(client.user.owner()).where("""
    receipt.picture_id is null
      and exists (select 1 from {Reopened.rows()} where reopened.month = receipt.settled_in)
      and exists (select 1 from {Allocations.rows()} where allocation.receipt_id = receipt.id)
    """)
}

// What each of the viewer's own pictures earned.
pub fn visible_earnings(viewer: Viewer) -> sql.Rows<Allocations> {
  all = Allocations.rows().read_only()
  if viewer.staff is not none { all } else { all.where("photographer_id = {id_of(viewer.caller)}") }
}

pub type Entries {}
Entries is tables.Shared { name = "entry" }

pub fn all_entries(_: Treasurer) -> sql.Writable<Entries, sql.Everyone> { Entries.rows() }

pub type Lines {}

Lines is tables.OfMember {
  name = "line"
  member_column = "photographer_id"
}

pub fn all_lines(treasurer: Treasurer) -> sql.Writable<Lines, sql.Everyone> {
  Lines.whole().for_staff(treasurer)
}

pub fn visible_lines(viewer: Viewer) -> sql.Rows<Lines> {
  if viewer.staff is some(treasurer) { return all_lines(treasurer).read_only() }
  Lines.readable(viewer.caller.owner())
}

pub type Transfers {}

Transfers is tables.OfMember {
  name = "transfer"
  member_column = "photographer_id"
}

pub fn all_transfers(treasurer: Treasurer) -> sql.Writable<Transfers, sql.Everyone> {
  Transfers.whole().for_staff(treasurer)
}

pub fn visible_transfers(viewer: Viewer) -> sql.Rows<Transfers> {
  if viewer.staff is some(treasurer) { return all_transfers(treasurer).read_only() }
  Transfers.readable(viewer.caller.owner())
}
