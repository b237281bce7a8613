// Editors record a team's agreement to pool what a match earns. A match has at most one.
import error
import json { Json }
import sql { Row }
import server/db { Tx }
import server/http
import server/verbs { Verbs }
import ./access { Editor, User }
import ./division { Credit }
import ./matches

pub fn add_routes(edit router: http.Router<Text>) {
  router.change("PUT /matches/:id/pool", set_pool)
  router.change("DELETE /matches/:id/pool", end_pool)
  router.read("GET /matches/:id/pool", show_pool)
}

type Shares = Int where 1 <= it <= 1_000_000

data PoolMember is Json, Row { photographer_id: Int, shares: Shares }
data Pool is Json { members: List<PoolMember> }
data StoredMember is Row { credit: Credit, shares: Int }

fn set_pool(editor: Editor, edit tx: Tx, id: Int, pool: Pool) {
  matches.check_exists(edit tx, id)
  different = Set.of(pool.members.map(member => member.photographer_id))
  error.check(different.size == pool.members.size, "a photographer is listed twice")
  error.check(different.size >= 2, "a pool needs at least two photographers")

  members = pool.members.map(member => StoredMember {
    credit: Credit { match_id: id, photographer_id: member.photographer_id },
    shares: member.shares,
  })

  for member in members { matches.check_assigned(edit tx, member.credit) }

  rows = access.pool_members_to_change(editor)
  tx.execute("delete from {rows} where match_id = {id}")
  _ = tx.insert_all(rows, members)
}

fn end_pool(editor: Editor, edit tx: Tx, id: Int) {
  tx.must_change("delete from {access.pool_members_to_change(editor)} where match_id = {id}")
}

fn show_pool(user: User, id: Int) -> Pool {
  members = db.all<PoolMember>("""
    select photographer_id, shares from {access.visible_pool_members(user)}
    where match_id = {id} order by photographer_id
    """)
  if members.is_empty() { fail error.not_found() }
  Pool { members }
}
