// Editors record matches, and assign photographers to them.
import error
import json { Json }
import sql { Row }
import time { Date }
import server/db { Page, Tx }
import server/http { Created }
import server/row
import server/verbs { Verbs }
import ./access { Editor, User }
import ./division { Credit }
import ./wire { Added, CreditFilter, Name, Paging }

pub fn add_routes(edit router: http.Router<Text>) {
  router.change("POST /matches", add_match)
  router.change("PUT /matches/:id", correct_match)
  router.read("GET /matches", list_matches)
  router.change("PUT /matches/:id/photographers/:photographer_id", assign)
  router.change("DELETE /matches/:id/photographers/:photographer_id", unassign)
  router.read("GET /assignments", list_assignments)
}

data MatchDetails is Json { name: Name, played_on: Date }
data Match is Json, Row { id: Int, name: Text, played_on: Date }

fn add_match(editor: Editor, edit tx: Tx, new: MatchDetails) -> Created<Added> {
  Created(row.required(tx.execute_one<Added>("""
    insert into {access.matches_to_change(editor)} (name, played_on)
    values ({new.name}, {new.played_on}) returning id
    """)))
}

fn correct_match(editor: Editor, edit tx: Tx, id: Int, details: MatchDetails) {
  tx.must_change("""
    update {access.matches_to_change(editor)}
    set name = {details.name}, played_on = {details.played_on} where id = {id}
    """)
}

fn list_matches(_: User, paging: Paging) -> Page<Match> {
  db.page<Match>(access.matches(), "id", paging.page())
}

pub fn check_exists(edit tx: Tx, id: Int) { _ = error.found(tx.find<Match>(access.matches(), id)) }

fn assign(editor: Editor, edit tx: Tx, id: Int, photographer_id: Int) {
  check_exists(edit tx, id)
  if not access.has_role(edit tx, photographer_id, :photographer) {
    fail error.not_found("there's no such photographer")
  }

  tx.execute("""
    insert into {access.assignments_to_change(editor)} (match_id, photographer_id)
    values ({id}, {photographer_id}) on conflict do nothing
    """)
}

pub fn check_assigned(edit tx: Tx, credit: Credit) {
  if not access.is_assigned(edit tx, credit) {
    fail error.bad_request("that photographer isn't assigned to that match", code: "not_assigned")
  }
}

// Foreign keys refuse this, with 409, while they have a listed picture at the match or a place in
// its pool. Their advances and earnings stay as they are.
fn unassign(editor: Editor, edit tx: Tx, id: Int, photographer_id: Int) {
  tx.must_change("""
    delete from {access.assignments_to_change(editor)}
    where match_id = {id} and photographer_id = {photographer_id}
    """)
}

data Assignment is Json, Row { match_id: Int, photographer_id: Int }

fn list_assignments(user: User, filter: CreditFilter, paging: Paging) -> Page<Assignment> {
  rows = filter.narrow(access.visible_assignments(user))
  db.page<Assignment>(rows, "match_id, photographer_id", paging.page())
}
