// The treasurer records the travel advances that photographers have been paid.
import json { Json }
import sql { Row }
import server/db { Page, Tx }
import server/http { Created }
import server/row
import server/verbs { Verbs }
import ./access { Treasurer, Viewer }
import ./division { Credit }
import ./matches
import ./money { Payment }
import ./wire { Added, CreditFilter, Paging }

pub fn add_routes(edit router: http.Router<Text>) {
  // Two advances may be alike, so only a key tells a retry from a second one.
  router.change("POST /advances", add_advance, key: :required)
  router.change("DELETE /advances/:id", remove_advance)
  router.read("GET /advances", list_advances)
}

data NewAdvance is Json { match_id: Int, photographer_id: Int, cents: Payment }
data Advance is Json, Row { id: Int, match_id: Int, photographer_id: Int, cents: Int }

fn add_advance(treasurer: Treasurer, edit tx: Tx, new: NewAdvance) -> Created<Added> {
  matches.check_assigned(edit tx, Credit {
    match_id: new.match_id,
    photographer_id: new.photographer_id,
  })

  Created(row.required(tx.execute_one<Added>("""
    insert into {access.all_advances(treasurer)} (match_id, photographer_id, cents)
    values ({new.match_id}, {new.photographer_id}, {new.cents}) returning id
    """)))
}

// If more has been recovered than the other advances come to, the next settlement gives it back.
fn remove_advance(treasurer: Treasurer, edit tx: Tx, id: Int) {
  tx.must_change("delete from {access.all_advances(treasurer)} where id = {id}")
}

fn list_advances(viewer: Viewer, filter: CreditFilter, paging: Paging) -> Page<Advance> {
  rows = filter.narrow(access.visible_advances(viewer))
  db.page<Advance>(rows, "id", paging.page())
}
