// A photographer's statement for a settled month, by match and by picture.
import error
import format
import json { Json }
import sql { Row }
import time { Date, YearMonth }
import server/db { Page, Tx }
import server/http
import server/verbs { Verbs }
import ./access { Viewer }
import ./wire { Paging }
import ./withholding { Transfer }

pub fn add_routes(edit router: http.Router<Text>) {
  router.read("GET /photographers/:id/statements", list_statements)
  router.query("GET /photographers/:id/statements/:month", show_statement)
}

data Summary is Json, Row {
  month: YearMonth,
  recovered_cents: Int,
  payout_cents: Int,
  to_pay_cents: Int,
  overpaid_cents: Int,
}

fn list_statements(viewer: Viewer, id: Int, paging: Paging) -> Page<Summary> {
  summaries: sql.Rows<Summary> = """
    select settled_in as month, sum(recovered_cents)::bigint as recovered_cents,
      sum(payout_cents)::bigint as payout_cents, to_pay_cents, overpaid_cents
    from {access.visible_lines(viewer)}
    join {access.visible_transfers(viewer)} using (settled_in, photographer_id)
    where photographer_id = {id} group by settled_in, to_pay_cents, overpaid_cents
    """
  db.page<Summary>(summaries, "month", paging.page())
}

data Statement is Json {
  photographer_id: Int,
  month: YearMonth,
  recovered_cents: Int,
  payout_cents: Int,
  to_pay_cents: Int,
  overpaid_cents: Int,
  matches: List<MatchStatement>,
}

data MatchStatement is Json { line: format.Flat<MatchLine>, pictures: List<PictureLine> }

data MatchLine is Json, Row {
  match_id: Int,
  name: Text,
  played_on: Date,
  earned_cents: Int,
  commission_cents: Int,
  to_pool_cents: Int,
  from_pool_cents: Int,
  correction_cents: Int,
  recovered_cents: Int,
  payout_cents: Int,
  still_owed_cents: Int,
}

data PictureLine is Json, Row { picture_id: Int, caption: Text, earned_cents: Int }
data PictureAtMatch is Row { match_id: Int, picture: PictureLine }

fn show_statement(viewer: Viewer, edit tx: Tx, id: Int, month: YearMonth) -> Statement {
  transfer = error.found(tx.one<Transfer>("""
    select * from {access.visible_transfers(viewer)}
    where photographer_id = {id} and settled_in = {month}
    """))
  lines = tx.all<MatchLine>("""
    select line.*, match.name, match.played_on
    from {access.visible_lines(viewer)} join {access.matches()} on match.id = line.match_id
    where line.photographer_id = {id} and line.settled_in = {month} order by line.match_id
    """)

  // A reworked month adds only the pictures that it made a difference to.
  earnings = tx.all<PictureAtMatch>("""
    select earned.match_id, earned.picture_id, picture.caption, earned.earned_cents
    from (
      select match_id, picture_id, sum(cents)::bigint as earned_cents
      from (
        select match_id, picture_id, sum(cents) as cents from {access.visible_earnings(viewer)}
        where photographer_id = {id} and settled_in = {month}
        group by match_id, picture_id, reworked having reworked is null or sum(cents) <> 0
      ) by_month group by match_id, picture_id
    ) earned
    join {access.pictures_even_if_removed()} on picture.id = earned.picture_id
    order by earned.picture_id
    """)

  var pictures = Map<Int, List<PictureLine>>()
  for found in earnings {
    pictures.get_or_insert(found.match_id, []).push(found.picture)
  }

  Statement {
    photographer_id: id,
    month,
    recovered_cents: lines.sum(line => line.recovered_cents),
    payout_cents: lines.sum(line => line.payout_cents),
    to_pay_cents: transfer.to_pay_cents,
    overpaid_cents: transfer.overpaid_cents,
    matches: lines.map(line => {
      MatchStatement { line: format.Flat(line), pictures: pictures.get(line.match_id) else [] }
    }),
  }
}
