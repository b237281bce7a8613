// The treasurer settles a month, reopens one, and looks up what has been settled. The steps of a
// settlement are in settlements/settling.stet.
import error
import format
import json { Json }
import sql { Row }
import time { YearMonth }
import server/db { Page, Tx }
import server/http { Created }
import server/verbs { Verbs }
import ./access { Treasurer }
import ./settlements/saving { Settlement }
import ./settlements/settling { NewSettlement }
import ./wire { Paging }

pub fn add_routes(edit router: http.Router<Text>) {
  whole_month = http.Options { time_limit: 10m, cpu: 30s, memory: 2 << 30 }
  router.with(whole_month, group => group.change("POST /settlements", add_settlement))
  router.change("POST /settlements/:month/reopen", reopen)
  router.read("GET /settlements", list_settlements)
  router.query("GET /settlements/:month/payouts", list_payouts)
}

data ShownSettlement is Json, Row { settlement: format.Flat<Settlement>, reopened: Bool }

fn add_settlement(
  treasurer: Treasurer,
  edit tx: Tx,
  new: NewSettlement,
) -> Created<ShownSettlement> {
  settlement = settling.settle(treasurer, edit tx, new)
  Created(ShownSettlement { settlement: format.Flat(settlement), reopened: false })
}

fn check_settled(treasurer: Treasurer, edit tx: Tx, month: YearMonth) {
  _ = error.found(
    tx.one<Text>("select month from {access.all_settlements(treasurer)} where month = {month}")
  )
}

// The next settlement reworks the month, and closes it again.
fn reopen(treasurer: Treasurer, edit tx: Tx, month: YearMonth) {
  check_settled(treasurer, edit tx, month)
  tx.execute("""
    insert into {access.reopened_months(treasurer)} (month) values ({month})
    on conflict (month) do nothing
    """)
}

fn list_settlements(treasurer: Treasurer, paging: Paging) -> Page<ShownSettlement> {
  shown: sql.Rows<ShownSettlement> = """
    select settlement.*, exists (select 1 from {access.reopened_months(treasurer)}
      where reopened.month = settlement.month) as reopened
    from {access.all_settlements(treasurer)}
    """
  db.page<ShownSettlement>(shown, "month", paging.page())
}

data Payout is Json, Row {
  photographer_id: Int,
  recovered_cents: Int,
  payout_cents: Int,
  to_pay_cents: Int,
  overpaid_cents: Int,
}

// What the treasurer has to pay each photographer.
fn list_payouts(
  treasurer: Treasurer,
  edit tx: Tx,
  month: YearMonth,
  paging: Paging,
) -> Page<Payout> {
  check_settled(treasurer, edit tx, month)
  payouts: sql.Rows<Payout> = """
    select transfer.photographer_id, recovered_cents, payout_cents, to_pay_cents, overpaid_cents
    from {access.all_transfers(treasurer)},
      lateral (
        select coalesce(sum(line.recovered_cents), 0)::bigint as recovered_cents,
          coalesce(sum(line.payout_cents), 0)::bigint as payout_cents
        from {access.all_lines(treasurer)}
        where line.photographer_id = transfer.photographer_id and line.settled_in = {month}
      ) lines
    where transfer.settled_in = {month}
    """
  tx.page<Payout>(payouts, "photographer_id", paging.page())
}
