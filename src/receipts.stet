// The treasurer records the money that clients have paid: subscription fees, and single sales.
import error
import json { Json }
import sql { Row }
import time { YearMonth }
import server/db { Page, Tx }
import server/http { Created }
import server/row
import server/verbs { Verbs }
import ./access { Treasurer, Viewer }
import ./money { Payment }
import ./pictures
import ./time_zones { latest_date }
import ./wire { Added, ClientFilter, Paging }

pub fn add_routes(edit router: http.Router<Text>) {
  router.change("POST /fees", add_fee)

  // A client may buy a picture again, so only a key tells a retry from a second sale.
  router.change("POST /sales", add_sale, key: :required)
  router.change("DELETE /receipts/:id", remove_receipt)
  router.read("GET /receipts", list_receipts)
  router.query("GET /receipts/:id/allocations", list_allocations)
}

data NewFee is Json { client_id: Int, month: YearMonth, cents: Payment }
data NewSale is Json { client_id: Int, month: YearMonth, picture_id: Int, cents: Payment }

data Receipt is Row {
  id: Int,
  client_id: Int,
  month: YearMonth,
  picture_id: Int?,
  cents: Int,
  settled_in: YearMonth?,
}

Receipt is Json { writes_null = true }

fn check_client(edit tx: Tx, id: Int) {
  if not access.has_role(edit tx, id, :client) {
    fail error.bad_request("there's no such client", code: "unknown_client")
  }
}

fn add_fee(treasurer: Treasurer, edit tx: Tx, new: NewFee) -> Created<Added> {
  check_client(edit tx, new.client_id)
  added = tx.execute_one<Added>("""
    insert into {access.all_receipts(treasurer)} (client_id, month, cents)
    values ({new.client_id}, {new.month}, {new.cents})
    on conflict do nothing returning id
    """)
    else fail error.conflict("that client's fee for that month is recorded", code: "fee_recorded")
  Created(added)
}

fn add_sale(treasurer: Treasurer, edit tx: Tx, new: NewSale) -> Created<Added> {
  check_client(edit tx, new.client_id)
  pictures.check_known(edit tx, new.picture_id)
  latest_month = latest_date(Clock.now()).year_month()
  error.check(new.month <= latest_month, "that month hasn't begun", code: "future_month")
  Created(row.required(tx.execute_one<Added>("""
    insert into {access.all_receipts(treasurer)} (client_id, month, picture_id, cents)
    values ({new.client_id}, {new.month}, {new.picture_id}, {new.cents}) returning id
    """)))
}

// The database refuses this once the receipt has been settled.
fn remove_receipt(treasurer: Treasurer, edit tx: Tx, id: Int) {
  tx.must_change("delete from {access.all_receipts(treasurer)} where id = {id}")
}

data WaitingFilter is http.Query { waiting: Bool? = none }

fn list_receipts(
  viewer: Viewer,
  filter: ClientFilter,
  state: WaitingFilter,
  paging: Paging,
) -> Page<Receipt> {
  var rows = filter.narrow(access.visible_receipts(viewer))
  if state.waiting is some(is_waiting) {
    rows = rows.where("""
      (receipt.picture_id is null and receipt.settled_in is null and not exists (
        select 1 from {access.visible_uses(viewer)} used
        where used.client_id = receipt.client_id and used.month = receipt.month)) = {is_waiting}
      """)
  }

  db.page<Receipt>(rows, "id", paging.page())
}

data Allocation is Json, Row { picture_id: Int, weight: Int, cents: Int }

// A receipt has none until it's settled, or if it went to the cooperative. A rework saves just the
// differences, so their sum is the latest division.
fn list_allocations(viewer: Viewer, edit tx: Tx, id: Int, paging: Paging) -> Page<Allocation> {
  _ = error.found(tx.find<Receipt>(access.visible_receipts(viewer), id))
  rows: sql.Rows<Allocation> = """
    select picture_id, sum(weight)::bigint as weight, sum(cents)::bigint as cents
    from {access.visible_divisions(viewer)} where receipt_id = {id}
    group by picture_id having sum(weight) > 0
    """
  tx.page<Allocation>(rows, "picture_id", paging.page())
}
