// The treasurer settles a month. That takes every unsettled receipt for it or an earlier one, apart
// from the fees that it leaves waiting, and reworks every month that has been reopened. Other
// modules do the sums, and this one saves them.
import error
import format
import json { Json }
import sql { Row }
import time { YearMonth }
import server/db { Page, Tx }
import server/http { Created }
import server/verbs { Verbs }
import ./access { Treasurer }
import ./division { Allocation, Credit, Receipt, Usage }
import ./money { BasisPoints, Cents, Payment }
import ./paying { Line, MonthEntry, RecoveryLimit, Standing, draw_up }
import ./reckoning { Reckoning, reckon }
import ./reworking { Counted, Differences, Reallocation, differences }
import ./settlements/loading
import ./time_zones { earliest_month }
import ./wire { Paging }
import ./withholding { Transfer, withhold }

pub fn add_routes(edit router: http.Router<Text>) {
  whole_month = http.Options { time_limit: 10m, cpu: 30s, memory: 2 << 30 }
  router.with(whole_month, group => group.change("POST /settlements", add_settlement))
  router.change("POST /settlements/:month/reopen", reopen)
  router.read("GET /settlements", list_settlements)
  router.query("GET /settlements/:month/payouts", list_payouts)
}

// `unused_fees` has the ids of the fees whose clients, the treasurer knows, used nothing.
data NewSettlement is Json {
  month: YearMonth,
  commission_basis_points: BasisPoints,
  unused_fees: List<Int> = [],
}

// The cooperative's share is `commission_cents` and `unused_cents`. `waiting_cents` is in none of
// the other totals. `reworked` has the months whose differences are in them.
data Settlement is Json, Row {
  month: YearMonth,
  commission_basis_points: Int,
  receipts_cents: Int,
  payout_cents: Int,
  recovered_cents: Int,
  commission_cents: Int,
  unused_cents: Int,
  waiting_cents: Int,
  reworked: List<YearMonth>,
}

data ShownSettlement is Json, Row { settlement: format.Flat<Settlement>, reopened: Bool }

fn add_settlement(
  treasurer: Treasurer,
  edit tx: Tx,
  new: NewSettlement,
) -> Created<ShownSettlement> {
  if new.month >= earliest_month(Clock.now()) {
    fail error.conflict("that month hasn't ended", code: "month_not_over")
  }

  settlements = access.all_settlements(treasurer)
  if tx.one<Text>("select month from {settlements} where month >= {new.month} limit 1")
      is not none {
    fail error.conflict("that month, or a later one, has been settled", code: "already_settled")
  }

  receipts = loading.due_receipts(treasurer, edit tx, new.month, Set.of(new.unused_fees))
  members = loading.members(treasurer, edit tx, receipts)
  reckoning = reckon(receipts, members, new.commission_basis_points)
  reworks = loading.reopened(treasurer, edit tx).map(terms => rework(treasurer, edit tx, terms))
  settlement = save(treasurer, edit tx, new, receipts, reckoning, reworks)
  Created(ShownSettlement { settlement: format.Flat(settlement), reopened: false })
}

fn check_settled(treasurer: Treasurer, edit tx: Tx, month: YearMonth) {
  _ = error.found(
    tx.one<Text>("select month from {access.all_settlements(treasurer)} where month = {month}")
  )
}

// ## Reworking

fn reopen(treasurer: Treasurer, edit tx: Tx, month: YearMonth) {
  check_settled(treasurer, edit tx, month)
  tx.execute("""
    insert into {access.reopened_months(treasurer)} (month) values ({month})
    on conflict (month) do nothing
    """)
}

data Rework { month: YearMonth, differences: Differences }

fn rework(treasurer: Treasurer, edit tx: Tx, terms: loading.Terms) -> Rework {
  receipts = loading.settled_receipts(treasurer, edit tx, terms.month)
  counted = loading.counted(treasurer, edit tx, terms.month)
  members = loading.members(treasurer, edit tx, receipts)
  now = reckon(receipts, members, terms.commission_basis_points)
  Rework { month: terms.month, differences: differences(counted, now) }
}

// ## Saving

data SavedSettlement is Row { settlement: Settlement, unused_fees: List<Int> }
data SettledAllocation is Row { settled_in: YearMonth, allocation: Allocation }
data SettledReallocation is Row { settled_in: YearMonth, reworked: YearMonth, change: Reallocation }
data SettledEntry is Row { settled_in: YearMonth, counted: MonthEntry }
data SettledLine is Row { settled_in: YearMonth, line: Line }
data SettledTransfer is Row { settled_in: YearMonth, transfer: Transfer }

fn save(
  treasurer: Treasurer,
  edit tx: Tx,
  new: NewSettlement,
  receipts: [Receipt],
  reckoning: Reckoning,
  reworks: [Rework],
) -> Settlement {
  settled_in = new.month
  var entries = reckoning.entries.map(entry => MonthEntry { month: settled_in, entry })
  var reallocations = List<SettledReallocation>()
  for done in reworks {
    for entry in done.differences.entries { entries.push(MonthEntry { month: done.month, entry }) }
    for change in done.differences.reallocations {
      reallocations.push(SettledReallocation { settled_in, reworked: done.month, change })
    }
  }

  standings = loading.standings(treasurer, edit tx, entries.map(counted => counted.entry))
  lines = draw_up(settled_in, entries, standings)
  transfers = withhold(lines, loading.overpaid(treasurer, edit tx))
  settled = receipts.filter(receipt => not receipt.is_left_waiting())
  settlement = Settlement {
    month: new.month,
    commission_basis_points: new.commission_basis_points,
    receipts_cents: settled.sum(receipt => Int(receipt.cents)),
    payout_cents: lines.sum(line => line.payout_cents),
    recovered_cents: lines.sum(line => line.recovered_cents),
    commission_cents: lines.sum(line => line.entry.commission_cents),
    unused_cents: reckoning.unused_cents + reworks.sum(done => done.differences.unused_cents),
    waiting_cents: reckoning.waiting_cents,
    reworked: reworks.map(done => done.month),
  }

  tx.insert(access.all_settlements(treasurer), SavedSettlement {
    settlement,
    unused_fees: new.unused_fees,
  })

  tx.execute("""
    update {access.all_receipts(treasurer)} set settled_in = {settled_in}
    where id = any({settled.map(receipt => receipt.id)})
    """)
  _ = tx.insert_all(
    access.all_allocations(treasurer),
    reckoning.allocations.map(allocation => SettledAllocation { settled_in, allocation }),
  )
  _ = tx.insert_all(access.all_allocations(treasurer), reallocations)
  _ = tx.insert_all(
    access.all_lines(treasurer),
    lines.map(line => SettledLine { settled_in, line }),
  )
  _ = tx.insert_all(
    access.all_entries(treasurer),
    entries.map(counted => SettledEntry { settled_in, counted }),
  )
  _ = tx.insert_all(
    access.all_transfers(treasurer),
    transfers.map(transfer => SettledTransfer { settled_in, transfer }),
  )
  tx.execute(
    "delete from {access.reopened_months(treasurer)} where month = any({settlement.reworked})"
  )
  settlement
}

// ## Lists

fn list_settlements(treasurer: Treasurer, paging: Paging) -> Page<ShownSettlement> {
  shown: sql.Rows<ShownSettlement> = """
    select settlement.*, exists (select 1 from {access.reopened_months(treasurer)}
      where reopened.month = settlement.month) as reopened
    from {access.all_settlements(treasurer)}
    """
  db.page<ShownSettlement>(shown, "month", paging.page())
}

data Payout is Json, Row {
  photographer_id: Int,
  recovered_cents: Int,
  payout_cents: Int,
  to_pay_cents: Int,
  overpaid_cents: Int,
}

// What the treasurer has to pay each photographer.
fn list_payouts(
  treasurer: Treasurer,
  edit tx: Tx,
  month: YearMonth,
  paging: Paging,
) -> Page<Payout> {
  check_settled(treasurer, edit tx, month)
  payouts: sql.Rows<Payout> = """
    select transfer.photographer_id, recovered_cents, payout_cents, to_pay_cents, overpaid_cents
    from {access.all_transfers(treasurer)},
      lateral (
        select coalesce(sum(line.recovered_cents), 0)::bigint as recovered_cents,
          coalesce(sum(line.payout_cents), 0)::bigint as payout_cents
        from {access.all_lines(treasurer)}
        where line.photographer_id = transfer.photographer_id and line.settled_in = {month}
      ) lines
    where transfer.settled_in = {month}
    """
  tx.page<Payout>(payouts, "photographer_id", paging.page())
}
