// The treasurer settles a month. That takes every unsettled receipt for it or an earlier one, apart
// from the fees that it leaves waiting, and reworks every month that has been reopened. Other
// modules do the sums, and this one loads and saves them.
import error
import format
import json { Json }
import sql { Row }
import time { YearMonth }
import server/db { Page, Tx }
import server/http { Created }
import server/verbs { Verbs }
import ./access { Treasurer }
import ./division { Allocation, Credit, Receipt, Usage }
import ./money { BasisPoints, Cents, Payment }
import ./paying { Line, MonthEntry, RecoveryLimit, Standing, draw_up }
import ./reckoning { Reckoning, reckon }
import ./reworking { Counted, Differences, Reallocation, differences }
import ./sharing { Entry, Member }
import ./time_zones { earliest_month }
import ./wire { Paging }
import ./withholding { Transfer, withhold }

pub fn add_routes(edit router: http.Router<Text>) {
  whole_month = http.Options { time_limit: 10m, cpu: 30s, memory: 2 << 30 }
  router.with(whole_month, group => group.change("POST /settlements", add_settlement))
  router.change("POST /settlements/:month/reopen", reopen)
  router.read("GET /settlements", list_settlements)
  router.query("GET /settlements/:month/payouts", list_payouts)
}

// `unused_fees` has the ids of the fees whose clients, the treasurer knows, used nothing.
data NewSettlement is Json {
  month: YearMonth,
  commission_basis_points: BasisPoints,
  unused_fees: List<Int> = [],
}

// The cooperative's share is `commission_cents` and `unused_cents`. `waiting_cents` is in none of
// the other totals. `reworked` has the months whose differences are in them.
data Settlement is Json, Row {
  month: YearMonth,
  commission_basis_points: Int,
  receipts_cents: Int,
  payout_cents: Int,
  recovered_cents: Int,
  commission_cents: Int,
  unused_cents: Int,
  waiting_cents: Int,
  reworked: List<YearMonth>,
}

data ShownSettlement is Json, Row { settlement: format.Flat<Settlement>, reopened: Bool }

fn add_settlement(
  treasurer: Treasurer,
  edit tx: Tx,
  new: NewSettlement,
) -> Created<ShownSettlement> {
  if new.month >= earliest_month(Clock.now()) {
    fail error.conflict("that month hasn't ended", code: "month_not_over")
  }

  settlements = access.all_settlements(treasurer)
  if tx.one<Text>("select month from {settlements} where month >= {new.month} limit 1")
      is not none {
    fail error.conflict("that month, or a later one, has been settled", code: "already_settled")
  }

  receipts = load_receipts(treasurer, edit tx, new.month, Set.of(new.unused_fees))
  members = load_members(treasurer, edit tx, receipts)
  reckoning = reckon(receipts, members, new.commission_basis_points)
  reworks = rework_reopened(treasurer, edit tx)
  settlement = save(treasurer, edit tx, new, receipts, reckoning, reworks)
  Created(ShownSettlement { settlement: format.Flat(settlement), reopened: false })
}

fn check_settled(treasurer: Treasurer, edit tx: Tx, month: YearMonth) {
  _ = error.found(
    tx.one<Text>("select month from {access.all_settlements(treasurer)} where month = {month}")
  )
}

// ## Reworking

fn reopen(treasurer: Treasurer, edit tx: Tx, month: YearMonth) {
  check_settled(treasurer, edit tx, month)
  tx.execute("""
    insert into {access.reopened_months(treasurer)} (month) values ({month})
    on conflict (month) do nothing
    """)
}

data Terms is Row { month: YearMonth, commission_basis_points: BasisPoints }
data Rework { month: YearMonth, differences: Differences }

// Returns them oldest first.
fn rework_reopened(treasurer: Treasurer, edit tx: Tx) -> List<Rework> {
  reopened = tx.all<Terms>("""
    select month, commission_basis_points from {access.reopened_months(treasurer)}
    join {access.all_settlements(treasurer)} using (month) order by month
    """)
  reopened.map(terms => rework(treasurer, edit tx, terms))
}

data SettledReceipt is Row { id: Int, cents: Payment }

fn rework(treasurer: Treasurer, edit tx: Tx, terms: Terms) -> Rework {
  settled = access.all_receipts(treasurer).where("settled_in = {terms.month}").read_only()
  used = load_uses(treasurer, edit tx, settled)

  // A settled fee with no use has already gone to the cooperative, and stays there.
  receipts = tx.all<SettledReceipt>("select id, cents from {settled} order by id").map(receipt => {
    Receipt {
      id: receipt.id,
      cents: receipt.cents,
      used: used.get(receipt.id) else [],
      is_named_unused: true,
    }
  })

  allocations = tx.all<Allocation>("""
    select receipt_id, picture_id, match_id, photographer_id,
      sum(weight)::bigint as weight, sum(cents)::bigint as cents
    from {access.all_allocations(treasurer)} where receipt_id in (select paid.id from {settled} paid)
    group by receipt_id, picture_id, match_id, photographer_id having sum(weight) > 0
    """)
  entries =
    tx.all<Entry>("select * from {access.all_entries(treasurer)} where month = {terms.month}")
  now = reckon(receipts, load_members(treasurer, edit tx, receipts), terms.commission_basis_points)
  Rework { month: terms.month, differences: differences(Counted { allocations, entries }, now) }
}

// ## Loading

data DueReceipt is Row { id: Int, cents: Payment, is_fee: Bool }
data ReceiptUsage is Row { receipt_id: Int, usage: Usage }

fn load_receipts(
  treasurer: Treasurer,
  edit tx: Tx,
  month: YearMonth,
  unused_fees: Set<Int>,
) -> List<Receipt> {
  due = access.all_receipts(treasurer).where("settled_in is null and month <= {month}")
  receipts =
    tx.all<DueReceipt>("select id, cents, picture_id is null as is_fee from {due} order by id")
  error.check(
    receipts.count(receipt => receipt.is_fee and unused_fees.has(receipt.id)) == unused_fees.size,
    "each unused fee has to be an unsettled fee for that month or an earlier one",
    code: "unknown_fee",
  )

  used = load_uses(treasurer, edit tx, due.read_only())
  receipts.map(receipt => Receipt {
    id: receipt.id,
    cents: receipt.cents,
    used: used.get(receipt.id) else [],
    is_named_unused: unused_fees.has(receipt.id),
  })
}

// Returns the pictures that each receipt paid for, by its id.
fn load_uses(
  treasurer: Treasurer,
  edit tx: Tx,
  receipts: sql.Rows<access.Receipts>,
) -> Map<Int, List<Usage>> {
  pictures = access.pictures_even_if_removed()
  reported = tx.all<ReceiptUsage>("""
    select fee.id as receipt_id, picture.id as picture_id, picture.match_id,
      picture.photographer_id, sum(used.weight)::bigint as weight
    from {receipts} fee
    join {access.all_uses(treasurer)} used
      on used.client_id = fee.client_id and used.month = fee.month
    join {pictures} picture on picture.id = used.picture_id
    where fee.picture_id is null
    group by fee.id, picture.id, picture.match_id, picture.photographer_id
    order by fee.id, picture.id
    """)
  bought = tx.all<ReceiptUsage>("""
    select sale.id as receipt_id, picture.id as picture_id, picture.match_id,
      picture.photographer_id, 1::bigint as weight
    from {receipts} sale join {pictures} picture on picture.id = sale.picture_id
    """)

  var used = Map<Int, List<Usage>>()
  for found in reported + bought { used.get_or_insert(found.receipt_id, []).push(found.usage) }

  used
}

// Returns whoever is credited with a picture that the receipts paid for, whether or not they're
// still assigned, and everyone in those matches' pools.
fn load_members(treasurer: Treasurer, edit tx: Tx, receipts: [Receipt]) -> List<Member> {
  credits = Set.of(receipts.flat_map(receipt => receipt.used.map(usage => usage.credit))).keys()
  match_ids = credits.map(credit => credit.match_id)
  photographer_ids = credits.map(credit => credit.photographer_id)
  tx.all<Member>("""
    select match_id, photographer_id, max(shares) as pool_shares
    from (
      select match_id, photographer_id, 0 as shares
      from unnest({match_ids}::bigint[], {photographer_ids}::bigint[]) credit (match_id, photographer_id)
      union all
      select match_id, photographer_id, shares from {access.all_pool_members(treasurer)}
      where match_id = any({match_ids})
    ) team
    group by match_id, photographer_id order by match_id, photographer_id
    """)
}

// Returns whoever has repaid more for a match than their advances for it now come to.
fn load_over_recovered(treasurer: Treasurer, edit tx: Tx) -> List<Credit> {
  tx.all<Credit>("""
    select line.match_id, line.photographer_id from {access.all_lines(treasurer)}
    where line.recovered_cents <> 0 group by line.match_id, line.photographer_id
    having sum(line.recovered_cents) > (
      select coalesce(sum(advance.cents), 0) from {access.all_advances(treasurer)}
      where advance.match_id = line.match_id and advance.photographer_id = line.photographer_id)
    """)
}

data CreditLimit is Row { credit: Credit, limit: RecoveryLimit }

// An advance may have been removed since, but a line shows what the advances came to: all that had
// been recovered, and what was still owed.
fn load_recovery_limits(
  treasurer: Treasurer,
  edit tx: Tx,
  credits: [Credit],
) -> Map<Credit, List<RecoveryLimit>> {
  match_ids = credits.map(credit => credit.match_id)
  photographer_ids = credits.map(credit => credit.photographer_id)
  found = tx.all<CreditLimit>("""
    select line.match_id, line.photographer_id, line.settled_in as month,
      (line.still_owed_cents + sum(line.recovered_cents) over (
        partition by line.match_id, line.photographer_id order by line.settled_in))::bigint as advanced,
      later_parts::bigint
    from unnest({match_ids}::bigint[], {photographer_ids}::bigint[]) credit (match_id, photographer_id)
    join {access.all_lines(treasurer)}
      on line.match_id = credit.match_id and line.photographer_id = credit.photographer_id,
    lateral (
      select coalesce(sum(entry.earned_cents - entry.commission_cents
        - entry.to_pool_cents + entry.from_pool_cents), 0) as later_parts
      from {access.all_entries(treasurer)}
      where entry.match_id = line.match_id and entry.photographer_id = line.photographer_id
        and entry.month > line.settled_in
    ) later
    """)

  var limits = Map<Credit, List<RecoveryLimit>>()
  for row in found { limits.get_or_insert(row.credit, []).push(row.limit) }

  limits
}

data Balance is Row { credit: Credit, advanced: Cents, recovered: Cents, paid: Cents }

// Returns the standing of whoever has one of the entries, or is to be given something back.
fn load_standings(treasurer: Treasurer, edit tx: Tx, entries: [Entry]) -> Map<Credit, Standing> {
  losers = Set.of(entries.filter(entry => entry.part_cents() < 0).map(entry => entry.credit))
  limits = load_recovery_limits(treasurer, edit tx, losers.keys())
  credits =
    Set.of(entries.map(entry => entry.credit) + load_over_recovered(treasurer, edit tx)).keys()
  match_ids = credits.map(credit => credit.match_id)
  photographer_ids = credits.map(credit => credit.photographer_id)
  found = tx.all<Balance>("""
    select credit.match_id, credit.photographer_id, advanced::bigint, recovered::bigint, paid::bigint
    from unnest({match_ids}::bigint[], {photographer_ids}::bigint[]) credit (match_id, photographer_id),
      lateral (
        select coalesce(sum(advance.cents), 0) as advanced from {access.all_advances(treasurer)}
        where advance.match_id = credit.match_id and advance.photographer_id = credit.photographer_id
      ) advances,
      lateral (
        select coalesce(sum(line.recovered_cents), 0) as recovered,
          coalesce(sum(line.payout_cents), 0) as paid
        from {access.all_lines(treasurer)}
        where line.match_id = credit.match_id and line.photographer_id = credit.photographer_id
      ) lines
    """)
  Map.of(found, balance => {
    Balance { credit, advanced, recovered, paid } = balance
    (credit, Standing { advanced, recovered, paid, limits_for_loss: limits.get(credit) else [] })
  })
}

fn load_overpaid(treasurer: Treasurer, edit tx: Tx) -> Map<Int, Cents> {
  latest = tx.all<Transfer>("""
    select distinct on (photographer_id) * from {access.all_transfers(treasurer)}
    order by photographer_id, settled_in desc
    """)
  Map.of(latest, transfer => (transfer.photographer_id, transfer.overpaid_cents))
}

// ## Saving

data SavedSettlement is Row { settlement: Settlement, unused_fees: List<Int> }
data SettledAllocation is Row { settled_in: YearMonth, allocation: Allocation }
data SettledReallocation is Row { settled_in: YearMonth, reworked: YearMonth, change: Reallocation }
data SettledEntry is Row { settled_in: YearMonth, counted: MonthEntry }
data SettledLine is Row { settled_in: YearMonth, line: Line }
data SettledTransfer is Row { settled_in: YearMonth, transfer: Transfer }

fn save(
  treasurer: Treasurer,
  edit tx: Tx,
  new: NewSettlement,
  receipts: [Receipt],
  reckoning: Reckoning,
  reworks: [Rework],
) -> Settlement {
  settled_in = new.month
  var entries = reckoning.entries.map(entry => MonthEntry { month: settled_in, entry })
  var reallocations = List<SettledReallocation>()
  for done in reworks {
    for entry in done.differences.entries { entries.push(MonthEntry { month: done.month, entry }) }
    for change in done.differences.reallocations {
      reallocations.push(SettledReallocation { settled_in, reworked: done.month, change })
    }
  }

  standings = load_standings(treasurer, edit tx, entries.map(counted => counted.entry))
  lines = draw_up(settled_in, entries, standings)
  transfers = withhold(lines, load_overpaid(treasurer, edit tx))
  settled = receipts.filter(receipt => not receipt.is_left_waiting())
  settlement = Settlement {
    month: new.month,
    commission_basis_points: new.commission_basis_points,
    receipts_cents: settled.sum(receipt => Int(receipt.cents)),
    payout_cents: lines.sum(line => line.payout_cents),
    recovered_cents: lines.sum(line => line.recovered_cents),
    commission_cents: lines.sum(line => line.entry.commission_cents),
    unused_cents: reckoning.unused_cents + reworks.sum(done => done.differences.unused_cents),
    waiting_cents: reckoning.waiting_cents,
    reworked: reworks.map(done => done.month),
  }

  tx.insert(access.all_settlements(treasurer), SavedSettlement {
    settlement,
    unused_fees: new.unused_fees,
  })

  tx.execute("""
    update {access.all_receipts(treasurer)} set settled_in = {settled_in}
    where id = any({settled.map(receipt => receipt.id)})
    """)
  _ = tx.insert_all(
    access.all_allocations(treasurer),
    reckoning.allocations.map(allocation => SettledAllocation { settled_in, allocation }),
  )
  _ = tx.insert_all(access.all_allocations(treasurer), reallocations)
  _ = tx.insert_all(
    access.all_lines(treasurer),
    lines.map(line => SettledLine { settled_in, line }),
  )
  _ = tx.insert_all(
    access.all_entries(treasurer),
    entries.map(counted => SettledEntry { settled_in, counted }),
  )
  _ = tx.insert_all(
    access.all_transfers(treasurer),
    transfers.map(transfer => SettledTransfer { settled_in, transfer }),
  )
  tx.execute(
    "delete from {access.reopened_months(treasurer)} where month = any({settlement.reworked})"
  )
  settlement
}

// ## Lists

fn list_settlements(treasurer: Treasurer, paging: Paging) -> Page<ShownSettlement> {
  shown: sql.Rows<ShownSettlement> = """
    select settlement.*, exists (select 1 from {access.reopened_months(treasurer)}
      where reopened.month = settlement.month) as reopened
    from {access.all_settlements(treasurer)}
    """
  db.page<ShownSettlement>(shown, "month", paging.page())
}

data Payout is Json, Row {
  photographer_id: Int,
  recovered_cents: Int,
  payout_cents: Int,
  to_pay_cents: Int,
  overpaid_cents: Int,
}

// What the treasurer has to pay each photographer.
fn list_payouts(
  treasurer: Treasurer,
  edit tx: Tx,
  month: YearMonth,
  paging: Paging,
) -> Page<Payout> {
  check_settled(treasurer, edit tx, month)
  payouts: sql.Rows<Payout> = """
    select transfer.photographer_id, recovered_cents, payout_cents, to_pay_cents, overpaid_cents
    from {access.all_transfers(treasurer)},
      lateral (
        select coalesce(sum(line.recovered_cents), 0)::bigint as recovered_cents,
          coalesce(sum(line.payout_cents), 0)::bigint as payout_cents
        from {access.all_lines(treasurer)}
        where line.photographer_id = transfer.photographer_id and line.settled_in = {month}
      ) lines
    where transfer.settled_in = {month}
    """
  tx.page<Payout>(payouts, "photographer_id", paging.page())
}
