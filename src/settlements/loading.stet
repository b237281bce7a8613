// Finds the records that a settlement's sums need. The proofs take these on trust.
import error
import sql { Row }
import time { YearMonth }
import server/db { Tx }
import ../access { Treasurer }
import ../division { Allocation, Credit, Receipt, Usage }
import ../money { BasisPoints, Cents, Payment }
import ../paying { RecoveryLimit, Standing }
import ../reworking { Counted }
import ../sharing { Entry, Member }
import ../withholding { Transfer }

// Lets a statement read a list of credits as if it were a table.
fn as_rows(credits: [Credit]) -> sql.Rows<Credit> {
  match_ids = credits.map(credit => credit.match_id)
  photographer_ids = credits.map(credit => credit.photographer_id)
  """
    select match_id, photographer_id
    from unnest({match_ids}::bigint[], {photographer_ids}::bigint[]) pair (match_id, photographer_id)
    """
}

// ## For working out a month

data DueReceipt is Row { id: Int, cents: Payment, is_fee: Bool }
data ReceiptUsage is Row { receipt_id: Int, usage: Usage }

// Returns every unsettled receipt for the month or an earlier one. Fails with 400 unless each of
// `unused_fees` is a fee among them.
pub fn due_receipts(
  treasurer: Treasurer,
  edit tx: Tx,
  month: YearMonth,
  unused_fees: Set<Int>,
) -> List<Receipt> {
  due = access.all_receipts(treasurer).where("settled_in is null and month <= {month}")
  receipts =
    tx.all<DueReceipt>("select id, cents, picture_id is null as is_fee from {due} order by id")
  error.check(
    receipts.count(receipt => receipt.is_fee and unused_fees.has(receipt.id)) == unused_fees.size,
    "each unused fee has to be an unsettled fee for that month or an earlier one",
    code: "unknown_fee",
  )

  used = usages(treasurer, edit tx, due.read_only())
  receipts.map(receipt => Receipt {
    id: receipt.id,
    cents: receipt.cents,
    used: used.get(receipt.id) else [],
    is_named_unused: unused_fees.has(receipt.id),
  })
}

// Returns the pictures that each receipt paid for, by its id.
fn usages(
  treasurer: Treasurer,
  edit tx: Tx,
  receipts: sql.Rows<access.Receipts>,
) -> Map<Int, List<Usage>> {
  pictures = access.pictures_even_if_removed()
  reported = tx.all<ReceiptUsage>("""
    select fee.id as receipt_id, picture.id as picture_id, picture.match_id,
      picture.photographer_id, sum(used.weight)::bigint as weight
    from {receipts} fee
    join {access.all_uses(treasurer)} used
      on used.client_id = fee.client_id and used.month = fee.month
    join {pictures} picture on picture.id = used.picture_id
    where fee.picture_id is null
    group by fee.id, picture.id, picture.match_id, picture.photographer_id
    order by fee.id, picture.id
    """)
  bought = tx.all<ReceiptUsage>("""
    select sale.id as receipt_id, picture.id as picture_id, picture.match_id,
      picture.photographer_id, 1::bigint as weight
    from {receipts} sale join {pictures} picture on picture.id = sale.picture_id
    """)

  var used = Map<Int, List<Usage>>()
  for found in reported + bought { used.get_or_insert(found.receipt_id, []).push(found.usage) }

  used
}

// Returns whoever is credited with a picture that the receipts paid for, whether or not they're
// still assigned, and everyone in those matches' pools.
pub fn members(treasurer: Treasurer, edit tx: Tx, receipts: [Receipt]) -> List<Member> {
  credits = Set.of(receipts.flat_map(receipt => receipt.used.map(usage => usage.credit))).keys()
  tx.all<Member>("""
    select match_id, photographer_id, max(shares) as pool_shares
    from (
      select match_id, photographer_id, 0 as shares
      from {as_rows(credits)} credit
      union all
      select match_id, photographer_id, shares from {access.all_pool_members(treasurer)}
      where match_id = any({credits.map(credit => credit.match_id)})
    ) team
    group by match_id, photographer_id order by match_id, photographer_id
    """)
}

// ## For reworking a month

pub data Terms is Row { month: YearMonth, commission_basis_points: BasisPoints }

// Returns the terms of each month that's reopened, oldest first.
pub fn reopened(treasurer: Treasurer, edit tx: Tx) -> List<Terms> {
  tx.all<Terms>("""
    select month, commission_basis_points from {access.reopened_months(treasurer)}
    join {access.all_settlements(treasurer)} using (month) order by month
    """)
}

fn settled_in(treasurer: Treasurer, month: YearMonth) -> sql.Rows<access.Receipts> {
  access.all_receipts(treasurer).where("settled_in = {month}").read_only()
}

data SettledReceipt is Row { id: Int, cents: Payment }

pub fn settled_receipts(treasurer: Treasurer, edit tx: Tx, month: YearMonth) -> List<Receipt> {
  settled = settled_in(treasurer, month)
  used = usages(treasurer, edit tx, settled)

  // A settled fee with no use has already gone to the cooperative, and stays there.
  tx.all<SettledReceipt>("select id, cents from {settled} order by id").map(receipt => Receipt {
    id: receipt.id,
    cents: receipt.cents,
    used: used.get(receipt.id) else [],
    is_named_unused: true,
  })
}

pub fn counted(treasurer: Treasurer, edit tx: Tx, month: YearMonth) -> Counted {
  settled = settled_in(treasurer, month)
  allocations = tx.all<Allocation>("""
    select receipt_id, picture_id, match_id, photographer_id,
      sum(weight)::bigint as weight, sum(cents)::bigint as cents
    from {access.all_allocations(treasurer)} where receipt_id in (select paid.id from {settled} paid)
    group by receipt_id, picture_id, match_id, photographer_id having sum(weight) > 0
    """)
  entries = tx.all<Entry>("select * from {access.all_entries(treasurer)} where month = {month}")
  Counted { allocations, entries }
}

// ## For paying

// Returns whoever has repaid more for a match than their advances for it now come to.
fn over_recovered(treasurer: Treasurer, edit tx: Tx) -> List<Credit> {
  tx.all<Credit>("""
    select line.match_id, line.photographer_id from {access.all_lines(treasurer)}
    where line.recovered_cents <> 0 group by line.match_id, line.photographer_id
    having sum(line.recovered_cents) > (
      select coalesce(sum(advance.cents), 0) from {access.all_advances(treasurer)}
      where advance.match_id = line.match_id and advance.photographer_id = line.photographer_id)
    """)
}

data CreditLimit is Row { credit: Credit, limit: RecoveryLimit }

// An advance may have been removed since, but a line shows what the advances came to: all that had
// been recovered, and what was still owed.
fn recovery_limits(
  treasurer: Treasurer,
  edit tx: Tx,
  credits: [Credit],
) -> Map<Credit, List<RecoveryLimit>> {
  found = tx.all<CreditLimit>("""
    select line.match_id, line.photographer_id, line.settled_in as month,
      (line.still_owed_cents + sum(line.recovered_cents) over (
        partition by line.match_id, line.photographer_id order by line.settled_in))::bigint as advanced,
      later_parts::bigint
    from {as_rows(credits)} credit
    join {access.all_lines(treasurer)}
      on line.match_id = credit.match_id and line.photographer_id = credit.photographer_id,
    lateral (
      select coalesce(sum(entry.earned_cents - entry.commission_cents
        - entry.to_pool_cents + entry.from_pool_cents), 0) as later_parts
      from {access.all_entries(treasurer)}
      where entry.match_id = line.match_id and entry.photographer_id = line.photographer_id
        and entry.month > line.settled_in
    ) later
    """)

  var limits = Map<Credit, List<RecoveryLimit>>()
  for row in found { limits.get_or_insert(row.credit, []).push(row.limit) }

  limits
}

data Balance is Row { credit: Credit, advanced: Cents, recovered: Cents, paid: Cents }

// Returns the standing of whoever has one of the entries, or is to be given something back.
pub fn standings(treasurer: Treasurer, edit tx: Tx, entries: [Entry]) -> Map<Credit, Standing> {
  losers = Set.of(entries.filter(entry => entry.part_cents() < 0).map(entry => entry.credit))
  limits = recovery_limits(treasurer, edit tx, losers.keys())
  credits = Set.of(entries.map(entry => entry.credit) + over_recovered(treasurer, edit tx)).keys()
  found = tx.all<Balance>("""
    select credit.match_id, credit.photographer_id, advanced::bigint, recovered::bigint, paid::bigint
    from {as_rows(credits)} credit,
      lateral (
        select coalesce(sum(advance.cents), 0) as advanced from {access.all_advances(treasurer)}
        where advance.match_id = credit.match_id and advance.photographer_id = credit.photographer_id
      ) advances,
      lateral (
        select coalesce(sum(line.recovered_cents), 0) as recovered,
          coalesce(sum(line.payout_cents), 0) as paid
        from {access.all_lines(treasurer)}
        where line.match_id = credit.match_id and line.photographer_id = credit.photographer_id
      ) lines
    """)
  Map.of(found, balance => {
    Balance { credit, advanced, recovered, paid } = balance
    (credit, Standing { advanced, recovered, paid, limits_for_loss: limits.get(credit) else [] })
  })
}

// Returns what's still to be withheld from each photographer, by their id.
pub fn overpaid(treasurer: Treasurer, edit tx: Tx) -> Map<Int, Cents> {
  latest = tx.all<Transfer>("""
    select distinct on (photographer_id) * from {access.all_transfers(treasurer)}
    order by photographer_id, settled_in desc
    """)
  Map.of(latest, transfer => (transfer.photographer_id, transfer.overpaid_cents))
}
