// None of these rules is in force. Each was dropped by a later migration, and is kept only because
// a migration that has shipped can't be removed. What does its job today is in rules.stet.
import server/db_rules

// Dropped. See use_is_reported_while_open.
pub const use_comes_before_settlement = db_rules.on_insert(
  "use_comes_before_settlement",
  "picture_use",
  """
    not exists (select 1 from receipt fee where fee.client_id = new.client_id
      and fee.month = new.month and fee.picture_id is null and fee.settled_in is not null)
    """,
  message: "Your fee for that month has been divided.",
)

// Dropped. See use_is_withdrawn_while_open.
pub const settled_use_is_kept = db_rules.on_delete(
  "settled_use_is_kept",
  "picture_use",
  """
    not exists (select 1 from receipt fee where fee.client_id = old.client_id
      and fee.month = old.month and fee.picture_id is null and fee.settled_in is not null)
    """,
  message: "Your fee for that month has been divided.",
)

// Dropped. See excess_is_given_back and edited_advance_covers_recovered.
pub const recovered_was_advanced = db_rules.always(
  "recovered_was_advanced",
  "assignment",
  """
    (select coalesce(sum(recovered_cents), 0) from line
      where line.match_id = assignment.match_id
        and line.photographer_id = assignment.photographer_id)
    <= (select coalesce(sum(cents), 0) from advance
      where advance.match_id = assignment.match_id
        and advance.photographer_id = assignment.photographer_id)
    """,
  message: "More would have been recovered than was advanced.",
)

// Dropped. See allocation_was_used_by_weight_if_closed.
pub const allocation_was_used = db_rules.on_insert(
  "allocation_was_used",
  "allocation",
  """
    exists (select 1 from receipt where receipt.id = new.receipt_id
      and receipt.settled_in = new.settled_in
      and (receipt.picture_id = new.picture_id or receipt.picture_id is null and exists (
        select 1 from picture_use used where used.client_id = receipt.client_id
          and used.month = receipt.month and used.picture_id = new.picture_id)))
    """,
)

// Dropped. See receipt_is_allocated_for_good.
pub const receipt_is_allocated = db_rules.always(
  "receipt_is_allocated",
  "receipt",
  """
    settled_in is null
      or cents = (select coalesce(sum(allocation.cents), 0) from allocation
        where allocation.receipt_id = receipt.id)
      or picture_id is null and not exists (select 1 from picture_use used
        where used.client_id = receipt.client_id and used.month = receipt.month)
    """,
)

// Dropped. See line_was_earned_by_month.
pub const line_was_earned = db_rules.always(
  "line_was_earned",
  "line",
  """
    earned_cents = (select coalesce(sum(allocation.cents), 0) from allocation
      where allocation.photographer_id = line.photographer_id
        and allocation.settled_in = line.settled_in and allocation.match_id = line.match_id)
    """,
)

// Dropped. See unused_is_idle_fees_less_reworked.
pub const unused_is_idle_fees = db_rules.on_insert(
  "unused_is_idle_fees",
  "settlement",
  """
    new.unused_cents = (select coalesce(sum(fee.cents), 0) from receipt fee
      where fee.settled_in = new.month and fee.picture_id is null
        and not exists (select 1 from picture_use used
          where used.client_id = fee.client_id and used.month = fee.month))
    """,
)

// Dropped. See allocation_was_used_by_weight_if_closed.
pub const allocation_was_used_by_weight = db_rules.always(
  "allocation_was_used_by_weight",
  "receipt",
  """
    not exists (select 1
      from (
        select allocation.picture_id, allocation.settled_in, allocation.cents,
          allocation.weight::numeric, sum(allocation.weight) over () as all_weights
        from allocation where allocation.receipt_id = receipt.id) part
      full join (
        select used.picture_id, sum(used.weight) as weight from picture_use used
        where used.client_id = receipt.client_id and used.month = receipt.month
          and receipt.settled_in is not null and receipt.picture_id is null
        group by used.picture_id
        union all
        select receipt.picture_id, 1
        where receipt.settled_in is not null and receipt.picture_id is not null) due
        on due.picture_id = part.picture_id
      where (part.settled_in = receipt.settled_in and part.weight = due.weight
        and abs(part.cents * part.all_weights - receipt.cents * part.weight) < part.all_weights)
        is not true)
    """,
)

// Dropped. See line_follows_terms_by_month.
pub const line_follows_terms = db_rules.on_insert(
  "line_follows_terms",
  "line",
  """
    new.commission_cents = (
        select div(new.earned_cents::numeric * commission_basis_points, 10000) from settlement
        where settlement.month = new.settled_in)
      and case when exists (select 1 from pool_member pooled
          where pooled.match_id = new.match_id and pooled.photographer_id = new.photographer_id)
        then new.to_pool_cents = new.earned_cents - new.commission_cents
        else new.to_pool_cents = 0 and new.from_pool_cents = 0 end
    """,
)

// Dropped. See pool_follows_shares_by_month.
pub const pool_follows_shares = db_rules.on_insert(
  "pool_follows_shares",
  "settlement",
  """
    not exists (
      select 1 from (
        select pooled.shares, coalesce(line.from_pool_cents, 0) as cents,
          sum(pooled.shares) over (partition by pooled.match_id) as all_shares,
          sum(line.to_pool_cents) over (partition by pooled.match_id) as pool
        from pool_member pooled left join line on line.settled_in = new.month
          and line.match_id = pooled.match_id and line.photographer_id = pooled.photographer_id
        where pooled.match_id in (select paid.match_id from line paid
          where paid.settled_in = new.month)) part
      where abs(part.cents * part.all_shares - part.pool * part.shares) >= part.all_shares)
    """,
)

// Dropped. See advance_is_repaid_first_or_given_back.
pub const advance_is_repaid_first = db_rules.on_insert(
  "advance_is_repaid_first",
  "line",
  """
    (new.payout_cents = 0 or new.still_owed_cents = 0)
      and new.still_owed_cents
        = (select coalesce(sum(cents), 0) from advance
          where advance.match_id = new.match_id and advance.photographer_id = new.photographer_id)
        - (select coalesce(sum(repaid.recovered_cents), 0) from line repaid
          where repaid.match_id = new.match_id and repaid.photographer_id = new.photographer_id)
    """,
)

// Dropped. See excess_is_given_back and edited_advance_covers_recovered.
pub const match_recovers_only_advances = db_rules.always(
  "match_recovers_only_advances",
  "match",
  """
    not exists (select 1 from line where line.match_id = match.id
      group by line.photographer_id
      having sum(line.recovered_cents) > (select coalesce(sum(cents), 0) from advance
        where advance.match_id = match.id and advance.photographer_id = line.photographer_id))
    """,
  message: "More would have been recovered than was advanced.",
).ignorable()

// Dropped. See line_is_its_entries_or_gives_back.
pub const line_is_its_entries = db_rules.on_insert(
  "line_is_its_entries",
  "line",
  """
    (select sum(entry.earned_cents) = new.earned_cents
        and sum(entry.commission_cents) = new.commission_cents
        and sum(entry.to_pool_cents) = new.to_pool_cents
        and sum(entry.from_pool_cents) = new.from_pool_cents
        and sum(case when entry.month = entry.settled_in then 0 else entry.earned_cents
            - entry.commission_cents - entry.to_pool_cents + entry.from_pool_cents end)
          = new.correction_cents
      from entry where entry.settled_in = new.settled_in and entry.match_id = new.match_id
        and entry.photographer_id = new.photographer_id)
    """,
)

// Dropped. See advance_is_repaid_first_or_given_back and loss_is_taken_back_in_order.
pub const advance_is_repaid_first_undone_last = db_rules.on_insert(
  "advance_is_repaid_first_undone_last",
  "line",
  """
    (new.payout_cents <= 0 or new.still_owed_cents = 0)
      and sign(new.payout_cents) * sign(new.recovered_cents) >= 0
      and (select sum(own.payout_cents) >= 0 and sum(own.recovered_cents) >= 0
          and (new.recovered_cents >= 0 or sum(own.payout_cents) = 0)
          and new.still_owed_cents + sum(own.recovered_cents)
            = (select coalesce(sum(cents), 0) from advance where advance.match_id = new.match_id
              and advance.photographer_id = new.photographer_id)
        from line own
        where own.match_id = new.match_id and own.photographer_id = new.photographer_id)
    """,
)

// Dropped. See removed_picture_stays_removed.
pub const removed_picture_is_final =
  db_rules.on_update("removed_picture_is_final", "picture", "old.is_listed is not null")
