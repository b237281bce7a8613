// The rules that the database keeps today, whichever program writes to it, beyond its tables' own
// constraints. A settlement's sums are proved, but loading and saving them isn't, so most of these
// compare what's saved with the records. They restate the code on purpose.
//
// Credits, agreements and advances may change later, so those are compared only as a settlement is
// saved. When you drop a rule, move it to dropped_rules.stet.
import server/db
import server/db_rules

// ## What has been settled is final

pub const settlement_is_final = db_rules.on_update("settlement_is_final", "settlement", "false")
pub const settlement_is_kept = db_rules.on_delete("settlement_is_kept", "settlement", "false")
pub const allocation_is_final = db_rules.on_update("allocation_is_final", "allocation", "false")
pub const allocation_is_kept = db_rules.on_delete("allocation_is_kept", "allocation", "false")
pub const entry_is_final = db_rules.on_update("entry_is_final", "entry", "false")
pub const entry_is_kept = db_rules.on_delete("entry_is_kept", "entry", "false")
pub const line_is_final = db_rules.on_update("line_is_final", "line", "false")
pub const line_is_kept = db_rules.on_delete("line_is_kept", "line", "false")
pub const transfer_is_final = db_rules.on_update("transfer_is_final", "transfer", "false")
pub const transfer_is_kept = db_rules.on_delete("transfer_is_kept", "transfer", "false")

pub const settled_receipt_is_final =
  db_rules.on_update("settled_receipt_is_final", "receipt", "old.settled_in is null")

pub const settled_receipt_is_kept = db_rules.on_delete(
  "settled_receipt_is_kept",
  "receipt",
  "old.settled_in is null",
  message: "That receipt has been settled.",
)

// An entry is saved in its settlement's transaction, and is for a month that it settles or reworks.
// A step of db_rules can't ask which transaction it's in.
pub const entry_comes_with_its_settlement = db.step(
  "entry_comes_with_its_settlement",
  """
    create function check_entries() returns trigger language plpgsql as $$ begin
      if exists (select 1 from added where not exists (select 1 from settlement
          where settlement.month = added.settled_in and settlement.saved_by = txid_current()
            and added.month = any(settlement.reworked || settlement.month))) then
        raise check_violation using constraint = 'entry_comes_with_its_settlement',
          message = 'the transaction would break the rule entry_comes_with_its_settlement';
      end if;
      return null;
    end $$;
    create trigger entry_comes_with_its_settlement after insert on entry
      referencing new table as added for each statement execute function check_entries()
    """,
)

// ## Uses

pub const use_is_final = db_rules.on_update("use_is_final", "picture_use", "false")

// A settled fee's uses can change only while the month that it was settled in is reopened.
pub const use_is_reported_while_open = db_rules.on_insert(
  "use_is_reported_while_open",
  "picture_use",
  """
    not exists (select 1 from receipt fee where fee.client_id = new.client_id
      and fee.month = new.month and fee.picture_id is null and fee.settled_in is not null
      and not exists (select 1 from reopened where reopened.month = fee.settled_in))
    """,
  message: "Your fee for that month has been divided.",
)

pub const use_is_withdrawn_while_open = db_rules.on_delete(
  "use_is_withdrawn_while_open",
  "picture_use",
  """
    not exists (select 1 from receipt fee where fee.client_id = old.client_id
      and fee.month = old.month and fee.picture_id is null and fee.settled_in is not null
      and not exists (select 1 from reopened where reopened.month = fee.settled_in))
    """,
  message: "Your fee for that month has been divided.",
)

// ## Removed pictures

pub const removed_picture_is_kept =
  db_rules.on_delete("removed_picture_is_kept", "picture", "old.is_listed is not null")

// A removed picture may be corrected, but it isn't listed again, and it keeps its id.
pub const removed_picture_stays_removed = db_rules.on_update(
  "removed_picture_stays_removed",
  "picture",
  "old.is_listed is not null or new.is_listed is null and new.id = old.id",
)

// This and the next both refuse under the name picture_is_listed. Without the lock, a use that
// began first could be saved after a removal has been answered. It's shared, and taken at the
// commit, so clients don't wait for each other.
pub const use_needs_listed_picture = db.step(
  "use_needs_listed_picture",
  """
    create function check_listed() returns trigger language plpgsql as $$ begin
      perform 1 from picture where picture.id = new.picture_id and picture.is_listed for share;
      if not found then
        raise check_violation using constraint = 'picture_is_listed',
          message = 'the transaction would break the rule picture_is_listed';
      end if;
      return null;
    end $$;
    create constraint trigger use_needs_listed_picture after insert on picture_use
      initially deferred for each row execute function check_listed()
    """,
)

pub const sale_needs_listed_picture = db.step(
  "sale_needs_listed_picture",
  """
    create constraint trigger sale_needs_listed_picture after insert on receipt
      initially deferred for each row when (new.picture_id is not null)
      execute function check_listed()
    """,
)

// ## A settlement's totals

pub const settlement_adds_up = db_rules.always(
  "settlement_adds_up",
  "settlement",
  """
    receipts_cents = (select coalesce(sum(cents), 0) from receipt
        where receipt.settled_in = settlement.month)
      and payout_cents = (select coalesce(sum(line.payout_cents), 0) from line
        where line.settled_in = settlement.month)
      and recovered_cents = (select coalesce(sum(line.recovered_cents), 0) from line
        where line.settled_in = settlement.month)
      and commission_cents = (select coalesce(sum(line.commission_cents), 0) from line
        where line.settled_in = settlement.month)
    """,
)

// The unused money is the settled fees that have no use, less what reworks gave to pictures.
pub const unused_is_idle_fees_less_reworked = db_rules.on_insert(
  "unused_is_idle_fees_less_reworked",
  "settlement",
  """
    new.unused_cents
      = (select coalesce(sum(fee.cents), 0) from receipt fee
        where fee.settled_in = new.month and fee.picture_id is null
          and not exists (select 1 from picture_use used
            where used.client_id = fee.client_id and used.month = fee.month))
      - (select coalesce(sum(entry.earned_cents), 0) from entry
        where entry.settled_in = new.month and entry.month < new.month)
    """,
)

// Only the treasurer's word lets a receipt go to no picture.
pub const unused_was_named = db_rules.on_insert(
  "unused_was_named",
  "settlement",
  """
    not exists (select 1 from receipt where receipt.settled_in = new.month
      and not exists (select 1 from allocation where allocation.receipt_id = receipt.id)
      and receipt.id not in (select unnest(new.unused_fees)))
    """,
)

pub const settlement_closes_reopened = db_rules.on_insert(
  "settlement_closes_reopened",
  "settlement",
  "not exists (select 1 from reopened)",
)

// ## Dividing a receipt among pictures

// A settled receipt is divided whole, or is a fee that isn't divided at all. A divided fee keeps a
// use, and an undivided one has a use only while its month is reopened.
pub const receipt_is_allocated_for_good = db_rules.always(
  "receipt_is_allocated_for_good",
  "receipt",
  """
    case when settled_in is null then true
      when exists (select 1 from allocation where allocation.receipt_id = receipt.id)
      then cents = (select sum(allocation.cents) from allocation
          where allocation.receipt_id = receipt.id)
        and (picture_id is not null or exists (select 1 from picture_use used
          where used.client_id = receipt.client_id and used.month = receipt.month))
      else picture_id is null
        and (exists (select 1 from reopened where reopened.month = receipt.settled_in)
          or not exists (select 1 from picture_use used
            where used.client_id = receipt.client_id and used.month = receipt.month)) end
    """,
)

// Unless its month is reopened, a settled receipt goes to just the pictures that its client used or
// bought, each within a cent of its weighted share.
pub const allocation_was_used_by_weight_if_closed = db_rules.always(
  "allocation_was_used_by_weight_if_closed",
  "receipt",
  """
    exists (select 1 from reopened where reopened.month = receipt.settled_in)
      or not exists (select 1
        from (
          select allocation.picture_id, sum(allocation.cents) as cents,
            sum(allocation.weight) as weight, sum(sum(allocation.weight)) over () as all_weights,
            bool_and(coalesce(allocation.reworked, allocation.settled_in) = receipt.settled_in)
              as is_for_its_month
          from allocation where allocation.receipt_id = receipt.id
          group by allocation.picture_id
          having sum(allocation.weight) <> 0 or sum(allocation.cents) <> 0
            or count(allocation.reworked) = 0) part
        full join (
          select used.picture_id, sum(used.weight) as weight from picture_use used
          where used.client_id = receipt.client_id and used.month = receipt.month
            and receipt.settled_in is not null and receipt.picture_id is null
          group by used.picture_id
          union all
          select receipt.picture_id, 1
          where receipt.settled_in is not null and receipt.picture_id is not null) due
          on due.picture_id = part.picture_id
        where (part.is_for_its_month and part.weight = due.weight
          and abs(part.cents * part.all_weights - receipt.cents * part.weight) < part.all_weights)
          is not true)
    """,
)

// An allocation has its picture's credit. This step's trigger is in force, but the next step
// replaces the body of check_credits, so read that one. As a step of db_rules, this would make all
// editors take turns to add pictures.
pub const allocation_follows_credit = db.step(
  "allocation_follows_credit",
  """
    create function check_credits() returns trigger language plpgsql as $$ begin
      if exists (select 1 from added where (added.match_id, added.photographer_id) <>
          (select picture.match_id, picture.photographer_id from picture
            where picture.id = added.picture_id)) then
        raise check_violation using constraint = 'allocation_follows_credit',
          message = 'the transaction would break the rule allocation_follows_credit';
      end if;
      return null;
    end $$;
    create trigger allocation_follows_credit after insert on allocation
      referencing new table as added for each statement execute function check_credits()
    """,
)

// A reallocation may take from an old credit, so it's the sum that has to follow the picture's.
// This also has allocation_comes_with_its_settlement, since nothing else would keep allocations
// from being added to a month while it's reopened.
pub const rework_follows_credit = db.step(
  "rework_follows_credit",
  """
    create or replace function check_credits() returns trigger language plpgsql as $$ begin
      if exists (select 1 from added where added.reworked is null
          and (added.match_id, added.photographer_id) <>
            (select picture.match_id, picture.photographer_id from picture
              where picture.id = added.picture_id)) then
        raise check_violation using constraint = 'allocation_follows_credit',
          message = 'the transaction would break the rule allocation_follows_credit';
      end if;
      if exists (select 1 from (select distinct settled_in, reworked from added) part
          where (part.reworked is not null or part.settled_in in (select month from reopened))
            and not exists (select 1 from settlement where settlement.month = part.settled_in
              and settlement.saved_by = txid_current()
              and part.reworked = any(settlement.reworked))) then
        raise check_violation using constraint = 'allocation_comes_with_its_settlement',
          message = 'the transaction would break the rule allocation_comes_with_its_settlement';
      end if;
      return null;
    end $$;
    create function check_reworked_credits() returns trigger language plpgsql as $$ begin
      if exists (select 1 from allocation part
          where part.receipt_id in (select id from receipt where settled_in = any(new.reworked))
          group by part.receipt_id, part.picture_id, part.match_id, part.photographer_id
          having (sum(part.weight) <> 0 or sum(part.cents) <> 0)
            and (part.match_id, part.photographer_id) <>
              (select picture.match_id, picture.photographer_id from picture
                where picture.id = part.picture_id)) then
        raise check_violation using constraint = 'rework_follows_credit',
          message = 'the transaction would break the rule rework_follows_credit';
      end if;
      return null;
    end $$;
    create constraint trigger rework_follows_credit after insert on settlement
      initially deferred for each row when (cardinality(new.reworked) > 0)
      execute function check_reworked_credits()
    """,
)

// ## Earnings, commission and pools

// An entry's earnings are the allocations of its own month, match and photographer. Totals alone
// would let money be saved under the wrong match, or moved to the cooperative.
pub const line_was_earned_by_month = db_rules.on_insert(
  "line_was_earned_by_month",
  "settlement",
  """
    not exists (
      select 1 from (
        select coalesce(part.reworked, part.settled_in) as month, part.match_id,
          part.photographer_id, part.cents
        from allocation part where part.settled_in = new.month and part.receipt_id in (
          select receipt.id from receipt where receipt.settled_in = any(new.reworked || new.month))
        union all
        select entry.month, entry.match_id, entry.photographer_id, -entry.earned_cents
        from entry where entry.settled_in = new.month) amount
      group by amount.month, amount.match_id, amount.photographer_id
      having sum(amount.cents) <> 0)
    """,
)

// A line is the sum of its entries. One that only gives something back has none.
pub const line_is_its_entries_or_gives_back = db_rules.on_insert(
  "line_is_its_entries_or_gives_back",
  "line",
  """
    (select (count(*) > 0 or new.recovered_cents < 0)
        and coalesce(sum(entry.earned_cents), 0) = new.earned_cents
        and coalesce(sum(entry.commission_cents), 0) = new.commission_cents
        and coalesce(sum(entry.to_pool_cents), 0) = new.to_pool_cents
        and coalesce(sum(entry.from_pool_cents), 0) = new.from_pool_cents
        and coalesce(sum(case when entry.month = entry.settled_in then 0 else entry.earned_cents
            - entry.commission_cents - entry.to_pool_cents + entry.from_pool_cents end), 0)
          = new.correction_cents
      from entry where entry.settled_in = new.settled_in and entry.match_id = new.match_id
        and entry.photographer_id = new.photographer_id)
    """,
)

pub const line_follows_terms_by_month = db_rules.on_insert(
  "line_follows_terms_by_month",
  "settlement",
  """
    not exists (select 1 from entry where entry.month = any(new.reworked || new.month)
      group by entry.month, entry.match_id, entry.photographer_id
      having not (
        sum(entry.commission_cents) = div(sum(entry.earned_cents) * (
            select terms.commission_basis_points from settlement terms
            where terms.month = entry.month), 10000)
          and case when exists (select 1 from pool_member pooled
              where pooled.match_id = entry.match_id
                and pooled.photographer_id = entry.photographer_id)
            then sum(entry.to_pool_cents) = sum(entry.earned_cents - entry.commission_cents)
            else sum(entry.to_pool_cents) = 0 and sum(entry.from_pool_cents) = 0 end))
    """,
)

pub const pool_is_paid_out = db_rules.always(
  "pool_is_paid_out",
  "settlement",
  """
    not exists (select 1 from line where line.settled_in = settlement.month
      group by line.match_id having sum(line.to_pool_cents) <> sum(line.from_pool_cents))
    """,
)

// For each month that a settlement counts, a member of a pool gets within a cent of their share.
pub const pool_follows_shares_by_month = db_rules.on_insert(
  "pool_follows_shares_by_month",
  "settlement",
  """
    not exists (
      select 1 from (
        select pooled.shares, pot.pool,
          sum(pooled.shares) over (partition by pot.month, pot.match_id) as all_shares,
          (select coalesce(sum(own.from_pool_cents), 0) from entry own
            where own.month = pot.month and own.match_id = pot.match_id
              and own.photographer_id = pooled.photographer_id) as cents
        from (
          select entry.month, entry.match_id, sum(entry.to_pool_cents) as pool from entry
          where entry.month = any(new.reworked || new.month)
          group by entry.month, entry.match_id) pot
        join pool_member pooled on pooled.match_id = pot.match_id) part
      where abs(part.cents * part.all_shares - part.pool * part.shares) >= part.all_shares)
    """,
)

// ## Advances and payouts

// Unless their part is a loss, nobody is paid while they still owe. What they still owe is their
// advances, less all that has been recovered.
pub const advance_is_repaid_first_or_given_back = db_rules.on_insert(
  "advance_is_repaid_first_or_given_back",
  "line",
  """
    (new.payout_cents + new.recovered_cents < 0
        or least(new.payout_cents, new.still_owed_cents) = 0)
      and new.still_owed_cents
        = (select coalesce(sum(cents), 0) from advance
          where advance.match_id = new.match_id and advance.photographer_id = new.photographer_id)
        - (select sum(own.recovered_cents) from line own
          where own.match_id = new.match_id and own.photographer_id = new.photographer_id)
    """,
)

// Any advance may be removed, so too much may stand recovered, but only until the next settlement.
// An older build wouldn't give that back, so it must not start.
pub const excess_is_given_back = db_rules.on_insert(
  "excess_is_given_back",
  "settlement",
  """
    not exists (select 1 from line where line.recovered_cents <> 0
      group by line.match_id, line.photographer_id
      having sum(line.recovered_cents) > (select coalesce(sum(cents), 0) from advance
        where advance.match_id = line.match_id and advance.photographer_id = line.photographer_id))
    """,
).block_rollback()

pub const edited_advance_covers_recovered = db_rules.on_update(
  "edited_advance_covers_recovered",
  "advance",
  """
    (select coalesce(sum(recovered_cents), 0) from line
      where line.match_id = old.match_id and line.photographer_id = old.photographer_id)
    <= (select coalesce(sum(kept.cents), 0) from advance kept
      where kept.match_id = old.match_id and kept.photographer_id = old.photographer_id)
    """,
)

// A negative part leaves as much recovered as it can. That's no more than all of the parts, what
// stood recovered, or the advances. If it takes back any payout, it's also no more than an earlier
// line's advances and the parts of all months since. As a step of db_rules, this would slow every
// line.
pub const loss_is_taken_back_in_order = db.step(
  "loss_is_taken_back_in_order",
  """
    create function check_loss() returns trigger language plpgsql as $$
    declare recovered numeric; parts numeric; kept numeric; recoverable numeric;
    begin
      select sum(own.recovered_cents), sum(own.recovered_cents + own.payout_cents)
      into recovered, parts from line own
      where own.match_id = new.match_id and own.photographer_id = new.photographer_id;
      kept := least(recovered - new.recovered_cents, recovered + new.still_owed_cents);

      select min(earlier.advanced + (
        select coalesce(sum(entry.earned_cents - entry.commission_cents
          - entry.to_pool_cents + entry.from_pool_cents), 0)
        from entry where entry.match_id = new.match_id
          and entry.photographer_id = new.photographer_id and entry.month > earlier.settled_in))
      into recoverable from (
        select past.settled_in, past.still_owed_cents
          + sum(past.recovered_cents) over (order by past.settled_in) as advanced
        from line past where past.match_id = new.match_id
          and past.photographer_id = new.photographer_id
          and past.settled_in < new.settled_in) earlier;

      if recovered < 0 or recovered <> least(parts, kept,
          greatest(kept + new.payout_cents + new.recovered_cents, recoverable)) then
        raise check_violation using constraint = 'loss_is_taken_back_in_order',
          message = 'the transaction would break the rule loss_is_taken_back_in_order';
      end if;
      return null;
    end $$;
    create constraint trigger loss_is_taken_back_in_order after insert on line
      initially deferred for each row when (new.payout_cents + new.recovered_cents < 0)
      execute function check_loss()
    """,
)

pub const line_has_a_transfer = db_rules.on_insert(
  "line_has_a_transfer",
  "line",
  """
    exists (select 1 from transfer where transfer.photographer_id = new.photographer_id
      and transfer.settled_in = new.settled_in)
    """,
)

pub const overpayment_is_withheld_once = db_rules.on_insert(
  "overpayment_is_withheld_once",
  "transfer",
  """
    new.to_pay_cents - new.overpaid_cents
      = (select sum(line.payout_cents) from line
        where line.photographer_id = new.photographer_id and line.settled_in = new.settled_in)
      - coalesce((select earlier.overpaid_cents from transfer earlier
        where earlier.photographer_id = new.photographer_id
          and earlier.settled_in < new.settled_in
        order by earlier.settled_in desc limit 1), 0)
    """,
)
