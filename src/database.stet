// The tables, and the rules that the database keeps whichever program writes to it.
import server/db
import server/db_rules
import server/idempotency_sql
import ./database/dropped_rules

pub type Migrations {}

// At startup the server runs any of these that it hasn't run before. To change a table, add a step
// at the end, and never edit one that has run.
pub Migrations is db.Schema {
  steps = [
    db.app_id("ba6ebe63a435ccfa"),
    idempotency_sql.create_table,
    db.step(
      "create_account",
      """
        create table account (
          id bigserial primary key,
          name text not null,
          role text not null check (role in ('client', 'photographer', 'editor', 'treasurer')),
          token_hash bytea unique);
        insert into account (name, role) values ('admin', 'treasurer')
        """,
    ),
    db.step(
      "create_match",
      """
        create table match (
          id bigserial primary key,
          name text not null,
          played_on date not null);
        create table assignment (
          match_id bigint not null references match,
          photographer_id bigint not null references account,
          primary key (match_id, photographer_id));
        create index assignment_by_photographer on assignment (photographer_id, match_id)
        """,
    ),
    db.step(
      "create_picture",
      """
        create table picture (
          id bigserial primary key,
          match_id bigint not null,
          photographer_id bigint not null,
          caption text not null,
          foreign key (match_id, photographer_id) references assignment);
        create index picture_by_match on picture (match_id, id);
        create index picture_by_photographer on picture (photographer_id, id)
        """,
    ),
    db.step(
      "create_pool_member",
      """
        create table pool_member (
          match_id bigint not null,
          photographer_id bigint not null,
          shares bigint not null check (shares > 0),
          primary key (match_id, photographer_id),
          foreign key (match_id, photographer_id) references assignment)
        """,
    ),
    db.step(
      "create_advance",
      """
        create table advance (
          id bigserial primary key,
          match_id bigint not null,
          photographer_id bigint not null,
          cents bigint not null check (cents > 0),
          foreign key (match_id, photographer_id) references assignment);
        create index advance_by_match on advance (match_id, photographer_id);
        create index advance_by_photographer on advance (photographer_id, id)
        """,
    ),
    // A month is text, such as 2027-01, which sorts by time. A receipt with a picture is a sale,
    // and one without is a subscription's fee.
    db.step(
      "create_receipt",
      """
        create table receipt (
          id bigserial primary key,
          client_id bigint not null references account,
          month text not null,
          picture_id bigint references picture,
          cents bigint not null check (cents > 0));
        create unique index one_fee_a_month on receipt (client_id, month) where picture_id is null;
        create index receipt_by_client on receipt (client_id, id)
        """,
    ),
    db.step(
      "create_picture_use",
      """
        create table picture_use (
          id bigserial primary key,
          client_id bigint not null references account,
          picture_id bigint not null references picture,
          kind text not null,
          weight bigint not null check (weight > 0),
          used_on date not null,
          month text not null check (month = to_char(used_on, 'YYYY-MM')));
        create index use_by_month on picture_use (client_id, month, picture_id);
        create index use_by_client on picture_use (client_id, id)
        """,
    ),
    // An allocation keeps its picture's credit, which an editor may correct later.
    db.step(
      "create_settlement",
      """
        create table settlement (
          month text primary key,
          commission_basis_points bigint not null,
          receipts_cents bigint not null,
          payout_cents bigint not null,
          recovered_cents bigint not null,
          commission_cents bigint not null,
          unused_cents bigint not null,
          settled_at timestamptz not null default now(),
          check (receipts_cents = payout_cents + recovered_cents + commission_cents + unused_cents));

        alter table receipt add column settled_in text references settlement;
        create index receipt_by_settlement on receipt (settled_in, month);

        create table allocation (
          receipt_id bigint not null references receipt,
          picture_id bigint not null references picture,
          settled_in text not null references settlement,
          match_id bigint not null,
          photographer_id bigint not null,
          weight bigint not null,
          cents bigint not null check (cents >= 0),
          primary key (receipt_id, picture_id));
        create index allocation_by_photographer on allocation (photographer_id, settled_in, match_id);

        create table line (
          settled_in text not null references settlement,
          match_id bigint not null,
          photographer_id bigint not null,
          earned_cents bigint not null,
          commission_cents bigint not null,
          to_pool_cents bigint not null,
          from_pool_cents bigint not null,
          recovered_cents bigint not null check (recovered_cents >= 0),
          payout_cents bigint not null check (payout_cents >= 0),
          still_owed_cents bigint not null,
          primary key (settled_in, match_id, photographer_id),
          foreign key (match_id, photographer_id) references assignment,
          check (payout_cents
            = earned_cents - commission_cents - to_pool_cents + from_pool_cents - recovered_cents));
        create index line_by_match on line (match_id, photographer_id);
        create index line_by_photographer on line (photographer_id, settled_in)
        """,
    ),

    // What has been settled is final.
    db_rules.on_update("settlement_is_final", "settlement", "false"),
    db_rules.on_delete("settlement_is_kept", "settlement", "false"),
    db_rules.on_update("allocation_is_final", "allocation", "false"),
    db_rules.on_delete("allocation_is_kept", "allocation", "false"),
    db_rules.on_update("line_is_final", "line", "false"),
    db_rules.on_delete("line_is_kept", "line", "false"),
    db_rules.on_update("settled_receipt_is_final", "receipt", "old.settled_in is null"),
    db_rules.on_delete(
      "settled_receipt_is_kept",
      "receipt",
      "old.settled_in is null",
      message: "That receipt has been settled.",
    ),
    db_rules.on_update("use_is_final", "picture_use", "false"),
    dropped_rules.use_comes_before_settlement,
    dropped_rules.settled_use_is_kept,
    dropped_rules.recovered_was_advanced,
    // The sums are proved, but loading and saving them isn't. So the database checks what's saved.
    db_rules.always(
      "settlement_adds_up",
      "settlement",
      """
        receipts_cents = (select coalesce(sum(cents), 0) from receipt
            where receipt.settled_in = settlement.month)
          and payout_cents = (select coalesce(sum(line.payout_cents), 0) from line
            where line.settled_in = settlement.month)
          and recovered_cents = (select coalesce(sum(line.recovered_cents), 0) from line
            where line.settled_in = settlement.month)
          and commission_cents = (select coalesce(sum(line.commission_cents), 0) from line
            where line.settled_in = settlement.month)
        """,
    ),
    dropped_rules.allocation_was_used,
    dropped_rules.receipt_is_allocated,

    // Totals alone would let money be saved under the wrong match, or moved to the cooperative.
    // These also leave no line that could be added to a settled month.
    db.step(
      "check_line_amounts",
      """
        alter table line add constraint line_has_real_amounts check (
          commission_cents between 0 and earned_cents
            and to_pool_cents in (0, earned_cents - commission_cents)
            and from_pool_cents >= 0
            and earned_cents + from_pool_cents > 0)
        """,
    ),
    dropped_rules.line_was_earned,
    db_rules.always(
      "pool_is_paid_out",
      "settlement",
      """
        not exists (select 1 from line where line.settled_in = settlement.month
          group by line.match_id having sum(line.to_pool_cents) <> sum(line.from_pool_cents))
        """,
    ),
    dropped_rules.unused_is_idle_fees,
    dropped_rules.allocation_was_used_by_weight,
    db_rules.drop("allocation_was_used"),

    // Credits, agreements and advances may change later, so they're compared as a month is saved.
    // As a step of db_rules, the first would make all editors take turns to add pictures.
    db.step(
      "allocation_follows_credit",
      """
        create function check_credits() returns trigger language plpgsql as $$ begin
          if exists (select 1 from added where (added.match_id, added.photographer_id) <>
              (select picture.match_id, picture.photographer_id from picture
                where picture.id = added.picture_id)) then
            raise check_violation using constraint = 'allocation_follows_credit',
              message = 'the transaction would break the rule allocation_follows_credit';
          end if;
          return null;
        end $$;
        create trigger allocation_follows_credit after insert on allocation
          referencing new table as added for each statement execute function check_credits()
        """,
    ),
    dropped_rules.line_follows_terms,
    dropped_rules.pool_follows_shares,
    dropped_rules.advance_is_repaid_first,
    dropped_rules.match_recovers_only_advances,
    db_rules.drop("recovered_was_advanced").ignorable(),
    db.step(
      "advance_outlasts_assignment",
      """
        alter table advance drop constraint advance_match_id_photographer_id_fkey,
          add foreign key (match_id) references match,
          add foreign key (photographer_id) references account
        """,
    ).ignorable(),
    db.step(
      "line_outlasts_assignment",
      """
        alter table line drop constraint line_match_id_photographer_id_fkey,
          add foreign key (match_id) references match,
          add foreign key (photographer_id) references account
        """,
    ).ignorable(),

    // An older build would give the cooperative every waiting fee, so it must not start.
    db.step(
      "add_waiting_cents",
      "alter table settlement add column waiting_cents bigint not null default 0",
    ).block_rollback(),

    // A settlement keeps the treasurer's word, since only that lets a receipt go to no picture.
    db.step(
      "add_unused_fees",
      "alter table settlement add column unused_fees bigint[] not null default array[]::bigint[]",
    ),
    db_rules.on_insert(
      "unused_was_named",
      "settlement",
      """
        not exists (select 1 from receipt where receipt.settled_in = new.month
          and not exists (select 1 from allocation where allocation.receipt_id = receipt.id)
          and receipt.id not in (select unnest(new.unused_fees)))
        """,
    ),

    // An older build would let a revoked ADMIN_TOKEN in again, so it must not start.
    db.step(
      "add_accepts_admin_token",
      """
        alter table account add column accepts_admin_token boolean not null default false
          check (id = 1 or not accepts_admin_token);
        update account set accepts_admin_token = true where id = 1
        """,
    ).block_rollback(),

    // A line is the sum of its entries, one for each month whose receipts it counts. So what has
    // been counted for a month is the sum of that month's entries, in any settlement. An older
    // build would save none, so it must not start.
    db.step(
      "create_entry",
      """
        create table entry (
          settled_in text not null,
          month text not null references settlement check (month <= settled_in),
          match_id bigint not null,
          photographer_id bigint not null,
          earned_cents bigint not null,
          commission_cents bigint not null,
          to_pool_cents bigint not null,
          from_pool_cents bigint not null,
          primary key (settled_in, match_id, photographer_id, month),
          foreign key (settled_in, match_id, photographer_id) references line);
        create index entry_by_month on entry (month, match_id, photographer_id);
        alter table line add column correction_cents bigint not null default 0
        """,
    ).block_rollback(),
    db_rules.on_update("entry_is_final", "entry", "false"),
    db_rules.on_delete("entry_is_kept", "entry", "false"),
    dropped_rules.line_is_its_entries,
    db.step(
      "fill_entry",
      """
        insert into entry select settled_in, settled_in, match_id, photographer_id,
          earned_cents, commission_cents, to_pool_cents, from_pool_cents from line
        """,
    ),

    // What the treasurer sends each photographer who has a line, and what's left to withhold.
    db.step(
      "create_transfer",
      """
        create table transfer (
          settled_in text not null references settlement,
          photographer_id bigint not null references account,
          to_pay_cents bigint not null,
          overpaid_cents bigint not null,
          primary key (photographer_id, settled_in),
          check (least(to_pay_cents, overpaid_cents) = 0));
        insert into transfer select settled_in, photographer_id, sum(payout_cents), 0 from line
          group by settled_in, photographer_id
        """,
    ).block_rollback(),
    db_rules.on_update("transfer_is_final", "transfer", "false"),
    db_rules.on_delete("transfer_is_kept", "transfer", "false"),
    db_rules.on_insert(
      "line_has_a_transfer",
      "line",
      """
        exists (select 1 from transfer where transfer.photographer_id = new.photographer_id
          and transfer.settled_in = new.settled_in)
        """,
    ),
    db_rules.on_insert(
      "overpayment_is_withheld_once",
      "transfer",
      """
        new.to_pay_cents - new.overpaid_cents
          = (select sum(line.payout_cents) from line
            where line.photographer_id = new.photographer_id and line.settled_in = new.settled_in)
          - coalesce((select earlier.overpaid_cents from transfer earlier
            where earlier.photographer_id = new.photographer_id
              and earlier.settled_in < new.settled_in
            order by earlier.settled_in desc limit 1), 0)
        """,
    ),

    // A line with a correction mixes months, and may be negative. So the terms are compared with
    // what has been counted for each month: the settlement's own, and each one that it reworks.
    db.step(
      "add_reworked",
      """
        alter table settlement add column reworked text[] not null default array[]::text[],
          add column saved_by bigint;
        alter table settlement alter column saved_by set default txid_current()
        """,
    ),
    // A step of db_rules can't ask which transaction it's in.
    db.step(
      "entry_comes_with_its_settlement",
      """
        create function check_entries() returns trigger language plpgsql as $$ begin
          if exists (select 1 from added where not exists (select 1 from settlement
              where settlement.month = added.settled_in and settlement.saved_by = txid_current()
                and added.month = any(settlement.reworked || settlement.month))) then
            raise check_violation using constraint = 'entry_comes_with_its_settlement',
              message = 'the transaction would break the rule entry_comes_with_its_settlement';
          end if;
          return null;
        end $$;
        create trigger entry_comes_with_its_settlement after insert on entry
          referencing new table as added for each statement execute function check_entries()
        """,
    ),
    db.step(
      "check_entry_amounts",
      """
        alter table entry add constraint entry_has_real_amounts check (month < settled_in
          or commission_cents between 0 and earned_cents
            and to_pool_cents in (0, earned_cents - commission_cents)
            and from_pool_cents >= 0
            and earned_cents + from_pool_cents > 0);
        alter table line drop constraint line_has_real_amounts,
          drop constraint line_recovered_cents_check, drop constraint line_payout_cents_check
        """,
    ),
    db_rules.on_insert(
      "line_follows_terms_by_month",
      "settlement",
      """
        not exists (select 1 from entry where entry.month = any(new.reworked || new.month)
          group by entry.month, entry.match_id, entry.photographer_id
          having not (
            sum(entry.commission_cents) = div(sum(entry.earned_cents) * (
                select terms.commission_basis_points from settlement terms
                where terms.month = entry.month), 10000)
              and case when exists (select 1 from pool_member pooled
                  where pooled.match_id = entry.match_id
                    and pooled.photographer_id = entry.photographer_id)
                then sum(entry.to_pool_cents) = sum(entry.earned_cents - entry.commission_cents)
                else sum(entry.to_pool_cents) = 0 and sum(entry.from_pool_cents) = 0 end))
        """,
    ),
    db_rules.drop("line_follows_terms"),
    db_rules.on_insert(
      "pool_follows_shares_by_month",
      "settlement",
      """
        not exists (
          select 1 from (
            select pooled.shares, pot.pool,
              sum(pooled.shares) over (partition by pot.month, pot.match_id) as all_shares,
              (select coalesce(sum(own.from_pool_cents), 0) from entry own
                where own.month = pot.month and own.match_id = pot.match_id
                  and own.photographer_id = pooled.photographer_id) as cents
            from (
              select entry.month, entry.match_id, sum(entry.to_pool_cents) as pool from entry
              where entry.month = any(new.reworked || new.month)
              group by entry.month, entry.match_id) pot
            join pool_member pooled on pooled.match_id = pot.match_id) part
          where abs(part.cents * part.all_shares - part.pool * part.shares) >= part.all_shares)
        """,
    ),
    db_rules.drop("pool_follows_shares"),
    dropped_rules.advance_is_repaid_first_undone_last,
    db_rules.drop("advance_is_repaid_first"),

    // A month is in `reopened` until the next settlement, which reworks it. That adds allocations
    // that hold just the differences, and name the month in `reworked`. So a receipt's latest
    // division is the sum of its allocations. An older build would show each as a division.
    db.step(
      "create_reopened",
      "create table reopened (month text primary key references settlement)",
    ),
    db.step(
      "allow_reallocations",
      """
        alter table allocation add column reworked text,
          drop constraint allocation_cents_check,
          add constraint allocation_cents_check check (cents >= 0 or reworked is not null),
          drop constraint allocation_pkey,
          add constraint allocation_pkey
            primary key (receipt_id, picture_id, settled_in, match_id, photographer_id)
        """,
    ).block_rollback(),
    db_rules.on_insert(
      "settlement_closes_reopened",
      "settlement",
      "not exists (select 1 from reopened)",
    ),
    // Rules are checked in this order. These two come before the others that read uses, so that a
    // client is given their message.
    db_rules.on_insert(
      "use_is_reported_while_open",
      "picture_use",
      """
        not exists (select 1 from receipt fee where fee.client_id = new.client_id
          and fee.month = new.month and fee.picture_id is null and fee.settled_in is not null
          and not exists (select 1 from reopened where reopened.month = fee.settled_in))
        """,
      message: "Your fee for that month has been divided.",
    ),
    db_rules.drop("use_comes_before_settlement"),
    db_rules.on_delete(
      "use_is_withdrawn_while_open",
      "picture_use",
      """
        not exists (select 1 from receipt fee where fee.client_id = old.client_id
          and fee.month = old.month and fee.picture_id is null and fee.settled_in is not null
          and not exists (select 1 from reopened where reopened.month = fee.settled_in))
        """,
      message: "Your fee for that month has been divided.",
    ),
    db_rules.drop("settled_use_is_kept"),
    // A divided fee keeps a use, and an undivided one has a use only while its month is reopened.
    db_rules.always(
      "receipt_is_allocated_for_good",
      "receipt",
      """
        case when settled_in is null then true
          when exists (select 1 from allocation where allocation.receipt_id = receipt.id)
          then cents = (select sum(allocation.cents) from allocation
              where allocation.receipt_id = receipt.id)
            and (picture_id is not null or exists (select 1 from picture_use used
              where used.client_id = receipt.client_id and used.month = receipt.month))
          else picture_id is null
            and (exists (select 1 from reopened where reopened.month = receipt.settled_in)
              or not exists (select 1 from picture_use used
                where used.client_id = receipt.client_id and used.month = receipt.month)) end
        """,
    ),
    db_rules.drop("receipt_is_allocated"),
    db_rules.on_insert(
      "unused_is_idle_fees_less_reworked",
      "settlement",
      """
        new.unused_cents
          = (select coalesce(sum(fee.cents), 0) from receipt fee
            where fee.settled_in = new.month and fee.picture_id is null
              and not exists (select 1 from picture_use used
                where used.client_id = fee.client_id and used.month = fee.month))
          - (select coalesce(sum(entry.earned_cents), 0) from entry
            where entry.settled_in = new.month and entry.month < new.month)
        """,
    ),
    db_rules.drop("unused_is_idle_fees"),
    db_rules.on_insert(
      "line_was_earned_by_month",
      "settlement",
      """
        not exists (
          select 1 from (
            select coalesce(part.reworked, part.settled_in) as month, part.match_id,
              part.photographer_id, part.cents
            from allocation part where part.settled_in = new.month and part.receipt_id in (
              select receipt.id from receipt where receipt.settled_in = any(new.reworked || new.month))
            union all
            select entry.month, entry.match_id, entry.photographer_id, -entry.earned_cents
            from entry where entry.settled_in = new.month) amount
          group by amount.month, amount.match_id, amount.photographer_id
          having sum(amount.cents) <> 0)
        """,
    ),
    db_rules.drop("line_was_earned"),
    db_rules.always(
      "allocation_was_used_by_weight_if_closed",
      "receipt",
      """
        exists (select 1 from reopened where reopened.month = receipt.settled_in)
          or not exists (select 1
            from (
              select allocation.picture_id, sum(allocation.cents) as cents,
                sum(allocation.weight) as weight, sum(sum(allocation.weight)) over () as all_weights,
                bool_and(coalesce(allocation.reworked, allocation.settled_in) = receipt.settled_in)
                  as is_for_its_month
              from allocation where allocation.receipt_id = receipt.id
              group by allocation.picture_id
              having sum(allocation.weight) <> 0 or sum(allocation.cents) <> 0
                or count(allocation.reworked) = 0) part
            full join (
              select used.picture_id, sum(used.weight) as weight from picture_use used
              where used.client_id = receipt.client_id and used.month = receipt.month
                and receipt.settled_in is not null and receipt.picture_id is null
              group by used.picture_id
              union all
              select receipt.picture_id, 1
              where receipt.settled_in is not null and receipt.picture_id is not null) due
              on due.picture_id = part.picture_id
            where (part.is_for_its_month and part.weight = due.weight
              and abs(part.cents * part.all_weights - receipt.cents * part.weight) < part.all_weights)
              is not true)
        """,
    ),
    db_rules.drop("allocation_was_used_by_weight"),
    // A reallocation may take from an old credit, so it's the sum that has to follow the picture's.
    // Nothing else would keep allocations from being added to a month while it's reopened.
    db.step(
      "rework_follows_credit",
      """
        create or replace function check_credits() returns trigger language plpgsql as $$ begin
          if exists (select 1 from added where added.reworked is null
              and (added.match_id, added.photographer_id) <>
                (select picture.match_id, picture.photographer_id from picture
                  where picture.id = added.picture_id)) then
            raise check_violation using constraint = 'allocation_follows_credit',
              message = 'the transaction would break the rule allocation_follows_credit';
          end if;
          if exists (select 1 from (select distinct settled_in, reworked from added) part
              where (part.reworked is not null or part.settled_in in (select month from reopened))
                and not exists (select 1 from settlement where settlement.month = part.settled_in
                  and settlement.saved_by = txid_current()
                  and part.reworked = any(settlement.reworked))) then
            raise check_violation using constraint = 'allocation_comes_with_its_settlement',
              message = 'the transaction would break the rule allocation_comes_with_its_settlement';
          end if;
          return null;
        end $$;
        create function check_reworked_credits() returns trigger language plpgsql as $$ begin
          if exists (select 1 from allocation part
              where part.receipt_id in (select id from receipt where settled_in = any(new.reworked))
              group by part.receipt_id, part.picture_id, part.match_id, part.photographer_id
              having (sum(part.weight) <> 0 or sum(part.cents) <> 0)
                and (part.match_id, part.photographer_id) <>
                  (select picture.match_id, picture.photographer_id from picture
                    where picture.id = part.picture_id)) then
            raise check_violation using constraint = 'rework_follows_credit',
              message = 'the transaction would break the rule rework_follows_credit';
          end if;
          return null;
        end $$;
        create constraint trigger rework_follows_credit after insert on settlement
          initially deferred for each row when (cardinality(new.reworked) > 0)
          execute function check_reworked_credits()
        """,
    ),

    // A removed picture keeps its row, since uses, sales and statements may refer to it. Its
    // `is_listed` is null. An older build would list it again, so it must not start.
    db.step(
      "add_is_listed",
      "alter table picture add column is_listed boolean default true check (is_listed)",
    ).block_rollback(),
    // A foreign key asks nothing of a row that has a null in it. So with `is_listed` in the key,
    // only a listed picture needs its assignment. `is_current` is just there to match that column.
    db.step(
      "add_is_current",
      """
        alter table assignment add column is_current boolean not null default true check (is_current),
          add unique (match_id, photographer_id, is_current)
        """,
    ),
    db.step(
      "removed_picture_outlasts_assignment",
      """
        alter table picture drop constraint picture_match_id_photographer_id_fkey,
          add constraint picture_match_id_photographer_id_fkey
            foreign key (match_id, photographer_id, is_listed)
            references assignment (match_id, photographer_id, is_current)
        """,
    ),
    dropped_rules.removed_picture_is_final,
    db_rules.on_delete("removed_picture_is_kept", "picture", "old.is_listed is not null"),
    // Without the lock, a use that began first could be saved after a removal has been answered.
    // It's shared, and taken at the commit, so clients don't wait for each other.
    db.step(
      "use_needs_listed_picture",
      """
        create function check_listed() returns trigger language plpgsql as $$ begin
          perform 1 from picture where picture.id = new.picture_id and picture.is_listed for share;
          if not found then
            raise check_violation using constraint = 'picture_is_listed',
              message = 'the transaction would break the rule picture_is_listed';
          end if;
          return null;
        end $$;
        create constraint trigger use_needs_listed_picture after insert on picture_use
          initially deferred for each row execute function check_listed()
        """,
    ),
    db.step(
      "sale_needs_listed_picture",
      """
        create constraint trigger sale_needs_listed_picture after insert on receipt
          initially deferred for each row when (new.picture_id is not null)
          execute function check_listed()
        """,
    ),

    // Any advance may be removed, so too much may stand recovered until the next settlement. An
    // older build wouldn't give that back, so it must not start.
    db_rules.on_insert(
      "excess_is_given_back",
      "settlement",
      """
        not exists (select 1 from line where line.recovered_cents <> 0
          group by line.match_id, line.photographer_id
          having sum(line.recovered_cents) > (select coalesce(sum(cents), 0) from advance
            where advance.match_id = line.match_id and advance.photographer_id = line.photographer_id))
        """,
    ).block_rollback(),
    db_rules.on_update(
      "edited_advance_covers_recovered",
      "advance",
      """
        (select coalesce(sum(recovered_cents), 0) from line
          where line.match_id = old.match_id and line.photographer_id = old.photographer_id)
        <= (select coalesce(sum(kept.cents), 0) from advance kept
          where kept.match_id = old.match_id and kept.photographer_id = old.photographer_id)
        """,
    ),
    db_rules.drop("match_recovers_only_advances"),
    // A line that only gives something back has no entries.
    db_rules.on_insert(
      "line_is_its_entries_or_gives_back",
      "line",
      """
        (select (count(*) > 0 or new.recovered_cents < 0)
            and coalesce(sum(entry.earned_cents), 0) = new.earned_cents
            and coalesce(sum(entry.commission_cents), 0) = new.commission_cents
            and coalesce(sum(entry.to_pool_cents), 0) = new.to_pool_cents
            and coalesce(sum(entry.from_pool_cents), 0) = new.from_pool_cents
            and coalesce(sum(case when entry.month = entry.settled_in then 0 else entry.earned_cents
                - entry.commission_cents - entry.to_pool_cents + entry.from_pool_cents end), 0)
              = new.correction_cents
          from entry where entry.settled_in = new.settled_in and entry.match_id = new.match_id
            and entry.photographer_id = new.photographer_id)
        """,
    ),
    db_rules.drop("line_is_its_entries"),
    db_rules.on_insert(
      "advance_is_repaid_first_or_given_back",
      "line",
      """
        (new.payout_cents + new.recovered_cents < 0
            or least(new.payout_cents, new.still_owed_cents) = 0)
          and new.still_owed_cents
            = (select coalesce(sum(cents), 0) from advance
              where advance.match_id = new.match_id and advance.photographer_id = new.photographer_id)
            - (select sum(own.recovered_cents) from line own
              where own.match_id = new.match_id and own.photographer_id = new.photographer_id)
        """,
    ),
    db.step(
      "index_entry_by_match",
      "create index concurrently if not exists entry_by_match on entry (match_id, photographer_id, month)",
    ),
    // A negative part leaves as much recovered as it can. That's no more than all of the parts,
    // what stood recovered, or the advances. If it takes back any payout, it's also no more than an
    // earlier line's advances and the parts of all months since. As a step of db_rules, this would
    // slow every line.
    db.step(
      "loss_is_taken_back_in_order",
      """
        create function check_loss() returns trigger language plpgsql as $$
        declare recovered numeric; parts numeric; kept numeric; recoverable numeric;
        begin
          select sum(own.recovered_cents), sum(own.recovered_cents + own.payout_cents)
          into recovered, parts from line own
          where own.match_id = new.match_id and own.photographer_id = new.photographer_id;
          kept := least(recovered - new.recovered_cents, recovered + new.still_owed_cents);

          select min(earlier.advanced + (
            select coalesce(sum(entry.earned_cents - entry.commission_cents
              - entry.to_pool_cents + entry.from_pool_cents), 0)
            from entry where entry.match_id = new.match_id
              and entry.photographer_id = new.photographer_id and entry.month > earlier.settled_in))
          into recoverable from (
            select past.settled_in, past.still_owed_cents
              + sum(past.recovered_cents) over (order by past.settled_in) as advanced
            from line past where past.match_id = new.match_id
              and past.photographer_id = new.photographer_id
              and past.settled_in < new.settled_in) earlier;

          if recovered < 0 or recovered <> least(parts, kept,
              greatest(kept + new.payout_cents + new.recovered_cents, recoverable)) then
            raise check_violation using constraint = 'loss_is_taken_back_in_order',
              message = 'the transaction would break the rule loss_is_taken_back_in_order';
          end if;
          return null;
        end $$;
        create constraint trigger loss_is_taken_back_in_order after insert on line
          initially deferred for each row when (new.payout_cents + new.recovered_cents < 0)
          execute function check_loss()
        """,
    ),
    db_rules.drop("advance_is_repaid_first_undone_last"),

    // A removed picture may be corrected, but it isn't listed again, and it keeps its id.
    db_rules.on_update(
      "removed_picture_stays_removed",
      "picture",
      "old.is_listed is not null or new.is_listed is null and new.id = old.id",
    ),
    db_rules.drop("removed_picture_is_final"),
  ]
}
