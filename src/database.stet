// The migrations, in order. database/rules.stet has the rules that are in force.
import server/db
import server/db_rules
import server/idempotency_sql
import ./database/dropped_rules
import ./database/rules

pub type Migrations {}

// At startup the server runs any of these that it hasn't run before. To change a table, add a step
// at the end, and never edit one that has run.
pub Migrations is db.Schema {
  steps = [
    db.app_id("ba6ebe63a435ccfa"),
    idempotency_sql.create_table,
    db.step(
      "create_account",
      """
        create table account (
          id bigserial primary key,
          name text not null,
          role text not null check (role in ('client', 'photographer', 'editor', 'treasurer')),
          token_hash bytea unique);
        insert into account (name, role) values ('admin', 'treasurer')
        """,
    ),
    db.step(
      "create_match",
      """
        create table match (
          id bigserial primary key,
          name text not null,
          played_on date not null);
        create table assignment (
          match_id bigint not null references match,
          photographer_id bigint not null references account,
          primary key (match_id, photographer_id));
        create index assignment_by_photographer on assignment (photographer_id, match_id)
        """,
    ),
    db.step(
      "create_picture",
      """
        create table picture (
          id bigserial primary key,
          match_id bigint not null,
          photographer_id bigint not null,
          caption text not null,
          foreign key (match_id, photographer_id) references assignment);
        create index picture_by_match on picture (match_id, id);
        create index picture_by_photographer on picture (photographer_id, id)
        """,
    ),
    db.step(
      "create_pool_member",
      """
        create table pool_member (
          match_id bigint not null,
          photographer_id bigint not null,
          shares bigint not null check (shares > 0),
          primary key (match_id, photographer_id),
          foreign key (match_id, photographer_id) references assignment)
        """,
    ),
    db.step(
      "create_advance",
      """
        create table advance (
          id bigserial primary key,
          match_id bigint not null,
          photographer_id bigint not null,
          cents bigint not null check (cents > 0),
          foreign key (match_id, photographer_id) references assignment);
        create index advance_by_match on advance (match_id, photographer_id);
        create index advance_by_photographer on advance (photographer_id, id)
        """,
    ),
    // A month is text, such as 2027-01, which sorts by time. A receipt with a picture is a sale,
    // and one without is a subscription's fee.
    db.step(
      "create_receipt",
      """
        create table receipt (
          id bigserial primary key,
          client_id bigint not null references account,
          month text not null,
          picture_id bigint references picture,
          cents bigint not null check (cents > 0));
        create unique index one_fee_a_month on receipt (client_id, month) where picture_id is null;
        create index receipt_by_client on receipt (client_id, id)
        """,
    ),
    db.step(
      "create_picture_use",
      """
        create table picture_use (
          id bigserial primary key,
          client_id bigint not null references account,
          picture_id bigint not null references picture,
          kind text not null,
          weight bigint not null check (weight > 0),
          used_on date not null,
          month text not null check (month = to_char(used_on, 'YYYY-MM')));
        create index use_by_month on picture_use (client_id, month, picture_id);
        create index use_by_client on picture_use (client_id, id)
        """,
    ),
    // An allocation keeps its picture's credit, which an editor may correct later.
    db.step(
      "create_settlement",
      """
        create table settlement (
          month text primary key,
          commission_basis_points bigint not null,
          receipts_cents bigint not null,
          payout_cents bigint not null,
          recovered_cents bigint not null,
          commission_cents bigint not null,
          unused_cents bigint not null,
          settled_at timestamptz not null default now(),
          check (receipts_cents = payout_cents + recovered_cents + commission_cents + unused_cents));

        alter table receipt add column settled_in text references settlement;
        create index receipt_by_settlement on receipt (settled_in, month);

        create table allocation (
          receipt_id bigint not null references receipt,
          picture_id bigint not null references picture,
          settled_in text not null references settlement,
          match_id bigint not null,
          photographer_id bigint not null,
          weight bigint not null,
          cents bigint not null check (cents >= 0),
          primary key (receipt_id, picture_id));
        create index allocation_by_photographer on allocation (photographer_id, settled_in, match_id);

        create table line (
          settled_in text not null references settlement,
          match_id bigint not null,
          photographer_id bigint not null,
          earned_cents bigint not null,
          commission_cents bigint not null,
          to_pool_cents bigint not null,
          from_pool_cents bigint not null,
          recovered_cents bigint not null check (recovered_cents >= 0),
          payout_cents bigint not null check (payout_cents >= 0),
          still_owed_cents bigint not null,
          primary key (settled_in, match_id, photographer_id),
          foreign key (match_id, photographer_id) references assignment,
          check (payout_cents
            = earned_cents - commission_cents - to_pool_cents + from_pool_cents - recovered_cents));
        create index line_by_match on line (match_id, photographer_id);
        create index line_by_photographer on line (photographer_id, settled_in)
        """,
    ),
    rules.settlement_is_final,
    rules.settlement_is_kept,
    rules.allocation_is_final,
    rules.allocation_is_kept,
    rules.line_is_final,
    rules.line_is_kept,
    rules.settled_receipt_is_final,
    rules.settled_receipt_is_kept,
    rules.use_is_final,
    dropped_rules.use_comes_before_settlement,
    dropped_rules.settled_use_is_kept,
    dropped_rules.recovered_was_advanced,
    rules.settlement_adds_up,
    dropped_rules.allocation_was_used,
    dropped_rules.receipt_is_allocated,

    // Totals alone would let money be saved under the wrong match, or moved to the cooperative.
    // These also leave no line that could be added to a settled month.
    db.step(
      "check_line_amounts",
      """
        alter table line add constraint line_has_real_amounts check (
          commission_cents between 0 and earned_cents
            and to_pool_cents in (0, earned_cents - commission_cents)
            and from_pool_cents >= 0
            and earned_cents + from_pool_cents > 0)
        """,
    ),
    dropped_rules.line_was_earned,
    rules.pool_is_paid_out,
    dropped_rules.unused_is_idle_fees,
    dropped_rules.allocation_was_used_by_weight,
    db_rules.drop("allocation_was_used"),
    rules.allocation_follows_credit,
    dropped_rules.line_follows_terms,
    dropped_rules.pool_follows_shares,
    dropped_rules.advance_is_repaid_first,
    dropped_rules.match_recovers_only_advances,
    db_rules.drop("recovered_was_advanced").ignorable(),
    db.step(
      "advance_outlasts_assignment",
      """
        alter table advance drop constraint advance_match_id_photographer_id_fkey,
          add foreign key (match_id) references match,
          add foreign key (photographer_id) references account
        """,
    ).ignorable(),
    db.step(
      "line_outlasts_assignment",
      """
        alter table line drop constraint line_match_id_photographer_id_fkey,
          add foreign key (match_id) references match,
          add foreign key (photographer_id) references account
        """,
    ).ignorable(),

    // An older build would give the cooperative every waiting fee, so it must not start.
    db.step(
      "add_waiting_cents",
      "alter table settlement add column waiting_cents bigint not null default 0",
    ).block_rollback(),

    // A settlement keeps the treasurer's word, since only that lets a receipt go to no picture.
    db.step(
      "add_unused_fees",
      "alter table settlement add column unused_fees bigint[] not null default array[]::bigint[]",
    ),
    rules.unused_was_named,

    // An older build would let a revoked ADMIN_TOKEN in again, so it must not start.
    db.step(
      "add_accepts_admin_token",
      """
        alter table account add column accepts_admin_token boolean not null default false
          check (id = 1 or not accepts_admin_token);
        update account set accepts_admin_token = true where id = 1
        """,
    ).block_rollback(),

    // A line is the sum of its entries, one for each month whose receipts it counts. So what has
    // been counted for a month is the sum of that month's entries, in any settlement. An older
    // build would save none, so it must not start.
    db.step(
      "create_entry",
      """
        create table entry (
          settled_in text not null,
          month text not null references settlement check (month <= settled_in),
          match_id bigint not null,
          photographer_id bigint not null,
          earned_cents bigint not null,
          commission_cents bigint not null,
          to_pool_cents bigint not null,
          from_pool_cents bigint not null,
          primary key (settled_in, match_id, photographer_id, month),
          foreign key (settled_in, match_id, photographer_id) references line);
        create index entry_by_month on entry (month, match_id, photographer_id);
        alter table line add column correction_cents bigint not null default 0
        """,
    ).block_rollback(),
    rules.entry_is_final,
    rules.entry_is_kept,
    dropped_rules.line_is_its_entries,
    db.step(
      "fill_entry",
      """
        insert into entry select settled_in, settled_in, match_id, photographer_id,
          earned_cents, commission_cents, to_pool_cents, from_pool_cents from line
        """,
    ),

    // What the treasurer sends each photographer who has a line, and what's left to withhold.
    db.step(
      "create_transfer",
      """
        create table transfer (
          settled_in text not null references settlement,
          photographer_id bigint not null references account,
          to_pay_cents bigint not null,
          overpaid_cents bigint not null,
          primary key (photographer_id, settled_in),
          check (least(to_pay_cents, overpaid_cents) = 0));
        insert into transfer select settled_in, photographer_id, sum(payout_cents), 0 from line
          group by settled_in, photographer_id
        """,
    ).block_rollback(),
    rules.transfer_is_final,
    rules.transfer_is_kept,
    rules.line_has_a_transfer,
    rules.overpayment_is_withheld_once,

    // A line with a correction mixes months, and may be negative. So the terms are compared with
    // what has been counted for each month: the settlement's own, and each one that it reworks.
    db.step(
      "add_reworked",
      """
        alter table settlement add column reworked text[] not null default array[]::text[],
          add column saved_by bigint;
        alter table settlement alter column saved_by set default txid_current()
        """,
    ),
    rules.entry_comes_with_its_settlement,
    db.step(
      "check_entry_amounts",
      """
        alter table entry add constraint entry_has_real_amounts check (month < settled_in
          or commission_cents between 0 and earned_cents
            and to_pool_cents in (0, earned_cents - commission_cents)
            and from_pool_cents >= 0
            and earned_cents + from_pool_cents > 0);
        alter table line drop constraint line_has_real_amounts,
          drop constraint line_recovered_cents_check, drop constraint line_payout_cents_check
        """,
    ),
    rules.line_follows_terms_by_month,
    db_rules.drop("line_follows_terms"),
    rules.pool_follows_shares_by_month,
    db_rules.drop("pool_follows_shares"),
    dropped_rules.advance_is_repaid_first_undone_last,
    db_rules.drop("advance_is_repaid_first"),

    // A month is in `reopened` until the next settlement, which reworks it. That adds allocations
    // that hold just the differences, and name the month in `reworked`. So a receipt's latest
    // division is the sum of its allocations. An older build would show each as a division.
    db.step(
      "create_reopened",
      "create table reopened (month text primary key references settlement)",
    ),
    db.step(
      "allow_reallocations",
      """
        alter table allocation add column reworked text,
          drop constraint allocation_cents_check,
          add constraint allocation_cents_check check (cents >= 0 or reworked is not null),
          drop constraint allocation_pkey,
          add constraint allocation_pkey
            primary key (receipt_id, picture_id, settled_in, match_id, photographer_id)
        """,
    ).block_rollback(),
    rules.settlement_closes_reopened,

    // Rules are checked in this order. The next two come before the others that read uses, so that
    // a client is given their message.
    rules.use_is_reported_while_open,
    db_rules.drop("use_comes_before_settlement"),
    rules.use_is_withdrawn_while_open,
    db_rules.drop("settled_use_is_kept"),
    rules.receipt_is_allocated_for_good,
    db_rules.drop("receipt_is_allocated"),
    rules.unused_is_idle_fees_less_reworked,
    db_rules.drop("unused_is_idle_fees"),
    rules.line_was_earned_by_month,
    db_rules.drop("line_was_earned"),
    rules.allocation_was_used_by_weight_if_closed,
    db_rules.drop("allocation_was_used_by_weight"),
    rules.rework_follows_credit,

    // A removed picture keeps its row, since uses, sales and statements may refer to it. Its
    // `is_listed` is null. An older build would list it again, so it must not start.
    db.step(
      "add_is_listed",
      "alter table picture add column is_listed boolean default true check (is_listed)",
    ).block_rollback(),
    // A foreign key asks nothing of a row that has a null in it. So with `is_listed` in the key,
    // only a listed picture needs its assignment. `is_current` is just there to match that column.
    db.step(
      "add_is_current",
      """
        alter table assignment add column is_current boolean not null default true check (is_current),
          add unique (match_id, photographer_id, is_current)
        """,
    ),
    db.step(
      "removed_picture_outlasts_assignment",
      """
        alter table picture drop constraint picture_match_id_photographer_id_fkey,
          add constraint picture_match_id_photographer_id_fkey
            foreign key (match_id, photographer_id, is_listed)
            references assignment (match_id, photographer_id, is_current)
        """,
    ),
    dropped_rules.removed_picture_is_final,
    rules.removed_picture_is_kept,
    rules.use_needs_listed_picture,
    rules.sale_needs_listed_picture,
    rules.excess_is_given_back,
    rules.edited_advance_covers_recovered,
    db_rules.drop("match_recovers_only_advances"),
    rules.line_is_its_entries_or_gives_back,
    db_rules.drop("line_is_its_entries"),
    rules.advance_is_repaid_first_or_given_back,
    db.step(
      "index_entry_by_match",
      "create index concurrently if not exists entry_by_match on entry (match_id, photographer_id, month)",
    ),
    rules.loss_is_taken_back_in_order,
    db_rules.drop("advance_is_repaid_first_undone_last"),
    rules.removed_picture_stays_removed,
    db_rules.drop("removed_picture_is_final"),
  ]
}
