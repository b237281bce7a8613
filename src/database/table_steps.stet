// The migrations that made and altered the tables, oldest first. Later ones undo parts of earlier
// ones, so read tables.sql for the tables as they are today.
import server/db

pub const create_account = db.step(
  "create_account",
  """
    create table account (
      id bigserial primary key,
      name text not null,
      role text not null check (role in ('client', 'photographer', 'editor', 'treasurer')),
      token_hash bytea unique);
    insert into account (name, role) values ('admin', 'treasurer')
    """,
)

pub const create_match = db.step(
  "create_match",
  """
    create table match (
      id bigserial primary key,
      name text not null,
      played_on date not null);
    create table assignment (
      match_id bigint not null references match,
      photographer_id bigint not null references account,
      primary key (match_id, photographer_id));
    create index assignment_by_photographer on assignment (photographer_id, match_id)
    """,
)

pub const create_picture = db.step(
  "create_picture",
  """
    create table picture (
      id bigserial primary key,
      match_id bigint not null,
      photographer_id bigint not null,
      caption text not null,
      foreign key (match_id, photographer_id) references assignment);
    create index picture_by_match on picture (match_id, id);
    create index picture_by_photographer on picture (photographer_id, id)
    """,
)

pub const create_pool_member = db.step(
  "create_pool_member",
  """
    create table pool_member (
      match_id bigint not null,
      photographer_id bigint not null,
      shares bigint not null check (shares > 0),
      primary key (match_id, photographer_id),
      foreign key (match_id, photographer_id) references assignment)
    """,
)

pub const create_advance = db.step(
  "create_advance",
  """
    create table advance (
      id bigserial primary key,
      match_id bigint not null,
      photographer_id bigint not null,
      cents bigint not null check (cents > 0),
      foreign key (match_id, photographer_id) references assignment);
    create index advance_by_match on advance (match_id, photographer_id);
    create index advance_by_photographer on advance (photographer_id, id)
    """,
)

pub const create_receipt = db.step(
  "create_receipt",
  """
    create table receipt (
      id bigserial primary key,
      client_id bigint not null references account,
      month text not null,
      picture_id bigint references picture,
      cents bigint not null check (cents > 0));
    create unique index one_fee_a_month on receipt (client_id, month) where picture_id is null;
    create index receipt_by_client on receipt (client_id, id)
    """,
)

pub const create_picture_use = db.step(
  "create_picture_use",
  """
    create table picture_use (
      id bigserial primary key,
      client_id bigint not null references account,
      picture_id bigint not null references picture,
      kind text not null,
      weight bigint not null check (weight > 0),
      used_on date not null,
      month text not null check (month = to_char(used_on, 'YYYY-MM')));
    create index use_by_month on picture_use (client_id, month, picture_id);
    create index use_by_client on picture_use (client_id, id)
    """,
)

pub const create_settlement = db.step(
  "create_settlement",
  """
    create table settlement (
      month text primary key,
      commission_basis_points bigint not null,
      receipts_cents bigint not null,
      payout_cents bigint not null,
      recovered_cents bigint not null,
      commission_cents bigint not null,
      unused_cents bigint not null,
      settled_at timestamptz not null default now(),
      check (receipts_cents = payout_cents + recovered_cents + commission_cents + unused_cents));

    alter table receipt add column settled_in text references settlement;
    create index receipt_by_settlement on receipt (settled_in, month);

    create table allocation (
      receipt_id bigint not null references receipt,
      picture_id bigint not null references picture,
      settled_in text not null references settlement,
      match_id bigint not null,
      photographer_id bigint not null,
      weight bigint not null,
      cents bigint not null check (cents >= 0),
      primary key (receipt_id, picture_id));
    create index allocation_by_photographer on allocation (photographer_id, settled_in, match_id);

    create table line (
      settled_in text not null references settlement,
      match_id bigint not null,
      photographer_id bigint not null,
      earned_cents bigint not null,
      commission_cents bigint not null,
      to_pool_cents bigint not null,
      from_pool_cents bigint not null,
      recovered_cents bigint not null check (recovered_cents >= 0),
      payout_cents bigint not null check (payout_cents >= 0),
      still_owed_cents bigint not null,
      primary key (settled_in, match_id, photographer_id),
      foreign key (match_id, photographer_id) references assignment,
      check (payout_cents
        = earned_cents - commission_cents - to_pool_cents + from_pool_cents - recovered_cents));
    create index line_by_match on line (match_id, photographer_id);
    create index line_by_photographer on line (photographer_id, settled_in)
    """,
)

// check_entry_amounts drops this constraint.
pub const check_line_amounts = db.step(
  "check_line_amounts",
  """
    alter table line add constraint line_has_real_amounts check (
      commission_cents between 0 and earned_cents
        and to_pool_cents in (0, earned_cents - commission_cents)
        and from_pool_cents >= 0
        and earned_cents + from_pool_cents > 0)
    """,
)

pub const advance_outlasts_assignment = db.step(
  "advance_outlasts_assignment",
  """
    alter table advance drop constraint advance_match_id_photographer_id_fkey,
      add foreign key (match_id) references match,
      add foreign key (photographer_id) references account
    """,
).ignorable()

pub const line_outlasts_assignment = db.step(
  "line_outlasts_assignment",
  """
    alter table line drop constraint line_match_id_photographer_id_fkey,
      add foreign key (match_id) references match,
      add foreign key (photographer_id) references account
    """,
).ignorable()

// An older build would give the cooperative every waiting fee, so it must not start.
pub const add_waiting_cents = db.step(
  "add_waiting_cents",
  "alter table settlement add column waiting_cents bigint not null default 0",
).block_rollback()

pub const add_unused_fees = db.step(
  "add_unused_fees",
  "alter table settlement add column unused_fees bigint[] not null default array[]::bigint[]",
)

// An older build would let a revoked ADMIN_TOKEN in again, so it must not start.
pub const add_accepts_admin_token = db.step(
  "add_accepts_admin_token",
  """
    alter table account add column accepts_admin_token boolean not null default false
      check (id = 1 or not accepts_admin_token);
    update account set accepts_admin_token = true where id = 1
    """,
).block_rollback()

// An older build would save no entries, so it must not start.
pub const create_entry = db.step(
  "create_entry",
  """
    create table entry (
      settled_in text not null,
      month text not null references settlement check (month <= settled_in),
      match_id bigint not null,
      photographer_id bigint not null,
      earned_cents bigint not null,
      commission_cents bigint not null,
      to_pool_cents bigint not null,
      from_pool_cents bigint not null,
      primary key (settled_in, match_id, photographer_id, month),
      foreign key (settled_in, match_id, photographer_id) references line);
    create index entry_by_month on entry (month, match_id, photographer_id);
    alter table line add column correction_cents bigint not null default 0
    """,
).block_rollback()

pub const fill_entry = db.step(
  "fill_entry",
  """
    insert into entry select settled_in, settled_in, match_id, photographer_id,
      earned_cents, commission_cents, to_pool_cents, from_pool_cents from line
    """,
)

// An older build would save no transfers, so it must not start.
pub const create_transfer = db.step(
  "create_transfer",
  """
    create table transfer (
      settled_in text not null references settlement,
      photographer_id bigint not null references account,
      to_pay_cents bigint not null,
      overpaid_cents bigint not null,
      primary key (photographer_id, settled_in),
      check (least(to_pay_cents, overpaid_cents) = 0));
    insert into transfer select settled_in, photographer_id, sum(payout_cents), 0 from line
      group by settled_in, photographer_id
    """,
).block_rollback()

pub const add_reworked = db.step(
  "add_reworked",
  """
    alter table settlement add column reworked text[] not null default array[]::text[],
      add column saved_by bigint;
    alter table settlement alter column saved_by set default txid_current()
    """,
)

pub const check_entry_amounts = db.step(
  "check_entry_amounts",
  """
    alter table entry add constraint entry_has_real_amounts check (month < settled_in
      or commission_cents between 0 and earned_cents
        and to_pool_cents in (0, earned_cents - commission_cents)
        and from_pool_cents >= 0
        and earned_cents + from_pool_cents > 0);
    alter table line drop constraint line_has_real_amounts,
      drop constraint line_recovered_cents_check, drop constraint line_payout_cents_check
    """,
)

pub const create_reopened =
  db.step("create_reopened", "create table reopened (month text primary key references settlement)")

// An older build would show each of a rework's differences as a division, so it must not start.
pub const allow_reallocations = db.step(
  "allow_reallocations",
  """
    alter table allocation add column reworked text,
      drop constraint allocation_cents_check,
      add constraint allocation_cents_check check (cents >= 0 or reworked is not null),
      drop constraint allocation_pkey,
      add constraint allocation_pkey
        primary key (receipt_id, picture_id, settled_in, match_id, photographer_id)
    """,
).block_rollback()

// An older build would list a removed picture again, so it must not start.
pub const add_is_listed = db.step(
  "add_is_listed",
  "alter table picture add column is_listed boolean default true check (is_listed)",
).block_rollback()

pub const add_is_current = db.step(
  "add_is_current",
  """
    alter table assignment add column is_current boolean not null default true check (is_current),
      add unique (match_id, photographer_id, is_current)
    """,
)

pub const removed_picture_outlasts_assignment = db.step(
  "removed_picture_outlasts_assignment",
  """
    alter table picture drop constraint picture_match_id_photographer_id_fkey,
      add constraint picture_match_id_photographer_id_fkey
        foreign key (match_id, photographer_id, is_listed)
        references assignment (match_id, photographer_id, is_current)
    """,
)

pub const index_entry_by_match = db.step(
  "index_entry_by_match",
  "create index concurrently if not exists entry_by_match on entry (match_id, photographer_id, month)",
)
