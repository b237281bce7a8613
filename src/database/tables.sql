-- The tables as they are today. The server never runs this: its migrations make them, and
-- schema.tests checks that the two agree. A month is text, such as 2027-01, which sorts by time.

-- ## What people record

-- Account 1 is the first treasurer's. ADMIN_TOKEN signs it in while it `accepts_admin_token`.
create table account (
  id bigserial primary key,
  name text not null,
  role text not null check (role in ('client', 'photographer', 'editor', 'treasurer')),
  token_hash bytea unique,
  accepts_admin_token boolean not null default false check (id = 1 or not accepts_admin_token));

create table match (
  id bigserial primary key,
  name text not null,
  played_on date not null);

-- `is_current` is just there to match `is_listed` in a picture's foreign key.
create table assignment (
  match_id bigint not null references match,
  photographer_id bigint not null references account,
  is_current boolean not null default true check (is_current),
  primary key (match_id, photographer_id),
  unique (match_id, photographer_id, is_current));
create index assignment_by_photographer on assignment (photographer_id, match_id);

-- A removed picture keeps its row, since uses, sales and statements may refer to it. Its `is_listed`
-- is null. A foreign key asks nothing of a row that has a null in it, so only a listed picture needs
-- its assignment.
create table picture (
  id bigserial primary key,
  match_id bigint not null,
  photographer_id bigint not null,
  caption text not null,
  is_listed boolean default true check (is_listed),
  constraint picture_match_id_photographer_id_fkey
    foreign key (match_id, photographer_id, is_listed)
    references assignment (match_id, photographer_id, is_current));
create index picture_by_match on picture (match_id, id);
create index picture_by_photographer on picture (photographer_id, id);

create table pool_member (
  match_id bigint not null,
  photographer_id bigint not null,
  shares bigint not null check (shares > 0),
  primary key (match_id, photographer_id),
  foreign key (match_id, photographer_id) references assignment);

-- Neither an advance nor a line refers to an assignment. An editor may remove one, and mustn't learn
-- from a refusal who has an advance or has earned.
create table advance (
  id bigserial primary key,
  match_id bigint not null references match,
  photographer_id bigint not null references account,
  cents bigint not null check (cents > 0));
create index advance_by_match on advance (match_id, photographer_id);
create index advance_by_photographer on advance (photographer_id, id);

create table picture_use (
  id bigserial primary key,
  client_id bigint not null references account,
  picture_id bigint not null references picture,
  kind text not null,
  weight bigint not null check (weight > 0),
  used_on date not null,
  month text not null check (month = to_char(used_on, 'YYYY-MM')));
create index use_by_month on picture_use (client_id, month, picture_id);
create index use_by_client on picture_use (client_id, id);

-- ## Settlements, and the receipts that they take

-- `unused_fees` keeps the treasurer's word, since only that lets a receipt go to no picture.
-- `reworked` has the months that it reworked, and `saved_by` is the transaction that saved it.
create table settlement (
  month text primary key,
  commission_basis_points bigint not null,
  receipts_cents bigint not null,
  payout_cents bigint not null,
  recovered_cents bigint not null,
  commission_cents bigint not null,
  unused_cents bigint not null,
  settled_at timestamptz not null default now(),
  waiting_cents bigint not null default 0,
  unused_fees bigint[] not null default array[]::bigint[],
  reworked text[] not null default array[]::text[],
  saved_by bigint default txid_current(),
  check (receipts_cents = payout_cents + recovered_cents + commission_cents + unused_cents));

-- A month is here until the next settlement, which reworks it.
create table reopened (month text primary key references settlement);

-- A receipt with a picture is a sale, and one without is a subscription's fee.
create table receipt (
  id bigserial primary key,
  client_id bigint not null references account,
  month text not null,
  picture_id bigint references picture,
  cents bigint not null check (cents > 0),
  settled_in text references settlement);
create unique index one_fee_a_month on receipt (client_id, month) where picture_id is null;
create index receipt_by_client on receipt (client_id, id);
create index receipt_by_settlement on receipt (settled_in, month);

-- What a picture got of a receipt. It keeps the picture's credit, which an editor may correct later.
-- A rework adds allocations that hold just the differences, and name its month in `reworked`. So a
-- receipt's latest division is the sum of its allocations.
create table allocation (
  receipt_id bigint not null references receipt,
  picture_id bigint not null references picture,
  settled_in text not null references settlement,
  match_id bigint not null,
  photographer_id bigint not null,
  weight bigint not null,
  cents bigint not null,
  reworked text,
  primary key (receipt_id, picture_id, settled_in, match_id, photographer_id),
  constraint allocation_cents_check check (cents >= 0 or reworked is not null));
create index allocation_by_photographer on allocation (photographer_id, settled_in, match_id);

-- How a photographer's earnings at one match became their payout. A line with a correction mixes
-- months, and may be negative.
create table line (
  settled_in text not null references settlement,
  match_id bigint not null references match,
  photographer_id bigint not null references account,
  earned_cents bigint not null,
  commission_cents bigint not null,
  to_pool_cents bigint not null,
  from_pool_cents bigint not null,
  recovered_cents bigint not null,
  payout_cents bigint not null,
  still_owed_cents bigint not null,
  correction_cents bigint not null default 0,
  primary key (settled_in, match_id, photographer_id),
  check (payout_cents
    = earned_cents - commission_cents - to_pool_cents + from_pool_cents - recovered_cents));
create index line_by_match on line (match_id, photographer_id);
create index line_by_photographer on line (photographer_id, settled_in);

-- A line is the sum of its entries, one for each month whose receipts it counts. So what has been
-- counted for a month is the sum of that month's entries, in any settlement.
create table entry (
  settled_in text not null,
  month text not null references settlement check (month <= settled_in),
  match_id bigint not null,
  photographer_id bigint not null,
  earned_cents bigint not null,
  commission_cents bigint not null,
  to_pool_cents bigint not null,
  from_pool_cents bigint not null,
  primary key (settled_in, match_id, photographer_id, month),
  foreign key (settled_in, match_id, photographer_id) references line,
  constraint entry_has_real_amounts check (month < settled_in
    or commission_cents between 0 and earned_cents
      and to_pool_cents in (0, earned_cents - commission_cents)
      and from_pool_cents >= 0
      and earned_cents + from_pool_cents > 0));
create index entry_by_month on entry (month, match_id, photographer_id);
create index entry_by_match on entry (match_id, photographer_id, month);

-- What the treasurer sends each photographer who has a line, and what's left to withhold.
create table transfer (
  settled_in text not null references settlement,
  photographer_id bigint not null references account,
  to_pay_cents bigint not null,
  overpaid_cents bigint not null,
  primary key (photographer_id, settled_in),
  check (least(to_pay_cents, overpaid_cents) = 0));
