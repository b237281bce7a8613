// Shares out what one match earned. The cooperative's commission comes off first, and then the pool
// is divided.
import decimal
import sql { Row }
import ./division { Credit }
import ./money { BasisPoints, Cents, is_fair_part }

pub type PoolShares = Int where it >= 0

// A photographer at a match. One with no shares isn't in its pool.
pub data Member is Row { credit: Credit, pool_shares: PoolShares }

// `cents` is what the member's own pictures earned.
pub data Earner { member: Member, cents: Cents }

// How a photographer's earnings at one match became their part of it. Any figure of a
// correction may be negative.
pub data Entry is Row {
  credit: Credit,
  earned_cents: Int,
  commission_cents: Int,
  to_pool_cents: Int,
  from_pool_cents: Int,
}

pub fn Entry.sum_of(credit: Credit, entries: [Entry]) -> Entry {
  claim result.credit == credit
  claim result.total() == entries.sum(entry => entry.total())
  claim result.commission_cents == entries.sum(entry => entry.commission_cents)
  claim result.earned_cents == entries.sum(entry => entry.earned_cents)
  claim result.to_pool_cents == entries.sum(entry => entry.to_pool_cents)

  Entry {
    credit,
    earned_cents: entries.sum(entry => entry.earned_cents),
    commission_cents: entries.sum(entry => entry.commission_cents),
    to_pool_cents: entries.sum(entry => entry.to_pool_cents),
    from_pool_cents: entries.sum(entry => entry.from_pool_cents),
  }
}

pub fn Entry.negated(self) -> Entry {
  Entry {
    credit: @credit,
    earned_cents: -@earned_cents,
    commission_cents: -@commission_cents,
    to_pool_cents: -@to_pool_cents,
    from_pool_cents: -@from_pool_cents,
  }
}

pub fn Entry.is_zero(self) -> Bool {
  @earned_cents == 0 and @commission_cents == 0 and @to_pool_cents == 0 and @from_pool_cents == 0
}

// What's theirs, after commission and pooling.
pub fn Entry.part_cents(self) -> Int {
  @earned_cents - @commission_cents - @to_pool_cents + @from_pool_cents
}

// The money that an entry accounts for: the photographer's part, and the commission.
pub spec fn Entry.total(self) -> Int { @earned_cents - @to_pool_cents + @from_pool_cents }

pub spec fn Entry.part_of(self, credit: Credit) -> Int {
  if @credit == credit { @total() - @commission_cents } else { 0 }
}

// What an entry has to say of its earner, apart from the size of their part of the pool.
pub spec fn Entry.is_right_for(self, member: Member, rate: Int) -> Bool {
  kept = @earned_cents - @commission_cents
  @credit == member.credit
    and @earned_cents >= 0
    and @from_pool_cents >= 0
    and @commission_cents == @earned_cents * rate / 10_000
    and @to_pool_cents == (if member.pool_shares > 0 { kept } else { 0 })
    and (member.pool_shares > 0 or @from_pool_cents == 0)
}

// Returns an entry for each of the team.
pub fn share(team: [Earner], rate: BasisPoints) -> List<Entry> {
  spec all_shares = team.sum(earner => earner.member.pool_shares)
  spec pool = result.sum(entry => entry.to_pool_cents)

  claim result.size == team.size
  claim every at, entry in result {
    entry.earned_cents == team[at].cents and entry.is_right_for(team[at].member, rate)
  }

  // Each member's part of the pool is less than a cent from what was agreed.
  claim if all_shares > 0 {
    every at, entry in result {
      is_fair_part(entry.from_pool_cents, pool, team[at].member.pool_shares, all_shares)
    }
  }

  // No cent is made or lost, so no other match's money can repay an advance.
  claim result.sum(entry => entry.total()) == team.sum(earner => earner.cents)

  parts = divide_pool(team, rate)
  var entries = List<Entry>()
  for at, earner in team { entries.push(earner.entry(rate, parts[at])) }

  prove entries.sum(entry => entry.to_pool_cents) == parts.sum()
  prove every at, entry in entries { entry.from_pool_cents == parts[at] }
  entries
}

// It's rounded down, in the photographer's favor.
fn Earner.commission(self, rate: BasisPoints) -> Cents {
  @cents.mul_div(rate, 10_000, :floor) else never
}

fn Earner.to_pool(self, rate: BasisPoints) -> Cents {
  if @member.pool_shares > 0 { @cents - @commission(rate) } else { 0 }
}

// The pool is divided once for the match. Dividing each picture's earnings would give the same
// member the spare cent of every one.
fn divide_pool(team: [Earner], rate: BasisPoints) -> List<Int> {
  spec all_shares = team.sum(earner => earner.member.pool_shares)

  claim result.size == team.size
  claim result.sum() == team.sum(earner => earner.to_pool(rate))
  claim if all_shares > 0 {
    every at, part in result {
      is_fair_part(part, result.sum(), team[at].member.pool_shares, all_shares)
    }
  }

  if team.all(earner => earner.member.pool_shares == 0) { return List.filled(team.size, 0) }
  pool = team.sum(earner => Int(earner.to_pool(rate)))
  decimal.split_by_weights(pool, team.map(earner => Int(earner.member.pool_shares)))
    else panic("someone has shares")
}

fn Earner.entry(self, rate: BasisPoints, from_pool: Cents) -> Entry {
  Entry {
    credit: @member.credit,
    earned_cents: @cents,
    commission_cents: @commission(rate),
    to_pool_cents: @to_pool(rate),
    from_pool_cents: from_pool,
  }
}
