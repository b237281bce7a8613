// Shares out what one match earned. The cooperative's commission comes off first, then the pool is
// divided, and then each photographer's part repays their own advances.
import decimal
import sql { Row }
import ./division { Credit }
import ./money { BasisPoints, Cents, is_fair_part }

pub type PoolShares = Int where it >= 0

// A photographer's standing at a match. One with no shares isn't in its pool. `owed` is what's
// still to be recovered of their advances for it.
pub data Member is Row { credit: Credit, pool_shares: PoolShares, owed: Cents }

// `cents` is what the member's own pictures earned.
pub data Earner { member: Member, cents: Cents }

// How a photographer's earnings at one match became their payout.
pub data Line is Row {
  credit: Credit,
  earned_cents: Cents,
  commission_cents: Cents,
  to_pool_cents: Cents,
  from_pool_cents: Cents,
  recovered_cents: Cents,
  payout_cents: Cents,
  still_owed_cents: Cents,
}

// The money that a line accounts for, whoever ends up with it.
pub spec fn Line.total(self) -> Int { @payout_cents + @recovered_cents + @commission_cents }

// What a line has to say of its earner, apart from the size of their part of the pool.
pub spec fn Line.is_right_for(self, member: Member, rate: Int) -> Bool {
  kept = @earned_cents - @commission_cents
  due = kept - @to_pool_cents + @from_pool_cents
  @credit == member.credit
    and @commission_cents == @earned_cents * rate / 10_000
    and @to_pool_cents == (if member.pool_shares > 0 { kept } else { 0 })
    and (member.pool_shares > 0 or @from_pool_cents == 0)
    and @recovered_cents == min(due, member.owed)
    and @payout_cents == due - @recovered_cents
    and @still_owed_cents == member.owed - @recovered_cents
}

// Returns a line for each of the team.
pub fn share(team: [Earner], rate: BasisPoints) -> List<Line> {
  spec all_shares = team.sum(earner => earner.member.pool_shares)
  spec pool = result.sum(line => line.to_pool_cents)

  claim result.size == team.size
  claim every at, line in result {
    line.earned_cents == team[at].cents and line.is_right_for(team[at].member, rate)
  }

  // Each member's part of the pool is less than a cent from what was agreed.
  claim if all_shares > 0 {
    every at, line in result {
      is_fair_part(line.from_pool_cents, pool, team[at].member.pool_shares, all_shares)
    }
  }

  // No cent is made or lost, so no other match's money can repay an advance.
  claim result.sum(line => line.total()) == team.sum(earner => earner.cents)

  // Nobody repays more than they owe, or is paid while they still owe.
  claim every at, line in result {
    line.recovered_cents <= team[at].member.owed
      and (line.payout_cents == 0 or line.recovered_cents == team[at].member.owed)
  }

  parts = divide_pool(team, rate)
  var lines = List<Line>()
  for at, earner in team {
    invariant lines.sum(line => line.to_pool_cents) == team[..at].sum(done => done.to_pool(rate))
    invariant lines.sum(line => line.total()) + lines.sum(line => line.to_pool_cents)
      == team[..at].sum(done => done.cents) + parts[..at].sum()

    lines.push(earner.line(rate, parts[at]))
  }

  prove lines.sum(line => line.to_pool_cents) == parts.sum()
  prove every at, line in lines { line.from_pool_cents == parts[at] }
  lines
}

// It's rounded down, in the photographer's favor.
fn Earner.commission(self, rate: BasisPoints) -> Cents {
  @cents.mul_div(rate, 10_000, :floor) else never
}

fn Earner.to_pool(self, rate: BasisPoints) -> Cents {
  if @member.pool_shares > 0 { @cents - @commission(rate) } else { 0 }
}

// The pool is divided once for the match. Dividing each picture's earnings would give the same
// member the spare cent of every one.
fn divide_pool(team: [Earner], rate: BasisPoints) -> List<Int> {
  spec all_shares = team.sum(earner => earner.member.pool_shares)

  claim result.size == team.size
  claim result.sum() == team.sum(earner => earner.to_pool(rate))
  claim if all_shares > 0 {
    every at, part in result {
      is_fair_part(part, result.sum(), team[at].member.pool_shares, all_shares)
    }
  }

  if team.all(earner => earner.member.pool_shares == 0) { return List.filled(team.size, 0) }
  pool = team.sum(earner => Int(earner.to_pool(rate)))
  decimal.split_by_weights(pool, team.map(earner => Int(earner.member.pool_shares)))
    else panic("someone has shares")
}

fn Earner.line(self, rate: BasisPoints, from_pool: Cents) -> Line {
  (commission, to_pool) = (@commission(rate), @to_pool(rate))
  due = @cents - commission - to_pool + from_pool
  recovered = min(due, @member.owed)
  Line {
    credit: @member.credit,
    earned_cents: @cents,
    commission_cents: commission,
    to_pool_cents: to_pool,
    from_pool_cents: from_pool,
    recovered_cents: recovered,
    payout_cents: due - recovered,
    still_owed_cents: @member.owed - recovered,
  }
}
