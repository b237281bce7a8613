// Turns each photographer's part of a match into a payout. First, whatever was recovered beyond
// their advances for that match is given back. A positive part then repays what they owe for it,
// and the rest is paid out. A correction may make the part a loss, which is taken back in this
// order:
//
// 1. Whatever the corrected months couldn't have recovered is owed again.
// 2. What's left is taken from their payouts for that match, including what was just given back.
// 3. The rest is owed again too.
import sql { Row }
import time { YearMonth }
import ./division { Credit }
import ./money { Cents }
import ./sharing { Entry }

// An entry, and the month whose receipts it comes from. For any month but its settlement's own,
// it's a correction: the difference that reworking that month made.
pub data MonthEntry is Row { month: YearMonth, entry: Entry }

// An advance is repaid only by the months that are settled after it's recorded. So each earlier
// month in which a photographer had a line for a match limits what can stand recovered for it: no
// more than their advances at that time, plus their parts from all later months.
pub data RecoveryLimit is Row {
  month: YearMonth,
  advanced: Cents,
  later_parts: Cents,  // as counted so far, so without the entries of the new settlement
}

// Where a photographer stands for one match before a settlement: the sums of their advances, and of
// what their earlier lines recovered and paid out.
pub data Standing {
  advanced: Cents,
  recovered: Cents,
  paid: Cents,
  // Only a loss needs the limits, so they're loaded only for someone who has a negative entry. For
  // anyone else this is empty, however many lines they've had.
  limits_for_loss: List<RecoveryLimit> = [],
}

// Removing an advance may leave more recovered than was advanced.
fn Standing.excess(self) -> Cents { max(@recovered - @advanced, 0) }

// How a photographer's entries at one match became their payout. `entry` is the sum of them.
pub data Line is Row {
  entry: Entry,
  correction_cents: Int,
  recovered_cents: Int,
  payout_cents: Int,
  still_owed_cents: Int,
}

// The money that a line accounts for, whoever ends up with it.
pub spec fn Line.total(self) -> Int { @payout_cents + @recovered_cents + @entry.commission_cents }

// Returns the lines of `month`'s settlement. `standings` has to have the credit of each entry.
pub fn draw_up(
  month: YearMonth,
  entries: [MonthEntry],
  standings: Map<Credit, Standing>,
) -> List<Line> {
  // No cent is made or lost.
  claim result.sum(line => line.total()) == entries.sum(counted => counted.entry.total())

  // My payout and recovered advance for a match come to my own parts of it, with their corrections.
  claim every credit: Credit {
    result.sum(line => line.settled_with(credit))
      == entries.sum(counted => counted.entry.part_of(credit))
  }

  // Nobody has two lines for a match, so nothing is recovered or taken back twice.
  claim result.all_distinct(line => line.entry.credit)
  claim every line in result {
    standings.get(line.entry.credit) is some(standing) and line.is_right_for(standing, entries)
  }

  // If too much has been recovered from me, I have a line, even with no entry.
  claim every credit, standing in standings {
    if standing.recovered > standing.advanced {
      any line in result { line.entry.credit == credit }
    }
  }

  all = entries + blank_entries(month, standings)
  prove every earlier: YearMonth {
    every credit: Credit {
      parts_after(earlier, credit, all) == parts_after(earlier, credit, entries)
    }
  }

  by_credit = all.group_by(credit_of)
  prove every credit, standing in standings {
    if standing.excess() > 0 { by_credit.has(credit) }
  }

  groups = by_credit.entry_list()
  var lines = List<Line>()
  for at, group in groups {
    invariant lines.sum(line => line.total())
      == groups[..at].sum(done => done.value.sum(counted => counted.entry.total()))

    // The same holds for each photographer's part of each match, as for the total.
    invariant every credit: Credit {
      lines.sum(line => line.settled_with(credit))
        == groups[..at].sum(done => done.value.sum(counted => counted.entry.part_of(credit)))
    }

    invariant lines.size == at
      and every done, line in lines { line.entry.credit == groups[done].key }

    standing = standings.get(group.key) else panic("everyone's standing was loaded")
    prove every earlier: YearMonth {
      parts_after(earlier, group.key, group.value) == parts_after(earlier, group.key, entries)
    } by {
      only_own_entries_count(earlier, group.key, all)
    }

    lines.push(combine(month, group.key, group.value, standing))
  }

  proof sum_by_groups(all, credit_of, by_credit, counted => counted.entry.total())
  prove every credit: Credit {
    lines.sum(line => line.settled_with(credit))
      == entries.sum(counted => counted.entry.part_of(credit))
  } by {
    sum_by_groups(all, credit_of, by_credit, counted => counted.entry.part_of(credit))
  }

  lines
}

// Returns an entry of nothing for each photographer who has an excess to be given back.
fn blank_entries(month: YearMonth, standings: Map<Credit, Standing>) -> List<MonthEntry> {
  claim every credit, standing in standings {
    if standing.excess() > 0 {
      any blank in result { credit_of(blank) == credit }
    }
  }

  standings.entry_list()
    .filter(own => own.value.excess() > 0)
    .map(own => MonthEntry { month, entry: Entry.sum_of(own.key, []) })
}

fn combine(month: YearMonth, credit: Credit, own: [MonthEntry], standing: Standing) -> Line {
  proved require every counted in own { counted.entry.credit == credit }
  claim result.entry.credit == credit and result.is_right_for(standing, own)
  claim result.total() == own.sum(counted => counted.entry.total())
  claim every whose: Credit {
    result.settled_with(whose) == own.sum(counted => counted.entry.part_of(whose))
  }

  corrections = own.filter(counted => counted.month != month)
  line_for(
    Entry.sum_of(credit, own.map(counted => counted.entry)),
    corrections.sum(counted => counted.entry.part_cents()),
    standing,
    standing.rightly_recovered(credit, own),
  )
}

// How much of what stands recovered could have been, with the parts as `entries` leaves them.
fn Standing.rightly_recovered(self, credit: Credit, entries: [MonthEntry]) -> Int {
  claim result <= min(@recovered, @advanced)
  claim every limit in @limits_for_loss { result <= limit.cents(credit, entries) }
  claim result == min(@recovered, @advanced)
    or any limit in @limits_for_loss { result == limit.cents(credit, entries) }

  var least: Int = @recovered - @excess()
  for limit in @limits_for_loss {
    later = entries.filter(counted => credit_of(counted) == credit and counted.month > limit.month)
    later_parts = limit.later_parts + later.sum(counted => counted.entry.part_cents())
    least = min(least, limit.advanced + later_parts)
  }

  least
}

fn credit_of(counted: MonthEntry) -> Credit { counted.entry.credit }

fn line_for(
  entry: Entry,
  correction_cents: Int,
  standing: Standing,
  rightly_recovered: Int,
) -> Line {
  proved require rightly_recovered <= min(standing.recovered, standing.advanced)

  // Nobody is left having repaid more than their advances. While they still owe, they're paid at
  // most what they had repaid in excess, so nothing is given back twice.
  claim standing.recovered + result.recovered_cents <= standing.advanced
  claim result.payout_cents <= max(standing.recovered - standing.advanced, 0)
    or standing.recovered + result.recovered_cents == standing.advanced

  // Nobody gives back more than they were paid, or owes again what they rightly repaid before
  // they've given that.
  claim standing.paid + result.payout_cents >= 0
  claim standing.recovered + result.recovered_cents >= rightly_recovered
    or standing.paid + result.payout_cents == 0

  given_back = standing.excess()
  left_recovered = standing.recovered - given_back
  owed = standing.advanced - left_recovered

  gain = max(entry.part_cents(), 0)
  repaid = min(gain, owed)

  loss = max(-entry.part_cents(), 0)
  owed_again_first = min(loss, left_recovered - rightly_recovered)
  taken_from_payouts = min(loss - owed_again_first, standing.paid + given_back)
  owed_again_last = loss - owed_again_first - taken_from_payouts
  owed_again = owed_again_first + owed_again_last

  Line {
    entry,
    correction_cents,
    recovered_cents: repaid - given_back - owed_again,
    payout_cents: given_back + gain - repaid - taken_from_payouts,
    still_owed_cents: owed - repaid + owed_again,
  }
}

// ## Terms for the claims

spec fn Line.settled_with(self, credit: Credit) -> Int {
  if @entry.credit == credit { @payout_cents + @recovered_cents } else { 0 }
}

// The most that could have been recovered by that month and since, once `entries` are counted.
spec fn RecoveryLimit.cents(self, credit: Credit, entries: [MonthEntry]) -> Int {
  @advanced + @later_parts + parts_after(@month, credit, entries)
}

spec fn parts_after(month: YearMonth, credit: Credit, entries: [MonthEntry]) -> Int {
  entries.sum(counted => if counted.month > month { counted.entry.part_of(credit) } else { 0 })
}

proof fn only_own_entries_count(month: YearMonth, credit: Credit, entries: [MonthEntry]) {
  claim parts_after(month, credit, entries.filter(counted => credit_of(counted) == credit))
    == parts_after(month, credit, entries)
}

spec fn Line.is_right_for(self, standing: Standing, entries: [MonthEntry]) -> Bool {
  due = @entry.total() - @entry.commission_cents
  is_split_right = if due >= 0 {
    @payout_cents == max(standing.recovered + due - standing.advanced, 0)
  } else {
    @takes_back_in_order(standing, entries)
  }

  is_split_right
    and @recovered_cents == due - @payout_cents
    and @still_owed_cents == standing.advanced - standing.recovered - @recovered_cents
}

spec fn Line.takes_back_in_order(self, standing: Standing, entries: [MonthEntry]) -> Bool {
  given_back = max(standing.recovered - standing.advanced, 0)
  (taken, owed_again) = (given_back - @payout_cents, -@recovered_cents - given_back)
  recovered_after = standing.recovered + @recovered_cents
  paid_after = standing.paid + @payout_cents

  // A payout that's taken back is withheld from other matches. So none is, while an advance stands
  // repaid by money that its own match never earned.
  spares_other_matches = taken == 0 or every limit in standing.limits_for_loss {
    recovered_after <= limit.cents(@entry.credit, entries)
  }

  owes_no_more_than_needed = owed_again == 0
    or paid_after == 0
    or any limit in standing.limits_for_loss {
      recovered_after >= limit.cents(@entry.credit, entries)
    }

  taken >= 0
    and owed_again >= 0
    and paid_after >= 0
    and spares_other_matches
    and owes_no_more_than_needed
}
