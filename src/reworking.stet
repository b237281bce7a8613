// Finds the differences between what has been counted for a month and what it comes to now.
import sql { Row }
import ./division { Allocation, Credit }
import ./reckoning { Reckoning }
import ./sharing { Entry }

// A month's latest allocations, and its entries in every settlement so far.
pub data Counted { allocations: List<Allocation>, entries: List<Entry> }

// The difference in what a picture gets of a receipt. A picture whose credit has changed has two:
// one takes it all from the old credit, and the other gives it to the new.
pub data Reallocation is Row {
  receipt_id: Int,
  picture_id: Int,
  credit: Credit,
  weight: Int,
  cents: Int,
}

pub data Differences { reallocations: List<Reallocation>, entries: List<Entry>, unused_cents: Int }

pub fn differences(counted: Counted, now: Reckoning) -> Differences {
  // With its correction, my part of a match is what it would be if the month were settled now.
  claim every credit: Credit {
    part_of(counted.entries, credit) + part_of(result.entries, credit)
      == part_of(now.entries, credit)
  }

  // The differences only move money about, so the settlement that they're added to still adds up.
  claim if adds_up(counted.allocations, counted.entries) and adds_up(now.allocations, now.entries) {
    total_of(result.entries) + result.unused_cents == 0
  }

  // If nothing has changed, no money moves.
  claim if counted.allocations == now.allocations and counted.entries == now.entries {
    result.unused_cents == 0 and every entry in result.entries { entry.is_zero() }
  }

  reallocations = reallocate(counted.allocations, now.allocations)
  moved = with_changed_pictures(reallocations)
  Differences {
    reallocations,
    entries: without_zeros(subtract(now.entries, counted.entries), except: moved),
    // The receipts are the same, so whatever more the pictures get was unused until now.
    unused_cents: allocated(counted.allocations) - allocated(now.allocations),
  }
}

fn allocated(allocations: [Allocation]) -> Int { allocations.sum(part => Int(part.cents)) }

fn reallocate(before: [Allocation], after: [Allocation]) -> List<Reallocation> {
  var changes = Map<(Int, Int, Credit), Reallocation>()
  for part in before { add_change(edit changes, part, -1) }
  for part in after { add_change(edit changes, part, 1) }
  changes.values().filter(change => change.weight != 0 or change.cents != 0)
}

fn add_change(edit changes: Map<(Int, Int, Credit), Reallocation>, part: Allocation, sign: Int) {
  (receipt_id, picture_id, credit) = (part.receipt_id, part.usage.picture_id, part.usage.credit)
  edit change = changes.get_or_insert((receipt_id, picture_id, credit), Reallocation {
    receipt_id,
    picture_id,
    credit,
    weight: 0,
    cents: 0,
  })

  change.weight += sign * part.usage.weight
  change.cents += sign * part.cents
}

// If money moves between two of someone's pictures at a match, their statement has to show that,
// though their figures for the match are as they were.
fn with_changed_pictures(reallocations: [Reallocation]) -> Set<Credit> {
  var changes = Map<(Credit, Int), Int>()
  for change in reallocations {
    changes.get_or_insert((change.credit, change.picture_id), 0) += change.cents
  }

  Set.of(changes.filter_map((key, cents) => if cents == 0 { none } else { some(key.0) }))
}

// Returns an entry for each credit that's in either list.
fn subtract(now: [Entry], counted: [Entry]) -> List<Entry> {
  claim every credit: Credit {
    part_of(result, credit) == part_of(now, credit) - part_of(counted, credit)
  }

  claim total_of(result) == total_of(now) - total_of(counted)
  claim if now == counted {
    every entry in result { entry.is_zero() }
  }

  undone = counted.map(entry => entry.negated())
  add_up(now + undone)
}

// Returns one entry for each credit.
fn add_up(entries: [Entry]) -> List<Entry> {
  claim every credit: Credit { part_of(result, credit) == part_of(entries, credit) }
  claim total_of(result) == total_of(entries)
  claim every sum in result {
    is_sum_of(sum, entries.filter(entry => entry.credit == sum.credit))
  }

  by_credit = entries.group_by(credit_of)
  groups = by_credit.entry_list()
  var sums = List<Entry>()
  for at, group in groups {
    invariant total_of(sums) == groups[..at].sum(done => total_of(done.value))
    invariant every credit: Credit {
      part_of(sums, credit) == groups[..at].sum(done => part_of(done.value, credit))
    }

    sum = Entry.sum_of(group.key, group.value)
    prove every credit: Credit { sum.part_of(credit) == part_of(group.value, credit) }
    sums.push(sum)
  }

  proof sum_by_groups(entries, credit_of, by_credit, entry => entry.total())
  prove every credit: Credit { part_of(sums, credit) == part_of(entries, credit) } by {
    sum_by_groups(entries, credit_of, by_credit, entry => entry.part_of(credit))
  }

  sums
}

fn without_zeros(entries: [Entry], except: Set<Credit>) -> List<Entry> {
  claim every credit: Credit { part_of(result, credit) == part_of(entries, credit) }
  claim total_of(result) == total_of(entries)
  claim every entry in result { entries.has(entry) }

  entries.filter(entry => not entry.is_zero() or except.has(entry.credit))
}

fn credit_of(entry: Entry) -> Credit { entry.credit }

// ## Terms for the claims

spec fn part_of(entries: [Entry], credit: Credit) -> Int {
  entries.sum(entry => entry.part_of(credit))
}

spec fn total_of(entries: [Entry]) -> Int { entries.sum(entry => entry.total()) }

spec fn is_sum_of(sum: Entry, entries: [Entry]) -> Bool {
  sum.total() == total_of(entries)
    and sum.commission_cents == entries.sum(entry => entry.commission_cents)
    and sum.earned_cents == entries.sum(entry => entry.earned_cents)
    and sum.to_pool_cents == entries.sum(entry => entry.to_pool_cents)
}

// Whether the entries share out just what the pictures earned.
spec fn adds_up(allocations: [Allocation], entries: [Entry]) -> Bool {
  total_of(entries) == allocations.sum(part => part.cents)
}
