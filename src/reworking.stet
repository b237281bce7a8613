// Finds the differences between what has been counted for a month and what it comes to now.
import sql { Row }
import ./division { Allocation, Credit }
import ./reckoning { Reckoning }
import ./sharing { Entry }

// A month's latest allocations, and its entries in every settlement so far.
pub data Counted { allocations: List<Allocation>, entries: List<Entry> }

// The difference in what a picture gets of a receipt. A picture whose credit has changed has two:
// one takes it all from the old credit, and the other gives it to the new.
pub data Reallocation is Row {
  receipt_id: Int,
  picture_id: Int,
  credit: Credit,
  weight: Int,
  cents: Int,
}

pub data Differences { reallocations: List<Reallocation>, entries: List<Entry>, unused_cents: Int }

pub fn differences(counted: Counted, now: Reckoning) -> Differences {
  // With its correction, my part of a match is what it would be if the month were settled now.
  claim every credit: Credit {
    part_of(counted.entries, credit) + part_of(result.entries, credit)
      == part_of(now.entries, credit)
  }

  // The differences only move money about, so the settlement that they're added to still adds up.
  claim if adds_up(counted.allocations, counted.entries) and adds_up(now.allocations, now.entries) {
    result.entries.sum(entry => entry.total()) + result.unused_cents == 0
  }

  // If nothing has changed, no money moves.
  claim if counted.allocations == now.allocations and counted.entries == now.entries {
    result.unused_cents == 0 and every entry in result.entries { entry.is_zero() }
  }

  reallocations = reallocate(counted.allocations, now.allocations)
  moved = with_changed_pictures(reallocations)
  Differences {
    reallocations,
    entries: subtract(now.entries, counted.entries)
      .filter(entry => not entry.is_zero() or moved.has(entry.credit)),
    // The receipts are the same, so whatever more the pictures get was unused until now.
    unused_cents: allocated(counted.allocations) - allocated(now.allocations),
  }
}

fn allocated(allocations: [Allocation]) -> Int { allocations.sum(part => Int(part.cents)) }

fn reallocate(before: [Allocation], after: [Allocation]) -> List<Reallocation> {
  var changes = Map<(Int, Int, Credit), Reallocation>()
  for part in before { add_change(edit changes, part, -1) }
  for part in after { add_change(edit changes, part, 1) }
  changes.values().filter(change => change.weight != 0 or change.cents != 0)
}

fn add_change(edit changes: Map<(Int, Int, Credit), Reallocation>, part: Allocation, sign: Int) {
  (receipt_id, picture_id, credit) = (part.receipt_id, part.usage.picture_id, part.usage.credit)
  edit change = changes.get_or_insert((receipt_id, picture_id, credit), Reallocation {
    receipt_id,
    picture_id,
    credit,
    weight: 0,
    cents: 0,
  })

  change.weight += sign * part.usage.weight
  change.cents += sign * part.cents
}

// If money moves between two of someone's pictures at a match, their statement has to show that,
// though their figures for the match are as they were.
fn with_changed_pictures(reallocations: [Reallocation]) -> Set<Credit> {
  var changes = Map<(Credit, Int), Int>()
  for change in reallocations {
    changes.get_or_insert((change.credit, change.picture_id), 0) += change.cents
  }

  Set.of(changes.filter_map((key, cents) => if cents == 0 { none } else { some(key.0) }))
}

// Returns an entry for each credit that's in either list.
fn subtract(now: [Entry], counted: [Entry]) -> List<Entry> {
  both = now + counted.map(entry => entry.negated())
  both.group_by(credit_of).entry_list().map(own => Entry.sum_of(own.key, own.value))
}

fn credit_of(entry: Entry) -> Credit { entry.credit }

// ## Terms for the claims

spec fn part_of(entries: [Entry], credit: Credit) -> Int {
  entries.sum(entry => entry.part_of(credit))
}

// Whether the entries share out just what the pictures earned.
spec fn adds_up(allocations: [Allocation], entries: [Entry]) -> Bool {
  entries.sum(entry => entry.total()) == allocations.sum(part => part.cents)
}
