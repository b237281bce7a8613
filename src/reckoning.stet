// Works out a month, from its receipts to each photographer's part of each match.
import ./division { Allocation, Credit, Receipt, Usage, divide }
import ./money { BasisPoints, Cents, is_fair_part }
import ./sharing { Earner, Entry, Member, share }

pub data Reckoning {
  allocations: List<Allocation>,
  entries: List<Entry>,
  unused_cents: Cents,   // the fees that go to the cooperative
  waiting_cents: Cents,  // the fees that are left unsettled
}

// `members` has to list whoever is credited with a picture in `receipts`, and the whole of each
// pool at those matches, once each.
pub fn reckon(receipts: [Receipt], members: [Member], rate: BasisPoints) -> Reckoning {
  // The photographers' parts and the cooperative's share equal the receipts that are settled.
  claim result.entries.sum(entry => entry.total()) + result.unused_cents
    == receipts.sum(receipt => receipt.cents) - result.waiting_cents

  // A fee goes to the cooperative only if its client has no use, and the treasurer named it.
  claim result.unused_cents == receipts.sum(receipt => {
    if receipt.used.is_empty() and receipt.is_named_unused { receipt.cents } else { 0 }
  })

  // Any other fee with no use waits, whole.
  claim result.waiting_cents == receipts.sum(receipt => {
    if receipt.used.is_empty() and not receipt.is_named_unused { receipt.cents } else { 0 }
  })

  // A fee with a use goes only to pictures that its client used, by their weights.
  claim every allocation in result.allocations {
    any receipt in receipts {
      allocation.receipt_id == receipt.id
        and receipt.used.has(allocation.usage)
        and is_fair_part(
          allocation.cents,
          receipt.cents,
          allocation.usage.weight,
          receipt.used.sum(usage => usage.weight),
        )
    }
  }

  // Those pictures get all of it, and none of them is left out or paid twice.
  claim every id: Int {
    divided_from(result.allocations, id) == to_divide(receipts, id)
  }

  claim every id: Int {
    every usage: Usage {
      times_paid(result.allocations, id, usage) == times_listed(receipts, id, usage)
    }
  }

  // All that's shared out for a match was earned by that match's pictures.
  claim result.entries.sum(entry => entry.total()) == result.allocations.sum(part => part.cents)
  claim every match_id: Int {
    total_at(result.entries, match_id) == allocated_at(result.allocations, match_id)
  }

  // Each photographer is credited with just what their own pictures earned.
  claim every credit: Credit {
    earned_by(result.entries, credit) == allocated_to(result.allocations, credit)
  }

  claim every entry in result.entries {
    any member in members { entry.is_right_for(member, rate) }
  }

  // Nobody has two entries for a match.
  claim if are_listed_once(members) { has_one_entry_each(result.entries) }

  // Each member of a pool gets their agreed share of it, even one who has no entry.
  claim if are_listed_once(members) { pools_are_fair(result.entries, members) }

  var allocations = List<Allocation>(), unused_cents = 0, waiting_cents = 0
  for at, receipt in receipts {
    // The prover can find this by itself, but only after a long search.
    invariant allocations.sum(part => part.cents) + unused_cents + waiting_cents
      == receipts[..at].sum(done => done.cents)

    if receipt.is_left_waiting() {
      waiting_cents += receipt.cents
    } else if receipt.used.is_empty() {
      unused_cents += receipt.cents
    }

    allocations.append(divide(receipt))
  }

  entries = share_by_match(allocations, members, rate)
  Reckoning { allocations, entries, unused_cents, waiting_cents }
}

fn share_by_match(allocations: [Allocation], members: [Member], rate: BasisPoints) -> List<Entry> {
  claim result.sum(entry => entry.total()) == allocations.sum(allocation => allocation.cents)
  claim every match_id: Int {
    total_at(result, match_id) == allocated_at(allocations, match_id)
  }

  claim every credit: Credit {
    earned_by(result, credit) == allocated_to(allocations, credit)
  }

  claim every entry in result {
    any member in members { entry.is_right_for(member, rate) }
  }

  claim if are_listed_once(members) { has_one_entry_each(result) }
  claim if are_listed_once(members) { pools_are_fair(result, members) }

  teams = members.group_by(member => member.credit.match_id)
  by_match = allocations.group_by(match_of)
  groups = by_match.entry_list()
  var entries = List<Entry>()
  for at, group in groups {
    invariant entries.sum(entry => entry.total())
      == groups[..at].sum(done => done.value.sum(allocation => allocation.cents))
    invariant every match_id: Int {
      total_at(entries, match_id) == groups[..at].sum(done => allocated_at(done.value, match_id))
    }

    invariant every credit: Credit {
      earned_by(entries, credit) == groups[..at].sum(done => allocated_to(done.value, credit))
    }

    invariant every entry in entries {
      any done in groups[..at] { done.key == entry.credit.match_id }
    }

    invariant if are_listed_once(members) { has_one_entry_each(entries) }
    invariant if are_listed_once(members) { pools_are_fair(entries, members) }

    team = teams.get(group.key) else panic("a match with a picture has a team")
    proof team_is_listed_once(members, group.key)
    prove every entry in entries { entry.credit.match_id != group.key }
    shared_out = share_match(group.key, group.value, team, rate)
    prove if are_listed_once(members) { pools_are_fair(entries + shared_out, members) } by {
      another_match_is_fair(entries, shared_out, members, group.key)
    }

    entries.append(shared_out)
  }

  proof sum_by_groups(allocations, match_of, by_match, allocation => allocation.cents)
  prove every match_id: Int {
    total_at(entries, match_id) == allocated_at(allocations, match_id)
  } by {
    sum_by_groups(allocations, match_of, by_match, part => cents_at(part, match_id))
  }

  prove every credit: Credit {
    earned_by(entries, credit) == allocated_to(allocations, credit)
  } by {
    sum_by_groups(allocations, match_of, by_match, part => cents_to(part, credit))
  }

  entries
}

fn match_of(allocation: Allocation) -> Int { allocation.usage.credit.match_id }

// Someone who got nothing from the match has no entry.
fn share_match(
  match_id: Int,
  earnings: [Allocation],
  team: [Member],
  rate: BasisPoints,
) -> List<Entry> {
  proved require every member in team { member.credit.match_id == match_id }
  proved require every allocation in earnings { match_of(allocation) == match_id }
  claim result.sum(entry => entry.total()) == earnings.sum(allocation => allocation.cents)
  claim every id: Int { total_at(result, id) == allocated_at(earnings, id) }
  claim every credit: Credit { earned_by(result, credit) == allocated_to(earnings, credit) }
  claim every entry in result {
    any member in team { entry.is_right_for(member, rate) }
  }

  claim if are_listed_once(team) { has_one_entry_each(result) }
  claim if are_listed_once(team) { pools_are_fair(result, team) }

  earners = add_up(earnings, team)
  entries = share(earners, rate)
  prove every credit: Credit { earned_by(entries, credit) == credited_to(earners, credit) }
  prove if are_listed_once(team) { pools_are_fair(entries, team) } by {
    prove earners.sum(earner => earner.member.pool_shares) == team.sum(member => member.pool_shares)
    team_is_fair(entries, team, match_id)
  }

  paid = entries.filter(entry => entry.earned_cents > 0 or entry.from_pool_cents > 0)
  prove every credit: Credit { pooled_to(paid, credit) == pooled_to(entries, credit) }
  prove every id: Int { pool_at(paid, id) == pool_at(entries, id) }
  prove every id: Int { total_at(paid, id) == allocated_at(earnings, id) } by {
    prove total_at(paid, id) == if id == match_id { paid.sum(entry => entry.total()) } else { 0 }
    prove allocated_at(earnings, id)
      == if id == match_id { earnings.sum(part => part.cents) } else { 0 }
  }

  paid
}

// Adds up what each member's own pictures earned.
fn add_up(earnings: [Allocation], team: [Member]) -> List<Earner> {
  claim result.size == team.size and every at, earner in result { earner.member == team[at] }
  claim result.sum(earner => earner.cents) == earnings.sum(allocation => allocation.cents)
  claim every credit: Credit {
    credited_to(result, credit) == allocated_to(earnings, credit)
  }

  var earners = team.map(member => Earner { member, cents: 0 })
  for done, allocation in earnings {
    invariant every credit: Credit {
      credited_to(earners, credit) == allocated_to(earnings[..done], credit)
    }

    at = team.find_where(member => member.credit == allocation.usage.credit)
      else panic("a picture's photographer is among the members")
    earners[at].cents += allocation.cents
  }

  earners
}

// ## Terms for the claims

spec fn to_divide(receipts: [Receipt], id: Int) -> Int {
  receipts.sum(paid => if paid.id == id and not paid.used.is_empty() { paid.cents } else { 0 })
}

spec fn divided_from(allocations: [Allocation], id: Int) -> Int {
  allocations.sum(part => if part.receipt_id == id { part.cents } else { 0 })
}

spec fn times_listed(receipts: [Receipt], id: Int, usage: Usage) -> Int {
  receipts.sum(paid => if paid.id == id { paid.used.count(used => used == usage) } else { 0 })
}

spec fn times_paid(allocations: [Allocation], id: Int, usage: Usage) -> Int {
  allocations.count(part => part.receipt_id == id and part.usage == usage)
}

spec fn are_listed_once(members: [Member]) -> Bool { members.all_distinct(member => member.credit) }

spec fn has_one_entry_each(entries: [Entry]) -> Bool { entries.all_distinct(entry => entry.credit) }

// Whether each member of a pool gets less than a cent more or less than their share of it.
spec fn pools_are_fair(entries: [Entry], members: [Member]) -> Bool {
  every member in members {
    if member.pool_shares > 0 { has_fair_part(member, entries, members) }
  }
}

spec fn has_fair_part(member: Member, entries: [Entry], members: [Member]) -> Bool {
  is_fair_part(
    pooled_to(entries, member.credit),
    pool_at(entries, member.credit.match_id),
    member.pool_shares,
    shares_at(members, member.credit.match_id),
  )
}

spec fn pooled_to(entries: [Entry], credit: Credit) -> Int {
  entries.sum(entry => if entry.credit == credit { entry.from_pool_cents } else { 0 })
}

spec fn pool_at(entries: [Entry], match_id: Int) -> Int {
  entries.sum(entry => if entry.credit.match_id == match_id { entry.to_pool_cents } else { 0 })
}

spec fn shares_at(members: [Member], match_id: Int) -> Int {
  members.sum(member => if member.credit.match_id == match_id { member.pool_shares } else { 0 })
}

spec fn total_at(entries: [Entry], match_id: Int) -> Int {
  entries.sum(entry => if entry.credit.match_id == match_id { entry.total() } else { 0 })
}

spec fn earned_by(entries: [Entry], credit: Credit) -> Int {
  entries.sum(entry => if entry.credit == credit { entry.earned_cents } else { 0 })
}

spec fn credited_to(earners: [Earner], credit: Credit) -> Int {
  earners.sum(earner => if earner.member.credit == credit { earner.cents } else { 0 })
}

spec fn allocated_at(allocations: [Allocation], match_id: Int) -> Int {
  allocations.sum(part => cents_at(part, match_id))
}

spec fn allocated_to(allocations: [Allocation], credit: Credit) -> Int {
  allocations.sum(part => cents_to(part, credit))
}

spec fn cents_at(part: Allocation, match_id: Int) -> Int {
  if part.usage.credit.match_id == match_id { part.cents } else { 0 }
}

spec fn cents_to(part: Allocation, credit: Credit) -> Int {
  if part.usage.credit == credit { part.cents } else { 0 }
}

// ## Lemmas

proof fn team_is_listed_once(members: [Member], match_id: Int) {
  claim if are_listed_once(members) {
    are_listed_once(members.filter(member => member.credit.match_id == match_id))
  }
}

// Restates what `share` claims by position in terms of credits.
proof fn team_is_fair(entries: [Entry], team: [Member], match_id: Int) {
  spec all_shares = team.sum(member => member.pool_shares)
  spec pool = entries.sum(entry => entry.to_pool_cents)

  require are_listed_once(team), entries.size == team.size
  require every member in team { member.credit.match_id == match_id }
  require every at, entry in entries { entry.credit == team[at].credit }
  require if all_shares > 0 {
    every at, entry in entries {
      is_fair_part(entry.from_pool_cents, pool, team[at].pool_shares, all_shares)
    }
  }

  claim pools_are_fair(entries, team)

  prove pool_at(entries, match_id) == pool
  prove has_one_entry_each(entries)
}

// One match's entries change nothing in any other match's pool.
proof fn another_match_is_fair(entries: [Entry], added: [Entry], members: [Member], match_id: Int) {
  spec team = members.filter(member => member.credit.match_id == match_id)

  require every entry in entries { entry.credit.match_id != match_id }
  require every entry in added { entry.credit.match_id == match_id }
  require pools_are_fair(entries, members), pools_are_fair(added, team)

  claim pools_are_fair(entries + added, members)

  prove shares_at(team, match_id) == shares_at(members, match_id)

  prove every id: Int {
    pool_at(entries + added, id) == pool_at(if id == match_id { added } else { entries }, id)
  }
}
