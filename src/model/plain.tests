// Plain books, which restate the service's rules for a tiny cooperative. They call none of the
// server's code, so that one slip can't change both.
import json { Json }

// There are two clients, two matches, three photographers and three months, each known by its
// position. A seat is one photographer at one match. Each seat starts assigned, and with the
// picture of the same number.
pub type Two = Int where 0 <= it < 2
pub type Three = Int where 0 <= it < 3
pub type Seat = Int where 0 <= it < 6
pub type Picture = Int where 0 <= it < 6
pub type Amount = Int where 1 <= it <= 1000

// By kind of use: a front page, an inside page and a web thumbnail.
const weights = [20, 6, 1]

pub fn seat_for(fixture: Int, photographer: Int) -> Int { fixture * 3 + photographer }
pub fn match_of(seat: Int) -> Int { seat / 3 }
pub fn photographer_of(seat: Int) -> Int { seat % 3 }

pub fn seats_at(fixture: Int) -> List<Int> {
  [0, 1, 2].map(photographer => seat_for(fixture, photographer))
}

pub fn seats_of(photographer: Int) -> List<Int> {
  [0, 1].map(fixture => seat_for(fixture, photographer))
}

// ## The records

pub data Use { client: Two, month: Three, picture: Picture, kind: Three }
pub data Paid { client: Two, month: Three, bought: Picture?, cents: Amount }

// For each client, whether the treasurer names all of its fees that are due as unused.
pub type Idle = [Bool; 2]

pub data Reported { id: Int, use: Use }
pub data Received { id: Int, paid: Paid, settled_in: Int? = none, parts: List<Part> = [] }
pub data Advanced { id: Int, seat: Int, cents: Int }

// What a picture got of a receipt, and whose the picture was at the time.
pub data Part { picture: Int, seat: Int, weight: Int, cents: Int }

// What one month's receipts come to for one seat.
pub data Figures { earned: Int, commission: Int, to_pool: Int, from_pool: Int, pictures: List<Int> }

pub fn Figures.part(self) -> Int { @earned - @commission - @to_pool + @from_pool }

// One seat's part in a settlement.
pub data Sums is Json {
  earned_cents: Int,
  commission_cents: Int,
  to_pool_cents: Int,
  from_pool_cents: Int,
  correction_cents: Int,
  recovered_cents: Int,
  payout_cents: Int,
  still_owed_cents: Int,
}

// A seat that isn't listed is on no statement, and nor is a picture that's none.
pub data SeatLine { is_listed: Bool, sums: Sums, pictures: List<Int?> }

// Only `counted` and `is_reopened` ever change.
pub data Settled {
  month: Int,
  rate: Int,
  seats: List<SeatLine>,
  receipts_cents: Int,
  unused_cents: Int,
  waiting_cents: Int,
  reworked: List<Int>,
  advanced: List<Int>,     // by seat
  counted: List<Figures>,  // by seat
  is_reopened: Bool = false,
}

pub data Books {
  reported: List<Reported> = [],
  received: List<Received> = [],
  advanced: List<Advanced> = [],
  settled: List<Settled> = [],
  seats: [Int; 6] = [0, 1, 2, 3, 4, 5],  // by picture
  is_removed: [Bool; 6] = [false; 6],    // by picture
  is_assigned: [Bool; 6] = [true; 6],
  shares: [Int; 6] = [0; 6],
}

// ## Looking things up

pub fn Books.fee(self, client: Int, month: Int) -> Received? {
  @received.first_where(receipt => {
    receipt.paid.bought is none and receipt.paid.client == client and receipt.paid.month == month
  })
}

pub fn Books.can_change(self, use: Use) -> Bool {
  fee = @fee(use.client, use.month) else return true
  fee.settled_in is none
    or @settled.any(settled => settled.is_reopened and fee.settled_in == settled.month)
}

pub fn Books.listed_pictures(self) -> List<Int> {
  [0, 1, 2, 3, 4, 5].filter(picture => not @is_removed[picture])
}

pub fn Books.shares_at(self, fixture: Int) -> List<Int> {
  seats_at(fixture).map(seat => @shares[seat])
}

pub fn Books.is_last_use(self, use: Use) -> Bool {
  fee = @fee(use.client, use.month) else return false
  not fee.parts.is_empty()
    and @reported.count(report => report.use.client == use.client and report.use.month == use.month)
      == 1
}

pub fn Books.is_waiting(self, receipt: Received) -> Bool {
  Paid { client, month, bought, .. } = receipt.paid
  bought is none
    and receipt.settled_in is none
    and not @reported.any(report => report.use.client == client and report.use.month == month)
}

pub fn Books.fees_due(self, month: Int) -> List<Received> {
  @received.filter(receipt => {
    receipt.paid.bought is none and receipt.settled_in is none and receipt.paid.month <= month
  })
}

pub fn Books.fees_of(self, idle: Idle, month: Int) -> List<Int> {
  @fees_due(month).filter(fee => idle[fee.paid.client]).map(fee => fee.id)
}

pub fn Books.advanced_to(self, seat: Int) -> Int {
  @advanced.filter(advance => advance.seat == seat).sum(advance => advance.cents)
}

fn Books.recovered_from(self, seat: Int) -> Int {
  @settled.sum(settled => settled.seats[seat].sums.recovered_cents)
}

pub fn Books.owed(self, seat: Int) -> Int { max(@advanced_to(seat) - @recovered_from(seat), 0) }

fn Books.paid_for(self, seat: Int) -> Int {
  @settled.sum(settled => settled.seats[seat].sums.payout_cents)
}

// ## Settling

// Rounds each part down, and then hands the spare cents out one at a time.
fn plain_split(cents: Int, by: [Int]) -> List<Int> {
  whole = by.sum()
  var parts = by.map(weight => cents * weight / whole)
  while parts.sum() < cents {
    var neediest = 0
    for at in 0..by.size {
      if cents * by[at] - parts[at] * whole > cents * by[neediest] - parts[neediest] * whole {
        neediest = at
      }
    }

    parts[neediest] += 1
  }

  parts
}

fn Books.weight(self, paid: Paid, picture: Int) -> Int {
  if paid.bought is some(bought) {
    return if bought == picture { 1 } else { 0 }
  }

  @reported
    .map(report => report.use)
    .filter(use => use.client == paid.client and use.month == paid.month and use.picture == picture)
    .sum(use => weights[use.kind])
}

fn Books.divide(self, paid: Paid) -> List<Part> {
  by = List.filled_by(6, picture => @weight(paid, picture))
  if by.sum() == 0 { return [] }
  cents = plain_split(paid.cents, by)
  List
    .filled_by(6, at => Part { picture: at, seat: @seats[at], weight: by[at], cents: cents[at] })
    .filter(part => part.weight > 0)
}

fn Books.parts_in(self, month: Int) -> List<Part> {
  @received.filter(receipt => receipt.settled_in == month).flat_map(receipt => copy receipt.parts)
}

fn Books.unused_in(self, month: Int) -> Int {
  @received
    .filter(receipt => receipt.settled_in == month and receipt.parts.is_empty())
    .sum(receipt => Int(receipt.paid.cents))
}

// Divides the receipts that were settled in a month afresh, and returns each seat's figures.
fn Books.work_out(edit self, month: Int, rate: Int) -> List<Figures> {
  for at in 0..@received.size {
    if @received[at].settled_in == month { @received[at].parts = @divide(@received[at].paid) }
  }

  var pictures = List.filled(6, List.filled(6, 0))
  for part in @parts_in(month) { pictures[part.seat][part.picture] += part.cents }
  earned = pictures.map(own => own.sum())
  commission = earned.map(cents => cents * rate / 10_000)
  to_pool = List.filled_by(6, at => if @shares[at] > 0 { earned[at] - commission[at] } else { 0 })

  var from_pool = List<Int>()
  for fixture in 0..2 {
    (pool, shares) = (seats_at(fixture).sum(seat => to_pool[seat]), @shares_at(fixture))
    if shares.sum() == 0 {
      from_pool.extend([0, 0, 0])
    } else {
      from_pool += plain_split(pool, shares)
    }
  }

  List.filled_by(6, at => Figures {
    earned: earned[at],
    commission: commission[at],
    to_pool: to_pool[at],
    from_pool: from_pool[at],
    pictures: pictures[at],
  })
}

// A month's figures by seat, before and after it was reworked.
data Reworked { month: Int, before: List<Figures>, after: List<Figures> }

// For each earlier statement, the advances of that time and the parts of all later months.
fn Books.recovery_limits(self, seat: Int, new: Figures) -> List<Int> {
  @settled.filter(earlier => earlier.seats[seat].is_listed).map(earlier => {
    later = @settled.filter(settled => settled.month > earlier.month)
    earlier.advanced[seat] + later.sum(settled => settled.counted[seat].part()) + new.part()
  })
}

fn Books.line(self, seat: Int, month: Int, own: Figures, reworks: [Reworked]) -> SeatLine {
  var sum = copy own, is_listed = own.earned > 0 or own.from_pool > 0
  var has_picture = List.filled_by(6, picture => {
    @parts_in(month).any(part => part.seat == seat and part.picture == picture)
  })

  for reworked in reworks {
    (before, after) = (reworked.before[seat], reworked.after[seat])
    if after != before { is_listed = true }
    sum.earned += after.earned - before.earned
    sum.commission += after.commission - before.commission
    sum.to_pool += after.to_pool - before.to_pool
    sum.from_pool += after.from_pool - before.from_pool
    for picture in 0..6 {
      sum.pictures[picture] += after.pictures[picture] - before.pictures[picture]
      if after.pictures[picture] != before.pictures[picture] { has_picture[picture] = true }
    }
  }

  due = sum.part()
  given_back = max(@recovered_from(seat) - @advanced_to(seat), 0)
  var payout = given_back
  if due >= 0 {
    payout += due - min(due, @owed(seat))
  } else {
    standing = @recovered_from(seat) - given_back
    excess = standing - (@recovery_limits(seat, own) + [standing]).sorted()[0]
    payout -= min(-due - min(-due, excess), @paid_for(seat) + given_back)
  }

  SeatLine {
    is_listed: is_listed or given_back > 0,
    sums: Sums {
      earned_cents: sum.earned,
      commission_cents: sum.commission,
      to_pool_cents: sum.to_pool,
      from_pool_cents: sum.from_pool,
      correction_cents: due - own.part(),
      recovered_cents: due - payout,
      payout_cents: payout,
      still_owed_cents: @advanced_to(seat) - @recovered_from(seat) - (due - payout),
    },
    pictures: List.filled_by(6, at => if has_picture[at] { some(sum.pictures[at]) } else { none }),
  }
}

pub fn Books.settle(edit self, month: Int, rate: Int, unused_fees: [Int]) {
  var receipts_cents = 0, waiting_cents = 0
  for at in 0..@received.size {
    paid = @received[at].paid
    if @received[at].settled_in is not none or paid.month > month { continue }
    if @is_waiting(@received[at]) and not unused_fees.has(@received[at].id) {
      waiting_cents += paid.cents
      continue
    }

    @received[at].settled_in = month
    receipts_cents += paid.cents
  }

  counted = @work_out(month, rate)
  var unused_cents = @unused_in(month), reworks = List<Reworked>()
  for at in 0..@settled.size {
    earlier = copy @settled[at]
    if not earlier.is_reopened { continue }
    unused_cents -= @unused_in(earlier.month)
    after = @work_out(earlier.month, earlier.rate)
    unused_cents += @unused_in(earlier.month)
    reworks.push(Reworked { month: earlier.month, before: earlier.counted, after })
    @settled[at].counted = after
    @settled[at].is_reopened = false
  }

  seats = List.filled_by(6, seat => @line(seat, month, counted[seat], reworks))
  reworked = reworks.map(done => done.month)
  @settled.push(Settled {
    month,
    rate,
    seats,
    receipts_cents,
    unused_cents,
    waiting_cents,
    reworked,
    advanced: List.filled_by(6, seat => @advanced_to(seat)),
    counted,
  })
}

// ## Statements

// The seats that are on a photographer's statement.
pub fn Settled.listed_seats(self, photographer: Int) -> List<Int> {
  seats_of(photographer).filter(seat => @seats[seat].is_listed)
}

pub data StatementSums is Json {
  recovered_cents: Int,
  payout_cents: Int,
  to_pay_cents: Int,
  overpaid_cents: Int,
}

// A photographer's totals in a month that has been settled.
pub fn Books.totals_of(self, photographer: Int, month: Int) -> StatementSums {
  var overpaid_cents = 0
  for settled in @settled {
    own = seats_of(photographer).map(seat => settled.seats[seat].sums)
    payout_cents = own.sum(sums => sums.payout_cents)
    to_pay_cents = max(payout_cents - overpaid_cents, 0)
    overpaid_cents = max(overpaid_cents - payout_cents, 0)
    if settled.month == month {
      recovered_cents = own.sum(sums => sums.recovered_cents)
      return StatementSums { recovered_cents, payout_cents, to_pay_cents, overpaid_cents }
    }
  }

  panic("that month has been settled")
}
