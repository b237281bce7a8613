// Runs generated histories on the server and on plain books, which call none of the server's code.
import keys
import server/scenarios
import ./scene { Coop, Person, add_coop, add_person, added, treasurer, with_server }

with scenarios, Keys, keys.KeyChecks = scene.fake_keys()

// There are two clients, two matches, three photographers and three months, each known by its
// position. All three photographers cover both matches, and a seat is one of them at one match.
// Each seat starts with the picture of the same number.
type Two = Int where 0 <= it < 2
type Three = Int where 0 <= it < 3
type Seat = Int where 0 <= it < 6
type Picture = Int where 0 <= it < 6
type Amount = Int where 1 <= it <= 1000
type Rate = Int where 0 <= it <= 10_000

const months: List<Text> = ["2026-10", "2026-11", "2026-12", "2027-01"]
const kinds: List<Text> = ["front_page", "inside_page", "web_thumbnail"]
const weights = [20, 6, 1]

fn match_of(seat: Int) -> Int { seat / 3 }

data Use { client: Two, month: Three, picture: Picture, kind: Three }
data Paid { client: Two, month: Three, bought: Picture?, cents: Amount }

// Chooses one of the rows that there are, by counting around them.
type Pick = Int where 0 <= it < 32

type Action =
  | report(Use)
  | withdraw(use: Pick, client: Two)
  | pay(Paid)
  | remove_receipt(Pick)
  | advance(seat: Seat, cents: Amount)
  | remove_advance(Pick)
  | correct_credit(picture: Picture, seat: Seat)
  | pool(fixture: Two, shares: [Three; 3])
  | end_pool(fixture: Two)
  | settle(month: Three, rate: Rate)

type History = List<Action> where it.size <= 30

data Reported { id: Int, use: Use }
data Received { id: Int, paid: Paid, settled_in: Int? = none }
data Advanced { id: Int, seat: Int, cents: Int }

data Books {
  reported: List<Reported> = [],
  received: List<Received> = [],
  advanced: List<Advanced> = [],
  last_month: Int = -1,
  seats: [Int; 6] = [0, 1, 2, 3, 4, 5],  // by picture
  recovered: [Int; 6] = [0; 6],
  shares: [Int; 6] = [0; 6],
}

// Rounds each part down, and then hands the spare cents out one at a time.
fn plain_split(cents: Int, by: [Int]) -> List<Int> {
  whole = by.sum()
  var parts = by.map(weight => cents * weight / whole)
  while parts.sum() < cents {
    var neediest = 0
    for at in 0..by.size {
      if cents * by[at] - parts[at] * whole > cents * by[neediest] - parts[neediest] * whole {
        neediest = at
      }
    }

    parts[neediest] += 1
  }

  parts
}

fn Books.fee(self, client: Int, month: Int) -> Received? {
  @received.first_where(receipt => {
    receipt.paid.bought is none and receipt.paid.client == client and receipt.paid.month == month
  })
}

fn Books.can_change(self, use: Use) -> Bool {
  fee = @fee(use.client, use.month) else return true
  fee.settled_in is none
}

fn Books.owed(self, seat: Int) -> Int {
  @advanced.filter(advance => advance.seat == seat).sum(advance => advance.cents) - @recovered[seat]
}

fn Books.weight(self, paid: Paid, picture: Int) -> Int {
  if paid.bought is some(bought) {
    return if bought == picture { 1 } else { 0 }
  }

  @reported
    .map(report => report.use)
    .filter(use => use.client == paid.client and use.month == paid.month and use.picture == picture)
    .sum(use => weights[use.kind])
}

data Result { recovered: [Int; 3] = [0; 3], payouts: [Int; 3] = [0; 3], cooperative: Int = 0 }

fn Books.settle(edit self, month: Int, rate: Int) -> Result {
  var outcome = Result {}, earned = [0; 6]
  for at in 0..@received.size {
    paid = @received[at].paid
    if @received[at].settled_in is not none or paid.month > month { continue }
    @received[at].settled_in = month
    by = List.filled_by(6, picture => @weight(paid, picture))
    if by.sum() == 0 {
      outcome.cooperative += paid.cents
    } else {
      for picture, cents in plain_split(paid.cents, by) { earned[@seats[picture]] += cents }
    }
  }

  for edit cents in earned {
    commission = cents * rate / 10_000
    outcome.cooperative += commission
    cents -= commission
  }

  for first in [0, 3] {
    shares = @shares[first..first + 3]
    if shares.sum() == 0 { continue }
    var pool = 0
    for at in 0..3 {
      if shares[at] > 0 { pool += replace(edit earned[first + at], 0) }
    }

    for at, cents in plain_split(pool, shares) { earned[first + at] += cents }
  }

  for at, cents in earned {
    recovered = min(cents, @owed(at))
    @recovered[at] += recovered
    outcome.recovered[at % 3] += recovered
    outcome.payouts[at % 3] += cents - recovered
  }

  @last_month = month
  outcome
}

data World {
  coop: Coop,
  clients: List<Person>,
  team: List<Person>,
  matches: List<Int>,
  pictures: List<Int>,
}

fn add_world() -> World {
  coop = add_coop()
  team = [coop.ann, coop.bo, add_person("cy", :photographer)]
  matches =
    ["Cup", "League"].map(name => scene.add_match(coop.editor, name, team.map(member => member.id)))
  pictures = List.filled_by(6, at => coop.add_picture(matches[match_of(at)], team[at % 3]))
  clients = ["post", "echo"].map(name => add_person(name, :client))
  World { coop, clients, team: copy team[..], matches, pictures }
}

fn World.settle_both(self, edit books: Books, month: Int, rate: Int) {
  reply = scene.settle(months[month], rate)
  expect reply.status() == if month > books.last_month { 201 } else { 409 }
  if month <= books.last_month { return }

  expected = books.settle(month, rate)
  expect reply.int_at("commission_cents") + reply.int_at("unused_cents") == expected.cooperative
  payouts = List.filled_by(3, at => (@team[at].id, expected.recovered[at], expected.payouts[at]))
  expect scene.payouts(months[month]).filter(paid => paid.1 + paid.2 > 0)
    == payouts.filter(paid => paid.1 + paid.2 > 0)
}

fn World.act(self, edit books: Books, action: Action) {
  match action {
    :report(use) => {
      is_open = books.can_change(use)
      reply = scene.report(
        @clients[use.client],
        @pictures[use.picture],
        kinds[use.kind],
        "{months[use.month]}-28",
      )
      expect reply.status() == if is_open { 201 } else { 409 }
      if is_open { books.reported.push(Reported { id: added(reply), use }) }
    }
    :withdraw(pick, client) => if not books.reported.is_empty() {
      at = pick % books.reported.size
      Reported { id, use } = books.reported[at]
      status = if client != use.client { 404 } else if books.can_change(use) { 204 } else { 409 }
      expect @clients[client].api.delete("/uses/{id}").status() == status
      if status == 204 { books.reported.remove(at) }
    }
    :pay(paid) => {
      (client, month) = (@clients[paid.client], months[paid.month])
      is_new = paid.bought is not none or books.fee(paid.client, paid.month) is none
      reply = match paid.bought {
        some(picture) => scene.buy(client, @pictures[picture], month, paid.cents)
        none => scene.pay_fee(client, month, paid.cents)
      }

      expect reply.status() == if is_new { 201 } else { 409 }
      if is_new { books.received.push(Received { id: added(reply), paid }) }
    }
    :remove_receipt(pick) => if not books.received.is_empty() {
      at = pick % books.received.size
      is_open = books.received[at].settled_in is none
      expect treasurer().delete("/receipts/{books.received[at].id}").status()
        == if is_open { 204 } else { 409 }
      if is_open { books.received.remove(at) }
    }
    :advance(seat, cents) => {
      id = added(scene.advance(@matches[match_of(seat)], @team[seat % 3], cents))
      books.advanced.push(Advanced { id, seat, cents })
    }
    :remove_advance(pick) => if not books.advanced.is_empty() {
      at = pick % books.advanced.size
      Advanced { id, seat, cents } = books.advanced[at]
      is_spare = cents <= books.owed(seat)
      expect treasurer().delete("/advances/{id}").status() == if is_spare { 204 } else { 409 }
      if is_spare { books.advanced.remove(at) }
    }
    :correct_credit(picture, seat) => {
      body = scene.picture_json(@matches[match_of(seat)], @team[seat % 3].id)
      expect @coop.editor.put("/pictures/{@pictures[picture]}", body).status() == 204
      books.seats[picture] = seat
    }
    :pool(fixture, shares) => {
      members =
        List.filled_by(3, at => (@team[at].id, Int(shares[at]))).filter(member => member.1 > 0)
      expect @coop.set_pool(@matches[fixture], members).status()
        == if members.size >= 2 { 204 } else { 400 }
      if members.size >= 2 {
        for at in 0..3 { books.shares[fixture * 3 + at] = shares[at] }
      }
    }
    :end_pool(fixture) => {
      has_pool = books.shares[fixture * 3..fixture * 3 + 3].sum() > 0
      expect @coop.editor.delete("/matches/{@matches[fixture]}/pool").status()
        == if has_pool { 204 } else { 404 }
      for at in 0..3 { books.shares[fixture * 3 + at] = 0 }
    }
    :settle(month, rate) => @settle_both(edit books, month, rate)
  }
}

// The closing fees see to it that the uses are paid for.
fn play(history: [Action], fee: Amount, rate: Rate) {
  with_server(() => {
    world = add_world()
    var books = Books {}
    for action in history { world.act(edit books, action) }
    for client in 0..2 {
      for month in 0..3 {
        world.act(edit books, :pay(Paid { client, month, bought: none, cents: fee }))
      }
    }

    world.settle_both(edit books, 3, rate)
    coverage = treasurer().get("/coverage")
    owed = List.filled_by(6, seat => books.owed(seat))
    expect coverage.int_at("items.2.still_owed_cents") == owed[..3].sum()
    expect coverage.int_at("items.3.still_owed_cents") == owed[3..].sum()
  })
}

fn reports(uses: [Use]) -> List<Action> { uses.map(use => Action.report(use)) }

test "the server agrees with plain books" (
  opening: [Use; 8],
  history: History,
  fee: Amount,
  rate: Rate,
) {
  set_time_limit(120s)
  play(reports(opening) + history, fee, rate)
}

// Most generated lists are short, and seldom change something that a settlement has relied on. So
// this begins with a settled month that had a pool and advances.
test "the server agrees with plain books after a settlement" (
  opening: [Use; 8],
  advances: [(Seat, Amount); 3],
  later: [Action; 16],
  fee: Amount,
  rate: Rate,
) {
  set_time_limit(120s)
  var history = reports(opening)
  for (seat, cents) in advances { history.push(:advance(seat, cents)) }
  history.push(:pool(0, [1, 2, 0]))
  for client in 0..2 {
    history.push(:pay(Paid { client, month: 0, bought: none, cents: fee }))
  }

  history.push(:settle(0, rate))
  history.extend(later)
  play(history, fee, rate)
}

test "the server agrees with plain books when each kind of record is corrected" {
  front = Use { client: 0, month: 0, picture: 0, kind: 0 }
  history: List<Action> = [
    :report(front),
    :report(Use { ..front, picture: 1, kind: 1 }),
    :report(Use { ..front, picture: 4 }),
    :report(Use { ..front, month: 1 }),
    :report(Use { ..front, month: 1, picture: 1 }),
    :withdraw(2, 1),  // It's the other client's.
    :withdraw(2, 0),
    :pay(Paid { client: 0, month: 0, bought: none, cents: 999 }),
    :pay(Paid { client: 1, month: 0, bought: 5, cents: 50 }),
    :remove_receipt(1),
    :advance(0, 600),
    :advance(0, 100),
    :pool(0, [1, 1, 1]),
    :settle(0, 1250),
    :withdraw(0, 0),     // It has been paid for,
    :remove_receipt(0),  // this has been settled,
    :remove_advance(0),  // and this was needed.
    :remove_advance(1),
    :end_pool(0),
    :end_pool(0),
    :correct_credit(1, 5),
  ]
  play(history, 700, 0)
}
