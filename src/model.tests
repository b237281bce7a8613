// Runs generated histories on the server and on plain books, which call none of the server's code.
import format
import json { Json }
import keys
import server/scenarios { TestClient }
import ./model/plain {
  Advanced, Amount, Books, Idle, Paid, Picture, Received, Reported, Seat, Settled, StatementSums,
  Sums, Three, Two, Use, match_of, photographer_of, seat_for, seats_at, seats_of,
}
import ./scene { Coop, Person, add_coop, add_person, added, treasurer, with_server }
import ./shown { Earned, listed, listed_ids }

with scenarios, Keys, keys.KeyChecks = scene.fake_keys()

type Rate = Int where 0 <= it <= 10_000

const months: List<Text> = ["2026-10", "2026-11", "2026-12", "2027-01"]
const kinds: List<Text> = ["front_page", "inside_page", "web_thumbnail"]

// Chooses one of the rows that there are, by counting around them.
type Pick = Int where 0 <= it < 32

type Action =
  | report(Use)
  | withdraw(use: Pick, client: Two)
  | pay(Paid)
  | remove_receipt(Pick)
  | advance(seat: Seat, cents: Amount)
  | remove_advance(Pick)
  | correct_credit(picture: Picture, seat: Seat)
  | remove_picture(Picture)
  | assign(Seat)
  | unassign(Seat)
  | pool(fixture: Two, shares: [Three; 3])
  | end_pool(fixture: Two)
  | settle(month: Three, rate: Rate, idle: Idle)
  | settle_naming(month: Three, receipt: Pick)
  | reopen(month: Three)

type History = List<Action> where it.size <= 30

// ## The server

data World {
  coop: Coop,
  clients: List<Person>,
  team: List<Person>,
  matches: List<Int>,
  pictures: List<Int>,
}

fn add_world() -> World {
  coop = add_coop()
  team = [coop.ann, coop.bob, add_person("cy", :photographer)]
  matches =
    ["Cup", "League"].map(name => scene.add_match(coop.editor, name, team.map(member => member.id)))
  pictures = List.filled_by(
    6,
    seat => coop.add_picture(matches[match_of(seat)], team[photographer_of(seat)]),
  )
  clients = ["post", "echo"].map(name => add_person(name, :client))
  World { coop, clients, team: copy team[..], matches, pictures }
}

fn World.match_id(self, seat: Int) -> Int { @matches[match_of(seat)] }
fn World.photographer(self, seat: Int) -> read Person { @team[photographer_of(seat)] }

fn World.assignment(self, seat: Int) -> Text {
  "/matches/{@match_id(seat)}/photographers/{@photographer(seat).id}"
}

fn World.settle_both(self, edit books: Books, month: Int, rate: Int, unused_fees: [Int]) {
  reply = scene.settle(months[month], rate, unused_fees)
  is_later = books.settled.all(settled => settled.month < month)
  are_due = unused_fees.all(id => books.fees_due(month).any(fee => fee.id == id))
  status = if not is_later { 409 } else if are_due { 201 } else { 400 }
  expect reply.status() == status
  if status != 201 { return }

  books.settle(month, rate, unused_fees)
  expected = books.settled.last() else never
  expect reply.int_at("receipts_cents") == expected.receipts_cents
  expect reply.int_at("unused_cents") == expected.unused_cents
  expect reply.int_at("commission_cents") == expected.seats.sum(seat => seat.sums.commission_cents)
  expect reply.int_at("recovered_cents") == expected.seats.sum(seat => seat.sums.recovered_cents)
  expect reply.int_at("payout_cents") == expected.seats.sum(seat => seat.sums.payout_cents)
  expect reply.int_at("waiting_cents") == expected.waiting_cents
  expect json.decode<List<Text>>(reply.json_at("reworked"))
    == expected.reworked.map(at => copy months[at])
}

fn World.act(self, edit books: Books, action: Action) {
  match action {
    :report(use) => {
      is_open = books.can_change(use)
      reply = scene.report(
        @clients[use.client],
        @pictures[use.picture],
        kinds[use.kind],
        "{months[use.month]}-28",
      )
      status = if books.is_removed[use.picture] { 400 } else if is_open { 201 } else { 409 }
      expect reply.status() == status
      if status == 201 { books.reported.push(Reported { id: added(reply), use }) }
    }
    :withdraw(pick, client) => if not books.reported.is_empty() {
      at = pick % books.reported.size
      Reported { id, use } = books.reported[at]
      is_last = books.can_change(use) and books.is_last_use(use)
      can_go = books.can_change(use) and not is_last
      status = if client != use.client { 404 } else if can_go { 204 } else { 409 }
      reply = @clients[client].api.delete("/uses/{id}")
      expect reply.status() == status and reply.contains("last_use") == (status == 409 and is_last)
      if status == 204 { books.reported.remove(at) }
    }
    :pay(paid) => {
      (client, month) = (@clients[paid.client], months[paid.month])
      is_new = paid.bought is not none or books.fee(paid.client, paid.month) is none
      reply = match paid.bought {
        some(picture) => scene.buy(client, @pictures[picture], month, paid.cents)
        none => scene.pay_fee(client, month, paid.cents)
      }

      is_unknown = paid.bought is some(bought) and books.is_removed[bought]
      status = if is_unknown { 400 } else if is_new { 201 } else { 409 }
      expect reply.status() == status
      if status == 201 { books.received.push(Received { id: added(reply), paid }) }
    }
    :remove_receipt(pick) => if not books.received.is_empty() {
      at = pick % books.received.size
      is_open = books.received[at].settled_in is none
      expect treasurer().delete("/receipts/{books.received[at].id}").status()
        == if is_open { 204 } else { 409 }
      if is_open { books.received.remove(at) }
    }
    :advance(seat, cents) => {
      reply = scene.advance(@match_id(seat), @photographer(seat), cents)
      expect reply.status() == if books.is_assigned[seat] { 201 } else { 400 }
      if books.is_assigned[seat] {
        books.advanced.push(Advanced { id: added(reply), seat, cents })
      }
    }
    :remove_advance(pick) => if not books.advanced.is_empty() {
      removed = books.advanced.remove(pick % books.advanced.size)
      expect treasurer().delete("/advances/{removed.id}").status() == 204
    }
    :correct_credit(picture, seat) => {
      body = scene.picture_json(@match_id(seat), @photographer(seat).id)
      status = if books.is_assigned[seat] { 204 } else { 400 }
      expect @coop.editor.put("/pictures/{@pictures[picture]}", body).status() == status
      if status == 204 { books.seats[picture] = seat }
    }
    :remove_picture(picture) => {
      expect @coop.editor.delete("/pictures/{@pictures[picture]}").status()
        == if books.is_removed[picture] { 404 } else { 204 }
      books.is_removed[picture] = true
    }
    :assign(seat) => {
      expect @coop.editor.put(@assignment(seat), "").status() == 204
      books.is_assigned[seat] = true
    }
    :unassign(seat) => {
      is_needed = books.shares[seat] > 0
        or books.listed_pictures().any(picture => books.seats[picture] == seat)
      status = if not books.is_assigned[seat] { 404 } else if is_needed { 409 } else { 204 }
      expect @coop.editor.delete(@assignment(seat)).status() == status
      if status == 204 { books.is_assigned[seat] = false }
    }
    :pool(fixture, shares) => {
      members =
        List.filled_by(3, at => (@team[at].id, Int(shares[at]))).filter(member => member.1 > 0)
      is_valid = members.size >= 2
        and [0, 1, 2].all(at => shares[at] == 0 or books.is_assigned[seat_for(fixture, at)])
      expect @coop.set_pool(@matches[fixture], members).status() == if is_valid { 204 } else { 400 }
      if is_valid {
        for at in 0..3 { books.shares[seat_for(fixture, at)] = shares[at] }
      }
    }
    :end_pool(fixture) => {
      has_pool = books.shares_at(fixture).sum() > 0
      expect @coop.editor.delete("/matches/{@matches[fixture]}/pool").status()
        == if has_pool { 204 } else { 404 }
      for seat in seats_at(fixture) { books.shares[seat] = 0 }
    }
    :settle(month, rate, idle) => @settle_both(edit books, month, rate, books.fees_of(idle, month))
    :settle_naming(month, pick) => if not books.received.is_empty() {
      id = books.received[pick % books.received.size].id
      @settle_both(edit books, month, 0, [id])
    }
    :reopen(month) => {
      found = books.settled.find_where(settled => settled.month == month)
      expect scene.reopen(months[month]).status() == if found is none { 404 } else { 204 }
      if found is some(at) { books.settled[at].is_reopened = true }
    }
  }
}

// ## What each person is shown

data ShownSummary is Json { month: Text, totals: format.Flat<StatementSums> }
data ShownPayout is Json { photographer_id: Int, totals: format.Flat<StatementSums> }

data ShownLine is Json {
  match_id: Int,
  recovered_cents: Int,
  payout_cents: Int,
  still_owed_cents: Int,
}

data ShownCredit is Json { id: Int, match_id: Int, photographer_id: Int }
data ShownMember is Json { photographer_id: Int, shares: Int = 0 }
data ShownPart is Json { picture_id: Int, weight: Int, cents: Int }

data ShownTotals is Json {
  receipts_cents: Int,
  unused_cents: Int,
  waiting_cents: Int,
  reopened: Bool,
}

data ShownReceipt is Json { id: Int, cents: Int, settled_in: Text? }

fn check_settlements(books: Books) {
  expect listed<ShownTotals>(treasurer(), "/settlements") == books.settled.map(settled => {
    Settled { receipts_cents, unused_cents, waiting_cents, .. } = settled
    ShownTotals { receipts_cents, unused_cents, waiting_cents, reopened: settled.is_reopened }
  })
}

fn check_waiting(books: Books, viewer: TestClient, visible: [Received]) {
  for is_waiting in [true, false] {
    expect listed_ids(viewer, "/receipts?waiting={is_waiting}")
      == visible
        .filter(receipt => books.is_waiting(receipt) == is_waiting)
        .map(receipt => receipt.id)
  }
}

fn World.check_payouts(self, books: Books, settled: Settled) {
  expect listed<ShownPayout>(treasurer(), "/settlements/{months[settled.month]}/payouts")
    == [0, 1, 2].filter(at => not settled.listed_seats(at).is_empty()).map(at => ShownPayout {
      photographer_id: @team[at].id,
      totals: format.Flat(books.totals_of(at, settled.month)),
    })
}

fn World.check_photographer(self, books: Books, photographer: Int) {
  Person { id, api } = @team[photographer]
  expect listed_ids(api, "/advances")
    == books.advanced
      .filter(advance => photographer_of(advance.seat) == photographer)
      .map(advance => advance.id)

  var summaries = List<ShownSummary>()
  for settled in books.settled {
    (month, seats) = (months[settled.month], settled.listed_seats(photographer))
    statement = api.get("/photographers/{id}/statements/{month}")
    expect statement.status() == if seats.is_empty() { 404 } else { 200 }
    if seats.is_empty() { continue }

    totals = books.totals_of(photographer, settled.month)
    summaries.push(ShownSummary { month, totals: format.Flat(totals) })
    expect json.decode<StatementSums>(statement.body) == totals
    expect statement.int_at("matches.size") == seats.size
    for at, seat in seats {
      expect statement.int_at("matches.{at}.match_id") == @match_id(seat)
      expect json.decode<Sums>(statement.json_at("matches.{at}")) == settled.seats[seat].sums
      expect json.decode<List<Earned>>(statement.json_at("matches.{at}.pictures"))
        == @by_picture(settled.seats[seat].pictures)
    }
  }

  expect listed<ShownSummary>(api, "/photographers/{id}/statements") == summaries
}

fn World.by_picture(self, earned: [Int?]) -> List<Earned> {
  var shown = List<Earned>()
  for picture, picture_id in @pictures {
    if earned[picture] is some(earned_cents) { shown.push(Earned { picture_id, earned_cents }) }
  }

  shown
}

fn World.check_client(self, books: Books, client: Int) {
  api = @clients[client].api
  expect listed_ids(api, "/uses")
    == books.reported.filter(report => report.use.client == client).map(report => report.id)

  own = books.received.filter(receipt => receipt.paid.client == client)
  expect listed<ShownReceipt>(api, "/receipts") == own.map(receipt => ShownReceipt {
    id: receipt.id,
    cents: receipt.paid.cents,
    settled_in: receipt.settled_in.map(month => copy months[month]),
  })

  check_waiting(books, api, own)
  for receipt in own {
    expect listed<ShownPart>(api, "/receipts/{receipt.id}/allocations")
      == receipt.parts.map(part => {
        ShownPart { picture_id: @pictures[part.picture], weight: part.weight, cents: part.cents }
      })
  }
}

fn World.check_pictures(self, books: Books) {
  expect listed<ShownCredit>(@clients[0].api, "/pictures")
    == books.listed_pictures().map(picture => {
      seat = books.seats[picture]
      ShownCredit {
        id: @pictures[picture],
        match_id: @match_id(seat),
        photographer_id: @photographer(seat).id,
      }
    })
}

fn World.check_team(self, books: Books, fixture: Int) {
  seats = seats_at(fixture)
  expect listed<ShownMember>(@coop.editor, "/assignments?match_id={@matches[fixture]}")
    == seats
      .filter(seat => books.is_assigned[seat])
      .map(seat => ShownMember { photographer_id: @photographer(seat).id })

  agreed = seats.filter(seat => books.shares[seat] > 0).map(seat => {
    ShownMember { photographer_id: @photographer(seat).id, shares: books.shares[seat] }
  })

  pool = @coop.editor.get("/matches/{@matches[fixture]}/pool")
  expect pool.status() == if agreed.is_empty() { 404 } else { 200 }
  if not agreed.is_empty() {
    expect json.decode<List<ShownMember>>(pool.json_at("members")) == agreed
  }
}

fn World.check_coverage(self, books: Books, fixture: Int) {
  seats = seats_at(fixture)
  (advanced, owed) =
    (seats.sum(seat => books.advanced_to(seat)), seats.sum(seat => books.owed(seat)))
  earned = books.settled.sum(settled => seats.sum(seat => settled.seats[seat].sums.earned_cents))

  coverage = treasurer().get("/coverage")
  item = "items.{fixture + 2}"  // add_coop's two matches come first.
  expect coverage.int_at("{item}.earned_cents") == earned
  expect coverage.int_at("{item}.advanced_cents") == advanced
  expect coverage.int_at("{item}.recovered_cents") == advanced - owed
  expect coverage.int_at("{item}.still_owed_cents") == owed
  expect coverage.text_at("{item}.status")
    == if advanced == 0 { "no_advance" } else if owed == 0 { "repaid" } else { "owing" }
}

// The rules that must hold, of what the photographer was shown. `counted` is just each month as it
// was last worked out, so this relies on no difference that the books took.
fn World.check_balances(self, books: Books, photographer: Int) {
  Person { id, api } = @team[photographer]
  summaries = listed<ShownSummary>(api, "/photographers/{id}/statements")
  totals = summaries.map(summary => summary.totals.value)
  expect totals.sum(own => own.to_pay_cents) - (totals.last()?.overpaid_cents else 0)
    == totals.sum(own => own.payout_cents)

  lines = summaries.flat_map(summary => {
    json.decode<List<ShownLine>>(
      api.get("/photographers/{id}/statements/{summary.month}").json_at("matches")
    )
  })

  expect lines.all(line => line.still_owed_cents >= 0)
  for seat in seats_of(photographer) {
    own = lines.filter(line => line.match_id == @match_id(seat))
    expect own.sum(line => line.payout_cents + line.recovered_cents)
      == books.settled.sum(settled => settled.counted[seat].part())
    expect 0 <= own.sum(line => line.recovered_cents) <= books.advanced_to(seat)
  }
}

// ## Histories

// The closing fees see to it that the uses are paid for. Only the second client's are named as
// unused, so the first's may be left waiting.
fn play(history: [Action], fee: Amount, rate: Rate) {
  with_server(() => {
    world = add_world()
    var books = Books {}
    for action in history { world.act(edit books, action) }
    for client in 0..2 {
      for month in 0..3 {
        world.act(edit books, :pay(Paid { client, month, bought: none, cents: fee }))
      }
    }

    check_settlements(books)
    check_waiting(books, treasurer(), books.received)
    world.settle_both(edit books, 3, rate, books.fees_of([false, true], 3))

    // These come last, so that they also show that nothing has changed a settled month.
    check_settlements(books)
    for settled in books.settled { world.check_payouts(books, settled) }
    for photographer in 0..3 { world.check_photographer(books, photographer) }
    for photographer in 0..3 { world.check_balances(books, photographer) }
    for client in 0..2 { world.check_client(books, client) }
    for fixture in 0..2 { world.check_coverage(books, fixture) }
    for fixture in 0..2 { world.check_team(books, fixture) }
    world.check_pictures(books)
  })
}

fn reports(uses: [Use]) -> List<Action> { uses.map(use => Action.report(use)) }

// Reports the uses, records the advances, and pools two photographers at the first match.
fn opening(uses: [Use], advances: [(Seat, Amount)]) -> List<Action> {
  var history = reports(uses)
  for (seat, cents) in advances { history.push(:advance(seat, cents)) }
  history.push(:pool(0, [1, 2, 0]))
  history
}

fn fees(month: Three, cents: Amount) -> List<Action> {
  List.filled_by(2, client => Action.pay(Paid { client, month, bought: none, cents }))
}

fn reopenings(up_to: Three, left_closed: Three?) -> List<Action> {
  [0, 1, 2]
    .filter(month => month <= up_to and left_closed != month)
    .map(month => Action.reopen(month))
}

test "the server agrees with plain books" (
  uses: [Use; 8],
  history: History,
  fee: Amount,
  rate: Rate,
) {
  set_time_limit(120s)
  play(reports(uses) + history, fee, rate)
}

// Most generated lists are short, and seldom change something that a settlement has relied on. So
// this begins with a settled month that had a pool and advances.
test "the server agrees with plain books after a settlement" (
  uses: [Use; 8],
  advances: [(Seat, Amount); 3],
  later: [Action; 16],
  fee: Amount,
  rate: Rate,
) {
  set_time_limit(120s)
  var history = opening(uses, advances)
  history += fees(0, fee)
  history.push(:settle(0, rate, [false, false]))
  history.extend(later)
  play(history, fee, rate)
}

data Round {
  rate: Rate,
  left_closed: Three?,
  credit: (Picture, Seat),
  forgotten: Use,
  others: [Action; 4],
}

// Each of three months is settled with a pool and advances, and then it and the months before it
// may be reopened while the records change. So a month can be reworked three times, beside two
// others.
test "the server agrees with plain books through reworks" (
  uses: [Use; 6],
  advances: [(Seat, Amount); 3],
  rounds: [Round; 3],
  fee: Amount,
  rate: Rate,
) {
  set_time_limit(120s)
  var history = opening(uses, advances)
  for month, round in rounds {
    history += fees(month, fee)
    history.push(:settle(month, round.rate, [true, false]))
    history += reopenings(month, round.left_closed)
    history.push(:correct_credit(round.credit.0, round.credit.1))
    history.push(:report(round.forgotten))
    history.extend(round.others)
  }

  play(history, fee, rate)
}

// A history seldom unassigns anyone by chance. Here photographers try to leave with uses still to
// be paid for, both before a month is settled and before it's reworked. In between, a removed
// picture's credit is corrected.
test "the server agrees with plain books when used pictures are removed" (
  uses: [Use; 8],
  advances: [(Seat, Amount); 3],
  rounds: [([Seat; 2], Seat, [Action; 4]); 2],
  fee: Amount,
  rate: Rate,
) {
  set_time_limit(120s)
  var history = opening(uses, advances)
  for month, (leavers, heir, others) in rounds {
    history += fees(month, fee)
    for seat in leavers {
      history.extend([Action.remove_picture(seat), Action.unassign(seat)])
    }

    history.extend([Action.settle(month, rate, [true, false]), Action.reopen(month)])
    history.push(:correct_credit(leavers[0], heir))
    history.extend(others)
  }

  play(history, fee, rate)
}

// A month at the first two seats. The advance and the sales come before its settlement.
data Turn {
  advance: (Two, Amount),
  sales: [(Two, Amount); 2],
  removed: Pick?,
  credit: (Two, Two),
  left_closed: Three?,
}

// A history seldom removes an advance that has been recovered. Here two photographers have all of
// the money, so that it often happens, with or without new earnings, a new advance or a rework.
test "the server agrees with plain books when advances come and go" (turns: [Turn; 3], rate: Rate) {
  set_time_limit(120s)
  var history = List<Action>()
  for month, turn in turns {
    history.push(:advance(turn.advance.0, turn.advance.1))
    for (picture, cents) in turn.sales {
      history.push(:pay(Paid { client: 0, month, bought: picture, cents }))
    }

    history.push(:settle(month, rate, [false, false]))
    if turn.removed is some(pick) { history.push(:remove_advance(pick)) }
    history.push(:correct_credit(turn.credit.0, turn.credit.1))
    history += reopenings(month, turn.left_closed)
  }

  play(history, 1, rate)
}

test "the server agrees with plain books when two months' differences cancel out" {
  sale = Paid { client: 0, month: 0, bought: 0, cents: 500 }
  history: List<Action> = [
    :pay(sale),
    :settle(0, 1000, [false, false]),
    :correct_credit(0, 1),
    :pay(Paid { ..sale, month: 1, bought: 1 }),
    :settle(1, 1000, [false, false]),
    :correct_credit(1, 0),
    :reopen(1),
    :reopen(0),
  ]
  play(history, 700, 0)
}

test "the server agrees with plain books when each kind of record is corrected" {
  front = Use { client: 0, month: 0, picture: 0, kind: 0 }
  history: List<Action> = [
    :report(front),
    :report(Use { ..front, picture: 1, kind: 1 }),
    :report(Use { ..front, picture: 4 }),
    :report(Use { ..front, month: 1 }),
    :report(Use { ..front, month: 1, picture: 1 }),
    :withdraw(2, 1),  // It's the other client's.
    :withdraw(2, 0),
    :pay(Paid { client: 0, month: 0, bought: none, cents: 999 }),
    :pay(Paid { client: 1, month: 0, bought: 5, cents: 50 }),
    :remove_receipt(1),
    :advance(0, 600),
    :advance(0, 100),
    :pool(0, [1, 1, 1]),
    :settle(0, 1250, [false, false]),
    :withdraw(0, 0),     // It has been paid for,
    :remove_receipt(0),  // and this has been settled.
    :remove_advance(0),
    :remove_advance(1),
    :end_pool(0),
    :end_pool(0),
    :correct_credit(1, 5),
  ]
  play(history, 700, 0)
}
