// Compares what each person is shown with the plain books.
import format
import json { Json }
import server/scenarios { TestClient }
import ../scene { Person, treasurer }
import ../shown { Earned, listed, listed_ids }
import ./driver { World, months }
import ./plain {
  Books, Received, Settled, StatementSums, Sums, photographer_of, seats_at, seats_of,
}

data ShownSummary is Json { month: Text, totals: format.Flat<StatementSums> }
data ShownPayout is Json { photographer_id: Int, totals: format.Flat<StatementSums> }

data ShownLine is Json {
  match_id: Int,
  recovered_cents: Int,
  payout_cents: Int,
  still_owed_cents: Int,
}

data ShownCredit is Json { id: Int, match_id: Int, photographer_id: Int }
data ShownMember is Json { photographer_id: Int, shares: Int = 0 }
data ShownPart is Json { picture_id: Int, weight: Int, cents: Int }

data ShownTotals is Json {
  receipts_cents: Int,
  unused_cents: Int,
  waiting_cents: Int,
  reopened: Bool,
}

data ShownReceipt is Json { id: Int, cents: Int, settled_in: Text? }

pub fn check_everything(world: World, books: Books) {
  check_settlements(books)
  for settled in books.settled { world.check_payouts(books, settled) }
  for photographer in 0..3 { world.check_photographer(books, photographer) }
  for photographer in 0..3 { world.check_balances(books, photographer) }
  for client in 0..2 { world.check_client(books, client) }
  for fixture in 0..2 { world.check_coverage(books, fixture) }
  for fixture in 0..2 { world.check_team(books, fixture) }
  world.check_pictures(books)
}

pub fn check_settlements(books: Books) {
  expect listed<ShownTotals>(treasurer(), "/settlements") == books.settled.map(settled => {
    Settled { receipts_cents, unused_cents, waiting_cents, .. } = settled
    ShownTotals { receipts_cents, unused_cents, waiting_cents, reopened: settled.is_reopened }
  })
}

pub fn check_waiting(books: Books, viewer: TestClient, visible: [Received]) {
  for is_waiting in [true, false] {
    expect listed_ids(viewer, "/receipts?waiting={is_waiting}")
      == visible
        .filter(receipt => books.is_waiting(receipt) == is_waiting)
        .map(receipt => receipt.id)
  }
}

fn World.check_payouts(self, books: Books, settled: Settled) {
  expect listed<ShownPayout>(treasurer(), "/settlements/{months[settled.month]}/payouts")
    == [0, 1, 2].filter(at => not settled.listed_seats(at).is_empty()).map(at => ShownPayout {
      photographer_id: @team[at].id,
      totals: format.Flat(books.totals_of(at, settled.month)),
    })
}

fn World.check_photographer(self, books: Books, photographer: Int) {
  Person { id, api } = @team[photographer]
  expect listed_ids(api, "/advances")
    == books.advanced
      .filter(advance => photographer_of(advance.seat) == photographer)
      .map(advance => advance.id)

  var summaries = List<ShownSummary>()
  for settled in books.settled {
    (month, seats) = (months[settled.month], settled.listed_seats(photographer))
    statement = api.get("/photographers/{id}/statements/{month}")
    expect statement.status() == if seats.is_empty() { 404 } else { 200 }
    if seats.is_empty() { continue }

    totals = books.totals_of(photographer, settled.month)
    summaries.push(ShownSummary { month, totals: format.Flat(totals) })
    expect json.decode<StatementSums>(statement.body) == totals
    expect statement.int_at("matches.size") == seats.size
    for at, seat in seats {
      expect statement.int_at("matches.{at}.match_id") == @match_id(seat)
      expect json.decode<Sums>(statement.json_at("matches.{at}")) == settled.seats[seat].sums
      expect json.decode<List<Earned>>(statement.json_at("matches.{at}.pictures"))
        == @by_picture(settled.seats[seat].pictures)
    }
  }

  expect listed<ShownSummary>(api, "/photographers/{id}/statements") == summaries
}

fn World.by_picture(self, earned: [Int?]) -> List<Earned> {
  var shown = List<Earned>()
  for picture, picture_id in @pictures {
    if earned[picture] is some(earned_cents) { shown.push(Earned { picture_id, earned_cents }) }
  }

  shown
}

fn World.check_client(self, books: Books, client: Int) {
  api = @clients[client].api
  expect listed_ids(api, "/uses")
    == books.reported.filter(report => report.use.client == client).map(report => report.id)

  own = books.received.filter(receipt => receipt.paid.client == client)
  expect listed<ShownReceipt>(api, "/receipts") == own.map(receipt => ShownReceipt {
    id: receipt.id,
    cents: receipt.paid.cents,
    settled_in: receipt.settled_in.map(month => copy months[month]),
  })

  check_waiting(books, api, own)
  for receipt in own {
    expect listed<ShownPart>(api, "/receipts/{receipt.id}/allocations")
      == receipt.parts.map(part => {
        ShownPart { picture_id: @pictures[part.picture], weight: part.weight, cents: part.cents }
      })
  }
}

fn World.check_pictures(self, books: Books) {
  expect listed<ShownCredit>(@clients[0].api, "/pictures")
    == books.listed_pictures().map(picture => {
      seat = books.seats[picture]
      ShownCredit {
        id: @pictures[picture],
        match_id: @match_id(seat),
        photographer_id: @photographer(seat).id,
      }
    })
}

fn World.check_team(self, books: Books, fixture: Int) {
  seats = seats_at(fixture)
  expect listed<ShownMember>(@coop.editor, "/assignments?match_id={@matches[fixture]}")
    == seats
      .filter(seat => books.is_assigned[seat])
      .map(seat => ShownMember { photographer_id: @photographer(seat).id })

  agreed = seats.filter(seat => books.shares[seat] > 0).map(seat => {
    ShownMember { photographer_id: @photographer(seat).id, shares: books.shares[seat] }
  })

  pool = @coop.editor.get("/matches/{@matches[fixture]}/pool")
  expect pool.status() == if agreed.is_empty() { 404 } else { 200 }
  if not agreed.is_empty() {
    expect json.decode<List<ShownMember>>(pool.json_at("members")) == agreed
  }
}

fn World.check_coverage(self, books: Books, fixture: Int) {
  seats = seats_at(fixture)
  (advanced, owed) =
    (seats.sum(seat => books.advanced_to(seat)), seats.sum(seat => books.owed(seat)))
  earned = books.settled.sum(settled => seats.sum(seat => settled.seats[seat].sums.earned_cents))

  coverage = treasurer().get("/coverage")
  item = "items.{fixture + 2}"  // add_coop's two matches come first.
  expect coverage.int_at("{item}.earned_cents") == earned
  expect coverage.int_at("{item}.advanced_cents") == advanced
  expect coverage.int_at("{item}.recovered_cents") == advanced - owed
  expect coverage.int_at("{item}.still_owed_cents") == owed
  expect coverage.text_at("{item}.status")
    == if advanced == 0 { "no_advance" } else if owed == 0 { "repaid" } else { "owing" }
}

// The rules that must hold, of what the photographer was shown. `counted` is just each month as it
// was last worked out, so this relies on no difference that the books took.
fn World.check_balances(self, books: Books, photographer: Int) {
  Person { id, api } = @team[photographer]
  summaries = listed<ShownSummary>(api, "/photographers/{id}/statements")
  totals = summaries.map(summary => summary.totals.value)
  expect totals.sum(own => own.to_pay_cents) - (totals.last()?.overpaid_cents else 0)
    == totals.sum(own => own.payout_cents)

  lines = summaries.flat_map(summary => {
    json.decode<List<ShownLine>>(
      api.get("/photographers/{id}/statements/{summary.month}").json_at("matches")
    )
  })

  expect lines.all(line => line.still_owed_cents >= 0)
  for seat in seats_of(photographer) {
    own = lines.filter(line => line.match_id == @match_id(seat))
    expect own.sum(line => line.payout_cents + line.recovered_cents)
      == books.settled.sum(settled => settled.counted[seat].part())
    expect 0 <= own.sum(line => line.recovered_cents) <= books.advanced_to(seat)
  }
}
