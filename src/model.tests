// Runs generated histories on the server and on plain books, which call none of the server's code.
import keys
import server/scenarios
import ./scene { Coop, Person, add_coop, add_person, added, treasurer, with_server }

with scenarios, Keys, keys.KeyChecks = scene.fake_keys()

// There are two clients, two matches, three photographers and three months, each known by its
// position. All three photographers cover both matches, and have one picture of each.
type Two = Int where 0 <= it < 2
type Three = Int where 0 <= it < 3
type Picture = Int where 0 <= it < 6
type Amount = Int where 1 <= it <= 1000
type Rate = Int where 0 <= it <= 10_000

const months: List<Text> = ["2026-10", "2026-11", "2026-12", "2027-01"]
const kinds: List<Text> = ["front_page", "inside_page", "web_thumbnail"]
const weights = [20, 6, 1]

fn match_of(picture: Int) -> Int { picture / 3 }

data Use { client: Two, month: Three, picture: Picture, kind: Three }
data Paid { client: Two, month: Three, bought: Picture?, cents: Amount }

// An advance is for the match and the photographer of `picture`.
type Action =
  | report(Use)
  | pay(Paid)
  | advance(picture: Picture, cents: Amount)
  | pool(fixture: Two, shares: [Three; 3])
  | settle(month: Three, rate: Rate)

type History = List<Action> where it.size <= 30

data Books {
  reported: List<Use> = [],
  unsettled: List<Paid> = [],
  settled: List<Paid> = [],
  last_month: Int = -1,
  owed: [Int; 6] = [0; 6],
  shares: [Int; 6] = [0; 6],
}

// Rounds each part down, and then hands the spare cents out one at a time.
fn plain_split(cents: Int, by: [Int]) -> List<Int> {
  whole = by.sum()
  var parts = by.map(weight => cents * weight / whole)
  while parts.sum() < cents {
    var neediest = 0
    for at in 0..by.size {
      if cents * by[at] - parts[at] * whole > cents * by[neediest] - parts[neediest] * whole {
        neediest = at
      }
    }

    parts[neediest] += 1
  }

  parts
}

fn has_fee(receipts: [Paid], client: Int, month: Int) -> Bool {
  receipts.any(paid => paid.bought is none and paid.client == client and paid.month == month)
}

fn Books.weight(self, paid: Paid, picture: Int) -> Int {
  if paid.bought is some(bought) {
    return if bought == picture { 1 } else { 0 }
  }

  @reported
    .filter(use => use.client == paid.client and use.month == paid.month and use.picture == picture)
    .sum(use => weights[use.kind])
}

data Result { recovered: [Int; 3] = [0; 3], payouts: [Int; 3] = [0; 3], cooperative: Int = 0 }

fn Books.settle(edit self, month: Int, rate: Int) -> Result {
  var outcome = Result {}, earned = [0; 6]
  due = @unsettled.filter(paid => paid.month <= month)
  for paid in due {
    by = List.filled_by(6, picture => @weight(paid, picture))
    if by.sum() == 0 {
      outcome.cooperative += paid.cents
    } else {
      for picture, cents in plain_split(paid.cents, by) { earned[picture] += cents }
    }
  }

  for edit cents in earned {
    commission = cents * rate / 10_000
    outcome.cooperative += commission
    cents -= commission
  }

  for first in [0, 3] {
    shares = @shares[first..first + 3]
    if shares.sum() == 0 { continue }
    var pool = 0
    for at in 0..3 {
      if shares[at] > 0 { pool += replace(edit earned[first + at], 0) }
    }

    for at, cents in plain_split(pool, shares) { earned[first + at] += cents }
  }

  for at, cents in earned {
    recovered = min(cents, @owed[at])
    @owed[at] -= recovered
    outcome.recovered[at % 3] += recovered
    outcome.payouts[at % 3] += cents - recovered
  }

  @settled.extend(due)
  @unsettled.retain(paid => paid.month > month)
  @last_month = month
  outcome
}

data World {
  coop: Coop,
  clients: List<Person>,
  team: List<Person>,
  matches: List<Int>,
  pictures: List<Int>,
}

fn add_world() -> World {
  coop = add_coop()
  team = [coop.ann, coop.bo, add_person("cy", :photographer)]
  matches =
    ["Cup", "League"].map(name => scene.add_match(coop.editor, name, team.map(member => member.id)))
  pictures = List.filled_by(6, at => coop.add_picture(matches[match_of(at)], team[at % 3]))
  clients = ["post", "echo"].map(name => add_person(name, :client))
  World { coop, clients, team: copy team[..], matches, pictures }
}

fn World.settle_both(self, edit books: Books, month: Int, rate: Int) {
  reply = scene.settle(months[month], rate)
  expect reply.status() == if month > books.last_month { 201 } else { 409 }
  if month <= books.last_month { return }

  expected = books.settle(month, rate)
  expect reply.int_at("commission_cents") + reply.int_at("unused_cents") == expected.cooperative
  payouts = List.filled_by(3, at => (@team[at].id, expected.recovered[at], expected.payouts[at]))
  expect scene.payouts(months[month]).filter(paid => paid.1 + paid.2 > 0)
    == payouts.filter(paid => paid.1 + paid.2 > 0)
}

fn World.act(self, edit books: Books, action: Action) {
  match action {
    :report(use) => {
      is_open = not has_fee(books.settled, use.client, use.month)
      reply = scene.report(
        @clients[use.client],
        @pictures[use.picture],
        kinds[use.kind],
        "{months[use.month]}-28",
      )
      expect reply.status() == if is_open { 201 } else { 409 }
      if is_open { books.reported.push(use) }
    }
    :pay(paid) => {
      (client, month) = (@clients[paid.client], months[paid.month])
      is_new = paid.bought is not none
        or not has_fee(books.settled + books.unsettled, paid.client, paid.month)
      reply = match paid.bought {
        some(picture) => scene.buy(client, @pictures[picture], month, paid.cents)
        none => scene.pay_fee(client, month, paid.cents)
      }

      expect reply.status() == if is_new { 201 } else { 409 }
      if is_new { books.unsettled.push(paid) }
    }
    :advance(picture, cents) => {
      _ = added(scene.advance(@matches[match_of(picture)], @team[picture % 3], cents))
      books.owed[picture] += cents
    }
    :pool(fixture, shares) => {
      members =
        List.filled_by(3, at => (@team[at].id, Int(shares[at]))).filter(member => member.1 > 0)
      expect @coop.set_pool(@matches[fixture], members).status()
        == if members.size >= 2 { 204 } else { 400 }
      if members.size >= 2 {
        for at in 0..3 { books.shares[fixture * 3 + at] = shares[at] }
      }
    }
    :settle(month, rate) => @settle_both(edit books, month, rate)
  }
}

// The opening uses and the closing fees see to it that most histories divide a fee.
test "the server agrees with plain books" (
  opening: [Use; 8],
  history: History,
  fee: Amount,
  rate: Rate,
) {
  set_time_limit(120s)
  with_server(() => {
    world = add_world()
    var books = Books {}
    for use in opening { world.act(edit books, :report(use)) }
    for action in history { world.act(edit books, action) }
    for client in 0..2 {
      for month in 0..3 {
        world.act(edit books, :pay(Paid { client, month, bought: none, cents: fee }))
      }
    }

    world.settle_both(edit books, 3, rate)
    coverage = treasurer().get("/coverage")
    expect coverage.int_at("items.2.still_owed_cents") == books.owed[..3].sum()
    expect coverage.int_at("items.3.still_owed_cents") == books.owed[3..].sum()
  })
}
