// Does each action on both the server and the plain books, and expects the reply that the books
// call for.
import json
import ../scene { Coop, Person, add_coop, add_person, added, treasurer }
import ./plain {
  Advanced, Amount, Books, Idle, Paid, Picture, Received, Reported, Seat, Three, Two, Use, match_of,
  photographer_of, seat_for, seats_at,
}

pub type Rate = Int where 0 <= it <= 10_000

pub const months: List<Text> = ["2026-10", "2026-11", "2026-12", "2027-01"]
const kinds: List<Text> = ["front_page", "inside_page", "web_thumbnail"]

// Chooses one of the rows that there are, by counting around them.
pub type Pick = Int where 0 <= it < 32

pub type Action =
  | report(Use)
  | withdraw(use: Pick, client: Two)
  | pay(Paid)
  | remove_receipt(Pick)
  | advance(seat: Seat, cents: Amount)
  | remove_advance(Pick)
  | correct_credit(picture: Picture, seat: Seat)
  | remove_picture(Picture)
  | assign(Seat)
  | unassign(Seat)
  | pool(fixture: Two, shares: [Three; 3])
  | end_pool(fixture: Two)
  | settle(month: Three, rate: Rate, idle: Idle)
  | settle_naming(month: Three, receipt: Pick)
  | reopen(month: Three)

pub data World {
  coop: Coop,
  clients: List<Person>,
  team: List<Person>,
  matches: List<Int>,
  pictures: List<Int>,
}

pub fn add_world() -> World {
  coop = add_coop()
  team = [coop.ann, coop.bob, add_person("cy", :photographer)]
  matches =
    ["Cup", "League"].map(name => scene.add_match(coop.editor, name, team.map(member => member.id)))
  pictures = List.filled_by(
    6,
    seat => coop.add_picture(matches[match_of(seat)], team[photographer_of(seat)]),
  )
  clients = ["post", "echo"].map(name => add_person(name, :client))
  World { coop, clients, team: copy team[..], matches, pictures }
}

pub fn World.match_id(self, seat: Int) -> Int { @matches[match_of(seat)] }
pub fn World.photographer(self, seat: Int) -> read Person { @team[photographer_of(seat)] }

fn World.assignment(self, seat: Int) -> Text {
  "/matches/{@match_id(seat)}/photographers/{@photographer(seat).id}"
}

pub fn World.settle_both(self, edit books: Books, month: Int, rate: Int, unused_fees: [Int]) {
  reply = scene.settle(months[month], rate, unused_fees)
  is_later = books.settled.all(settled => settled.month < month)
  are_due = unused_fees.all(id => books.fees_due(month).any(fee => fee.id == id))
  status = if not is_later { 409 } else if are_due { 201 } else { 400 }
  expect reply.status() == status
  if status != 201 { return }

  books.settle(month, rate, unused_fees)
  expected = books.settled.last() else never
  expect reply.int_at("receipts_cents") == expected.receipts_cents
  expect reply.int_at("unused_cents") == expected.unused_cents
  expect reply.int_at("commission_cents") == expected.seats.sum(seat => seat.sums.commission_cents)
  expect reply.int_at("recovered_cents") == expected.seats.sum(seat => seat.sums.recovered_cents)
  expect reply.int_at("payout_cents") == expected.seats.sum(seat => seat.sums.payout_cents)
  expect reply.int_at("waiting_cents") == expected.waiting_cents
  expect json.decode<List<Text>>(reply.json_at("reworked"))
    == expected.reworked.map(at => copy months[at])
}

pub fn World.act(self, edit books: Books, action: Action) {
  match action {
    :report(use) => {
      is_open = books.can_change(use)
      reply = scene.report(
        @clients[use.client],
        @pictures[use.picture],
        kinds[use.kind],
        "{months[use.month]}-28",
      )
      status = if books.is_removed[use.picture] { 400 } else if is_open { 201 } else { 409 }
      expect reply.status() == status
      if status == 201 { books.reported.push(Reported { id: added(reply), use }) }
    }
    :withdraw(pick, client) => if not books.reported.is_empty() {
      at = pick % books.reported.size
      Reported { id, use } = books.reported[at]
      is_last = books.can_change(use) and books.is_last_use(use)
      can_go = books.can_change(use) and not is_last
      status = if client != use.client { 404 } else if can_go { 204 } else { 409 }
      reply = @clients[client].api.delete("/uses/{id}")
      expect reply.status() == status and reply.contains("last_use") == (status == 409 and is_last)
      if status == 204 { books.reported.remove(at) }
    }
    :pay(paid) => {
      (client, month) = (@clients[paid.client], months[paid.month])
      is_new = paid.bought is not none or books.fee(paid.client, paid.month) is none
      reply = match paid.bought {
        some(picture) => scene.buy(client, @pictures[picture], month, paid.cents)
        none => scene.pay_fee(client, month, paid.cents)
      }

      is_unknown = paid.bought is some(bought) and books.is_removed[bought]
      status = if is_unknown { 400 } else if is_new { 201 } else { 409 }
      expect reply.status() == status
      if status == 201 { books.received.push(Received { id: added(reply), paid }) }
    }
    :remove_receipt(pick) => if not books.received.is_empty() {
      at = pick % books.received.size
      is_open = books.received[at].settled_in is none
      expect treasurer().delete("/receipts/{books.received[at].id}").status()
        == if is_open { 204 } else { 409 }
      if is_open { books.received.remove(at) }
    }
    :advance(seat, cents) => {
      reply = scene.advance(@match_id(seat), @photographer(seat), cents)
      expect reply.status() == if books.is_assigned[seat] { 201 } else { 400 }
      if books.is_assigned[seat] {
        books.advanced.push(Advanced { id: added(reply), seat, cents })
      }
    }
    :remove_advance(pick) => if not books.advanced.is_empty() {
      removed = books.advanced.remove(pick % books.advanced.size)
      expect treasurer().delete("/advances/{removed.id}").status() == 204
    }
    :correct_credit(picture, seat) => {
      body = scene.picture_json(@match_id(seat), @photographer(seat).id)
      status = if books.is_assigned[seat] { 204 } else { 400 }
      expect @coop.editor.put("/pictures/{@pictures[picture]}", body).status() == status
      if status == 204 { books.seats[picture] = seat }
    }
    :remove_picture(picture) => {
      expect @coop.editor.delete("/pictures/{@pictures[picture]}").status()
        == if books.is_removed[picture] { 404 } else { 204 }
      books.is_removed[picture] = true
    }
    :assign(seat) => {
      expect @coop.editor.put(@assignment(seat), "").status() == 204
      books.is_assigned[seat] = true
    }
    :unassign(seat) => {
      is_needed = books.shares[seat] > 0
        or books.listed_pictures().any(picture => books.seats[picture] == seat)
      status = if not books.is_assigned[seat] { 404 } else if is_needed { 409 } else { 204 }
      expect @coop.editor.delete(@assignment(seat)).status() == status
      if status == 204 { books.is_assigned[seat] = false }
    }
    :pool(fixture, shares) => {
      members =
        List.filled_by(3, at => (@team[at].id, Int(shares[at]))).filter(member => member.1 > 0)
      is_valid = members.size >= 2
        and [0, 1, 2].all(at => shares[at] == 0 or books.is_assigned[seat_for(fixture, at)])
      expect @coop.set_pool(@matches[fixture], members).status() == if is_valid { 204 } else { 400 }
      if is_valid {
        for at in 0..3 { books.shares[seat_for(fixture, at)] = shares[at] }
      }
    }
    :end_pool(fixture) => {
      has_pool = books.shares_at(fixture).sum() > 0
      expect @coop.editor.delete("/matches/{@matches[fixture]}/pool").status()
        == if has_pool { 204 } else { 404 }
      for seat in seats_at(fixture) { books.shares[seat] = 0 }
    }
    :settle(month, rate, idle) => @settle_both(edit books, month, rate, books.fees_of(idle, month))
    :settle_naming(month, pick) => if not books.received.is_empty() {
      id = books.received[pick % books.received.size].id
      @settle_both(edit books, month, 0, [id])
    }
    :reopen(month) => {
      found = books.settled.find_where(settled => settled.month == month)
      expect scene.reopen(months[month]).status() == if found is none { 404 } else { 204 }
      if found is some(at) { books.settled[at].is_reopened = true }
    }
  }
}
