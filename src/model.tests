// Plays histories on the server and on plain books, and compares them. model/plain.tests has the
// books, model/driver.tests does each action on both, and model/checks.tests compares what each
// person is shown.
import keys
import server/scenarios
import ./model/checks { check_everything, check_settlements, check_waiting }
import ./model/driver { Action, Pick, Rate, add_world }
import ./model/plain { Amount, Books, Paid, Picture, Seat, Three, Two, Use }
import ./scene { treasurer, with_server }

with scenarios, Keys, keys.KeyChecks = scene.fake_keys()

type History = List<Action> where it.size <= 30

// The closing fees see to it that the uses are paid for. Only the second client's are named as
// unused, so the first's may be left waiting.
fn play(history: [Action], fee: Amount, rate: Rate) {
  with_server(() => {
    world = add_world()
    var books = Books {}
    for action in history { world.act(edit books, action) }
    for client in 0..2 {
      for month in 0..3 {
        world.act(edit books, :pay(Paid { client, month, bought: none, cents: fee }))
      }
    }

    check_settlements(books)
    check_waiting(books, treasurer(), books.received)
    world.settle_both(edit books, 3, rate, books.fees_of([false, true], 3))

    // These come last, so that they also show that nothing has changed a settled month.
    check_everything(world, books)
  })
}

fn reports(uses: [Use]) -> List<Action> { uses.map(use => Action.report(use)) }

// Reports the uses, records the advances, and pools two photographers at the first match.
fn opening(uses: [Use], advances: [(Seat, Amount)]) -> List<Action> {
  var history = reports(uses)
  for (seat, cents) in advances { history.push(:advance(seat, cents)) }
  history.push(:pool(0, [1, 2, 0]))
  history
}

fn fees(month: Three, cents: Amount) -> List<Action> {
  List.filled_by(2, client => Action.pay(Paid { client, month, bought: none, cents }))
}

fn reopenings(up_to: Three, left_closed: Three?) -> List<Action> {
  [0, 1, 2]
    .filter(month => month <= up_to and left_closed != month)
    .map(month => Action.reopen(month))
}

test "the server agrees with plain books" (
  uses: [Use; 8],
  history: History,
  fee: Amount,
  rate: Rate,
) {
  set_time_limit(120s)
  play(reports(uses) + history, fee, rate)
}

// Most generated lists are short, and seldom change something that a settlement has relied on. So
// this begins with a settled month that had a pool and advances.
test "the server agrees with plain books after a settlement" (
  uses: [Use; 8],
  advances: [(Seat, Amount); 3],
  later: [Action; 16],
  fee: Amount,
  rate: Rate,
) {
  set_time_limit(120s)
  var history = opening(uses, advances)
  history += fees(0, fee)
  history.push(:settle(0, rate, [false, false]))
  history.extend(later)
  play(history, fee, rate)
}

data Round {
  rate: Rate,
  left_closed: Three?,
  credit: (Picture, Seat),
  forgotten: Use,
  others: [Action; 4],
}

// Each of three months is settled with a pool and advances, and then it and the months before it
// may be reopened while the records change. So a month can be reworked three times, beside two
// others.
test "the server agrees with plain books through reworks" (
  uses: [Use; 6],
  advances: [(Seat, Amount); 3],
  rounds: [Round; 3],
  fee: Amount,
  rate: Rate,
) {
  set_time_limit(120s)
  var history = opening(uses, advances)
  for month, round in rounds {
    history += fees(month, fee)
    history.push(:settle(month, round.rate, [true, false]))
    history += reopenings(month, round.left_closed)
    history.push(:correct_credit(round.credit.0, round.credit.1))
    history.push(:report(round.forgotten))
    history.extend(round.others)
  }

  play(history, fee, rate)
}

// A history seldom unassigns anyone by chance. Here photographers try to leave with uses still to
// be paid for, both before a month is settled and before it's reworked. In between, a removed
// picture's credit is corrected.
test "the server agrees with plain books when used pictures are removed" (
  uses: [Use; 8],
  advances: [(Seat, Amount); 3],
  rounds: [([Seat; 2], Seat, [Action; 4]); 2],
  fee: Amount,
  rate: Rate,
) {
  set_time_limit(120s)
  var history = opening(uses, advances)
  for month, (leavers, heir, others) in rounds {
    history += fees(month, fee)
    for seat in leavers {
      history.extend([Action.remove_picture(seat), Action.unassign(seat)])
    }

    history.extend([Action.settle(month, rate, [true, false]), Action.reopen(month)])
    history.push(:correct_credit(leavers[0], heir))
    history.extend(others)
  }

  play(history, fee, rate)
}

// A month at the first two seats. The advance and the sales come before its settlement.
data Turn {
  advance: (Two, Amount),
  sales: [(Two, Amount); 2],
  removed: Pick?,
  credit: (Two, Two),
  left_closed: Three?,
}

// A history seldom removes an advance that has been recovered. Here two photographers have all of
// the money, so that it often happens, with or without new earnings, a new advance or a rework.
test "the server agrees with plain books when advances come and go" (turns: [Turn; 3], rate: Rate) {
  set_time_limit(120s)
  var history = List<Action>()
  for month, turn in turns {
    history.push(:advance(turn.advance.0, turn.advance.1))
    for (picture, cents) in turn.sales {
      history.push(:pay(Paid { client: 0, month, bought: picture, cents }))
    }

    history.push(:settle(month, rate, [false, false]))
    if turn.removed is some(pick) { history.push(:remove_advance(pick)) }
    history.push(:correct_credit(turn.credit.0, turn.credit.1))
    history += reopenings(month, turn.left_closed)
  }

  play(history, 1, rate)
}

test "the server agrees with plain books when two months' differences cancel out" {
  sale = Paid { client: 0, month: 0, bought: 0, cents: 500 }
  history: List<Action> = [
    :pay(sale),
    :settle(0, 1000, [false, false]),
    :correct_credit(0, 1),
    :pay(Paid { ..sale, month: 1, bought: 1 }),
    :settle(1, 1000, [false, false]),
    :correct_credit(1, 0),
    :reopen(1),
    :reopen(0),
  ]
  play(history, 700, 0)
}

test "the server agrees with plain books when each kind of record is corrected" {
  front = Use { client: 0, month: 0, picture: 0, kind: 0 }
  history: List<Action> = [
    :report(front),
    :report(Use { ..front, picture: 1, kind: 1 }),
    :report(Use { ..front, picture: 4 }),
    :report(Use { ..front, month: 1 }),
    :report(Use { ..front, month: 1, picture: 1 }),
    :withdraw(2, 1),  // It's the other client's.
    :withdraw(2, 0),
    :pay(Paid { client: 0, month: 0, bought: none, cents: 999 }),
    :pay(Paid { client: 1, month: 0, bought: 5, cents: 50 }),
    :remove_receipt(1),
    :advance(0, 600),
    :advance(0, 100),
    :pool(0, [1, 1, 1]),
    :settle(0, 1250, [false, false]),
    :withdraw(0, 0),     // It has been paid for,
    :remove_receipt(0),  // and this has been settled.
    :remove_advance(0),
    :remove_advance(1),
    :end_pool(0),
    :end_pool(0),
    :correct_credit(1, 5),
  ]
  play(history, 700, 0)
}
