// Helpers that make two requests overlap.
import tasks
import server/scenarios { Reply, wait }
import ./scene { settle }

// Sends each after its delay, and returns their replies in the same order.
pub fn race(
  delays: [Duration; 2],
  one: concurrent fn() -> Reply,
  other: concurrent fn() -> Reply,
) -> (Reply, Reply) {
  replies = tasks.map_index(2, at => {
    wait(delays[at])
    if at == 0 { one() } else { other() }
  })

  (replies[0], replies[1])
}

// The moments to try during a settlement, which takes longer if it has a month to rework.
pub table Sweep | step: Duration | steps: Int {
  plain         | 8ms            | 28
  with_rework   | 12ms           | 27
}

// Sends `other` at one of many moments from the start of a settlement to after its end, and returns
// both replies.
pub fn race_settlement(
  month: Str,
  commission_basis_points: Int = 0,
  unused_fees: [Int] = [],
  sweep: Sweep = :plain,
  other: concurrent fn() -> Reply,
) -> (Reply, Reply) {
  (delay, began) = (sweep.step * each(0..=sweep.steps), Clock.monotonic())
  race([0ms, delay], () => {
    settled = settle(month, commission_basis_points, unused_fees)

    // Otherwise the delays would no longer reach the commit.
    if delay == sweep.step * sweep.steps { expect Clock.monotonic() - began < delay }
    settled
  }, other)
}
