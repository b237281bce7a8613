// Divides one receipt among the pictures that it paid for.
import decimal
import sql { Row }
import ./money { Cents, Payment, is_fair_part }

// Who is credited with a picture: the photographer who took it, at the match that it's from.
pub data Credit is Row { match_id: Int, photographer_id: Int }

pub type Weight = Int where it >= 1

// A picture that a client used, and the weights of all of those uses added up.
pub data Usage is Row { picture_id: Int, credit: Credit, weight: Weight }

// A month's fee, with what its client used in that month. A sale has just the picture that was
// bought. A fee `is_named_unused` if the treasurer says that its client used nothing.
pub data Receipt { id: Int, cents: Payment, used: List<Usage>, is_named_unused: Bool = false }

// Not having reported isn't the same as having used nothing, so such a fee is left unsettled.
pub fn Receipt.is_left_waiting(self) -> Bool { @used.is_empty() and not @is_named_unused }

// The part of a receipt that one picture earned.
pub data Allocation is Row { receipt_id: Int, usage: Usage, cents: Cents }

// Cents that don't divide go to the pictures that lost the most by rounding, and then to the
// earlier ones.
pub fn divide(receipt: Receipt) -> List<Allocation> {
  spec total_weight = receipt.used.sum(usage => usage.weight)

  // The money goes to the pictures that were used, and to no other.
  claim result.size == receipt.used.size
  claim every at, allocation in result {
    allocation.receipt_id == receipt.id and allocation.usage == receipt.used[at]
  }

  // They get all of it.
  claim if not receipt.used.is_empty() {
    result.sum(allocation => allocation.cents) == receipt.cents
  }

  // Each is less than a cent from its exact part.
  claim every allocation in result {
    is_fair_part(allocation.cents, receipt.cents, allocation.usage.weight, total_weight)
  }

  if receipt.used.is_empty() { return [] }
  parts = decimal.split_by_weights(receipt.cents, receipt.used.map(usage => Int(usage.weight)))
    else panic("every weight is positive")
  List.filled_by(parts.size, at => {
    Allocation { receipt_id: receipt.id, usage: receipt.used[at], cents: parts[at] }
  })
}
