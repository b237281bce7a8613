// Amounts of money. Every one is a whole number of cents, in the cooperative's one currency.

// An amount that changes hands in one payment.
pub type Payment = Int where 1 <= it <= 10_000_000_000

// A total or a part of payments.
pub type Cents = Int where it >= 0

// Hundredths of a percent, so 1500 is 15%.
pub type BasisPoints = Int where 0 <= it <= 10_000

// Whether `part` is less than a cent from `whole * weight / total_weight`.
pub spec fn is_fair_part(part: Int, whole: Int, weight: Int, total_weight: Int) -> Bool {
  (part - 1) * total_weight < whole * weight < (part + 1) * total_weight
}
