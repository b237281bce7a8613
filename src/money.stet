// Amounts of money. Every one is a whole number of cents, in the cooperative's one currency.

// An amount that changes hands in one payment.
pub type Payment = Int where 1 <= it <= 10_000_000_000

// A total or a part of payments.
pub type Cents = Int where it >= 0
