// Money is counted in whole cents, so that nothing is lost to rounding.

// The most that a price, a fee or a saving can be, which is a million dollars.
pub const max_amount = 100_000_000

pub type Amount = Int where 0 <= it <= max_amount
pub type Price = Int where 1 <= it <= max_amount

// The price of a return's label, which is up to $100.
pub type Postage = Int where 0 <= it <= 10_000

// More than any order's amounts can add up to.
pub type Sum = Int where 0 <= it <= max_amount * max_amount

// `amount` times `part` over `whole`, to the cent with halves going up. A whole of zero has no
// shares.
pub fn share(amount: Sum, part: Sum, whole: Sum) -> Sum {
  require part <= whole
  claim result <= amount
  claim if whole > 0 { -whole < 2 * (result * whole - amount * part) <= whole }
  claim if part == whole and whole > 0 { result == amount }
  claim if part == 0 or amount == 0 { result == 0 }
  claim never panics

  if whole == 0 { return 0 }
  Int((i128(amount) * part + whole / 2) / whole)
}

pub proof fn share_grows(amount: Sum, smaller: Sum, larger: Sum, whole: Sum) {
  require smaller <= larger <= whole
  claim share(amount, smaller, whole) <= share(amount, larger, whole)
}

pub fn dollars(cents: Int) -> Text {
  sign = if cents < 0 { "−" } else { "" }
  "{sign}${(cents.abs() / 100).with_commas()}.{(cents.abs() % 100).zero_pad(2)}"
}

expect dollars(0) == "$0.00"
expect dollars(123_405) == "$1,234.05"
expect dollars(-7) == "−$0.07"
