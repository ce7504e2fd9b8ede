import ./money { Amount, dollars }
import ./order { rate_text }

test "any amount reads back, as the page or either kind of language writes it" (cents: Amount) {
  plain = Usd.units(cents).text()
  expect read_cents(plain, :point) == cents and read_cents(plain, :comma) == cents
  expect read_cents(plain.replace(".", ","), :comma) == cents
  expect read_cents(dollars(cents).replace("$", ""), :point) == cents

  // A comma that her language doesn't use never makes it a hundred times as much.
  expect read_cents(plain.replace(".", ","), :point) is none
}

test "commas have to mark thousands, and digits can be of any script" {
  for (typed, cents) in [("1,00,000", 10_000_000), ("５．５", 550), (".5", 50), ("5.", 500)] {
    expect read_cents(typed, :point) == cents
  }

  for typed in ["0,500", "1234,567", "12,34.5", ",500", "1,,000", "1,000.,5", "5.500", "-", "."] {
    expect read_cents(typed, :point) is none
  }
}

test "a count is a whole number" {
  for typed in ["2", " +2", "２"] { expect read_count(typed, :point) == 2 }
  for typed in ["two", "2.0", "2,0", "0,002", "9".repeat(30)] {
    for mark in Mark.all { expect read_count(typed, mark) is none }
  }
}

test "every rate reads back from its text" (rate: Rate) {
  expect read_rate(rate_text(rate)) == rate
}
