// Reads the numbers that she types in the order form.
import unicode
import ./order { Percentage, Rate }

pub type Usd = Decimal(2)

// Her language's decimal mark. A point is always taken as one too.
pub type Mark = point | comma

// Unlike `Str.is_blank`, this takes any of Unicode's spaces for nothing, such as a pasted no-break
// one.
pub fn is_unfilled(typed: Str) -> Bool { unicode.trim(typed).is_empty() }

// A blank is zero.
pub fn read_cents(typed: Str, mark: Mark) -> Int? {
  if is_unfilled(typed) { return 0 }
  number = try respelled(typed, mark)

  // Even if it's a zero, a third decimal isn't taken, since 1.000 may mean a thousand.
  if number.cut('.').1 is some(decimals) and decimals.size > 2 { return none }
  Usd.read(number)?.units
}

// A blank is zero.
pub fn read_count(typed: Str, mark: Mark) -> Int? {
  if is_unfilled(typed) { return 0 }
  (try respelled(typed, mark)).to_int()
}

// Some phones' keypads have only a comma for the decimal mark, and no rate has thousands.
pub fn read_rate(typed: Str) -> Rate? {
  trimmed = unicode.trim(typed)
  number = (trimmed.strip_suffix("%") else trimmed).trim().replace(",", ".")
  Rate.of((try Percentage.read(number)).units)
}

// The number in ASCII, with a point for its decimal mark and no commas between its thousands.
fn respelled(typed: Str, mark: Mark) -> Text? {
  var number = ""
  for char in unicode.trim(typed).chars {
    if unicode.digit_value(char) is some(digit) {
      number.add("{digit}")
    } else if char is '٫' | '．' or (char == ',' and mark == :comma) {
      number.push('.')
    } else {
      number.push_char(char)
    }
  }

  if not number.has(',') { return number }
  (whole, decimals) = number.cut('.')
  if not is_grouped(whole) or (decimals else "").has(',') { return none }
  number.replace(",", "")
}

// Whether the commas fall as in 1,000,000, or in India's 10,00,000.
fn is_grouped(whole: Str) -> Bool {
  groups = whole.split(',').list()
  [first, .., last] = groups else return false
  1 <= first.size <= 3
    and first[0] is '1'..='9'
    and last.size == 3
    and groups[1..].all(group => 2 <= group.size <= 3)
}
