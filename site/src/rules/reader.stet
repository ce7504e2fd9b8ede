// Reads the order form's fields, and gathers what's wrong with them. It carries on past a mistake,
// so that one pass finds every field that can't be read.
import ./figures { Mark, read_cents, read_count }
import ./money { Amount }

// The fields whose text may not be readable, with the labels that the form shows. `place` is how
// far down the form each is. An offer's and an item's share one, since they come again and again.
pub table Field  | label: Str               | place: Int {
  delivered      | "Delivered on"           | 1
  tax_rate       | "Tax rate"               | 2
  tax_amount     | "Tax on the receipt"     | 2
  saving         | "It saves"               | 3
  set_size       | "Items in a set"         | 3
  price          | "Price each"             | 3
  quantity       | "Quantity"               | 3
  coupon_amount  | "The coupon takes off"   | 4
  coupon_percent | "Percent"                | 4
  coupon_minimum | "Minimum spend"          | 5
  shipping_fee   | "Usual shipping fee"     | 6
  free_from      | "Free shipping from"     | 7
  store_credit   | "Paid with store credit" | 8
}

pub type Reader {
  mark: Mark,
  // What to say about the fields that can't be read.
  unreadable: List<(Field, Text)> = [],
  // The first reason that the figures don't make an order.
  mistake: Text? = none,
}

pub fn Reader.new(mark: Mark) -> Reader { Reader { mark } }

pub fn Reader.has_mistake(self) -> Bool { @mistake is not none }

pub fn Reader.refuse(edit self, message: Str) {
  if @mistake is none { @mistake = "{message}" }
}

// What to tell her, if anything is wrong. Unreadable text has to be mended before any mistake.
pub fn Reader.problem(self) -> Text? {
  if @unreadable.is_empty() { return @mistake }
  @unreadable.sorted_by(it => it.0.place).map(it => copy it.1).join(" ")
}

pub fn Reader.say_of_unreadable(edit self, field: Field, sentence: Str) {
  @unreadable.push((field, "{sentence}"))
}

// `item` is the name of the item whose row the field is in.
pub fn Reader.cannot_read(edit self, field: Field, advice: Str, item: Str? = none) {
  whose = if item is some(name) { " for {name}" } else { "" }
  @say_of_unreadable(field, "“{field.label}”{whose} can’t be read. {advice}")
}

pub fn Reader.cents(edit self, typed: Str, field: Field, item: Str? = none) -> Int? {
  if read_cents(typed, @mark) is some(cents) { return cents }
  @cannot_read(field, "Type an amount such as 30 or 8.95, with no dollar sign.", item: item)
  none
}

pub fn Reader.count(edit self, typed: Str, field: Field, item: Str? = none) -> Int? {
  if read_count(typed, @mark) is some(count) { return count }
  @cannot_read(field, "Type a whole number, in digits.", item: item)
  none
}

// `name` is what a refusal calls the amount.
pub fn Reader.amount(edit self, typed: Str, field: Field, name: Str) -> Amount {
  cents = @cents(typed, field)
  @as_amount(cents, name)
}

// Anything but an amount is refused, and zero stands in for it while the rest is read.
pub fn Reader.as_amount(edit self, cents: Int?, name: Str) -> Amount {
  if cents is some(read) and Amount.of(read) is some(amount) { return amount }
  @refuse("{name} has to be from $0 to $1,000,000.")
  0
}
