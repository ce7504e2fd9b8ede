// An order as it's being typed. Its numbers are kept as text, so what can't be read isn't lost or
// taken for a blank.
import time { Date }
import unicode
import ./figures { Mark, Usd, is_unfilled, read_cents, read_count, read_rate }
import ./money { Amount, Price, Sum, dollars }
import ./offers { discount_on }
import ./order {
  Category, Coupon, Gone, Group, Item, Offer, Order, Percent, SetSize, Shipping, Tax, max_items,
  rate_text,
}
import ./pricing
import ./tax

pub data Row {
  key id: Int,
  name: Text = "",
  price: Text = "",
  quantity: Text = "1",
  category: Category = :home,
  is_final_sale: Bool = false,
  is_untaxed: Bool = false,
  // The items that this row stands for, in the order that's being corrected.
  earlier_ids: List<Int> = [],
}

fn Row.is_unfilled(self) -> Bool { is_unfilled(@name) and is_unfilled(@price) }

pub type OfferKind = full_price | bundle | multi_buy

pub data Section {
  key id: Int,
  kind: OfferKind,
  name: Text = "",
  saving: Text = "",
  set_size: Text = "3",
  rows: List<Row> = [],
}

pub table CouponKind | label: Str {
  no_coupon          | "None"
  fixed              | "Dollars off"
  percent            | "Percent off"
}

pub table TaxKind | label: Str {
  included        | "Included in the prices"
  rate            | "Added, as a rate"
  amount          | "Added, as an amount"
}

pub data Draft {
  mark: Mark = :point,
  title: Text = "",
  delivered: Date?,
  sections: List<Section> = [],
  coupon: CouponKind = :no_coupon,
  coupon_amount: Text = "",
  coupon_percent: Text = "",
  coupon_minimum: Text = "",
  shipping_fee: Text = "",
  free_from: Text = "",
  tax: TaxKind = :included,
  tax_rate: Text = "",
  tax_amount: Text = "",
  is_shipping_taxed: Bool = false,
  store_credit: Text = "",
}

// What has to be mended before the draft is an order, in words for the shopper.
pub data Problem { message: Text }

pub fn Draft.blank(today: Date) -> Draft {
  var draft = Draft { delivered: today }
  draft.add_section(:full_price)
  draft
}

pub fn Draft.add_section(edit self, kind: OfferKind) {
  var section = Section { id: (@sections.last()?.id else 0) + 1, kind }
  section.add_row()
  if kind == :bundle { section.add_row() }
  @sections.push(section)
}

pub fn Section.add_row(edit self) { @rows.push(Row { id: (@rows.last()?.id else 0) + 1 }) }

// Rows and sections that were left blank are ignored.
pub fn Draft.order(self) -> Order {
  // Returns go by id, so two items that shared one would both be refunded when either went back.
  claim if succeeds {
    every at, item in result.items() { item.id == at }
  }

  // The form never saves tax that would be read back as damage.
  claim if succeeds { tax.paid(result) <= tax.taxed_part(result) }

  // A coupon that she gave always comes off the total, or she'd be promised more than she paid.
  claim if succeeds and @coupon != :no_coupon {
    result.coupon is some(coupon)
      and pricing.coupon_saving(result, Gone())
        == discount_on(pricing.after_offers(result, Gone()), coupon.discount)
  }

  unreadable = @unreadable()
  if not unreadable.is_empty() { refuse(unreadable.join(" ")) }

  var order = @before_tax()
  spend = pricing.after_offers(order, Gone())
  if order.coupon is some(coupon) and spend < coupon.minimum {
    refuse(short_of_minimum(spend, coupon.minimum))
  }

  order.tax = @read_tax(tax.taxed_part(order))
  if order.store_credit > pricing.paid(order) {
    refuse("The store credit is more than the order’s total.")
  }

  order
}

fn Draft.before_tax(self) -> Order {
  claim if succeeds {
    every at, item in result.items() { item.id == at }
  }

  var groups = List<Group>(), count = 0
  for section in @sections {
    invariant count == groups.flat_map(group => group.items).size
    invariant every at, item in groups.flat_map(group => group.items) { item.id == at }

    items = section.items(count, @mark)
    count += items.size
    if not items.is_empty() { groups.push(section.group(items, @mark)) }
  }

  if groups.is_empty() { refuse("Add at least one item.") }
  shipping = Shipping {
    fee: amount(@shipping_fee, @mark, "The shipping fee"),
    free_from: if is_unfilled(@free_from) {
      none
    } else {
      amount(@free_from, @mark, "The minimum for free shipping")
    },
    is_taxed: @is_shipping_taxed,
  }

  Order {
    groups,
    coupon: @read_coupon(),
    shipping,
    store_credit: amount(@store_credit, @mark, "The store credit"),
  }
}

// Names each field that's shown and can't be read, even in a row or a section that would be
// ignored.
fn Draft.unreadable(self) -> List<Text> {
  var found = List<Text?>()
  if @delivered is none {
    found.push(cannot_read("“Delivered on”", "Enter the delivery date."))
  }

  found.push(@unreadable_tax())
  for section in @sections {
    if section.kind == :bundle { found.push(@unless_amount(section.saving, "“It saves”")) }
    if section.kind == :multi_buy {
      found.push(@unless_count(section.set_size, "“Items in a set”"))
    }

    for row in section.rows {
      item = if is_unfilled(row.name) { "an item with no name" } else { unicode.trim(row.name) }
      found.push(@unless_amount(row.price, "“Price each” for {item}"))
      found.push(@unless_count(row.quantity, "“Quantity” for {item}"))
    }
  }

  if @coupon == :fixed {
    found.push(@unless_amount(@coupon_amount, "“The coupon takes off”"))
  }

  if @coupon == :percent { found.push(@unless_count(@coupon_percent, "“Percent”")) }
  if @coupon != :no_coupon {
    found.push(@unless_amount(@coupon_minimum, "“Minimum spend”"))
  }

  found.push(@unless_amount(@shipping_fee, "“Usual shipping fee”"))
  found.push(@unless_amount(@free_from, "“Free shipping from”"))
  found.push(@unless_amount(@store_credit, "“Paid with store credit”"))
  found.filter_map(it => copy it)
}

fn cannot_read(field: Str, advice: Str) -> Text { "{field} can’t be read. {advice}" }

fn Draft.unless_amount(self, typed: Str, field: Str) -> Text? {
  if read_cents(typed, @mark) is not none { return none }
  cannot_read(field, "Type an amount such as 30 or 8.95, with no dollar sign.")
}

fn Draft.unless_count(self, typed: Str, field: Str) -> Text? {
  if read_count(typed, @mark) is not none { return none }
  cannot_read(field, "Type a whole number, in digits.")
}

fn Draft.unreadable_tax(self) -> Text? {
  if @tax == :rate and not is_unfilled(@tax_rate) and read_rate(@tax_rate) is none {
    return rate_range
  }

  if @tax != :amount { return none }
  problem = try @unless_amount(@tax_amount, "“Tax on the receipt”")

  // The tax's range isn't known until the rest of the order is sound.
  order = @before_tax() catch _ { return problem }
  "{problem} {tax_range(tax.taxed_part(order))}"
}

// For each item that `order` has made, the id that it had before the correction, unless it's new.
pub fn Draft.earlier_ids(self) -> List<Int?> {
  @sections.flat_map(section => section.rows.filter(row => not row.is_unfilled())).flat_map(row => {
    quantity = read_count(row.quantity, @mark) else panic("the draft isn't an order")
    List.filled_by(quantity, at => copy row.earlier_ids.get(at))
  })
}

fn refuse(message: Str) -> never { fail Problem { message } }

// A blank amount is zero.
fn amount(typed: Str, mark: Mark, name: Str) -> Amount {
  Amount.of(cents_in(typed, mark)) else refuse("{name} has to be from $0 to $1,000,000.")
}

// `Draft.order` names an unreadable field before it gets to these two.
fn cents_in(typed: Str, mark: Mark) -> Int {
  read_cents(typed, mark) else refuse("“{typed}” isn’t an amount.")
}

fn count_in(typed: Str, mark: Mark) -> Int {
  read_count(typed, mark) else refuse("“{typed}” isn’t a whole number.")
}

fn Section.items(self, first_id: Int, mark: Mark) -> List<Item> {
  claim if succeeds {
    every at, item in result { item.id == first_id + at }
  }

  var items = List<Item>()
  for row in @rows {
    if row.is_unfilled() { continue }
    name = unicode.trim(row.name)
    if name.is_empty() { refuse("Give each item a name.") }
    price = Price.of(cents_in(row.price, mark))
      else refuse("Give {name} a price from $0.01 to $1,000,000.")
    quantity = count_in(row.quantity, mark)
    if quantity < 1 { refuse("Give {name} a quantity of 1 or more.") }
    if quantity > max_items - first_id - items.size {
      refuse("An order can have up to {max_items} items.")
    }

    for _ in 0..quantity {
      items.push(Item {
        id: first_id + items.size,
        name,
        price,
        category: row.category,
        is_final_sale: row.is_final_sale,
        is_untaxed: row.is_untaxed,
      })
    }
  }

  items
}

fn Section.group(self, take items: List<Item>, mark: Mark) -> Group {
  usual_name = if @kind == :bundle { "Bundle" } else { "Multi-buy" }
  name = if @name.is_blank() and @kind != :full_price { usual_name } else { @name.trim() }
  Group { name, offer: @offer(items, mark), items }
}

fn Section.offer(self, items: [Item], mark: Mark) -> Offer {
  match @kind {
    :full_price => :full_price
    :multi_buy => :multi_buy(
      SetSize.of(count_in(@set_size, mark)) else refuse("A multi-buy’s set has from 2 to 20 items.")
    )
    :bundle => {
      saving = amount(@saving, mark, "A bundle’s saving")
      if saving == 0 { refuse("Say how much the bundle saves.") }
      if items.size < 2 { refuse("A bundle needs at least two items.") }
      if saving > items.sum(item => item.price) {
        refuse("A bundle can’t save more than its items cost.")
      }

      :bundle(saving)
    }
  }
}

fn Draft.read_coupon(self) -> Coupon? {
  if @coupon == :no_coupon { return none }

  minimum = amount(@coupon_minimum, @mark, "The coupon’s minimum")
  if @coupon == :percent {
    percent = Percent.of(count_in(@coupon_percent, @mark))
      else refuse("A coupon takes from 1 to 100 percent off.")
    return Coupon { discount: :percent(percent), minimum }
  }

  off = amount(@coupon_amount, @mark, "The coupon")
  if off == 0 { refuse("Say how much the coupon takes off.") }
  Coupon { discount: :fixed(off), minimum }
}

// Shops measure a minimum in different ways, so hers may have given the coupon all the same.
fn short_of_minimum(spend: Int, minimum: Amount) -> Text {
  [
    "After any bundles and multi-buys, the items come to {dollars(spend)},",
    "which is short of the coupon’s minimum of {dollars(minimum)}.",
    "You can lower the minimum, or remove the coupon.",
  ].join(" ")
}

fn Draft.read_tax(self, taxed_part: Sum) -> Tax {
  match @tax {
    :included => :included
    :rate => :rate(read_rate(@tax_rate) else refuse(rate_range))
    :amount => {
      cents = cents_in(@tax_amount, @mark)
      if is_unfilled(@tax_amount) or cents < 0 or cents > taxed_part {
        refuse(tax_range(taxed_part))
      }

      :amount(cents)
    }
  }
}

const rate_range = "The tax rate has to be a number from 0 to 30, with up to three decimals."

fn tax_range(taxed_part: Sum) -> Text {
  "Give the tax to the cent, from $0 up to the taxed part, which is {dollars(taxed_part)}."
}

// Fills in a draft, so that an order can be corrected.
pub fn Draft.from_order(title: Str, delivered: Date, order: Order) -> Draft {
  var draft = Draft {
    title,
    delivered,
    sections: List.filled_by(order.groups.size, id => section_for(id, order.groups[id])),
    shipping_fee: unless_zero(order.shipping.fee),
    free_from: order.shipping.free_from.map(cents => as_typed(cents)) else "",
    is_shipping_taxed: order.shipping.is_taxed,
    store_credit: unless_zero(order.store_credit),
  }

  match order.tax {
    :included => {}
    :rate(rate) => (draft.tax, draft.tax_rate) = (:rate, rate_text(rate))
    :amount(cents) => (draft.tax, draft.tax_amount) = (:amount, as_typed(cents))
  }

  coupon = order.coupon else return draft
  draft.coupon_minimum = unless_zero(coupon.minimum)
  match coupon.discount {
    :fixed(off) => (draft.coupon, draft.coupon_amount) = (:fixed, as_typed(off))
    :percent(percent) => (draft.coupon, draft.coupon_percent) = (:percent, "{percent}")
  }

  draft
}

fn as_typed(cents: Int) -> Text { Usd.units(cents).text() }

fn unless_zero(cents: Amount) -> Text {
  if cents == 0 { "" } else { as_typed(cents) }
}

fn section_for(id: Int, group: Group) -> Section {
  section = Section { id, kind: :full_price, name: group.name, rows: rows_for(group.items) }
  match group.offer {
    :full_price => section
    :bundle(saving) => Section { ..section, kind: :bundle, saving: as_typed(saving) }
    :multi_buy(set_size) => Section { ..section, kind: :multi_buy, set_size: "{set_size}" }
  }
}

// A run of items that differ only in their ids becomes one row.
fn rows_for(items: [Item]) -> List<Row> {
  var rows = List<Row>(), start = 0
  for at, item in items {
    if items.get(at + 1) is some(next) and Item { ..next, id: item.id } == item { continue }
    rows.push(Row {
      id: at,
      name: item.name,
      price: as_typed(item.price),
      quantity: "{at + 1 - start}",
      category: item.category,
      is_final_sale: item.is_final_sale,
      is_untaxed: item.is_untaxed,
      earlier_ids: items[start..at + 1].map(it => it.id),
    })

    start = at + 1
  }

  rows
}
