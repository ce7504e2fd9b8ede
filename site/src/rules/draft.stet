// An order as it's being typed. Its numbers are kept as text, so what can't be read isn't lost or
// taken for a blank.
import time { Date }
import unicode
import ./figures { Mark, Usd, is_unfilled, read_rate }
import ./money { Amount, Price, Sum, dollars }
import ./offers { discount_on }
import ./order {
  Category, Coupon, Gone, Group, Item, Offer, Order, Percent, SetSize, Shipping, Tax, max_items,
  rate_text,
}
import ./pricing
import ./reader { Reader }
import ./tax

pub data Row {
  key id: Int,
  name: Text = "",
  price: Text = "",
  quantity: Text = "1",
  category: Category = :home,
  is_final_sale: Bool = false,
  is_untaxed: Bool = false,
  // The items that this row stands for, in the order that's being corrected.
  earlier_ids: List<Int> = [],
}

pub type OfferKind = full_price | bundle | multi_buy

pub data Section {
  key id: Int,
  kind: OfferKind,
  name: Text = "",
  saving: Text = "",
  set_size: Text = "3",
  rows: List<Row> = [],
}

pub table CouponKind | label: Str {
  no_coupon          | "None"
  fixed              | "Dollars off"
  percent            | "Percent off"
}

pub table TaxKind | label: Str {
  included        | "Included in the prices"
  rate            | "Added, as a rate"
  amount          | "Added, as an amount"
}

pub data Draft {
  mark: Mark = :point,
  title: Text = "",
  delivered: Date?,
  sections: List<Section> = [],
  coupon: CouponKind = :no_coupon,
  coupon_amount: Text = "",
  coupon_percent: Text = "",
  coupon_minimum: Text = "",
  shipping_fee: Text = "",
  free_from: Text = "",
  tax: TaxKind = :included,
  tax_rate: Text = "",
  tax_amount: Text = "",
  is_shipping_taxed: Bool = false,
  store_credit: Text = "",
}

// What has to be mended before the draft is an order, in words for the shopper.
pub data Problem { message: Text }

pub fn Draft.blank(today: Date) -> Draft {
  var draft = Draft { delivered: today }
  draft.add_section(:full_price)
  draft
}

pub fn Draft.add_section(edit self, kind: OfferKind) {
  var section = Section { id: (@sections.last()?.id else 0) + 1, kind }
  section.add_row()
  if kind == :bundle { section.add_row() }
  @sections.push(section)
}

pub fn Section.add_row(edit self) { @rows.push(Row { id: (@rows.last()?.id else 0) + 1 }) }

pub data Entered {
  order: Order,
  // For each of the order's items, the id that it had before the correction, unless it's new.
  earlier_ids: List<Int?>,
}

// Reads each field that's shown, once. Rows and sections that were left blank are ignored, unless
// they hold text that can't be read.
pub fn Draft.read(self) -> Entered {
  // Returns go by id, so two items that shared one would both be refunded when either went back.
  claim if succeeds {
    every at, item in result.order.items() { item.id == at }
  }

  // The form never saves tax that would be read back as damage.
  claim if succeeds { tax.paid(result.order) <= tax.taxed_part(result.order) }

  // A coupon that she gave always comes off the total, or she'd be promised more than she paid.
  claim if succeeds and @coupon != :no_coupon {
    result.order.coupon is some(coupon)
      and pricing.coupon_saving(result.order, Gone())
        == discount_on(pricing.after_offers(result.order, Gone()), coupon.discount)
  }

  var reader = Reader(@mark), earlier_ids = List<Int?>()
  if @delivered is none { reader.cannot_read(:delivered, "Enter the delivery date.") }
  groups = @read_groups(edit reader, edit earlier_ids)
  shipping = @read_shipping(edit reader)
  coupon = @read_coupon(edit reader)
  store_credit = reader.amount(@store_credit, :store_credit, "The store credit")
  var order = Order { groups, coupon, shipping, store_credit }

  // The tax's range isn't known until the rest of the order is sound.
  taxed_part: Sum? = if reader.has_mistake() { none } else { tax.taxed_part(order) }
  spend = pricing.after_offers(order, Gone())
  if order.coupon is some(given) and spend < given.minimum {
    reader.refuse(short_of_minimum(spend, given.minimum))
  }

  order.tax = @read_tax(edit reader, taxed_part) else :included
  if reader.problem() is some(message) { fail Problem { message } }
  if order.store_credit > pricing.paid(order) {
    fail Problem { message: "The store credit is more than the order’s total." }
  }

  Entered { order, earlier_ids }
}

fn Draft.read_groups(self, edit reader: Reader, edit earlier_ids: List<Int?>) -> List<Group> {
  claim every at, item in result.flat_map(group => group.items) { item.id == at }

  var groups = List<Group>(), count = 0
  for section in @sections {
    invariant count == groups.flat_map(group => group.items).size

    group = section.read(edit reader, count, edit earlier_ids) else continue
    count += group.items.size
    groups.push(group)
  }

  if groups.is_empty() { reader.refuse("Add at least one item.") }
  groups
}

// Returns none if the section has no items, or its offer is refused.
fn Section.read(self, edit reader: Reader, first_id: Int, edit earlier_ids: List<Int?>) -> Group? {
  claim if result is some(group) {
    every at, item in group.items { item.id == first_id + at }
  }

  figure: Int? = match @kind {
    :full_price => none
    :bundle => reader.cents(@saving, :saving)
    :multi_buy => reader.count(@set_size, :set_size)
  }

  var items = List<Item>()
  for row in @rows {
    invariant every at, item in items { item.id == first_id + at }

    (item, quantity) = row.read(edit reader, max_items - first_id - items.size) else continue
    for twin in 0..quantity {
      items.push(Item { ..item, id: first_id + items.size })
      earlier_ids.push(copy row.earlier_ids.get(twin))
    }
  }

  if items.is_empty() { return none }
  offer: Offer = match @kind {
    :full_price => :full_price
    :bundle => try bundle_of(items, figure, edit reader)
    :multi_buy => try multi_buy_of(figure, edit reader)
  }

  usual_name = if @kind == :bundle { "Bundle" } else { "Multi-buy" }
  name = if @name.is_blank() and @kind != :full_price { usual_name } else { @name.trim() }
  Group { name, offer, items }
}

// The row's item, which has no id of its own yet, and how many of it there are. Returns none if the
// row is blank or is refused.
fn Row.read(self, edit reader: Reader, room: Int) -> (Item, Int)? {
  name = unicode.trim(@name)
  called = if name.is_empty() { "an item with no name" } else { name }
  cents = reader.cents(@price, :price, item: called)
  count = reader.count(@quantity, :quantity, item: called)
  if name.is_empty() {
    if not is_unfilled(@price) { reader.refuse("Give each item a name.") }
    return none
  }

  price = Price.of(cents else 0) else {
    reader.refuse("Give {name} a price from $0.01 to $1,000,000.")
    return none
  }

  quantity = count else 0
  if quantity < 1 { reader.refuse("Give {name} a quantity of 1 or more.") }
  if quantity > room { reader.refuse("An order can have up to {max_items} items.") }
  if not (1 <= quantity <= room) { return none }

  item = Item {
    id: 0,
    name,
    price,
    category: @category,
    is_final_sale: @is_final_sale,
    is_untaxed: @is_untaxed,
  }

  (item, quantity)
}

fn bundle_of(items: [Item], cents: Int?, edit reader: Reader) -> Offer? {
  saving = reader.as_amount(cents, "A bundle’s saving")
  if saving == 0 {
    reader.refuse("Say how much the bundle saves.")
  } else if items.size < 2 {
    reader.refuse("A bundle needs at least two items.")
  } else if saving > items.sum(item => item.price) {
    reader.refuse("A bundle can’t save more than its items cost.")
  } else {
    return :bundle(saving)
  }

  none
}

fn multi_buy_of(count: Int?, edit reader: Reader) -> Offer? {
  if count is some(read) and SetSize.of(read) is some(set_size) { return :multi_buy(set_size) }
  reader.refuse("A multi-buy’s set has from 2 to 20 items.")
  none
}

fn Draft.read_shipping(self, edit reader: Reader) -> Shipping {
  fee = reader.amount(@shipping_fee, :shipping_fee, "The shipping fee")
  free_from: Amount? = if is_unfilled(@free_from) {
    none
  } else {
    reader.amount(@free_from, :free_from, "The minimum for free shipping")
  }

  Shipping { fee, free_from, is_taxed: @is_shipping_taxed }
}

// Returns none if there's no coupon, or it's refused.
fn Draft.read_coupon(self, edit reader: Reader) -> Coupon? {
  if @coupon == :no_coupon { return none }

  minimum = reader.amount(@coupon_minimum, :coupon_minimum, "The coupon’s minimum")
  if @coupon == :fixed {
    off = reader.amount(@coupon_amount, :coupon_amount, "The coupon")
    if off > 0 { return Coupon { discount: :fixed(off), minimum } }
    reader.refuse("Say how much the coupon takes off.")
  } else {
    count = reader.count(@coupon_percent, :coupon_percent)
    if count is some(read) and Percent.of(read) is some(percent) {
      return Coupon { discount: :percent(percent), minimum }
    }

    reader.refuse("A coupon takes from 1 to 100 percent off.")
  }

  none
}

// Shops measure a minimum in different ways, so hers may have given the coupon all the same.
fn short_of_minimum(spend: Int, minimum: Amount) -> Text {
  [
    "After any bundles and multi-buys, the items come to {dollars(spend)},",
    "which is short of the coupon’s minimum of {dollars(minimum)}.",
    "You can lower the minimum, or remove the coupon.",
  ].join(" ")
}

// Returns none if the tax is refused, or is an amount while the taxed part isn't known.
fn Draft.read_tax(self, edit reader: Reader, taxed_part: Sum?) -> Tax? {
  match @tax {
    :included => return :included
    :rate => {
      if read_rate(@tax_rate) is some(rate) { return :rate(rate) }
      if is_unfilled(@tax_rate) {
        reader.refuse(rate_range)
      } else {
        reader.say_of_unreadable(:tax_rate, rate_range)
      }
    }
    :amount => {
      typed = reader.cents(@tax_amount, :tax_amount)
      most = try taxed_part
      cents = typed else {
        reader.say_of_unreadable(:tax_amount, tax_range(most))
        return none
      }

      if not is_unfilled(@tax_amount) and 0 <= cents <= most { return :amount(cents) }
      reader.refuse(tax_range(most))
    }
  }

  none
}

const rate_range = "The tax rate has to be a number from 0 to 30, with up to three decimals."

fn tax_range(taxed_part: Sum) -> Text {
  "Give the tax to the cent, from $0 up to the taxed part, which is {dollars(taxed_part)}."
}

// Fills in a draft, so that an order can be corrected.
pub fn Draft.from_order(title: Str, delivered: Date, order: Order) -> Draft {
  var draft = Draft {
    title,
    delivered,
    sections: List.filled_by(order.groups.size, id => section_for(id, order.groups[id])),
    shipping_fee: unless_zero(order.shipping.fee),
    free_from: order.shipping.free_from.map(cents => as_typed(cents)) else "",
    is_shipping_taxed: order.shipping.is_taxed,
    store_credit: unless_zero(order.store_credit),
  }

  match order.tax {
    :included => {}
    :rate(rate) => (draft.tax, draft.tax_rate) = (:rate, rate_text(rate))
    :amount(cents) => (draft.tax, draft.tax_amount) = (:amount, as_typed(cents))
  }

  coupon = order.coupon else return draft
  draft.coupon_minimum = unless_zero(coupon.minimum)
  match coupon.discount {
    :fixed(off) => (draft.coupon, draft.coupon_amount) = (:fixed, as_typed(off))
    :percent(percent) => (draft.coupon, draft.coupon_percent) = (:percent, "{percent}")
  }

  draft
}

fn as_typed(cents: Int) -> Text { Usd.units(cents).text() }

fn unless_zero(cents: Amount) -> Text {
  if cents == 0 { "" } else { as_typed(cents) }
}

fn section_for(id: Int, group: Group) -> Section {
  section = Section { id, kind: :full_price, name: group.name, rows: rows_for(group.items) }
  match group.offer {
    :full_price => section
    :bundle(saving) => Section { ..section, kind: :bundle, saving: as_typed(saving) }
    :multi_buy(set_size) => Section { ..section, kind: :multi_buy, set_size: "{set_size}" }
  }
}

// A run of items that differ only in their ids becomes one row.
fn rows_for(items: [Item]) -> List<Row> {
  var rows = List<Row>(), start = 0
  for at, item in items {
    if items.get(at + 1) is some(next) and Item { ..next, id: item.id } == item { continue }
    rows.push(Row {
      id: at,
      name: item.name,
      price: as_typed(item.price),
      quantity: "{at + 1 - start}",
      category: item.category,
      is_final_sale: item.is_final_sale,
      is_untaxed: item.is_untaxed,
      earlier_ids: items[start..at + 1].map(it => it.id),
    })

    start = at + 1
  }

  rows
}
