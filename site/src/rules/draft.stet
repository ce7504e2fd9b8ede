// An order as it's being typed, with any of its fields still blank.
import time { Date }
import unicode
import ./money { Amount, Price, Sum, dollars }
import ./order {
  Category, Coupon, Group, Item, Offer, Order, Percent, Percentage, Rate, SetSize, Shipping, Tax,
  max_items, rate_text,
}
import ./pricing
import ./tax

pub type Usd = Decimal(2)

pub data Row {
  key id: Int,
  name: Text = "",
  price: Usd? = none,
  quantity: Int? = 1,
  category: Category = :home,
  is_final_sale: Bool = false,
  is_untaxed: Bool = false,
  // The items that this row stands for, in the order that's being corrected.
  earlier_ids: List<Int> = [],
}

fn Row.is_blank(self) -> Bool { unicode.trim(@name).is_empty() and @price is none }

pub type OfferKind = full_price | bundle | multi_buy

pub data Section {
  key id: Int,
  kind: OfferKind,
  name: Text = "",
  saving: Usd? = none,
  set_size: Int? = 3,
  rows: List<Row> = [],
}

pub table CouponKind | label: Str {
  no_coupon          | "None"
  fixed              | "Dollars off"
  percent            | "Percent off"
}

pub table TaxKind | label: Str {
  included        | "Included in the prices"
  rate            | "Added, as a rate"
  amount          | "Added, as an amount"
}

pub data Draft {
  title: Text = "",
  delivered: Date?,
  sections: List<Section> = [],
  coupon: CouponKind = :no_coupon,
  coupon_amount: Usd? = none,
  coupon_percent: Int? = none,
  coupon_minimum: Usd? = none,
  shipping_fee: Usd? = none,
  free_from: Usd? = none,
  tax: TaxKind = :included,
  // This is text, so that a rate that isn't a number is refused with the same reason as any other.
  tax_rate: Text = "",
  tax_amount: Usd? = none,
  is_shipping_taxed: Bool = false,
  store_credit: Usd? = none,
}

// What has to be mended before the draft is an order, in words for the shopper.
pub data Problem { message: Text }

pub fn Draft.blank(today: Date) -> Draft {
  var draft = Draft { delivered: today }
  draft.add_section(:full_price)
  draft
}

pub fn Draft.add_section(edit self, kind: OfferKind) {
  var section = Section { id: (@sections.last()?.id else 0) + 1, kind }
  section.add_row()
  if kind == :bundle { section.add_row() }
  @sections.push(section)
}

pub fn Section.add_row(edit self) { @rows.push(Row { id: (@rows.last()?.id else 0) + 1 }) }

// Rows and sections that were left blank are ignored.
pub fn Draft.order(self) -> Order {
  // Returns go by id, so two items that shared one would both be refunded when either went back.
  claim if succeeds {
    every at, item in result.items() { item.id == at }
  }

  // The form never saves tax that would be read back as damage.
  claim if succeeds { tax.paid(result) <= tax.taxed_part(result) }

  var groups = List<Group>(), count = 0
  for section in @sections {
    invariant count == groups.flat_map(group => group.items).size
    invariant every at, item in groups.flat_map(group => group.items) { item.id == at }

    items = section.items(count)
    count += items.size
    if not items.is_empty() { groups.push(section.group(items)) }
  }

  if groups.is_empty() { refuse("Add at least one item.") }
  shipping = Shipping {
    fee: amount(@shipping_fee, "The shipping fee"),
    free_from: if @free_from is none {
      none
    } else {
      amount(@free_from, "The minimum for free shipping")
    },
    is_taxed: @is_shipping_taxed,
  }

  var order = Order {
    groups,
    coupon: @read_coupon(),
    shipping,
    store_credit: amount(@store_credit, "The store credit"),
  }

  order.tax = @read_tax(tax.taxed_part(order))
  if order.store_credit > pricing.paid(order) {
    refuse("The store credit is more than the order’s total.")
  }

  order
}

// For each item that `order` has made, the id that it had before the correction, unless it's new.
pub fn Draft.earlier_ids(self) -> List<Int?> {
  @sections.flat_map(section => section.rows.filter(row => not row.is_blank())).flat_map(row => {
    quantity = row.quantity else panic("the draft isn't an order")
    List.filled_by(quantity, at => copy row.earlier_ids.get(at))
  })
}

fn refuse(message: Str) -> never { fail Problem { message } }

// A blank amount is zero.
fn amount(typed: Usd?, name: Str) -> Amount {
  Amount.of(typed?.units else 0) else refuse("{name} has to be from $0 to $1,000,000.")
}

fn Section.items(self, first_id: Int) -> List<Item> {
  claim if succeeds {
    every at, item in result { item.id == first_id + at }
  }

  var items = List<Item>()
  for row in @rows {
    if row.is_blank() { continue }
    name = unicode.trim(row.name)
    if name.is_empty() { refuse("Give each item a name.") }
    price =
      Price.of(row.price?.units else 0) else refuse("Give {name} a price from $0.01 to $1,000,000.")
    quantity = row.quantity else 0
    if quantity < 1 { refuse("Give {name} a quantity of 1 or more.") }
    if quantity > max_items - first_id - items.size {
      refuse("An order can have up to {max_items} items.")
    }

    for _ in 0..quantity {
      items.push(Item {
        id: first_id + items.size,
        name,
        price,
        category: row.category,
        is_final_sale: row.is_final_sale,
        is_untaxed: row.is_untaxed,
      })
    }
  }

  items
}

fn Section.group(self, take items: List<Item>) -> Group {
  usual_name = if @kind == :bundle { "Bundle" } else { "Multi-buy" }
  name = if @name.is_blank() and @kind != :full_price { usual_name } else { @name.trim() }
  Group { name, offer: @offer(items), items }
}

fn Section.offer(self, items: [Item]) -> Offer {
  match @kind {
    :full_price => :full_price
    :multi_buy => :multi_buy(
      SetSize.of(@set_size else 0) else refuse("A multi-buy’s set has from 2 to 20 items.")
    )
    :bundle => {
      saving = amount(@saving, "A bundle’s saving")
      if saving == 0 { refuse("Say how much the bundle saves.") }
      if items.size < 2 { refuse("A bundle needs at least two items.") }
      if saving > items.sum(item => item.price) {
        refuse("A bundle can’t save more than its items cost.")
      }

      :bundle(saving)
    }
  }
}

fn Draft.read_coupon(self) -> Coupon? {
  if @coupon == :no_coupon { return none }

  minimum = amount(@coupon_minimum, "The coupon’s minimum")
  if @coupon == :percent {
    percent =
      Percent.of(@coupon_percent else 0) else refuse("A coupon takes from 1 to 100 percent off.")
    return Coupon { discount: :percent(percent), minimum }
  }

  off = amount(@coupon_amount, "The coupon")
  if off == 0 { refuse("Say how much the coupon takes off.") }
  Coupon { discount: :fixed(off), minimum }
}

fn Draft.read_tax(self, taxed_part: Sum) -> Tax {
  match @tax {
    :included => :included
    :rate => :rate(
      read_rate(@tax_rate)
        else refuse("The tax rate has to be a number from 0 to 30, with up to three decimals.")
    )
    :amount => {
      if @tax_amount?.units is some(cents) and 0 <= cents <= taxed_part { return :amount(cents) }
      refuse(
        "Give the tax to the cent, from $0 up to the taxed part, which is {dollars(taxed_part)}."
      )
    }
  }
}

// Some phones' keypads have only a comma for the decimal mark, and no rate has thousands.
fn read_rate(typed: Str) -> Rate? {
  trimmed = unicode.trim(typed)
  number = (trimmed.strip_suffix("%") else trimmed).trim().replace(",", ".")
  Rate.of((try Percentage.read(number)).units)
}

// Fills in a draft, so that an order can be corrected.
pub fn Draft.from_order(title: Str, delivered: Date, order: Order) -> Draft {
  var draft = Draft {
    title,
    delivered,
    sections: List.filled_by(order.groups.size, id => section_for(id, order.groups[id])),
    shipping_fee: unless_zero(order.shipping.fee),
    free_from: order.shipping.free_from.map(cents => Usd.units(cents)),
    is_shipping_taxed: order.shipping.is_taxed,
    store_credit: unless_zero(order.store_credit),
  }

  match order.tax {
    :included => {}
    :rate(rate) => (draft.tax, draft.tax_rate) = (:rate, rate_text(rate))
    :amount(cents) => (draft.tax, draft.tax_amount) = (:amount, Usd.units(cents))
  }

  coupon = order.coupon else return draft
  draft.coupon_minimum = unless_zero(coupon.minimum)
  match coupon.discount {
    :fixed(off) => (draft.coupon, draft.coupon_amount) = (:fixed, Usd.units(off))
    :percent(percent) => (draft.coupon, draft.coupon_percent) = (:percent, percent)
  }

  draft
}

fn unless_zero(cents: Amount) -> Usd? {
  if cents == 0 { none } else { Usd.units(cents) }
}

fn section_for(id: Int, group: Group) -> Section {
  section = Section { id, kind: :full_price, name: group.name, rows: rows_for(group.items) }
  match group.offer {
    :full_price => section
    :bundle(saving) => Section { ..section, kind: :bundle, saving: Usd.units(saving) }
    :multi_buy(set_size) => Section { ..section, kind: :multi_buy, set_size }
  }
}

// A run of items that differ only in their ids becomes one row.
fn rows_for(items: [Item]) -> List<Row> {
  var rows = List<Row>(), start = 0
  for at, item in items {
    if items.get(at + 1) is some(next) and Item { ..next, id: item.id } == item { continue }
    rows.push(Row {
      id: at,
      name: item.name,
      price: Usd.units(item.price),
      quantity: at + 1 - start,
      category: item.category,
      is_final_sale: item.is_final_sale,
      is_untaxed: item.is_untaxed,
      earlier_ids: items[start..at + 1].map(it => it.id),
    })

    start = at + 1
  }

  rows
}
