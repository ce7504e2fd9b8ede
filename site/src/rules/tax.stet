// Sales tax that was added at checkout: what was paid, and how much of it belongs to what's kept.
//
// What's kept isn't taxed afresh, or a return that lost an offer could be charged tax. It keeps a
// share of the tax that was paid, and that share only falls.
import ./money { Amount, Sum, share }
import ./offers { GroupValue, OrderValue }
import ./order { Gone, Group, Item, Order, Tax, extends, whole_rate }
import ./pricing { after_coupon, after_offers }

part lemmas/tax

pub fn paid(order: Order) -> Sum { charged(order.tax, taxed_part(order)) }

fn charged(tax: Tax, part: Sum) -> Sum {
  match tax {
    :included => 0
    :rate(rate) => share(part, rate, whole_rate)
    :amount(amount) => amount
  }
}

// How much of the whole order the tax was paid on.
pub fn taxed_part(order: Order) -> Sum { taxed_goods(order) + taxed_shipping(order) }

// The taxed items' share of what all the items cost, after their offers and the coupon.
pub fn taxed_goods(order: Order) -> OrderValue {
  shares = order.groups.sum(group => taxed_share(group))
  share(shares, after_coupon(order, Gone()), after_offers(order, Gone()))
}

fn taxed_share(group: Group) -> GroupValue {
  whole = Gone()
  share(taxed_value(group, whole), offers.group_cost(group, whole), offers.kept_value(group, whole))
}

// Only shipping that was paid at checkout is taxed, so lost free shipping never is.
pub fn taxed_shipping(order: Order) -> Amount {
  if order.shipping.is_taxed { pricing.shipping(order, Gone()) } else { 0 }
}

// The tax that belongs to the price of what's kept.
pub fn on_kept(order: Order, gone: Gone) -> Sum {
  claim result == share(paid(order), kept_part(order, gone), taxed_part(order))
  claim result <= paid(order)
  claim never panics

  if order.tax == :included { return 0 }

  // Every recorded return prices the order several times, so these are worked out just once here.
  (goods, shipping) = (taxed_goods(order), taxed_shipping(order))
  whole = goods + shipping
  share(charged(order.tax, whole), part_left(order, gone, goods, shipping), whole)
}

// The taxed part of what's kept.
pub fn kept_part(order: Order, gone: Gone) -> Sum {
  part_left(order, gone, taxed_goods(order), taxed_shipping(order))
}

fn part_left(order: Order, gone: Gone, goods: OrderValue, shipping: Amount) -> Sum {
  if pricing.kept_value(order, gone) == 0 { return 0 }
  (goods - refund_alone(order, gone)).clamp(0, kept_prices(order, gone)) + shipping
}

// What the taxed items that have gone would get, before tax and shipping, if no others had gone.
pub fn refund_alone(order: Order, gone: Gone) -> Int {
  claim result >= 0

  proof pricing.before_tax_only_falls(order, Gone(), only_taxed(order, gone))
  after_coupon(order, Gone()) - after_coupon(order, only_taxed(order, gone))
}

pub fn only_taxed(order: Order, gone: Gone) -> Gone {
  claim every id: Int {
    result.get(id) == if is_taxed(order.groups, id) { gone.get(id) } else { none }
  }

  var taxed = Gone()
  for at, group in order.groups {
    invariant every id: Int {
      taxed.get(id) == if is_taxed(order.groups[..at], id) { gone.get(id) } else { none }
    }

    spec earlier = taxed
    for done, item in group.items {
      invariant every id: Int {
        taxed.get(id)
          == if has_taxed(group.items[..done], id) { gone.get(id) } else { earlier.get(id) }
      }

      if not item.is_untaxed and gone.get(item.id) is some(reason) { taxed[item.id] = reason }
    }
  }

  taxed
}

// The full prices of the taxed items that are kept.
pub fn kept_prices(order: Order, gone: Gone) -> OrderValue {
  order.groups.sum(group => taxed_value(group, gone))
}

fn taxed_value(group: Group, gone: Gone) -> GroupValue {
  group.items.sum(item => if item.is_untaxed { 0 } else { item.kept_price(gone) })
}
