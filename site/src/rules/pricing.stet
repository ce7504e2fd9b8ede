// Prices the part of an order that's kept. With nothing gone, that's what was paid at checkout.
import ./money { Amount }
import ./offers { OrderValue }
import ./order { Coupon, Gone, Order, extends }
import ./tax

pub fn paid(order: Order) -> Int { cost(order, Gone()) }

pub fn paid_by_credit(order: Order) -> Int { min(order.store_credit, paid(order)) }

pub fn paid_by_card(order: Order) -> Int {
  // The ledger's limits on each way of paying are only as good as these two figures.
  claim result == max(0, paid(order) - order.store_credit)
  claim result + paid_by_credit(order) == paid(order)

  paid(order) - paid_by_credit(order)
}

// What the shopper should end up paying for the items that haven't gone back.
pub fn cost(order: Order, gone: Gone) -> Int {
  claim never panics

  before_tax(order, gone) + tax.on_kept(order, gone)
}

pub fn before_tax(order: Order, gone: Gone) -> Int {
  after_coupon(order, gone) + shipping(order, gone)
}

pub fn kept_value(order: Order, gone: Gone) -> OrderValue {
  order.groups.sum(group => offers.kept_value(group, gone))
}

pub fn faulty_value(order: Order, gone: Gone) -> OrderValue {
  order.groups.sum(group => offers.faulty_value(group, gone))
}

pub fn after_offers(order: Order, gone: Gone) -> OrderValue {
  order.groups.sum(group => offers.group_cost(group, gone))
}

pub fn after_coupon(order: Order, gone: Gone) -> OrderValue {
  after_offers(order, gone) - coupon_saving(order, gone)
}

// The order's coupon, if the whole order reached its minimum.
pub fn earned_coupon(order: Order) -> Coupon? {
  coupon = try order.coupon
  if after_offers(order, Gone()) >= coupon.minimum { coupon } else { none }
}

pub fn coupon_saving(order: Order, gone: Gone) -> Int {
  coupon = earned_coupon(order) else return 0
  offers.coupon_saving(coupon, after_offers(order, gone), faulty_value(order, gone))
}

// The minimum for free shipping, if the whole order reached it.
pub fn earned_free_shipping(order: Order) -> Amount? {
  minimum = try order.shipping.free_from
  if after_coupon(order, Gone()) >= minimum { minimum } else { none }
}

// Someone who keeps nothing pays for no shipping.
pub fn shipping(order: Order, gone: Gone) -> Int {
  if kept_value(order, gone) == 0 { return 0 }
  minimum = earned_free_shipping(order) else return order.shipping.fee
  short = offers.shortfall(minimum, after_coupon(order, gone), faulty_value(order, gone))
  min(order.shipping.fee, short)
}

// Sending more back never raises the bill, and the bill is never negative.
pub proof fn cost_only_falls(order: Order, earlier: Gone, later: Gone) {
  require extends(later, earlier)
  claim 0 <= cost(order, later) <= cost(order, earlier)
  claim 0
    <= tax.on_kept(order, earlier) - tax.on_kept(order, later)
    <= cost(order, earlier) - cost(order, later)

  before_tax_only_falls(order, earlier, later)
  tax.tax_only_falls(order, earlier, later)
}

pub proof fn before_tax_only_falls(order: Order, earlier: Gone, later: Gone) {
  require extends(later, earlier)
  claim 0 <= before_tax(order, later) <= before_tax(order, earlier)
  claim after_coupon(order, later) <= after_coupon(order, earlier)
  claim kept_value(order, later) <= kept_value(order, earlier)
  claim faulty_value(order, later) >= faulty_value(order, earlier)

  prove every group in order.groups {
    0 <= offers.group_cost(group, later) <= offers.group_cost(group, earlier)
      and 0 <= offers.kept_value(group, later) <= offers.kept_value(group, earlier)
      and 0 <= offers.faulty_value(group, earlier) <= offers.faulty_value(group, later)
  } by {
    offers.group_cost_only_falls(group, earlier, later)
  }

  prove 0 <= after_offers(order, later) <= after_offers(order, earlier)
  prove 0 <= kept_value(order, later) <= kept_value(order, earlier)
  prove 0 <= faulty_value(order, earlier) <= faulty_value(order, later)
  prove 0 <= after_coupon(order, later) <= after_coupon(order, earlier)
}

// With the ledger's claims, this means that sending everything back repays all that was paid.
pub proof fn nothing_kept_costs_nothing(order: Order, gone: Gone) {
  require every group in order.groups {
    every item in group.items { gone.has(item.id) }
  }

  claim cost(order, gone) == 0 and tax.on_kept(order, gone) == 0

  prove kept_value(order, gone) == 0 and after_offers(order, gone) == 0
}
