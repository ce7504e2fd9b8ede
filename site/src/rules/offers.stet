// What each kind of offer is still worth once some of an order has gone back.
//
// If an offer simply ended, returning a $5 item could lose a $20 saving, and the shopper would owe
// money for sending it back. So an offer never takes back more than the shopper falls short by.
// That makes the bill fall, or stay, with each item that goes, which the ledger relies on.
import ./money { Amount, max_amount }
import ./order { Coupon, Discount, Gone, Group, Item, SetSize, adds_faults, extends, max_items }

part lemmas/offers

pub type GroupValue = Int where 0 <= it <= max_items * max_amount
pub type OrderValue = Int where 0 <= it <= max_items * max_items * max_amount

pub fn kept_value(group: Group, gone: Gone) -> GroupValue {
  group.items.sum(item => item.kept_price(gone))
}

pub fn faulty_value(group: Group, gone: Gone) -> GroupValue {
  group.items.sum(item => item.faulty_price(gone))
}

pub fn group_cost(group: Group, gone: Gone) -> GroupValue {
  kept_value(group, gone) - group_saving(group, gone)
}

// What a group's offer takes off the items that are kept.
pub fn group_saving(group: Group, gone: Gone) -> GroupValue {
  earned = match group.offer {
    :full_price => 0
    :bundle(saving) => max(0, saving - unwanted_value(group.items, gone))
    :multi_buy(set_size) => free_value(dearest_first(group.items), set_size, gone)
  }

  min(earned, kept_value(group, gone))
}

pub fn unwanted_value(items: [Item], gone: Gone) -> Int {
  items.sum(item => item.price) - items.sum(item => item.counted_price(gone))
}

// Making sets from the dearest items down gives the shopper the largest saving.
pub fn dearest_first(items: [Item]) -> List<Item> { items.sorted_by(item => -item.price) }

pub fn free_value(ranked: [Item], set_size: SetSize, gone: Gone) -> Int {
  claim result == free_in(ranked, set_size, gone)

  var counted = 0, free = 0
  for at, item in ranked {
    invariant counted == counted_in(ranked[..at], gone)
    invariant free == free_in(ranked[..at], set_size, gone)

    if not item.counts(gone) { continue }
    counted += 1
    if counted % set_size == 0 { free += item.price }
  }

  free
}

pub fn discount_on(spend: Int, discount: Discount) -> Int {
  match discount {
    :fixed(amount) => min(amount, spend)
    :percent(percent) => (spend * percent + 50) / 100
  }
}

// How far what's kept is from a minimum spend. Faulty returns still count toward it.
pub fn shortfall(minimum: Amount, spend: OrderValue, faulty_value: OrderValue) -> Amount {
  max(0, minimum - spend - faulty_value)
}

// The shopper pays whichever is less: the price without the coupon, or the price with it after
// making up the shortfall.
pub fn coupon_saving(coupon: Coupon, spend: OrderValue, faulty_value: OrderValue) -> Int {
  short = shortfall(coupon.minimum, spend, faulty_value)
  max(0, discount_on(spend + short, coupon.discount) - short)
}
