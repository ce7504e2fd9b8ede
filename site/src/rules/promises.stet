// The promises that the policy screen lists. Nothing here runs, and `stet prove` proves it.
//
// Refunds staying within what was paid, and recorded returns staying as they are, are claims on
// `Ledger` and `Purchase` themselves. The options that an item gets are proved in rulings.stet.
import time { Date }
import ./ledger { Ledger, same_items_same_total }
import ./money { Postage }
import ./offers { discount_on, group_saving }
import ./order { Gone, Group, Item, Order, adds_faults, extends }
import ./parcel { Parcel, reason_in }
import ./policy { Policy }
import ./pricing {
  after_coupon, after_offers, cost, coupon_saving, earned_coupon, faulty_value, kept_value,
  shipping,
}
import ./purchase { Purchase }
import ./rulings { Answers }
import ./tax

// Two shoppers who have sent back the same items of an order, for the same reasons, have had the
// same total, whatever parcels they went in. If the price of postage differed, that holds before
// postage.
pub proof fn same_returns_same_total(one: Purchase, other: Purchase, price: Postage) {
  require identical(one.order, other.order)
  require every id: Int { reason_in(one.parcels, id) == reason_in(other.parcels, id) }
  claim if one.parcels.all(it => it.postage == price)
      and other.parcels.all(it => it.postage == price) {
    one.ledger().refunded() == other.ledger().refunded()
  }

  claim one.ledger().refunded() + one.ledger().postage
    == other.ledger().refunded() + other.ledger().postage

  same_items_same_total(one.ledger(), other.ledger(), price)
}

// `same_returns_same_total` needs all of an order's returns to share a price of postage. This holds
// after any earlier returns, at whatever prices: her next two, at one price, give what one would.
pub proof fn separately_equals_together(
  earlier: Ledger,
  first: Parcel,
  second: Parcel,
  both: Parcel,
) {
  require both.lines == first.lines + second.lines
  require first.postage == both.postage and second.postage == both.postage

  spec separately = earlier.after(first).after(second)
  spec together = earlier.after(both)
  claim separately.refunded() == together.refunded()

  same_items_same_total(separately, together, both.postage)
}

pub proof fn sending_everything_repays_everything_less_postage(purchase: Purchase) {
  require every item in purchase.order.items() { reason_in(purchase.parcels, item.id) is not none }
  claim purchase.ledger().refunded() == pricing.paid(purchase.order) - purchase.ledger().postage

  // That includes all of any tax that the form accepts.
  spec is_accepted = tax.paid(purchase.order) <= tax.taxed_part(purchase.order)
  claim if is_accepted {
    purchase.ledger().refunds.sum(refund => refund.tax) == tax.paid(purchase.order)
  }

  if is_accepted { tax.the_whole_order_has_all_its_tax(purchase.order) }
  pricing.nothing_kept_costs_nothing(purchase.order, purchase.ledger().gone)
}

// The full price of a group's items that go back in one return.
spec fn price_sent(group: Group, before: Gone, after: Gone) -> Int {
  group.items.sum(item => if after.has(item.id) and not before.has(item.id) {
    item.price
  } else {
    0
  })
}

// No offer takes back more than the price of what's sent, and nor do all of them together.
pub proof fn a_lost_offer_takes_no_more_than_is_sent(order: Order, before: Gone, after: Gone) {
  require extends(after, before)

  spec sent = order.groups.sum(group => price_sent(group, before, after))
  spec lost_in_groups =
    order.groups.sum(group => group_saving(group, before) - group_saving(group, after))
  spec lost_coupon = coupon_saving(order, before) - coupon_saving(order, after)
  spec lost_shipping = shipping(order, after) - shipping(order, before)

  claim every group in order.groups {
    group_saving(group, before) - group_saving(group, after) <= price_sent(group, before, after)
  }

  claim lost_coupon <= sent and lost_shipping <= sent
  claim lost_in_groups + lost_coupon + lost_shipping <= sent

  // Before postage, nothing else is taken from a refund, and only its tax is added.
  spec tax_back = tax.on_kept(order, before) - tax.on_kept(order, after)
  claim tax_back >= 0
  claim cost(order, before) - cost(order, after)
    == sent - lost_in_groups - lost_coupon - lost_shipping + tax_back

  prove every group in order.groups {
    0
        <= group_saving(group, before) - group_saving(group, after)
        <= price_sent(group, before, after)
      and offers.group_cost(group, before) - offers.group_cost(group, after)
        == price_sent(group, before, after)
          - (group_saving(group, before) - group_saving(group, after))
  } by {
    offers.group_cost_only_falls(group, before, after)
    offers.group_saving_only_falls(group, before, after)
    prove price_sent(group, before, after)
      == offers.kept_value(group, before) - offers.kept_value(group, after)
  }

  prove after_offers(order, before) - after_offers(order, after) == sent - lost_in_groups
  prove 0 <= lost_in_groups <= sent
  pricing.before_tax_only_falls(order, before, after)
  tax.tax_only_falls(order, before, after)
}

// From what she enters to what goes: a faulty item can't be kept out of the return during its
// warranty, or be denied a refund that she asks for in time.
pub proof fn a_faulty_item_goes_back(
  purchase: Purchase,
  policy: Policy,
  today: Date,
  group: Group,
  item: Item,
  said: Answers,
) {
  require purchase.order.groups.has(group)
    and group.items.has(item)
    and purchase.is_waiting(item.id)
  require purchase.answers.get(item.id) == said and said.is_faulty

  spec age = today.day_number() - said.delivered.day_number()
  spec lines = purchase.next_parcel(policy, today).lines
  claim if age <= policy.warranty_days {
    any line in lines { line.item == item.id and line.reason == :faulty }
  }

  claim if age <= policy.fault_refund_days and purchase.wishes.get(item.id) == :refund {
    any line in lines {
      line.item == item.id and line.reason == :faulty and line.remedy == :refund
    }
  }

  prove purchase.order.items().has(item)
  prove if age <= policy.warranty_days { purchase.can_have(item, :exchange, policy, today) }
  prove if age <= policy.fault_refund_days { purchase.can_have(item, :refund, policy, today) }
}

// A faulty item counts toward each offer at least as much as it would if it were kept, whatever
// else has gone back. A saving can't be more than what's left to take it off.
pub proof fn a_fault_counts_toward_offers(order: Order, plain: Gone, blamed: Gone) {
  require adds_faults(blamed, plain)

  claim every group in order.groups {
    group_saving(group, blamed) >= min(group_saving(group, plain), offers.kept_value(group, blamed))
  }

  spec spend = after_offers(order, blamed)
  claim if order.coupon is some(coupon) and coupon.discount is :fixed(_) {
    coupon_saving(order, blamed) >= min(coupon_saving(order, plain), spend)
  }

  // A coupon of either kind that still met its minimum is given in full on what's kept.
  claim if earned_coupon(order) is some(coupon) and after_offers(order, plain) >= coupon.minimum {
    coupon_saving(order, blamed) == discount_on(spend, coupon.discount)
  }

  claim shipping(order, blamed) <= shipping(order, plain)
  claim pricing.before_tax(order, blamed) <= pricing.before_tax(order, plain)
  claim after_coupon(order, blamed) <= after_coupon(order, plain)

  prove every group in order.groups {
    group_saving(group, blamed) >= min(group_saving(group, plain), offers.kept_value(group, blamed))
      and offers.kept_value(group, blamed) <= offers.kept_value(group, plain)
      and offers.faulty_value(group, blamed) >= offers.faulty_value(group, plain)
      and offers.group_cost(group, blamed) <= offers.group_cost(group, plain)
      and offers.group_cost(group, blamed) + offers.faulty_value(group, blamed)
        >= offers.group_cost(group, plain) + offers.faulty_value(group, plain)
  } by {
    offers.faults_count_in_a_group(group, plain, blamed)
  }

  prove kept_value(order, blamed) <= kept_value(order, plain)
  prove faulty_value(order, blamed) >= faulty_value(order, plain)
  prove spend <= after_offers(order, plain)
  prove spend + faulty_value(order, blamed)
    >= after_offers(order, plain) + faulty_value(order, plain)
  prove after_coupon(order, blamed) <= after_coupon(order, plain)
  prove after_coupon(order, blamed) + faulty_value(order, blamed)
    >= after_coupon(order, plain) + faulty_value(order, plain)
  prove shipping(order, blamed) <= shipping(order, plain)
}
