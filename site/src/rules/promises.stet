// What the policy screen promises about money. Nothing here runs, and `stet prove` proves it.
import time { Date }
import ./ledger { Ledger, same_items_same_total }
import ./money { Postage, share }
import ./offers { discount_on, group_saving }
import ./order { Gone, Group, Order, adds_faults, extends }
import ./parcel { Line, Parcel, reason_after, reason_in }
import ./policy { Policy }
import ./postage
import ./pricing {
  after_coupon, after_offers, cost, coupon_saving, earned_coupon, faulty_value, kept_value,
  shipping,
}
import ./purchase { Purchase }
import ./quote { Quote }
import ./tax

// Two shoppers who have sent back the same items of an order, for the same reasons, have had the
// same total, whatever parcels they went in. If the price of postage differed, that holds before
// postage.
pub proof fn same_returns_same_total(one: Purchase, other: Purchase, price: Postage) {
  require identical(one.order, other.order)
  require every id: Int { reason_in(one.parcels, id) == reason_in(other.parcels, id) }
  claim if one.parcels.all(it => it.postage == price)
      and other.parcels.all(it => it.postage == price) {
    one.ledger().refunded() == other.ledger().refunded()
  }

  claim one.ledger().refunded() + one.ledger().postage
    == other.ledger().refunded() + other.ledger().postage

  same_items_same_total(one.ledger(), other.ledger(), price)
}

// However many returns she makes, she pays for no more than one label, at the highest price.
pub proof fn an_order_pays_postage_once(purchase: Purchase, highest: Postage) {
  require purchase.parcels.all(parcel => parcel.postage <= highest)
  claim 0 <= purchase.ledger().postage <= highest
}

pub proof fn sending_everything_repays_everything_less_postage(purchase: Purchase) {
  require every item in purchase.order.items() { reason_in(purchase.parcels, item.id) is not none }
  claim purchase.ledger().refunded() == pricing.paid(purchase.order) - purchase.ledger().postage

  // That includes all of any tax that the form accepts.
  spec is_accepted = tax.paid(purchase.order) <= tax.taxed_part(purchase.order)
  claim if is_accepted {
    purchase.ledger().refunds.sum(refund => refund.tax) == tax.paid(purchase.order)
  }

  if is_accepted { tax.the_whole_order_has_all_its_tax(purchase.order) }
  pricing.nothing_kept_costs_nothing(purchase.order, purchase.ledger().gone)
}

// The full price of a group's items that go back in one return.
spec fn price_sent(group: Group, before: Gone, after: Gone) -> Int {
  group.items.sum(item => if after.has(item.id) and not before.has(item.id) {
    item.price
  } else {
    0
  })
}

// No offer takes back more than the price of what's sent, and nor do all of them together.
pub proof fn a_lost_offer_takes_no_more_than_is_sent(order: Order, before: Gone, after: Gone) {
  require extends(after, before)

  spec sent = order.groups.sum(group => price_sent(group, before, after))
  spec lost_in_groups =
    order.groups.sum(group => group_saving(group, before) - group_saving(group, after))
  spec lost_coupon = coupon_saving(order, before) - coupon_saving(order, after)
  spec lost_shipping = shipping(order, after) - shipping(order, before)

  claim every group in order.groups {
    group_saving(group, before) - group_saving(group, after) <= price_sent(group, before, after)
  }

  claim lost_coupon <= sent and lost_shipping <= sent
  claim lost_in_groups + lost_coupon + lost_shipping <= sent

  // Before postage, nothing else is taken from a refund, and only its tax is added.
  spec tax_back = tax.on_kept(order, before) - tax.on_kept(order, after)
  claim tax_back >= 0
  claim cost(order, before) - cost(order, after)
    == sent - lost_in_groups - lost_coupon - lost_shipping + tax_back

  prove every group in order.groups {
    0
        <= group_saving(group, before) - group_saving(group, after)
        <= price_sent(group, before, after)
      and offers.group_cost(group, before) - offers.group_cost(group, after)
        == price_sent(group, before, after)
          - (group_saving(group, before) - group_saving(group, after))
  } by {
    offers.group_cost_only_falls(group, before, after)
    offers.group_saving_only_falls(group, before, after)
    prove price_sent(group, before, after)
      == offers.kept_value(group, before) - offers.kept_value(group, after)
  }

  prove after_offers(order, before) - after_offers(order, after) == sent - lost_in_groups
  prove 0 <= lost_in_groups <= sent
  pricing.before_tax_only_falls(order, before, after)
  tax.tax_only_falls(order, before, after)
}

// A faulty item counts toward each offer at least as much as it would if it were kept, whatever
// else has gone back. A saving can't be more than what's left to take it off.
pub proof fn a_fault_counts_toward_offers(order: Order, plain: Gone, blamed: Gone) {
  require adds_faults(blamed, plain)

  claim every group in order.groups {
    group_saving(group, blamed) >= min(group_saving(group, plain), offers.kept_value(group, blamed))
  }

  spec spend = after_offers(order, blamed)
  claim if order.coupon is some(coupon) and coupon.discount is :fixed(_) {
    coupon_saving(order, blamed) >= min(coupon_saving(order, plain), spend)
  }

  // A coupon of either kind that still met its minimum is given in full on what's kept.
  claim if earned_coupon(order) is some(coupon) and after_offers(order, plain) >= coupon.minimum {
    coupon_saving(order, blamed) == discount_on(spend, coupon.discount)
  }

  claim shipping(order, blamed) <= shipping(order, plain)
  claim pricing.before_tax(order, blamed) <= pricing.before_tax(order, plain)
  claim after_coupon(order, blamed) <= after_coupon(order, plain)

  prove every group in order.groups {
    group_saving(group, blamed) >= min(group_saving(group, plain), offers.kept_value(group, blamed))
      and offers.kept_value(group, blamed) <= offers.kept_value(group, plain)
      and offers.faulty_value(group, blamed) >= offers.faulty_value(group, plain)
      and offers.group_cost(group, blamed) <= offers.group_cost(group, plain)
      and offers.group_cost(group, blamed) + offers.faulty_value(group, blamed)
        >= offers.group_cost(group, plain) + offers.faulty_value(group, plain)
  } by {
    offers.faults_count_in_a_group(group, plain, blamed)
  }

  prove kept_value(order, blamed) <= kept_value(order, plain)
  prove faulty_value(order, blamed) >= faulty_value(order, plain)
  prove spend <= after_offers(order, plain)
  prove spend + faulty_value(order, blamed)
    >= after_offers(order, plain) + faulty_value(order, plain)
  prove after_coupon(order, blamed) <= after_coupon(order, plain)
  prove after_coupon(order, blamed) + faulty_value(order, blamed)
    >= after_coupon(order, plain) + faulty_value(order, plain)
  prove shipping(order, blamed) <= shipping(order, plain)
}

// With tax too, a fault never leaves more to pay.
pub proof fn a_fault_never_raises_the_bill(order: Order, plain: Gone, blamed: Gone) {
  require adds_faults(blamed, plain)
  claim cost(order, blamed) <= cost(order, plain)

  a_fault_counts_toward_offers(order, plain, blamed)
  a_fault_counts_toward_offers(order, tax.only_taxed(order, plain), tax.only_taxed(order, blamed))
  tax.less_kept_has_less_tax(order, plain, blamed)
}

// After any earlier returns, saying that more of a parcel's items are faulty never pays less.
pub proof fn a_fault_never_pays_less(earlier: Ledger, plain: Parcel, blamed: Parcel) {
  require blamed.lines.size == plain.lines.size and blamed.postage == plain.postage
  require every at in 0..plain.lines.size {
    blamed.lines[at] == plain.lines[at]
      or blamed.lines[at] == Line { ..plain.lines[at], reason: :faulty }
  }

  claim Quote(earlier, blamed).refund.total >= Quote(earlier, plain).refund.total

  // Both parcels pay for an item on the same line.
  prove every id: Int {
    blamed.lines.find_where(line => line.item == id and line.remedy.pays_back)
      == plain.lines.find_where(line => line.item == id and line.remedy.pays_back)
  }

  spec run = earlier.run_at(plain.postage)
  spec plain_gone = Quote(earlier, plain).after
  spec blamed_gone = Quote(earlier, blamed).after
  a_fault_never_raises_the_bill(earlier.order, plain_gone, blamed_gone)
  a_fault_never_raises_the_bill(
    earlier.order,
    run.only_faults(plain_gone),
    run.only_faults(blamed_gone),
  )
}

// The giver's part of a return is what its refunded gifts would get if they were sent alone, before
// postage. It's less only if the whole return is.
pub proof fn the_giver_gets_what_the_gifts_would_alone(
  earlier: Ledger,
  parcel: Parcel,
  gifts: Parcel,
) {
  require every one in parcel.lines {
    every other in parcel.lines { one.item != other.item or one == other }
  }

  require gifts.lines == parcel.lines.filter(line => line.is_gift and line.remedy == :refund)
  require gifts.postage == parcel.postage

  spec refund = Quote(earlier, parcel).refund
  spec alone = Quote(earlier, gifts).refund
  claim refund.to_giver == min(alone.before_postage(), refund.total)
  claim if alone.postage == 0 { refund.to_giver == alone.total }

  prove extends(Quote(earlier, parcel).after, Quote(earlier, gifts).after)
  postage.postage_takes_no_more_than_is_paid(
    earlier.run_at(parcel.postage),
    earlier.order,
    Quote(earlier, gifts).after,
    Quote(earlier, parcel).after,
  )
}

// In any return that she can record, the giver's part goes back the way that the order was paid. So
// new store credit is never more than her own part.
pub proof fn the_givers_part_is_refunded(purchase: Purchase, policy: Policy, today: Date) {
  spec refund = Quote(purchase.ledger(), purchase.next_parcel(policy, today)).refund
  claim refund.to_card + refund.credit_restored >= refund.to_giver
  claim refund.credit_issued() <= refund.to_shopper()
}

// An order's first change of mind pays the price of postage, but no more than the return pays
// beyond what its faulty items would get alone. Those would pay none.
pub proof fn postage_spares_the_faulty_items(earlier: Ledger, parcel: Parcel, faults: Parcel) {
  require every id: Int { earlier.gone.get(id) != :unwanted }
  require every one in parcel.lines {
    every other in parcel.lines { one.item != other.item or one == other }
  }

  require faults.lines == parcel.lines.filter(line => line.reason == :faulty)

  spec refund = Quote(earlier, parcel).refund
  spec alone = Quote(earlier, faults).refund
  claim alone.postage == 0 and refund.total >= alone.total
  claim refund.postage == min(parcel.postage, refund.before_postage() - alone.total)

  spec run = earlier.run_at(parcel.postage)
  spec (all, faulty) = (Quote(earlier, parcel).after, Quote(earlier, faults).after)
  only_the_faults_go(earlier.gone, parcel.lines, all, faulty)
  postage.faults_travel_free(earlier.run_at(faults.postage), earlier.order, faulty)
  postage.first_postage(run, earlier.order, all, faulty)
}

proof fn only_the_faults_go(before: Gone, lines: [Line], all: Gone, faulty: Gone) {
  require every id: Int { before.get(id) != :unwanted }
  require every one in lines {
    every other in lines { one.item != other.item or one == other }
  }

  require every id: Int { all.get(id) == reason_after(before, lines, id) }
  require every id: Int {
    faulty.get(id) == reason_after(before, lines.filter(line => line.reason == :faulty), id)
  }

  claim every id: Int {
    faulty.get(id) == if all.get(id) == :faulty { all.get(id) } else { none }
  }
}

// A return of untaxed items, exchanges and repairs moves no tax, except that the last item to go
// brings the shipping's share of it.
pub proof fn an_untaxed_item_changes_no_tax(earlier: Ledger, parcel: Parcel) {
  require every line in parcel.lines {
    line.remedy is :exchange | :repair or not tax.is_taxed(earlier.order.groups, line.item)
  }

  spec order = earlier.order
  spec quote = Quote(earlier, parcel)
  spec is_last = kept_value(order, quote.after) == 0 and kept_value(order, quote.before) > 0
  claim quote.refund.tax
    == if is_last {
      share(tax.paid(order), tax.taxed_shipping(order), tax.taxed_part(order))
    } else {
      0
    }

  tax.untaxed_items_move_no_tax(order, quote.before, quote.after)
}
