// What holds of faults, gifts, postage, tax and exchanges, beyond what the policy screen promises.
// Nothing here runs, and `stet prove` proves it.
import time { Date }
import ./ledger { Ledger }
import ./money { Postage, share }
import ./order { Gone, Order, adds_faults, extends }
import ./parcel { Line, Parcel, reason_after }
import ./policy { Policy }
import ./postage
import ./pricing { cost, kept_value }
import ./promises { a_fault_counts_toward_offers }
import ./purchase { Purchase }
import ./quote { Quote }
import ./tax

// With tax too, a fault never leaves more to pay.
pub proof fn a_fault_never_raises_the_bill(order: Order, plain: Gone, blamed: Gone) {
  require adds_faults(blamed, plain)
  claim cost(order, blamed) <= cost(order, plain)

  a_fault_counts_toward_offers(order, plain, blamed)
  a_fault_counts_toward_offers(order, tax.only_taxed(order, plain), tax.only_taxed(order, blamed))
  tax.less_kept_has_less_tax(order, plain, blamed)
}

// After any earlier returns, saying that more of a parcel's items are faulty never pays less.
pub proof fn a_fault_never_pays_less(earlier: Ledger, plain: Parcel, blamed: Parcel) {
  require blamed.lines.size == plain.lines.size and blamed.postage == plain.postage
  require every at in 0..plain.lines.size {
    blamed.lines[at] == plain.lines[at]
      or blamed.lines[at] == Line { ..plain.lines[at], reason: :faulty }
  }

  claim Quote(earlier, blamed).refund.total >= Quote(earlier, plain).refund.total

  // Both parcels pay for an item on the same line.
  prove every id: Int {
    blamed.lines.find_where(line => line.item == id and line.remedy.pays_back)
      == plain.lines.find_where(line => line.item == id and line.remedy.pays_back)
  }

  spec run = earlier.run_at(plain.postage)
  spec plain_gone = Quote(earlier, plain).after
  spec blamed_gone = Quote(earlier, blamed).after
  a_fault_never_raises_the_bill(earlier.order, plain_gone, blamed_gone)
  a_fault_never_raises_the_bill(
    earlier.order,
    run.only_faults(plain_gone),
    run.only_faults(blamed_gone),
  )
}

// The giver's part of a return is what its refunded gifts would get if they were sent alone, before
// postage. It's less only if the whole return is.
pub proof fn the_giver_gets_what_the_gifts_would_alone(
  earlier: Ledger,
  parcel: Parcel,
  gifts: Parcel,
) {
  require every one in parcel.lines {
    every other in parcel.lines { one.item != other.item or one == other }
  }

  require gifts.lines == parcel.lines.filter(line => line.is_gift and line.remedy == :refund)
  require gifts.postage == parcel.postage

  spec refund = Quote(earlier, parcel).refund
  spec alone = Quote(earlier, gifts).refund
  claim refund.to_giver == min(alone.before_postage(), refund.total)
  claim if alone.postage == 0 { refund.to_giver == alone.total }

  spec (all, gifted) = (Quote(earlier, parcel).after, Quote(earlier, gifts).after)
  the_gifts_go_too(earlier.gone, parcel.lines, all, gifted)
  postage.postage_takes_no_more_than_is_paid(
    earlier.run_at(parcel.postage),
    earlier.order,
    gifted,
    all,
  )
}

proof fn the_gifts_go_too(before: Gone, lines: [Line], all: Gone, gifted: Gone) {
  require every one in lines {
    every other in lines { one.item != other.item or one == other }
  }

  require every id: Int { all.get(id) == reason_after(before, lines, id) }
  require every id: Int {
    gifted.get(id)
      == reason_after(before, lines.filter(line => line.is_gift and line.remedy == :refund), id)
  }

  claim extends(all, gifted)
}

// In any return that she can record, the giver's part goes back the way that the order was paid. So
// new store credit is never more than her own part.
pub proof fn the_givers_part_is_refunded(purchase: Purchase, policy: Policy, today: Date) {
  spec refund = Quote(purchase.ledger(), purchase.next_parcel(policy, today)).refund
  claim refund.to_card + refund.credit_restored >= refund.to_giver
  claim refund.credit_issued() <= refund.to_shopper()
}

// However many returns she makes, she pays for no more than one label, at the highest price.
pub proof fn an_order_pays_postage_once(purchase: Purchase, highest: Postage) {
  require purchase.parcels.all(parcel => parcel.postage <= highest)
  claim 0 <= purchase.ledger().postage <= highest
}

// An order's first change of mind pays the price of postage, but no more than the return pays
// beyond what its faulty items would get alone. Those would pay none.
pub proof fn postage_spares_the_faulty_items(earlier: Ledger, parcel: Parcel, faults: Parcel) {
  require every id: Int { earlier.gone.get(id) != :unwanted }
  require every one in parcel.lines {
    every other in parcel.lines { one.item != other.item or one == other }
  }

  require faults.lines == parcel.lines.filter(line => line.reason == :faulty)

  spec refund = Quote(earlier, parcel).refund
  spec alone = Quote(earlier, faults).refund
  claim alone.postage == 0 and refund.total >= alone.total
  claim refund.postage == min(parcel.postage, refund.before_postage() - alone.total)

  spec run = earlier.run_at(parcel.postage)
  spec (all, faulty) = (Quote(earlier, parcel).after, Quote(earlier, faults).after)
  only_the_faults_go(earlier.gone, parcel.lines, all, faulty)
  postage.faults_travel_free(earlier.run_at(faults.postage), earlier.order, faulty)
  postage.first_postage(run, earlier.order, all, faulty)
}

proof fn only_the_faults_go(before: Gone, lines: [Line], all: Gone, faulty: Gone) {
  require every id: Int { before.get(id) != :unwanted }
  require every one in lines {
    every other in lines { one.item != other.item or one == other }
  }

  require every id: Int { all.get(id) == reason_after(before, lines, id) }
  require every id: Int {
    faulty.get(id) == reason_after(before, lines.filter(line => line.reason == :faulty), id)
  }

  claim every id: Int {
    faulty.get(id) == if all.get(id) == :faulty { all.get(id) } else { none }
  }
}

// A return of untaxed items, exchanges and repairs moves no tax, except that the last item to go
// brings the shipping's share of it.
pub proof fn an_untaxed_item_changes_no_tax(earlier: Ledger, parcel: Parcel) {
  require every line in parcel.lines {
    line.remedy is :exchange | :repair or not tax.is_taxed(earlier.order.groups, line.item)
  }

  spec order = earlier.order
  spec quote = Quote(earlier, parcel)
  spec is_last = kept_value(order, quote.after) == 0 and kept_value(order, quote.before) > 0
  claim quote.refund.tax
    == if is_last {
      share(tax.paid(order), tax.taxed_shipping(order), tax.taxed_part(order))
    } else {
      0
    }

  tax.untaxed_items_move_no_tax(order, quote.before, quote.after)
}

// For as long as a change-of-mind exchange stays recorded, the replacement counts as no fresher
// than the item that she sent, whatever she says or sends later.
pub proof fn a_replacement_is_no_fresher(
  earlier: Purchase,
  policy: Policy,
  today: Date,
  line: Line,
  later: Purchase,
) {
  require later.parcels.has(earlier.next_parcel(policy, today))
  require earlier.next_parcel(policy, today).lines.has(line) and line.remedy == :exchange
  require not earlier.answers_for(line.item).is_faulty

  spec sent = earlier.counted_answers(line.item).condition
  claim not later.counted_answers(line.item).condition.is_fresher_than(sent)
}
