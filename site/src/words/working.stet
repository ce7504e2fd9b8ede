// Explains a refund as a sum: the items that go back, each offer whose value changes, the tax and
// the postage.
import ../rules/money { dollars }
import ../rules/offers
import ../rules/order { Gone, Group, Order }
import ../rules/pricing
import ../rules/quote { Quote }
import ../rules/tax
import ./names { item_name, offer_terms }

const only_what_is_kept = "The saving now comes off only what you keep."
const nothing_is_kept = "You keep nothing that this saving applied to."

// A step's amount is what it adds to the refund.
pub data Step { label: Text, amount: Int, note: Text }

// The words that lead up to a return's outcome, and the outcome itself.
pub fn headline(quote: Quote) -> (Text, Text) {
  if not quote.parcel.pays_back() { return ("This return is", "free of charge") }
  ("You get back", dollars(quote.refund.to_shopper()))
}

// What's said beside the headline if some of the money isn't hers.
pub fn givers_part(quote: Quote) -> Text? {
  if quote.refund.to_giver == 0 { return none }
  "The giver gets {dollars(quote.refund.to_giver)}"
}

pub fn working(quote: Quote) -> List<Step> {
  var changes = quote.order.groups.map(group => offer_step(quote, group))
  if coupon_step(quote) is some(step) { changes.push(step) }
  changes.push(shipping_step(quote))
  if quote.order.tax != :included { changes.push(tax_step(quote)) }
  if quote.refund.postage != 0 { changes.push(postage_step(quote)) }
  item_steps(quote) + changes.filter(step => step.amount != 0)
}

fn item_steps(quote: Quote) -> List<Step> {
  quote.contents().map(((item, line)) => {
    note = match (line.remedy, line.reason) {
      (:repair, _) => "Repaired at no charge"
      (:exchange, _) => "Exchanged like for like, at no charge"
      (_, :faulty) => "{line.remedy.label}. It’s faulty, so it still counts toward offers."
      (_, :unwanted) => "{line.remedy.label}"
    }

    amount = if line.remedy.pays_back { item.price } else { 0 }
    Step { label: item_name(quote.order, item), amount, note }
  })
}

fn offer_step(quote: Quote, group: Group) -> Step {
  before = offers.group_saving(group, quote.before)
  after = offers.group_saving(group, quote.after)
  kept = offers.kept_value(group, quote.after)
  note = match group.offer {
    _ if kept == 0 => "{nothing_is_kept}"
    _ if kept == after => "{only_what_is_kept}"
    :multi_buy(_) if after == 0 => "You keep too few for {offer_terms(group.offer)}."
    :multi_buy(_) => "What you keep gets {dollars(after)} free, in place of {dollars(before)}."
    _ if after == 0 => "The set is no longer complete."
    _ => "The set is broken, but you lose no more than the price of what’s missing."
  }

  Step { label: "{group.name} saving", amount: after - before, note }
}

fn coupon_step(quote: Quote) -> Step? {
  coupon = try pricing.earned_coupon(quote.order)
  after = pricing.coupon_saving(quote.order, quote.after)
  spend = pricing.after_offers(quote.order, quote.after)
  amount = after - pricing.coupon_saving(quote.order, quote.before)
  faulty = pricing.faulty_value(quote.order, quote.after)
  short = offers.shortfall(coupon.minimum, spend, faulty)
  missed = falls_short(short, coupon.minimum, faulty)
  note = match (spend, short, after) {
    _ if amount > 0 => "A faulty item counts toward the minimum at its full price."
    (0, _, _) => "{nothing_is_kept}"
    (_, 0, _) => "{only_what_is_kept}"
    (_, _, 0) => "{missed}."
    else => "{missed}. That’s close, so you still save {dollars(after)}."
  }

  Step { label: "Coupon", amount, note }
}

fn shipping_step(quote: Quote) -> Step {
  order = quote.order
  after = pricing.shipping(order, quote.after)
  amount = pricing.shipping(order, quote.before) - after
  minimum = order.shipping.free_from else 0
  spend = pricing.after_coupon(order, quote.after)
  faulty = pricing.faulty_value(order, quote.after)
  missed = falls_short(offers.shortfall(minimum, spend, faulty), minimum, faulty)
  note = if pricing.kept_value(order, quote.after) == 0 {
    "You keep nothing, so you pay no shipping."
  } else if amount > 0 {
    "A faulty item counts toward free shipping at its full price."
  } else if after < order.shipping.fee {
    "{missed}, so you pay that and not the {dollars(order.shipping.fee)} fee."
  } else {
    "{missed} for free shipping."
  }

  Step { label: "Shipping", amount, note }
}

fn falls_short(short: Int, minimum: Int, faulty: Int) -> Text {
  with_faults = if faulty == 0 { "" } else { ", with {dollars(faulty)} of faulty returns," }
  "What you keep{with_faults} is {dollars(short)} short of the {dollars(minimum)} minimum"
}

fn tax_step(quote: Quote) -> Step {
  order = quote.order
  (before, after) = (tax.on_kept(order, quote.before), tax.on_kept(order, quote.after))
  note = [
    "{dollars(tax.paid(order))} was paid on a taxed part of {dollars(tax.taxed_part(order))}.",
    "That part is now {what_is_taxed(order, quote.after)}.",
    "So its share of the tax falls from {dollars(before)} to {dollars(after)}.",
  ].join(" ")
  Step { label: "Sales tax", amount: quote.refund.tax, note }
}

// The taxed part of what's kept, and why it's that much.
fn what_is_taxed(order: Order, gone: Gone) -> Text {
  part = dollars(tax.kept_part(order, gone))
  if pricing.kept_value(order, gone) == 0 { return "{part}, as you keep nothing" }

  (alone, prices) = (tax.refund_alone(order, gone), tax.kept_prices(order, gone))
  reason = if prices == 0 {
    "you keep no taxed item"
  } else if tax.taxed_goods(order) - alone > prices {
    "the taxed items that you keep cost {dollars(prices)} at full price"
  } else {
    "the taxed items sent so far would get {dollars(alone)} alone, before tax and shipping"
  }

  shipping = tax.taxed_shipping(order)
  with_shipping = if shipping == 0 { "" } else { ", counting {dollars(shipping)} of shipping" }
  "{part}{with_shipping}, as {reason}"
}

fn postage_step(quote: Quote) -> Step {
  label_costs = "The label for a change of mind costs {dollars(quote.parcel.postage)}"
  (earlier, all) = (dollars(quote.earlier_postage()), dollars(quote.all_postage()))
  follows_change_of_mind = quote.run.only_faults(quote.before).size < quote.before.size
  note = if follows_change_of_mind {
    [
      "{label_costs}. Separate returns pay just what they would together,",
      "which takes this order’s postage from {earlier} to {all}.",
    ].join(" ")
  } else if quote.earlier_postage() > 0 {
    "{label_costs}, and earlier returns paid {earlier} of that.{postage_limit(quote)}"
  } else {
    "{label_costs}, however many items go.{postage_limit(quote)}"
  }

  Step { label: "Return postage", amount: -quote.refund.postage, note }
}

// A further sentence, if the return can't cover the postage that's due.
fn postage_limit(quote: Quote) -> Text {
  if quote.all_postage() == quote.parcel.postage { return "" }

  // Postage has taken all the rest, so the total is what the faulty items would get.
  beyond = if quote.refund.total == 0 {
    ""
  } else {
    " beyond the {dollars(quote.refund.total)} that its faulty items would get alone"
  }

  " It takes no more than this return pays{beyond}."
}

// Explains how the refund was divided between the card and store credit.
pub fn split_notes(quote: Quote) -> List<Text> {
  var notes = List<Text>()
  issued = quote.refund.credit_issued()
  by_credit = pricing.paid_by_credit(quote.order)
  if by_credit > 0 and quote.refund.total > issued {
    by_card = pricing.paid_by_card(quote.order)
    notes.push(
      "This order was paid with {dollars(by_card)} by card and {dollars(by_credit)} of store credit."
    )
    notes.push("Refunds go back {quote.parcel.split.label.lower_ascii()}.")
    card_had = quote.earlier_refunds.sum(refund => refund.to_card)
    credit_had = quote.earlier_refunds.sum(refund => refund.credit_restored)
    if card_had + credit_had > 0 {
      repaid = "{dollars(card_had)} to the card and {dollars(credit_had)} of that credit"
      notes.push("That counts earlier refunds, which repaid {repaid}.")
    }
  }

  if issued > 0 {
    notes.push("{dollars(issued)} is new store credit, in place of a refund.")
  }

  notes
}
