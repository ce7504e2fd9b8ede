// What the page calls an order's items and offers.
import ../rules/money { dollars }
import ../rules/order { Coupon, Item, Offer, Order, rate_text }
import ../rules/tax

// Items that share a name are numbered, as in "Mug (2 of 3)".
pub fn item_name(order: Order, item: Item) -> Text {
  twins = order.items().filter(other => other.name == item.name)
  if twins.size <= 1 { return item.name }
  "{item.name} ({twins.count(other => other.id <= item.id)} of {twins.size})"
}

pub fn offer_terms(offer: Offer) -> Text {
  match offer {
    :full_price => "Full price"
    :bundle(saving) => "Bundle: {dollars(saving)} off"
    :multi_buy(set_size) => "{set_size} for {set_size - 1}"
  }
}

pub fn coupon_terms(coupon: Coupon) -> Text {
  discount = match coupon.discount {
    :fixed(amount) => "{dollars(amount)} off"
    :percent(percent) => "{percent}% off"
  }

  if coupon.minimum == 0 { discount } else { "{discount} from {dollars(coupon.minimum)}" }
}

pub fn tax_terms(order: Order) -> Text {
  part = dollars(tax.taxed_part(order))
  if order.tax is :rate(rate) { "{rate_text(rate)}% on {part}" } else { "Paid on {part}" }
}

pub fn days_ago(days: Int) -> Text {
  if days <= 0 {
    "today"
  } else if days == 1 {
    "yesterday"
  } else {
    "{days.with_commas()} days ago"
  }
}
