// The row of orders to choose from.
import ../desk
import ../rules/money { dollars }
import ../rules/pricing
import ../rules/purchase { Purchase, days_between }
import ../words/names { days_ago }
import ./picture { Picture }

pub view Orders() {
  <div class="orders">
    for purchase in desk.purchases { <OrderCard purchase={purchase}/> }
  </div>
}

view OrderCard(purchase: Purchase) {
  live items = purchase.order.items()

  <button
    class="plain order"
    aria-pressed={purchase.id == desk.current.id}
    on.click={desk.open(purchase.id)}
  >
    <span class="pictures">
      for item in @items[..min(4, @items.size)] { <Picture item={item}/> }
    </span>
    <strong>{purchase.title}</strong>
    <small>
      "{@items.size.with_noun("item", "items")} · {dollars(pricing.paid(purchase.order))}"
    </small>
    <small>"Delivered {days_ago(days_between(purchase.delivered, desk.today))}"</small>
  </button>
}
