// The row of orders to choose from.
import icons { Icon }
import widgets/dialog
import ../calendar
import ../desk
import ../rules/money { dollars }
import ../rules/pricing
import ../rules/purchase { Purchase, days_between }
import ../rules/saved { is_sample }
import ../words/names { days_ago }
import ./order_form { OrderForm }
import ./picture { Picture }

// The order that's being corrected. Orders draws its form, which stays if the order is deleted.
var editing: Purchase? = none

pub view Orders() {
  var is_adding = false

  <div class="orders">
    for purchase in desk.purchases { <OrderCard purchase={purchase}/> }
    <button class="plain order own" on.click={@is_adding = true}>
      <Icon name={icons.plus}/>"Enter your own order"
    </button>
  </div>
  if @is_adding { <OrderForm on.close={@is_adding = false}/> }
  if @editing is some(shown) {
    <OrderForm key={shown.id} existing={shown} on.close={@editing = none}/>
  }
}

action discard(verb: Text) {
  skip if running

  id = desk.on_screen.id
  question = "{verb} “{desk.on_screen.title}”?"
  if await dialog.confirm(
    question,
    detail: "All that you’ve entered for it will be lost, including its returns.",
    accept: verb,
    is_destructive: true,
  ) {
    desk.discard_order(id)
  }
}

// What can be done to the open order as a whole.
pub view OrderButtons() {
  <div class="row order-buttons">
    if desk.on_screen.parcels.is_empty() {
      <button class="ghost small" on.click={@editing = desk.on_screen}>
        <Icon name={icons.pencil}/>"Edit this order"
      </button>
    }
    if is_sample(desk.on_screen.id) {
      <button class="ghost small" on.click={discard("Reset")}>
        <Icon name={icons.rotate_ccw}/>"Reset this sample"
      </button>
    } else {
      <button class="ghost small" on.click={discard("Delete")}>
        <Icon name={icons.trash_2}/>"Delete this order"
      </button>
    }
  </div>
}

view OrderCard(purchase: Purchase) {
  live items = purchase.order.items()

  <button
    class="plain order"
    aria-pressed={purchase.id == desk.on_screen.id}
    on.click={desk.open(purchase.id)}
  >
    <span class="pictures">
      for item in @items[..min(4, @items.size)] { <Picture item={item}/> }
    </span>
    <strong>{purchase.title}</strong>
    <small>
      "{@items.size.with_noun("item", "items")} · {dollars(pricing.paid(purchase.order))}"
    </small>
    <small>"Delivered {days_ago(days_between(purchase.delivered, calendar.today))}"</small>
  </button>
}
