// The refund for the items that are ticked.
import icons { Icon }
import locale
import widgets/toasts
import ../desk
import ../rules/money { dollars }
import ../rules/quote { Bargain }
import ../saving/saved_orders
import ../words/names { item_name }
import ../words/working { givers_part, headline }
import ./receipt { Receipt }

fn record() {
  if not desk.send(desk.next_return.parcel) {
    toasts.show("This return has just changed. Check it, and try again.", kind: :warning)
  } else if saved_orders.is_unsaved {
    toasts.show(
      "Return {desk.on_screen.parcels.size} is recorded in this tab, but isn’t saved yet.",
      kind: :warning,
    )
  } else {
    toasts.show("Return {desk.on_screen.parcels.size} is recorded.", kind: :success)
  }
}

pub view NextReturn() {
  live planned = desk.next_return.parcel
  live left_out = desk.on_screen.order.items()
    .filter(item => desk.on_screen.ticked.has(item.id) and not @planned.has(item.id))
    .map(item => item_name(desk.on_screen.order, item))

  <div class="paper">
    if @planned.lines.is_empty() {
      <NothingPlanned/>
    } else {
      <Receipt quote={desk.next_return}/>
      if desk.next_return.bargain() is some(bargain) { <Tip bargain={bargain}/> }
      <button class="primary" on.click={record()}>"Record this return"</button>
    }
    if not @left_out.is_empty() {
      <p class="alert warning left-out">
        "Left out, with no option open: {locale.list(@left_out)}."
      </p>
    }
  </div>
}

view NothingPlanned() {
  <div class="nothing">
    <Icon name={icons.receipt_text}/>
    if desk.on_screen.parcels.is_empty() {
      <strong>"Nothing is going back yet"</strong>
      "Tick an item, and your refund is worked out here."
    } else {
      <strong>
        if desk.ledger.refunded() == 0 {
          "Your return is recorded"
        } else {
          "You’ve had {dollars(desk.ledger.to_shopper())} back"
        }
      </strong>
      if desk.ledger.to_giver() > 0 {
        <strong>"The giver has had {dollars(desk.ledger.to_giver())}"</strong>
      }
      if desk.on_screen.order.items().all(item => desk.ledger.gone.has(item.id)) {
        "Everything in this order has been returned."
      } else {
        "Tick another item to send more."
      }
      <button class="link" on.click={Window.scroll_into_view("history")}>"See your returns"</button>
    }
  </div>
}

view Tip(bargain: Bargain) {
  name = item_name(desk.on_screen.order, bargain.item)
  effect = if bargain.cost == 0 { "just as much" } else { "only {dollars(bargain.cost)} less" }

  <p class="tip">
    <Icon name={icons.lightbulb}/>
    "Worth keeping? Hold on to the {dollars(bargain.item.price)} {name} and you’d get back {effect}."
  </p>
}

// On a narrow screen the receipt is below the items, so this keeps its total in sight among them.
pub view RunningTotal() {
  if not desk.next_return.parcel.lines.is_empty() {
    <button class="primary running-total" on.click={Window.scroll_to("refund")}>
      (lead, outcome) = headline(desk.next_return)
      <span class="parts">
        "{lead} {outcome}"
        if givers_part(desk.next_return) is some(part) { <small>" {part}"</small> }
      </span>
      <span>"See why " <Icon name={icons.arrow_down}/></span>
    </button>
  }
}
