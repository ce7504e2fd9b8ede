// The order that's on the screen, and what the shopper can do. Views change the orders and the
// policy only by the functions here, and saving/ keeps them in the browser.
import time { Date }
import widgets/toasts
import ./calendar
import ./date_entry { with_unfinished_dates }
import ./rules/order { Category, Order }
import ./rules/parcel { Parcel, Remedy }
import ./rules/policy { Policy, Terms }
import ./rules/purchase { Purchase }
import ./rules/quote { Quote }
import ./rules/rulings { Answers }
import ./saving/saved_orders
import ./saving/saved_policy

pub live shop_policy = saved_policy.in_use
pub live purchases = saved_orders.in_use

// The open order as the page shows it, which includes any date that she's still typing.
pub live on_screen = with_unfinished_dates(saved_orders.open_order)
pub live ledger = @on_screen.ledger()
pub live next_return = Quote(@ledger, @on_screen.next_parcel(@shop_policy, calendar.today))

pub fn change_policy(change: pure fn(edit Policy)) { saved_policy.change(it => change(edit it)) }

pub fn restore_policy() { saved_policy.restore() }

pub fn change_terms(category: Category, change: pure fn(edit Terms)) {
  change_policy(it => it.change_terms(category, terms => change(edit terms)))
}

pub fn open(id: Int) { saved_orders.open(id) }

pub fn add_order(title: Str, delivered: Date, order: Order) {
  open(saved_orders.change(all => all.add(title, delivered, order)))
}

// Returns false if the order that was shown is out of date.
pub fn correct_order(
  shown: Purchase,
  title: Str,
  delivered: Date,
  order: Order,
  earlier_ids: [Int?],
) -> Bool {
  change_purchase(shown, it => it.correct(title, order, delivered, earlier_ids)) else false
}

pub fn discard_order(id: Int) {
  // While she was being asked, another tab's order may have taken the id of an unsaved one.
  saved_orders.catch_up()
  if saved_orders.open_order.id != id { return }

  today = calendar.today
  saved_orders.change(all => all.discard(id, today))
}

// Changes the saved order that `shown` is a copy of. Returns none, and does nothing, if another tab
// has deleted it, corrected it or changed its returns.
fn change_purchase<R: Owned>(shown: Purchase, change: pure fn(edit Purchase) -> R) -> R? {
  saved_orders.change(all => {
    position = try all.purchases.find_where(it => it.is_still(shown))
    some(change(edit all.purchases[position]))
  })
}

fn change_on_screen(change: pure fn(edit Purchase)) {
  if change_purchase(@on_screen, it => change(edit it)) is none {
    toasts.show("This order has just changed, so that wasn’t saved.", kind: :warning)
  }
}

pub fn tick(item: Int, is_ticked: Bool) { change_on_screen(it => it.tick(item, is_ticked)) }

pub fn answer(item: Int, change: pure fn(edit Answers)) {
  change_on_screen(it => {
    var answers = it.answers_for(item)
    change(edit answers)
    it.answers[item] = answers
  })
}

pub fn wish(item: Int, remedy: Remedy) { change_on_screen(it => it.wishes[item] = remedy) }

// Returns false if the parcel that was shown is out of date.
pub fn send(shown: Parcel) -> Bool {
  calendar.check_the_date()
  (policy, date) = (@shop_policy, calendar.today)
  change_purchase(@on_screen, it => it.send(shown, policy, date)) else false
}

// Returns false if the order that was shown is out of date.
pub fn cancel_last(shown: Purchase) -> Bool {
  change_purchase(shown, it => it.cancel_last()) is not none
}
