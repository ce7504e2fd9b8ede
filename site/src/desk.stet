// The page's state, which is saved in the browser. Views change it only by the functions here.
import locale
import storage
import time { Date }
import widgets/toasts
import ./rules/merge { merge }
import ./rules/order { Category, Order }
import ./rules/parcel { Parcel, Remedy }
import ./rules/policy { Policy, Terms }
import ./rules/purchase { Purchase }
import ./rules/quote { Quote }
import ./rules/rescue { Rescued, rescue }
import ./rules/rulings { Answers }
import ./rules/saved { Saved, made_sound, read_if_sound }

fn as_written(text: Str) -> Text? { "{text}" }

pub var today = local_today()

// Samples that aren't saved yet go by this day, so that their dates don't move at midnight.
var opening_day = @today

// Once a save has failed, each of these slots holds her unsaved changes, and hears no other tab.
live saved =
  storage.slot("purchases", Saved([], @opening_day), from_text: read_if_sound, shows_notice: false)

live saved_policy = storage.slot("policy", Policy {}, shows_notice: false)
pub live are_orders_unsaved = @saved.has_failed
pub live has_unsaved = @are_orders_unsaved or @saved_policy.has_failed

// These two never save, so they always have what's in storage.
live saved_text = storage.slot<Text>("purchases", "", from_text: as_written)
live stored_policy = storage.slot("policy", Policy {})

// What was in storage under her unsaved changes.
var earlier_text = ""
var earlier_policy = Policy {}

pub live rescued: Rescued? = if @saved.is_unreadable { rescue(@saved_text.value) } else { none }

// This takes the place of a damaged save. If saving it fails, the slot holds it, with her changes.
live stand_in: Saved? = if @rescued is some(found) and not @saved.has_failed {
  made_sound(found, @opening_day)
} else {
  none
}

// Each tab can have a different order open.
live open_id = storage.slot("open-order", 1, area: :session, shows_notice: false)

// The page goes by a delivery date that she's still typing, but doesn't save it. These are by item.
var typed_dates = Map<Int, Date>()

pub live shop_policy = @saved_policy.value
pub live is_policy_unreadable = @saved_policy.is_unreadable
pub live purchases = (@stand_in else @saved.value).purchases
pub live opened = @purchases.first_where(it => it.id == @open_id.value) else @purchases[0]
pub live current = with_dates(@opened, @typed_dates)
pub live ledger = @current.ledger()
pub live next_return = Quote(@ledger, @current.next_parcel(@shop_policy, @today))

fn with_dates(take purchase: Purchase, dates: Map<Int, Date>) -> Purchase {
  for item, delivered in dates {
    purchase.answers[item] = Answers { ..purchase.answers_for(item), delivered }
  }

  purchase
}

pub fn try_date(item: Int, date: Date?) {
  if date is some(typed) {
    @typed_dates[item] = typed
  } else if @typed_dates.has(item) {
    _ = @typed_dates.swap_remove(item)
  }
}

fn local_today() -> Date { locale.local_date(Clock.now()) else time.date(Clock.now()) }

// A deadline can pass while the page is open.
task follow_the_date {
  loop {
    await sleep(1m)
    @today = local_today()
  }
}

// No event says that there's room again.
task keep_trying_to_save {
  restart on @saved_text.value, @stored_policy.value

  loop {
    await until @has_unsaved
    catch_up_orders()
    catch_up_policy()
    await sleep(2s)
  }
}

fn say_dropped(subject: Str) {
  text = "Your unsaved changes to {subject} were dropped, to keep what another tab has saved."
  toasts.show(text, kind: :warning, duration: 0s)
}

// Tries to save any unsaved policy, unless another tab has saved one since.
fn catch_up_policy() {
  @stored_policy.read_again()
  (earlier, mine, theirs) = (@earlier_policy, @saved_policy.value, @stored_policy.value)
  if @saved_policy.has_failed {
    if mine != earlier and theirs != earlier and mine != theirs { say_dropped("the policy") }
    @saved_policy.set(if theirs == earlier { mine } else { theirs })
    @stored_policy.read_again()
  }

  @earlier_policy = @stored_policy.value
}

// Tries to save any unsaved changes to the orders, along with what other tabs have saved since.
fn catch_up_orders() {
  @saved_text.read_again()
  if @saved.has_failed {
    @saved.set(if @saved_text.value == @earlier_text { @saved.value } else { merge_saves() })
    @saved_text.read_again()
  }

  @earlier_text = @saved_text.value
}

fn read_or_rescue(text: Str) -> Saved {
  read_if_sound(text) else made_sound(rescue(text), @opening_day)
}

fn merge_saves() -> Saved {
  (earlier, mine, theirs) =
    (read_or_rescue(@earlier_text), @saved.value, read_or_rescue(@saved_text.value))
  merged =
    merge(earlier.purchases, mine.purchases, theirs.purchases, max(mine.next_id, theirs.next_id))
  for title in merged.dropped { say_dropped("“{title}”") }
  if merged.moved.get(@open_id.value) is some(id) { open(id) }
  Saved(merged.purchases, @today, next_id: merged.next_id)
}

pub fn change_policy(change: pure fn(edit Policy)) {
  catch_up_policy()
  @saved_policy.change(it => change(edit it))
}

pub fn restore_policy() {
  catch_up_policy()
  @saved_policy.set(Policy {})
}

pub fn change_terms(category: Category, change: pure fn(edit Terms)) {
  change_policy(it => it.change_terms(category, terms => change(edit terms)))
}

pub fn open(id: Int) { @open_id.set(id) }

// The slot copies damaged text to "purchases.unread" before it saves over it.
fn change_saved<R: Owned>(change: pure fn(edit Saved) -> R) -> R {
  catch_up_orders()
  @saved.read_again()
  mended = copy @stand_in
  @saved.change(all => {
    if mended is some(sound) { all = sound }
    change(edit all)
  })
}

pub fn add_order(title: Str, delivered: Date, order: Order) {
  open(change_saved(all => all.add(title, delivered, order)))
}

// Returns false if the order that was shown is out of date.
pub fn correct_order(
  shown: Purchase,
  title: Str,
  delivered: Date,
  order: Order,
  earlier_ids: [Int?],
) -> Bool {
  change_purchase(shown, it => it.correct(title, order, delivered, earlier_ids)) else false
}

pub fn discard_order(id: Int) {
  // While she was being asked, another tab's order may have taken the id of an unsaved one.
  catch_up_orders()
  if @opened.id != id { return }

  day = @today
  change_saved(all => all.discard(id, day))
}

// Changes the saved order that `shown` is a copy of. Returns none, and does nothing, if another tab
// has deleted it, corrected it or changed its returns.
fn change_purchase<R: Owned>(shown: Purchase, change: pure fn(edit Purchase) -> R) -> R? {
  change_saved(all => {
    position = try all.purchases.find_where(it => it.is_still(shown))
    some(change(edit all.purchases[position]))
  })
}

fn change_current(change: pure fn(edit Purchase)) {
  if change_purchase(@current, it => change(edit it)) is none {
    toasts.show("This order has just changed, so that wasn’t saved.", kind: :warning)
  }
}

pub fn tick(item: Int, is_ticked: Bool) { change_current(it => it.tick(item, is_ticked)) }

pub fn answer(item: Int, change: pure fn(edit Answers)) {
  change_current(it => {
    var answers = it.answers_for(item)
    change(edit answers)
    it.answers[item] = answers
  })
}

pub fn wish(item: Int, remedy: Remedy) { change_current(it => it.wishes[item] = remedy) }

// Returns false if the parcel that was shown is out of date.
pub fn send(shown: Parcel) -> Bool {
  @today = local_today()
  (policy, date) = (@shop_policy, @today)
  change_purchase(@current, it => it.send(shown, policy, date)) else false
}

// Returns false if the order that was shown is out of date.
pub fn cancel_last(shown: Purchase) -> Bool {
  change_purchase(shown, it => it.cancel_last()) is not none
}
