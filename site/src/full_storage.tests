// What happens to her changes while the browser has no room for them, and afterward.
import json { Json }
import random
import test_tabs { BrowserTab, css, open_tab, wait }
import ./rules/order { Category }
import ./rules/policy { Policy }
import ./rules/purchase { Purchase }
import ./steps { add_lamps, edit_policy, enter_order, open_order, order_titles, pick_order, tick }

with test_tabs

fn is_warned(tab: BrowserTab) -> Bool { tab.is_visible(css(".unsaved[role=alert]")) }

fn dismiss_all(tab: BrowserTab) {
  while tab.is_visible("Dismiss") { tab.click("Dismiss") }
}

test "a tab saves again once there's room, and keeps the tick that another saved meanwhile" {
  tab = open_order("Coffee corner")
  tick(tab, ["Ceramic dripper", "Ceramic dripper"])
  tab.set_storage_full(true)
  tick(tab, ["Gooseneck kettle"])
  expect is_warned(tab)
  tab.set_storage_full(false)
  other = open_order("Winter wardrobe")
  tick(other, ["Wool coat"])
  other.close()
  tab.click("Record this return")
  add_lamps(tab)
  tab.reload()
  expect tab.is_visible("My order")
  pick_order(tab, "Coffee corner")
  expect tab.texts(css(".returns strong")) == ["Return 1: $141.05"]
  pick_order(tab, "Winter wardrobe")
  expect tab.is_checked("Send back Wool coat") and not is_warned(tab)
}

test "a return that's recorded while storage is still full has the warning beside it" {
  tab = open_order("Coffee corner")
  tab.set_storage_full(true)
  tick(tab, ["Gooseneck kettle"])
  dismiss_all(tab)
  tab.click("Record this return")
  expect is_warned(tab) and tab.is_visible("Return 1 is recorded in this tab, but isn’t saved yet.")
}

// Each change is made once, so it can be looked for in what's saved.
type Change = add(title: Text) | tick(order: Text, item: Int) | no_returns(Category)

fn make(tab: BrowserTab, change: Change) {
  match change {
    :add(title) => enter_order(tab, [("Rug", "9")], fields: [("Name of the order", title[..])])
    :tick(order, item) => {
      pick_order(tab, order)
      tab.click(css("#item-{item} .heading input"))
    }
    :no_returns(category) => edit_policy(tab, [("{category.label}, unopened", "No return")])
  }
}

data Orders is Json { purchases: List<Purchase> = [] }

fn is_saved(tab: BrowserTab, change: Change) -> Bool {
  orders = json.decode<Orders>(tab.stored(:local, "purchases") else "\{}").purchases
  policy = json.decode<Policy>(tab.stored(:local, "policy") else "\{}")
  match change {
    :add(title) => orders.count(it => it.title == title) == 1
    :tick(order, item) => orders.any(it => it.title == order and it.ticked.has(item))
    :no_returns(category) => policy.terms(category).unopened == :nothing
  }
}

fn says_dropped(tab: BrowserTab, change: Change) -> Bool {
  subject = match change {
    :add(_) => return false
    :tick(order, _) => order[..]
    :no_returns(_) => "policy"
  }

  tab.screen().lines().any(line => line.contains("dropped") and line.contains(subject))
}

test "as storage fills and empties under two tabs, each change is saved or its tab says it isn't" {
  set_time_limit(120s)
  var dice = random.new(u64(each(0..8)))
  var to_make: List<Change> = [
    :add("Hall"), :add("Study"), :add("Attic"), :no_returns(:home), :no_returns(:beauty),
    :no_returns(:clothing),
  ]
  for item in 1..=3 {
    to_make += [:tick("Winter wardrobe", item), :tick("Picnic day", item)]
  }

  dice.shuffle(edit to_make)

  tabs = [open_tab("/"), open_tab("/")]
  var made = List<(Int, Change)>(), once_saved = List<Change>()
  for change in to_make {
    is_full = dice.below(2) == 0
    for tab in tabs { tab.set_storage_full(is_full) }
    turn = dice.below(2)
    make(tabs[turn], change)
    made.push((turn, change))
    expect is_full or is_saved(tabs[turn], change)
    expect once_saved.all(it => is_saved(tabs[turn], it))
    once_saved = made.map(it => copy it.1).filter(it => is_saved(tabs[turn], it))
    for (by, earlier) in made {
      expect once_saved.has(earlier) or is_warned(tabs[by]) or says_dropped(tabs[by], earlier)
    }
  }

  for tab in tabs { tab.set_storage_full(false) }
  wait(5s)
  for (by, change) in made {
    expect is_saved(tabs[by], change)
      or (says_dropped(tabs[by], change) and not once_saved.has(change))
  }

  expect not tabs.any(is_warned)
}

// Enters the order "Hall" in a tab that can't save it, and then has another tab save "Study".
fn enter_in_both(tab: BrowserTab, meanwhile: fn()) {
  tab.set_storage_full(true)
  make(tab, :add("Hall"))
  meanwhile()
  tab.set_storage_full(false)
  make(open_tab("/"), :add("Study"))
}

test "an unsaved order stays open when another tab's takes its id" {
  tab = open_tab("/")
  enter_in_both(tab, () => tick(tab, ["Rug"]))
  expect tab.texts(css(".order[aria-pressed=true] strong")) == ["Hall"]
  expect tab.is_checked("Send back Rug") and not is_warned(tab)
}

test "a yes to deleting an unsaved order doesn't delete the one that has taken its id" {
  tab = open_tab("/")
  enter_in_both(tab, () => tab.click("Delete this order"))
  tab.click("Delete")
  expect is_saved(tab, :add("Study"))
}

test "an unsaved return gives way to one that another tab saved, and the page goes on saying so" {
  tab = open_order("Coffee corner")
  tab.set_storage_full(true)
  tick(tab, ["Gooseneck kettle"])
  tab.click("Record this return")
  tab.set_storage_full(false)
  open_tab("/").click("Record this return")
  wait(10m)
  expect tab.texts(css(".returns strong")) == ["Return 1: $73.05"] and not is_warned(tab)
  expect tab.screen().contains("Your unsaved changes to “Coffee corner” were dropped")
}

// Sets one number of the policy, and stays on its screen.
fn set_number(tab: BrowserTab, field: Str, typed: Str) {
  tab.click("Shop policy")
  tab.type(field, typed)
  tab.press("enter")
}

test "an unsaved policy gives way to one that another tab saved" {
  tab = open_tab("/")
  tab.set_storage_full(true)
  set_number(tab, "Return postage", "5.95")
  expect is_warned(tab)
  tab.set_storage_full(false)
  set_number(open_tab("/"), "Refund, in days", "20")
  wait(3s)
  expect tab.is_visible(
    "Your unsaved changes to the policy were dropped, to keep what another tab has saved."
  )
  expect tab.value("Refund, in days") == "20" and tab.value("Return postage") == "0.00"
  expect not is_warned(tab)
}

test "an unsaved deletion is saved once there's room, beside another tab's tick" {
  tab = open_tab("/")
  enter_order(tab, [("Rug", "9")])
  tab.set_storage_full(true)
  for step in ["Delete this order", "Delete"] { tab.click(step) }
  expect is_warned(tab)
  tab.set_storage_full(false)
  tick(open_order("Winter wardrobe"), ["Wool coat"])
  wait(3s)
  expect not is_warned(tab)
  tab.reload()
  expect order_titles(tab)
    == ["Coffee corner", "Winter wardrobe", "Birthday presents", "Home office", "Picnic day"]
  pick_order(tab, "Winter wardrobe")
  expect tab.is_checked("Send back Wool coat")
}

test "a tab that hasn't heard of another's save still keeps it, even beside damage" {
  elsewhere = open_tab("/", browser: "other")
  make(elsewhere, :add("Study"))
  sound = elsewhere.stored(:local, "purchases") else panic("the order wasn't saved")
  latest = sound.replace(`[{"id":1,"title"`, each(`[{"id":1,"title"`, `[null,{"id":1,"title"`))
  tab = open_tab("/")
  tab.set_storage_full(true)
  tick(tab, ["Gooseneck kettle"])
  tab.set_storage_full(false)
  tab.store(:local, "purchases", latest, is_heard: false)
  tab.click("Record this return")
  tab.reload()
  expect tab.texts(css(".returns strong")) == ["Return 1: $141.05"] and tab.is_visible("Study")
  expect latest == sound or tab.stored(:local, "purchases.unread") == latest
}

test "the warning stays in view on a phone, wherever she scrolls and whatever she opens" {
  set_time_limit(120s)
  tab = open_order("Coffee corner")
  tab.resize(360, 640)
  tab.set_storage_full(true)
  for (step, within) in [
    ("Record this return", ".page >"),
    ("Slip for return 1", "dialog"),
    ("Close", ".page >"),
    ("Enter your own order", "dialog"),
  ] {
    tab.click(step)
    box = tab.bounding_box(css("{within} .unsaved"))
    expect box.y >= 0.0 and box.y + box.height <= 640.0

    // A toast covers the foot of a phone's screen until it goes.
    wait(6s)
  }
}
