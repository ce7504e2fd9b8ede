// Typing an item's delivery date over another, a key at a time.
import random
import test_tabs { BrowserTab, css, role }
import time { Date }
import ../steps { enter_order, open_order, option, pick_order, refund, set_date, tick, verdict }

with test_tabs

const dripper = "#item-1 [type=date]"

fn leave(tab: BrowserTab) { tab.click(css("h1")) }

fn go_to_month(tab: BrowserTab) { tab.press_in("Send back Ceramic dripper", "tab") }

fn type_keys(tab: BrowserTab, digits: Str) {
  for digit in digits.chars { tab.press("{digit}") }
}

test "tomorrow's date, typed over December 31, leaves December 31" {
  set_time_limit(120s)
  tab = open_order("Coffee corner")
  tab.type(css(dripper), "2026-12-31")
  leave(tab)
  go_to_month(tab)
  type_keys(tab, "03022027")
  expect tab.has_text(role(:alert), "can’t be in the future. These options are for Dec 31, 2026.")
  tab.reload()
  expect tab.value(css(dripper)) == "2026-12-31" and refund(tab).starts_with("$73.05 ")
  expect verdict(tab, 1) == "Yes, for store credit or an exchange."
}

test "a refused date doesn't leave January 20, and Enter saves a good one" {
  set_time_limit(120s)
  tab = open_order("Coffee corner")
  go_to_month(tab)
  type_keys(tab, "12202027")
  tab.reload()
  expect tab.value(css(dripper)) == "2027-02-20"
  go_to_month(tab)
  type_keys(tab, "02252027")
  tab.press("enter")
  expect option(tab, 1, "refund") == "Until Mar 27, 2027, 26 days left"
  tab.reload()
  expect option(tab, 1, "refund") == "Until Mar 27, 2027, 26 days left"
}

const keys: List<Str> = ["0", "1", "2", "3", "2026", "up", "down", "right", "backspace"]

test "whatever she types, only a good date that she finishes with is ever saved" {
  set_time_limit(120s)
  var dice = random.new(u64(each(0..4)))
  tab = open_order("Coffee corner")
  other = open_order("Coffee corner")
  for round in 0..8 {
    saved = tab.stored(:local, "purchases")
    before = other.value(css(dripper))
    deadline = option(tab, 1, "refund")
    go_to_month(tab)
    for _ in 0..1 + dice.below(6) {
      key = keys[dice.below(keys.size)]
      if key[0].is_digit() { type_keys(tab, key) } else { tab.press(key) }
      expect tab.stored(:local, "purchases") == saved
    }

    typed = tab.value(css(dripper))
    if round % 2 == 0 { tab.press("enter") } else { leave(tab) }
    if "2000-01-01" <= typed <= "2027-03-01" {
      expect other.value(css(dripper)) == typed and tab.texts(role(:alert)) == []
      expect option(tab, 1, "refund") == option(other, 1, "refund")
    } else {
      named = Date.parse(before) else panic("the saved date is whole")
      expect tab.stored(:local, "purchases") == saved and option(tab, 1, "refund") == deadline
      expect tab.has_text(css("#item-1 .warning"), " {named.day}, {named.year}.")
      tab.reload()
    }
  }
}

test "the refund follows a date as it's typed, and a click on Record saves both" {
  tab = open_order("Coffee corner")
  tab.type(css(dripper), "2026-12-31")
  expect refund(tab) == "$73.05 $49.60 $23.45" and tab.stored(:local, "purchases") is none
  tab.click("Record this return")
  tab.reload()
  tab.click("Slip for return 1")
  expect tab.texts(css("dialog dd")) == ["$49.60", "$23.45"] and tab.browser_messages() == []
}

test "the browser asks before a reload loses a good date that she's still typing" {
  tab = open_order("Coffee corner")
  tab.type(css(dripper), "2027-02-25")
  tab.reload()
  expect tab.browser_messages() == ["Leave site?"]
}

test "going to another window partway through a date saves nothing" {
  set_time_limit(120s)
  tab = open_order("Coffee corner")
  go_to_month(tab)
  tab.press("1")
  tab.fire_event(css(dripper), "blur")
  expect tab.value(css(dripper)) == "2027-01-20" and tab.stored(:local, "purchases") is none
}

test "a date that was being typed is forgotten if another tab unticks its item" {
  tab = open_order("Coffee corner")
  tab.type(css(dripper), "2027-02-25")
  other = open_order("Coffee corner")
  for _ in 0..2 { other.click("Send back Ceramic dripper") }
  expect tab.value(css(dripper)) == "2027-02-20"
  expect option(tab, 1, "refund") == "Until Mar 22, 2027, 21 days left"
}

test "a delivery date can't be before 2000, for an item or for an order" {
  too_early = "The delivery date can’t be before 2000."
  tab = open_order("Coffee corner")
  set_date(tab, 1, "1999-12-31")
  expect tab.texts(role(:alert)) == ["{too_early} These options are for Feb 20, 2027."]
  set_date(tab, 1, "2000-01-01")
  tab.reload()
  expect tab.is_visible("Left out, with no option open: Ceramic dripper.")
  expect tab.value(css(dripper)) == "2000-01-01" and refund(tab).starts_with("$63.00 ")

  enter_order(tab, [("Lamp", "40")], fields: [("Delivered on", "1999-12-31")])
  expect tab.texts(role(:alert)) == [too_early]
  tab.type("Delivered on", "2000-01-01")
  tab.click("Save order")
  expect tab.count(css("dialog")) == 0 and tab.is_visible("1 item · $40.00")
}

test "a date that she leaves for another order is saved, and for its own item alone" {
  set_time_limit(120s)
  tab = open_order("Coffee corner")
  go_to_month(tab)
  type_keys(tab, "01")
  pick_order(tab, "Winter wardrobe")

  // The beanie has the same id in its order as the dripper has in its own.
  tick(tab, ["Merino beanie"])
  expect tab.value(css("#item-1 [type=date]")) == "2027-02-03"
  pick_order(tab, "Coffee corner")
  expect tab.value(css(dripper)) == "2027-01-20" and refund(tab) == "$73.05 $49.60 $23.45"
}
