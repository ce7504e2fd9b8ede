// Typing an item's delivery date over another, a key at a time.
import random
import test_tabs { BrowserTab, css, role }
import ../steps { open_order, option, refund, verdict }

with test_tabs

const dripper = "#item-1 [type=date]"

fn leave(tab: BrowserTab) { tab.click(css("h1")) }

fn go_to_month(tab: BrowserTab) { tab.press_in("Send back Ceramic dripper", "tab") }

fn type_keys(tab: BrowserTab, digits: Str) {
  for digit in digits.chars { tab.press("{digit}") }
}

test "tomorrow's date, typed over December 31, leaves December 31" {
  set_time_limit(120s)
  tab = open_order("Coffee corner")
  tab.type(css(dripper), "2026-12-31")
  leave(tab)
  go_to_month(tab)
  type_keys(tab, "03022027")
  expect tab.has_text(role(:alert), "can’t be in the future. These options are for Dec 31, 2026.")
  tab.reload()
  expect tab.value(css(dripper)) == "2026-12-31" and refund(tab).starts_with("$73.05 ")
  expect verdict(tab, 1) == "Yes, for store credit or an exchange."
}

test "a refused date doesn't leave January 20, and Enter saves a good one" {
  set_time_limit(120s)
  tab = open_order("Coffee corner")
  go_to_month(tab)
  type_keys(tab, "12202027")
  tab.reload()
  expect tab.value(css(dripper)) == "2027-02-20"
  go_to_month(tab)
  type_keys(tab, "02252027")
  tab.press("enter")
  expect option(tab, 1, "refund") == "Until Mar 27, 2027, 26 days left"
  tab.reload()
  expect option(tab, 1, "refund") == "Until Mar 27, 2027, 26 days left"
}

const keys: List<Str> = ["0", "1", "2", "3", "2026", "up", "down", "right", "backspace"]

test "whatever she types, only a good date that she finishes with is ever saved" {
  set_time_limit(120s)
  var dice = random.new(u64(each(0..4)))
  tab = open_order("Coffee corner")
  other = open_order("Coffee corner")
  for round in 0..8 {
    saved = tab.stored(:local, "purchases")
    before = other.value(css(dripper))
    deadline = option(tab, 1, "refund")
    go_to_month(tab)
    for _ in 0..1 + dice.below(6) {
      key = keys[dice.below(keys.size)]
      if key[0].is_digit() { type_keys(tab, key) } else { tab.press(key) }
      expect tab.stored(:local, "purchases") == saved
    }

    typed = tab.value(css(dripper))
    if round % 2 == 0 { tab.press("enter") } else { leave(tab) }
    if "2000-01-01" <= typed <= "2027-03-01" {
      expect other.value(css(dripper)) == typed and tab.texts(role(:alert)) == []
      expect option(tab, 1, "refund") == option(other, 1, "refund")
    } else {
      named = Date.parse(before) else panic("the saved date is whole")
      expect tab.stored(:local, "purchases") == saved and option(tab, 1, "refund") == deadline
      expect tab.has_text(css("#item-1 .warning"), " {named.day}, {named.year}.")
      tab.reload()
    }
  }
}

test "the refund follows a date as it's typed, and a click on Record saves both" {
  tab = open_order("Coffee corner")
  tab.type(css(dripper), "2026-12-31")
  expect refund(tab) == "$73.05 $49.60 $23.45" and tab.stored(:local, "purchases") is none
  tab.click("Record this return")
  tab.reload()
  tab.click("Slip for return 1")
  expect tab.texts(css("dialog dd")) == ["$49.60", "$23.45"] and tab.browser_messages() == []
}

test "the browser asks before a reload loses a good date that she's still typing" {
  tab = open_order("Coffee corner")
  tab.type(css(dripper), "2027-02-25")
  tab.reload()
  expect tab.browser_messages() == ["Leave site?"]
}

test "going to another window partway through a date saves nothing" {
  set_time_limit(120s)
  tab = open_order("Coffee corner")
  go_to_month(tab)
  tab.press("1")
  tab.fire_event(css(dripper), "blur")
  expect tab.value(css(dripper)) == "2027-01-20" and tab.stored(:local, "purchases") is none
}

test "a date that was being typed is forgotten if another tab unticks its item" {
  tab = open_order("Coffee corner")
  tab.type(css(dripper), "2027-02-25")
  other = open_order("Coffee corner")
  for _ in 0..2 { other.click("Send back Ceramic dripper") }
  expect tab.value(css(dripper)) == "2027-02-20"
  expect option(tab, 1, "refund") == "Until Mar 22, 2027, 21 days left"
}
