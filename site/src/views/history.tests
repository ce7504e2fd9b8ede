import test_tabs { css, open_tab }
import ../steps { add_lamps, bar, choose, flip, open_order, refund }

with test_tabs

test "two separate returns come to the same as one" {
  tab = open_order("Coffee corner")
  expect bar(tab) == "$0.00 $73.05 $114.95"
  tab.click("Send back Burr grinder")
  tab.click("Record this return")
  expect tab.is_disabled("Send back Ceramic dripper")
  tab.click("Send back Burr grinder")
  expect bar(tab) == "$13.00 $60.05 $114.95"
  expect tab.attribute(css(".bar .part-next"), "style") == "width: 31%;"
  expect refund(tab) == "$60.05 $47.27 $12.78"
  tab.click("Record this return")
  tab.reload()
  expect bar(tab) == "$73.05 $0.00 $114.95"
  expect tab.texts(css(".returns strong")) == ["Return 1: $13.00", "Return 2: $60.05"]
  expect tab.texts(css(".returns small"))
    == ["Mar 1, 2027 · Ceramic dripper", "Mar 1, 2027 · Burr grinder"]
  tab.click("Slip for return 2")
  expect tab.texts(css("dialog .amount")) == ["$89.00", "−$20.00", "−$8.95"]
}

test "returning the rest gives back the shipping, and just what's left on the card" {
  tab = open_order("Coffee corner")
  tab.click("Record this return")
  for item in [2, 3, 5, 6] { tab.click(css("#item-{item} .heading input")) }
  expect refund(tab) == "$114.95 $90.49 $24.46"
  tab.click("Record this return")
  expect tab.is_visible("You’ve had $188.00 back")
  expect tab.has_text(css(".paper"), "Everything in this order has been returned.")
}

test "a repaired item can still be returned" {
  tab = open_order("Coffee corner")
  flip(tab, 4, "It’s faulty")
  choose(tab, 4, "repair")
  tab.click("Record this return")
  expect tab.texts(css(".item .badge")) == ["Refunded", "Repaired"]
  tab.click("Send back Burr grinder")
  expect bar(tab) == "$13.00 $60.05 $114.95"
}

test "undoing a return asks first, and ticks its items again" {
  tab = open_order("Coffee corner")
  tab.click("Record this return")
  tab.click("Undo return 1")
  tab.click("Cancel")
  expect bar(tab) == "$73.05 $0.00 $114.95"
  tab.click("Undo return 1")
  tab.click("Undo it")
  expect bar(tab) == "$0.00 $73.05 $114.95"
}

test "two tabs that both undo the latest return undo only that one" {
  tab = open_order("Coffee corner")
  other = open_tab("/")
  tab.click("Record this return")
  other.click("Send back Paper filters")
  other.click("Record this return")
  tab.click("Undo return 2")
  other.click("Undo return 2")
  tab.click("Undo it")
  other.click("Undo it")
  expect tab.texts(css(".returns strong")) == ["Return 1: $73.05"]
  expect other.texts(css(".returns strong")) == ["Return 1: $73.05"]
}

test "an item that was exchanged is offered a refund when it's ticked again" {
  tab = open_order("Coffee corner")
  choose(tab, 4, "exchange")
  tab.click("Record this return")
  tab.click("Send back Burr grinder")
  expect refund(tab) == "$60.05 $47.27 $12.78"
}

test "six returns of one item each repay the order, and each slip keeps what was quoted" {
  tab = open_order("Coffee corner")
  for item in [1, 4] { tab.click(css("#item-{item} .heading input")) }
  var quoted = List<Text>()
  for item in 1..=6 {
    tab.click(css("#item-{item} .heading input"))
    quoted.push(refund(tab))
    tab.click("Record this return")
    expect tab.count(css(".item.gone")) == item
  }

  expect bar(tab) == "$188.00 $0.00 $0.00"
  expect tab.texts(css(".returns strong")) == [
    "Return 1: $13.00", "Return 2: $48.00", "Return 3: $2.00",
    "Return 4: $84.05", "Return 5: $16.00", "Return 6: $24.95",
  ]
  for position, shown in quoted {
    tab.click("Slip for return {position + 1}")
    expect tab.texts(css("dialog .headline strong, dialog dd")).join(" ") == shown
    tab.click("Close")
  }
}

test "a tab that hasn't yet heard of another's return can't record it again" {
  elsewhere = open_tab("/", browser: "other")
  elsewhere.click("Record this return")
  tab = open_tab("/")
  tab.store(:local, "purchases", elsewhere.stored(:local, "purchases"), is_heard: false)
  tab.click("Record this return")
  expect tab.is_visible("This return has just changed. Check it, and try again.")
  expect tab.texts(css(".returns strong")) == ["Return 1: $73.05"]
}

test "an undo for an order that another tab has deleted doesn't undo a different order's return" {
  tab = open_order("Coffee corner")
  tab.click("Send back Burr grinder")
  tab.click("Record this return")
  add_lamps(tab)
  tab.click("Send back Lamp (2 of 4)")
  tab.click("Record this return")
  tab.click("Undo return 1")
  other = open_order("My order")
  other.click("Delete this order")
  other.click("Delete")
  tab.click("Undo it")
  expect tab.texts(css(".returns strong")) == ["Return 1: $13.00"]
  expect tab.is_visible("This order has just changed, so nothing was undone.")
}

test "a slip is printed without the rest of the order" {
  tab = open_order("Coffee corner")
  tab.click("Record this return")
  tab.click("Slip for return 1")
  expect tab.is_visible(css(".repricing"))
  tab.set_printing(true)
  expect not tab.is_visible(css(".repricing"))
}

test "the open slip is all that's printed, on wide or narrow paper" {
  set_time_limit(120s)
  tab = open_order("Coffee corner")
  tab.click("Record this return")
  tab.click("Send back Gooseneck kettle")
  tab.click("Record this return")
  for (number, width) in [(1, 1280), (2, 700)] {
    tab.resize(width, 800)
    tab.press_in("Slip for return {number}", "enter")
    slip = tab.texts(css(".slip hgroup, .slip .receipt")).join(" ")
    tab.set_printing(true)
    expect tab.texts(css("body")) == [slip]
    tab.set_printing(false)
    tab.press("escape")
  }
}
