import test_tabs { css }
import ../steps { choose, flip, open_order, refund, set_condition }

with test_tabs

test "two items that break a bundle, a coupon and free shipping" {
  tab = open_order("Coffee corner")
  expect refund(tab) == "$73.05 $57.51 $15.54"
  expect tab.texts(css(".working span")).join(" ")
    == "Ceramic dripper $28.00 Burr grinder $89.00 Pour-over set saving −$15.00 Coupon −$20.00 Shipping −$8.95"
  expect tab.is_visible("What you keep is $69.00 short of the $175.00 minimum.")
  expect tab.is_visible("What you keep is $19.00 short of the $125.00 minimum for free shipping.")
  expect tab.has_text(css(".split-notes"), "$148.00 by card and $40.00 of store credit")
  expect tab.texts(css(".repricing td:nth-child(2)"))
    == ["$223.00", "−$15.00", "−$20.00", "$0.00", "$188.00"]
  expect tab.texts(css(".repricing td:nth-child(3)"))
    == ["$106.00", "$0.00", "$0.00", "$8.95", "$114.95"]
}

test "an opened grinder is paid as new store credit" {
  tab = open_order("Coffee corner")
  set_condition(tab, 4, "Opened")
  expect refund(tab) == "$73.05 $10.24 $62.81"
  expect tab.has_text(css(".split-notes"), "$60.05 is new store credit")
}

test "a faulty grinder keeps the coupon and the free shipping, and a repair pays nothing" {
  tab = open_order("Coffee corner")
  flip(tab, 4, "It’s faulty")
  expect refund(tab) == "$102.00 $80.30 $21.70"
  expect tab.has_text(css(".tip"), "the $28.00 Ceramic dripper and you’d get back only $13.00 less")
  choose(tab, 4, "repair")
  expect refund(tab) == "$13.00 $10.24 $2.76"
}

test "the page says when an item isn't worth sending" {
  tab = open_order("Coffee corner")
  expect tab.has_text(css(".tip"), "Ceramic dripper and you’d get back only $10.05 less")
  tab.click("Send back Ceramic dripper")
  expect refund(tab).starts_with("$63.00 ") and not tab.is_visible(css(".tip"))
  tab.click("Send back Burr grinder")
  expect tab.is_visible("Nothing is going back yet")
  tab.click("Send back Paper filters")
  expect refund(tab) == "$0.00 $0.00 $0.00"
  expect tab.has_text(css(".tip"), "the $6.00 Paper filters and you’d get back just as much")
}

test "a 3 for 2 is made again from what's kept, and a final sale item is left out" {
  tab = open_order("Winter wardrobe")
  tab.click("Send back Merino beanie")
  tab.click("Send back Flannel shirt")
  expect tab.texts(css(".working .amount")) == ["$32.00", "−$4.00", "−$2.80"]
  expect refund(tab) == "$25.20 $25.20 $0.00"
  expect tab.is_visible("Left out, with no option open: Flannel shirt.")
}

test "a return that's only a repair shows no refund" {
  tab = open_order("Home office")
  tab.click("Send back Wireless mouse")
  flip(tab, 2, "It’s faulty")
  choose(tab, 2, "repair")
  expect refund(tab) == "free of charge"
  expect tab.texts(css(".working small")) == ["Repaired at no charge"]
}

test "the bill gives the terms of each offer" {
  terms = css(".repricing small:not(:empty)")
  expect open_order("Coffee corner").texts(terms)
    == ["Bundle: $15.00 off", "$20.00 off from $175.00", "Free from $125.00"]
  expect open_order("Winter wardrobe").texts(terms) == ["3 for 2", "10% off", "Free from $100.00"]
}

test "a faulty gift's refund isn't said to be hers, before or after it's recorded" {
  tab = open_order("Birthday presents")
  tab.click("Send back Wireless headphones")
  flip(tab, 1, "It’s faulty")
  choose(tab, 1, "refund")
  tab.click("Send back Face serum")
  beside = "The giver gets $129.00, which makes $171.00 in all."
  expect refund(tab) == "$42.00 $129.00 $42.00" and tab.texts(css(".giver")) == [beside]
  tab.resize(360, 740)
  expect tab.texts(css(".running-total .parts")) == ["You get back $42.00 The giver gets $129.00"]
  tab.click("Record this return")
  expect tab.is_visible("You’ve had $42.00 back") and tab.is_visible("The giver has had $129.00")
  expect tab.texts(css(".part-refunded dd")) == ["$171.00"]
  tab.reload()
  tab.click("Slip for return 1")
  expect tab.texts(css("dialog .headline strong")) == ["$42.00"]
  expect tab.texts(css("dialog .giver")) == [beside]
}

test "the giver's part leaves the total and the card's part as they were" {
  tab = open_order("Coffee corner")
  flip(tab, 4, "It’s faulty")
  flip(tab, 4, "It was a gift to me")
  expect refund(tab) == "$102.00 $10.24 $91.76" and not tab.is_visible(css(".giver"))
  choose(tab, 4, "refund")
  expect refund(tab) == "$13.00 $80.30 $21.70"
  expect tab.texts(css(".giver")) == ["The giver gets $89.00, which makes $102.00 in all."]
}

test "what she and the giver have had adds up over several returns, and goes with an undo" {
  tab = open_order("Birthday presents")
  for (item, remedy) in [(1, "refund"), (4, "refund"), (2, "credit")] {
    tab.click(css("#item-{item} .heading input"))
    flip(tab, item, "It’s faulty")
    choose(tab, item, remedy)
    tab.click("Record this return")
  }

  had = css(".nothing strong")
  expect tab.texts(had) == ["You’ve had $42.00 back", "The giver has had $164.00"]
  tab.click("Undo return 3")
  tab.click("Undo it")
  tab.click("Send back Face serum")
  expect tab.texts(had) == ["You’ve had $0.00 back", "The giver has had $164.00"]
}
