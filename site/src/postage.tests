// Return postage as the page shows it, with figures that were worked out by hand.
import test_tabs { BrowserTab, css }
import ./steps {
  bar, choose, edit_policy, enter_order, flip, open_order, postage_lines, refund, tax_lines, tick,
  verdict,
}

with test_tabs

fn with_postage(title: Str) -> BrowserTab {
  tab = open_order(title)
  edit_policy(tab, [("Return postage", "5.95")])
  tab
}

test "postage comes off the dripper and grinder, and at $0 nothing speaks of it" {
  tab = with_postage("Coffee corner")
  expect refund(tab) == "$67.10 $52.83 $14.27" and postage_lines(tab) == ["−$5.95"]
  expect bar(tab) == "$0.00 $67.10 $5.95 $114.95"
  expect tab.attribute(css(".bar .part-postage"), "style") == "width: 3%;"
  expect tab.has_text(css(".tip"), "Ceramic dripper and you’d get back only $10.05 less")
  edit_policy(tab, [("Return postage", "0")])
  expect refund(tab) == "$73.05 $57.51 $15.54" and bar(tab) == "$0.00 $73.05 $114.95"
  expect not tab.screen().lower_ascii().contains("postage")
}

test "faults and exchanges travel free" {
  tab = with_postage("Coffee corner")
  for item in [1, 4] { flip(tab, item, "It’s faulty") }
  expect refund(tab).starts_with("$117.00 ") and not tab.screen().contains("postage")
  flip(tab, 1, "It’s faulty")
  tick(tab, ["Burr grinder"])
  choose(tab, 1, "exchange")
  expect refund(tab) == "free of charge" and not tab.screen().contains("postage")
}

test "postage changes neither the tax nor the price of what's kept" {
  tab = with_postage("Picnic day")
  tick(tab, ["Portable speaker"])
  expect refund(tab) == "$41.68 $34.42 $7.26" and tax_lines(tab) == ["$3.63"]
  expect tab.texts(css(".repricing .total")) == ["Total", "$172.12", "$124.49"]
}

test "postage comes out of her part, and not the giver's" {
  tab = with_postage("Picnic day")
  tick(tab, ["Wicker basket", "Picnic blanket", "Portable speaker"])
  flip(tab, 4, "It’s faulty")
  flip(tab, 4, "It was a gift to me")
  for (item, remedy) in [(4, "refund"), (2, "credit"), (1, "exchange")] {
    choose(tab, item, remedy)
  }

  expect refund(tab) == "$13.53 $52.74 $24.66"
  expect tab.texts(css(".giver")) == ["The giver gets $63.87, which makes $77.40 in all."]
}

test "an unwanted gift's credit pays postage" {
  tab = with_postage("Birthday presents")
  tick(tab, ["Face serum"])
  expect refund(tab) == "$36.05 $0.00 $36.05"
}

test "postage takes all of a cheap item's refund, and none of a faulty one's" {
  tab = with_postage("Coffee corner")
  enter_order(tab, [("Lamp", "40"), ("Coaster", "4")])
  tick(tab, ["Coaster"])
  expect refund(tab) == "$0.00 $0.00 $0.00" and postage_lines(tab) == ["−$4.00"]
  expect verdict(tab, 1) == "It can go back, but nothing would be paid."
  expect tab.has_text(css(".tip"), "Coaster and you’d get back just as much")
  tick(tab, ["Lamp"])
  flip(tab, 0, "It’s faulty")
  expect refund(tab) == "$40.00 $40.00 $0.00" and postage_lines(tab) == ["−$4.00"]
}

test "sending everything back repays everything less postage" {
  tab = with_postage("Coffee corner")
  enter_order(tab, [("Lamp", "40")], fields: [("Usual shipping fee", "5")])
  tick(tab, ["Lamp"])
  expect refund(tab) == "$39.05 $39.05 $0.00"
  tab.click("Shop policy")
  expect tab.has_text(css(".promises"), "shipping included, less any return postage.")
}

test "a recorded return keeps its postage, until it's undone" {
  tab = with_postage("Coffee corner")
  tab.click("Record this return")
  edit_policy(tab, [("Return postage", "9")])
  tab.reload()
  expect bar(tab) == "$67.10 $0.00 $5.95 $114.95"
  tab.click("Slip for return 1")
  expect tab.texts(css("dialog .headline strong")) == ["$67.10"]
  expect postage_lines(tab) == ["−$5.95"]
  tab.click("Close")
  tab.click("Undo return 1")
  tab.click("Undo it")
  expect refund(tab).starts_with("$64.05 ") and postage_lines(tab) == ["−$9.00"]
}

test "the dripper and grinder get the same from two tabs, one at a time, as they do together" {
  (one, other) = (with_postage("Coffee corner"), open_order("Coffee corner"))
  tick(one, ["Burr grinder"])
  expect refund(one).starts_with("$7.05 ") and postage_lines(one) == ["−$5.95"]
  one.click("Record this return")
  tick(other, ["Burr grinder"])
  expect refund(other).starts_with("$60.05 ") and postage_lines(other) == []
  expect bar(other) == "$7.05 $60.05 $5.95 $114.95"
  other.click("Record this return")
  expect one.is_visible("You’ve had $67.10 back")
}

// The coaster has gone for nothing. The lamp is a faulty gift, and the vase is for store credit.
fn lamp_and_vase(store_credit: Str) -> BrowserTab {
  tab = with_postage("Coffee corner")
  enter_order(tab, [("Coaster", "5"), ("Lamp", "40"), ("Vase", "20")], fields: [
    ("Kind of coupon", "Percent off"),
    ("Percent", "20"),
    ("Usual shipping fee", "7"),
    ("Free shipping from", "52"),
    ("Paid with store credit", store_credit),
  ])
  tick(tab, ["Coaster"])
  tab.click("Record this return")
  expect tab.texts(css(".returns strong")) == ["Return 1: $0.00"]
  tick(tab, ["Lamp", "Vase"])
  for switch in ["It’s faulty", "It was a gift to me"] { flip(tab, 1, switch) }
  choose(tab, 1, "refund")
  choose(tab, 2, "credit")
  tab
}

test "the giver's part is all refunded, on the receipt and on the slip" {
  (store_credit, shares) = each(("", "$36.00 $10.05"), ("13", "$27.00 $19.05"))
  tab = lamp_and_vase(store_credit)
  expect refund(tab) == "$10.05 {shares}"
  expect tab.texts(css(".giver")) == ["The giver gets $36.00, which makes $46.05 in all."]
  expect tab.has_text(css(".split-notes"), "$10.05 is new store credit")
  tab.click("Record this return")
  tab.reload()
  tab.click("Slip for return 2")
  expect tab.texts(css("dialog dd")).join(" ") == shares
}

test "if the lamp isn't a gift, it gets what it would alone, after postage" {
  tab = lamp_and_vase("")
  flip(tab, 1, "It was a gift to me")
  expect refund(tab) == "$46.05 $32.00 $14.05"
}
