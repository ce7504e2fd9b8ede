import test_tabs { BrowserTab, css, open_tab, role, wait }
import ../steps {
  add_lamps, add_row, begin_order, choose, fill_in, fill_last_row, flip, form_total, open_order,
  open_with, option, order_titles, refund, set_condition, set_date, tax_lines, tick,
}

with test_tabs

fn open_form(items: [(Str, Str)] = [], fields: [(Str, Str)] = []) -> BrowserTab {
  tab = open_tab("/")
  begin_order(tab, items: items, fields: fields)
  tab
}

test "a shopper enters an order with every kind of offer, and returns part of it" {
  tab = open_form(items: [("Lamp", "40")], fields: [("Delivered on", "2027-02-25")])
  tab.click("Add a bundle")
  tab.type("It saves", "10")
  fill_last_row(tab, "bundle", "Chair", "50.50", quantity: "2")
  tab.click("Add a multi-buy, such as 3 for 2")
  fill_last_row(tab, "multi_buy", "Candle", "8", quantity: "3")

  // A row that's left blank is ignored.
  for kind in ["full_price", "bundle", "multi_buy"] { add_row(tab, kind) }
  fill_in(tab, [
    ("Kind of coupon", "Percent off"),
    ("Percent", "10"),
    ("Minimum spend", "100"),
    ("Usual shipping fee", "9"),
    ("Free shipping from", "100"),
    ("Paid with store credit", "32.30"),
  ])
  expect tab.texts(css("output")) == ["Total $132.30, with $100.00 by card"]
  tab.click("Save order")
  tab.reload()

  tab.click("Send back Chair (2 of 2)")
  expect tab.texts(css(".working .amount")) == ["$50.50", "−$10.00", "−$4.05", "−$4.15"]
  expect refund(tab) == "$32.30 $24.42 $7.88"
  expect option(tab, 2, "refund") == "Until Mar 27, 2027, 26 days left"
}

test "a half-filled form says what's missing, and keeps what was typed" {
  tab = open_form()
  tab.type("Item", "Lamp")
  tab.click("Save order")
  expect tab.has_text(role(:alert), "Give Lamp a price")
  tab.type("Price each", "40")
  tab.type("Delivered on", "2027-03-02")
  tab.click("Save order")
  expect tab.has_text(role(:alert), "can’t be in the future")
  tab.press("escape")
  tab.click("Keep editing")
  expect tab.value("Item") == "Lamp"
  tab.click("Cancel")
  tab.click("Discard")
  expect tab.count(css("dialog")) == 0 and tab.count(css(".order strong")) == 5
}

test "an order can be corrected, and saving it unchanged keeps its ticks" {
  tab = open_tab("/")
  tab.click("Edit this order")
  tab.click("Save order")
  expect tab.is_checked("Send back Burr grinder")
  tab.click("Edit this order")
  tab.click("Remove item Burr grinder")
  tab.click("Remove the offer and its items")
  tab.type("Kind of coupon", "None")
  tab.click("Save order")
  expect tab.texts(css(".order small"))[0] == "2 items · $40.95"
  expect tab.is_visible("Nothing is going back yet")
}

test "an order can't be corrected once another tab has recorded a return" {
  tab = open_tab("/")
  tab.click("Edit this order")
  tab.click("Remove item Burr grinder")
  tab.type("Minimum spend", "100")
  other = open_tab("/")
  other.click("Record this return")
  expect not other.is_visible("Edit this order")
  tab.click("Save order")
  expect tab.has_text(role(:alert), "This order now has a return")
  expect other.texts(css(".returns strong")) == ["Return 1: $73.05"]
}

test "a correction doesn't wipe out one that another tab saved first" {
  tab = open_tab("/")
  other = open_tab("/")
  for either in [tab, other] { either.click("Edit this order") }
  other.type("Paid with store credit", "100")
  other.click("Save order")
  tab.type("Name of the order", "Kitchen")
  tab.click("Save order")
  other.click("Edit this order")
  expect other.value("Paid with store credit") == "100.00"
  expect tab.has_text(role(:alert), "another tab") and tab.value("Name of the order") == "Kitchen"
}

test "neither midnight nor another tab's tick stops a correction" {
  tab = open_tab("/")
  tab.click("Edit this order")
  tab.type("Name of the order", "Kitchen")
  if each(true, false) { wait(16h) } else { open_tab("/").click("Send back Paper filters") }
  tab.click("Save order")
  expect order_titles(tab)[0] == "Kitchen"
}

test "the browser asks before a reload, only while the form has unsaved typing" {
  tab = open_form()
  tab.reload()
  add_lamps(tab)
  tab.reload()
  expect tab.browser_messages() == []
  tab.click("Enter your own order")
  tab.type("Item", "Rug")
  tab.reload()
  expect tab.browser_messages() == ["Leave site?"]
}

test "what's typed for an order that another tab deletes can be saved as a new one" {
  tab = open_tab("/")
  add_lamps(tab)
  tab.click("Edit this order")
  tab.type("Quantity", "3")
  other = open_order("My order")
  other.click("Delete this order")
  other.click("Delete")
  tab.click("Save order")
  tab.click("Save as a new order")
  expect tab.count(css("dialog")) == 0 and tab.is_visible("3 items · $120.00")
}

type Upset = escape | cancel | reload | leave | returned | corrected | deleted | erased | damaged

fn upset(tab: BrowserTab, kind: Upset) {
  other = open_order("My order")
  match kind {
    :escape => tab.press("escape")
    :cancel => tab.click("Cancel")
    :reload => tab.reload()
    :leave => tab.visit("/?elsewhere")
    :returned => for step in ["Send back Lamp (1 of 4)", "Record this return"] { other.click(step) }
    :corrected => for step in ["Edit this order", "Final sale", "Save order"] { other.click(step) }
    :deleted => for step in ["Delete this order", "Delete"] { other.click(step) }
    :erased => tab.store(:local, "purchases", none)
    :damaged => tab.store(:local, "purchases", "nonsense")
  }
}

test "whatever interrupts either form, she's asked first or can still save what she typed" {
  set_time_limit(120s)
  tab = open_tab("/")
  add_lamps(tab)
  tab.click(each("Enter your own order", "Edit this order"))
  tab.type("Item", "Rug")
  tab.type("Price each", "9")
  tab.type("Quantity", "1")
  upset(tab, Upset.all[each(0..Upset.all.size)])
  if tab.browser_messages() == ["Leave site?"] { return }

  for button in ["Keep editing", "Save order", "Save as a new order"] {
    if tab.is_visible(button) { tab.click(button) }
  }

  tab.reload()
  expect tab.texts(css(".item .name strong, .item .price")) == ["Rug", "$9.00"]
}

test "renaming an order doesn't forget that an item is faulty" {
  tab = open_tab("/")
  flip(tab, 4, "It’s faulty")
  tab.click("Edit this order")
  tab.type("Name of the order", "Kitchen")
  tab.click("Save order")
  expect refund(tab) == "$102.00 $80.30 $21.70"
}

// Each ticked item's name, answers and remedy.
fn ticked_items(tab: BrowserTab) -> List<Text> {
  parts =
    ".name strong, [aria-pressed=true], .switches :has(:checked), .option:has(:checked) strong"
  List
    .filled_by(9, id => tab.texts(css("#item-{id}:has(.details) :is({parts})")).join(", "))
    .filter(it => not it.is_empty())
}

type Correction = date | price | rename | more | add | remove_unticked | remove_ticked

test "through any correction, ticks and answers stay with their own items" {
  set_time_limit(120s)
  tab = open_tab("/")
  flip(tab, 1, "It’s faulty")
  set_condition(tab, 4, "Opened")
  flip(tab, 4, "It was a gift to me")
  choose(tab, 4, "exchange")
  tab.click("Send back Stoneware mug (2 of 2)")
  var expected: List<Text> = [
    "Ceramic dripper, Unopened, It’s faulty, Refund",
    "Burr grinder, Opened, It was a gift to me, Exchange",
    "Stoneware mug (2 of 2), Unopened, Refund",
  ]
  expect ticked_items(tab) == expected

  tab.click("Edit this order")
  dripper = ".item-line:has([aria-label='Remove item Ceramic dripper'])"
  match Correction.all[each(0..Correction.all.size)] {
    :date => tab.type("Delivered on", "2027-02-25")
    :price => tab.type(css("{dripper} .money input"), "30")
    :rename => {
      tab.type(css("{dripper} .name input"), "Funnel")
      expected[0] = expected[0].replace("Ceramic dripper", "Funnel")
    }
    :more => {
      tab.type(css("{dripper} .quantity input"), "3")
      expected[0] = expected[0].replace("dripper", "dripper (1 of 3)")
    }
    :add => {
      add_row(tab, "bundle")
      fill_last_row(tab, "bundle", "Scale", "20")
    }
    :remove_unticked => {
      tab.click("Remove item Gooseneck kettle")
      tab.type("Minimum spend", "100")
    }
    :remove_ticked => {
      tab.click("Remove item Ceramic dripper")
      _ = expected.remove(0)
    }
  }

  tab.click("Save order")
  expect tab.count(css("dialog")) == 0 and ticked_items(tab) == expected
}

test "a corrected delivery date moves every deadline, unless the item has a date of its own" {
  tab = open_tab("/")
  add_lamps(tab)
  for id in 0..3 { tab.click(css("#item-{id} .heading input")) }
  set_condition(tab, 1, "Opened")
  set_date(tab, 2, "2027-02-10")
  for (date, deadline) in [("2027-02-01", "Mar 3"), ("2027-02-20", "Mar 22")] {
    tab.click("Edit this order")
    tab.type("Delivered on", date)
    tab.click("Save order")
    for id in 0..2 {
      expect option(tab, id, "refund").starts_with("Until {deadline},")
    }

    expect option(tab, 2, "refund").starts_with("Until Mar 12,")
  }
}

fn set_rate(tab: BrowserTab, rate: Str) {
  tab.type("Sales tax", "Added, as a rate")
  tab.type("Tax rate", rate)
}

fn set_tax(tab: BrowserTab, amount: Str) {
  tab.type("Sales tax", "Added, as an amount")
  tab.type("Tax on the receipt", amount)
}

fn form_with_mugs() -> BrowserTab {
  open_form(items: [("Mug", "9.99")], fields: [("Quantity", "3")])
}

test "tax can be added to an order, and its lost free shipping isn't taxed" {
  tab = open_tab("/")
  expect refund(tab).starts_with("$73.05 ") and tax_lines(tab) == []
  tab.click("Edit this order")
  expect not tab.is_visible("Untaxed") and not tab.is_visible("Shipping is taxed")
  set_rate(tab, "8.875")
  tab.click("Shipping is taxed")
  expect tab.texts(css("output")) == ["Tax $16.69, on $188.00 Total $204.69, with $164.69 by card"]
  tab.click("Save order")
  expect refund(tab) == "$80.33 $64.64 $15.69" and tax_lines(tab) == ["$7.28"]
  expect tab.texts(css(".working .amount"))[4] == "−$8.95"
  expect tab.has_text(css(".tip"), "Ceramic dripper and you’d get back only $11.20 less")
}

test "a receipt's amount of tax comes back a mug at a time" {
  tab = form_with_mugs()
  set_tax(tab, "2.47")
  tab.click("Save order")
  for number in 1..=3 {
    tab.click("Send back Mug ({number} of 3)")
    tab.click("Record this return")
  }

  expect tab.texts(css(".returns strong"))
    == ["Return 1: $10.81", "Return 2: $10.82", "Return 3: $10.81"]
}

test "the form says why it refuses a rate or an amount of tax" {
  tab = form_with_mugs()
  for rate in ["30.001", "-1", "8.2555", "some"] {
    set_rate(tab, rate)
    tab.click("Save order")
    expect tab.has_text(role(:alert), "a number from 0 to 30, with up to three decimals")
  }

  for amount in ["29.98", "-1", "", "2.475", "some"] {
    set_tax(tab, amount)
    tab.click("Save order")
    expect tab.has_text(role(:alert), "taxed part, which is $29.97")
  }
}

test "untaxed mugs have no tax at any rate" {
  tab = form_with_mugs()
  set_rate(tab, "8")
  tab.click("Untaxed")
  expect tab.texts(css("output small")) == ["Tax $0.00, on $0.00"]
  tab.click("Save order")
  tab.click("Send back Mug (1 of 3)")
  expect refund(tab) == "$9.99 $9.99 $0.00" and tax_lines(tab) == []
}

test "editing an order gives back its tax as she typed it, and can take it off again" {
  (field, typed) = each(("Tax rate", "8.25"), ("Tax rate", "0"), ("Tax on the receipt", "0.00"))
  tab = form_with_mugs()
  if field == "Tax rate" { set_rate(tab, typed) } else { set_tax(tab, typed) }
  tab.type("Usual shipping fee", "10")
  for step in ["Untaxed", "Shipping is taxed", "Save order"] { tab.click(step) }
  tab.reload()
  tab.click("Edit this order")
  expect tab.value(field) == typed
    and tab.is_checked("Untaxed")
    and tab.is_checked("Shipping is taxed")
  tab.type("Sales tax", "Included in the prices")
  tab.click("Save order")
  expect tab.is_visible("3 items · $39.97") and not tab.screen().lower_ascii().contains("tax")
}

// A $60 lamp and a $40 vase in a bundle that saves $10, with $20 off.
fn bundle_with_coupon() -> BrowserTab {
  tab = open_form()
  tab.click("Add a bundle")
  tab.type("It saves", "10")
  fill_last_row(tab, "bundle", "Lamp", "60")
  add_row(tab, "bundle")
  fill_last_row(tab, "bundle", "Vase", "40")
  tab.type("Kind of coupon", "Dollars off")
  tab.type("The coupon takes off", "20")
  tab
}

test "an order that falls short of its coupon's minimum is refused, with both figures" {
  tab = bundle_with_coupon()
  for (typed, minimum) in [("100", "$100.00"), ("90.01", "$90.01")] {
    tab.type("Minimum spend", typed)
    tab.click("Save order")
    expect tab.stored(:local, "purchases") is none
    for words in ["$90.00", minimum, "lower the minimum", "remove the coupon"] {
      expect tab.has_text(role(:alert), words)
    }
  }

  tab.type("Minimum spend", "90")
  expect tab.texts(css("output")) == ["Total $70.00, with $70.00 by card"]
  tab.click("Save order")
  for name in ["Lamp", "Vase"] { tab.click("Send back {name}") }
  expect refund(tab) == "$70.00 $70.00 $0.00"
}

test "a correction that falls short of the coupon's minimum is refused" {
  tab = open_tab("/")
  for step in ["Edit this order", "Remove item Burr grinder", "Save order"] { tab.click(step) }
  expect tab.stored(:local, "purchases") is none
  expect tab.has_text(role(:alert), "$119.00") and tab.has_text(role(:alert), "$175.00")
}

test "an order that was saved short of its minimum keeps its return, but can't be saved so again" {
  tab = open_with(
    [
      `{"purchases":[{"id":100,"title":"Mine","delivered":"2027-03-01","order":{"groups":[`,
      `{"name":"Bundle","offer":{"bundle":1000},"items":[{"id":0,"name":"Lamp","price":6000},`,
      `{"id":1,"name":"Vase","price":4000}]}],"coupon":{"discount":{"fixed":2000},"minimum":10000}},`,
      `"parcels":[{"sent":"2027-03-01","split":"in_proportion","lines":[`,
      `{"item":0,"reason":"unwanted","remedy":"refund"},`,
      `{"item":1,"reason":"unwanted","remedy":"refund"}]}]}],"next_id":101}`,
    ].join("")
  )
  expect tab.texts(role(:alert)) == []
  tab.click("Slip for return 1")
  expect tab.texts(css("dialog .headline strong")) == ["$90.00"]
  for step in ["Close", "Undo return 1", "Undo it", "Edit this order", "Save order"] {
    tab.click(step)
  }

  expect tab.is_visible("Save order") and tab.has_text(role(:alert), "$100.00")
}

test "a multi-buy's set has from 2 to 20 items, and needn't be filled" {
  tab = open_form()
  tab.click("Add a multi-buy, such as 3 for 2")
  fill_last_row(tab, "multi_buy", "Candle", "8", quantity: "20")
  for (set_size, total) in [("2", "$80.00"), ("20", "$152.00")] {
    tab.type("Items in a set", set_size)
    expect form_total(tab) == "Total {total}, with {total} by card"
  }

  for set_size in ["1", "21", ""] {
    tab.type("Items in a set", set_size)
    tab.click("Save order")
    expect tab.texts(role(:alert)) == ["A multi-buy’s set has from 2 to 20 items."]
  }

  tab.type("Items in a set", "3")
  fill_last_row(tab, "multi_buy", "Candle", "8", quantity: "2")
  tab.click("Save order")
  expect tab.is_visible("2 items · $16.00")
}

test "a coupon needs an amount, which can be more than the items cost but spares the shipping" {
  tab = open_form(items: [("Lamp", "40")], fields: [
    ("Usual shipping fee", "5"), ("Kind of coupon", "Dollars off"),
  ])
  tab.click("Save order")
  expect tab.texts(role(:alert)) == ["Say how much the coupon takes off."]
  tab.type("The coupon takes off", "50")
  expect form_total(tab) == "Total $5.00, with $5.00 by card"
  tab.click("Save order")
  tick(tab, ["Lamp"])
  expect refund(tab) == "$5.00 $5.00 $0.00"
}

test "a shipping fee can be up to $1,000,000" {
  tab = open_form(items: [("Lamp", "40")], fields: [("Usual shipping fee", "1,000,000")])
  expect form_total(tab) == "Total $1,000,040.00, with $1,000,040.00 by card"
  tab.type("Usual shipping fee", "1000000.01")
  tab.click("Save order")
  expect tab.texts(role(:alert)) == ["The shipping fee has to be from $0 to $1,000,000."]
}
