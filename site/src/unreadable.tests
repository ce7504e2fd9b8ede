// What the order form does with text that it can't read.
import test_tabs { BrowserTab, css, open_blank_tab, open_tab, role }
import ./steps { add_row, begin_order, enter_order, fill_last_row, form_total, refund, tick }

with test_tabs

fn expect_refusal(tab: BrowserTab, label: Str) {
  saved = tab.stored(:local, "purchases")
  expect form_total(tab) == ""
  tab.click("Save order")
  expect tab.texts(role(:alert)).any(it => it.lower_ascii().contains(label.lower_ascii()))
  expect tab.is_visible("Save order") and tab.stored(:local, "purchases") == saved
}

test "store credit of $30 stays through other edits, and stops the save until it's mended" {
  (label, unreadable, mended) = each(
    ("Paid with store credit", "$30", "30"),
    ("Usual shipping fee", "8,95", "5"),
    ("Usual shipping fee", "9.999", "5"),
    ("Quantity", "two", "1"),
  )
  field = if label == "Quantity" { css("h3 + .item-line .quantity input") } else { "{label}" }
  tab = open_tab("/")
  begin_order(tab, [("Lamp", "40")], fields: [
    ("Usual shipping fee", "5"),
    ("Paid with store credit", "30"),
  ])
  tab.type(field, unreadable)
  add_row(tab, "full_price")
  fill_last_row(tab, "full_price", "Vase", "20")
  for step in ["Add a bundle", "Remove the offer and its items", "Cancel", "Keep editing"] {
    tab.click(step)
  }

  expect tab.value(field) == unreadable
  expect_refusal(tab, label)
  tab.type(field, mended)
  tab.click("Save order")
  tick(tab, ["Lamp", "Vase"])
  expect refund(tab) == "$65.00 $35.00 $30.00"
}

test "a correction doesn't save a minimum of $180 as none" {
  tab = open_tab("/")
  tab.click("Edit this order")
  tab.type("Minimum spend", "$180")
  add_row(tab, "full_price")
  expect_refusal(tab, "Minimum spend")
  other = open_tab("/")
  other.click("Edit this order")
  expect other.value("Minimum spend") == "175.00"
  tab.type("Minimum spend", "180")
  tab.click("Save order")
  expect not tab.is_visible("Save order") and refund(tab) == "$73.05 $57.51 $15.54"
}

// A form with each kind of field. Its two offers are still blank, so the order leaves them out.
fn full_form(has_percentages: Bool) -> BrowserTab {
  tab = open_tab("/")
  begin_order(tab, [("Lamp", "40")])
  for step in ["Add a bundle", "Add a multi-buy, such as 3 for 2"] { tab.click(step) }
  tab.click(css(".section-bundle .item-line + .item-line button"))
  tab.type("Kind of coupon", if has_percentages { "Percent off" } else { "Dollars off" })
  tab.type(if has_percentages { "Percent" } else { "The coupon takes off" }, "5")
  tab.type("Sales tax", if has_percentages { "Added, as a rate" } else { "Added, as an amount" })
  tab.type(if has_percentages { "Tax rate" } else { "Tax on the receipt" }, "2")
  tab
}

// The label of each field for a number, and the target that finds it.
fn number_fields(has_percentages: Bool) -> List<(Text, Text)> {
  var labels: List<Text> = [
    "It saves",
    "Items in a set",
    "Minimum spend",
    "Usual shipping fee",
    "Free shipping from",
    "Paid with store credit",
  ]
  labels += if has_percentages {
    ["Percent", "Tax rate"]
  } else {
    ["The coupon takes off", "Tax on the receipt"]
  }

  var fields = labels.map(label => (copy label, copy label))
  for kind in ["full_price", "bundle", "multi_buy"] {
    fields.push(("Price each", css(".section-{kind} .item-line .money input")))
    fields.push(("Quantity", css(".section-{kind} .quantity input")))
  }

  fields
}

// Does all that she can do elsewhere in the form, and leaves it with the same fields.
fn do_other_things(tab: BrowserTab) {
  add_row(tab, "full_price")
  tab.click(css(".section-full_price .item-line + .item-line button"))
  for step in ["Shipping is taxed", "Shipping is taxed", "Cancel", "Keep editing"] {
    tab.click(step)
  }

  for (choice, away) in [("Kind of coupon", "no_coupon"), ("Sales tax", "included")] {
    was = tab.value(choice)
    for kind in [away, was] { tab.type(choice, kind) }
  }
}

test "in any field, text that can't be read stays, hides the total and is named at the save" {
  set_time_limit(120s)
  has_percentages = each(false, true)
  tab = full_form(has_percentages)
  fields = number_fields(has_percentages)
  expect tab.count(css("dialog [inputmode]")) == fields.size

  whole = form_total(tab)
  sound = fields.map(((_, field)) => tab.value(field))
  unreadable = List.filled_by(fields.size, at => "{["$30", "two", "1.2345", "1 0"][at % 4]}")
  for at, (label, field) in fields {
    tab.type(field, unreadable[at])
    expect_refusal(tab, label)
    tab.type(field, sound[at])
    expect form_total(tab) == whole and whole != ""
  }

  for at, (_, field) in fields { tab.type(field, unreadable[at]) }
  do_other_things(tab)
  expect fields.map(((_, field)) => tab.value(field)) == unreadable
}

test "every field that can't be read is named, whatever else is wrong with the order" {
  set_time_limit(120s)
  has_percentages = each(false, true)
  tab = full_form(has_percentages)
  tab.type(css(".section-full_price .name input"), "")
  for (_, field) in number_fields(has_percentages) { tab.type(field, "some") }
  for (label, _) in number_fields(has_percentages) { expect_refusal(tab, label) }
}

test "one message names the unreadable fields in the form's order, with no range for the tax" {
  tab = open_tab("/")
  enter_order(tab, [("", "x")], fields: [
    ("Paid with store credit", "$30"),
    ("Sales tax", "Added, as an amount"),
    ("Tax on the receipt", "some"),
  ])
  advice = "can’t be read. Type an amount such as 30 or 8.95, with no dollar sign."
  named = [
    "“Tax on the receipt”",
    "“Price each” for an item with no name",
    "“Paid with store credit”",
  ]
  expect tab.texts(role(:alert)) == [named.map(field => "{field} {advice}").join(" ")]
}

test "text in a field that's no longer shown doesn't stop the save" {
  has_percentages = each(false, true)
  tab = full_form(has_percentages)
  for (label, field) in number_fields(has_percentages) {
    if label is "Minimum spend" | "Percent" | "The coupon takes off" or label.starts_with("Tax") {
      tab.type(field, "some")
    }
  }

  tab.type("Kind of coupon", "None")
  tab.type("Sales tax", "Included in the prices")
  tab.click("Save order")
  expect tab.is_visible("1 item · $40.00")
}

test "a date with no month keeps its day and year, and stops the save" {
  set_time_limit(120s)
  tab = full_form(false)
  tab.press_in("Delivered on", "backspace")
  do_other_things(tab)
  expect_refusal(tab, "Delivered on")
  tab.press_in("Name of the order", "tab")
  tab.press("2")
  expect tab.value("Delivered on") == "2027-02-01" and form_total(tab) != ""
}

test "she's asked before she loses text that can't be read" {
  tab = open_tab("/")
  begin_order(tab, fields: [("Paid with store credit", "$30")])
  tab.click("Cancel")
  expect tab.is_visible("Keep editing")
}

test "an amount is read as her language writes it, and never as a different one" {
  (language, expected) = each(
    ("en-US", ["$8.95", "", "$1,000.00", "$1,234.50", "", "", "$5.50"]),
    ("de", ["$8.95", "$8.95", "", "", "", "", "$5.50"]),
  )
  tab = open_blank_tab()
  tab.set_language(language)
  tab.visit("/")
  begin_order(tab, [("Lamp", "")])
  for at, typed in [" 8.95 ", "8,95", "1,000", "1,234.50", "1.000", "1.234,50", "٥٫٥"] {
    tab.type("Price each", typed)
    expect form_total(tab)
      == if expected[at] == "" { "" } else { "Total {expected[at]}, with {expected[at]} by card" }
  }
}
