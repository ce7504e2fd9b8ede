// What the order form does with text that it can't read.
import test_tabs { BrowserTab, css, open_tab, role }
import ./steps { refund, tick }

with test_tabs

fn total(tab: BrowserTab) -> Text { tab.texts(css("output")).join("") }

fn expect_refusal(tab: BrowserTab, label: Str) {
  saved = tab.stored(:local, "purchases")
  expect total(tab) == ""
  tab.click("Save order")
  expect tab.texts(role(:alert)).any(it => it.lower_ascii().contains(label.lower_ascii()))
  expect tab.is_visible("Save order") and tab.stored(:local, "purchases") == saved
}

test "store credit of $30 stays through other edits, and stops the save until it's mended" {
  (label, unreadable, mended) = each(
    ("Paid with store credit", "$30", "30"),
    ("Usual shipping fee", "8,95", "5"),
    ("Quantity", "two", "1"),
  )
  field = if label == "Quantity" { css("h3 + .item-line .quantity input") } else { "{label}" }
  tab = open_tab("/")
  tab.click("Enter your own order")
  tab.type("Item", "Lamp")
  tab.type("Price each", "40")
  tab.type("Usual shipping fee", "5")
  tab.type("Paid with store credit", "30")
  tab.type(field, unreadable)
  tab.click("Add an item")
  tab.type(css(".item-line + .item-line .name input"), "Vase")
  tab.type(css(".item-line + .item-line .money input"), "20")
  for step in ["Add a bundle", "Remove the offer and its items", "Cancel", "Keep editing"] {
    tab.click(step)
  }

  expect tab.value(field) == unreadable
  expect_refusal(tab, label)
  tab.type(field, mended)
  tab.click("Save order")
  tick(tab, ["Lamp", "Vase"])
  expect refund(tab) == "$65.00 $35.00 $30.00"
}

test "a correction doesn't save a minimum of $180 as none" {
  tab = open_tab("/")
  tab.click("Edit this order")
  tab.type("Minimum spend", "$180")
  tab.click(css(".section-full_price button", text: "Add an item"))
  expect_refusal(tab, "Minimum spend")
  other = open_tab("/")
  other.click("Edit this order")
  expect other.value("Minimum spend") == "175.00"
  tab.type("Minimum spend", "180")
  tab.click("Save order")
  expect not tab.is_visible("Save order") and refund(tab) == "$73.05 $57.51 $15.54"
}
