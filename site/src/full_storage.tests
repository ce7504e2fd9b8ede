// What happens to her changes while the browser has no room for them, and afterward.
import test_tabs { BrowserTab, css, open_tab, role }
import ./steps { add_lamps, open_order, tick }

with test_tabs

fn is_warned(tab: BrowserTab) -> Bool { tab.texts(role(:alert)).any(it => it.contains("be saved")) }

fn dismiss_all(tab: BrowserTab) {
  while tab.is_visible("Dismiss") { tab.click("Dismiss") }
}

fn open(tab: BrowserTab, title: Str) { tab.click(css(".order strong", text: title)) }

test "a tab saves again once there's room, and keeps the tick that another saved meanwhile" {
  tab = open_order("Coffee corner")
  tick(tab, ["Ceramic dripper", "Ceramic dripper"])
  tab.set_storage_full(true)
  tick(tab, ["Gooseneck kettle"])
  expect is_warned(tab)
  tab.set_storage_full(false)
  other = open_order("Winter wardrobe")
  tick(other, ["Wool coat"])
  other.close()
  tab.click("Record this return")
  add_lamps(tab)
  tab.reload()
  expect tab.is_visible("My order")
  open(tab, "Coffee corner")
  expect tab.texts(css(".returns strong")) == ["Return 1: $141.05"]
  open(tab, "Winter wardrobe")
  expect tab.is_checked("Send back Wool coat") and not is_warned(tab)
}

test "a return that's recorded while storage is still full has the warning beside it" {
  tab = open_order("Coffee corner")
  tab.set_storage_full(true)
  tick(tab, ["Gooseneck kettle"])
  dismiss_all(tab)
  tab.click("Record this return")
  expect is_warned(tab)
}
