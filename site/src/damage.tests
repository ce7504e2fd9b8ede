// What the page does with saved orders that have been damaged.
import json
import test_tabs { BrowserTab, css, open_tab, role }
import ./steps { add_lamps }

with test_tabs

// Two $40 lamps. One has been refunded, and the other is ticked and used.
fn lamps(id: Int, title: Str) -> Text {
  [
    `{"id":` + "{id}" + `,"title":` + json.quote(title) + `,"order":{"groups":[{"items":[`,
    `{"id":0,"name":"Lamp","price":4000},{"id":1,"name":"Lamp","price":4000}]}]},`,
    `"delivered":"2027-02-20","ticked":[1],`,
    `"answers":[[1,{"delivered":"2027-02-21","condition":"used"}]],`,
    `"parcels":[{"sent":"2027-02-22","split":"in_proportion",`,
    `"lines":[{"item":0,"reason":"unwanted","remedy":"refund"}]}]}`,
  ].join("")
}

fn save_of(orders: [Text]) -> Text { `{"purchases":[` + orders.join(",") + `],"next_id":103}` }

fn open_with(saved: Str) -> BrowserTab {
  tab = open_tab("/")
  tab.store(:local, "purchases", saved)
  tab.reload()
  tab
}

fn titles(tab: BrowserTab) -> List<Text> { tab.texts(css(".order strong")) }

test "a sound order is shown and saved beside two damaged ones, whose text is kept" {
  saved = save_of([
    lamps(100, "Hall"),
    lamps(101, "Study").replace("4000", "-4000"),
    lamps(102, "Attic").replace(`"id":1,`, `"id":0,`),
  ])
  tab = open_with(saved)
  expect titles(tab) == ["Hall"]
  expect tab.texts(role(:alert)) == ["2 orders couldn’t be read."]
  add_lamps(tab)
  tab.reload()
  expect titles(tab) == ["Hall", "My order"]
  tab.click(css(".order strong", text: "Hall"))
  expect tab.texts(css(".returns strong")) == ["Return 1: $40.00"]
  expect tab.stored(:local, "purchases.unread") == saved
}
