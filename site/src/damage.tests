// What the page does with saved orders that have been damaged.
import json
import test_tabs { css, open_tab, role }
import ./steps { add_lamps, open_with, order_titles, pick_order, verdict }

with test_tabs

// Two $40 lamps. One has been refunded, and the other is ticked and used.
fn lamps(id: Int, title: Str) -> Text {
  [
    `{"id":` + "{id}" + `,"title":` + json.quote(title) + `,"order":{"groups":[{"items":[`,
    `{"id":0,"name":"Lamp","price":4000},{"id":1,"name":"Lamp","price":4000}]}]},`,
    `"delivered":"2027-02-20","ticked":[1],`,
    `"answers":[[1,{"delivered":"2027-02-21","condition":"used"}]],`,
    `"parcels":[{"sent":"2027-02-22","split":"in_proportion",`,
    `"lines":[{"item":0,"reason":"unwanted","remedy":"refund"}]}]}`,
  ].join("")
}

fn save_of(orders: [Text]) -> Text { `{"purchases":[` + orders.join(",") + `],"next_id":103}` }

test "a sound order is shown and saved beside two damaged ones, whose text is kept" {
  saved = save_of([
    lamps(100, "Hall"),
    lamps(101, "Study").replace("4000", "-4000"),
    lamps(102, "Attic").replace(`"id":1,`, `"id":0,`),
  ])
  tab = open_with(saved)
  expect order_titles(tab) == ["Hall"]
  expect tab.texts(role(:alert)) == ["2 orders couldn’t be read."]
  add_lamps(tab)
  tab.reload()
  expect order_titles(tab) == ["Hall", "My order"]
  pick_order(tab, "Hall")
  expect tab.texts(css(".returns strong")) == ["Return 1: $40.00"]
  expect tab.stored(:local, "purchases.unread") == saved
}

// Each of these replacements damages an order. Those from the fourteenth on also break the JSON.
const harms: List<(Str, Str)> = [
  ("4000", "-4000"),
  (`"refund"`, `"cash"`),
  (`"title"`, `"name"`),
  (`"ticked":[1]`, `"ticked":[1],"ticked":[0]`),
  (`"id":1,`, `"id":0,`),
  (`},{"id":1,`, `}]},{"items":[{"id":0,`),
  ("2027-02-20", "9999-12-31"),
  ("2027-02-21", "9990-01-03"),
  (`"groups"`, `"tax":{"rate":30001},"groups"`),
  (`"groups"`, `"tax":{"rate":-1},"groups"`),
  (`"groups"`, `"tax":{"rate":8255.5},"groups"`),
  (`"groups"`, `"tax":{"amount":8001},"groups"`),
  (`"groups"`, `"tax":{"amount":-1},"groups"`),
  ("4000", "4o00"),
  (`"used"`, `"used`),
  (`"refund"}]}]}`, `"ref`),
  (`"ticked":[1]`, `"ticked":[1]]}`),
  (`{"id":`, `"id":`),
]

test "no damage to an order, wherever it's listed, costs her another or its answers and returns" {
  set_time_limit(120s)
  names: List<Text> = ["Hall", `Study {"title":[`, "Café"]
  damaged = each(0..3)
  sound = names.filter(name => name != names[damaged])
  tab = open_tab("/")
  for (was, now) in harms {
    var orders = List.filled_by(3, at => lamps(100 + at, names[at]))
    orders[damaged] = orders[damaged].replace(was, now)
    tab.store(:local, "purchases.unread", none)
    tab.store(:local, "purchases", save_of(orders))
    expect order_titles(tab) == sound
    expect tab.texts(role(:alert)) == ["1 order couldn’t be read."]
    for name in sound {
      pick_order(tab, name)
      expect tab.texts(css(".returns strong")) == ["Return 1: $40.00"]
      expect verdict(tab, 1) == "Yes, for store credit or an exchange."
      tab.click("Send back Lamp (2 of 2)")
    }

    expect order_titles(tab) == sound and tab.stored(:local, "purchases.unread") == save_of(orders)
  }
}

test "a saved amount of tax is sound up to the taxed part" {
  taxed = lamps(100, "Hall").replace(`"groups"`, `"tax":{"amount":8000},"groups"`)
  half_taxed = taxed.replace("Hall", "Study").replace(`"id":1,`, `"id":1,"is_untaxed":true,`)
  tab = open_with(save_of([taxed, half_taxed]))
  expect order_titles(tab) == ["Hall"] and tab.texts(css(".returns strong")) == ["Return 1: $80.00"]
}

test "the samples are shown if no order can be read" {
  saved = save_of(["7", lamps(100, "Hall").replace("4000", "0")])
  tab = open_with(saved)
  expect tab.texts(role(:alert)) == ["2 orders couldn’t be read, so the samples are shown."]
  tab.click("Record this return")
  expect tab.texts(css(".returns strong")) == ["Return 1: $73.05"]
  expect tab.stored(:local, "purchases.unread") == saved
}

test "deleting the only sound order brings the samples back" {
  tab = open_with(save_of([lamps(100, "Hall"), "null"]))
  tab.click("Delete this order")
  tab.click("Delete")
  tab.reload()
  expect order_titles(tab)
    == ["Coffee corner", "Winter wardrobe", "Birthday presents", "Home office", "Picnic day"]
}

test "the latest date that's sound has its options drawn under the longest policy" {
  tab = open_with(save_of([lamps(100, "Hall").replace("2027-02-21", "9990-01-02")]))
  tab.store(:local, "policy", `{"credit_days":3650}`)
  expect tab.is_visible("Until Dec 31, 9999")
}

test "damage around the orders costs none, and a new order gets an id of its own" {
  tab = open_with(save_of([lamps(100, "Hall")]).replace(`103}`, each(`"x"}`, "1", `100}`)))
  add_lamps(tab)
  expect order_titles(tab) == ["Hall", "My order"] and tab.count(css(".item")) == 4
}

test "a tab that hasn't heard of a damaged save keeps the sound orders in it" {
  tab = open_with(save_of([lamps(100, "Hall"), each("null", lamps(102, "Attic"))]))
  latest = save_of([lamps(100, "Hall"), lamps(101, "Study"), "null"])
  tab.store(:local, "purchases", latest, is_heard: false)
  tab.click("Record this return")
  tab.reload()
  expect order_titles(tab) == ["Hall", "Study"] and tab.count(css(".returns li")) == 2
  expect tab.stored(:local, "purchases.unread") == latest
}

test "with no room to keep the damaged text, nothing is saved over it, and her changes wait" {
  saved = save_of([lamps(100, "Hall"), "null"])
  tab = open_with(saved)
  tab.set_storage_full(true)
  tab.click("Record this return")
  add_lamps(tab)
  expect order_titles(tab) == ["Hall", "My order"] and tab.stored(:local, "purchases") == saved
  tab.set_storage_full(false)
  tab.click("Send back Lamp (1 of 4)")
  tab.reload()
  expect order_titles(tab) == ["Hall", "My order"]
    and tab.stored(:local, "purchases.unread") == saved
}

test "changes made while storage is full are all saved once there's room, damaged or not" {
  tab = open_with(save_of([lamps(100, "Hall"), each("null", lamps(101, "Study"))]))
  tab.set_storage_full(true)
  tab.click("Record this return")
  add_lamps(tab)
  tab.set_storage_full(false)
  tab.click("Send back Lamp (1 of 4)")
  tab.reload()
  pick_order(tab, "Hall")
  expect tab.count(css(".returns li")) == 2 and order_titles(tab).has("My order")
}

test "a damaged policy is reported by itself, and costs no order" {
  tab = open_with(save_of([lamps(100, "Hall")]))
  tab.store(:local, "policy", "nonsense")
  tab.reload()
  expect order_titles(tab) == ["Hall"]
  expect tab.texts(role(:alert))
    == ["The saved policy couldn’t be read, so the sample policy is used."]
}

test "orders that have come to share an id can each be opened and changed" {
  orders: List<Text> = [lamps(100, "Hall"), lamps(100, "Study"), lamps(each(100, 101), "Attic")]
  tab = open_with(save_of(if each(false, true) { orders + ["null"] } else { orders }))
  for name in ["Hall", "Study", "Attic"] {
    pick_order(tab, name)
    expect tab.texts(css(".order[aria-pressed=true] strong")) == [name]
    expect tab.count(css(".returns li")) == 1
    tab.click("Record this return")
  }
}
