import json
import test_tabs { css, open_tab, role }
import ./steps { enter_order, flip, open_with, pick_order, refund, set_condition, verdict }

with test_tabs

test "the sample orders show what was paid, and when they came" {
  tab = open_tab("/")
  expect tab.texts(css(".order small")) == [
    "6 items · $188.00", "Delivered 9 days ago",
    "6 items · $256.95", "Delivered 26 days ago",
    "4 items · $236.50", "Delivered 45 days ago",
    "4 items · $526.00", "Delivered 200 days ago",
    "5 items · $172.12", "Delivered 5 days ago",
  ]
}

test "the README's example runs as it's shown" {
  tab = open_tab("/")
  for item in [1, 4] { expect verdict(tab, item) == "Yes, you can have a refund." }
  expect tab.texts(css(".working .amount")) == ["$28.00", "$89.00", "−$15.00", "−$20.00", "−$8.95"]
  expect refund(tab) == "$73.05 $57.51 $15.54"
  flip(tab, 4, "It’s faulty")
  expect refund(tab).starts_with("$102.00 ")
  flip(tab, 4, "It’s faulty")
  tab.click("Record this return")
  expect tab.is_visible("Return 1: $73.05")
}

test "each order keeps its own ticks, through a reload" {
  tab = open_tab("/")
  tab.click("Send back Stoneware mug (2 of 2)")
  pick_order(tab, "Winter wardrobe")
  tab.click("Send back Wool coat")
  tab.reload()
  expect tab.is_checked("Send back Wool coat") and not tab.is_checked("Send back Flannel shirt")
  pick_order(tab, "Coffee corner")
  expect tab.is_checked("Send back Stoneware mug (2 of 2)")
  expect not tab.is_checked("Send back Stoneware mug (1 of 2)")
}

test "a sample can be reset" {
  tab = open_tab("/")
  tab.click("Record this return")
  tab.click("Reset this sample")
  tab.click("Reset")
  expect tab.count(css(".returns li")) == 0
  expect refund(tab) == "$73.05 $57.51 $15.54"
}

test "a shopper's own order can be deleted" {
  tab = open_tab("/")
  enter_order(tab, [("Lamp", "40")])
  expect tab.is_visible("My order")
  tab.click("Delete this order")
  tab.click("Delete")
  expect not tab.is_visible("My order") and tab.is_checked("Send back Burr grinder")
}

test "returns that were saved without gifts or conditions are all hers, and set no limit" {
  tab = open_with(
    [
      `{"purchases":[{"id":100,"title":"Mine","order":{"groups":[{"items":[`,
      `{"id":0,"name":"Lamp","price":4000},`,
      `{"id":1,"name":"Radio","price":3000,"category":"electronics"}]}]},`,
      `"delivered":"2027-02-20","ticked":[1],"answers":[`,
      `[0,{"delivered":"2027-02-20","condition":"unopened","is_faulty":true,"is_gift":true}],`,
      `[1,{"delivered":"2027-02-20","condition":"used","is_faulty":false,"is_gift":false}]],`,
      `"wishes":[],"parcels":[{"sent":"2027-02-21","lines":[`,
      `{"item":0,"reason":"faulty","remedy":"refund"},`,
      `{"item":1,"reason":"unwanted","remedy":"exchange"}],"split":"in_proportion"}]}],"next_id":101}`,
    ].join("")
  )
  set_condition(tab, 1, "Unopened")
  expect verdict(tab, 1) == "Yes, you can have a refund."
  tab.reload()
  tab.click("Slip for return 1")
  expect tab.texts(css("dialog [role=status]")) == ["You get back $40.00"]
}

test "the page says so when what was saved is damaged" {
  tab = open_with(each("nonsense", `{"purchases":[]}`))
  expect tab.has_text(role(:alert), "couldn’t be read")
  expect refund(tab) == "$73.05 $57.51 $15.54"
}

test "clicking and typing at random breaks nothing" {
  set_time_limit(120s)
  tab = open_tab("/")
  for _ in 0..300 {
    tab.run_random_steps(1)

    // If a reload leaves the page shorter, its scroll is held at the foot until a key or the wheel
    // is used. A person can't scroll to a control without such input, but a test's click does.
    tab.press("shift")
  }
}

test "each screen fits a phone, where the total stays in sight" {
  set_time_limit(120s)
  tab = open_tab("/")
  tab.resize(360, 740)
  expect tab.has_text(css(".running-total"), "You get back $73.05")
  expect not tab.overflows_horizontally(css("html"))
  tab.click("Edit this order")
  expect not tab.overflows_horizontally(css("dialog"))
  tab.type("Sales tax", "Added, as a rate")
  tab.type("Tax rate", "8.875")
  expect not tab.overflows_horizontally(css("dialog"))
  tab.click("Save order")
  expect not tab.overflows_horizontally(css("html"))
  tab.click("Shop policy")
  expect not tab.overflows_horizontally(css("html"))
}

test "the largest order that the form takes is priced, split and shown in full" {
  set_time_limit(120s)
  groups = List.filled_by(100, n => {
    items = [2 * n, 2 * n + 1].map(id => json.fill(`{"id":?,"name":"Yacht","price":100000000}`, id))
    `{"name":"Pair","offer":{"bundle":1},"items":[` + items.join(",") + "]}"
  })

  order = `{"store_credit":100000000,"groups":[` + groups.join(",") + "]}"
  tab = open_with(
    `{"purchases":[{"id":1,"title":"Fleet","delivered":"2027-03-01","order":` + order + "}]}"
  )
  tab.click("Send back Yacht (200 of 200)")
  expect refund(tab) == "$999,999.99 $995,000.00 $4,999.99"
  expect tab.texts(css(".repricing .total")) == ["Total", "$199,999,999.00", "$198,999,999.01"]
}

test "the longest bill, with the most tax, still ends in its total" {
  set_time_limit(120s)
  groups = List.filled_by(
    200,
    id => json.fill(
      `{"offer":{"multi_buy":2},"items":[{"id":?,"name":"Yacht","price":100000000}]}`,
      id,
    ),
  )
  terms = `"coupon":{"discount":{"fixed":100}},"tax":{"amount":19999999900}`
  order = `{` + terms + `,"groups":[` + groups.join(",") + "]}"
  tab = open_with(
    `{"purchases":[{"id":1,"title":"Fleet","delivered":"2027-03-01","order":` + order + "}]}"
  )
  tab.click("Send back Yacht (200 of 200)")
  expect tab.texts(css(".repricing .total")) == ["Total", "$399,999,998.00", "$397,999,998.00"]
}
