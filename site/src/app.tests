import test_tabs { css, open_tab }

with test_tabs

test "the sample orders show what was paid, and when they came" {
  tab = open_tab("/")
  expect tab.texts(css(".order small")) == [
    "6 items · $188.00", "Delivered 9 days ago",
    "6 items · $256.95", "Delivered 26 days ago",
    "4 items · $236.50", "Delivered 45 days ago",
    "4 items · $526.00", "Delivered 200 days ago",
  ]
}

test "each order keeps its own ticks, through a reload" {
  tab = open_tab("/")
  tab.click("Send back Stoneware mug (2 of 2)")
  tab.click(css(".order strong", text: "Winter wardrobe"))
  tab.click("Send back Wool coat")
  tab.reload()
  expect tab.is_checked("Send back Wool coat") and not tab.is_checked("Send back Flannel shirt")
  tab.click(css(".order strong", text: "Coffee corner"))
  expect tab.is_checked("Send back Stoneware mug (2 of 2)")
  expect not tab.is_checked("Send back Stoneware mug (1 of 2)")
}
