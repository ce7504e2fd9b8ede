import test_tabs { css, role }
import ../steps { edit_policy, flip, open_order, option, refund, set_condition, verdict }
import ./policy_numbers { days_range, postage_range }

with test_tabs

test "each window that's edited moves its own deadline, and is saved" {
  tab = open_order("Coffee corner")
  edit_policy(tab, [
    ("Refund, in days", "8"),
    ("Credit or exchange, in days", "10"),
    ("The same for a gift, in days", "11"),
    ("Money back, in days", "12"),
    ("Warranty, in days", "13"),
  ])
  tab.reload()
  expect option(tab, 1, "refund") == "The time for this ended on Feb 28, 2027."
  expect option(tab, 1, "credit") == "Until Mar 2, 2027, 1 day left"
  flip(tab, 1, "It was a gift to me")
  expect option(tab, 1, "credit") == "Until Mar 3, 2027, 2 days left"
  flip(tab, 4, "It’s faulty")
  expect option(tab, 4, "refund") == "Until Mar 4, 2027, 3 days left"
  expect option(tab, 4, "repair") == "Until Mar 5, 2027, 4 days left"
}

test "a window that isn't a number of days changes nothing" {
  tab = open_order("Coffee corner")
  typed = each("", "-1", "soon", "3651")
  edit_policy(tab, [("Refund, in days", typed)])
  expect tab.has_text(role(:alert), "Refund, in days: This takes a whole number")
  expect option(tab, 1, "refund") == "Until Mar 22, 2027, 21 days left"
}

test "any number that's left blank is refused, however she leaves it" {
  set_time_limit(120s)
  finish = each("enter", "tab", "Return something")
  tab = open_order("Coffee corner")
  windows = ["Refund", "Credit or exchange", "The same for a gift", "Money back", "Warranty"]
  var fields: List<(Text, Text)> = [("Return postage", postage_range)]
  for name in windows { fields.push(("{name}, in days", days_range)) }
  for (field, range) in fields {
    tab.click("Shop policy")
    tab.type(field, "")
    if finish == "Return something" { tab.click(finish) } else { tab.press(finish) }
    expect tab.has_text(role(:alert), range) and tab.stored(:local, "policy") is none
    tab.click("Dismiss")
    expect not tab.screen().contains(range)
  }
}

test "every window gives the range for what it refuses, and takes both ends of it" {
  set_time_limit(120s)
  tab = open_order("Coffee corner")
  tab.click("Shop policy")
  name = each("Refund", "Credit or exchange", "The same for a gift", "Money back", "Warranty")
  field = "{name}, in days"
  for (refused, taken, finish) in [
    ("3651", "3650", "enter"), ("-1", "0", "tab"), ("soon", "3,650", "tab"), ("1.5", "7", "enter"),
  ] {
    before = tab.stored(:local, "policy")
    tab.type(field, refused)
    tab.press(finish)
    expect tab.has_text(role(:alert), "This takes a whole number from 0 to 3,650.")
    expect not tab.screen().contains("isn't valid")
    expect tab.stored(:local, "policy") == before
    tab.type(field, taken)
    tab.press(finish)
    expect tab.texts(role(:alert)) == [] and tab.stored(:local, "policy") != before
  }
}

test "a refusal is just under its own field, and neither covers nor moves the grid" {
  set_time_limit(120s)
  tab = open_order("Coffee corner")
  tab.resize(each(1280, 960, 360), 740)
  tab.click("Shop policy")
  tab.type("Credit or exchange, in days", "3651")
  grid = tab.bounding_box(css(".categories"))
  tab.press("enter")
  expect tab.texts(css(".refusal")) == ["", days_range, "", "", "", ""]
  field = tab.bounding_box("Credit or exchange, in days")
  refusal = tab.bounding_boxes(css(".refusal"))[1]
  expect field.y + field.height <= refusal.y
  expect refusal.y + refusal.height <= tab.bounding_box("The same for a gift, in days").y
  expect tab.bounding_box(css(".categories")) == grid and not tab.is_visible(css(".refusal-notice"))
  tab.click("Return something")
  expect tab.is_visible(css(".refusal-notice"))
  tab.click("Shop policy")
  tab.click("Dismiss")
  expect not tab.screen().contains(days_range)
}

test "postage that isn't a sum from $0 to $100 is refused beside its field" {
  tab = open_order("Coffee corner")
  tab.click("Shop policy")
  tab.type("Return postage", "5.95")
  tab.press("enter")
  saved = tab.stored(:local, "policy")
  finish = each("enter", "tab")
  for refused in ["-1", "100.01", "", "5.955", "some"] {
    tab.type("Return postage", refused)
    tab.press(finish)
    expect tab.texts(css(".refusal")) == ["", "", "", "", "", postage_range]
    expect not tab.screen().contains("isn't valid") and tab.stored(:local, "policy") == saved
  }

  tab.click("Return something")
  expect tab.has_text(css(".refusal-notice"), "Return postage: {postage_range}")
  expect refund(tab) == "$67.10 $52.83 $14.27"
}

test "a blank and an unreadable number are refused together, and each until it's mended" {
  set_time_limit(120s)
  (for_days, for_postage) =
    ("This takes a whole number from 0 to 3,650.", "This takes $0 to $100, to the cent.")
  tab = open_order("Coffee corner")
  tab.click("Shop policy")
  for (field, typed) in [("Refund, in days", ""), ("Return postage", "some")] {
    tab.type(field, typed)
    tab.press("enter")
  }

  tab.click("Return something")
  for refusal in ["Refund, in days: {for_days}", "Return postage: {for_postage}"] {
    expect tab.has_text(css(".refusal-notice"), refusal)
  }

  tab.click("Shop policy")
  expect tab.texts(css(".refusal")) == [for_days, "", "", "", "", for_postage]
  tab.type("Refund, in days", "20")
  tab.press("enter")
  expect tab.texts(css(".refusal")) == ["", "", "", "", "", for_postage]
}

test "a refusal of postage doesn't move the grid" {
  set_time_limit(120s)
  tab = open_order("Coffee corner")
  tab.resize(each(960, 360), 740)
  tab.click("Shop policy")
  tab.type("Return postage", "some")
  grid = tab.bounding_box(css(".categories"))
  tab.press("enter")
  expect tab.screen().contains(postage_range) and tab.bounding_box(css(".categories")) == grid
}

test "postage takes both ends of its range, and the sample policy has none" {
  tab = open_order("Coffee corner")
  tab.click("Shop policy")
  expect tab.value("Return postage") == "0.00"
  tab.type("Return postage", each("some", ""))
  tab.press("enter")
  for (taken, to_card) in [("100", "$0.00"), ("0", "$57.51"), ("5.95", "$52.83")] {
    tab.type("Return postage", taken)
    tab.press("enter")
    expect tab.texts(css(".effect strong"))[0] == "{to_card} to the card"
    expect not tab.screen().contains(postage_range)
  }

  tab.click("Restore the sample policy")
  tab.click("Restore")
  expect tab.value("Return postage") == "0.00" and tab.is_disabled("Restore the sample policy")
}

test "a policy that was saved before there was postage has none" {
  tab = open_order("Coffee corner")
  tab.store(:local, "policy", `{"refund_days":20,"split":"card_first","edited_terms":[]}`)
  tab.reload()
  expect refund(tab) == "$73.05 $73.05 $0.00"
}

test "a policy that can't be saved still says so" {
  tab = open_order("Coffee corner")
  tab.click("Shop policy")
  tab.set_storage_full(true)
  tab.click("Electronics can be repaired")
  expect tab.has_text(role(:alert), "couldn’t be saved")
}

test "a category that takes no returns still takes a faulty item" {
  tab = open_order("Coffee corner")
  tab.click("Shop policy")
  tab.type("Electronics, unopened", "No return")
  tab.click("Electronics can be repaired")
  expect tab.texts(css(".effect strong")) == ["$10.24 to the card", "$2.76 in store credit"]
  tab.click("Return something")
  expect verdict(tab, 4) == "No, this can’t go back unless it’s faulty."
  flip(tab, 4, "It’s faulty")
  expect refund(tab) == "$102.00 $80.30 $21.70"
  expect option(tab, 4, "repair") == "Electronics items can’t be repaired."
}

test "a shop can take final sale items back" {
  tab = open_order("Winter wardrobe")
  edit_policy(tab, [("A final sale item gets at most", "Store credit")])
  tab.click("Send back Flannel shirt")
  expect refund(tab) == "$22.05 $0.00 $22.05"
}

test "a recorded return keeps its split when the policy is restored" {
  tab = open_order("Coffee corner")
  edit_policy(tab, [("A mixed payment is refunded", "To store credit first")])
  tab.click("Record this return")
  tab.click("Shop policy")
  tab.click("Restore the sample policy")
  tab.click("Restore")
  expect tab.is_disabled("Restore the sample policy")
  tab.click("Return something")
  tab.click("Slip for return 1")
  expect tab.texts(css("dialog dd")) == ["$33.05", "$40.00"]
}

test "a recorded return stands under a policy that would have refused it" {
  tab = open_order("Coffee corner")
  tab.click("Record this return")
  saved = tab.stored(:local, "purchases")
  edit_policy(tab, [
    ("Refund, in days", "0"),
    ("Credit or exchange, in days", "0"),
    ("Electronics, unopened", "No return"),
    ("A mixed payment is refunded", "To the card first"),
  ])
  tab.reload()
  expect tab.stored(:local, "purchases") == saved
  tab.click("Slip for return 1")
  expect tab.texts(css("dialog dd")) == ["$57.51", "$15.54"]
}

test "each column of the grid governs its own condition" {
  conditions = ["Unopened", "Opened", "Used"]
  edited = conditions[each(0..3)]
  tab = open_order("Coffee corner")
  edit_policy(tab, [("Home, {edited.lower_ascii()}", "Exchange only")])
  for condition in conditions {
    set_condition(tab, 1, condition)
    expect (verdict(tab, 1) == "Only as an exchange.") == (condition == edited)
  }
}

test "a split that makes up for an earlier return says what that one repaid" {
  tab = open_order("Coffee corner")
  edit_policy(tab, [("A mixed payment is refunded", "To the card first")])
  tab.click("Record this return")
  edit_policy(tab, [("A mixed payment is refunded", "In the proportions paid")])
  tab.click("Send back Stoneware mug (1 of 2)")
  expect refund(tab) == "$16.00 $0.00 $16.00"
  expect tab.has_text(css(".split-notes"), "$73.05 to the card and $0.00 of that credit")
}
