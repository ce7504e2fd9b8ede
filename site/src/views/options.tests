import test_tabs { BrowserTab, css, role, wait }
import ../steps { choose, flip, open_order, option, refund, set_condition, set_date, verdict }

with test_tabs

test "each remedy shows its deadline, or why it's closed" {
  tab = open_order("Coffee corner")
  expect verdict(tab, 4) == "Yes, you can have a refund."
  expect option(tab, 4, "refund") == "Until Mar 22, 2027, 21 days left"
  expect option(tab, 4, "credit") == "Until Apr 21, 2027, 51 days left"
  expect option(tab, 4, "repair") == "Only if it’s faulty."
  expect tab.attribute(css("#item-4 .option-refund .fuse span"), "style") == "width: 70%;"

  set_condition(tab, 4, "Opened")
  expect verdict(tab, 4) == "Yes, for store credit or an exchange."
  expect option(tab, 4, "refund") == "Not for opened electronics items."
  expect tab.is_checked(css("#item-4 .option-credit input"))
  expect tab.is_disabled(css("#item-4 .option-refund input"))

  set_condition(tab, 4, "Used")
  expect verdict(tab, 4) == "Only as an exchange."
  expect verdict(tab, 1) == "Yes, you can have a refund."
}

test "a worn final sale item is refused, until it's said to be faulty" {
  tab = open_order("Winter wardrobe")
  tab.click("Send back Flannel shirt")
  set_condition(tab, 6, "Used")
  expect verdict(tab, 6) == "No, this can’t go back unless it’s faulty."
  expect option(tab, 6, "refund") == "Not for final sale items."
  flip(tab, 6, "It’s faulty")
  expect option(tab, 6, "refund") == "Until Apr 4, 2027, 34 days left"
  expect option(tab, 6, "repair") == "Until Feb 3, 2028, 339 days left"
}

test "an old fault has only the warranty, and then nothing" {
  tab = open_order("Home office")
  tab.click("Send back Desk lamp")
  flip(tab, 4, "It’s faulty")
  expect option(tab, 4, "refund") == "For a fault, this ended on Oct 12, 2026."
  expect option(tab, 4, "repair") == "Until Aug 13, 2027, 165 days left"
  set_date(tab, 4, "2026-02-28")
  expect option(tab, 4, "repair") == "The warranty ended on Feb 28, 2027."
  expect verdict(tab, 4).starts_with("No, the warranty has run out.")
}

test "a gift gets credit for longer, and a warning if its refund would go to the giver" {
  tab = open_order("Birthday presents")
  tab.click("Send back Face serum")
  expect option(tab, 2, "refund") == "Not for an unwanted gift."
  expect option(tab, 2, "credit") == "Until Apr 15, 2027, 45 days left"
  flip(tab, 2, "It’s faulty")
  choose(tab, 2, "refund")
  expect tab.is_visible("A refund goes to whoever paid. Store credit would go to you.")
}

test "a date in the future isn't used, and the page says which one is" {
  tab = open_order("Coffee corner")
  set_date(tab, 1, "2027-03-02")
  expect tab.has_text(role(:alert), "can’t be in the future. These options are for Feb 20, 2027.")
  expect option(tab, 1, "refund") == "Until Mar 22, 2027, 21 days left"
}

test "a deadline passes at midnight while the page is open" {
  tab = open_order("Coffee corner")
  set_date(tab, 1, "2027-01-30")
  expect option(tab, 1, "refund") == "Until Mar 1, 2027, Today is the last day"
  wait(16h)
  expect option(tab, 1, "refund") == "The time for this ended on Mar 1, 2027."
}

test "only a deadline in the next week is marked as urgent" {
  tab = open_order("Winter wardrobe")
  tab.click("Send back Wool coat")
  expect option(tab, 5, "refund") == "Until Mar 5, 2027, 4 days left"
  expect tab.count(css(".urgent")) == 1 and tab.count(css(".option-refund .urgent")) == 1
}

test "a date that's changed in one tab shows in another" {
  tab = open_order("Coffee corner")
  other = open_order("Coffee corner")
  set_date(tab, 1, "2027-02-01")
  expect other.value(css("#item-1 [type=date]")) == "2027-02-01"
}

fn grinder_alone(condition: Str) -> BrowserTab {
  tab = open_order("Coffee corner")
  tab.click("Send back Ceramic dripper")
  set_condition(tab, 4, condition)
  tab
}

// Records the grinder's return, and ticks what comes back.
fn send_grinder(tab: BrowserTab, remedy: Str) {
  choose(tab, 4, remedy)
  tab.click("Record this return")
  tab.click("Send back Burr grinder")
}

test "a used grinder's replacement can only be exchanged, whatever she says of its packaging" {
  tab = grinder_alone("Used")
  send_grinder(tab, "exchange")
  tab.reload()
  for condition in ["Unopened", "Opened", "Used"] {
    set_condition(tab, 4, condition)
    expect verdict(tab, 4) == "Only as an exchange."
    expect option(tab, 4, "credit") == "Not for used electronics items."
  }

  expect tab.texts(css(".limit")) == [
    "The item that you exchanged after a change of mind was used, so its replacement counts as no fresher than that.",
  ]
  flip(tab, 4, "It’s faulty")
  expect refund(tab) == "$89.00 $70.07 $18.93" and not tab.is_visible(css(".limit"))
}

test "undoing an exchange ends its limit" {
  tab = grinder_alone("Used")
  send_grinder(tab, "exchange")
  tab.click("Undo return 1")
  tab.click("Undo it")
  set_condition(tab, 4, "Unopened")
  choose(tab, 4, "refund")
  expect refund(tab) == "$63.00 $49.60 $13.40" and not tab.is_visible(css(".limit"))
}

test "a limit lasts through a later exchange or repair for a fault" {
  tab = grinder_alone("Opened")
  send_grinder(tab, "exchange")
  flip(tab, 4, "It’s faulty")
  send_grinder(tab, each("exchange", "repair"))
  set_condition(tab, 4, "Unopened")
  expect verdict(tab, 4) == "Yes, for store credit or an exchange."
  expect option(tab, 4, "refund") == "Not for opened electronics items."
  expect refund(tab) == "$63.00 $0.00 $63.00" and tab.has_text(css(".limit"), "was opened")
}

test "an exchange for a fault sets no limit" {
  tab = grinder_alone("Used")
  flip(tab, 4, "It’s faulty")
  send_grinder(tab, "exchange")
  set_condition(tab, 4, "Unopened")
  expect refund(tab) == "$63.00 $49.60 $13.40" and not tab.is_visible(css(".limit"))
}

test "a replacement's date is the original's, and its question says so" {
  tab = grinder_alone("Unopened")
  (is_faulty, remedy) = each((false, "exchange"), (true, "exchange"), (true, "repair"))
  if is_faulty { flip(tab, 4, "It’s faulty") }
  send_grinder(tab, remedy)
  question = if remedy == "repair" {
    "When did it arrive?"
  } else {
    "When did the original arrive?"
  }

  expect tab.value(question) == "2027-02-20"
}

test "the filters alone aren't promised a refund, since nothing would be paid" {
  tab = open_order("Coffee corner")
  for name in ["Ceramic dripper", "Burr grinder", "Paper filters"] { tab.click("Send back {name}") }
  expect verdict(tab, 3) == "It can go back, but nothing would be paid."
  tab.click("Send back Ceramic dripper")
  for item in [1, 3] { expect verdict(tab, item) == "Yes, you can have a refund." }
  expect refund(tab).starts_with("$19.00 ")
  tab.click("Send back Ceramic dripper")
  tab.click("Record this return")
  expect tab.texts(css(".returns strong")) == ["Return 1: $0.00"]
}

test "just the refunds and credits of a return that comes to nothing say that nothing is paid" {
  set_time_limit(120s)
  tab = open_order("Coffee corner")
  tab.click("Send back Ceramic dripper")
  tab.click("Send back Paper filters")

  // Even a faulty item gets nothing back from an order that was free.
  if each(false, true) {
    saved = tab.stored(:local, "purchases") else panic("the ticks weren't saved")
    tab.store(:local, "purchases", saved.replace(`"fixed":2000`, `"percent":100`))
  }

  // The grinder's refund is the giver's, so her own part can be nothing when the total isn't.
  flip(tab, 4, "It’s faulty")
  flip(tab, 4, "It was a gift to me")
  for for_filters in ["refund", "credit", "exchange"] {
    choose(tab, 3, for_filters)
    for for_grinder in ["refund", "credit", "exchange", "repair"] {
      choose(tab, 4, for_grinder)
      is_nothing = tab.texts(css(".part-next dd")) == ["$0.00"]
      for (item, remedy) in [(3, for_filters), (4, for_grinder)] {
        is_unpaid = is_nothing and remedy is "refund" | "credit"
        expect verdict(tab, item).contains("nothing would be paid") == is_unpaid
      }
    }
  }
}

test "an old fault's verdict names an exchange and a repair" {
  tab = open_order("Home office")
  tab.click("Send back 27-inch monitor")
  flip(tab, 3, "It’s faulty")
  expect verdict(tab, 3) == "Yes. It’s faulty, so it can go back for an exchange or a repair."
}

test "a fault's verdict names just the remedies that are open, in each window" {
  tab = open_order("Birthday presents")

  // The headphones can be repaired, and the serum can't.
  item = each(1, 2)
  tab.click(css("#item-{item} .heading input"))
  flip(tab, item, "It’s faulty")
  for date in ["2027-03-01", "2026-12-15", "2026-08-01", "2025-08-01"] {
    set_date(tab, item, date)
    for remedy in ["refund", "credit", "exchange", "repair"] {
      is_open = tab.is_enabled(css("#item-{item} .option-{remedy} input"))
      expect verdict(tab, item).contains(remedy) == is_open
    }
  }
}
