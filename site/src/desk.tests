// The proofs end at the rules. These tests check that the page hands them just what the shopper
// entered, and shows just what they answer.
import random
import test_tabs { BrowserTab, css, wait }
import ./rules/helpers { day }
import ./rules/money { dollars }
import ./rules/order { Item }
import ./rules/policy { Condition }
import ./rules/samples { samples }
import ./steps {
  choose, enter_order, flip, open_order, option, pick_order, refund, set_condition, set_date,
}

with test_tabs

const first_day = day("2027-03-01")
const usual = Policy {}

type Ending = record | hold | record_and_undo
data Turn { condition: Condition, is_faulty: Bool, is_gift: Bool, wish: Remedy, ending: Ending }

// Ticks an item and answers its questions, both on the page and in `mirror`.
fn enter(tab: BrowserTab, edit mirror: Purchase, item: Item, turn: Turn) {
  if not mirror.ticked.has(item.id) {
    tab.click(css("#item-{item.id} .heading input"))
    mirror.ticked.push(item.id)
  }

  was = mirror.answers_for(item.id)
  set_condition(tab, item.id, turn.condition.label)
  if turn.is_faulty != was.is_faulty { flip(tab, item.id, "It’s faulty") }
  if turn.is_gift != was.is_gift { flip(tab, item.id, "It was a gift to me") }
  mirror.answers[item.id] = Answers {
    ..was,
    condition: turn.condition,
    is_faulty: turn.is_faulty,
    is_gift: turn.is_gift,
  }

  for remedy in Remedy.all {
    is_open = mirror.can_have(item, remedy, usual, first_day)
    expect tab.is_disabled(css("#item-{item.id} .option-{remedy.name} input")) != is_open
    if is_open and remedy == turn.wish {
      choose(tab, item.id, remedy.name)
      mirror.wishes[item.id] = remedy
    }
  }
}

fn expect_same_figures(tab: BrowserTab, mirror: Purchase) {
  past = mirror.ledger()
  next = Quote(past, mirror.next_parcel(usual, first_day))
  expect tab.texts(css(".returns strong"))
    == List.filled_by(past.refunds.size, at => "Return {at + 1}: {dollars(past.refunds[at].total)}")
  expect tab.count(css(".item.gone")) == past.gone.size
  expect tab.is_visible("Record this return") != next.parcel.lines.is_empty()
  if next.parcel.pays_back() {
    expect refund(tab)
      == [next.refund.to_shopper(), next.refund.to_card, next.refund.to_credit()].map(dollars)
        .join(" ")
  } else {
    expect not refund(tab).contains("$")
  }
}

// A run of the page is too slow to repeat for thousands of generated inputs, so this uses seeds.
test "two tabs that take turns at an order both show what the rules give" {
  set_time_limit(120s)
  seed = each(0..15)
  var dice = random.new(u64(seed))
  var mirror = copy samples(first_day)[seed % 5]
  tabs = [open_order(mirror.title), open_order(mirror.title)]
  for at, item in mirror.order.items() {
    // An item that the sample began with ticked may have gone before its turn.
    if mirror.ledger().gone.has(item.id) { continue }

    tab = tabs[at % 2]
    turn = Turn {
      condition: Condition.all[dice.below(3)],
      is_faulty: dice.below(2) == 0,
      is_gift: dice.below(3) == 0,
      wish: Remedy.all[dice.below(4)],
      ending: Ending.all[dice.below(3)],
    }

    enter(tab, edit mirror, item, turn)
    expect_same_figures(tab, mirror)
    if turn.ending == :hold
        or not mirror.send(mirror.next_parcel(usual, first_day), usual, first_day) {
      continue
    }

    tab.click("Record this return")
    if turn.ending == :record_and_undo {
      tab.click("Undo return {mirror.parcels.size}")
      tab.click("Undo it")
      mirror.cancel_last()
    }

    for either in tabs { expect_same_figures(either, mirror) }
  }
}

test "every sample item can be sent back if it's faulty, even as a used gift" {
  var mirror = copy samples(first_day)[each(0..5)]
  tab = open_order(mirror.title)
  broken = Turn { condition: :used, is_faulty: true, is_gift: true, wish: :refund, ending: :hold }
  for item in mirror.order.items() { enter(tab, edit mirror, item, broken) }
  expect tab.count(css(".verdict.refused, .left-out")) == 0
  tab.click("Record this return")
  expect tab.count(css(".item .badge")) == mirror.order.items().size
}

fn returns_of(tab: BrowserTab, title: Str) -> List<Text> {
  pick_order(tab, title)
  tab.texts(css(".returns strong"))
}

test "adding, resetting or deleting an order leaves the returns of the others alone" {
  tab = open_order("Coffee corner")
  tab.click("Record this return")
  for (name, price) in [("Lamp", "40"), ("Rug", "90")] {
    enter_order(tab, [(name, price)], fields: [("Name of the order", name)])
    tab.click("Send back {name}")
    tab.click("Record this return")
  }

  expect returns_of(tab, "Home office") == []
  tab.click("Reset this sample")
  tab.click("Reset")
  expect returns_of(tab, "Lamp") == ["Return 1: $40.00"]
  tab.click("Delete this order")
  tab.click("Delete")
  expect returns_of(tab, "Rug") == ["Return 1: $90.00"]
  expect returns_of(tab, "Coffee corner") == ["Return 1: $73.05"]
}

test "a refund isn't recorded just after its deadline, though the page still shows it" {
  tab = open_order("Coffee corner")
  set_date(tab, 1, "2027-01-30")

  // The page looks at the date once a minute, and is loaded 20 seconds before midnight.
  wait(15h - 20s)
  tab.reload()
  wait(30s)
  expect option(tab, 1, "refund") == "Until Mar 1, 2027, Today is the last day"
  tab.click("Record this return")
  expect tab.count(css(".returns li")) == 0
  expect option(tab, 1, "refund") == "The time for this ended on Mar 1, 2027."
}
