// A tab can be behind what's saved, because it has a dialog open or was frozen in the background.
import test_tabs { BrowserTab, css, open_tab }
import ./steps { add_lamps, choose, flip }

with test_tabs

// To amend an order is to undo its return if it has one, and otherwise to correct it.
type Late = tick | answer | wish | record | amend
type First = record | amend | delete

fn tick_only(tab: BrowserTab, wanted: Int) {
  for id in 0..4 {
    box = css("#item-{id} .heading input")
    if tab.is_checked(box) != (id == wanted) { tab.click(box) }
  }
}

// Returns the label of the button that finishes it.
fn begin_amending(tab: BrowserTab, price: Str) -> Text {
  if tab.is_visible("Undo return 1") {
    tab.click("Undo return 1")
    return "Undo it"
  }

  tab.click("Edit this order")
  tab.type("Price each", price)
  "Save order"
}

fn act_first(tab: BrowserTab, first: First) {
  match first {
    :record => {
      tick_only(tab, 3)
      tab.click("Record this return")
    }
    :amend => tab.click(begin_amending(tab, "50"))
    :delete => {
      tab.click("Delete this order")
      return tab.click("Delete")
    }
  }

  // The same item is ticked as before, so that the ticks alone don't give the change away.
  tick_only(tab, 0)
}

test "nothing is saved from a tab whose order another has changed since it was shown" {
  set_time_limit(120s)
  tab = open_tab("/")
  add_lamps(tab)
  if each(false, true) {
    tick_only(tab, 1)
    tab.click("Record this return")
  }

  tick_only(tab, 0)
  shown = tab.stored(:local, "purchases")
  act_first(tab, each(First.record, :amend, :delete))
  latest = tab.stored(:local, "purchases")

  var got_through = List<Late>()
  for late in Late.all {
    tab.store(:local, "purchases", shown)
    finish = if late == :amend { begin_amending(tab, "60") } else { "" }
    tab.store(:local, "purchases", latest, is_heard: false)
    match late {
      :tick => tab.click("Send back Lamp (4 of 4)")
      :answer => flip(tab, 0, "It’s faulty")
      :wish => choose(tab, 0, "credit")
      :record => tab.click("Record this return")
      :amend => tab.click(finish)
    }

    if tab.stored(:local, "purchases") != latest { got_through.push(late) }
  }

  expect got_through == []
}

test "a tick that's turned down from a tab that's out of date isn't dropped without a word" {
  elsewhere = open_tab("/", browser: "other")
  elsewhere.click("Record this return")
  tab = open_tab("/")
  tab.store(:local, "purchases", elsewhere.stored(:local, "purchases"), is_heard: false)
  tab.click("Send back Paper filters")
  expect tab.is_visible("This order has just changed, so that wasn’t saved.")
}
