// An item's delivery date, while she's typing it.
//
// A date that's typed passes through others, such as January 20 on the way to December 20. So the
// page goes by each good one, but it isn't saved until she has finished. One from the browser's
// calendar is finished at once.
import browser
import locale
import router
import time { Date }
import ./calendar
import ./rules/purchase { Purchase }
import ./rules/rulings { Answers }
import ./saving/saved_orders
import ./words/reasons { date_problem }

// The good dates that she hasn't finished, by item of the open order.
var unfinished = Map<Int, Date>()

pub fn with_unfinished_dates(take purchase: Purchase) -> Purchase {
  for item, delivered in @unfinished {
    purchase.answers[item] = Answers { ..purchase.answers_for(item), delivered }
  }

  purchase
}

// `warning` is set to say why a date is refused, and `on.finish` is to save a new one.
pub view DateEntry(item: Int, edit warning: Text?, on.finish: Date) {
  live saved = saved_orders.open_order.answers_for(item).delivered
  var typed: Date? = @saved
  var is_typing = false

  // Another tab may change the date.
  task follow_saved_date {
    restart on @saved

    @typed = @saved
    try_date()
  }

  task guard_typing {
    run while @unfinished.get(item) is some(date) and date != @saved

    await router.ask_before_leaving("Discard the date that you’ve typed?")
  }

  fn try_date() {
    @warning = date_problem(@typed, calendar.today)
      .map(problem => "{problem} These options are for {locale.date(@saved)}.")
    if @is_typing and @warning is none and @typed is some(date) {
      @unfinished[item] = date
    } else if @unfinished.has(item) {
      _ = @unfinished.swap_remove(item)
    }
  }

  fn finish_date() {
    @is_typing = false
    try_date()
    date = @typed else return
    if @warning is not none or date == @saved { return }
    on.finish(date)
    @typed = @saved
  }

  <input
    type="date"
    id="delivered-{item}"
    max="{calendar.today}"
    value={edit @typed}
    on.keydown={if event.key == "Enter" { finish_date() } else { @is_typing = true }}
    on.input={if @is_typing { try_date() } else { finish_date() }}
    on.blur={
      // She hasn't left the field if she has only gone to another window, to look the date up.
      if document.active_element?.id != "delivered-{item}" { finish_date() }
    }
  />
}
