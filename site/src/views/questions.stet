// The four questions about an item that's going back.
import browser
import locale
import router
import time { Date }
import ../calendar
import ../desk
import ../rules/policy { Condition }
import ../words/reasons { date_problem, why_limited }

pub view Questions(id: Int) {
  live answers = desk.current.answers_for(id)
  live saved_date = desk.opened.answers_for(id).delivered
  var typed_date: Date? = @saved_date
  var problem: Text? = none

  // A date that's typed passes through others, such as January 20 on the way to December 20. So it
  // isn't saved until she has finished, as one from the browser's calendar is at once.
  var is_typing = false

  // Another tab may change the date.
  task follow_saved_date {
    restart on @saved_date

    @typed_date = @saved_date
    try_date()
  }

  task guard_typing {
    run while @answers.delivered != @saved_date

    await router.ask_before_leaving("Discard the date that you’ve typed?")
  }

  fn try_date() {
    @problem = date_problem(@typed_date, calendar.today)
    desk.try_date(id, if @is_typing and @problem is none { @typed_date } else { none })
  }

  fn finish_date() {
    @is_typing = false
    try_date()
    date = @typed_date else return
    if @problem is not none or date == @saved_date { return }
    desk.answer(id, it => it.delivered = date)
    @typed_date = @saved_date
  }

  <div class="questions">
    <label>
      if desk.current.is_replacement(id) {
        "When did the original arrive?"
      } else {
        "When did it arrive?"
      }
      <input
        type="date"
        id="delivered-{id}"
        max="{calendar.today}"
        value={edit @typed_date}
        on.keydown={if event.key == "Enter" { finish_date() } else { @is_typing = true }}
        on.input={if @is_typing { try_date() } else { finish_date() }}
        on.blur={
          // She hasn't left the field if she has only gone to another window, to look the date up.
          if document.active_element?.id != "delivered-{id}" { finish_date() }
        }
      />
    </label>
    <div class="question">
      "Is it still sealed?"
      <div class="segmented" role="group" aria-label="Is it still sealed?">
        for condition in Condition.all {
          <button
            aria-pressed={@answers.condition == condition}
            on.click={desk.answer(id, it => it.condition = condition)}
          >
            {condition.label}
          </button>
        }
      </div>
    </div>
    <div class="switches">
      <label>
        <input
          type="checkbox"
          role="switch"
          checked={@answers.is_faulty}
          on.change={desk.answer(id, it => it.is_faulty = checked)}
        />
        "It’s faulty"
      </label>
      <label>
        <input
          type="checkbox"
          role="switch"
          checked={@answers.is_gift}
          on.change={desk.answer(id, it => it.is_gift = checked)}
        />
        "It was a gift to me"
      </label>
    </div>
  </div>
  if why_limited(desk.current.freshest(id), @answers) is some(reason) {
    <p class="alert limit">{reason}</p>
  }
  if @problem is some(problem) {
    <p class="alert warning" role="alert">
      "{problem} These options are for {locale.date(@saved_date)}."
    </p>
  }
}
