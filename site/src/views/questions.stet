// The four questions about an item that's going back.
import locale
import time { Date }
import ../desk
import ../rules/policy { Condition }
import ../words/reasons { date_problem, why_limited }

pub view Questions(id: Int) {
  live answers = desk.current.answers_for(id)
  var typed_date: Date? = @answers.delivered

  // Another tab may change the date.
  task follow_saved_date {
    restart on @answers.delivered

    @typed_date = @answers.delivered
  }

  fn save_date() {
    date = @typed_date else return
    if date_problem(date, desk.today) is none { desk.answer(id, it => it.delivered = date) }
  }

  <div class="questions">
    <label>
      if desk.current.is_replacement(id) {
        "When did the original arrive?"
      } else {
        "When did it arrive?"
      }
      <input type="date" max="{desk.today}" value={edit @typed_date} on.input={save_date()}/>
    </label>
    <div class="question">
      "Is it still sealed?"
      <div class="segmented" role="group" aria-label="Is it still sealed?">
        for condition in Condition.all {
          <button
            aria-pressed={@answers.condition == condition}
            on.click={desk.answer(id, it => it.condition = condition)}
          >
            {condition.label}
          </button>
        }
      </div>
    </div>
    <div class="switches">
      <label>
        <input
          type="checkbox"
          role="switch"
          checked={@answers.is_faulty}
          on.change={desk.answer(id, it => it.is_faulty = checked)}
        />
        "It’s faulty"
      </label>
      <label>
        <input
          type="checkbox"
          role="switch"
          checked={@answers.is_gift}
          on.change={desk.answer(id, it => it.is_gift = checked)}
        />
        "It was a gift to me"
      </label>
    </div>
  </div>
  if why_limited(desk.current.freshest(id), @answers) is some(reason) {
    <p class="alert limit">{reason}</p>
  }
  if date_problem(@typed_date, desk.today) is some(problem) {
    <p class="alert warning" role="alert">
      "{problem} These options are for {locale.date(@answers.delivered)}."
    </p>
  }
}
