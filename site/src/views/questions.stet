// The four questions about an item that's going back.
import ../date_entry { DateEntry }
import ../desk
import ../rules/policy { Condition }
import ../words/reasons { why_limited }

pub view Questions(id: Int) {
  live answers = desk.on_screen.answers_for(id)
  var date_warning: Text? = none

  <div class="questions">
    <label>
      if desk.on_screen.is_replacement(id) {
        "When did the original arrive?"
      } else {
        "When did it arrive?"
      }
      <DateEntry
        item={id}
        warning={edit @date_warning}
        on.finish={desk.answer(id, it => it.delivered = value)}
      />
    </label>
    <div class="question">
      "Is it still sealed?"
      <div class="segmented" role="group" aria-label="Is it still sealed?">
        for condition in Condition.all {
          <button
            aria-pressed={@answers.condition == condition}
            on.click={desk.answer(id, it => it.condition = condition)}
          >
            {condition.label}
          </button>
        }
      </div>
    </div>
    <div class="switches">
      <label>
        <input
          type="checkbox"
          role="switch"
          checked={@answers.is_faulty}
          on.change={desk.answer(id, it => it.is_faulty = checked)}
        />
        "It’s faulty"
      </label>
      <label>
        <input
          type="checkbox"
          role="switch"
          checked={@answers.is_gift}
          on.change={desk.answer(id, it => it.is_gift = checked)}
        />
        "It was a gift to me"
      </label>
    </div>
  </div>
  if why_limited(desk.on_screen.freshest(id), @answers) is some(reason) {
    <p class="alert limit">{reason}</p>
  }
  if @date_warning is some(warning) { <p class="alert warning" role="alert">{warning}</p> }
}
