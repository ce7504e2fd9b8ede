// The policy's fields for numbers, and how they refuse what they can't take.
import icons { Icon }
import notices { Notice, Notices }
import ../rules/figures { Usd }
import ../rules/policy { Days, max_days }

type PostageUsd = Usd where 0 <= it <= 100

pub table Number    | title: Str            | is_days: Bool {
  refund_days       | "Refund"              | true
  credit_days       | "Credit or exchange"  | true
  gift_days         | "The same for a gift" | true
  fault_refund_days | "Money back"          | true
  warranty_days     | "Warranty"            | true
  postage           | "Return postage"      | false
}

pub const days_range = "This takes a whole number from 0 to {max_days.with_commas()}."
pub const postage_range = "This takes $0 to $100, to the cent."

fn Number.label(self) -> Text {
  if @is_days { "{@title}, in days" } else { "{@title}" }
}

fn Number.range(self) -> Str {
  if @is_days { days_range } else { postage_range }
}

// Stet reads each entry, and keeps a notice of one that doesn't fit its type. It takes a blank for
// no number and says nothing, so those are kept in `left_blank`, and have no notice.
data Refusal { number: Number, notice: Notice? = none }

var left_blank: List<Number> = []

live refusals =
  @left_blank.map(number => Refusal { number }) + notices.all.filter_map(it => refusal_in(it))

// Outside a form, a notice has no `field` or `label`, but its text starts with the label.
fn refusal_in(notice: Notice) -> Refusal? {
  if notice.kind != :invalid { return none }
  number = try Number.all.first_where(it => notice.text.starts_with(it.label()))
  Refusal { number, notice }
}

fn dismiss(refusal: Refusal) {
  if refusal.notice is some(notice) {
    notice.choose(:dismiss)
  } else {
    @left_blank.retain(it => it != refusal.number)
  }
}

// `saved` and `on.set` are in days, or in cents for postage.
pub view NumberField(number: Number, saved: Int, on.set: Int) {
  fn take_entry(entry: Int?) {
    dismiss(Refusal { number })
    if entry is some(taken) { on.set(taken) } else { @left_blank.push(number) }
  }

  <div>
    <label class="number">
      {number.title}
      // The type of an input's value sets the range that it takes.
      <span class="input">
        if number.is_days {
          <input
            aria-label={number.label()}
            inputmode="numeric"
            value={Days.of(saved)}
            on.change={take_entry(value)}
          />
          <span>"days"</span>
        } else {
          <span>"$"</span>
          <input
            aria-label={number.label()}
            inputmode="decimal"
            value={PostageUsd.of(Usd.units(saved))}
            on.change={take_entry(value?.units)}
          />
        }
      </span>
    </label>
    <RefusalBeside number={number}/>
  </div>
}

view RefusalBeside(number: Number) {
  live found = @refusals.first_where(it => it.number == number)

  // Stet's notices are read aloud from the foot of the page.
  live is_alert = @found is some(refusal) and refusal.notice is none

  <p class="refusal" key={@is_alert} role={if @is_alert { "alert" } else { none }}>
    if @found is some(refusal) {
      {number.range()}
      <button class="plain" aria-label="Dismiss" on.click={dismiss(refusal)}>
        <Icon name={icons.x}/>
      </button>
    }
  </p>
}

// A refusal outlasts its screen, so this goes in the page's frame. Stet's notices have to be drawn
// here even while their fields show them, or it would draw them itself. Others pass over this view.
pub view RefusalsAtFoot(are_fields_shown: Bool) {
  <div class={if are_fields_shown { "sr-only" } else { "refusal-notice" }}>
    <Notices>
      view show(notice) {
        if refusal_in(notice) is some(refusal) {
          <NamedRefusal refusal={refusal} has_button={not are_fields_shown}/>
        }
      }
    </Notices>
    for number in @left_blank if not are_fields_shown {
      <NamedRefusal role="alert" refusal={Refusal { number }} has_button/>
    }
  </div>
}

view NamedRefusal(refusal: Refusal, has_button: Bool, ...p) {
  <p class="alert danger" ...>
    "{refusal.number.label()}: {refusal.number.range()} "
    if has_button { <button on.click={dismiss(refusal)}>"Dismiss"</button> }
  </p>
}
