// The shop's policy, where every change is saved and applied at once.
import icons { Icon }
import notices { Notice, Notices }
import widgets/dialog
import ../desk
import ../rules/money { dollars }
import ../rules/parcel { Split }
import ../rules/policy { Days, Policy, max_days }
import ./category_terms { AllowanceField, CategoryTerms }

action restore() {
  skip if running

  if await dialog.confirm(
    "Restore the sample policy?",
    detail: "Your changes to it will be lost.",
    accept: "Restore",
  ) {
    desk.restore_policy()
  }
}

pub view PolicyEditor() {
  live refund = desk.next_return.refund

  <div class="policy">
    <div class="row whole-width">
      <p class="effect" role="status">
        "Changes apply at once. The return from “{desk.current.title}” now gives "
        <strong>"{dollars(@refund.to_card)} to the card"</strong>
        " and "
        <strong>"{dollars(@refund.to_credit())} in store credit"</strong>
        "."
      </p>
      <button class="end" disabled={desk.shop_policy == Policy {}} on.click={restore()}>
        <Icon name={icons.rotate_ccw}/>"Restore the sample policy"
      </button>
    </div>
    <ChangeOfMind policy={desk.shop_policy}/>
    <Faults policy={desk.shop_policy}/>
    <Money policy={desk.shop_policy}/>
    <section class="panel categories">
      <h2><Icon name={icons.shapes}/>"The most that a change of mind gets"</h2>
      <CategoryTerms/>
    </section>
    <Promises/>
  </div>
}

view ChangeOfMind(policy: Policy) {
  <section class="panel">
    <h2><Icon name={icons.calendar_days}/>"A change of mind"</h2>
    <DaysField
      label="Refund"
      days={policy.refund_days}
      on.set={desk.change_policy(it => it.refund_days = value)}
    />
    <DaysField
      label="Credit or exchange"
      days={policy.credit_days}
      on.set={desk.change_policy(it => it.credit_days = value)}
    />
    <DaysField
      label="The same for a gift"
      days={policy.gift_days}
      on.set={desk.change_policy(it => it.gift_days = value)}
    />
    <small>"Days count from delivery. Each lasts at least as long as those above it."</small>
  </section>
}

view Faults(policy: Policy) {
  <section class="panel">
    <h2><Icon name={icons.wrench}/>"A fault"</h2>
    <DaysField
      label="Money back"
      days={policy.fault_refund_days}
      on.set={desk.change_policy(it => it.fault_refund_days = value)}
    />
    <DaysField
      label="Warranty"
      days={policy.warranty_days}
      on.set={desk.change_policy(it => it.warranty_days = value)}
    />
    <small>
      "The warranty gives an exchange or a repair, or store credit for what can’t be repaired. "
      "It lasts at least as long as any other window, and a fault never gets less time than a change of mind."
    </small>
  </section>
}

view Money(policy: Policy) {
  <section class="panel">
    <h2><Icon name={icons.credit_card}/>"Money"</h2>
    <label>
      "A mixed payment is refunded"
      <select value={policy.split} on.change={desk.change_policy(it => it.split = value)}>
        for split in Split.all { <option value={split.name}>{split.label}</option> }
      </select>
    </label>
    <label>
      "A final sale item gets at most"
      <AllowanceField
        label="A final sale item gets at most"
        allowance={policy.final_sale}
        on.set={desk.change_policy(it => it.final_sale = value)}
      />
    </label>
  </section>
}

const in_days = ", in days"
const days_range = "This takes a whole number from 0 to {max_days.with_commas()}."

// The label of the DaysField that a notice is about. Stet's notice gives that, and says only that
// the field isn't valid.
fn refused_field(notice: Notice) -> Text? {
  (label, some(_)) = notice.text.cut_text(in_days) else return none
  if notice.kind == :invalid { label } else { none }
}

view DaysField(label: Str, days: Days, on.set: Days) {
  <div class="days-field">
    <label class="days">
      {label}
      <span class="input">
        <input
          aria-label="{label}{in_days}"
          inputmode="numeric"
          value={days}
          on.change={on.set(value)}
        />
        <span>"days"</span>
      </span>
    </label>
    <p class="refusal">
      if notices.all.first_where(it => refused_field(it) == label) is some(notice) {
        {days_range}
        <notices.Button class="plain" aria-label="Dismiss" notice={notice} choice={:dismiss}>
          <Icon name={icons.x}/>
        </notices.Button>
      }
    </p>
  </div>
}

// A refusal outlasts its screen, so this goes in the page's frame. While the field is there to show
// it, it's only read aloud from here. Other notices pass over this view.
pub view DaysNotice(is_field_shown: Bool) {
  <Notices class={if is_field_shown { "sr-only" } else { "days-notice" }}>
    view show(notice) {
      if refused_field(notice) is some(label) {
        <p class="alert danger">
          "{label}{in_days}: {days_range} "
          if not is_field_shown { <notices.Buttons notice={notice}/> }
        </p>
      }
    }
  </Notices>
}

view Promises() {
  <section class="panel promises">
    <h2><Icon name={icons.lock}/>"What no policy can change"</h2>
    <ul>
      <li>"Refunds from an order never come to more than was paid."</li>
      <li>"Sending items separately gives the same total as sending them together."</li>
      <li>
        "A faulty item is never refused under a change-of-mind rule, and still counts toward offers."
      </li>
      <li>
        "A lost offer never takes back more than the price of what you send, so a return never leaves you owing."
      </li>
      <li>"Send everything back, and everything is paid back, shipping included."</li>
      <li>"Returns that are already recorded stay as they are."</li>
    </ul>
  </section>
}
