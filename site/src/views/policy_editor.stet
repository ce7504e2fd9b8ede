// The shop's policy, where every change is saved and applied at once.
import icons { Icon }
import notices { Notice, Notices }
import widgets/dialog
import ../desk
import ../rules/figures { Usd }
import ../rules/money { Postage, dollars }
import ../rules/parcel { Split }
import ../rules/policy { Days, Policy, max_days }
import ./category_terms { AllowanceField, CategoryTerms }

action restore() {
  skip if running

  if await dialog.confirm(
    "Restore the sample policy?",
    detail: "Your changes to it will be lost.",
    accept: "Restore",
  ) {
    desk.restore_policy()
  }
}

pub view PolicyEditor() {
  live refund = desk.next_return.refund

  <div class="policy">
    <div class="row whole-width">
      <p class="effect" role="status">
        "Changes apply at once. The return from “{desk.on_screen.title}” now gives "
        <strong>"{dollars(@refund.to_card)} to the card"</strong>
        " and "
        <strong>"{dollars(@refund.to_credit())} in store credit"</strong>
        "."
      </p>
      <button class="end" disabled={desk.shop_policy == Policy {}} on.click={restore()}>
        <Icon name={icons.rotate_ccw}/>"Restore the sample policy"
      </button>
    </div>
    <ChangeOfMind policy={desk.shop_policy}/>
    <Faults policy={desk.shop_policy}/>
    <Money policy={desk.shop_policy}/>
    <section class="panel categories">
      <h2><Icon name={icons.shapes}/>"The most that a change of mind gets"</h2>
      <CategoryTerms/>
    </section>
    <Promises/>
  </div>
}

view ChangeOfMind(policy: Policy) {
  <section class="panel">
    <h2><Icon name={icons.calendar_days}/>"A change of mind"</h2>
    <DaysField
      label="Refund"
      days={policy.refund_days}
      on.set={desk.change_policy(it => it.refund_days = value)}
    />
    <DaysField
      label="Credit or exchange"
      days={policy.credit_days}
      on.set={desk.change_policy(it => it.credit_days = value)}
    />
    <DaysField
      label="The same for a gift"
      days={policy.gift_days}
      on.set={desk.change_policy(it => it.gift_days = value)}
    />
    <small>"Days count from delivery. Each lasts at least as long as those above it."</small>
  </section>
}

view Faults(policy: Policy) {
  <section class="panel">
    <h2><Icon name={icons.wrench}/>"A fault"</h2>
    <DaysField
      label="Money back"
      days={policy.fault_refund_days}
      on.set={desk.change_policy(it => it.fault_refund_days = value)}
    />
    <DaysField
      label="Warranty"
      days={policy.warranty_days}
      on.set={desk.change_policy(it => it.warranty_days = value)}
    />
    <small>
      "The warranty gives an exchange or a repair, or store credit for what can’t be repaired. "
      "It lasts at least as long as any other window, and a fault never gets less time than a change of mind."
    </small>
  </section>
}

view Money(policy: Policy) {
  <section class="panel">
    <h2><Icon name={icons.credit_card}/>"Money"</h2>
    <label>
      "A mixed payment is refunded"
      <select value={policy.split} on.change={desk.change_policy(it => it.split = value)}>
        for split in Split.all { <option value={split.name}>{split.label}</option> }
      </select>
    </label>
    <label>
      "A final sale item gets at most"
      <AllowanceField
        label="A final sale item gets at most"
        allowance={policy.final_sale}
        on.set={desk.change_policy(it => it.final_sale = value)}
      />
    </label>
    <PostageField postage={policy.postage} on.set={desk.change_policy(it => it.postage = value)}/>
    <small>"Postage comes off a change of mind, once for each order."</small>
  </section>
}

const in_days = ", in days"
const days_range = "This takes a whole number from 0 to {max_days.with_commas()}."
const postage_label = "Return postage"
const postage_range = "This takes $0 to $100, to the cent."

// The label of the field that a notice is about, and what that field takes. Stet's notice gives the
// label, and says only that the field isn't valid.
fn refusal(notice: Notice) -> (Text, Text)? {
  if notice.kind != :invalid { return none }
  if notice.text.starts_with(postage_label) { return (postage_label, postage_range) }
  (name, some(_)) = notice.text.cut_text(in_days) else return none
  ("{name}{in_days}", days_range)
}

// Stet gives no notice for a blank. This has the label and the range of each field that got one.
var blanks = Map<Text, Text>()

fn forget_blank(field: Str) { @blanks.retain((label, _) => label != field) }

view DaysField(label: Str, days: Days, on.set: Days) {
  live field = "{label}{in_days}"
  live shown: Days? = days

  fn take_entry(entry: Days?) {
    forget_blank(@field)
    if entry is some(number) { on.set(number) } else { @blanks[@field] = days_range }
  }

  <div>
    <label class="number">
      {label}
      <span class="input">
        <input
          aria-label={@field}
          inputmode="numeric"
          value={@shown}
          on.change={take_entry(value)}
        />
        <span>"days"</span>
      </span>
    </label>
    <Refusal field={@field}/>
  </div>
}

type PostageUsd = Usd where 0 <= it <= 100

view PostageField(postage: Postage, on.set: Postage) {
  live shown: PostageUsd? = PostageUsd(Usd.units(postage))

  fn take_entry(entry: PostageUsd?) {
    forget_blank(postage_label)
    if entry is some(sum) { on.set(sum.units) } else { @blanks[postage_label] = postage_range }
  }

  <div>
    <label class="number">
      {postage_label}
      <span class="input">
        <span>"$"</span>
        <input
          aria-label={postage_label}
          inputmode="decimal"
          value={@shown}
          on.change={take_entry(value)}
        />
      </span>
    </label>
    <Refusal field={postage_label}/>
  </div>
}

view Refusal(field: Str) {
  if @blanks.get(field) is some(range) {
    <p class="refusal" role="alert">
      {range}
      <button class="plain" aria-label="Dismiss" on.click={forget_blank(field)}>
        <Icon name={icons.x}/>
      </button>
    </p>
  } else {
    <InvalidEntry field={field}/>
  }
}

view InvalidEntry(field: Str) {
  <p class="refusal">
    for notice in notices.all key notice.id {
      if refusal(notice) is some((label, range)) and label == field {
        {range}
        <notices.Button class="plain" aria-label="Dismiss" notice={notice} choice={:dismiss}>
          <Icon name={icons.x}/>
        </notices.Button>
      }
    }
  </p>
}

// A refusal outlasts its screen, so this goes in the page's frame. While the field is there to show
// it, it's only read aloud from here. Other notices pass over this view.
pub view RefusalNotice(is_field_shown: Bool) {
  <div class={if is_field_shown { "sr-only" } else { "refusal-notice" }}>
    <Notices>
      view show(notice) {
        if refusal(notice) is some((label, range)) {
          <p class="alert danger">
            "{label}: {range} "
            if not is_field_shown { <notices.Buttons notice={notice}/> }
          </p>
        }
      }
    </Notices>
    for label, range in @blanks if not is_field_shown key label {
      <p class="alert danger" role="alert">
        "{label}: {range} "
        <button on.click={forget_blank(label)}>"Dismiss"</button>
      </p>
    }
  </div>
}

view Promises() {
  <section class="panel promises">
    <h2><Icon name={icons.lock}/>"What no policy can change"</h2>
    <ul>
      <li>"Refunds from an order never come to more than was paid."</li>
      <li>"Sending items separately gives the same total as sending them together."</li>
      <li>
        "A faulty item is never refused under a change-of-mind rule, and still counts toward offers."
      </li>
      <li>
        "A lost offer never takes back more than the price of what you send, so a return never leaves you owing."
      </li>
      <li>
        "Send everything back, and everything is paid back, shipping included, less any return postage."
      </li>
      <li>"Returns that are already recorded stay as they are."</li>
    </ul>
  </section>
}
