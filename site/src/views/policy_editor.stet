// The shop's policy, where every change is saved and applied at once.
import icons { Icon }
import widgets/dialog
import ../desk
import ../rules/money { dollars }
import ../rules/parcel { Split }
import ../rules/policy { Policy }
import ./category_terms { AllowanceField, CategoryTerms }
import ./policy_numbers { NumberField }

action restore() {
  skip if running

  if await dialog.confirm(
    "Restore the sample policy?",
    detail: "Your changes to it will be lost.",
    accept: "Restore",
  ) {
    desk.restore_policy()
  }
}

pub view PolicyEditor() {
  live refund = desk.next_return.refund

  <div class="policy">
    <div class="row whole-width">
      <p class="effect" role="status">
        "Changes apply at once. The return from “{desk.on_screen.title}” now gives "
        <strong>"{dollars(@refund.to_card)} to the card"</strong>
        " and "
        <strong>"{dollars(@refund.to_credit())} in store credit"</strong>
        "."
      </p>
      <button class="end" disabled={desk.shop_policy == Policy {}} on.click={restore()}>
        <Icon name={icons.rotate_ccw}/>"Restore the sample policy"
      </button>
    </div>
    <ChangeOfMind policy={desk.shop_policy}/>
    <Faults policy={desk.shop_policy}/>
    <Money policy={desk.shop_policy}/>
    <section class="panel categories">
      <h2><Icon name={icons.shapes}/>"The most that a change of mind gets"</h2>
      <CategoryTerms/>
    </section>
    <Promises/>
  </div>
}

view ChangeOfMind(policy: Policy) {
  <section class="panel">
    <h2><Icon name={icons.calendar_days}/>"A change of mind"</h2>
    <NumberField
      number={:refund_days}
      saved={policy.refund_days}
      on.set={desk.change_policy(it => it.refund_days = value)}
    />
    <NumberField
      number={:credit_days}
      saved={policy.credit_days}
      on.set={desk.change_policy(it => it.credit_days = value)}
    />
    <NumberField
      number={:gift_days}
      saved={policy.gift_days}
      on.set={desk.change_policy(it => it.gift_days = value)}
    />
    <small>"Days count from delivery. Each lasts at least as long as those above it."</small>
  </section>
}

view Faults(policy: Policy) {
  <section class="panel">
    <h2><Icon name={icons.wrench}/>"A fault"</h2>
    <NumberField
      number={:fault_refund_days}
      saved={policy.fault_refund_days}
      on.set={desk.change_policy(it => it.fault_refund_days = value)}
    />
    <NumberField
      number={:warranty_days}
      saved={policy.warranty_days}
      on.set={desk.change_policy(it => it.warranty_days = value)}
    />
    <small>
      "The warranty gives an exchange or a repair, or store credit for what can’t be repaired. "
      "It lasts at least as long as any other window, and a fault never gets less time than a change of mind."
    </small>
  </section>
}

view Money(policy: Policy) {
  <section class="panel">
    <h2><Icon name={icons.credit_card}/>"Money"</h2>
    <label>
      "A mixed payment is refunded"
      <select value={policy.split} on.change={desk.change_policy(it => it.split = value)}>
        for split in Split.all { <option value={split.name}>{split.label}</option> }
      </select>
    </label>
    <label>
      "A final sale item gets at most"
      <AllowanceField
        label="A final sale item gets at most"
        allowance={policy.final_sale}
        on.set={desk.change_policy(it => it.final_sale = value)}
      />
    </label>
    <NumberField
      number={:postage}
      saved={policy.postage}
      on.set={desk.change_policy(it => it.postage = value)}
    />
    <small>"Postage comes off a change of mind, once for each order."</small>
  </section>
}

view Promises() {
  <section class="panel promises">
    <h2><Icon name={icons.lock}/>"What no policy can change"</h2>
    <ul>
      <li>"Refunds from an order never come to more than was paid."</li>
      <li>"Sending items separately gives the same total as sending them together."</li>
      <li>
        "A faulty item is never refused under a change-of-mind rule, and still counts toward offers."
      </li>
      <li>
        "A lost offer never takes back more than the price of what you send, so a return never leaves you owing."
      </li>
      <li>
        "Send everything back, and everything is paid back, shipping included, less any return postage."
      </li>
      <li>"Returns that are already recorded stay as they are."</li>
    </ul>
  </section>
}
