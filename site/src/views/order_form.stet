// The dialog for entering an order, or correcting one.
import browser
import icons { Icon }
import router
import time { Date }
import widgets/dialog
import ../calendar
import ../desk
import ../rules/draft { CouponKind, Draft, Entered, Problem, TaxKind }
import ../rules/figures { Mark }
import ../rules/money { dollars }
import ../rules/order { Order }
import ../rules/pricing
import ../rules/purchase { Purchase }
import ../rules/reader { Field }
import ../rules/tax
import ../words/reasons { date_problem }
import ./order_fields { MoneyField, SectionFields }
import ./unsaved { Unsaved }

const discard_question = "Discard what you’ve typed?"
const out_of_date = "This order now has a return, or was changed or deleted in another tab."

fn save(form: Draft, existing: Purchase?) {
  Entered { order, earlier_ids } = form.read()
  if date_problem(form.delivered, calendar.today) is some(message) { fail Problem { message } }
  delivered = form.delivered else panic("a missing date is a problem")
  title = if form.title.is_blank() { "My order" } else { form.title.trim() }
  shown = existing else return desk.add_order(title, delivered, order)
  if not desk.correct_order(shown, title, delivered, order, earlier_ids) {
    fail Problem { message: out_of_date }
  }
}

// `locale.decimal_mark` gives the page's, which is always a point.
fn her_decimal_mark() -> Mark {
  numbers = NumberFormat(navigator.language) catch _ { return :point }
  if numbers.format(1.5).has(',') { :comma } else { :point }
}

fn first_draft(existing: Purchase?) -> Draft {
  draft = existing.map(it => Draft.from_order(it.title, it.delivered, it.order))
    else Draft.blank(calendar.today)
  Draft { ..draft, mark: her_decimal_mark() }
}

fn finished(form: Draft) -> Order? {
  form.read().order catch _ { return none }
}

// The tax and the total let her check what she has typed against her receipt.
view Total(form: Draft) {
  <output>
    if finished(form) is some(order) {
      if order.tax != :included {
        <small>"Tax {dollars(tax.paid(order))}, on {dollars(tax.taxed_part(order))} "</small>
      }
      "Total {dollars(pricing.paid(order))}, with {dollars(pricing.paid_by_card(order))} by card"
    }
  </output>
}

// `existing` is the order to correct, as it was when the form opened.
pub view OrderForm(existing: Purchase? = none, on.close) {
  var original = first_draft(existing)
  var form = @original
  var problem: Text? = none

  task guard_typing {
    run while @form != @original

    await router.ask_before_leaving(discard_question)
  }

  fn submit(replacing: Purchase?) {
    is_unchanged = replacing is not none and @form == @original
    if is_unchanged and finished(@form) is not none { return on.close() }
    save(@form, replacing) catch found {
      @problem = found.message
      return
    }

    on.close()
  }

  action leave() {
    skip if running

    if @form == @original
        or await dialog.confirm(discard_question, accept: "Discard", decline: "Keep editing") {
      await on.close()
    }
  }

  <dialog.AlertDialog class="order-form" aria-label="Order" on.close={leave()}>
    <form novalidate on.submit={submit(existing)} on.input={@problem = none}>
      <hgroup>
        <h2>
          if existing is none { "Enter your order" } else { "Edit this order" }
        </h2>
        <p>"Give each price as it is on your receipt, before any discount."</p>
      </hgroup>
      <div class="fields">
        <label>
          "Name of the order"
          <input placeholder="My order" maxlength="60" value={edit @form.title}/>
        </label>
        <label>
          {Field.delivered.label}
          // If this had a `value`, Stet would erase an incomplete date at the next click.
          <input
            type="date"
            on.mount={if @form.delivered is some(date) { element.value = "{date}" }}
            on.input={@form.delivered = Date.parse(value)}
          />
        </label>
      </div>
      <TaxFields form={edit @form}/>
      <Sections form={edit @form}/>
      <CouponFields form={edit @form}/>
      <div class="fields">
        <MoneyField field={:shipping_fee} amount={edit @form.shipping_fee}/>
        <MoneyField field={:free_from} blank="Never" amount={edit @form.free_from}/>
        <MoneyField field={:store_credit} amount={edit @form.store_credit}/>
      </div>
      <footer>
        <Unsaved/>
        if @problem is some(message) { <p class="alert danger" role="alert">{message}</p> }
        <Total form={@form}/>
        <button type="button" on.click={leave()}>"Cancel"</button>
        if @problem == out_of_date {
          <button type="button" on.click={submit(none)}>"Save as a new order"</button>
        }
        <button class="primary">"Save order"</button>
      </footer>
    </form>
  </dialog.AlertDialog>
}

// These come before the items, whose "Untaxed" boxes appear once tax is added.
view TaxFields(edit form: Draft) {
  <div class="fields">
    <label>
      "Sales tax"
      <select value={edit @form.tax}>
        for kind in TaxKind.all { <option value={kind.name}>{kind.label}</option> }
      </select>
    </label>
    if @form.tax == :rate {
      <label>
        {Field.tax_rate.label}
        <span class="input">
          <input aria-label={Field.tax_rate.label} inputmode="decimal" value={edit @form.tax_rate}/>
          <span>"%"</span>
        </span>
      </label>
    }
    if @form.tax == :amount {
      <MoneyField field={:tax_amount} blank="" amount={edit @form.tax_amount}/>
    }
    if @form.tax != :included {
      <label class="taxed-shipping">
        <input type="checkbox" checked={edit @form.is_shipping_taxed}/>"Shipping is taxed"
      </label>
    }
  </div>
}

view Sections(edit form: Draft) {
  for position, section in @form.sections {
    <SectionFields
      section={edit @form.sections[position]}
      has_tax={@form.tax != :included}
      on.remove={@form.sections.retain(it => it.id != section.id)}
    />
  }
  <div class="row">
    <button type="button" class="small" on.click={@form.add_section(:bundle)}>
      <Icon name={icons.tag}/>"Add a bundle"
    </button>
    <button type="button" class="small" on.click={@form.add_section(:multi_buy)}>
      <Icon name={icons.tags}/>"Add a multi-buy, such as 3 for 2"
    </button>
    if not @form.sections.any(it => it.kind == :full_price) {
      <button type="button" class="small" on.click={@form.add_section(:full_price)}>
        "Add items at full price"
      </button>
    }
  </div>
}

view CouponFields(edit form: Draft) {
  <div class="fields">
    <label>
      "Kind of coupon"
      <select value={edit @form.coupon}>
        for kind in CouponKind.all { <option value={kind.name}>{kind.label}</option> }
      </select>
    </label>
    if @form.coupon == :fixed {
      <MoneyField field={:coupon_amount} amount={edit @form.coupon_amount}/>
    }
    if @form.coupon == :percent {
      <label>
        {Field.coupon_percent.label} <input inputmode="numeric" value={edit @form.coupon_percent}/>
      </label>
    }
    if @form.coupon != :no_coupon {
      <MoneyField field={:coupon_minimum} amount={edit @form.coupon_minimum}/>
    }
  </div>
}
