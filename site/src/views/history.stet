// Where the money that was paid has gone, and the returns so far.
import icons { Icon }
import locale
import widgets/dialog
import widgets/toasts
import ../desk
import ../rules/money { dollars }
import ../rules/parcel { Parcel }
import ../rules/pricing
import ../rules/quote { Quote }
import ../words/names { item_name }
import ./receipt { Receipt }
import ./unsaved { Unsaved }

pub view History() {
  live paid = pricing.paid(desk.on_screen.order)

  <section class="panel" id="history" tabindex="-1">
    <h2>"Where the {dollars(@paid)} that was paid goes"</h2>
    <MoneyBar paid={@paid}/>
    if not desk.on_screen.parcels.is_empty() {
      <ol class="returns">
        for position, parcel in desk.on_screen.parcels key position {
          <PastReturn
            number={position + 1}
            parcel={parcel}
            total={desk.ledger.refunds[position].total}
          />
        }
      </ol>
    }
  </section>
}

table Part | label: Str {
  refunded | "Already paid back"
  next     | "This return"
  postage  | "Return postage"
  kept     | "What you keep"
}

fn amount(part: Part) -> Int {
  match part {
    :refunded => desk.ledger.refunded()
    :next => desk.next_return.refund.total
    :postage => desk.next_return.all_postage()
    :kept => pricing.cost(desk.on_screen.order, desk.next_return.after)
  }
}

view MoneyBar(paid: Int) {
  <div class="bar" aria-hidden="true">
    for part in Part.all if amount(part) > 0 {
      <span class="part-{part.name}" style.width="{amount(part) * 100 / paid}%"></span>
    }
  </div>
  <dl class="legend">
    for part in Part.all if part != :postage or amount(part) > 0 {
      <div class="part-{part.name}"><dt>{part.label}</dt><dd>{dollars(amount(part))}</dd></div>
    }
  </dl>
}

action undo_last() {
  skip if running

  shown = copy desk.on_screen
  question = "Undo return {shown.parcels.size}?"
  detail = "Its items will be ticked again, with the options that they have today."
  if not await dialog.confirm(question, detail: detail, accept: "Undo it") { return }
  if not desk.cancel_last(shown) {
    toasts.show("This order has just changed, so nothing was undone.", kind: :warning)
  }
}

view PastReturn(number: Int, parcel: Parcel, total: Int) {
  var is_slip_open = false
  live names = desk.on_screen.order.items()
    .filter(item => parcel.has(item.id))
    .map(item => item_name(desk.on_screen.order, item))

  <li>
    <div class="contents">
      <strong>"Return {number}: {dollars(total)}"</strong>
      <small>"{locale.date(parcel.sent)} · {locale.list(@names)}"</small>
    </div>
    if number == desk.on_screen.parcels.size {
      <button class="ghost small" aria-label="Undo return {number}" on.click={undo_last()}>
        <Icon name={icons.undo_2}/>"Undo"
      </button>
    }
    <button class="small" aria-label="Slip for return {number}" on.click={@is_slip_open = true}>
      <Icon name={icons.receipt_text}/>"Slip"
    </button>
    if @is_slip_open {
      <Slip
        number={number}
        quote={desk.on_screen.slip(number - 1)}
        on.close={@is_slip_open = false}
      />
    }
  </li>
}

view Slip(number: Int, quote: Quote, on.close) {
  <dialog.Dialog aria-label="Return slip" on.close={on.close()}>
    <Unsaved/>
    <div class="slip">
      <hgroup>
        <h2>"{desk.on_screen.title}, return {number}"</h2>
        <p>{locale.date(quote.parcel.sent, style: :long)}</p>
      </hgroup>
      <Receipt quote={quote}/>
      <div class="row slip-buttons">
        <button class="end" on.click={Window.print()}><Icon name={icons.printer}/>"Print"</button>
        <button class="primary" autofocus on.click={on.close()}>"Close"</button>
      </div>
    </div>
  </dialog.Dialog>
}
