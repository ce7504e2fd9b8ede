// A refund with its working, for a return that's planned or one that has gone.
import icons { Icon }
import ../rules/ledger { Refund }
import ../rules/money { dollars }
import ../rules/quote { Quote }
import ../words/working { givers_part, headline, split_notes, working }

pub view Receipt(quote: Quote) {
  <div class="receipt">
    (lead, outcome) = headline(quote)
    <div role="status">
      <p class="headline">"{lead} " <strong>{outcome}</strong></p>
      if givers_part(quote) is some(part) {
        <p class="giver">"{part}, which makes {dollars(quote.refund.total)} in all."</p>
      }
    </div>
    if quote.parcel.pays_back() { <Shares refund={quote.refund}/> }
    <ul class="working">
      for position, step in working(quote) key position {
        <li class.loss={step.amount < 0}>
          <span>{step.label}</span>
          <span class="amount">{dollars(step.amount)}</span>
          <small>{step.note}</small>
        </li>
      }
    </ul>
    <p class="split-notes">{split_notes(quote).join(" ")}</p>
  </div>
}

view Shares(refund: Refund) {
  <dl class="shares">
    <div class="to-card">
      <dt><Icon name={icons.credit_card}/>"To the card"</dt>
      <dd>{dollars(refund.to_card)}</dd>
    </div>
    <div class="to-credit">
      <dt><Icon name={icons.wallet}/>"As store credit"</dt>
      <dd>{dollars(refund.to_credit())}</dd>
    </div>
  </dl>
}
