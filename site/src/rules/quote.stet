// What one parcel does to an order, whether it's about to go or has gone.
import ./ledger { Ledger, Refund }
import ./order { Gone, Item, Order, extends }
import ./parcel { Line, Parcel, gone_after, reason_after }
import ./postage { Run }
import ./pricing { cost, paid }
import ./tax

pub data Quote {
  order: Order,
  parcel: Parcel,
  before: Gone,
  after: Gone,
  refund: Refund,
  earlier_refunds: List<Refund>,
  run: Run,
}

pub fn Quote.new(earlier: Ledger, parcel: Parcel) -> Quote {
  claim identical(result.order, earlier.order) and result.parcel == parcel
  claim identical(result.before, earlier.gone) and extends(result.after, result.before)
  claim result.refund.before_postage()
    == cost(result.order, result.before) - cost(result.order, result.after)
  claim every id: Int {
    result.after.get(id) == reason_after(earlier.gone, parcel.lines, id)
  }

  // What's been paid back, this return, the postage and what's kept come to just what was paid.
  claim earlier.refunded()
      + result.refund.total
      + result.all_postage()
      + cost(earlier.order, result.after)
    == paid(earlier.order)
  claim earlier.refunded() + result.refund.total <= paid(earlier.order)
  claim result.refund.to_card >= 0 and result.refund.to_credit() >= 0

  // Postage never leaves her owing.
  claim result.refund.total >= 0 and result.all_postage() >= 0
  claim result.all_postage() == earlier.run_at(parcel.postage).paid(result.order, result.after)

  claim result.refund.postage == result.all_postage() - earlier.postage

  // Her part and the giver's are never negative.
  claim result.refund.to_shopper() >= 0 and result.refund.to_giver >= 0

  // The tax that comes back is the fall in the tax on what's kept, and is never a charge.
  claim result.refund.tax
    == tax.on_kept(result.order, result.before) - tax.on_kept(result.order, result.after)
  claim result.refund.tax >= 0

  // The refund that's quoted is the one that recording the parcel gives.
  claim earlier.after(parcel).refunds == earlier.refunds + [result.refund]

  later = earlier.after(parcel)
  refund = later.refunds[earlier.refunds.size]
  Quote {
    order: earlier.order,
    parcel,
    before: earlier.gone,
    after: later.gone,
    refund,
    earlier_refunds: earlier.refunds,
    run: earlier.run_at(parcel.postage),
  }
}

pub fn Quote.earlier_postage(self) -> Int { @earlier_refunds.sum(refund => refund.postage) }
pub fn Quote.all_postage(self) -> Int { @earlier_postage() + @refund.postage }

// The parcel's lines with their items.
pub fn Quote.contents(self) -> List<(Item, Line)> {
  items = @order.items()
  @parcel.lines.filter_map(
    line => (copy (try items.first_where(item => item.id == line.item)), line)
  )
}

// How much smaller the refund would be if this item stayed at home.
fn Quote.added_by(self, id: Int) -> Int {
  without = gone_after(@before, @parcel.lines.filter(line => line.item != id))
  postage_added = @all_postage() - @run.paid(@order, without)
  cost(@order, without) - cost(@order, @after) - postage_added
}

pub data Bargain { item: Item, cost: Int }

// Finds an unwanted item that adds less than half its price to the refund, and may be worth
// keeping.
pub fn Quote.bargain(self) -> Bargain? {
  @contents()
    .filter(((_, line)) => line.remedy.pays_back and line.reason == :unwanted)
    .map(((item, _)) => Bargain { item, cost: @added_by(item.id) })
    .filter(bargain => bargain.cost * 2 < bargain.item.price)
    .max_by(bargain => bargain.item.price - bargain.cost)
}
