// The refunds from one order. A refund is the fall in the price of what's kept, less postage. At
// one price of postage, the total depends only on what has gone, and not on how it was divided
// among parcels.
import ./money { Postage }
import ./order { Gone, Order, extends }
import ./parcel { Parcel, Split, gone_after, reason_after, reason_in }
import ./postage { Run }
import ./pricing { cost, paid, paid_by_card, paid_by_credit }
import ./tax

part lemmas/ledger

pub data Refund {
  total: Int,
  to_card: Int,
  // Store credit that was spent on the order, and is given back.
  credit_restored: Int,
  // The part of the total, on the card or as store credit, that goes to whoever paid for a gift.
  to_giver: Int,
  // The sales tax that comes back.
  tax: Int,
  // What has been taken off the total for postage. It's negative if some is given back.
  postage: Int,
}

pub fn Refund.before_postage(self) -> Int { @total + @postage }

pub fn Refund.to_shopper(self) -> Int {
  claim @to_giver + result == @total

  @total - @to_giver
}

pub fn Refund.to_credit(self) -> Int {
  claim @to_card + result == @total

  @total - @to_card
}

// Store credit that's given in place of a refund.
pub fn Refund.credit_issued(self) -> Int { @to_credit() - @credit_restored }

pub type Ledger {
  pub readonly order: Order,
  pub readonly gone: Gone,
  pub readonly refunds: List<Refund>,
  pub readonly postage: Postage,
  pub readonly run: Run,
}
  // Refunds never exceed what was paid, and every cent is refunded, pays for postage or pays for
  // what's kept.
  claim @refunds.sum(refund => refund.total) <= paid(@order)
  claim @refunds.sum(refund => refund.total) + @postage == paid(@order) - cost(@order, @gone)
  // Neither way of paying is repaid more than it paid, so store credit never turns into cash.
  claim @refunds.sum(refund => refund.to_card) <= paid_by_card(@order)
  claim @refunds.sum(refund => refund.credit_restored) <= paid_by_credit(@order)
  // The tax paid back never exceeds the tax paid.
  claim @refunds.sum(refund => refund.tax) <= tax.paid(@order)
  claim @refunds.sum(refund => refund.tax)
    == tax.on_kept(@order, Gone()) - tax.on_kept(@order, @gone)
  // The order's postage is that of all its returns, and is what the latest run has brought it to.
  claim @postage == @refunds.sum(refund => refund.postage) and @postage == @run.paid(@order, @gone)
  claim every id: Int { @gone.has(id) or not @run.start.has(id) }
  // An order with only faults, exchanges and repairs pays no postage.
  claim if (every id: Int { @gone.get(id) != :unwanted }) {
    @run.paid_before == 0 and every refund in @refunds { refund.postage == 0 }
  }
  // Nobody is ever charged for a return, in tax, postage or otherwise.
  claim every refund in @refunds {
    refund.to_card >= 0
      and refund.credit_restored >= 0
      and refund.to_card + refund.credit_restored <= refund.total
      and 0 <= refund.to_giver <= refund.total
      and 0 <= refund.tax <= refund.before_postage()
  }

pub fn Ledger.new(order: Order) -> Ledger {
  Ledger { order, gone: Gone(), refunds: [], postage: 0, run: Run {} }
}

pub fn Ledger.refunded(self) -> Int { @refunds.sum(refund => refund.total) }
pub fn Ledger.to_giver(self) -> Int { @refunds.sum(refund => refund.to_giver) }

pub fn Ledger.to_shopper(self) -> Int {
  claim result >= 0 and @to_giver() >= 0 and result + @to_giver() == @refunded()

  @refunds.sum(refund => refund.to_shopper())
}

// The run that a parcel joins or begins, if it's sent at this price of postage.
pub fn Ledger.run_at(self, price: Postage) -> Run {
  claim result.price == price and result.paid(@order, @gone) == @postage

  if price == @run.price { return @run }

  begun = Run { price, start: @gone, paid_before: @postage }
  proof postage.faults_travel_free(begun, @order, @gone)
  begun
}

pub fn Ledger.record(edit self, parcel: Parcel) -> Refund {
  claim identical(@order, old @order) and @refunds == old @refunds + [result]
  claim every id: Int { @gone.get(id) == reason_after(old @gone, parcel.lines, id) }

  // A return never takes the order's postage past its own price, and at $0 it moves none.
  claim identical(@run, (old self).run_at(parcel.postage))
  claim @postage <= max(old @postage, parcel.postage)
  claim if parcel.postage == 0 { result.postage == 0 }

  // A return of only refunds gives no new store credit.
  claim if parcel.lines.all(line => line.remedy == :refund) { result.credit_issued() == 0 }

  // Only an item that hasn't gone yet is paid for, and only its refund can go to the card.
  claim if parcel.lines.all(
    line => (old @gone).has(line.item) or line.remedy is :exchange | :repair
  ) {
    result.total == 0
  }

  claim if parcel.lines.all(line => (old @gone).has(line.item) or line.remedy != :refund) {
    result.to_card == 0
  }

  // If one way of paying is repaid first, the other gets nothing until that has had all it paid.
  claim if parcel.split == :card_first and result.credit_restored > 0 {
    @refunds.sum(refund => refund.to_card) == paid_by_card(@order)
  }

  claim if parcel.split == :credit_first and result.to_card > 0 {
    @refunds.sum(refund => refund.credit_restored) == paid_by_credit(@order)
  }

  // All of a return is hers unless it refunds a gift.
  claim if parcel.lines.all(line => not line.is_gift or line.remedy != :refund) {
    result.to_giver == 0
  }

  // None of the giver's part is new store credit.
  claim if parcel.refunds_giver_in_full {
    result.to_card + result.credit_restored >= result.to_giver
  }

  run = @run_at(parcel.postage)
  bill = cost(@order, @gone)
  after = gone_after(@gone, parcel.lines)
  proof if (every id: Int { after.get(id) != :unwanted }) {
    postage.faults_travel_free(run, @order, after)
  }

  (total, postage_due) = @payout(run, bill, after)
  to_giver = min(total, @gifts_alone(parcel, bill))

  // This much goes back the way that the order was paid, and the rest is new store credit.
  repaid = max(min(total, @refunds_alone(parcel, run, bill)), least_repaid(parcel, to_giver))
  to_card = @card_part(repaid, parcel.split)
  refund = Refund {
    total,
    to_card,
    credit_restored: repaid - to_card,
    to_giver,
    tax: tax.on_kept(@order, @gone) - tax.on_kept(@order, after),
    postage: postage_due,
  }

  @refunds.push(refund)
  @gone = after
  @postage += postage_due
  @run = run
  refund
}

// What a return that leaves `after` gone would pay, and the postage that has come off that.
// Pricing is slow, so these helpers are all given `bill`, the price of what's kept so far.
fn Ledger.payout(self, run: Run, bill: Int, after: Gone) -> (Int, Int) {
  proved require extends(after, @gone) and bill == cost(@order, @gone)
  proved require run.paid(@order, @gone) == @postage
  claim result.0 >= 0

  proof pricing.cost_only_falls(@order, @gone, after)
  proof postage.postage_takes_no_more_than_is_paid(run, @order, @gone, after)
  postage_due = run.paid(@order, after) - @postage
  (bill - cost(@order, after) - postage_due, postage_due)
}

// What a parcel's refunded items would get if they went alone, after postage.
fn Ledger.refunds_alone(self, parcel: Parcel, run: Run, bill: Int) -> Int {
  proved require bill == cost(@order, @gone) and run.paid(@order, @gone) == @postage
  claim result >= 0
  claim if parcel.lines.all(line => line.remedy == :refund) {
    result == @payout(run, bill, gone_after(@gone, parcel.lines)).0
  }

  after = gone_after(@gone, parcel.lines.filter(line => line.remedy == :refund))
  prove if parcel.lines.all(line => line.remedy == :refund) {
    identical(after, gone_after(@gone, parcel.lines))
  }

  @payout(run, bill, after).0
}

// What a parcel's refunded gifts would get if they went alone, before postage.
fn Ledger.gifts_alone(self, parcel: Parcel, bill: Int) -> Int {
  proved require bill == cost(@order, @gone)
  claim result >= 0
  claim if parcel.lines.all(line => @gone.has(line.item) or not line.repays_giver()) { result == 0 }

  after = gone_after(@gone, parcel.lines.filter(line => line.repays_giver()))
  proof pricing.cost_only_falls(@order, @gone, after)
  bill - cost(@order, after)
}

// New store credit is hers, so none of the giver's part may be paid as that. The refunded items
// alone can fall short of that part, since their figure is after postage and the giver's is before.
fn least_repaid(parcel: Parcel, to_giver: Int) -> Int {
  if parcel.refunds_giver_in_full { to_giver } else { 0 }
}

// Dividing the running total keeps one parcel's rounding from adding to another's.
fn Ledger.card_part(self, repaid: Int, split: Split) -> Int {
  proved require 0 <= repaid <= cost(@order, @gone) + @postage
  claim 0 <= result <= repaid

  spec card = @refunds.sum(refund => refund.to_card) + result
  spec credit = @refunds.sum(refund => refund.credit_restored) + repaid - result
  claim card <= paid_by_card(@order) and credit <= paid_by_credit(@order)
  claim if split == :card_first and result < repaid { card == paid_by_card(@order) }
  claim if split == :credit_first and result > 0 { credit == paid_by_credit(@order) }

  card_so_far = @refunds.sum(refund => refund.to_card)
  repaid_so_far = card_so_far + @refunds.sum(refund => refund.credit_restored)
  due = card_share(repaid_so_far + repaid, paid_by_card(@order), paid_by_credit(@order), split)
  (due - card_so_far).clamp(0, repaid)
}

// The card's part of all that has been repaid. In proportion, an odd cent goes to the card.
fn card_share(repaid: Int, by_card: Int, by_credit: Int, split: Split) -> Int {
  proved require by_card >= 0 and by_credit >= 0 and 0 <= repaid <= by_card + by_credit
  claim repaid - by_credit <= result <= by_card

  if by_credit == 0 { return repaid }
  match split {
    :in_proportion => repaid - Int(i128(repaid) * by_credit / (by_card + by_credit))
    :card_first => min(repaid, by_card)
    :credit_first => max(0, repaid - by_credit)
  }
}

pub fn Ledger.after(self, parcel: Parcel) -> Ledger {
  var later = copy self
  _ = later.record(parcel)
  later
}

pub fn replay(order: Order, parcels: [Parcel]) -> Ledger {
  claim accounts_for(result, order, parcels)
  claim posts_once(result, parcels)

  var ledger = Ledger(order)
  for at, parcel in parcels {
    invariant accounts_for(ledger, order, parcels[..at])
    invariant posts_once(ledger, parcels[..at])

    _ = ledger.record(parcel)
  }

  ledger
}
