// Compares the pricing with a slow, plain model, on orders that are small enough to search.
import ./helpers { parcel_of }
import ./ledger { Ledger }
import ./order { Coupon, Discount, Gone, Group, Item, Offer, Order, Rate, Reason, Shipping }
import ./parcel
import ./pricing
import ./quote { Quote }
import ./tax

pub type SmallPrice = Int where 1 <= it <= 40
pub type SmallAmount = Int where 0 <= it <= 100
pub type Shelf = Int where 0 <= it <= 2

pub data Pick { price: SmallPrice, shelf: Shelf, returned: Reason?, is_untaxed: Bool }

// An amount of tax is drawn as a percentage of the taxed part, which is the most that it can be.
pub type Levy = included | rate(Rate) | amount(percent: SmallAmount)

pub data Scene {
  picks: [Pick; 9],
  bundle_saving: SmallAmount,
  is_three_for_two: Bool,
  discount: SmallPrice,
  is_percent: Bool,
  minimum: SmallAmount,
  fee: SmallPrice,
  free_from: SmallAmount,
  levy: Levy,
  is_shipping_taxed: Bool,
}

pub fn Scene.order(self) -> Order {
  offers = [
    Offer.full_price,
    :bundle(@bundle_saving),
    :multi_buy(if @is_three_for_two { 3 } else { 2 }),
  ]
  var groups = offers.map(offer => Group { offer, items: [] })
  for id, pick in @picks {
    groups[pick.shelf].items.push(Item {
      id,
      name: "",
      price: pick.price,
      is_untaxed: pick.is_untaxed,
    })
  }

  discount: Discount = if @is_percent { :percent(@discount) } else { :fixed(@discount) }
  Order {
    groups,
    coupon: Coupon { discount, minimum: @minimum },
    shipping: Shipping { fee: @fee, free_from: @free_from, is_taxed: @is_shipping_taxed },
    tax: match @levy {
      :included => :included
      :rate(rate) => :rate(rate)
      :amount(_) => :amount(@tax_paid())
    },
    store_credit: 17,
  }
}

pub fn Scene.gone(self) -> Gone {
  var gone = Gone()
  for id, pick in @picks { gone[id] = pick.returned else continue }
  gone
}

// A drawn scene seldom meets a minimum and then loses it. This one only just meets both.
pub fn Scene.tightened(self) -> Scene {
  var tight = copy self
  tight.minimum = pricing.after_offers(tight.order(), Gone()).clamp(0, 100)
  tight.free_from = pricing.after_coupon(tight.order(), Gone()).clamp(0, 100)
  tight
}

fn total(picks: [Pick], returned: Reason?) -> Int {
  picks.filter(it => it.returned == returned).sum(it => it.price)
}

fn Scene.goods(self, picks: [Pick]) -> Int {
  bundle = picks.filter(it => it.shelf == 1)
  multi_buy = picks.filter(it => it.shelf == 2)
  set_size = if @is_three_for_two { 3 } else { 2 }
  var prices = multi_buy.filter(it => it.returned != :unwanted).map(it => it.price).sorted()
  var free = 0
  while prices.size >= set_size {
    free += prices[prices.size - set_size]
    prices.truncate(prices.size - set_size)
  }

  with_bundle = total(bundle, none) + total(bundle, :unwanted) - @bundle_saving
  total(picks.filter(it => it.shelf == 0), none)
    + with_bundle.clamp(0, total(bundle, none))
    + max(0, total(multi_buy, none) - free)
}

fn Scene.discounted(self, spend: Int) -> Int {
  if @is_percent { (spend * (100 - @discount) + 49) / 100 } else { max(0, spend - @discount) }
}

// The least that a shopper could pay at the till, if she could pad her basket by any amount.
fn best_price(spend: Int, till: fn(Int) -> Int) -> Int {
  var best = till(spend)
  for padding in 1..=100 { best = min(best, till(spend + padding)) }
  best
}

fn Scene.all_kept(self) -> List<Pick> { @picks.map(it => Pick { ..it, returned: none }) }

fn Scene.with_coupon(self, picks: [Pick]) -> Int {
  if @goods(@all_kept()) < @minimum { return @goods(picks) }

  faulty = total(picks, :faulty)
  best_price(@goods(picks), it => if it + faulty >= @minimum { @discounted(it) } else { it })
}

fn Scene.ships_free(self) -> Bool { @with_coupon(@all_kept()) >= @free_from }

pub fn Scene.cost(self) -> Int {
  if total(@picks, none) == 0 { return 0 }

  faulty = total(@picks, :faulty)
  kept = @with_coupon(@picks)
  if not @ships_free() { return kept + @fee + @kept_tax() }
  best_price(kept, it => if it + faulty >= @free_from { it } else { it + @fee }) + @kept_tax()
}

fn nearest(top: Int, bottom: Int) -> Int {
  if bottom == 0 { return 0 }
  if top % bottom * 2 >= bottom { top / bottom + 1 } else { top / bottom }
}

fn taxed_prices(picks: [Pick]) -> Int { total(picks.filter(it => not it.is_untaxed), none) }

// The second and third steps toward the order's taxed part.
fn Scene.tax_steps(self) -> (Int, Int) {
  whole = @all_kept()
  var first = taxed_prices(whole.filter(it => it.shelf == 0))
  for shelf in 1..=2 {
    offer = whole.filter(it => it.shelf == shelf)
    first += nearest(@goods(offer) * taxed_prices(offer), total(offer, none))
  }

  second = nearest(first * @with_coupon(whole), @goods(whole))
  (second, if @is_shipping_taxed and not @ships_free() { second + @fee } else { second })
}

fn Scene.tax_paid(self) -> Int {
  match @levy {
    :included => 0
    :rate(rate) => nearest(@tax_steps().1 * rate, 100 * 1000)
    :amount(percent) => @tax_steps().1 * percent / 100
  }
}

fn Scene.kept_tax(self) -> Int {
  (second, third) = @tax_steps()
  alone = @picks.map(it => if it.is_untaxed { Pick { ..it, returned: none } } else { it })
  var part = second - (@with_coupon(@all_kept()) - @with_coupon(alone))
  part = min(max(part, 0), taxed_prices(@picks))
  if total(@picks, none) > 0 { part += third - second }
  nearest(@tax_paid() * part, third)
}

test "what's kept costs what the model says" (scene: Scene) {
  expect pricing.cost(scene.order(), scene.gone()) == scene.cost()
}

test "so does what's kept from an order that only just met its minimums" (scene: Scene) {
  tight = scene.tightened()
  expect pricing.cost(tight.order(), tight.gone()) == tight.cost()
}

test "the tax that was paid, and the tax in each return, are what the model says" (scene: Scene) {
  tight = scene.tightened()
  expect tax.taxed_part(tight.order()) == tight.tax_steps().1
  expect tax.paid(tight.order()) == tight.tax_paid()

  var ledger = Ledger(tight.order()), so_far = copy tight
  for edit pick in so_far.picks { pick.returned = none }
  for id, reason in tight.gone() {
    before = so_far.kept_tax()
    so_far.picks[id].returned = reason
    expect ledger.record(parcel_of([id], reason: reason)).tax == before - so_far.kept_tax()
  }
}

test "before tax, refunds never pass the price of what went back plus the shipping that was paid" (
  scene: Scene,
) {
  order = scene.order()
  sent = total(scene.picks, :unwanted) + total(scene.picks, :faulty)
  tax_back = scene.tax_paid() - scene.kept_tax()
  expect pricing.paid(order) - pricing.cost(order, scene.gone()) - tax_back
    <= sent + pricing.shipping(order, Gone())
}

test "a fault never pays less than a change of mind" (scene: Scene) {
  all_unwanted = Map.of(scene.gone().keys(), id => (id, Reason.unwanted))
  expect pricing.cost(scene.order(), scene.gone()) <= pricing.cost(scene.order(), all_unwanted)
}

test "after earlier returns, one more item gives no less if it's faulty, in all or to the card" (
  scene: Scene,
  splits: [parcel.Split; 9],
  remedies: [parcel.Remedy; 9],
  price: SmallAmount?,
) {
  postage = price else 0
  var ledger = Ledger(scene.order())
  for id, pick in scene.picks {
    unwanted = Quote(ledger, parcel_of([id], split: splits[id], postage: postage)).refund
    faulty =
      Quote(ledger, parcel_of([id], reason: :faulty, split: splits[id], postage: postage)).refund
    expect faulty.total >= unwanted.total and faulty.to_card >= unwanted.to_card
    reason = pick.returned else continue
    _ = ledger.record(
      parcel_of([id], remedy: remedies[id], reason: reason, split: splits[id], postage: postage)
    )
  }
}

test "one at a time, the card gets what it would have got from one parcel" (
  scene: Scene,
  split: parcel.Split,
  price: SmallAmount?,
) {
  postage = price else 0
  var separately = Ledger(scene.order()), together = Ledger(scene.order())
  var whole = parcel_of([], split: split, postage: postage)
  for id, reason in scene.gone() {
    single = parcel_of([id], reason: reason, split: split, postage: postage)
    _ = separately.record(single)
    whole.lines.insert(0, single.lines[0])
  }

  refund = together.record(whole)
  expect separately.refunded() == refund.total
  expect separately.refunds.sum(it => it.to_card) == refund.to_card
}

test "among mixed remedies, the refunds get what they'd get alone, in the proportions paid" (
  scene: Scene,
  remedies: [parcel.Remedy; 9],
) {
  var mixed = parcel_of([]), only_refunds = copy scene, untouched = copy scene
  for item, reason in scene.gone() {
    mixed.lines.push(parcel.Line { item, reason, remedy: remedies[item] })
    if remedies[item] != :refund { only_refunds.picks[item].returned = none }
    untouched.picks[item].returned = none
  }

  paid = untouched.cost()
  repaid = paid - only_refunds.cost()
  restored = if paid == 0 { 0 } else { repaid * min(scene.order().store_credit, paid) / paid }
  refund = Quote(Ledger(scene.order()), mixed).refund
  expect (refund.to_card, refund.credit_restored) == (repaid - restored, restored)
}

// What the model pays for one return of just these of a scene's items. Postage takes its price, but
// no more than the return pays beyond what its faulty items would get alone.
pub fn Scene.refund_of(self, ids: [Int], postage: Int) -> Int {
  var sent = Scene { ..self }, faults = Scene { ..self }, whole = Scene { ..self }
  for id, pick in @picks {
    whole.picks[id].returned = none
    if not ids.has(id) { sent.picks[id].returned = none }
    if not ids.has(id) or pick.returned != :faulty { faults.picks[id].returned = none }
  }

  (pays, faults_get) = (whole.cost() - sent.cost(), whole.cost() - faults.cost())
  has_unwanted = sent.picks.any(it => it.returned == :unwanted)
  if has_unwanted { pays - min(postage, pays - faults_get) } else { pays }
}

type Turn = Int where 0 <= it <= 3

test "with postage, the returns so far have had what the model gives one return of it all" (
  scene: Scene,
  postage: SmallAmount,
  turns: [Turn; 9],
  remedies: [parcel.Remedy; 9],
) {
  tight = scene.tightened()
  var ledger = Ledger(tight.order()), free = Ledger(tight.order()), sent = List<Int>()
  for turn in 0..=3 {
    var next = parcel_of([], postage: postage)
    for item, reason in tight.gone() {
      if turns[item] != turn { continue }
      next.lines.push(parcel.Line { item, reason, remedy: remedies[item] })
      if remedies[item] is :refund | :credit { sent.push(item) }
    }

    refund = ledger.record(next)
    expect ledger.refunded() == tight.refund_of(sent, postage)
    as_before = free.record(parcel.Parcel { ..next, postage: 0 })
    expect (refund.total + refund.postage, refund.tax) == (as_before.total, as_before.tax)
  }
}

test "with postage, the refunds get what they'd get alone, in the proportions paid" (
  scene: Scene,
  postage: SmallAmount,
  remedies: [parcel.Remedy; 9],
) {
  var mixed = parcel_of([], postage: postage)
  for item, reason in scene.gone() {
    mixed.lines.push(parcel.Line { item, reason, remedy: remedies[item] })
  }

  paid = pricing.paid(scene.order())
  repaid = scene.refund_of(scene.gone().keys().filter(id => remedies[id] == :refund), postage)
  restored = if paid == 0 { 0 } else { repaid * min(scene.order().store_credit, paid) / paid }
  refund = Quote(Ledger(scene.order()), mixed).refund
  expect (refund.to_card, refund.credit_restored) == (repaid - restored, restored)
}

test "refunding the giver in full changes a split only if her credit would pass her own part" (
  scene: Scene,
  postage: SmallAmount,
  turns: [Turn; 9],
  is_gift: [Bool; 9],
  wants_credit: [Bool; 9],
) {
  tight = scene.tightened()
  var ledger = Ledger(tight.order())
  for turn in 0..=3 {
    var next = parcel_of([], postage: postage)
    for item, reason in tight.gone() {
      remedy: parcel.Remedy = if wants_credit[item] { :credit } else { :refund }
      if turns[item] == turn {
        next.lines.push(parcel.Line { item, reason, remedy, is_gift: is_gift[item] })
      }
    }

    was = Quote(ledger, parcel.Parcel { ..next, refunds_giver_in_full: false }).refund
    now = ledger.record(next)
    if was.credit_issued() <= was.to_shopper() {
      expect now == was
    } else {
      expect (now.total, now.to_giver, now.credit_issued())
        == (was.total, was.to_giver, was.to_shopper())
    }
  }
}
