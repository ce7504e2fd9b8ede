import ../rules/helpers { day, order_of, parcel_of }
import ../rules/ledger { Ledger, replay }
import ../rules/model { Scene, SmallAmount }
import ../rules/money { Postage }
import ../rules/order { Coupon, Order, Reason, Shipping }
import ../rules/parcel { Line, Parcel, Remedy, Split }
import ../rules/policy { Policy }
import ../rules/purchase { Purchase }
import ../rules/rulings { Answers }

// The steps that come after the items' own.
fn changes(order: Order, ids: [Int], reason: Reason = :unwanted) -> List<Text> {
  steps = working(Quote(Ledger(order), parcel_of(ids, reason: reason)))
  steps[ids.size..].map(step => "{step.amount}: {step.note}")
}

test "the steps of every return add up to its refund" (
  scene: Scene,
  remedies: [Remedy; 9],
  prices: [SmallAmount?; 3],
) {
  var ledger = Ledger(scene.order())
  for id, reason in scene.gone() {
    parcel = parcel_of([id], remedy: remedies[id], reason: reason, postage: prices[id / 3] else 0)
    explained = working(Quote(ledger, parcel)).sum(step => step.amount)
    expect explained == ledger.record(parcel).total
  }
}

// The second of two parcels that share out a scene's returns.
fn second_return(
  scene: Scene,
  remedies: [Remedy],
  is_second: [Bool],
  postage: Postage = 0,
) -> Quote {
  var parcels = [parcel_of([], postage: postage), parcel_of([], postage: postage)]
  for item, reason in scene.gone() {
    parcels[if is_second[item] { 1 } else { 0 }].lines.push(Line {
      item,
      reason,
      remedy: remedies[item],
    })
  }

  Quote(Ledger(scene.order()).after(parcels[0]), parcels[1])
}

test "a later return of several items lists each at its price, and adds up" (
  scene: Scene,
  remedies: [Remedy; 9],
  is_second: [Bool; 9],
) {
  quote = second_return(scene, remedies, is_second)
  amounts = working(quote).map(step => step.amount)
  prices = quote.parcel.lines.map(line => if line.remedy is :refund | :credit {
    Int(scene.picks[line.item].price)
  } else {
    0
  })

  expect amounts.starts_with(prices)
  expect amounts.sum() == quote.refund.total
  expect amounts.all(amount => -amount <= prices.sum())
}

test "a tip says just what keeping its item would cost, and is never about a faulty one" (
  scene: Scene,
  remedies: [Remedy; 9],
  is_second: [Bool; 9],
  price: SmallAmount?,
) {
  postage = price else 0
  quote = second_return(scene, remedies, is_second, postage: postage)
  bargain = quote.bargain() else return
  expect scene.picks[bargain.item.id].returned == :unwanted
  var keeping = copy scene
  keeping.picks[bargain.item.id].returned = none
  expect second_return(keeping, remedies, is_second, postage: postage).refund.total
    == quote.refund.total - bargain.cost
}

test "a bundle's step says how much of it is lost" {
  order = order_of([6000, 500], offer: :bundle(1500))
  expect changes(order, [0]) == ["-1500: The set is no longer complete."]
  expect changes(order, [1])
    == ["-500: The set is broken, but you lose no more than the price of what’s missing."]
  expect changes(order, [0, 1]) == ["-1500: {nothing_is_kept}"]
  expect changes(order, [0], reason: :faulty) == ["-1000: {only_what_is_kept}"]
  expect changes(order, [1], reason: :faulty) == []
}

test "a multi-buy's step says what's free now" {
  order = order_of([400, 300, 200, 100], offer: :multi_buy(3))
  expect changes(order, [0]) == ["-100: What you keep gets $1.00 free, in place of $2.00."]
  expect changes(order, [0, 1]) == ["-200: You keep too few for 3 for 2."]
}

test "a near miss of a minimum is explained" {
  with_coupon = Order {
    ..order_of([4800, 900]),
    coupon: Coupon { discount: :fixed(1000), minimum: 5000 },
  }

  expect changes(with_coupon, [1]) == [
    "-200: What you keep is $2.00 short of the $50.00 minimum. That’s close, so you still save $8.00.",
  ]
  shipped = Order { ..order_of([4800, 900]), shipping: Shipping { fee: 700, free_from: 5000 } }
  expect changes(shipped, [1]) == [
    "-200: What you keep is $2.00 short of the $50.00 minimum, so you pay that and not the $7.00 fee.",
  ]
}

test "shipping comes back with the last item" {
  order = Order { ..order_of([4800, 900]), shipping: Shipping { fee: 700 } }
  expect changes(order, [0]) == []
  expect changes(order, [0, 1]) == ["700: You keep nothing, so you pay no shipping."]
}

test "a shortfall names the faulty returns that it counts" {
  order = Order {
    ..order_of([6000, 3000, 2000]),
    coupon: Coupon { discount: :fixed(500), minimum: 10_000 },
  }

  earlier = Ledger(order).after(parcel_of([0], reason: :faulty))
  expect working(Quote(earlier, parcel_of([1])))[1].note
    == "What you keep, with $60.00 of faulty returns, is $20.00 short of the $100.00 minimum."
}

test "a fault that wins back some of a coupon says so" {
  var order = order_of([6000, 4000, 5000, 2000], offer: :bundle(3000))
  order.groups.push(Group { items: order.groups[0].items[2..] })
  order.groups[0].items.truncate(2)
  order.coupon = Coupon { discount: :fixed(1500), minimum: 10_000 }
  earlier = Ledger(order).after(parcel_of([2]))
  expect working(Quote(earlier, parcel_of([0, 1], reason: :faulty))).last() == Step {
    label: "Coupon",
    amount: 1000,
    note: "A faulty item counts toward the minimum at its full price.",
  }
}

test "the tax's step says what's still taxed, and why" {
  coupon = Coupon { discount: :fixed(2000), minimum: 13_000 }
  var order = Order { ..order_of([5000, 6000, 4000]), coupon, tax: :rate(8000) }
  order.groups[0].items[2].is_untaxed = true
  paid = "$7.63 was paid on a taxed part of $95.33. That part is now"
  falls = "So its share of the tax falls from $7.63 to"
  expect changes(order, [0]).last()
    == "283: {paid} $60.00, as the taxed items that you keep cost $60.00 at full price. {falls} $4.80."
  expect changes(order, [0], reason: :faulty) == [
    "400: {paid} $45.33, as the taxed items sent so far would get $50.00 alone, before tax and shipping. {falls} $3.63.",
  ]
  expect changes(order, [0, 1]).last()
    == "763: {paid} $0.00, as you keep no taxed item. {falls} $0.00."
  expect changes(order, [0, 1, 2]).last()
    == "763: {paid} $0.00, as you keep nothing. {falls} $0.00."
  expect changes(order, [2], reason: :faulty) == []
}

// The last step of the last of these returns, from a $4 coaster, a $40 lamp and a $20 vase.
fn last_step(parcels: [Parcel]) -> Text {
  last = parcels.size - 1
  quote = Quote(replay(order_of([400, 4000, 2000]), parcels[..last]), parcels[last])
  step = working(quote).last() else panic("a return has a step")
  "{step.amount}: {step.note}"
}

test "the step for postage says why it's that much" {
  costs = "The label for a change of mind costs"
  (coaster, lamp) = (parcel_of([0], postage: 595), parcel_of([1], postage: 595))
  faulty_lamp = parcel_of([1], reason: :faulty, postage: 595)
  flat = "{costs} $5.95, however many items go."
  limit = "It takes no more than this return pays"
  expect last_step([lamp]) == "-595: {flat}"
  expect last_step([coaster]) == "-400: {flat} {limit}."
  expect last_step([faulty_lamp, coaster]) == "-400: {flat} {limit}."
  expect last_step([Parcel { ..coaster, lines: coaster.lines + faulty_lamp.lines }])
    == "-400: {flat} {limit} beyond the $40.00 that its faulty items would get alone."
  expect last_step([coaster, lamp])
    == "-195: {costs} $5.95. Separate returns pay just what they would together, which takes this order’s postage from $4.00 to $5.95."
  expect last_step([lamp, parcel_of([2], postage: 900)])
    == "-305: {costs} $9.00, and earlier returns paid $5.95 of that."
  expect last_step([lamp, parcel_of([0], postage: 1200)])
    == "-400: {costs} $12.00, and earlier returns paid $5.95 of that. {limit}."
  expect last_step([lamp, coaster]) == "400: Refund"
}

// The sums of money that a reader would find in some text, in cents.
fn figures(text: Str) -> List<Int> {
  text.words().list().filter_map(word => {
    (try word.strip_prefix("$")).replace(",", "").replace(".", "").to_int()
  })
}

test "a reader can check each shortfall against the bill" (
  scene: Scene,
  remedies: [Remedy; 9],
  is_second: [Bool; 9],
) {
  quote = second_return(scene.tightened(), remedies, is_second)
  for step in working(quote)[quote.parcel.lines.size..] {
    (counted, some(minimum)) = step.note.cut_text("short of") else continue
    spend = if step.label == "Coupon" {
      pricing.after_offers(quote.order, quote.after)
    } else {
      pricing.after_coupon(quote.order, quote.after)
    }

    expect spend + figures(counted).sum() == figures(minimum)[0]
  }
}

test "a reader can check the tax from the figures in its note" (
  scene: Scene,
  remedies: [Remedy; 9],
  is_second: [Bool; 9],
) {
  quote = second_return(scene.tightened(), remedies, is_second)
  step = working(quote).first_where(it => it.label == "Sales tax") else {
    expect quote.refund.tax == 0
    return
  }

  [paid, whole, part, .., before, after] = figures(step.note) else panic("a figure is missing")
  expect after == (2 * paid * part + whole) / (2 * whole) and step.amount == before - after

  shipping = if step.note.contains("counting") { figures(step.note)[3] } else { 0 }
  given = figures(step.note).reversed()[2]
  if step.note.contains("would get") {
    expect part == max(whole - given, shipping)
  } else if step.note.contains("at full price") {
    expect part == given + shipping
  } else {
    expect part == shipping
  }
}

test "only a fault wins an offer back, and its step says so" (scene: Scene) {
  order = scene.tightened().order()
  for first in 0..9 {
    earlier = Ledger(order).after(parcel_of([first]))
    for id, reason in scene.gone() {
      for step in working(Quote(earlier, parcel_of([id], reason: reason)))[1..] {
        if step.amount > 0 and step.label != "Sales tax" {
          expect reason == :faulty and step.note.contains("faulty item")
        }
      }
    }
  }
}

test "a reader can work out the split from its notes, whatever the policy was before" (
  scene: Scene,
  splits: [Split; 9],
) {
  var ledger = Ledger(scene.order())
  for id, reason in scene.gone() {
    quote = Quote(ledger, parcel_of([id], reason: reason, split: splits[id]))
    total = ledger.record(quote.parcel).total
    if total == 0 { continue }

    // If the notes mention no earlier refunds, she takes them to be nothing.
    told = figures(split_notes(quote).join(" ")) + [0, 0]
    (card, credit, card_had, credit_had) = (told[0], told[1], told[2], told[3])
    repaid = card_had + credit_had + total
    credit_due = match splits[id] {
      :in_proportion => repaid * credit / (card + credit)
      :card_first => repaid - card
      :credit_first => credit
    }

    expect quote.refund.to_credit() == (credit_due - credit_had).clamp(0, total)
  }
}

// What the slow model charges once just these of a scene's returns have gone.
fn cost_without(scene: Scene, ids: [Int]) -> Int {
  var partly = copy scene
  for id in 0..9 {
    if not ids.has(id) { partly.picks[id].returned = none }
  }

  partly.cost()
}

test "she's told what a return pays less its refunded gifts, whatever she answers later" (
  scene: Scene,
  is_gift: [Bool; 9],
  wants_credit: [Bool; 9],
  is_second: [Bool; 9],
) {
  today = day("2027-01-08")
  tight = scene.tightened()
  var purchase = Purchase(1, "", tight.order(), today)
  var earlier = List<Int>(), quoted = List<Quote>()
  for turn in [false, true] {
    var sent = List<Int>(), refunded_gifts = List<Int>()
    for id, reason in tight.gone() {
      if is_second[id] != turn { continue }
      is_faulty = reason == :faulty
      purchase.tick(id, true)
      purchase.answers[id] = Answers { delivered: today, is_faulty, is_gift: is_gift[id] }
      purchase.wishes[id] = if wants_credit[id] { :credit } else { :refund }
      sent.push(id)
      if is_gift[id] and is_faulty and not wants_credit[id] { refunded_gifts.push(id) }
    }

    if sent.is_empty() { continue }

    quote = Quote(purchase.ledger(), purchase.next_parcel(Policy {}, today))
    after_gifts = cost_without(tight, earlier + refunded_gifts)
    expect headline(quote).1 == dollars(after_gifts - cost_without(tight, earlier + sent))
    given = cost_without(tight, earlier) - after_gifts
    expect figures(givers_part(quote) else "").sum() == given
    expect purchase.send(quote.parcel, Policy {}, today)
    earlier += sent
    quoted.push(quote)
  }

  for id in 0..9 {
    purchase.answers[id] = Answers { delivered: today, is_gift: not is_gift[id] }
  }

  for position, quote in quoted { expect purchase.slip(position) == quote }
}
