import ./helpers { day, order_of }
import ./order { Category }
import ./policy { Condition }

const today = day("2027-01-08")
const usual = Policy {}

fn both_ticked() -> Purchase {
  Purchase { id: 1, title: "", order: order_of([1000, 2000]), delivered: today, ticked: [0, 1] }
}

fn remedies(purchase: Purchase) -> List<Remedy> {
  purchase.next_parcel(usual, today).lines.map(line => line.remedy)
}

test "each item goes by its own delivery date, and one that's too late stays out" {
  var purchase = both_ticked()
  purchase.answers[0] = Answers { delivered: day("2026-12-08") }
  expect remedies(purchase) == [:credit, :refund]
  purchase.answers[1] = Answers { delivered: day("2026-11-08") }
  expect remedies(purchase) == [:credit]
}

test "a wish is granted only while it's open" {
  var purchase = both_ticked()
  purchase.wishes[0] = :exchange
  purchase.wishes[1] = :repair
  expect remedies(purchase) == [:exchange, :refund]
}

test "a faulty gift is credited to its recipient unless she asks for a refund" {
  var purchase = both_ticked()
  for id in 0..2 {
    purchase.answers[id] = Answers { delivered: today, is_faulty: true, is_gift: true }
  }

  purchase.wishes[1] = :refund
  expect remedies(purchase) == [:credit, :refund]
}

test "a parcel can't be sent twice, or after the policy has changed what it would hold" {
  var purchase = both_ticked()
  shown = purchase.next_parcel(usual, today)
  expect not purchase.send(shown, Policy { split: :card_first }, today)
  expect not purchase.send(shown, Policy { postage: 595 }, today)
  expect purchase.send(shown, usual, today)
  purchase.ticked = [0, 1]
  expect not purchase.send(shown, usual, today)
  expect purchase.ledger().refunded() == 3000
}

test "a repaired item is no longer faulty, unless the repair is canceled" {
  var purchase = both_ticked()
  purchase.answers[0] = Answers { delivered: today, is_faulty: true }
  purchase.wishes[0] = :repair
  shown = purchase.next_parcel(usual, today)
  expect purchase.send(shown, usual, today)
  expect not purchase.answers_for(0).is_faulty
  purchase.cancel_last()
  expect purchase.next_parcel(usual, today) == shown
}

test "a faulty item of any kind goes back as faulty, and keeps its bundle's saving" {
  for category in Category.all {
    for remedy in [Remedy.refund, :credit] {
      var purchase = Purchase {
        ..both_ticked(),
        order: order_of([1000, 2000], offer: :bundle(700)),
        ticked: [0],
      }

      purchase.order.groups[0].items[0].category = category
      purchase.order.groups[0].items[0].is_final_sale = true
      purchase.answers[0] = Answers { delivered: today, condition: :used, is_faulty: true }
      purchase.wishes[0] = remedy
      shown = purchase.next_parcel(usual, today)
      expect shown.lines == [Line { item: 0, reason: :faulty, remedy, condition: :used }]
      expect Quote(purchase.ledger(), shown).refund.total == 1000
    }
  }
}

// No amount is saved, so a change that fails this would rewrite returns that shoppers have made.
test "returns that were saved by an earlier version keep their refunds" {
  saved = json.decode<Purchase>(
    [
      `{"id":100,"title":"Mine","delivered":"2027-01-01","order":{"groups":[`,
      `{"name":"Set","offer":{"bundle":1500},"items":[`,
      `{"id":1,"name":"Pot","price":6000},{"id":2,"name":"Lid","price":500}]},`,
      `{"name":"Knits","offer":{"multi_buy":3},"items":[{"id":3,"name":"Hat","price":3000},`,
      `{"id":4,"name":"Scarf","price":2000},{"id":5,"name":"Socks","price":1000}]},`,
      `{"name":"","offer":"full_price","items":[{"id":6,"name":"Lamp","price":4000}]}],`,
      `"coupon":{"discount":{"percent":20},"minimum":13000},`,
      `"shipping":{"fee":900,"free_from":11000},"store_credit":2800},"parcels":[`,
      `{"sent":"2027-01-02","split":"in_proportion","lines":[`,
      `{"item":2,"reason":"unwanted","remedy":"credit"},`,
      `{"item":4,"reason":"unwanted","remedy":"refund"}]},`,
      `{"sent":"2027-01-03","split":"credit_first","lines":[`,
      `{"item":3,"reason":"faulty","remedy":"refund"},`,
      `{"item":5,"reason":"unwanted","remedy":"credit"}]},`,
      `{"sent":"2027-01-04","split":"card_first","lines":[`,
      `{"item":1,"reason":"faulty","remedy":"repair"},`,
      `{"item":6,"reason":"unwanted","remedy":"refund"}]},`,
      `{"sent":"2027-01-05","split":"card_first","lines":[`,
      `{"item":1,"reason":"unwanted","remedy":"credit"}]}]}`,
    ].join("")
  )
  expect saved.ledger().refunds.map(it => (it.total, it.to_card, it.credit_restored))
    == [(200, 150, 50), (3000, 250, 2750), (2100, 2100, 0), (5900, 0, 0)]
}

type Move = exchange | repair | undo
data Visit { is_second_item: Bool, condition: Condition, is_faulty: Bool, move: Move }

// The sample policy gives electronics different options in each condition.
fn two_gadgets() -> Purchase {
  var order = order_of([1000, 2000])
  for edit item in order.groups[0].items { item.category = :electronics }
  Purchase(1, "", order, today)
}

fn open_remedies(purchase: Purchase, id: Int) -> List<Remedy> {
  Remedy.all.filter(it => purchase.can_have(purchase.order.items()[id], it, usual, today))
}

test "no run of exchanges, repairs and undos opens what a change of mind had closed" (
  visits: List<Visit>,
) {
  var purchase = two_gadgets(), recorded = List<Visit>()
  for visit in visits {
    id = if visit.is_second_item { 1 } else { 0 }
    purchase.ticked = [id]
    purchase.answers[id] = Answers {
      delivered: today,
      condition: visit.condition,
      is_faulty: visit.is_faulty,
    }

    // A sound item can't be repaired, so it's only recorded here if it was exchanged.
    said = (recorded + [visit])
      .filter(it => it.is_second_item == visit.is_second_item and not it.is_faulty)
      .map(it => it.condition)
    expected: List<Remedy> = match (visit.is_faulty, said.has(:used), said.has(:opened)) {
      (true, _, _) => [:refund, :credit, :exchange, :repair]
      (_, true, _) => [:exchange]
      (_, _, true) => [:credit, :exchange]
      else => [:refund, :credit, :exchange]
    }

    expect open_remedies(purchase, id) == expected
    if visit.move == :undo {
      purchase.cancel_last()
      _ = recorded.pop()
    } else if visit.move == :exchange or visit.is_faulty {
      purchase.wishes[id] = if visit.move == :exchange { :exchange } else { :repair }
      expect purchase.send(purchase.next_parcel(usual, today), usual, today)
      recorded.push(visit)
    }
  }
}

test "a saved return keeps its two parts, and a saved exchange its limit" {
  saved = json.decode<Purchase>(
    [
      `{"id":100,"title":"Mine","delivered":"2027-01-01","order":{"groups":[`,
      `{"name":"Set","offer":{"bundle":1500},"items":[{"id":1,"name":"Pot","price":6000},`,
      `{"id":2,"name":"Pan","price":2000},{"id":3,"name":"Wok","price":3000}]}]},`,
      `"parcels":[{"sent":"2027-01-02","split":"in_proportion","lines":[`,
      `{"item":1,"reason":"faulty","remedy":"refund","is_gift":true,"condition":"used"},`,
      `{"item":2,"reason":"unwanted","remedy":"credit","is_gift":true,"condition":"unopened"},`,
      `{"item":3,"reason":"unwanted","remedy":"exchange","is_gift":false,"condition":"opened"}]}]}`,
    ].join("")
  )
  expect (saved.ledger().to_shopper(), saved.ledger().to_giver()) == (500, 6000)
  expect saved.freshest(3) == :opened
}

test "saved returns keep their tax, from a rate or an amount" {
  saved = json.decode<Purchase>(
    [
      `{"id":100,"title":"Mine","delivered":"2027-01-01","order":{"groups":[`,
      `{"name":"Set","offer":{"bundle":1200},"items":[{"id":1,"name":"Basket","price":5400},`,
      `{"id":2,"name":"Blanket","price":3800},`,
      `{"id":3,"name":"Crackers","price":800,"is_untaxed":true}]},`,
      `{"items":[{"id":4,"name":"Speaker","price":5900},`,
      `{"id":5,"name":"Oil","price":2100,"is_untaxed":true}]}],`,
      `"coupon":{"discount":{"fixed":1500},"minimum":15000},`,
      each(`"tax":{"rate":8250},`, `"tax":{"amount":1117},`),
      `"shipping":{"fee":795,"is_taxed":true},"store_credit":3000},"parcels":[`,
      `{"sent":"2027-01-02","split":"in_proportion","lines":[`,
      `{"item":4,"reason":"unwanted","remedy":"refund"},`,
      `{"item":5,"reason":"unwanted","remedy":"credit"}]}]}`,
    ].join("")
  )
  expect saved.ledger().refunds.map(it => (it.total, it.to_card, it.tax)) == [(6863, 3933, 363)]
}

test "saved returns keep their postage, and one that was saved without any has none" {
  saved = json.decode<Purchase>(
    [
      `{"id":100,"title":"Mine","delivered":"2027-01-01","order":{"groups":[{"items":[`,
      `{"id":1,"name":"Rug","price":9000},{"id":2,"name":"Coaster","price":400},`,
      `{"id":3,"name":"Vase","price":2000},{"id":4,"name":"Lamp","price":4000}]}]},"parcels":[`,
      `{"sent":"2027-01-02","split":"in_proportion","lines":[`,
      `{"item":1,"reason":"unwanted","remedy":"refund"}]},`,
      `{"sent":"2027-01-03","split":"in_proportion","postage":595,"lines":[`,
      `{"item":2,"reason":"unwanted","remedy":"refund"}]},`,
      `{"sent":"2027-01-04","split":"in_proportion","postage":595,"lines":[`,
      `{"item":3,"reason":"unwanted","remedy":"credit"}]},`,
      `{"sent":"2027-01-05","split":"in_proportion","postage":900,"lines":[`,
      `{"item":4,"reason":"unwanted","remedy":"refund"}]}]}`,
    ].join("")
  )
  expect saved.ledger().refunds.map(it => (it.total, it.to_card, it.postage))
    == [(9000, 9000, 0), (0, 0, 400), (1805, 0, 195), (3695, 3695, 305)]
}

test "a saved return keeps its split, whether or not it refunded all of the giver's part" {
  (field, to_card) = each(("", 3200), (`"refunds_giver_in_full":true,`, 3600))
  saved = json.decode<Purchase>(
    [
      `{"id":100,"title":"Mine","delivered":"2027-03-01","order":{"groups":[{"items":[`,
      `{"id":0,"name":"Coaster","price":500},{"id":1,"name":"Lamp","price":4000},`,
      `{"id":2,"name":"Vase","price":2000}]}],"coupon":{"discount":{"percent":20}},`,
      `"shipping":{"fee":700,"free_from":5200}},"parcels":[`,
      `{"sent":"2027-03-01","split":"in_proportion","postage":595,"lines":[`,
      `{"item":0,"reason":"unwanted","remedy":"refund"}]},`,
      `{` + field + `"sent":"2027-03-01","split":"in_proportion","postage":595,"lines":[`,
      `{"item":1,"reason":"faulty","remedy":"refund","is_gift":true},`,
      `{"item":2,"reason":"unwanted","remedy":"credit"}]}]}`,
    ].join("")
  )
  for purchase in [saved, json.decode<Purchase>(json.encode(saved))] {
    refund = purchase.slip(1).refund
    expect (refund.to_card, refund.to_credit(), refund.to_giver) == (to_card, 4605 - to_card, 3600)
  }
}
