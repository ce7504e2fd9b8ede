import ./helpers { day, order_of }
import ./order { Category }

const today = day("2027-01-08")
const usual = Policy {}

fn both_ticked() -> Purchase {
  Purchase { id: 1, title: "", order: order_of([1000, 2000]), delivered: today, ticked: [0, 1] }
}

fn remedies(purchase: Purchase) -> List<Remedy> {
  purchase.next_parcel(usual, today).lines.map(line => line.remedy)
}

test "each item goes by its own delivery date, and one that's too late stays out" {
  var purchase = both_ticked()
  purchase.answers[0] = Answers { delivered: day("2026-12-08") }
  expect remedies(purchase) == [:credit, :refund]
  purchase.answers[1] = Answers { delivered: day("2026-11-08") }
  expect remedies(purchase) == [:credit]
}

test "a wish is granted only while it's open" {
  var purchase = both_ticked()
  purchase.wishes[0] = :exchange
  purchase.wishes[1] = :repair
  expect remedies(purchase) == [:exchange, :refund]
}

test "a faulty gift is credited to its recipient unless she asks for a refund" {
  var purchase = both_ticked()
  for id in 0..2 {
    purchase.answers[id] = Answers { delivered: today, is_faulty: true, is_gift: true }
  }

  purchase.wishes[1] = :refund
  expect remedies(purchase) == [:credit, :refund]
}

test "a parcel can't be sent twice, or after the policy has changed what it would hold" {
  var purchase = both_ticked()
  shown = purchase.next_parcel(usual, today)
  expect not purchase.send(shown, Policy { split: :card_first }, today)
  expect purchase.send(shown, usual, today)
  purchase.ticked = [0, 1]
  expect not purchase.send(shown, usual, today)
  expect purchase.ledger().refunded() == 3000
}

test "a repaired item is no longer faulty, unless the repair is canceled" {
  var purchase = both_ticked()
  purchase.answers[0] = Answers { delivered: today, is_faulty: true }
  purchase.wishes[0] = :repair
  shown = purchase.next_parcel(usual, today)
  expect purchase.send(shown, usual, today)
  expect not purchase.answers_for(0).is_faulty
  purchase.cancel_last()
  expect purchase.next_parcel(usual, today) == shown
}

test "a faulty item of any kind goes back as faulty, and keeps its bundle's saving" {
  for category in Category.all {
    for remedy in [Remedy.refund, :credit] {
      var purchase = Purchase {
        ..both_ticked(),
        order: order_of([1000, 2000], offer: :bundle(700)),
        ticked: [0],
      }

      purchase.order.groups[0].items[0].category = category
      purchase.order.groups[0].items[0].is_final_sale = true
      purchase.answers[0] = Answers { delivered: today, condition: :used, is_faulty: true }
      purchase.wishes[0] = remedy
      shown = purchase.next_parcel(usual, today)
      expect shown.lines == [Line { item: 0, reason: :faulty, remedy }]
      expect Quote(purchase.ledger(), shown).refund.total == 1000
    }
  }
}
