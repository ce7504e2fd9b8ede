import ./helpers { order_of, parcel_of }
import ./order { Coupon }

fn refund(to_card: Int, credit_restored: Int = 0, credit_issued: Int = 0) -> Refund {
  total = to_card + credit_restored + credit_issued
  Refund { total, to_card, credit_restored, to_giver: 0, tax: 0, postage: 0 }
}

// Three items at $10, paid with $20 by card and $10 of store credit.
fn mixed_payment() -> Ledger {
  Ledger(Order { ..order_of([1000, 1000, 1000]), store_credit: 1000 })
}

test "odd cents even out, so each way of paying gets back just what it paid" {
  var ledger = mixed_payment()
  for id in 0..3 { _ = ledger.record(parcel_of([id])) }
  expect ledger.refunds == [refund(667, 333), refund(667, 333), refund(666, 334)]
}

test "either way of paying can be repaid first" {
  var card = mixed_payment(), credit = mixed_payment()
  for id in 0..3 {
    _ = card.record(parcel_of([id], split: :card_first))
    _ = credit.record(parcel_of([id], split: :credit_first))
  }

  expect card.refunds == [refund(1000), refund(1000), refund(0, 1000)]
  expect credit.refunds == [refund(0, 1000), refund(1000), refund(1000)]
}

test "an item is paid for once, and not at all when it's exchanged or repaired" {
  var ledger = Ledger(order_of([1000, 2000]))
  expect ledger.record(parcel_of([0], remedy: :exchange)) == refund(0)
  expect ledger.record(parcel_of([0], remedy: :repair)) == refund(0)
  expect ledger.record(parcel_of([0, 0, 7])) == refund(1000)
  expect ledger.record(parcel_of([0], reason: :faulty)) == refund(0)
}

test "an item that's taken as credit doesn't shrink another's refund" {
  var ledger = Ledger(order_of([6000, 3000, 2000], offer: :bundle(1500)))
  lines = parcel_of([1], remedy: :credit).lines + parcel_of([0], reason: :faulty).lines
  expect ledger.record(Parcel { ..parcel_of([]), lines }) == refund(6000, credit_issued: 1500)
}

test "a small second return that breaks a coupon gives nothing, and costs nothing" {
  coupon = Coupon { discount: :fixed(2000), minimum: 10_000 }
  var separately = Ledger(Order { ..order_of([9500, 500, 5000]), coupon })
  var together = copy separately
  expect separately.record(parcel_of([2])) == refund(5000)
  expect separately.record(parcel_of([1])) == refund(0)
  expect together.record(parcel_of([1, 2])) == refund(5000)
}
