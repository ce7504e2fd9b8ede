import ./helpers { day, order_of, parcel_of, unwanted }
import ./ledger { replay }
import ./money { max_amount }
import ./order { Coupon, Shipping, max_items }
import ./samples { samples }

fn with_untaxed(take order: Order, ids: [Int]) -> Order {
  for edit group in order.groups {
    for edit item in group.items { item.is_untaxed = ids.has(item.id) }
  }

  order
}

// Each return's total, and the tax in it.
fn refunds(order: Order, returns: [List<Int>]) -> List<(Int, Int)> {
  replay(order, returns.map(ids => parcel_of(ids))).refunds.map(it => (it.total, it.tax))
}

test "Picnic day's three steps, its tax and its total" {
  order = copy samples(day("2027-01-08"))[4].order
  expect (order.groups.sum(taxed_share), taxed_goods(order), taxed_part(order))
    == (13_996, 12_746, 13_541)
  expect (paid(order), pricing.paid(order)) == (1117, 17_212)
}

test "an amount of tax comes back to the cent, however the items are sent" {
  mugs = Order { ..order_of([999, 999, 999]), tax: :amount(247) }
  expect refunds(mugs, [[0], [1], [2]]) == [(1081, 82), (1082, 83), (1081, 82)]
  expect refunds(mugs, [[0, 1, 2]]) == [(3244, 247)]
}

test "the taxed part of what's kept is no more than its taxed items' prices" {
  coupon = Coupon { discount: :fixed(2000), minimum: 13_000 }
  order = with_untaxed(Order { ..order_of([5000, 6000, 4000]), coupon, tax: :rate(8000) }, [2])
  expect (taxed_part(order), paid(order), pricing.paid(order)) == (9533, 763, 13_763)
  expect kept_part(order, unwanted([0])) == 6000
  expect refunds(order, [[0]]) == [(3283, 283)]
}

test "a bundle's taxed items have one share between them, and a half cent goes up" {
  order = Order { ..order_of([101, 101, 202], offer: :bundle(202)), tax: :rate(10_000) }
  expect taxed_part(with_untaxed(order, [2])) == 101
  expect taxed_part(with_untaxed(order, [1, 2])) == 51
  expect [104, 105].map(it => paid(Order { ..order_of([it]), tax: :rate(10_000) })) == [10, 11]
}

test "shipping's tax comes back with the last item, and lost free shipping has none" {
  shipping = Shipping { fee: 500, is_taxed: true }
  var order = with_untaxed(Order { ..order_of([2000, 3000]), shipping, tax: :rate(10_000) }, [1])
  expect refunds(order, [[0], [1]]) == [(2200, 200), (3550, 50)]
  order.shipping.free_from = 5000
  expect refunds(order, [[0], [1]]) == [(1700, 200), (3500, 0)]
}

test "an order whose items were free has no tax to share" {
  order = Order { ..order_of([500, 500], offer: :bundle(1000)), tax: :rate(8000) }
  expect refunds(order, [[0], [1]]) == [(0, 0), (0, 0)]
}

test "the most tax that the largest order can have comes back" {
  prices = List.filled(max_items, money.Price(max_amount))
  order = Order { ..order_of(prices), tax: :amount(max_items * max_amount) }
  expect refunds(order, [[0]]) == [(2 * max_amount, max_amount)]
}
