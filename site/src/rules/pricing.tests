import ./helpers { faulty, order_of, unwanted }
import ./order { Shipping }

test "breaking a bundle loses its saving, but never more than the price of what went back" {
  order = order_of([6000, 3000, 500], offer: :bundle(1500))
  expect paid(order) == 8000
  expect cost(order, unwanted([1])) == 6500
  expect cost(order, unwanted([2])) == 8000
}

test "a multi-buy makes new sets from what's kept" {
  order = order_of([1000, 3000, 2000, 2500], offer: :multi_buy(3))
  expect paid(order) == 6500
  expect cost(order, unwanted([0])) == 5500
  expect cost(order, unwanted([1])) == 4500
  expect cost(order, unwanted([1, 3])) == 3000
  expect paid(order_of([100, 200, 300, 400, 500, 600], offer: :multi_buy(3))) == 1600
}

test "a coupon holds at its minimum, and shrinks by the shortfall below it" {
  coupon = Coupon { discount: :fixed(2000), minimum: 10_000 }
  order = Order { ..order_of([6500, 3000, 500, 4000]), coupon }
  expect paid(order) == 12_000
  expect cost(order, unwanted([3])) == 8000
  expect coupon_saving(order, unwanted([2, 3])) == 1500
  expect cost(order, unwanted([1, 3])) == 7000
}

test "a percentage is rounded to the nearest cent" {
  order = Order { ..order_of([1005, 1004]), coupon: Coupon { discount: :percent(10) } }
  expect cost(order, unwanted([1])) == 904
  expect cost(order, unwanted([0])) == 904
}

test "an offer that the order never earned is worth nothing" {
  coupon = Coupon { discount: :fixed(2000), minimum: 5001 }
  order = Order {
    ..order_of([4900, 100]),
    coupon,
    shipping: Shipping { fee: 700, free_from: 5001 },
  }

  expect paid(order) == 5700
  expect cost(order, faulty([1])) == 5600
  expect cost(order, unwanted([0, 1])) == 0
}

test "free shipping is lost below its minimum" {
  order = Order { ..order_of([4800, 200, 3000]), shipping: Shipping { fee: 700, free_from: 5000 } }
  expect shipping(order, unwanted([2])) == 0
  expect shipping(order, unwanted([1, 2])) == 200
  expect shipping(order, unwanted([0])) == 700
}

test "a faulty return costs no offer" {
  order = Order {
    ..order_of([6000, 4000], offer: :bundle(1000)),
    coupon: Coupon { discount: :fixed(500), minimum: 9000 },
    shipping: Shipping { fee: 700, free_from: 8000 },
  }

  expect cost(order, faulty([0])) == 2500
  expect cost(order, unwanted([0])) == 4700
}
