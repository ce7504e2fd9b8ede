import ./helpers { order_of, parcel_of }
import ./ledger { replay }
import ./order { Coupon, Reason, Shipping }
import ./parcel { Parcel }

fn sent(id: Int, reason: Reason = :unwanted, at: Postage = 595) -> Parcel {
  parcel_of([id], reason: reason, postage: at)
}

fn faulty_gift(id: Int) -> Parcel {
  var parcel = sent(id, reason: :faulty)
  parcel.lines[0].is_gift = true
  parcel
}

fn joined(one: Parcel, other: Parcel) -> Parcel { Parcel { ..one, lines: one.lines + other.lines } }

// Each return's total, and the postage that came off it.
fn refunds(order: Order, parcels: [Parcel]) -> List<(Int, Int)> {
  replay(order, parcels).refunds.map(it => (it.total, it.postage))
}

test "an order pays postage once, however its items are sent" {
  order = order_of([400, 4000, 2000])
  expect refunds(order, [parcel_of([0, 1, 2], postage: 595)]) == [(5805, 595)]
  expect refunds(order, [sent(1), sent(0), sent(2)]) == [(3405, 595), (400, 0), (2000, 0)]
  expect refunds(order, [sent(0), sent(1), sent(2)]) == [(0, 400), (3805, 195), (2000, 0)]
}

test "a fault doesn't pay what a cheap change of mind couldn't" {
  order = order_of([400, 4000])
  expect refunds(order, [joined(sent(0), faulty_gift(1))]) == [(4000, 400)]
  expect refunds(order, [sent(0), faulty_gift(1)]) == [(0, 400), (4000, 0)]
}

test "a faulty last item settles the postage from the shipping, as it would in one return" {
  order = Order { ..order_of([400, 4000]), shipping: Shipping { fee: 500 } }
  expect refunds(order, [joined(sent(0), faulty_gift(1))]) == [(4305, 595)]
  expect refunds(order, [faulty_gift(1), sent(0)]) == [(4000, 0), (305, 595)]
  expect refunds(order, [sent(0), faulty_gift(1)]) == [(0, 400), (4305, 195)]
  expect replay(order, [sent(0), faulty_gift(1)]).to_giver() == 4305
}

test "postage comes back to her if one return wouldn't have paid it" {
  order = Order { ..order_of([400, 4000]), coupon: Coupon { discount: :fixed(1000) } }
  expect refunds(order, [joined(sent(0), faulty_gift(1))]) == [(3400, 0)]
  expect refunds(order, [sent(0), faulty_gift(1)]) == [(0, 400), (3400, -400)]
  expect replay(order, [sent(0), faulty_gift(1)]).to_shopper() == 400
}

test "what has been paid counts toward a new price, and a lower price gives nothing back" {
  order = order_of([4000, 4000, 4000])
  expect refunds(order, [sent(0), sent(1, at: 900), sent(2)])
    == [(3405, 595), (3695, 305), (4000, 0)]
  expect refunds(order, [sent(0), sent(1, at: 0), sent(2)]) == [(3405, 595), (4000, 0), (4000, 0)]
}

test "a new price takes nothing for a change of mind that went before it" {
  order = Order { ..order_of([4000, 400, 4000]), shipping: Shipping { fee: 500 } }
  expect refunds(order, [sent(0, at: 0), sent(1)]) == [(4000, 0), (0, 400)]
  expect refunds(order, [parcel_of([0, 1]), sent(2, reason: :faulty)]) == [(4400, 0), (4500, 0)]
}
