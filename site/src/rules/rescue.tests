import ./helpers { day, order_of }
import ./policy { Policy }

fn half_returned(id: Int) -> Purchase {
  today = day("2027-01-08")
  var purchase = Purchase(id, "Order {id}", order_of([4000, 4000]), today, ticked: [0])
  _ = purchase.send(purchase.next_parcel(Policy {}, today), Policy {}, today)
  purchase
}

test "a slip at any point in an order's text spares the others, and hides none of its returns" {
  set_time_limit(120s)
  orders = [100, 101, 102].map(half_returned)
  damaged = each(0..3)
  var texts = orders.map(it => json.encode(it))
  whole = copy texts[damaged]
  for at in 0..whole.size {
    (start, rest) = (whole[..at], whole[at..])
    cuts: List<Text> = [start, rest, "{start}{rest[1..]}"]
    for slip in cuts + [`"`, `\`, `{`, `}`, `[`, `]`].map(mark => "{start}{mark}{rest}") {
      texts[damaged] = slip
      saved = `{"purchases":[` + texts.join(",") + `],"next_id":103}`
      found = rescue(saved).purchases
      expect orders.all(it => it == orders[damaged] or found.has(it))

      // A slip that leaves JSON can make another sound order, and nothing could tell.
      if json.find_error(saved, false) is not none { expect found.all(it => it.parcels.size == 1) }
    }
  }
}
