import time { Date }
import ./money { Postage, Price }
import ./order { Gone, Group, Item, Offer, Order, Reason }
import ./parcel { Line, Parcel, Remedy, Split }

// An order of one group, whose items' ids are their positions.
pub fn order_of(prices: [Price], offer: Offer = :full_price) -> Order {
  items = List.filled_by(prices.size, id => Item { id, name: "Item {id}", price: prices[id] })
  Order { groups: [Group { name: "Set", offer, items }] }
}

pub fn unwanted(ids: [Int]) -> Gone { Map.of(ids, id => (id, Reason.unwanted)) }
pub fn faulty(ids: [Int]) -> Gone { Map.of(ids, id => (id, Reason.faulty)) }

pub fn day(text: Str) -> Date { Date.parse(text) else panic("not a date") }

pub fn parcel_of(
  ids: [Int],
  remedy: Remedy = :refund,
  reason: Reason = :unwanted,
  split: Split = :in_proportion,
  postage: Postage = 0,
) -> Parcel {
  Parcel {
    sent: day("2027-01-08"),
    lines: ids.map(item => Line { item, reason, remedy }),
    split,
    postage,
    refunds_giver_in_full: true,
  }
}
