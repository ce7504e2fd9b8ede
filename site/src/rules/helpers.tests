import ./money { Price }
import ./order { Gone, Group, Item, Offer, Order, Reason }

// An order of one group, whose items' ids are their positions.
pub fn order_of(prices: [Price], offer: Offer = :full_price) -> Order {
  items = List.filled_by(prices.size, id => Item { id, name: "Item {id}", price: prices[id] })
  Order { groups: [Group { name: "Set", offer, items }] }
}

pub fn unwanted(ids: [Int]) -> Gone { Map.of(ids, id => (id, Reason.unwanted)) }
pub fn faulty(ids: [Int]) -> Gone { Map.of(ids, id => (id, Reason.faulty)) }
