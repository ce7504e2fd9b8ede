// All of her orders, as they're saved in the browser.
import json { Json }
import time { Date }
import ./order { Order }
import ./purchase { Purchase }
import ./rescue { Rescued, is_sound, unused_id, with_distinct_ids }
import ./samples { samples }

// The samples have the ids below this one.
const first_own_id = 100

pub fn is_sample(id: Int) -> Bool { id < first_own_id }

pub data Saved { purchases: List<Purchase>, next_id: Int = first_own_id }
  where not purchases.is_empty()

pub Saved is Json

// The page needs an order to show. So if none is left, it has the samples, as of `today`.
pub fn Saved.new(
  take purchases: List<Purchase>,
  today: Date,
  next_id: Int = first_own_id,
) -> Saved {
  Saved { purchases: if purchases.is_empty() { samples(today) } else { purchases }, next_id }
}

pub fn read_if_sound(text: Str) -> Saved? {
  all = try json.try_decode<Saved>(text)
  if not all.purchases.all(is_sound) { return none }
  Saved { ..all, purchases: with_distinct_ids(all.purchases, first_own_id) }
}

// What takes the place of a damaged save.
pub fn made_sound(found: Rescued, today: Date) -> Saved {
  next_id = max(first_own_id, found.next_id else first_own_id)
  Saved(with_distinct_ids(found.purchases, first_own_id), today, next_id: next_id)
}

// Returns the new order's id.
pub fn Saved.add(edit self, title: Str, delivered: Date, order: Order) -> Int {
  id = unused_id(@purchases, @next_id)
  @next_id = id + 1
  @purchases.push(Purchase(id, title, order, delivered))
  id
}

// A sample goes back to how it began, with fresh dates. A shopper's own order is deleted.
pub fn Saved.discard(edit self, id: Int, today: Date) {
  position = @purchases.find_where(it => it.id == id) else return
  if samples(today).first_where(it => it.id == id) is some(sample) {
    @purchases[position] = sample
  } else {
    self = Saved(@purchases.filter(it => it.id != id), today, next_id: @next_id)
  }
}
