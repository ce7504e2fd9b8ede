// Finds the sound orders in a save that's damaged.
import json { Json, RawJson }
import time { Date }
import ./policy { max_days }
import ./purchase { Purchase }
import ./tax

// Whether a purchase is free of the damage that its type lets through.
pub fn is_sound(purchase: Purchase) -> Bool {
  ids = purchase.order.items().map(item => item.id)
  Set.of(ids).size == ids.size
    and tax.paid(purchase.order) <= tax.taxed_part(purchase.order)
    and has_deadlines(purchase.delivered)
    and ids.all(id => has_deadlines(purchase.answers_for(id).delivered))
}

// The policy can be edited, so the calendar has to have room for the longest window.
fn has_deadlines(delivered: Date) -> Bool { delivered.plus_days(max_days) is not none }

pub data Rescued { purchases: List<Purchase> = [], damaged: Int = 0, next_id: Int? }

// These parts of a save are read separately, so that damage to one doesn't cost the other.
data Outline is Json { purchases: List<RawJson> }
data Counter is Json { next_id: Int }

pub fn rescue(saved: Str) -> Rescued {
  // Each order is judged by its own text alone, and is either kept or counted.
  claim every text in order_texts(saved) {
    if read_order(text) is some(purchase) { result.purchases.has(purchase) }
  }

  claim every purchase in result.purchases { is_sound(purchase) }
  claim result.damaged == order_texts(saved).count(text => read_order(text) is none)

  var rescued = Rescued { next_id: json.try_decode<Counter>(saved)?.next_id }
  for text in order_texts(saved) {
    if read_order(text) is some(purchase) {
      rescued.purchases.push(purchase)
    } else {
      rescued.damaged += 1
    }
  }

  rescued
}

fn read_order(text: Str) -> Purchase? {
  purchase = try json.try_decode<Purchase>(text)
  if is_sound(purchase) { purchase } else { none }
}

const title_field = `"title":`

fn order_texts(saved: Str) -> List<Text> {
  if json.try_decode<Outline>(saved) is some(outline) {
    return outline.purchases.map(it => it.json())
  }

  // The end of the save is dropped, or its brackets could close a last order that was cut short.
  (orders, _) = saved.cut_text(`],"next_id":`)

  // After a lost quote or bracket, the nesting says nothing. But only an order has a title, which
  // comes just after its brace and its id.
  parts = orders.split_text(title_field).list()
  List.filled_by(parts.size - 1, at => {
    (_, id) = parts[at].cut_last('{')
    first_order("\{{id else ""}{title_field}{parts[at + 1]}")
  })
}

// A sound order ends where the text stops being JSON. One that a stray brace ends before its
// returns is left uncut, or it would pass for an order that has none.
fn first_order(text: Str) -> Text {
  end = json.find_error(text, false)?.offset else return text
  if text.find_bytes(`"parcels":`) is some(returns) and returns >= end { return text }
  text.first_bytes(end)
}

// Damage can set the counter of ids back, so that it names an order that's still there.
pub fn unused_id(purchases: [Purchase], from: Int) -> Int {
  claim result >= from and every purchase in purchases { purchase.id != result }

  var id = from
  while purchases.any(it => it.id == id) { id += 1 }
  id
}

// Of two orders with one id, either may be the sound one. So both stay, and the later gets a new
// id.
pub fn with_distinct_ids(take purchases: List<Purchase>, from: Int) -> List<Purchase> {
  claim result.size == old purchases.size
  claim every at, purchase in result {
    identical(purchase, (old purchases)[at].with_id(purchase.id))
      and every earlier in 0..at { result[earlier].id != purchase.id }
  }

  for at in 0..purchases.size {
    if purchases[..at].any(it => it.id == purchases[at].id) {
      purchases[at].id = unused_id(purchases, from)
    }
  }

  purchases
}
