// An order in a shopper's hands: what she has said about its items, what she means to send back
// next, and what she has sent already.
import json { Json }
import time { Date }
import ./ledger { Ledger, a_refund_is_settled_when_sent, accounts_for, replay }
import ./order { Item, Order }
import ./parcel { Line, Parcel, Remedy, reason_in }
import ./policy { Condition, Policy }
import ./pricing { paid }
import ./quote { Quote }
import ./rulings { Answers, ruling }

part lemmas/purchase

pub type Purchase {
  pub key id: Int,
  pub title: Text,
  pub readonly order: Order,
  pub delivered: Date,
  // These three go by an item's id.
  pub ticked: List<Int> = [],
  pub answers: Map<Int, Answers> = Map(),
  pub wishes: Map<Int, Remedy> = Map(),
  pub readonly parcels: List<Parcel> = [],
}
  // Recorded returns stay as they are, and so does the order that their refunds are worked out
  // from.
  claim every method except [cancel_last] {
    @parcels.starts_with(old @parcels)
      and ((old @parcels).is_empty() or identical(@order, old @order))
  }

pub Purchase is Json

pub fn Purchase.new(
  id: Int,
  title: Str,
  order: Order,
  delivered: Date,
  ticked: [Int] = [],
) -> Purchase {
  Purchase { id, title, order, delivered, ticked }
}

// Whether this is the purchase that was shown, apart from its ticks, answers and wishes.
pub fn Purchase.is_still(self, shown: Purchase) -> Bool {
  self == Purchase { ..shown, ticked: @ticked, answers: @answers, wishes: @wishes }
}

// Refunds were worked out from the order as it was, so one that has any returns can't be corrected.
// `earlier_ids` gives each item's old id, at the position of its new one.
pub fn Purchase.correct(
  edit self,
  title: Str,
  order: Order,
  delivered: Date,
  earlier_ids: [Int?],
) -> Bool {
  claim result == (old @parcels).is_empty()
  claim if result {
    @id == old @id
      and @title == title
      and identical(@order, order)
      and @delivered == delivered
      and @parcels.is_empty()
  } else {
    identical(self, old self)
  }

  claim if result {
    every id, earlier in earlier_ids { @inherits(id, old self, earlier) }
  }

  if not @parcels.is_empty() { return false }

  var corrected = Purchase(@id, title, order, delivered)
  for id, earlier in earlier_ids {
    invariant every done in 0..id { corrected.inherits(done, self, earlier_ids[done]) }
    invariant every later: Int { later < id or corrected.inherits(later, self, none) }

    was = earlier else continue
    if @ticked.has(was) { corrected.ticked.push(id) }
    if @wishes.get(was) is some(wish) { corrected.wishes[id] = wish }
    var said = @answers.get(was) else continue
    if said.delivered == @delivered { said.delivered = delivered }
    corrected.answers[id] = said
  }

  self = corrected
  true
}

pub fn Purchase.answers_for(self, id: Int) -> Answers {
  claim if @answers.get(id) is some(given) {
    result == given
  } else {
    result.delivered == @delivered
      and result.condition == :unopened
      and not result.is_faulty
      and not result.is_gift
  }

  @answers.get(id) else Answers { delivered: @delivered }
}

pub fn Purchase.is_replacement(self, id: Int) -> Bool {
  @parcels.any(parcel => parcel.lines.any(line => line.item == id and line.remedy == :exchange))
}

// The freshest that an item can count as. Without this limit, an exchange would turn a used item
// into an unopened one that could be refunded.
pub fn Purchase.freshest(self, id: Int) -> Condition {
  claim result == :unopened or @was_exchanged_as(id, result)
  claim every sent: Condition {
    if @was_exchanged_as(id, sent) { not result.is_fresher_than(sent) }
  }

  var limit = Condition.unopened
  for parcel in @parcels {
    for line in parcel.lines {
      if line.item != id or line.reason == :faulty or line.remedy != :exchange { continue }
      if line.condition is some(sent) and limit.is_fresher_than(sent) { limit = sent }
    }
  }

  limit
}

// Her answers, with the condition that the policy goes by.
pub fn Purchase.counted_answers(self, id: Int) -> Answers {
  spec said = @answers_for(id)
  claim result == said or result == Answers { ..said, condition: @freshest(id) }
  claim not result.condition.is_fresher_than(said.condition)
  claim not result.condition.is_fresher_than(@freshest(id))

  var answers = @answers_for(id)
  limit = @freshest(id)
  if answers.condition.is_fresher_than(limit) { answers.condition = limit }
  answers
}

pub fn Purchase.tick(edit self, id: Int, is_ticked: Bool) {
  claim every item: Int {
    @ticked.has(item) == if item == id { is_ticked } else { (old @ticked).has(item) }
  }

  @ticked.retain(other => other != id)
  if is_ticked { @ticked.push(id) }
}

// No amount is ever saved. Refunds are worked out again from the parcels, so even data that was
// edited by hand gets the ledger's guarantees.
pub fn Purchase.ledger(self) -> Ledger {
  claim accounts_for(result, @order, @parcels)
  claim result.refunded() <= paid(@order)

  @ledger_before(@parcels.size)
}

pub fn Purchase.ledger_before(self, position: Size) -> Ledger {
  claim identical(result, replay(@order, @parcels[..position]))

  replay(@order, @parcels[..position])
}

// A recorded return as it was quoted. Its slip gives the refund that the ledger counts.
pub fn Purchase.slip(self, position: Size) -> Quote {
  require position < @parcels.size
  claim result.parcel == @parcels[position] and result.refund == @ledger().refunds[position]

  proof a_refund_is_settled_when_sent(@order, @parcels, position)
  Quote(@ledger_before(position), @parcels[position])
}

pub fn Purchase.can_have(self, item: Item, remedy: Remedy, policy: Policy, today: Date) -> Bool {
  spec said = @counted_answers(item.id)
  claim result
    == (ruling(policy, item, said, remedy).days is some(days)
      and today.day_number() <= said.delivered.day_number() + days)

  // No earlier exchange makes any difference to a fault.
  claim if @answers_for(item.id).is_faulty {
    result == ruling(policy, item, @answers_for(item.id), remedy)
      .is_open(days_between(said.delivered, today))
  }

  answers = @counted_answers(item.id)
  ruling(policy, item, answers, remedy).is_open(days_between(answers.delivered, today))
}

pub fn days_between(from: Date, to: Date) -> Int { Int(to.day_number()) - from.day_number() }

// The remedy that she picked if it's open, and otherwise the best one that is.
pub fn Purchase.remedy_for(self, item: Item, policy: Policy, today: Date) -> Remedy? {
  claim if result is some(remedy) { @can_have(item, remedy, policy, today) }
  claim if result is none {
    every remedy: Remedy { not @can_have(item, remedy, policy, today) }
  }

  spec is_wish_open = @wishes.get(item.id) is some(wish) and @can_have(item, wish, policy, today)
  claim if is_wish_open { result == @wishes.get(item.id) }

  // Otherwise she gets money or credit if she can, and only a gift gets credit before a refund.
  spec can_refund = @can_have(item, :refund, policy, today)
  spec can_credit = @can_have(item, :credit, policy, today)
  claim if not is_wish_open and (can_refund or can_credit) {
    result
      == if can_credit and (@answers_for(item.id).is_gift or not can_refund) {
        Remedy.credit
      } else {
        Remedy.refund
      }
  }

  // A gift's refund would go to whoever bought it, so credit serves its recipient better.
  best = if @answers_for(item.id).is_gift { Remedy.credit } else { Remedy.refund }
  for remedy in [@wishes.get(item.id) else best, best, :refund, :credit, :exchange, :repair] {
    if @can_have(item, remedy, policy, today) { return remedy }
  }

  none
}

// The ticked items that can go back today.
pub fn Purchase.next_parcel(self, policy: Policy, today: Date) -> Parcel {
  claim result.sent == today and result.split == policy.split and result.postage == policy.postage
  claim result.refunds_giver_in_full

  // An item that's waiting is left out only if it has no option open.
  claim every item in @order.items() {
    if @is_waiting(item.id) and @remedy_for(item, policy, today) is some(remedy) {
      any line in result.lines { line.item == item.id and line.remedy == remedy }
    }
  }

  // Nothing else goes, and each item goes with her reason and the remedy that was picked for it.
  claim every line in result.lines {
    @is_waiting(line.item)
      and (line.reason == :faulty) == @answers_for(line.item).is_faulty
      and line.is_gift == @answers_for(line.item).is_gift
      and line.condition == @counted_answers(line.item).condition
      and any item in @order.items() {
        item.id == line.item and @remedy_for(item, policy, today) == line.remedy
      }
  }

  // No item is listed twice.
  claim every id: Int {
    result.lines.count(line => line.item == id) <= @order.items().count(item => item.id == id)
  }

  gone = @ledger().gone
  var lines = List<Line>()
  for item in @order.items() {
    if not @ticked.has(item.id) or gone.has(item.id) { continue }
    remedy = @remedy_for(item, policy, today) else continue
    answers = @counted_answers(item.id)
    lines.push(Line {
      item: item.id,
      reason: if answers.is_faulty { :faulty } else { :unwanted },
      remedy,
      is_gift: answers.is_gift,
      condition: answers.condition,
    })
  }

  Parcel {
    sent: today,
    lines,
    split: policy.split,
    postage: policy.postage,
    refunds_giver_in_full: true,
  }
}

// Sends the parcel that she was shown. It's refused if that's no longer the one that would go, as
// when another tab has sent it first.
pub fn Purchase.send(edit self, shown: Parcel, policy: Policy, today: Date) -> Bool {
  claim result == (shown == (old self).next_parcel(policy, today) and not shown.lines.is_empty())
  claim if result { @parcels == old @parcels + [shown] } else { identical(self, old self) }
  claim identical(@order, old @order)

  // Her answers stand, apart from a fault that this return puts right.
  claim every id: Int {
    said = (old self).answers_for(id)
    is_mended =
      result and shown.lines.any(line => line.item == id and line.remedy is :exchange | :repair)
    @answers_for(id) == Answers { ..said, is_faulty: said.is_faulty and not is_mended }
  }

  if shown.lines.is_empty() or shown != @next_parcel(policy, today) { return false }

  @parcels.push(shown)
  @ticked.clear()
  @wishes.clear()

  // What comes back from a repair or an exchange is sound, until she says otherwise.
  for line in shown.lines {
    if not line.remedy.pays_back { @set_faulty(line.item, false) }
  }

  true
}

// Takes back the latest return, and leaves its items ticked as they were.
pub fn Purchase.cancel_last(edit self) {
  claim @parcels == (old @parcels)[..max(0, old @parcels.size - 1)]
  claim identical(@order, old @order)

  // Its items get back their ticks, reasons and remedies, and all else that she said stands.
  claim if (old @parcels).last() is some(undone) {
    every id: Int {
      said = (old self).answers_for(id)
      if undone.lines.last_where(it => it.item == id) is some(line) {
        @ticked.has(id)
          and @wishes.get(id) == line.remedy
          and @answers_for(id) == Answers { ..said, is_faulty: line.reason == :faulty }
      } else {
        @ticked.has(id) == (old @ticked).has(id)
          and @wishes.get(id) == (old @wishes).get(id)
          and @answers_for(id) == said
      }
    }
  }

  parcel = @parcels.pop() else return
  for line in parcel.lines {
    @tick(line.item, true)
    @set_faulty(line.item, line.reason == :faulty)
    @wishes[line.item] = line.remedy
  }
}

fn Purchase.set_faulty(edit self, id: Int, is_faulty: Bool) {
  @answers[id] = Answers { ..@answers_for(id), is_faulty }
}
