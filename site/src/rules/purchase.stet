// An order in a shopper's hands: what she has said about its items, what she means to send back
// next, and what she has sent already.
import time { Date }
import ./ledger { Ledger, a_refund_is_settled_when_sent, accounts_for, replay }
import ./order { Item, Order }
import ./parcel { Line, Parcel, Remedy }
import ./policy { Policy }
import ./pricing { paid }
import ./quote { Quote }
import ./rulings { Answers, ruling }

pub data Purchase {
  key id: Int,
  title: Text,
  order: Order,
  delivered: Date,
  // These three go by an item's id.
  ticked: List<Int> = [],
  answers: Map<Int, Answers> = Map(),
  wishes: Map<Int, Remedy> = Map(),
  parcels: List<Parcel> = [],
}

pub fn Purchase.answers_for(self, id: Int) -> Answers {
  @answers.get(id) else Answers { delivered: @delivered }
}

pub fn Purchase.tick(edit self, id: Int, is_ticked: Bool) {
  @ticked.retain(other => other != id)
  if is_ticked { @ticked.push(id) }
}

// No amount is ever saved. Refunds are worked out again from the parcels, so even data that was
// edited by hand gets the ledger's guarantees.
pub fn Purchase.ledger(self) -> Ledger {
  claim accounts_for(result, @order, @parcels)
  claim result.refunded() <= paid(@order)

  @ledger_before(@parcels.size)
}

pub fn Purchase.ledger_before(self, position: Size) -> Ledger {
  claim identical(result, replay(@order, @parcels[..position]))

  replay(@order, @parcels[..position])
}

// A recorded return as it was quoted. Its slip gives the refund that the ledger counts.
pub fn Purchase.slip(self, position: Size) -> Quote {
  require position < @parcels.size
  claim result.parcel == @parcels[position] and result.refund == @ledger().refunds[position]

  proof a_refund_is_settled_when_sent(@order, @parcels, position)
  prove identical(@ledger(), replay(@order, @parcels))
  Quote(@ledger_before(position), @parcels[position])
}

pub fn Purchase.can_have(self, item: Item, remedy: Remedy, policy: Policy, today: Date) -> Bool {
  answers = @answers_for(item.id)
  ruling(policy, item, answers, remedy).is_open(days_between(answers.delivered, today))
}

pub fn days_between(from: Date, to: Date) -> Int { Int(to.day_number()) - from.day_number() }

// The remedy that she picked if it's open, and otherwise the best one that is.
pub fn Purchase.remedy_for(self, item: Item, policy: Policy, today: Date) -> Remedy? {
  claim if result is some(remedy) { @can_have(item, remedy, policy, today) }
  claim if result is none {
    every remedy: Remedy { not @can_have(item, remedy, policy, today) }
  }

  // A gift's refund would go to whoever bought it, so credit serves its recipient better.
  best = if @answers_for(item.id).is_gift { Remedy.credit } else { Remedy.refund }
  for remedy in [@wishes.get(item.id) else best, best, :refund, :credit, :exchange, :repair] {
    if @can_have(item, remedy, policy, today) { return remedy }
  }

  none
}

// The ticked items that can go back today.
pub fn Purchase.next_parcel(self, policy: Policy, today: Date) -> Parcel {
  gone = @ledger().gone
  var lines = List<Line>()
  for item in @order.items() {
    if not @ticked.has(item.id) or gone.has(item.id) { continue }
    remedy = @remedy_for(item, policy, today) else continue
    is_faulty = @answers_for(item.id).is_faulty
    lines.push(Line { item: item.id, reason: if is_faulty { :faulty } else { :unwanted }, remedy })
  }

  Parcel { sent: today, lines, split: policy.split }
}

// Sends the parcel that she was shown. It's refused if that's no longer the one that would go, as
// when another tab has sent it first.
pub fn Purchase.send(edit self, shown: Parcel, policy: Policy, today: Date) -> Bool {
  if shown.lines.is_empty() or shown != @next_parcel(policy, today) { return false }

  @parcels.push(shown)
  @ticked.clear()
  @wishes.clear()

  // What comes back from a repair or an exchange is sound, until she says otherwise.
  for line in shown.lines {
    if not line.remedy.pays_back { @set_faulty(line.item, false) }
  }

  true
}

// Takes back the latest return, and leaves its items ticked as they were.
pub fn Purchase.cancel_last(edit self) {
  parcel = @parcels.pop() else return
  for line in parcel.lines {
    @tick(line.item, true)
    @set_faulty(line.item, line.reason == :faulty)
    @wishes[line.item] = line.remedy
  }
}

fn Purchase.set_faulty(edit self, id: Int, is_faulty: Bool) {
  @answers[id] = Answers { ..@answers_for(id), is_faulty }
}
