// Applies the policy to one item: which remedies it can have, until when, and under which rule.
import time { Date }
import ./order { Item }
import ./parcel { Remedy }
import ./policy { Condition, Days, Policy, allows }

// What the shopper says about an item.
pub data Answers {
  delivered: Date,
  condition: Condition = :unopened,
  is_faulty: Bool = false,
  is_gift: Bool = false,
}

pub table Rule   | is_change_of_mind: Bool {
  return_window  | true
  gift_window    | true
  gift           | true
  final_sale     | true
  condition      | true
  not_faulty     | true
  fault_window   | false
  warranty       | false
  not_repairable | false
}

// `days` is how long after delivery the remedy lasts, or none if the rule bars it altogether.
pub data Ruling { rule: Rule, days: Days? = none }

pub fn Ruling.is_open(self, days_since_delivery: Int) -> Bool {
  @days is some(days) and days_since_delivery <= days
}

pub fn ruling(policy: Policy, item: Item, answers: Answers, remedy: Remedy) -> Ruling {
  // A faulty item is never refused under a change-of-mind rule.
  claim if answers.is_faulty { not result.rule.is_change_of_mind }

  unwanted = for_change_of_mind(policy, item, answers, remedy)
  if not answers.is_faulty { return unwanted }

  // A shop may give longer for a change of mind than for a fault, and then a fault gets that too.
  faulty = for_fault(policy, item, remedy)
  Ruling { ..faulty, days: faulty.days.map(days => max(days, unwanted.days else 0)) }
}

// This isn't given the answers, so the packaging and the gift rules can't affect it.
fn for_fault(policy: Policy, item: Item, remedy: Remedy) -> Ruling {
  money_back = Ruling { rule: :fault_window, days: policy.fault_refund_days }
  warranty = Ruling { rule: :warranty, days: max(policy.warranty_days, policy.fault_refund_days) }
  is_repairable = policy.terms(item.category).is_repairable
  match remedy {
    :refund => money_back
    :credit => if is_repairable { money_back } else { warranty }
    :exchange => warranty
    :repair => if is_repairable { warranty } else { Ruling { rule: :not_repairable } }
  }
}

fn for_change_of_mind(policy: Policy, item: Item, answers: Answers, remedy: Remedy) -> Ruling {
  if remedy == :repair { return Ruling { rule: :not_faulty } }
  if item.is_final_sale and not allows(policy.final_sale, remedy) {
    return Ruling { rule: :final_sale }
  }

  if not allows(policy.terms(item.category).allowance(answers.condition), remedy) {
    return Ruling { rule: :condition }
  }

  credit_days = max(policy.credit_days, policy.refund_days)
  match (remedy, answers.is_gift) {
    (:refund, true) => Ruling { rule: :gift }
    (:refund, false) => Ruling { rule: :return_window, days: policy.refund_days }
    (_, true) => Ruling { rule: :gift_window, days: max(policy.gift_days, credit_days) }
    (_, false) => Ruling { rule: :return_window, days: credit_days }
  }
}

// Whatever the shop's other terms, and whatever state the item is in, a fault gets a replacement
// throughout the warranty, and money back throughout the window for that.
pub proof fn a_fault_is_put_right(policy: Policy, item: Item, answers: Answers, age: Int) {
  require answers.is_faulty
  claim if age <= policy.warranty_days { ruling(policy, item, answers, :exchange).is_open(age) }
  claim if age <= policy.fault_refund_days { ruling(policy, item, answers, :refund).is_open(age) }
}

pub proof fn reporting_a_fault_loses_nothing(
  policy: Policy,
  item: Item,
  answers: Answers,
  remedy: Remedy,
  age: Int,
) {
  require ruling(policy, item, answers, remedy).is_open(age)
  claim ruling(policy, item, Answers { ..answers, is_faulty: true }, remedy).is_open(age)
}
