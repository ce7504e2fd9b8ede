// Applies the policy to one item: which remedies it can have, until when, and under which rule.
import time { Date }
import ./order { Category, Item }
import ./parcel { Remedy }
import ./policy { Condition, Days, Policy, allows }

// What the shopper says about an item.
pub data Answers {
  delivered: Date,
  condition: Condition = :unopened,
  is_faulty: Bool = false,
  is_gift: Bool = false,
}

pub table Rule   | is_change_of_mind: Bool {
  return_window  | true
  gift_window    | true
  gift           | true
  final_sale     | true
  condition      | true
  not_faulty     | true
  fault_window   | false
  warranty       | false
  not_repairable | false
}

// `days` is how long after delivery the remedy lasts, or none if the rule bars it altogether.
pub data Ruling { rule: Rule, days: Days? = none }

pub fn Ruling.is_open(self, days_since_delivery: Int) -> Bool {
  @days is some(days) and days_since_delivery <= days
}

pub fn ruling(policy: Policy, item: Item, answers: Answers, remedy: Remedy) -> Ruling {
  // A faulty item is never refused under a change-of-mind rule.
  claim if answers.is_faulty { not result.rule.is_change_of_mind }

  if answers.is_faulty { return for_fault(policy, item.category, remedy) }
  for_change_of_mind(policy, item, answers, remedy)
}

// A shop may give longer for a change of mind than for a fault, and then every fault gets that too.
fn for_fault(policy: Policy, category: Category, remedy: Remedy) -> Ruling {
  refund_days = max(policy.fault_refund_days, policy.refund_days)
  credit_days = max(refund_days, max(policy.credit_days, policy.gift_days))
  warranty = Ruling { rule: :warranty, days: max(policy.warranty_days, credit_days) }
  match (remedy, policy.terms(category).is_repairable) {
    (:refund, _) => Ruling { rule: :fault_window, days: refund_days }
    (:credit, true) => Ruling { rule: :fault_window, days: credit_days }
    (:repair, false) => Ruling { rule: :not_repairable }
    (:credit, false) | (:exchange, _) | (:repair, true) => warranty
  }
}

fn for_change_of_mind(policy: Policy, item: Item, answers: Answers, remedy: Remedy) -> Ruling {
  if remedy == :repair { return Ruling { rule: :not_faulty } }
  if item.is_final_sale and not allows(policy.final_sale, remedy) {
    return Ruling { rule: :final_sale }
  }

  if not allows(policy.terms(item.category).allowance(answers.condition), remedy) {
    return Ruling { rule: :condition }
  }

  credit_days = max(policy.credit_days, policy.refund_days)
  match (remedy, answers.is_gift) {
    (:refund, true) => Ruling { rule: :gift }
    (:refund, false) => Ruling { rule: :return_window, days: policy.refund_days }
    (_, true) => Ruling { rule: :gift_window, days: max(policy.gift_days, credit_days) }
    (_, false) => Ruling { rule: :return_window, days: credit_days }
  }
}

// Whatever the shop's other terms, and whatever state the item is in, a fault gets a replacement
// throughout the warranty, and money back throughout the window for that.
pub proof fn a_fault_is_put_right(policy: Policy, item: Item, answers: Answers, age: Int) {
  require answers.is_faulty
  claim if age <= policy.warranty_days { ruling(policy, item, answers, :exchange).is_open(age) }
  claim if age <= policy.fault_refund_days { ruling(policy, item, answers, :refund).is_open(age) }
}

pub proof fn reporting_a_fault_loses_nothing(
  policy: Policy,
  item: Item,
  answers: Answers,
  remedy: Remedy,
  age: Int,
) {
  require ruling(policy, item, answers, remedy).is_open(age)
  claim ruling(policy, item, Answers { ..answers, is_faulty: true }, remedy).is_open(age)
}

// The packaging, a gift and a final sale make no difference to what a faulty item gets.
pub proof fn faults_are_treated_alike(
  policy: Policy,
  item: Item,
  answers: Answers,
  other_item: Item,
  other_answers: Answers,
) {
  require answers.is_faulty and other_answers.is_faulty and item.category == other_item.category
  claim every remedy: Remedy {
    ruling(policy, item, answers, remedy) == ruling(policy, other_item, other_answers, remedy)
  }
}

// Nor does anything that the shop allows or bars for a change of mind.
pub proof fn no_allowance_affects_a_fault(
  policy: Policy,
  other: Policy,
  item: Item,
  answers: Answers,
) {
  require answers.is_faulty
  require other
    == Policy { ..policy, final_sale: other.final_sale, edited_terms: other.edited_terms }
  require other.terms(item.category).is_repairable == policy.terms(item.category).is_repairable
  claim every remedy: Remedy {
    ruling(policy, item, answers, remedy) == ruling(other, item, answers, remedy)
  }
}

// A fault gets money or credit for as long as the shop says, and no longer.
pub proof fn a_fault_is_repaid_within_its_windows(
  policy: Policy,
  item: Item,
  answers: Answers,
  age: Int,
) {
  require answers.is_faulty

  spec can_refund = age <= policy.fault_refund_days or age <= policy.refund_days
  spec can_credit = can_refund
    or age <= policy.credit_days
    or age <= policy.gift_days
    or (age <= policy.warranty_days and not policy.terms(item.category).is_repairable)
  claim ruling(policy, item, answers, :refund).is_open(age) == can_refund
  claim ruling(policy, item, answers, :credit).is_open(age) == can_credit
}

pub proof fn the_warranty_repairs_or_credits(
  policy: Policy,
  item: Item,
  answers: Answers,
  age: Int,
) {
  require answers.is_faulty and age <= policy.warranty_days

  spec is_repairable = policy.terms(item.category).is_repairable
  claim ruling(policy, item, answers, :repair).is_open(age) == is_repairable
  claim is_repairable or ruling(policy, item, answers, :credit).is_open(age)
}

// The warranty lasts as long as the longest of the shop's windows, and nothing outlasts it.
pub proof fn the_warranty_ends_last(policy: Policy, item: Item, answers: Answers, age: Int) {
  spec windows = [
    policy.refund_days,
    policy.credit_days,
    policy.gift_days,
    policy.fault_refund_days,
    policy.warranty_days,
  ]
  spec is_in_time = any days in windows { age <= days }
  claim if answers.is_faulty and is_in_time {
    ruling(policy, item, answers, :exchange).is_open(age)
  }

  claim is_in_time
    or every remedy: Remedy { not ruling(policy, item, answers, remedy).is_open(age) }
}

// A change of mind gets just what the policy screen says: no more than its category and a final
// sale allow, in windows that each last at least as long as those above them.
pub proof fn a_change_of_mind_follows_the_policy(
  policy: Policy,
  item: Item,
  answers: Answers,
  age: Int,
) {
  require not answers.is_faulty

  spec terms = policy.terms(item.category)
  spec by_condition = match answers.condition {
    :unopened => terms.unopened
    :opened => terms.opened
    :used => terms.used
  }

  spec limits = [by_condition, if item.is_final_sale { policy.final_sale } else { :refund }]
  spec is_in_time = age <= policy.refund_days
    or age <= policy.credit_days
    or (answers.is_gift and age <= policy.gift_days)

  claim every remedy: Remedy {
    ruling(policy, item, answers, remedy).is_open(age) == match remedy {
      :refund =>
        age <= policy.refund_days and not answers.is_gift and limits.all(it => it == :refund)
      :credit => is_in_time and limits.all(it => it is :refund | :credit)
      :exchange => is_in_time and not limits.has(:nothing)
      :repair => false
    }
  }
}
