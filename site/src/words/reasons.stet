// Puts the policy's rulings into a shopper's words.
import locale
import time { Date }
import ../rules/order { Item }
import ../rules/parcel { Remedy }
import ../rules/policy { Condition, Days }
import ../rules/rulings { Answers, Ruling }

pub fn deadline(answers: Answers, days: Days) -> Text {
  locale.date(answers.delivered.plus_days(days) else panic("the delivery date is out of range"))
}

pub fn days_left(days: Int) -> Text {
  if days == 0 { "Today is the last day" } else { "{days.with_noun("day", "days")} left" }
}

pub fn why_closed(ruling: Ruling, item: Item, answers: Answers) -> Text {
  ended = if ruling.days is some(days) { "ended on {deadline(answers, days)}" } else { "has ended" }
  match ruling.rule {
    :return_window => "The time for this {ended}."
    :gift_window => "The time for gifts {ended}."
    :fault_window => "For a fault, this {ended}."
    :warranty => "The warranty {ended}."
    :gift => "Not for an unwanted gift."
    :final_sale => "Not for final sale items."
    :condition => "Not for {answers.condition.name} {item.category.label.lower_ascii()} items."
    :not_faulty => "Only if it’s faulty."
    :not_repairable => "{item.category.label} items can’t be repaired."
  }
}

// Says why an item can count as no fresher than `freshest`, if that limits it.
pub fn why_limited(freshest: Condition, answers: Answers) -> Text? {
  if freshest == :unopened or answers.is_faulty { return none }
  sent = "The item that you exchanged after a change of mind was {freshest.name}"
  "{sent}, so its replacement counts as no fresher than that."
}

table phrase(remedy: Remedy) -> Text {
  :refund   => "a refund"
  :credit   => "store credit"
  :exchange => "an exchange"
  :repair   => "a repair"
}

// The answer to the page's title, from the remedies that are open, with the best first.
pub fn verdict(open: [Remedy], is_faulty: Bool, is_unpaid: Bool) -> Text {
  for_fault = "It’s faulty, so it can go back for {locale.list(open.map(phrase), :disjunction)}"
  match (open, is_faulty, is_unpaid) {
    ([], false, _) => "No, this can’t go back unless it’s faulty."
    ([], true, _) => "No, the warranty has run out. It’s still worth asking the shop."
    (_, true, false) => "Yes. {for_fault}."
    (_, true, true) => "{for_fault}, but nothing would be paid."
    (_, false, true) => "It can go back, but nothing would be paid."
    ([:refund, ..], _, _) => "Yes, you can have a refund."
    ([:credit, ..], _, _) => "Yes, for store credit or an exchange."
    else => "Only as an exchange."
  }
}

// Says what's wrong with a delivery date, if anything is. A year that's half typed is very early.
pub fn date_problem(delivered: Date?, today: Date) -> Text? {
  date = delivered else return "Enter the delivery date."
  if date > today { return "The delivery date can’t be in the future." }
  if date.year < 2000 { return "The delivery date can’t be before 2000." }
  none
}
