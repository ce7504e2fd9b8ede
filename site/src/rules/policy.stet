// The shop's returns policy. The defaults are the sample shop's.
import json { Json }
import ./money { Postage }
import ./order { Category }
import ./parcel { Remedy, Split }

pub const max_days = 3650

// Days after delivery. The last of them is still in time.
pub type Days = Int where 0 <= it <= max_days

pub table Condition | label: Str {
  unopened          | "Unopened"
  opened            | "Opened"
  used              | "Used"
}

pub fn Condition.is_fresher_than(self, other: Condition) -> Bool {
  claim result == ((self, other) is (:unopened, :opened) | (:unopened, :used) | (:opened, :used))

  Int(self) < Int(other)
}

// The best that the shop offers for a change of mind. Each includes those below it.
pub table Allowance | label: Str {
  refund            | "Refund"
  credit            | "Store credit"
  exchange          | "Exchange only"
  nothing           | "No return"
}

pub table allows(allowance: Allowance, remedy: Remedy) -> Bool {
  :refund   | :refund or :credit or :exchange => true
  :credit   | :credit or :exchange            => true
  :exchange | :exchange                       => true
  _         | _                               => false
}

pub data Terms { unopened: Allowance, opened: Allowance, used: Allowance, is_repairable: Bool }

pub fn Terms.allowance(self, condition: Condition) -> edit Allowance {
  match condition {
    :unopened => @unopened
    :opened => @opened
    :used => @used
  }
}

fn terms(
  unopened: Allowance,
  opened: Allowance,
  used: Allowance,
  is_repairable: Bool = true,
) -> Terms {
  Terms { unopened, opened, used, is_repairable }
}

table usual_terms(category: Category) -> Terms {
  :clothing    => terms(:refund, :refund, :nothing)
  :home        => terms(:refund, :refund, :credit)
  :electronics => terms(:refund, :credit, :exchange)
  :beauty      => terms(:refund, :nothing, :nothing, is_repairable: false)
  :food        => terms(:credit, :nothing, :nothing, is_repairable: false)
  :custom      => terms(:nothing, :nothing, :nothing)
}

pub data Policy is Json {
  refund_days: Days = 30,
  credit_days: Days = 60,
  gift_days: Days = 90,
  fault_refund_days: Days = 60,
  warranty_days: Days = 365,
  final_sale: Allowance = :nothing,
  split: Split = :in_proportion,
  postage: Postage = 0,
  // Only the categories that the shop has edited are here.
  edited_terms: Map<Category, Terms> = Map(),
}

pub fn Policy.terms(self, category: Category) -> Terms {
  claim if @edited_terms.get(category) is some(edited) { result == edited }

  @edited_terms.get(category) else usual_terms(category)
}

pub fn Policy.change_terms(edit self, category: Category, change: fn(edit Terms)) {
  var changed = @terms(category)
  change(edit changed)
  if changed == usual_terms(category) {
    _ = @edited_terms.swap_remove(category)
  } else {
    @edited_terms[category] = changed
  }
}
