// What the shop takes off a change of mind for its prepaid label.
//
// If each return paid it, sending items separately would give less than sending them together. So
// it's worked out for all that has gone, and a return pays the difference that it makes.
import ./money { Postage }
import ./order { Gone, Order }
import ./pricing { cost }

// Returns in a row that were sent at one price of postage. They pay what they would as one return.
pub data Run {
  price: Postage = 0,
  // What had gone before the first of them.
  start: Gone = Gone(),
  // The postage that the order had paid by then, which counts toward this price.
  paid_before: Int = 0,
}

// All of the order's postage, once the run has brought it to `gone`.
pub fn Run.paid(self, order: Order, gone: Gone) -> Int {
  if @price <= @paid_before { return @paid_before }
  min(@price, @paid_before + @beyond_faults(order, gone))
}

// What the run pays before postage, beyond what its faulty items would get alone.
fn Run.beyond_faults(self, order: Order, gone: Gone) -> Int {
  cost(order, @only_faults(gone)) - cost(order, gone)
}

// What would have gone if the run had held only its faulty items.
pub fn Run.only_faults(self, gone: Gone) -> Gone {
  gone.filter((id, reason) => reason == :faulty or @start.has(id))
}
