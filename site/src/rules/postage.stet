// What the shop takes off a change of mind for its prepaid label.
//
// If each return paid it, sending items separately would give less than sending them together. So
// it's worked out for all that has gone, and a return pays the difference that it makes.
import ./money { Postage }
import ./order { Gone, Order, extends }
import ./pricing { cost }

// Returns in a row that were sent at one price of postage. They pay what they would as one return.
pub data Run {
  price: Postage = 0,
  // What had gone before the first of them.
  start: Gone = Gone(),
  // The postage that the order had paid by then, which counts toward this price.
  paid_before: Postage = 0,
}

// All of the order's postage, once the run has brought it to `gone`.
pub fn Run.paid(self, order: Order, gone: Gone) -> Postage {
  claim @paid_before <= result <= max(@paid_before, @price)
  claim never panics

  if @price <= @paid_before { return @paid_before }
  min(@price, @paid_before + @beyond_faults(order, gone))
}

// What the run pays before postage, beyond what its faulty items would get alone.
fn Run.beyond_faults(self, order: Order, gone: Gone) -> Int {
  claim result >= 0

  proof pricing.cost_only_falls(order, @only_faults(gone), gone)
  cost(order, @only_faults(gone)) - cost(order, gone)
}

// What would have gone if the run had held only its faulty items.
pub fn Run.only_faults(self, gone: Gone) -> Gone {
  claim every id: Int {
    result.get(id) == if gone.get(id) == :faulty or @start.has(id) { gone.get(id) } else { none }
  }

  gone.filter((id, reason) => reason == :faulty or @start.has(id))
}

// Sending more back never adds more to the postage than it takes off the bill.
pub proof fn postage_takes_no_more_than_is_paid(
  run: Run,
  order: Order,
  earlier: Gone,
  later: Gone,
) {
  require extends(later, earlier)
  claim run.paid(order, later) - run.paid(order, earlier)
    <= cost(order, earlier) - cost(order, later)

  pricing.cost_only_falls(order, earlier, later)
  pricing.cost_only_falls(order, run.only_faults(earlier), run.only_faults(later))
}

// A run pays nothing until it holds a change of mind.
pub proof fn faults_travel_free(run: Run, order: Order, gone: Gone) {
  require every id: Int { gone.get(id) != :unwanted or run.start.has(id) }
  claim run.paid(order, gone) == run.paid_before

  pricing.cost_only_falls(order, gone, run.only_faults(gone))
}

// With no change of mind before it, a run's postage is measured against all of the order's faults.
pub proof fn first_postage(run: Run, order: Order, gone: Gone, faulty: Gone) {
  require run.paid_before == 0
    and every id: Int { gone.get(id) != :unwanted or not run.start.has(id) }
  require every id: Int {
    faulty.get(id) == if gone.get(id) == :faulty { gone.get(id) } else { none }
  }

  claim run.paid(order, gone) == min(run.price, cost(order, faulty) - cost(order, gone))

  pricing.cost_only_falls(order, faulty, gone)
  pricing.cost_only_falls(order, run.only_faults(gone), faulty)
  pricing.cost_only_falls(order, faulty, run.only_faults(gone))
}
