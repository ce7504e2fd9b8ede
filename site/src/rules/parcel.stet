// One return: the items that go back together, and what the shopper asked for each.
import time { Date }
import ./money { Postage }
import ./order { Gone, Reason }
import ./policy { Condition }

// An exchange is like for like. So after one, as after a repair, the item still counts as kept.
pub table Remedy | label: Str     | outcome: Str | pays_back: Bool {
  refund         | "Refund"       | "Refunded"   | true
  credit         | "Store credit" | "Credited"   | true
  exchange       | "Exchange"     | "Exchanged"  | false
  repair         | "Repair"       | "Repaired"   | false
}

// How a refund is divided when an order was paid partly by card and partly with store credit.
pub table Split | label: Str {
  in_proportion | "In the proportions paid"
  card_first    | "To the card first"
  credit_first  | "To store credit first"
}

// A line keeps what was said of its item when it went, since she can change her answers later.
pub data Line {
  key item: Int,
  reason: Reason,
  remedy: Remedy,
  is_gift: Bool = false,
  // The condition that the item counted as. Earlier versions of the page didn't save it.
  condition: Condition? = none,
}

pub fn Line.repays_giver(self) -> Bool { @is_gift and @remedy == :refund }

// A parcel remembers its split and the price of postage, so that a later change of policy doesn't
// rewrite its refund.
pub data Parcel {
  sent: Date,
  lines: List<Line>,
  split: Split,
  postage: Postage = 0,
  // Earlier versions could give some of the giver's part as new store credit. A return that one of
  // them recorded lacks this, and keeps its amounts.
  refunds_giver_in_full: Bool = false,
}

pub fn Parcel.pays_back(self) -> Bool { @lines.any(line => line.remedy.pays_back) }
pub fn Parcel.has(self, item: Int) -> Bool { @lines.any(line => line.item == item) }

// What has gone once these lines have too. An item that has already gone can't go again.
pub spec fn reason_after(gone: Gone, lines: [Line], id: Int) -> Reason? {
  if gone.has(id) { return gone.get(id) }
  lines.first_where(line => line.item == id and line.remedy.pays_back)?.reason
}

// Why an item went back for money or credit, if it did in any of these parcels.
pub spec fn reason_in(parcels: [Parcel], id: Int) -> Reason? {
  lines = parcels.flat_map(parcel => parcel.lines)
  lines.first_where(line => line.item == id and line.remedy is :refund | :credit)?.reason
}

pub fn gone_after(gone: Gone, lines: [Line]) -> Gone {
  claim every id: Int { result.get(id) == reason_after(gone, lines, id) }
  claim if lines.all(line => gone.has(line.item) or not line.remedy.pays_back) {
    identical(result, gone)
  }

  var after = gone
  for line in lines {
    if line.remedy.pays_back and not after.has(line.item) { after[line.item] = line.reason }
  }

  after
}
