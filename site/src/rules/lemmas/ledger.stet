part of ledger

// Says that a ledger has a refund for each parcel, and that just what they held has gone.
pub spec fn accounts_for(ledger: Ledger, order: Order, parcels: [Parcel]) -> Bool {
  identical(ledger.order, order)
    and ledger.refunds.size == parcels.size
    and every id: Int { ledger.gone.get(id) == reason_in(parcels, id) }
}

// Says that a ledger's postage is no more than the highest of the parcels' prices, and that parcels
// at one price are one run.
pub spec fn posts_once(ledger: Ledger, parcels: [Parcel]) -> Bool {
  every price: Postage {
    (if parcels.all(parcel => parcel.postage <= price) { ledger.postage <= price })
      and (if parcels.all(parcel => parcel.postage == price) {
        identical(ledger.run_at(price), Run { price })
      })
  }
}

// Later returns never change an earlier refund, or how it was divided.
pub proof fn a_refund_is_settled_when_sent(order: Order, parcels: [Parcel], at: Size) {
  require at < parcels.size
  claim replay(order, parcels).refunds[at]
    == replay(order, parcels[..at]).after(parcels[at]).refunds[at]

  spec earlier = parcels[..at]
  prove every n in 0..=at {
    identical(
      replay.given(order, parcels).after(n).ledger,
      replay.given(order, earlier).after(n).ledger,
    )
  }

  prove identical(replay(order, parcels), replay.given(order, parcels).after(parcels.size).ledger)
  prove identical(replay(order, earlier), replay.given(order, earlier).after(at).ledger)
  prove identical(
    replay(order, earlier).after(parcels[at]),
    replay.given(order, parcels).after(at + 1).ledger,
  )
  prove every n in at + 1..=parcels.size {
    replay.given(order, parcels)
      .after(n).ledger.refunds
      .starts_with(replay.given(order, parcels).after(at + 1).ledger.refunds)
  }
}

// However two shoppers divide the same items among parcels, and in whatever order they send them,
// they get the same total as long as they give the same reasons, and postage is at the same price.
// Before postage, they get the same whatever its price.
pub proof fn same_items_same_total(one: Ledger, other: Ledger, price: Postage) {
  require identical(one.order, other.order)
  require every id: Int { one.gone.get(id) == other.gone.get(id) }
  claim one.refunded() + one.postage == other.refunded() + other.postage
  claim if identical(one.run_at(price), other.run_at(price)) { one.refunded() == other.refunded() }

  spec run = one.run_at(price)
  postage.postage_takes_no_more_than_is_paid(run, one.order, one.gone, other.gone)
  pricing.cost_only_falls(one.order, one.gone, other.gone)
  pricing.cost_only_falls(one.order, other.gone, one.gone)
}
