part of tax

pub spec fn is_taxed(groups: [Group], id: Int) -> Bool {
  any group in groups { has_taxed(group.items, id) }
}

spec fn has_taxed(items: [Item], id: Int) -> Bool {
  any item in items { item.id == id and not item.is_untaxed }
}

// Sending more back never raises the tax on what's kept.
pub proof fn tax_only_falls(order: Order, earlier: Gone, later: Gone) {
  require extends(later, earlier)
  claim on_kept(order, later) <= on_kept(order, earlier)

  pricing.before_tax_only_falls(order, only_taxed(order, earlier), only_taxed(order, later))
  less_kept_has_less_tax(order, earlier, later)
}

pub proof fn less_kept_has_less_tax(order: Order, more: Gone, less: Gone) {
  require every id: Int { not more.has(id) or less.has(id) }
  require refund_alone(order, less) >= refund_alone(order, more) >= 0
  claim on_kept(order, less) <= on_kept(order, more)

  prove every group in order.groups {
    taxed_value(group, less) <= taxed_value(group, more)
      and offers.kept_value(group, less) <= offers.kept_value(group, more)
  }

  prove kept_prices(order, less) <= kept_prices(order, more)
  prove pricing.kept_value(order, less) <= pricing.kept_value(order, more)

  money.share_grows(paid(order), kept_part(order, less), kept_part(order, more), taxed_part(order))
}

// The total has all of any tax that the form accepts.
pub proof fn the_whole_order_has_all_its_tax(order: Order) {
  require paid(order) <= taxed_part(order)
  claim on_kept(order, Gone()) == paid(order)

  pricing.before_tax_only_falls(order, only_taxed(order, Gone()), Gone())
  prove every group in order.groups {
    taxed_share(group) <= taxed_value(group, Gone()) <= offers.kept_value(group, Gone())
  }

  prove order.groups.sum(group => taxed_share(group)) <= kept_prices(order, Gone())
  prove taxed_goods(order) <= kept_prices(order, Gone()) <= pricing.kept_value(order, Gone())
}

// The tax on what's kept goes only by the taxed items that have gone, until nothing is kept.
pub proof fn untaxed_items_move_no_tax(order: Order, before: Gone, after: Gone) {
  require extends(after, before)
  require every id: Int {
    not is_taxed(order.groups, id) or after.get(id) == before.get(id)
  }

  claim on_kept(order, before) - on_kept(order, after)
    == if pricing.kept_value(order, after) == 0 and pricing.kept_value(order, before) > 0 {
      share(paid(order), taxed_shipping(order), taxed_part(order))
    } else {
      0
    }

  pricing.before_tax_only_falls(order, before, after)
  pricing.before_tax_only_falls(order, only_taxed(order, before), only_taxed(order, after))
  pricing.before_tax_only_falls(order, only_taxed(order, after), only_taxed(order, before))
  prove every group in order.groups {
    taxed_value(group, before) == taxed_value(group, after)
      and taxed_value(group, after) <= offers.kept_value(group, after)
  }

  prove kept_prices(order, before) == kept_prices(order, after)
  prove kept_prices(order, after) <= pricing.kept_value(order, after)
  prove refund_alone(order, before) == refund_alone(order, after)
  if pricing.kept_value(order, after) == 0 and pricing.kept_value(order, before) > 0 {
    prove kept_part(order, before) == taxed_shipping(order) and kept_part(order, after) == 0
  } else {
    prove kept_part(order, before) == kept_part(order, after)
  }
}
