part of offers

spec fn counted_in(items: [Item], gone: Gone) -> Int { items.count(item => item.counts(gone)) }

spec fn free_in(ranked: [Item], set_size: SetSize, gone: Gone) -> Int {
  claim 0 <= result <= ranked.size * max_amount

  last = ranked.last() else return 0
  is_free = last.counts(gone) and counted_in(ranked, gone) % set_size == 0
  free_in(ranked[..ranked.size - 1], set_size, gone) + (if is_free { last.price } else { 0 })
}

spec fn charged_in(ranked: [Item], set_size: SetSize, gone: Gone) -> Int {
  ranked.sum(item => item.counted_price(gone)) - free_in(ranked, set_size, gone)
}

spec fn charged_count(ranked: [Item], set_size: SetSize, gone: Gone) -> Int {
  counted_in(ranked, gone) - counted_in(ranked, gone) / set_size
}

spec fn counts_no_more(later: Gone, earlier: Gone) -> Bool {
  every id: Int {
    if earlier.get(id) == :unwanted { later.get(id) == :unwanted }
  }
}

// A multi-buy's charge falls by at least its lowest price for each item fewer that's charged for.
proof fn multi_buy_only_falls(
  ranked: [Item],
  set_size: SetSize,
  earlier: Gone,
  later: Gone,
  lowest: Int,
) {
  require counts_no_more(later, earlier)
  require every i in 1..ranked.size { ranked[i - 1].price >= ranked[i].price }
  require lowest >= 0 and (ranked.is_empty() or lowest <= ranked[ranked.size - 1].price)

  spec fewer = charged_count(ranked, set_size, earlier) - charged_count(ranked, set_size, later)
  claim counted_in(ranked, later) <= counted_in(ranked, earlier)
  claim charged_in(ranked, set_size, earlier) - charged_in(ranked, set_size, later)
    >= lowest * fewer

  if ranked.last() is some(last) {
    rest = ranked[..ranked.size - 1]
    multi_buy_only_falls(rest, set_size, earlier, later, last.price)
    last_is_charged_or_free(ranked, set_size, earlier)

    // The last item may be free in one bill and charged for in the other.
    last_is_charged_or_free(ranked, set_size, later)

    // The fall is known at the last item's price, and a lower price only asks for less.
    prove last.price * fewer >= lowest * fewer
  }
}

proof fn last_is_charged_or_free(ranked: [Item], set_size: SetSize, gone: Gone) {
  require ranked.size > 0

  spec rest = ranked[..ranked.size - 1]
  spec added = charged_count(ranked, set_size, gone) - charged_count(rest, set_size, gone)
  claim charged_in(ranked, set_size, gone)
    == charged_in(rest, set_size, gone) + ranked[ranked.size - 1].price * added
}

proof fn counted_is_kept_or_faulty(items: [Item], gone: Gone) {
  claim items.sum(item => item.counted_price(gone))
    == items.sum(item => item.kept_price(gone)) + items.sum(item => item.faulty_price(gone))
}

pub proof fn group_cost_only_falls(group: Group, earlier: Gone, later: Gone) {
  require extends(later, earlier)
  claim 0 <= kept_value(group, later) <= kept_value(group, earlier)
  claim 0 <= faulty_value(group, earlier) <= faulty_value(group, later)
  claim 0 <= group_cost(group, later) <= group_cost(group, earlier)

  counted_is_kept_or_faulty(group.items, earlier)
  counted_is_kept_or_faulty(group.items, later)
  if group.offer is :multi_buy(set_size) {
    ranked = dearest_first(group.items)
    multi_buy_only_falls(ranked, set_size, earlier, later, 0)
    permutation_sum(ranked, group.items, item => item.counted_price(earlier))
    permutation_sum(ranked, group.items, item => item.counted_price(later))
    prove group_cost(group, earlier)
      == max(0, charged_in(ranked, set_size, earlier) - faulty_value(group, earlier))
    prove group_cost(group, later)
      == max(0, charged_in(ranked, set_size, later) - faulty_value(group, later))
  }
}

// A multi-buy's saving falls by at least its lowest price for each set fewer.
proof fn free_only_falls(
  ranked: [Item],
  set_size: SetSize,
  earlier: Gone,
  later: Gone,
  lowest: Int,
) {
  require counts_no_more(later, earlier)
  require every i in 1..ranked.size { ranked[i - 1].price >= ranked[i].price }
  require lowest >= 0 and (ranked.is_empty() or lowest <= ranked[ranked.size - 1].price)

  spec fewer = counted_in(ranked, earlier) / set_size - counted_in(ranked, later) / set_size
  claim counted_in(ranked, later) <= counted_in(ranked, earlier)
  claim free_in(ranked, set_size, earlier) - free_in(ranked, set_size, later) >= lowest * fewer

  if ranked.last() is some(last) {
    free_only_falls(ranked[..ranked.size - 1], set_size, earlier, later, last.price)
    last_may_end_a_set(ranked, set_size, earlier)

    // The last item may end a set in one bill and not in the other.
    last_may_end_a_set(ranked, set_size, later)
  }
}

proof fn last_may_end_a_set(ranked: [Item], set_size: SetSize, gone: Gone) {
  require ranked.size > 0

  spec rest = ranked[..ranked.size - 1]
  spec added = counted_in(ranked, gone) / set_size - counted_in(rest, gone) / set_size
  claim free_in(ranked, set_size, gone)
    == free_in(rest, set_size, gone) + ranked[ranked.size - 1].price * added
}

pub proof fn group_saving_only_falls(group: Group, earlier: Gone, later: Gone) {
  require extends(later, earlier)
  claim group_saving(group, later) <= group_saving(group, earlier)

  group_cost_only_falls(group, earlier, later)
  if group.offer is :multi_buy(set_size) {
    free_only_falls(dearest_first(group.items), set_size, earlier, later, 0)
  }
}

pub proof fn faults_count_in_a_group(group: Group, plain: Gone, blamed: Gone) {
  require adds_faults(blamed, plain)
  claim group_saving(group, blamed) >= min(group_saving(group, plain), kept_value(group, blamed))
  claim kept_value(group, blamed) <= kept_value(group, plain)
  claim faulty_value(group, blamed) >= faulty_value(group, plain)
  claim group_cost(group, blamed) <= group_cost(group, plain)
  claim group_cost(group, blamed) + faulty_value(group, blamed)
    >= group_cost(group, plain) + faulty_value(group, plain)

  counted_is_kept_or_faulty(group.items, plain)
  counted_is_kept_or_faulty(group.items, blamed)
  prove kept_value(group, blamed) <= kept_value(group, plain)
  prove faulty_value(group, blamed) >= faulty_value(group, plain)
  prove unwanted_value(group.items, blamed) <= unwanted_value(group.items, plain)
  if group.offer is :multi_buy(set_size) {
    ranked = dearest_first(group.items)
    multi_buy_only_falls(ranked, set_size, blamed, plain, 0)
    free_only_falls(ranked, set_size, blamed, plain, 0)
    permutation_sum(ranked, group.items, item => item.counted_price(plain))
    permutation_sum(ranked, group.items, item => item.counted_price(blamed))
    prove group_cost(group, plain)
      == max(0, charged_in(ranked, set_size, plain) - faulty_value(group, plain))
    prove group_cost(group, blamed)
      == max(0, charged_in(ranked, set_size, blamed) - faulty_value(group, blamed))
  }
}
