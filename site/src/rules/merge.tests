import ./helpers { day, order_of }

fn purchase(id: Int, title: Str) -> Purchase {
  Purchase(id, title, order_of([100]), day("2027-01-08"))
}

type Fate = same | deleted | changed(is_alike: Bool)

fn after(fates: [Fate], tab: Str) -> List<Purchase> {
  List
    .filled_by(fates.size, id => match fates[id] {
      :same => some(purchase(id, "was {id}"))
      :deleted => none
      :changed(is_alike) => some(purchase(id, "{if is_alike { "both" } else { tab }} {id}"))
    })
    .filter_map(it => copy it)
}

test "each order goes as the tab that changed it says, and only a clash is dropped" (
  my_fates: [Fate; 4],
  their_fates: [Fate; 4],
) {
  (mine, theirs) = (after(my_fates, "mine"), after(their_fates, "theirs"))
  merged = merge(after([:same, :same, :same, :same], ""), mine, theirs, 100)
  var clashes = 0
  for id in 0..4 {
    (own, other) = (mine.filter(it => it.id == id), theirs.filter(it => it.id == id))
    expect merged.purchases.filter(it => it.id == id)
      == if their_fates[id] == :same { own } else { other }
    if my_fates[id] != :same and their_fates[id] != :same and own != other { clashes += 1 }
  }

  expect merged.dropped.size == clashes
}

test "orders that both tabs added are all kept, under ids of their own" {
  merged = merge([], [purchase(100, "Hall"), purchase(101, "Attic")], [purchase(100, "Study")], 102)
  expect merged.purchases == [purchase(100, "Study"), purchase(102, "Hall"), purchase(101, "Attic")]
  expect merged.next_id == 103 and merged.moved.get(100) == 102
}
