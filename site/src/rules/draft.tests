import ./helpers { day }
import ./samples { samples }

const today = day("2027-01-08")
const mug = Row { id: 1, name: " Mug ", price: 12.50 }

fn draft_of(row: Row, kind: OfferKind = :full_price, saving: Usd? = none) -> Draft {
  Draft {
    delivered: today,
    sections: [Section { id: 1, kind, saving, rows: [row, Row { id: 2 }] }],
  }
}

fn problem(draft: Draft) -> Text {
  _ = draft.order() catch found { return found.message }
  "none"
}

fn without_ids(take order: Order) -> Order {
  for edit group in order.groups {
    for edit item in group.items { item.id = 0 }
  }

  order
}

test "a quantity becomes separate items, with ids that no other section uses" {
  var draft = draft_of(Row { ..mug, quantity: 2 })
  draft.add_section(:bundle)
  draft.sections.push(Section { id: 3, kind: :multi_buy, rows: [mug] })
  expect draft.order().items() == List.filled_by(3, id => Item { id, name: "Mug", price: 1250 })
  expect draft.order().groups.size == 2
}

test "each sample comes back unchanged from the form" {
  for sample in samples(today) {
    order = Draft.from_order(sample.title, today, sample.order).order()
    expect without_ids(order) == without_ids(sample.order)
  }
}

test "no two items of a sample share an id" {
  for sample in samples(today) {
    ids = sample.order.items().map(item => item.id)
    expect Set.of(ids).size == ids.size
  }
}

test "the limit of 200 items is for all of the sections together" {
  var draft = draft_of(Row { ..mug, quantity: 199 })
  draft.sections.push(Section { id: 2, kind: :multi_buy, rows: [mug] })
  expect problem(draft) == "none"
  draft.sections[1].rows.push(mug)
  expect problem(draft) == "An order can have up to 200 items."
}

test "an item's mistakes are named" {
  expect problem(Draft.blank(today)) == "Add at least one item."
  expect problem(draft_of(Row { ..mug, name: " " })) == "Give each item a name."
  expect problem(draft_of(Row { ..mug, price: -1.00 })).starts_with("Give Mug a price")
  expect problem(draft_of(Row { ..mug, price: none })).starts_with("Give Mug a price")
  expect problem(draft_of(Row { ..mug, quantity: 0 })) == "Give Mug a quantity of 1 or more."
  expect problem(draft_of(Row { ..mug, quantity: 200 })) == "none"
  expect problem(draft_of(Row { ..mug, quantity: 201 })) == "An order can have up to 200 items."
}

test "mistakes in offers and payment are named" {
  pair = Row { ..mug, quantity: 2 }
  expect problem(draft_of(pair, kind: :bundle)) == "Say how much the bundle saves."
  expect problem(draft_of(mug, kind: :bundle, saving: 1.00)) == "A bundle needs at least two items."
  expect problem(draft_of(pair, kind: :bundle, saving: 25.01)).contains("can’t save more")
  expect problem(Draft { ..draft_of(mug), coupon: :percent, coupon_percent: 101 })
    .contains("1 to 100")
  expect problem(Draft { ..draft_of(mug), shipping_fee: -0.01 }).starts_with("The shipping fee")
  expect problem(Draft { ..draft_of(mug), store_credit: 12.50 }) == "none"
  expect problem(Draft { ..draft_of(mug), store_credit: 12.51 })
    .starts_with("The store credit is more")
}

test "no draft panics" (draft: Draft) { _ = problem(draft) }
