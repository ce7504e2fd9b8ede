import ./helpers { day }
import ./samples { samples }

const today = day("2027-01-08")
const mug = Row { id: 1, name: " Mug ", price: "12.50" }

fn draft_of(row: Row, kind: OfferKind = :full_price, saving: Str = "") -> Draft {
  Draft {
    delivered: today,
    sections: [Section { id: 1, kind, saving, rows: [row, Row { id: 2 }] }],
  }
}

fn problem(draft: Draft) -> Text {
  _ = draft.read() catch found { return found.message }
  "none"
}

fn without_ids(take order: Order) -> Order {
  for edit group in order.groups {
    for edit item in group.items { item.id = 0 }
  }

  order
}

test "a quantity becomes separate items, with ids that no other section uses" {
  var draft = draft_of(Row { ..mug, quantity: "2" })
  draft.add_section(:bundle)
  draft.sections.push(Section { id: 3, kind: :multi_buy, rows: [mug] })
  expect draft.read().order.items()
    == List.filled_by(3, id => Item { id, name: "Mug", price: 1250 })
  expect draft.read().order.groups.size == 2
}

test "each sample comes back unchanged from the form" {
  for sample in samples(today) {
    order = Draft.from_order(sample.title, today, sample.order).read().order
    expect without_ids(order) == without_ids(sample.order)
  }
}

test "no two items of a sample share an id" {
  for sample in samples(today) {
    ids = sample.order.items().map(item => item.id)
    expect Set.of(ids).size == ids.size
  }
}

test "the limit of 200 items is for all of the sections together" {
  var draft = draft_of(Row { ..mug, quantity: "199" })
  draft.sections.push(Section { id: 2, kind: :multi_buy, rows: [mug] })
  expect problem(draft) == "none"
  draft.sections[1].rows.push(mug)
  expect problem(draft) == "An order can have up to 200 items."
}

test "an item's mistakes are named" {
  expect problem(Draft.blank(today)) == "Add at least one item."
  expect problem(draft_of(Row { ..mug, name: " " })) == "Give each item a name."
  expect problem(draft_of(Row { ..mug, price: "-1.00" })).starts_with("Give Mug a price")
  expect problem(draft_of(Row { ..mug, price: "" })).starts_with("Give Mug a price")
  expect problem(draft_of(Row { ..mug, quantity: "0" })) == "Give Mug a quantity of 1 or more."
  expect problem(draft_of(Row { ..mug, quantity: "200" })) == "none"
  expect problem(draft_of(Row { ..mug, quantity: "201" })) == "An order can have up to 200 items."
}

test "mistakes in offers and payment are named" {
  pair = Row { ..mug, quantity: "2" }
  expect problem(draft_of(pair, kind: :bundle)) == "Say how much the bundle saves."
  expect problem(draft_of(mug, kind: :bundle, saving: "1.00"))
    == "A bundle needs at least two items."
  expect problem(draft_of(pair, kind: :bundle, saving: "25.01")).contains("can’t save more")
  expect problem(Draft { ..draft_of(mug), coupon: :percent, coupon_percent: "101" })
    .contains("1 to 100")
  expect problem(Draft { ..draft_of(mug), shipping_fee: "-0.01" }).starts_with("The shipping fee")
  expect problem(Draft { ..draft_of(mug), store_credit: "12.50" }) == "none"
  expect problem(Draft { ..draft_of(mug), store_credit: "12.51" })
    .starts_with("The store credit is more")
}

test "a coupon's minimum has to be met after a multi-buy, but free shipping's needn't be" {
  three = Draft {
    ..draft_of(Row { ..mug, quantity: "3" }, kind: :multi_buy),
    coupon: each(CouponKind.fixed, :percent),
    coupon_amount: "5",
    coupon_percent: "10",
    shipping_fee: "4",
    free_from: "100",
  }

  expect problem(Draft { ..three, coupon_minimum: "25" }) == "none"
  expect problem(Draft { ..three, coupon_minimum: "25.01" })
    .contains("come to $25.00, which is short of the coupon’s minimum of $25.01.")
}

const mugs = Row { ..mug, price: "9.99", quantity: "3" }

fn at_rate(typed: Str) -> Draft { Draft { ..draft_of(mugs), tax: :rate, tax_rate: typed } }

fn with_tax(row: Row, typed: Str) -> Draft {
  Draft { ..draft_of(row), tax: :amount, tax_amount: typed }
}

test "a rate is from 0 to 30, with up to three decimals" {
  for typed in ["30.001", "-1", "8.2555", "some", "", "%", "8,2,5", "1e999"] {
    expect problem(at_rate(typed)).contains("from 0 to 30, with up to three decimals")
  }

  for (typed, rate) in [("0", 0), ("30", 30_000), ("8.875", 8875), (" 8,25 % ", 8250)] {
    expect at_rate(typed).read().order.tax == :rate(rate)
  }
}

test "an amount of tax is from $0 up to the taxed part, however large that is" {
  expect with_tax(mugs, "0.00").read().order.tax == :amount(0)
  expect with_tax(mugs, "29.97").read().order.tax == :amount(2997)
  for typed in ["29.98", "-0.01", "", "2.475", "some"] {
    expect problem(with_tax(mugs, typed)).ends_with("which is $29.97.")
  }

  expect problem(with_tax(Row { ..mugs, is_untaxed: true }, "0.01")).ends_with("which is $0.00.")
  yachts = Row { ..mugs, price: "1000000.00", quantity: "200" }
  expect problem(with_tax(yachts, "200000000.00")) == "none"
}

test "unreadable tax is given its range only if the rest of the order can be priced" {
  var draft = with_tax(mugs, "some")
  expect not problem(Draft { ..draft, shipping_fee: each("x", "-1") }).contains("taxed part")

  // A blank row is no part of the order, though its quantity is named too.
  draft.sections[0].rows[1].quantity = "x"
  expect problem(draft).contains("which is $29.97. “Quantity” for an item with no name")
}

test "store credit can pay for tax" {
  expect problem(Draft { ..with_tax(mugs, "2.47"), store_credit: "32.44" }) == "none"
  expect problem(Draft { ..with_tax(mugs, "2.47"), store_credit: "32.45" })
    .starts_with("The store credit is more")
}

test "twins come back as two rows if only one is taxed" {
  var draft = with_tax(mug, "1.00")
  draft.sections[0].rows.push(Row { ..mug, id: 3, is_untaxed: true })
  expect Draft.from_order("", today, draft.read().order).read().order == draft.read().order
}

test "no draft panics" (draft: Draft) { _ = problem(draft) }
