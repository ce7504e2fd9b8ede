import ./helpers { day }
import ./order { Category }

const unopened = Answers { delivered: day("2027-01-01") }
const opened = Answers { ..unopened, condition: :opened }
const used = Answers { ..unopened, condition: :used }
const gift = Answers { ..unopened, is_gift: true }
const broken = Answers { ..used, is_faulty: true }

fn item(category: Category, is_final_sale: Bool = false) -> Item {
  Item { id: 0, name: "Thing", price: 100, category, is_final_sale }
}

// The days or the barring rule for a refund, credit, an exchange and a repair, in that order.
fn windows(thing: Item, answers: Answers, policy: Policy = Policy {}) -> Text {
  Remedy.all
    .map(remedy => {
      found = ruling(policy, thing, answers, remedy)
      if found.days is some(days) { "{days}" } else { "{found.rule.name}" }
    })
    .join(" ")
}

test "a change of mind depends on the category and the packaging" {
  expect windows(item(:electronics), unopened) == "30 60 60 not_faulty"
  expect windows(item(:electronics), opened) == "condition 60 60 not_faulty"
  expect windows(item(:electronics), used) == "condition condition 60 not_faulty"
  expect windows(item(:beauty), opened) == "condition condition condition not_faulty"
}

test "a gift has longer, but no refund" {
  expect windows(item(:clothing), gift) == "gift 90 90 not_faulty"
}

test "a final sale gets the stricter of its own terms and its category's" {
  lenient = Policy { final_sale: :credit }
  expect windows(item(:home, is_final_sale: true), unopened)
    == "final_sale final_sale final_sale not_faulty"
  expect windows(item(:home, is_final_sale: true), unopened, policy: lenient)
    == "final_sale 60 60 not_faulty"
  expect windows(item(:food, is_final_sale: true), opened, policy: lenient)
    == "final_sale condition condition not_faulty"
}

test "a fault overrides the packaging, a final sale and a gift" {
  expect windows(item(:custom, is_final_sale: true), Answers { ..broken, is_gift: true })
    == "60 90 365 365"
  expect windows(item(:food), broken) == "60 365 365 not_repairable"
}

test "a lesser remedy never closes before a better one" {
  odd = Policy {
    refund_days: 100,
    credit_days: 5,
    gift_days: 0,
    fault_refund_days: 20,
    warranty_days: 0,
  }

  expect windows(item(:home), unopened, policy: odd) == "100 100 100 not_faulty"
  expect windows(item(:home), gift, policy: odd) == "gift 100 100 not_faulty"
  expect windows(item(:home), Answers { ..unopened, is_faulty: true }, policy: odd)
    == "100 100 100 100"
  expect windows(item(:clothing), broken, policy: odd) == "100 100 100 100"
}

test "the last day is still in time" {
  refund = ruling(Policy {}, item(:home), unopened, :refund)
  expect refund.is_open(30) and not refund.is_open(31)
}
