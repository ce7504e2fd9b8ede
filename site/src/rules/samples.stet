// Orders to try the page with. Their dates go back from today, so each shows a different window.
import time { Date }
import ./money { Price }
import ./order { Category, Coupon, Group, Item, Order, Shipping }
import ./purchase { Purchase }
import ./rulings { Answers }

pub fn samples(today: Date) -> List<Purchase> {
  [
    coffee(ago(today, 9)),
    wardrobe(ago(today, 26)),
    birthday(ago(today, 45)),
    office(ago(today, 200)),
    picnic(ago(today, 5)),
  ]
}

fn ago(today: Date, days: Int) -> Date {
  today.plus_days(-days) else panic("the clock is out of range")
}

fn item(id: Int, name: Str, price: Price, category: Category) -> Item {
  Item { id, name, price, category }
}

fn coffee(delivered: Date) -> Purchase {
  set = [
    item(1, "Ceramic dripper", 2800, :home), item(2, "Gooseneck kettle", 6800, :home),
    item(3, "Paper filters", 600, :home),
  ]
  rest = [
    item(4, "Burr grinder", 8900, :electronics),
    item(5, "Stoneware mug", 1600, :home),
    item(6, "Stoneware mug", 1600, :home),
  ]
  order = Order {
    groups: [
      Group { name: "Pour-over set", offer: :bundle(1500), items: set },
      Group { items: rest },
    ],
    coupon: Coupon { discount: :fixed(2000), minimum: 17_500 },
    shipping: Shipping { fee: 895, free_from: 12_500 },
    store_credit: 4000,
  }

  Purchase(1, "Coffee corner", order, delivered, ticked: [1, 4])
}

fn wardrobe(delivered: Date) -> Purchase {
  knits = [
    item(1, "Merino beanie", 3200, :clothing),
    item(2, "Lined gloves", 2600, :clothing),
    item(3, "Hiking socks", 1800, :clothing),
    item(4, "Bed socks", 1400, :clothing),
  ]
  rest = [
    item(5, "Wool coat", 18_900, :clothing),
    Item { ..item(6, "Flannel shirt", 2450, :clothing), is_final_sale: true },
  ]
  order = Order {
    groups: [Group { name: "Knitwear", offer: :multi_buy(3), items: knits }, Group { items: rest }],
    coupon: Coupon { discount: :percent(10) },
    shipping: Shipping { fee: 695, free_from: 10_000 },
  }

  Purchase(2, "Winter wardrobe", order, delivered)
}

fn birthday(delivered: Date) -> Purchase {
  items = [
    item(1, "Wireless headphones", 12_900, :electronics),
    item(2, "Face serum", 4200, :beauty),
    item(3, "Chocolate truffles", 1850, :food),
    item(4, "Engraved pen", 3500, :custom),
  ]
  order = Order { groups: [Group { items }], shipping: Shipping { fee: 1200 } }
  var presents = Purchase(3, "Birthday presents", order, delivered)
  presents.answers = Map.of(items, gift => (gift.id, Answers { delivered, is_gift: true }))
  presents
}

fn office(delivered: Date) -> Purchase {
  pair = [
    item(1, "Mechanical keyboard", 11_900, :electronics),
    item(2, "Wireless mouse", 4900, :electronics),
  ]
  rest = [item(3, "27-inch monitor", 32_900, :electronics), item(4, "Desk lamp", 5400, :home)]
  order = Order {
    groups: [Group { name: "Desk duo", offer: :bundle(2500), items: pair }, Group { items: rest }],
    shipping: Shipping { fee: 1495, free_from: 12_500 },
    store_credit: 10_000,
  }

  Purchase(4, "Home office", order, delivered)
}

fn picnic(delivered: Date) -> Purchase {
  set = [
    item(1, "Wicker basket", 5400, :home),
    item(2, "Picnic blanket", 3800, :home),
    Item { ..item(3, "Seeded crackers", 800, :food), is_untaxed: true },
  ]
  rest = [
    item(4, "Portable speaker", 5900, :electronics),
    Item { ..item(5, "Olive oil", 2100, :food), is_untaxed: true },
  ]
  order = Order {
    groups: [Group { name: "Picnic set", offer: :bundle(1200), items: set }, Group { items: rest }],
    coupon: Coupon { discount: :fixed(1500), minimum: 15_000 },
    shipping: Shipping { fee: 795, is_taxed: true },
    tax: :rate(8250),
    store_credit: 3000,
  }

  Purchase(5, "Picnic day", order, delivered)
}
