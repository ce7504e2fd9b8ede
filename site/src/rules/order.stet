// An order as it was placed: what was bought, under which offers, and how it was paid for.
import ./money { Amount, Price, Sum }

pub const max_items = 200

pub table Category | label: Str {
  clothing         | "Clothing"
  home             | "Home"
  electronics      | "Electronics"
  beauty           | "Beauty"
  food             | "Food"
  custom           | "Personalized"
}

// One physical thing. Three of a kind are three items, since each can go back for its own reason.
pub data Item {
  key id: Int,
  name: Text,
  price: Price,
  category: Category = :home,
  is_final_sale: Bool = false,
  is_untaxed: Bool = false,
}

pub type SetSize = Int where 2 <= it <= 20
pub type Percent = Int where 1 <= it <= 100

// A bundle takes a sum off a complete set. In a multi-buy, such as 3 for 2, the cheapest item of
// each set is free.
pub type Offer = full_price | bundle(saving: Amount) | multi_buy(set_size: SetSize)

// Items that were sold under one offer. An item is in one group, so offers can't overlap.
pub data Group { name: Text = "", offer: Offer = :full_price, items: List<Item> }
  where items.size <= max_items

pub type Discount = fixed(Amount) | percent(Percent)

// A coupon's minimum is measured after the groups' offers.
pub data Coupon { discount: Discount, minimum: Amount = 0 }

// The minimum for free shipping is measured after the coupon.
pub data Shipping { fee: Amount = 0, free_from: Amount? = none, is_taxed: Bool = false }

// A rate is in thousandths of a percent, so 8.25% is 8250.
pub const whole_rate = 100_000

pub type Rate = Int where 0 <= it <= 30_000

// A rate as it's written, without its percent sign.
pub type Percentage = Decimal(3)

pub fn rate_text(rate: Rate) -> Text { Percentage.units(rate).text().without_trailing_zeros() }

expect [0, 5, 8250, 30_000].map(it => rate_text(it)) == ["0", "0.005", "8.25", "30"]

// Tax is in the prices, or was added at checkout. Only added tax goes by what's marked as taxed.
pub type Tax = included | rate(Rate) | amount(Sum)

pub data Order {
  groups: List<Group>,
  coupon: Coupon? = none,
  shipping: Shipping = Shipping {},
  tax: Tax = :included,
  // The store credit that was put toward the order. The card paid the rest.
  store_credit: Amount = 0,
} where groups.size <= max_items

pub fn Order.items(self) -> List<Item> { @groups.flat_map(group => group.items) }

pub type Reason = unwanted | faulty

// The items that have gone back for money or credit, by id. All the others are kept.
pub type Gone = Map<Int, Reason>

// Says that everything in `earlier` is in `later` too, for the same reason.
pub spec fn extends(later: Gone, earlier: Gone) -> Bool {
  every id: Int {
    if earlier.has(id) { later.get(id) == earlier.get(id) }
  }
}

// Says that `blamed` differs from `plain` only in items that it has as faulty. In `plain`, those
// may be kept or unwanted.
pub spec fn adds_faults(blamed: Gone, plain: Gone) -> Bool {
  every id: Int { blamed.get(id) == plain.get(id) or blamed.get(id) == :faulty }
}

pub fn Item.kept_price(self, gone: Gone) -> Int {
  if gone.has(@id) { 0 } else { @price }
}

pub fn Item.faulty_price(self, gone: Gone) -> Int {
  if gone.get(@id) == :faulty { @price } else { 0 }
}

// A fault isn't the shopper's doing, so a faulty item counts toward offers even once it has gone.
pub fn Item.counts(self, gone: Gone) -> Bool { gone.get(@id) != :unwanted }

pub fn Item.counted_price(self, gone: Gone) -> Int {
  if @counts(gone) { @price } else { 0 }
}
