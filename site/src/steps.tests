// Steps that the page tests share. A test's clock starts on March 1, 2027.
import test_tabs { BrowserTab, css, open_tab }

pub fn pick_order(tab: BrowserTab, title: Str) { tab.click(css(".order strong", text: title)) }

pub fn open_order(title: Str) -> BrowserTab {
  tab = open_tab("/")
  pick_order(tab, title)
  tab
}

// Opens the page with this text as its saved orders.
pub fn open_with(saved: Str) -> BrowserTab {
  tab = open_tab("/")
  tab.store(:local, "purchases", saved)
  tab.reload()
  tab
}

// Types in each field, which is given by its label.
pub fn fill_in(tab: BrowserTab, fields: [(Str, Str)]) {
  for (label, text) in fields { tab.type(label, text) }
}

// Opens the order form, and types these names and prices at full price, and then the other fields.
pub fn begin_order(tab: BrowserTab, items: [(Str, Str)] = [], fields: [(Str, Str)] = []) {
  tab.click("Enter your own order")
  for at, (name, price) in items {
    if at > 0 { add_row(tab, "full_price") }
    fill_last_row(tab, "full_price", name, price)
  }

  fill_in(tab, fields)
}

pub fn enter_order(tab: BrowserTab, items: [(Str, Str)], fields: [(Str, Str)] = []) {
  begin_order(tab, items, fields: fields)
  tab.click("Save order")
}

// Enters "My order", whose four lamps have the ids 0 to 3.
pub fn add_lamps(tab: BrowserTab) {
  enter_order(tab, [("Lamp", "40")], fields: [("Quantity", "4")])
}

// These two act on the order form's section of one kind, such as "bundle".
pub fn add_row(tab: BrowserTab, kind: Str) {
  tab.click(css(".section-{kind} button", text: "Add an item"))
}

pub fn fill_last_row(tab: BrowserTab, kind: Str, name: Str, price: Str, quantity: Str? = none) {
  row = ".section-{kind} .item-line:nth-last-child(2)"
  tab.type(css("{row} .name input"), name)
  tab.type(css("{row} .money input"), price)
  if quantity is some(count) { tab.type(css("{row} .quantity input"), count) }
}

// The order form's tax and total.
pub fn form_total(tab: BrowserTab) -> Text { tab.texts(css("output")).join("") }

pub fn edit_policy(tab: BrowserTab, changes: [(Str, Str)]) {
  tab.click("Shop policy")
  fill_in(tab, changes)
  tab.click("Return something")
}

pub fn tick(tab: BrowserTab, names: [Str]) {
  for name in names { tab.click("Send back {name}") }
}

pub fn set_condition(tab: BrowserTab, item: Int, condition: Str) {
  tab.click(css("#item-{item} button", text: condition))
}

pub fn flip(tab: BrowserTab, item: Int, switch: Str) {
  tab.click(css("#item-{item} label", text: switch))
}

pub fn set_date(tab: BrowserTab, item: Int, date: Str) {
  tab.type(css("#item-{item} [type=date]"), date)
  tab.press("enter")
}

pub fn choose(tab: BrowserTab, item: Int, remedy: Str) {
  tab.click(css("#item-{item} .option-{remedy} input"))
}

pub fn verdict(tab: BrowserTab, item: Int) -> Text {
  tab.texts(css("#item-{item} .verdict")).join("")
}

pub fn option(tab: BrowserTab, item: Int, remedy: Str) -> Text {
  tab.texts(css("#item-{item} .option-{remedy} small")).join(", ")
}

// The next return's total, and its parts for the card and for store credit.
pub fn refund(tab: BrowserTab) -> Text {
  tab.texts(css(".paper .headline strong, .paper dd")).join(" ")
}

// What has been paid back, this return, any postage, and the price of what's kept.
pub fn bar(tab: BrowserTab) -> Text { tab.texts(css(".legend dd")).join(" ") }

pub fn order_titles(tab: BrowserTab) -> List<Text> { tab.texts(css(".order strong")) }

pub fn tax_lines(tab: BrowserTab) -> List<Text> { lines_for(tab, "Sales tax") }
pub fn postage_lines(tab: BrowserTab) -> List<Text> { lines_for(tab, "Return postage") }

// The amount of each line with this label on the receipt, or on a slip.
fn lines_for(tab: BrowserTab, label: Str) -> List<Text> {
  cells = tab.texts(css(".working span"))
  cells.chunks(2).list().filter(line => line[0] == label).map(line => copy line[1])
}
