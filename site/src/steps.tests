// Steps that the page tests share. A test's clock starts on March 1, 2027.
import test_tabs { BrowserTab, css, open_tab }

pub fn open_order(title: Str) -> BrowserTab {
  tab = open_tab("/")
  tab.click(css(".order strong", text: title))
  tab
}

// Enters "My order", whose four lamps have the ids 0 to 3.
pub fn add_lamps(tab: BrowserTab) {
  tab.click("Enter your own order")
  tab.type("Item", "Lamp")
  tab.type("Price each", "40")
  tab.type("Quantity", "4")
  tab.click("Save order")
}

pub fn tick(tab: BrowserTab, names: [Str]) {
  for name in names { tab.click("Send back {name}") }
}

pub fn set_condition(tab: BrowserTab, item: Int, condition: Str) {
  tab.click(css("#item-{item} button", text: condition))
}

pub fn flip(tab: BrowserTab, item: Int, switch: Str) {
  tab.click(css("#item-{item} label", text: switch))
}

pub fn set_date(tab: BrowserTab, item: Int, date: Str) {
  tab.type(css("#item-{item} [type=date]"), date)
  tab.press("enter")
}

pub fn choose(tab: BrowserTab, item: Int, remedy: Str) {
  tab.click(css("#item-{item} .option-{remedy} input"))
}

pub fn verdict(tab: BrowserTab, item: Int) -> Text {
  tab.texts(css("#item-{item} .verdict")).join("")
}

pub fn option(tab: BrowserTab, item: Int, remedy: Str) -> Text {
  tab.texts(css("#item-{item} .option-{remedy} small")).join(", ")
}

// The next return's total, and its parts for the card and for store credit.
pub fn refund(tab: BrowserTab) -> Text {
  tab.texts(css(".paper .headline strong, .paper dd")).join(" ")
}

pub fn tax_lines(tab: BrowserTab) -> List<Text> { lines_for(tab, "Sales tax") }
pub fn postage_lines(tab: BrowserTab) -> List<Text> { lines_for(tab, "Return postage") }

// The amount of each line with this label on the receipt, or on a slip.
fn lines_for(tab: BrowserTab, label: Str) -> List<Text> {
  cells = tab.texts(css(".working span"))
  cells.chunks(2).list().filter(line => line[0] == label).map(line => copy line[1])
}
