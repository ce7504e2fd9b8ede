// Sales tax as the page shows it, with figures that were worked out by hand.
import test_tabs { css }
import ./steps { choose, flip, open_order, refund, tax_lines, tick, verdict }

with test_tabs

test "Picnic day marks its untaxed items, and its bill has a row for tax" {
  tab = open_order("Picnic day")
  expect tab.texts(css(".item .name small"))
    == ["Home", "Home", "Food · Untaxed", "Electronics", "Food · Untaxed"]
  tick(tab, ["Portable speaker"])
  expect tab.is_visible("8.25% on $135.41")
  expect tab.texts(css(".repricing td:nth-child(2)"))
    == ["$180.00", "−$12.00", "−$15.00", "$7.95", "$11.17", "$172.12"]
  expect tab.texts(css(".repricing td:nth-child(3)"))
    == ["$121.00", "−$12.00", "$0.00", "$7.95", "$7.54", "$124.49"]
  expect tab.texts(css(".working small")).last()
    == [
      "$11.17 was paid on a taxed part of $135.41. That part is now $91.41, counting $7.95 of shipping,",
      "as the taxed items sent so far would get $44.00 alone, before tax and shipping.",
      "So its share of the tax falls from $11.17 to $7.54.",
    ].join(" ")
}

test "an order with tax included says nothing of tax" {
  expect not open_order("Coffee corner").screen().lower_ascii().contains("tax")
}

test "four returns pay back all of Picnic day, and their slips say the same after a reload" {
  returns: List<(List<Str>, Str, List<Text>)> = [
    (["Portable speaker"], "$47.63 $39.33 $8.30", ["$3.63"]),
    (["Wicker basket", "Picnic blanket"], "$86.88 $71.74 $15.14", ["$6.88"]),
    (["Seeded crackers"], "$8.00 $0.00 $8.00", []),
    (["Olive oil"], "$29.61 $0.00 $29.61", ["$0.66"]),
  ]
  tab = open_order("Picnic day")
  for (names, parts, tax) in returns {
    tick(tab, names)
    expect refund(tab) == parts and tax_lines(tab) == tax
    tab.click("Record this return")
  }

  tab.reload()
  expect tab.is_visible("You’ve had $172.12 back")
  for at, (_, parts, tax) in returns {
    tab.click("Slip for return {at + 1}")
    expect tab.texts(css("dialog .headline strong, dialog dd")).join(" ") == parts
    expect tax_lines(tab) == tax
    tab.click("Close")
  }
}

test "untaxed oil that costs some of the coupon moves no tax, alone or with the speaker" {
  tab = open_order("Picnic day")
  tick(tab, ["Olive oil", "Portable speaker"])
  expect refund(tab) == "$68.63 $39.33 $29.30"
  tick(tab, ["Portable speaker"])
  expect refund(tab) == "$18.00 $0.00 $18.00" and tax_lines(tab) == []
  tab.click("Record this return")
  tick(tab, ["Portable speaker"])
  expect refund(tab).starts_with("$50.63 ") and tax_lines(tab) == ["$3.63"]
}

test "the crackers alone would be paid nothing" {
  tab = open_order("Picnic day")
  tick(tab, ["Seeded crackers"])
  expect refund(tab) == "$0.00 $0.00 $0.00"
  expect verdict(tab, 3) == "It can go back, but nothing would be paid."
}

test "the giver's part has its gift's tax, and an exchange moves none" {
  tab = open_order("Picnic day")
  tick(tab, ["Wicker basket", "Picnic blanket", "Portable speaker"])
  flip(tab, 4, "It’s faulty")
  flip(tab, 4, "It was a gift to me")
  for (item, remedy) in [(4, "refund"), (2, "credit"), (1, "exchange")] {
    choose(tab, item, remedy)
  }

  expect refund(tab).starts_with("$19.48 ") and tax_lines(tab) == ["$6.35"]
  expect tab.texts(css(".giver")) == ["The giver gets $63.87, which makes $83.35 in all."]
}
