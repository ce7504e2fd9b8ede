# Reviews

## January 8, 2027, at 4062280

Two bugs, both small. I found no way to break SPEC.md's three rules at one price of postage.

### What I tried

- **The built page in Chromium, with real keys and clicks:** odd sums and days in English and German, dates on each side of a deadline, markup and JSON in names, a free order, a phone's width, double clicks, an undo and then a correction, and an undo or a reset from another tab while a slip was open.
- **Saved work:** a save cut short at six places, full storage, two tabs saving at once, a tab on the version before postage, and a rollback to it.
- **The largest order:** 200 items of nearly $1,000,000, with tax, postage and 199 returns. A tick took up to 2.2 s and recording up to 3.6 s, and the totals added up.
- **40,000 generated orders,** each sent in three returns that mixed faults, gifts, refunds and credit, with postage. The total always matched one joint return and stayed within what was paid, and the working and the tip were right. Eight returns had bug 1.

### Bugs

**1. The giver can be promised more than is refunded, and the shopper less than her store credit.**

- **Input.** Set postage to $5.95. Enter a $5 coaster, a $40 lamp and a $20 vase, with 20% off and $7 shipping that's free from $52. The card pays all $52. Record the coaster alone, which gets $0.00. Then send the lamp as a faulty gift for a refund, and the vase for store credit.
- **Right answer.** The giver's part should be what goes to the card, and hers should be the store credit. The only refund is the giver's, and the page itself says "A refund goes to whoever paid. Store credit would go to you." README.md takes postage from the giver only if her part can't cover it, so that's $36.00 to the card and $10.05 of credit. At $0 postage the two divisions agree, at $36.00 and $16.00.
- **What it did.** The receipt and the slip say "You get back $10.05. The giver gets $36.00", but show $32.00 to the card and $14.05 of new store credit. So $4.00 of the giver's refund is issued as her store credit.

**2. A blank number of days is dropped without a refusal.**

- **Input.** On the policy screen, clear the Refund field. Press Enter or Tab, or click "Return something".
- **Right answer.** README.md says that anything but a whole number from 0 to 3,650 is refused beside the field, or at the foot of the page once you've left. A shop that clears the field to mean "no refunds" needs to hear that it didn't apply.
- **What it did.** It said nothing, and kept 30 days. After Enter the field stays blank, under "Changes apply at once". A blank postage is refused after Enter or Tab, but is also dropped unseen if you click straight on "Return something".

### For the owner to decide

README.md names or implies each of these, so I don't count them as bugs. All use postage of $5.95 where it matters.

1. **A second change of mind pays no postage,** though the ticket takes it off each one. Record Coffee corner's dripper and grinder, and tick the kettle. The page promises $68.00, with no word about postage, and a shop that charges for each label would pay $62.05. This is README.md's open question.
2. **A return of only faulty gifts can pay the whole label, out of the giver's part.** The ticket says that faulty items travel free, and that postage never touches that part. Record Picnic day's crackers, which get $0.00 and show no postage. Then refund the other four items as faulty gifts. The giver gets $166.17, in place of $172.12. This and bug 1 both arise only because an order pays postage once, so decide item 1 first.
3. **What she gets herself can depend on what's sent first.** Take a $40 lamp and a $40 vase, with $12 of shipping and no postage, where the vase is a faulty gift that's refunded. Together, she gets $52 and the giver $40. If the lamp goes first, she gets $40 and the giver $52, since the shipping goes with the last item. The total is the same.
4. **A rollback changes recorded refunds for good, with no notice.** Record Coffee corner's $67.10 return, go back to the version before postage, and tick an item in any order. Back on this version, the return is $73.05. An older tab that was simply left open showed $73.05 too. But it refused to save, so it dropped nothing, though README.md says that it would.
5. **Damage that still fits the types can drop an order's returns, with no notice.** I changed one letter of `"parcels"` in the saved text. The order opened as if nothing had gone back.
6. **Tax at two rates comes back as if there were one.** If a $100 coat paid $10 of tax and a $100 cake paid $2, and she enters $12, the coat gets $106 and not $110.
7. **Two tabs that save at the same instant can lose a change.** A script lost a tick in 10 of 20 tries. A person is unlikely to manage it.

## January 8, 2027, at 3195518

Three more bugs, in saving and in typed input. I found none in the pricing, and no way to break SPEC.md's three rules. The numbers go on from the review above, whose two bugs are still open.

### What I tried

All of it was on the built page, in Chromium.

- **Typing a key at a time:** dates, odd prices, quantities and rates, and adding or removing rows while a field was unreadable. Also pasted emoji and control characters, arrow keys and repeated Escapes.
- **Saved work:** storage that's blocked, storage that fills and empties with two tabs open, and coming Back to a page after another tab's return. 46 returns that were recorded on the first version, or on the one before tax, kept their amounts on this one.
- **4,272 generated orders with 13,773 returns,** where the split and the price of postage changed between returns, and prices went up to $900,000. Every slip's total matched a model that I wrote separately. Its working and its split added up, and so did the bar.
- **Other settings:** nine time zones, eight languages or regions, a four-page slip printed from dark mode, and screens of 320 by 568 and 667 by 320.

### Bugs

**3. A tab can stop saving for good, and still say that a return is recorded.** This takes full storage once, so it should be rare.

- **Input.** Open Coffee corner and untick and tick the dripper, so that there's a save. Fill the site's storage, tick the kettle, and dismiss "Your changes couldn't be saved on this device". Free the room again. In a second tab, tick Winter wardrobe's coat, and close that tab. In the first, record the return, enter an order of your own, and reload.
- **Right answer.** There's room, so both should be saved, as they are if the second tab is left out. If they can't be, she needs to hear that when she makes them.
- **What it did.** It said "Return 1 is recorded", and showed the $141.05 return and the new order. No notice came in the next minute, and the reload asked nothing. Both were then gone. With storage blocked, too, a return that's recorded after one Dismiss brings no notice.

**4. The order form erases an amount that it can't read, and then saves it as $0.**

- **Input.** Enter a $40 lamp and $5 of shipping, and type `$30` in "Paid with store credit". Click "Add an item", enter a $20 vase, and save. Tick both.
- **Right answer.** The text should stay and stop the save, as it does if she saves straight away. order_form.tests says that "an amount that can't be read isn't saved as a blank one". With the credit, the refund is $35.00 to the card and $30.00 as store credit.
- **What it did.** The click emptied the field, the order was saved, and all $65.00 went to the card. A bar says "This page has changed, and your text may not have been saved", and quotes the text, but names no field and stops nothing. "Add a bundle", and Cancel and then "Keep editing", also erase it, and a shipping fee of `8,95` goes the same way. In a correction, it costs the old figure too: type `$180` for Coffee corner's coupon minimum, add a row and save, and the minimum is $0. The dripper and grinder then get $93.05, in place of $73.05.

**5. A delivery date that's refused can replace the good one with a date that she never gave.**

- **Input.** On January 8, 2027, Coffee corner's dripper arrived on 12/30/2026. Click the month in "When did it arrive?", and type tomorrow's date, `01092027`. Reload.
- **Right answer.** The date is refused, so December 30 should stand, with its refund and the total of $73.05. options.tests expects that when the date is set all at once.
- **What it did.** It refused the date, but saved January 9, **2026**. The verdict became "No, this can't go back unless it's faulty", the dripper was left out, and the total fell to $63.00. The warning does name that date, but after the reload the warning is gone and the date stays. Likewise, typing 28 for the day of Picnic day's January 3 leaves January 2.

### For the owner to decide

8. **A coupon that the page thinks wasn't earned is dropped with no word, so it can promise more than she really paid.** Enter a $60 lamp and a $40 vase as a bundle that saves $10, with $20 off from $100. A shop that measures its minimum before the bundle charged $70. The form takes the coupon, but totals $90.00, and sending both back promises $90.00. README.md leaves it to her to check the total.
9. **A return can only be dated today, so mending a mistake can cost a refund that she has had.** An order can't be corrected until its returns are undone. Record Coffee corner's return, with $57.51 to the card, and undo it 22 days later. It can then only be recorded as $73.05 of store credit. The dialog says that the items get "the options that they have today", but not that the refund has closed.
10. **A closed option can suggest that a fault would open it, when it wouldn't.** Home office's lamp, delivered on 12/28/2025, says "No, this can't go back unless it's faulty", but its warranty has run out. The truffles' Repair says "Only if it's faulty", but food can't be repaired. She learns that only by saying that they're faulty.
11. **Lowering a quantity drops the last of the row, even if that's the one she ticked.** Tick Coffee corner's second mug as faulty, and correct the quantity to 1. The mug that's left isn't ticked, and the return falls from $89.05 to $73.05 with no notice.
