# Reviews

## January 8, 2027, at 4062280

Two bugs, both small. I found no way to break SPEC.md's three rules at one price of postage.

### What I tried

- **The built page in Chromium, with real keys and clicks:** odd sums and days in English and German, dates on each side of a deadline, markup and JSON in names, a free order, a phone's width, double clicks, an undo and then a correction, and an undo or a reset from another tab while a slip was open.
- **Saved work:** a save cut short at six places, full storage, two tabs saving at once, a tab on the version before postage, and a rollback to it.
- **The largest order:** 200 items of nearly $1,000,000, with tax, postage and 199 returns. A tick took up to 2.2 s and recording up to 3.6 s, and the totals added up.
- **40,000 generated orders,** each sent in three returns that mixed faults, gifts, refunds and credit, with postage. The total always matched one joint return and stayed within what was paid, and the working and the tip were right. Eight returns had bug 1.

### Bugs

**1. The giver can be promised more than is refunded, and the shopper less than her store credit.**

- **Input.** Set postage to $5.95. Enter a $5 coaster, a $40 lamp and a $20 vase, with 20% off and $7 shipping that's free from $52. The card pays all $52. Record the coaster alone, which gets $0.00. Then send the lamp as a faulty gift for a refund, and the vase for store credit.
- **Right answer.** The giver's part should be what goes to the card, and hers should be the store credit. The only refund is the giver's, and the page itself says "A refund goes to whoever paid. Store credit would go to you." README.md takes postage from the giver only if her part can't cover it, so that's $36.00 to the card and $10.05 of credit. At $0 postage the two divisions agree, at $36.00 and $16.00.
- **What it did.** The receipt and the slip say "You get back $10.05. The giver gets $36.00", but show $32.00 to the card and $14.05 of new store credit. So $4.00 of the giver's refund is issued as her store credit.

**2. A blank number of days is dropped without a refusal.**

- **Input.** On the policy screen, clear the Refund field. Press Enter or Tab, or click "Return something".
- **Right answer.** README.md says that anything but a whole number from 0 to 3,650 is refused beside the field, or at the foot of the page once you've left. A shop that clears the field to mean "no refunds" needs to hear that it didn't apply.
- **What it did.** It said nothing, and kept 30 days. After Enter the field stays blank, under "Changes apply at once". A blank postage is refused after Enter or Tab, but is also dropped unseen if you click straight on "Return something".

### For the owner to decide

README.md names or implies each of these, so I don't count them as bugs. All use postage of $5.95 where it matters.

1. **A second change of mind pays no postage,** though the ticket takes it off each one. Record Coffee corner's dripper and grinder, and tick the kettle. The page promises $68.00, with no word about postage, and a shop that charges for each label would pay $62.05. This is README.md's open question.
2. **A return of only faulty gifts can pay the whole label, out of the giver's part.** The ticket says that faulty items travel free, and that postage never touches that part. Record Picnic day's crackers, which get $0.00 and show no postage. Then refund the other four items as faulty gifts. The giver gets $166.17, in place of $172.12. This and bug 1 both arise only because an order pays postage once, so decide item 1 first.
3. **What she gets herself can depend on what's sent first.** Take a $40 lamp and a $40 vase, with $12 of shipping and no postage, where the vase is a faulty gift that's refunded. Together, she gets $52 and the giver $40. If the lamp goes first, she gets $40 and the giver $52, since the shipping goes with the last item. The total is the same.
4. **A rollback changes recorded refunds for good, with no notice.** Record Coffee corner's $67.10 return, go back to the version before postage, and tick an item in any order. Back on this version, the return is $73.05. An older tab that was simply left open showed $73.05 too. But it refused to save, so it dropped nothing, though README.md says that it would.
5. **Damage that still fits the types can drop an order's returns, with no notice.** I changed one letter of `"parcels"` in the saved text. The order opened as if nothing had gone back.
6. **Tax at two rates comes back as if there were one.** If a $100 coat paid $10 of tax and a $100 cake paid $2, and she enters $12, the coat gets $106 and not $110.
7. **Two tabs that save at the same instant can lose a change.** A script lost a tick in 10 of 20 tries. A person is unlikely to manage it.
