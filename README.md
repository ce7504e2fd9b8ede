# Can I return this?

A shop's returns guide, as a web page with no server. It works out a refund, store credit, an exchange or a repair for each item, and what happens to an order's discounts when only part of it goes back.

1. Pick a sample order, or enter your own.
2. Tick what's going back. Say when it came, whether it's opened, and whether it's faulty or a gift.
3. Read your options, your deadlines and the working of your refund. Record the return, and later ones take it into account.

The Shop policy tab edits the deadlines, what each category allows, how a mixed payment is refunded, and return postage. A number of days is a whole number from 0 to 3,650, and applies when you press Enter or leave its field. Anything else is refused beside that field, or at the foot of the page once you've left that screen. Everything is saved in the browser, and nothing is sent anywhere.

It's written in Stet, whose pages are experimental. These need Node 22.15 or later, and the tests need Chromium.

    stet run --watch    # serves the page
    stet test           # runs the tests
    stet prove          # proves the claims
    stet release        # writes the site to site/dist

## Entering an order

- **Text that can't be read stays until you change it.** While its field is shown, the form gives no total, and saving is refused with that field's name. That goes for an incomplete date too, and for a row or an offer that's otherwise blank.
- An amount has up to two decimals, and no dollar sign. A comma is a decimal mark if your browser's language writes it so, and otherwise can only mark thousands.
- **An order or a correction is refused if it falls short of its coupon's minimum,** after bundles and multi-buys. If your shop gave the coupon anyway, lower the minimum. An order that was saved before this rule is still priced without its coupon, and the form refuses it until that's mended.
- **Free shipping that isn't reached is accepted with no warning,** and the order is priced with the usual fee. If your shop measures that minimum differently and shipped free, the page can promise back a fee that you never paid. Likewise, a multi-buy with less than one set saves nothing. So check the form's total against your receipt.

## An item's delivery date

The options follow a good date as you type it, but it's only saved when you press Enter or leave the field. Until then, the browser asks before a reload. One that you click in the browser's calendar is saved at once. If a date is incomplete, in the future or before 2000, the one from before you began typing stands, and a warning names it.

## How a refund is worked out

A refund is the fall in the price of what you keep, less any return postage. These rules go beyond the brief:

- **A lost offer tapers off.** If what you keep is $5 short of a $20 coupon's minimum, you lose $5. Free shipping works the same way, and a broken bundle loses at most the price of what's missing. If offers simply ended, a small second return could be worth less than nothing, and separate returns could only match a joint one by billing the shopper. A multi-buy such as 3 for 2 is made again from what's kept.
- **A return may pay nothing,** as the sample's $6 filters do, since they break a bundle. The verdicts on its refunded and credited items say so, and it can still be recorded.
- **Minimums are measured after earlier savings:** a coupon's after bundles and multi-buys, and free shipping's after the coupon too.
- **A faulty item still counts toward offers,** at its full price. A saving shrinks only if it's a percentage, or is more than what's left to take it off. So it may get more than its share of what was paid: under 3 for 2, it's refunded even if it was the free one.
- **A fault has its own deadlines,** which are never shorter than a change of mind's. Its verdict names the remedies that are open. After the warranty, it can be refused.
- **Shipping that was paid comes back** with the last item. There's no restocking fee.
- **An unwanted gift** gets store credit or an exchange. A faulty one can also be refunded, to whoever paid.
- **The giver's part of a return** is what its refunded gifts would get if they were sent alone, before any postage, and the rest is yours. Where the page says what you get or have had, it gives your part, with the giver's beside it. Totals, and their division between card and store credit, cover both parts. A recorded return keeps its parts whatever you answer later.
- **The giver's part is always paid as a refund,** divided by the policy's split. So new store credit never exceeds your own part.
- **An exchange is like for like.** It moves no money, as a repair doesn't, and restarts no deadline. So a replacement's date is the day that the original arrived.
- **After a change-of-mind exchange, the replacement counts as no fresher than the item that was sent,** in the order unopened, opened, used. That lasts through any later exchange or repair, and ends if that exchange is undone. An exchange for a fault sets no limit, and no limit affects a faulty item.
- **If one return has both refunds and store credit,** the refunded items get what they'd get alone, after any postage that they'd pay alone, but never less than the giver's part. The rest is credit. So when remedies are mixed, the card's part can depend on what's sent first, though the total can't.
- **After the split changes, a refund makes up for earlier ones.** So after a card-first return, a refund "in the proportions paid" can all be store credit.
- Prices are in dollars. An order has up to 200 items, of up to $1,000,000 each.

## Sales tax

Prices include tax, unless you say that it was added at checkout. Then you give a rate, from 0 to 30% with up to three decimals, or the receipt's amount, from $0 up to the taxed part. Each item is taxed unless you mark it untaxed, and shipping is untaxed unless you mark it taxed. Offers, coupons and all minimums work on prices before tax. Store credit can pay for tax.

**An order has one rate.** If a receipt taxes its items at different rates, you can give its amount of tax, but that comes back as if they all had the same rate.

- **The order's taxed part** takes three steps. Add up the taxed items' prices, where those in a bundle or multi-buy count for their joint share, by price, of what it costs. Multiply that by what all the items cost after the coupon, over what they cost before it. Add the shipping that was paid, if it's taxed. The tax is your amount, or the rate on this part.
- **The taxed part of what you keep** starts from the second step's figure. It loses what the taxed items that have been refunded or credited would get, ignoring tax and shipping, if they alone had gone from the whole order, for the same reasons. It stays between zero and the full prices of the taxed items that you keep. The third step's shipping is added while you keep anything, so lost free shipping is never taxed.
- **The tax on what you keep** is the tax paid, times that part, over the order's taxed part, or nothing if that's zero. It belongs to the price of what you keep, so a return pays back its fall. Exchanges and repairs move no tax.
- Each share, step and tax is rounded to the cent, with halves going up.
- **No return charges tax,** and the tax paid back never exceeds the tax paid.
- **Sending back an untaxed item changes no tax,** except the shipping's with the last item.
- The split, the giver's part, the tip's figure and the verdict that nothing would be paid all count tax. The tip is given when that figure is under half the item's price as listed.
- A rate may have a percent sign or a decimal comma. A blank rate or amount is refused. If you go back to tax included, your marks are kept, but count for nothing and aren't shown.
- The receipt and the slip have a line for any tax that comes back. If tax was added, even at $0.00, the list marks the untaxed items and the repriced bill has a row for tax.

## Return postage

The policy's postage is a flat sum from $0 to $100, to the cent, and is $0 in the sample policy. It applies when you press Enter or leave its field. Anything else, even a blank, is refused beside the field.

- **It comes off a return that refunds or credits an unwanted item,** gift or not, however many items go. Faulty items, exchanges and repairs travel free.
- **It takes no more than the return pays beyond what its faulty items would get alone.** So it never leaves you owing, and leaves the giver's part alone.
- It isn't taxed, and changes no offer, no tax that comes back and no price of what you keep. The split, the tip's figure and the verdict that nothing would be paid all go by what's left.
- **Sending everything back repays everything less postage.**
- The receipt and the slip have a line for any postage. The bar has a part for all of the order's postage, if there is any.

Sending items separately has to give the same total as sending them together, so later returns depart from the first two rules:

- **An order pays postage once.** Returns in a row at one price pay, between them, what they'd pay as one return. If a $4 coaster paid $4.00 of $5.95, the next change of mind pays $1.95, and later ones pay nothing.
- **A faulty return can settle postage that a change of mind paid only in part.** If the coaster is followed by a faulty lamp that brings back $5 of shipping, the $1.95 comes off that return, as it would if they'd gone together. It comes from the giver's part only if yours can't cover it. If they'd have paid less together, the difference comes back. An order with only faults, exchanges and repairs never pays any.
- **A recorded return keeps the price that it was sent at.** After the price changes, the next return is judged by itself, and what the order has already paid counts toward the new price. So $5.95 and then $9 takes $3.05 more, and $5.95 and then $3 takes nothing more and gives nothing back.

## What's saved

- **No later version may change the amounts of a recorded return.** They aren't saved, but worked out again, so new pricing has to leave the old in place for those returns.
- Returns that were recorded before gifts and conditions were saved with them are shown as all yours, and their exchanges set no limit.
- Orders that were saved before the page had sales tax open with tax included. The fifth sample, Picnic day, isn't added to orders that are already saved.
- Returns that were recorded before the giver's part was always refunded keep their split, even if some of that part became new store credit.
- Policies and returns that were saved before the page had postage open with $0.
- **A tab on an older version drops what it doesn't know** at its next save, from every order, and so does a rollback. That can be an order's tax and its taxed and untaxed marks, or a return's gifts, conditions and postage, and that it refunded the giver in full. Recorded returns are then worked out without them. The policy's postage goes in the same way, if that tab saves the policy.
- **If storage is full or blocked, your changes wait in the tab,** and a warning stays in view until they're saved. The tab tries again at each change, and every two seconds. Closing or reloading it before then loses them.
- **What other tabs saved meanwhile is kept.** If one changed the same order, or both changed the policy, the saved one stands. The tab then says which unsaved changes it dropped, until you dismiss that. Its changes to other orders, and its new orders, are saved.
- A browser has no lock on its storage, so one of two saves from different tabs within a few milliseconds can be lost. So can a number that's still being typed at a reload.
- **A damaged order never costs a sound one.** The page shows every sound order, with its answers and returns, and says how many couldn't be read. It shows the samples if none can be read, or once the last is deleted. Until then, a damaged sample stays out, like any other order.
- An order is damaged if it doesn't fit its types, if two of its items have one id, if it has tax that the form would refuse, or if a delivery date is so late that a deadline of 3,650 days couldn't be drawn. If two orders have one id, both are kept.
- At the next change to any order, the whole damaged text is kept under "purchases.unread", or a numbered key after that, and the notice goes. The page never shows that text. If there's no room for it, nothing is saved.
- If the text is no longer JSON, orders are found by their titles, in the layout that the page writes. One that has lost its title too is then left out of the count.

## What's proved

These hold for every order, policy and sequence of returns, with or without tax and postage. "Where the proofs stop", below, gives the limits that they share. The last column names the claims, which are in site/src/rules.

### The policy screen's promises

| Promise | What's proved | Where |
|-|-|-|
| Refunds never come to more than was paid. | The recorded refunds, the next one, the order's postage and the price of what you keep add up to exactly what was paid. None of those is negative. | `Purchase.ledger`, `Quote.new` and `Ledger` |
| Sending items separately gives the same total. | The same items, refunded or credited for the same reasons, give the same total however you divide or order them. If the price of postage changes between returns, only the total before postage is the same. | `same_returns_same_total`, in promises.stet |
| A faulty item is never refused under a change-of-mind rule. | Its options don't depend on its packaging, on whether it's a gift or a final sale, or on what the shop allows for a change of mind. Reporting a fault never closes an option. If you tick it during its warranty, it goes in the return as faulty, unless it has already been refunded or credited. If you ask for a refund in time, it goes as a refund. | rulings.stet, and `a_faulty_item_goes_back`, in promises.stet |
| A faulty item still counts toward offers. | Sending it back never raises the shipping. You keep the saving from a bundle, a multi-buy or a fixed coupon, up to the price that's left to take it off. If a percentage coupon's minimum was met, you still get that percentage off what you keep. A percentage coupon that was already tapering off is only tested. | `a_fault_counts_toward_offers`, in promises.stet, and `Purchase.next_parcel` |
| A lost offer never takes back more than the price of what you send. | That holds for each offer, and for all of them together. Only lost offers and postage are taken off a refund. | `a_lost_offer_takes_no_more_than_is_sent`, in promises.stet, and `Quote.new` |
| Send everything back, and everything is paid back, less any return postage. | Once every item has been refunded or credited, the returns add up to all that was paid, tax included, less the order's postage. | `sending_everything_repays_everything_less_postage`, in promises.stet |
| Recorded returns stay as they are. | Neither a change of policy nor a later return changes a recorded return's amounts, and its slip gives the same ones. Recording adds just the return that was shown, and undoing removes just the latest. An order that has a return can't be corrected. | `Purchase`, its `send`, `cancel_last` and `slip`, and `a_refund_is_settled_when_sent`, in lemmas/ledger.stet |
| A change of mind gets what the policy says. | A remedy is open exactly when the item's category, its condition and any final sale allow it, up to and including its last day. Each window lasts at least as long as those above it on the screen. An unwanted gift gets no refund. | `a_change_of_mind_follows_the_policy`, in rulings.stet, and `Purchase.can_have` |
| A fault gets what the policy says. | During the warranty, it can be exchanged. It can also be repaired, or credited if it can't be repaired. A refund is open until the later of the two refund deadlines, and store credit until the last deadline for a refund or credit. An exchange is open until the shop's longest window ends, and nothing is open after that. | `a_fault_is_put_right`, `a_fault_is_repaid_within_its_windows` and the two lemmas on the warranty, in rulings.stet |

### Money

| Rule | Where |
|-|-|
| Saying that an item is faulty never lowers the return's total, if the remedies and the price of postage are the same. | `a_fault_never_pays_less`, in guarantees.stet |
| Postage never leaves you owing. It changes no offer, no tax and no price of what you keep. | `Ledger` and `Quote.new` |
| An order with only faults, exchanges and repairs pays no postage. Nor does a return of only exchanges and repairs, or one that's sent while postage is $0. | `Ledger`, `Ledger.record` and `Quote.new` |
| The first return that refunds or credits an unwanted item pays the policy's postage. It pays less only if that would cut into what its faulty items would get alone, or would leave you owing. | `Purchase.next_parcel`, and `postage_spares_the_faulty_items`, in guarantees.stet |
| An order pays for no more than one label, at the highest price that any of its returns was sent at. | `an_order_pays_postage_once`, in guarantees.stet |
| No return charges tax, and the tax paid back never exceeds the tax paid. A return pays back the fall in the tax on what you keep. | `Ledger` and `Quote.new` |
| A return of only untaxed items, exchanges and repairs brings back no tax, except the shipping's with the last item. | `an_untaxed_item_changes_no_tax`, in guarantees.stet |
| Your part and the giver's are never negative, and add up to the total. That holds for each return, and for all of them together. | `Ledger`, `Quote.new`, `Refund.to_shopper` and `Ledger.to_shopper` |
| The giver's part is what the refunded gifts would get alone before postage, or the whole return if that's less. A return that refunds no gift is all yours. | `Purchase.next_parcel`, `the_giver_gets_what_the_gifts_would_alone`, in guarantees.stet, and `Ledger.record` |
| In any return that you can record, the giver's part is paid as a refund, so new store credit never exceeds your own part. | `the_givers_part_is_refunded`, in guarantees.stet, and `Purchase.send` |
| The card never gets back more than it paid. A return of only refunds gives no new store credit, and one with no refunds gives the card nothing. One of only exchanges and repairs pays nothing. | `Ledger`, `Ledger.record` and `paid_by_card` |
| If the policy refunds the card first, a refund goes to store credit only once the card has had all that it paid. The same holds the other way around. | `Ledger.record` |

### Items and orders

| Rule | Where |
|-|-|
| A return holds just the ticked items that have an option open and haven't been refunded or credited. Each goes once, with the reason that you gave and whether it was a gift. | `Purchase.next_parcel` |
| An item gets the remedy that you asked for, if that's open. Otherwise it gets an open one, and money or credit if it can. | `Purchase.remedy_for` |
| While a change-of-mind exchange stays recorded, its replacement never counts as fresher than the item that you sent. Nothing else overrides the condition that you give, and this limit never affects a faulty item. | `a_replacement_is_no_fresher`, in guarantees.stet, and `Purchase.freshest`, `counted_answers` and `can_have` |
| Recording a return changes none of your answers, except that an exchanged or repaired item is no longer faulty. Undoing one gives its items back their ticks, their reasons and your choice of remedy, and changes no other answer. | `Purchase.send` and `cancel_last` |
| The order form gives each item its own id, so returning one can't refund another. It never accepts more tax than the order's taxed part, or a coupon that the order's total would leave out. | `Draft.read` |
| Correcting an order keeps each item's tick, answers and remedy. A corrected delivery date applies to each item that had the old one. Matching the corrected items to the old ones is only tested. | `Purchase.correct` |
| Each sound order that's found in a damaged save is kept, and the others that are found are counted. Finding them, and telling which are sound, are only tested. | `rescue` |
| When a tab's unsaved orders are merged with the saved ones, each that another tab added or changed is kept. Each that it added or changed itself is kept too, or is listed as dropped. Keeping track of what was saved before, telling you, dropping only a clash, and what happens to deleted orders and the policy are only tested. | `merge` |
| Undoing a return, resetting or deleting an order, and restoring the sample policy each wait for a yes in a dialog. | site/src/app.stet |

### Where the proofs stop

- **Only the total is the same however you send things.** What goes to the card and what to store credit can depend on what's sent first. So can your part and the giver's.
- **Postage is proved to spare faulty items and the giver only as far as the first return that refunds or credits an unwanted item.** If that one doesn't cover the label, a later return can pay the rest, even if it holds only faulty gifts.
- **The proofs cover the rules, and not the screen.** It's only tested that the page shows the rules' own figures and deadlines, that a change of policy applies at once, and that each field and button changes just the setting, item or order that it should.
- **"What was paid" is the page's own pricing of the order.** The form shows it, so check it against your receipt.
- **They cover one version of the page.** That a later one leaves recorded amounts alone is only tested, on the saved orders in purchase.tests. An older one can change them, as "What's saved" explains.
- **They don't rule out a crash,** and say nothing about what happens after one. The rule on dialogs also relies on Stet's experimental model of a page.

## What's only tested

- **The size of each discount, of the taxed parts and of the tax,** and that lost free shipping isn't taxed. The pricing is compared with a slow, separate model on generated orders, and with cases worked out by hand.
- **How much postage a return pays after its price has changed,** within the limit above, which uses cases worked out by hand. Postage at one price is also compared with the slow model.
- **The split in proportion,** the split of a return that mixes refunds with credit, that the giver's part changes a split only if it would otherwise be new store credit, and that a fault gives the card no less. These use generated orders too.
- That the working adds up to the refund, that its shortfalls, its tax and its split can be checked from the figures in its notes, and that the tip on keeping an item is right.
- **The page.** desk.tests makes many returns from two tabs, and compares the options and refunds that are shown with the rules' own. two_tabs.tests tries each change from a tab that's out of date. The other page tests use figures worked out by hand.
- **Saving when storage is full.** full_storage.tests has two tabs make drawn changes as it fills and empties, and checks that each is saved, or that its tab says it isn't.
- **That damage to one order spares the others.** rescue.tests makes slips at every point in an order's text. damage.tests tries each kind of damage on the page, and checks that the text is kept.
- The wording of the verdicts, of a replacement's questions, of the note on postage, and of a refused number of days or figure for tax or postage.
- **That the form keeps and names what it can't read.** unreadable.tests tries each of its fields.
- **That only a good, finished delivery date is saved.** questions.tests types drawn runs of keys. The browser's calendar has only been tried by hand.
- That a half-typed order isn't lost without a question, and that a slip prints by itself.
- The rest of reading the order form, the samples' ids, saving, and that recording a return clears the ticks and the remedies that were picked.

## What's checked as the page runs

- Saved data is checked for damage as it's read.
- A tick, an answer, a return, an undo or a correction does nothing if another tab has deleted the order, corrected it or changed its returns since it was shown, and the page says so. A correction can then be saved as a new order.

## The code

In site/src, rules/ has the rules, with no vars or views. desk.stet has the saved state, words/ has the explanations, and views/ has the parts of the page.

The page uses Stet's look, icons, tabs, dialogs, toasts, notices and data table. It leaves out the `Select` of widgets/menus, since no option needs markup and the browser's own select does the job. The warning of unsaved changes isn't a toast, since a toast can be dismissed.
