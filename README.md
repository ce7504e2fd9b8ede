# Can I return this?

This web page is a shop's returns guide. You tell it which items of an order you want to send back, and it tells you whether each can have a refund, store credit, an exchange or a repair, and by when. It also works out the refund to the cent, which can be less than the items' prices if what you keep no longer earns a discount.

The page has no server. Everything is saved in your browser, and nothing is sent anywhere.

## Start the page

The page is written in Stet, whose pages are experimental. You need Stet and Node 22.15 or later, and the tests also need Chromium. Run this in the project's folder, and open the address that it prints:

    stet run --watch

`stet test` runs the tests, `stet prove` proves the claims, and `stet release` writes the finished site to site/dist.

## Work out a return

This example uses a sample order and the sample policy, as they are on your first visit.

1. **Pick an order.** The page opens on Coffee corner, which cost $188.00. Of that, $148.00 was paid by card and $40.00 with store credit.
2. **Tick what's going back.** The ceramic dripper and the burr grinder are already ticked. Under each, you can say when it came, whether it's opened, and whether it's faulty or a gift. Leave those as they are, and both say "Yes, you can have a refund."
3. **See what you get.** The two items cost $117.00, but you get back $73.05, because the rest of the order no longer earns its offers.

   | The receipt's line | Amount | Why |
   |-|-:|-|
   | Ceramic dripper | $28.00 | |
   | Burr grinder | $89.00 | |
   | Pour-over set saving | −$15.00 | The dripper was part of a bundle. |
   | Coupon | −$20.00 | You keep $106.00 of items, and the coupon needed $175.00. |
   | Shipping | −$8.95 | Free shipping needed $125.00. |
   | **You get back** | **$73.05** | $57.51 goes to the card, and $15.54 is store credit. |

4. **Try a fault.** Turn on "It's faulty" for the grinder. The refund rises to $102.00, since a fault doesn't cost you the coupon or the free shipping. Turn it off again.
5. **Click "Record this return".** It's listed as "Return 1: $73.05", with a slip that you can print, and later returns take it into account.

"Reset this sample" starts the example again. To use a receipt of your own, click "Enter your own order". The "Shop policy" tab changes the deadlines, what each category allows, how a mixed payment is refunded, and return postage.

## What is proved, and what is only tested

A *claim* is a rule that's written beside the code, and that Stet proves for every order, policy and sequence of returns. A test tries only some of them. These are the three main things that are proved:

- The refunds from an order never come to more than was paid.
- Sending items separately gives the same total as sending them together, at the same price of postage.
- A faulty item is never refused under a change-of-mind rule.

It's also proved that each item gets the options that the policy gives it, that no return leaves you owing, and that later changes leave a recorded return as it was.

The size of each discount and of the tax is only tested, and so is the division of a refund in proportion between card and store credit. That the screen shows the right figures is only tested too, as is most of saving. ["How it's checked"](#how-its-checked) has the details.

## The rules

The rest of this file is for reference. **Here, a rule in a table is proved, by the claims that are named beside it, and the others are only tested.** The claims are in site/src/rules, where a name such as `Ledger.record` is in ledger.stet.

### What an item can get

- A fault has its own deadlines, and its verdict names the remedies that are open.
- An exchange is like for like, and restarts no deadline. So a replacement's date is the day that the original arrived.

| Proved | Claims |
|-|-|
| **A change of mind gets what the policy says.** A remedy is open exactly when the item's category, its condition and any final sale allow it, up to and including its last day. Each window lasts at least as long as those above it on the screen. An unwanted gift can get store credit or an exchange, but no refund. | `a_change_of_mind_follows_the_policy`, in rulings.stet, and `Purchase.can_have` |
| **A fault gets what the policy says.** During the warranty, it can be exchanged. It can also be repaired, or credited if it can't be repaired. A refund is open until the later of the two refund deadlines, and store credit until the last deadline for a refund or credit. An exchange is open until the shop's longest window ends, and nothing is open after that. | `a_fault_is_put_right`, `a_fault_is_repaid_within_its_windows`, `the_warranty_repairs_or_credits` and `the_warranty_ends_last`, in rulings.stet |
| **A faulty item is never refused under a change-of-mind rule.** Its options don't depend on its packaging, on whether it's a gift or a final sale, or on what the shop allows for a change of mind. Reporting a fault never closes an option or shortens a deadline. If you tick it during its warranty, it goes in the return as faulty, unless it has already been refunded or credited. If you ask for a refund in time, it goes as a refund. | rulings.stet, and `a_faulty_item_goes_back`, in promises.stet |
| An item gets the remedy that you asked for, if that's open. Otherwise it gets an open one, and money or credit if it can. | `Purchase.remedy_for` |
| After a change-of-mind exchange, the replacement counts as no fresher than the item that you sent, in the order unopened, opened, used. That lasts through any later exchange or repair, for as long as that exchange stays recorded. Nothing else overrides the condition that you give, so an exchange for a fault sets no limit. No limit affects a faulty item. | `a_replacement_is_no_fresher`, in guarantees.stet, and `Purchase.freshest`, `counted_answers` and `can_have` |

### Recording and undoing a return

- Recording a return clears the ticks and the remedies that were picked. Its slip prints by itself.
- A tick, an answer, a return, an undo or a correction does nothing if another tab has deleted the order, corrected it or changed its returns since it was shown. That's checked at every change, and the page says so. A correction can then be saved as a new order.

| Proved | Claims |
|-|-|
| A return holds just the ticked items that have an option open and haven't been refunded or credited. Each goes once, with the reason that you gave and whether it was a gift. | `Purchase.next_parcel` |
| **Recorded returns stay as they are.** Neither a change of policy nor a later answer or return changes a recorded return's amounts, and its slip gives the same ones. Recording adds just the return that was shown, and undoing removes just the latest. An order that has a return can't be corrected. | `Purchase`, its `send`, `cancel_last` and `slip`, and `a_refund_is_settled_when_sent`, in lemmas/ledger.stet |
| Recording a return changes none of your answers, except that an exchanged or repaired item is no longer faulty. Undoing one gives its items back their ticks, their reasons and your choice of remedy, and changes no other answer. | `Purchase.send` and `cancel_last` |
| Undoing a return, resetting or deleting an order, and restoring the sample policy each wait for a yes in a dialog. | site/src/app.stet |

### How much comes back

A refund is the fall in the price of what you keep, less any return postage.

- **A lost offer tapers off.** If what you keep is $5 short of a $20 coupon's minimum, you lose $5. Free shipping works the same way, and a broken bundle loses at most the price of what's missing. If offers simply ended, a small second return could be worth less than nothing, and separate returns could only match a joint one by billing the shopper. A multi-buy such as 3 for 2 is made again from what's kept.
- Minimums are measured after earlier savings. A coupon's is measured after bundles and multi-buys, and free shipping's after the coupon too.
- A faulty item counts at its full price, so it may get more than its share of what was paid. Under 3 for 2, it's refunded even if it was the free one.
- Shipping that was paid comes back with the last item. There's no restocking fee.
- **A return may pay nothing,** as Coffee corner's $6 filters do, since they break a bundle. The verdicts on its refunded and credited items say so, and it can still be recorded.
- A tip suggests keeping an unwanted item that adds less than half its listed price to the return.
- That tip, that verdict and the split between card and store credit all go by the total with its tax, and after postage.

| Proved | Claims |
|-|-|
| **Refunds never come to more than was paid.** The recorded refunds, the next one, the order's postage and the price of what you keep add up to exactly what was paid. None of those is negative, so no return leaves you owing. | `Purchase.ledger`, `Quote.new` and `Ledger` |
| **Sending items separately gives the same total.** The same items, refunded or credited for the same reasons, give the same total however you divide or order them. If the price of postage changes between returns, only the total before postage is the same. | `same_returns_same_total`, in promises.stet |
| Even after earlier returns at other prices of postage, your next two give the same total as one joint return, if they're sent at one price. | `separately_equals_together`, in promises.stet |
| **Send everything back, and everything is paid back, less any return postage.** That includes all of the tax. | `sending_everything_repays_everything_less_postage`, in promises.stet |
| **A lost offer never takes back more than the price of what you send.** That holds for each offer, and for all of them together. Only lost offers and postage are taken off a refund. | `a_lost_offer_takes_no_more_than_is_sent`, in promises.stet, and `Quote.new` |
| **A faulty item still counts toward offers.** Sending it back never raises the shipping. You keep the saving from a bundle, a multi-buy or a fixed coupon, up to the price that's left to take it off. If a percentage coupon's minimum was met, you still get that percentage off what you keep. A percentage coupon that was already tapering off is only tested. | `a_fault_counts_toward_offers`, in promises.stet, and `Purchase.next_parcel` |
| Saying that an item is faulty never lowers the return's total, if the remedies and the price of postage are the same. | `a_fault_never_pays_less`, in guarantees.stet |
| Exchanges and repairs move no money, so a return of only those pays nothing. | `Quote.new` and `Ledger.record` |

### Card and store credit

The policy's *split* divides a refund between the card and any store credit that was spent on the order. It refunds them in the proportions paid, or one of them first.

- **If one return has both refunds and store credit,** the refunded items get what they'd get alone, after any postage that they'd pay alone. The rest is new store credit, except as "Gifts" says.
- After the split changes, a refund makes up for earlier ones. So after a card-first return, a refund in the proportions paid can all be store credit.
- Saying that an item is faulty gives the card no less.

| Proved | Claims |
|-|-|
| The card never gets back more than it paid. A return of only refunds gives no new store credit, and one with no refunds gives the card nothing. | `Ledger`, `Ledger.record`, and `paid_by_card`, in pricing.stet |
| If the policy refunds the card first, a refund goes to store credit only once the card has had all that it paid. The same holds the other way around. | `Ledger.record` |

### Gifts

A faulty gift can be refunded, and that refund goes to whoever paid. So a return has *the giver's part* and yours.

- Where the page says what you get or have had, it gives your part, with the giver's beside it. Totals, and their division between card and store credit, cover both parts.
- The giver's part changes the split only if some of that part would otherwise be new store credit.

| Proved | Claims |
|-|-|
| The giver's part is what the refunded gifts would get if they were sent alone, with their tax and before any postage, or the whole return if that's less. A return that refunds no gift is all yours. | `the_giver_gets_what_the_gifts_would_alone`, in guarantees.stet, `Purchase.next_parcel` and `Ledger.record` |
| Your part and the giver's are never negative, and add up to the total. That holds for each return, and for all of them together. | `Ledger`, `Quote.new`, `Refund.to_shopper` and `Ledger.to_shopper` |
| In any return that you can record, the giver's part is paid as a refund, by the split. So new store credit never exceeds your own part. | `the_givers_part_is_refunded`, in guarantees.stet, and `Purchase.send` |

### Sales tax

Prices include tax, unless you say that it was added at checkout. Then you give one rate for the order, from 0 to 30% with up to three decimals, or the receipt's amount, from $0 up to the taxed part. Each item is taxed unless you mark it untaxed, and shipping is untaxed unless you mark it taxed. Offers, coupons and all minimums work on prices before tax. Store credit can pay for tax.

- **The order's taxed part** takes three steps. Add up the taxed items' prices, where those in a bundle or multi-buy count for their joint share, by price, of what it costs. Multiply that by what all the items cost after the coupon, over what they cost before it. Add the shipping that was paid, if it's taxed. The tax is your amount, or the rate on this part.
- **The taxed part of what you keep** starts from the second step's figure. It loses what the taxed items that have been refunded or credited would get, ignoring tax and shipping, if they alone had gone from the whole order, for the same reasons. It stays between zero and the full prices of the taxed items that you keep. The third step's shipping is added while you keep anything, so lost free shipping is never taxed.
- **The tax on what you keep** is the tax paid, times that part, over the order's taxed part, or nothing if that's zero. It belongs to the price of what you keep.
- Each share, step and tax is rounded to the cent, with halves going up.
- A rate may have a percent sign or a decimal comma. A blank rate or amount is refused. If you go back to tax included, your marks are kept, but count for nothing and aren't shown.
- The receipt and the slip have a line for any tax that comes back. If tax was added, even at $0.00, the list marks the untaxed items and the repriced bill has a row for tax.

| Proved | Claims |
|-|-|
| A return pays back the fall in the tax on what you keep. No return charges tax, and the tax paid back never exceeds the tax paid. | `Ledger` and `Quote.new` |
| A return of only untaxed items, exchanges and repairs brings back no tax, except the shipping's with the last item. | `an_untaxed_item_changes_no_tax`, in guarantees.stet |

### Return postage

The policy's postage is the flat price of one label, and is $0 in the sample policy. It comes off a change of mind, gift or not, however many items go.

| Proved | Claims |
|-|-|
| The first return that refunds or credits an unwanted item pays the policy's postage. But it pays no more than it brings in beyond what its faulty items would get alone, which is why postage comes from your part and not the giver's. | `postage_spares_the_faulty_items`, in guarantees.stet, and `Purchase.next_parcel` |
| An order pays for no more than one label, at the highest price that any of its returns was sent at. | `an_order_pays_postage_once`, in guarantees.stet |
| An order with only faults, exchanges and repairs pays no postage. Nor does a return of only exchanges and repairs, or one that's sent while postage is $0. | `Ledger`, `Ledger.record` and `Quote.new` |
| Postage isn't taxed. It changes no offer, no tax that comes back and no price of what you keep. | `Ledger` and `Quote.new` |

Later returns are charged so that separate returns give the same total as a joint one:

- **Returns in a row at one price pay, between them, what they'd pay as one return.** If a $4 coaster paid $4.00 of $5.95, the next change of mind pays $1.95, and later ones pay nothing.
- **A faulty return can settle postage that a change of mind paid only in part.** If the coaster is followed by a faulty lamp that brings back $5 of shipping, the $1.95 comes off that return, as it would if they'd gone together. It comes from the giver's part only if yours can't cover it. If they'd have paid less together, the difference comes back.
- **A recorded return keeps the price that it was sent at.** After the price changes, the next return is judged by itself, and what the order has already paid counts toward the new price. So $5.95 and then $9 takes $3.05 more, and $5.95 and then $3 takes nothing more and gives nothing back.

The receipt and the slip have a line for any postage. The bar has a part for all of the order's postage, if there is any.

### Entering or correcting an order

- Prices are in dollars. An order has up to 200 items, of up to $1,000,000 each.
- An amount has up to two decimals, and no dollar sign. A comma is a decimal mark if your browser's language writes it so, and otherwise can only mark thousands.
- **Text that can't be read stays until you change it.** While its field is shown, the form gives no total, and saving is refused with that field's name. That goes for an incomplete date too, and for a row or an offer that's otherwise blank.
- An order or a correction is refused if it falls short of its coupon's minimum. If your shop gave the coupon anyway, lower the minimum.
- You're asked before a half-typed order is lost.

| Proved | Claims |
|-|-|
| The form gives each item its own id, so returning one can't refund another. It never accepts more tax than the order's taxed part, or a coupon that the order's total would leave out. | `Draft.read` |
| Correcting an order keeps each item's tick, answers and remedy. A corrected delivery date applies to each item that had the old one. Matching the corrected items to the old ones is only tested. | `Purchase.correct` |

### Typing a date or a policy's number

- The options follow an item's delivery date as you type a good one, but it's only saved when you press Enter or leave the field. Until then, the browser asks before a reload. One that you click in the browser's calendar is saved at once.
- If a date is incomplete, in the future or before 2000, the one from before you began typing stands, and a warning names it. The order form refuses such a date too.
- In the policy, a number of days is a whole number from 0 to 3,650, and postage is from $0 to $100, to the cent. Each applies when you press Enter or leave its field. Anything else, even a blank, is refused beside that field, or at the foot of the page once you've left that screen.

### Saving

- **If storage is full or blocked, your changes wait in the tab,** and a warning stays in view until they're saved. The tab tries again at each change, and every two seconds. Closing or reloading it before then loses them.
- If another tab has meanwhile changed the same order, or both changed the policy, the saved one stands. The tab then says which unsaved changes it dropped, until you dismiss that. Its changes to other orders, and its new orders, are saved.
- **Saved data is checked for damage each time that it's read.** An order is damaged if it doesn't fit its types, if two of its items have one id, if it has tax that the form would refuse, or if a delivery date is so late that a deadline of 3,650 days couldn't be drawn. If two orders have one id, both are kept.
- The page shows every sound order, with its answers and returns, and says how many couldn't be read. It shows the samples if none can be read, or once the last is deleted. Until then, a damaged sample stays out, like any other order.
- If the text is no longer JSON, orders are found by their titles, in the layout that the page writes. One that has lost its title too is then left out of the count.
- At the next change to any order, the whole damaged text is kept under "purchases.unread", or a numbered key after that, and the notice goes. The page never shows that text. If there's no room for it, nothing is saved.

| Proved | Claims |
|-|-|
| When a tab's unsaved orders are merged with the saved ones, each that another tab added or changed is kept. Each that it added or changed itself is kept too, or is listed as dropped. Keeping track of what was saved before, telling you, dropping only a clash, and what happens to deleted orders and the policy are only tested. | `merge`, in merge.stet |
| A damaged order never costs a sound one that's found beside it, and the damaged ones that are found are counted. Finding them, and telling which are sound, are only tested. | `rescue`, in rescue.stet |

### What earlier versions saved

**No later version may change the amounts of a recorded return.** They aren't saved, but worked out again, so new pricing has to leave the old in place for those returns.

- Returns that were recorded before gifts and conditions were saved with them are shown as all yours, and their exchanges set no limit.
- Returns that were recorded before the giver's part was always refunded keep their split, even if some of that part became new store credit.
- Orders that were saved before the page had sales tax open with tax included. The fifth sample, Picnic day, isn't added to orders that are already saved.
- Policies and returns that were saved before the page had postage open with $0.
- An order that was saved short of its coupon's minimum is still priced without its coupon, and the form refuses it until that's mended.

## Known limits

- **"What was paid" is the page's own pricing of the order,** so check the form's total against your receipt. Free shipping that isn't reached is accepted with no warning, and the order is priced with the usual fee. If your shop measures that minimum differently and shipped free, the page can promise back a fee that you never paid. Likewise, a multi-buy with less than one set saves nothing.
- **Tax at several rates comes back as if there were one.** You can give such a receipt's amount of tax, but that's shared as if all its taxed items had the same rate.
- **Only the total is the same however you send things.** When remedies are mixed, what goes to the card and what to store credit can depend on what's sent first. Your part and the giver's can too, since shipping goes with the last item.
- **A return of only faulty gifts can pay for the label,** out of the giver's part, if an earlier change of mind didn't cover it.
- **A return can only be dated today,** so undoing one after its deadline can turn a refund into store credit.
- **"Unless it's faulty" and "Only if it's faulty" show even where a fault would open nothing,** as after the warranty, or for a repair of food.
- **Lowering a quantity drops the last of the row,** even if that's the ticked one.
- **A refusal on the policy screen can linger.** If you left the screen after typing an unreadable or out-of-range number, mending the number doesn't clear its refusal, but Dismiss does.
- **Damage that still fits the types can drop an order's returns,** with no notice.
- **A save can be lost.** A browser has no lock on its storage, so one of two saves from different tabs within a few milliseconds can be lost. So can a number that's still being typed at a reload.
- **A tab that was left open on an older version refuses to save** over anything that it doesn't know, and says that it couldn't save. So it drops nothing that's saved, but its own changes are lost when you reload it. Until then, it shows recorded returns by its own rules, so their amounts can differ.
- **A rollback does drop what it doesn't know,** with no notice. An older version that's loaded afresh does so at its next save, from every order. That can be an order's tax and its taxed and untaxed marks, or a return's gifts, conditions and postage, and that it refunded the giver in full. Recorded returns are then worked out without them, even on the newer version. The policy's postage goes in the same way, if the policy is saved. The last text that lost something is kept under "purchases.replaced" or "policy.replaced", if there's room, but the page never reads it.
- **The largest orders are slow.** With 200 items and nearly as many returns, a tick takes a second or two.

## How it's checked

### Where the proofs stop

- They cover the rules, and not the screen. It's only tested that the page shows the rules' own figures and deadlines, that a change of policy applies at once, and that each field and button changes just the setting, item or order that it should.
- They cover one version of the page. That a later one leaves recorded amounts alone is only tested, on the saved orders in purchase.tests.
- They show that postage spares faulty items and the giver only as far as the first return that refunds or credits an unwanted item.
- They don't rule out a crash, and say nothing about what happens after one. The rule on dialogs also relies on Stet's experimental model of a page.

### What the tests do

- **Pricing.** model.tests compares the discounts, the tax and postage at one price with a slow, separate model on generated orders, and checks the split on those orders too. Other cases are worked out by hand, and those alone cover postage after its price has changed.
- **The working.** working.tests checks that it adds up to the refund, that its shortfalls, its tax and its split can be checked from the figures in its notes, and that the tip is right.
- **The page.** desk.tests makes many returns from two tabs, and compares the options and refunds that are shown with the rules' own. two_tabs.tests tries each change from a tab that's out of date. The other page tests use figures that were worked out by hand, and check the wording of verdicts, questions, notes and refusals.
- **Typing.** unreadable.tests tries each field of the order form, draft.tests tries its refusals and the samples' ids, and questions.tests types drawn runs of keys into a date.
- **Full storage.** full_storage.tests has two tabs make drawn changes as it fills and empties, and checks that each is saved, or that its tab says it isn't.
- **Damage.** rescue.tests makes slips at every point in an order's text. damage.tests tries each kind of damage on the page, and checks that the text is kept.

The browser's calendar, a tab on an older version and a rollback have no tests, and have only been tried in Chromium.

## The code

| In site/src | What's there |
|-|-|
| rules/ | The rules, with no vars or views. A function's own claims are at its top. promises.stet proves what the policy screen promises, guarantees.stet proves more about faults, gifts, postage, tax and exchanges, and lemmas/ has what they rest on. |
| desk.stet | The order that's on the screen, and the shopper's actions. |
| date_entry.stet, calendar.stet | A delivery date that's being typed, and today's date. |
| saving/ | Keeps the orders and the policy in the browser, and tries again when a save fails. |
| words/, views/ | The explanations, and the parts of the page. |
| steps.tests | The steps that the page tests share. |

The page uses Stet's look, icons, tabs, dialogs, toasts, notices and data table. It leaves out the `Select` of widgets/menus, since no option needs markup and the browser's own select does the job. The warning of unsaved changes isn't a toast, since a toast can be dismissed.
