# Can I return this?

A shop's returns guide, as a web page with no server. It works out a refund, store credit, an exchange or a repair for each item, and what happens to an order's discounts when only part of it goes back.

1. Pick a sample order, or enter your own.
2. Tick what's going back. Say when it came, whether it's opened, and whether it's faulty or a gift.
3. Read your options, your deadlines and the working of your refund. Record the return, and later ones take it into account.

The Shop policy tab edits the deadlines, what each category allows, and how a mixed payment is refunded. Everything is saved in the browser, and nothing is sent anywhere.

It's written in Stet, whose pages are experimental. These need Node 22.15 or later, and the tests need Chromium.

    stet run --watch    # serves the page
    stet test           # runs the tests
    stet prove          # proves the claims
    stet release        # writes the site to site/dist

## How a refund is worked out

A refund is the fall in the price of what you keep. The brief left these open, and a shop might decide them differently:

- **A lost offer tapers off.** If what you keep is $5 short of a $20 coupon's minimum, you lose $5. Free shipping works the same way, and a broken bundle loses at most the price of what's missing. If offers simply ended, a small second return could be worth less than nothing, and separate returns could only match a joint one by billing the shopper. A multi-buy such as 3 for 2 is made again from what's kept.
- **A faulty item still counts toward offers,** at its full price. A saving shrinks only if it's a percentage, or is more than what's left to take it off.
- **A fault has its own deadlines,** which are never shorter than a change of mind's. After the warranty, it can be refused.
- **Shipping that was paid comes back** with the last item. There are no return or restocking fees.
- **An unwanted gift** gets store credit or an exchange. A faulty one can also be refunded, to whoever paid.
- **An exchange is like for like.** It moves no money, as a repair doesn't, and restarts no deadline.
- **If one return has both refunds and store credit,** the refunded items get what they'd get alone, and the rest is credit. So when remedies are mixed, the card's part can depend on what's sent first, though the total can't.
- Prices are in dollars and include tax. An order has up to 200 items, of up to $1,000,000 each.

## What's proved

These hold for every order, policy and sequence of returns.

| Rule | Where, in site/src/rules |
|-|-|
| Refunds from one order never exceed what was paid. With the price of what's kept, they come to exactly that. | `Ledger`, in ledger.stet |
| The card never gets back more than it paid, no refund is negative, and a return of only refunds gives no new store credit. | `Ledger` and `Ledger.record` |
| The same items, returned for the same reasons, give the same total however they're divided or ordered. | `same_items_same_total` and `separately_equals_together`, in ledger.stet |
| Returning everything for a refund or credit gives back all that was paid. | `nothing_kept_costs_nothing`, in pricing.stet |
| A faulty item is never refused under a change-of-mind rule. Its packaging, a gift and a final sale make no difference to its options, and reporting a fault never closes one. | rulings.stet |
| A faulty item can be exchanged throughout the warranty, and refunded throughout the window for that. | `a_fault_is_put_right`, in rulings.stet |
| The remedy that's picked for an item is an open one, and one is picked if any is open. | `Purchase.remedy_for`, in purchase.stet |

"What was paid" is the page's own pricing of the whole order, which the form shows so that it can be checked against a receipt. The proofs are about calls that return, and don't cover a panic.

## What's only tested

- **The size of each discount.** The pricing is compared with a slow, separate model on generated orders, and with cases worked out by hand. The same tests check that a fault never pays less than a change of mind.
- The exact split between card and credit, the change-of-mind rules, and counting days.
- Turning ticks and answers into a return, reading the order form, saving and undoing.
- That the working adds up to the refund, and everything that the page draws.

## The code

In site/src, rules/ has the rules, with no vars or views. desk.stet has the saved state, words/ has the explanations, and views/ has the parts of the page.

The page uses Stet's look, icons, tabs, dialogs, toasts and data table. It leaves out the `Select` of widgets/menus, since no option needs markup and the browser's own select does the job.
