// The order's bill as it was paid, beside the bill for what will be kept.
import fields
import extra/data_table
import ../desk
import ../rules/money { dollars }
import ../rules/offers
import ../rules/order { Gone, Order, max_items }
import ../rules/pricing
import ../rules/tax
import ../words/names { coupon_terms, offer_terms, tax_terms }

// A bill has a row for each offer and up to five more, and its total mustn't fall on a second page.
const one_page = data_table.Query { page_size: max_items + 5 }

data Charge { id: Text, label: Text, terms: Text, paid: Text, kept: Text }
Charge is fields.Fields

fn charge(id: Str, label: Str, terms: Str, gone: Gone, amount: fn(Gone) -> Int) -> Charge {
  Charge { id, label, terms, paid: dollars(amount(Gone())), kept: dollars(amount(gone)) }
}

fn charges(order: Order, gone: Gone) -> List<Charge> {
  var rows: List<Charge> = [charge("items", "Items", "", gone, it => pricing.kept_value(order, it))]
  for position, group in order.groups {
    if group.offer == :full_price { continue }
    rows.push(
      charge(
        "{position}",
        group.name,
        offer_terms(group.offer),
        gone,
        it => -offers.group_saving(group, it),
      )
    )
  }

  if order.coupon is some(coupon) {
    rows.push(
      charge(
        "coupon",
        "Coupon",
        coupon_terms(coupon),
        gone,
        it => -pricing.coupon_saving(order, it),
      )
    )
  }

  free_from = order.shipping.free_from.map(minimum => "Free from {dollars(minimum)}") else ""
  rows.push(charge("shipping", "Shipping", free_from, gone, it => pricing.shipping(order, it)))
  if order.tax != :included {
    rows.push(charge("tax", "Sales tax", tax_terms(order), gone, it => tax.on_kept(order, it)))
  }

  rows.push(charge("total", "Total", "", gone, it => pricing.cost(order, it)))
  rows
}

pub view Repricing() {
  live columns = [
    data_table.column("label", "Charge", sortable: false),
    data_table.column("paid", "As paid", sortable: false, numeric: true),
    data_table.column("kept", "Kept", sortable: false, numeric: true),
  ]
  live table = data_table.table(
    charges(desk.on_screen.order, desk.next_return.after),
    row => row.id,
    @columns,
    query: one_page,
  )

  <section class="panel repricing">
    <h2>"What you keep, repriced"</h2>
    <data_table.Table table={@table} label="What you keep, repriced" cards={false}>
      view cell(row, field) {
        <span class.total={row.id == "total"}>{@table.cell_text(row, field)}</span>
        if field == "label" { <small>{row.terms}</small> }
      }
    </data_table.Table>
  </section>
}
