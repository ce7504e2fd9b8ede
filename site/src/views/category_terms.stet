// The policy's grid of what each category allows in each condition.
import fields
import extra/data_table
import ../desk
import ../rules/order { Category }
import ../rules/policy { Allowance, Condition }

data Row { category: Category }
Row is fields.Fields

fn columns() -> List<data_table.Column> {
  var all: List<data_table.Column> = [data_table.column("category", "Category", sortable: false)]
  for condition in Condition.all {
    all.push(data_table.column(condition.name, condition.label, sortable: false, has_data: false))
  }

  all.push(data_table.column("repairable", "Repairable", sortable: false, has_data: false))
  all
}

pub view CategoryTerms() {
  live table = data_table.table(
    Category.all.map(category => Row { category }),
    row => row.category.name,
    columns(),
  )

  <data_table.Table table={@table} label="Terms for each category">
    view cell(row, field) { <Cell category={row.category} field={field}/> }
  </data_table.Table>
}

view Cell(category: Category, field: Str) {
  live terms = desk.shop_policy.terms(category)

  if Condition.from_name(field) is some(condition) {
    <AllowanceField
      label="{category.label}, {condition.name}"
      allowance={@terms.allowance(condition)}
      on.set={desk.change_terms(category, it => it.allowance(condition) = value)}
    />
  } else if field == "repairable" {
    <input
      type="checkbox"
      aria-label="{category.label} can be repaired"
      checked={@terms.is_repairable}
      on.change={desk.change_terms(category, it => it.is_repairable = checked)}
    />
  } else {
    <strong>{category.label}</strong>
  }
}

pub view AllowanceField(label: Str, allowance: Allowance, on.set: Allowance) {
  <select
    class="allows-{allowance.name}"
    aria-label={label}
    value={allowance}
    on.change={on.set(value)}
  >
    for choice in Allowance.all { <option value={choice.name}>{choice.label}</option> }
  </select>
}
