// The order form's fields for one offer and its items.
import icons { Icon }
import ../rules/draft { OfferKind, Row, Section }
import ../rules/order { Category }
import ../rules/reader { Field }

table heading(kind: OfferKind) -> Str {
  :full_price => "Items at full price"
  :bundle     => "A bundle, which saves a sum on the whole set"
  :multi_buy  => "A multi-buy, where the cheapest of each set is free"
}

pub view SectionFields(edit section: Section, has_tax: Bool, on.remove) {
  <div
    class="section section-{@section.kind.name}"
    role="group"
    aria-label={heading(@section.kind)}
    tabindex="-1"
  >
    <h3>{heading(@section.kind)}</h3>
    if @section.kind != :full_price {
      <div class="line">
        <label class="name">
          "Name of the offer" <input maxlength="60" value={edit @section.name}/>
        </label>
        if @section.kind == :bundle {
          <MoneyField field={:saving} amount={edit @section.saving}/>
        } else {
          <label>
            {Field.set_size.label} <input inputmode="numeric" value={edit @section.set_size}/>
          </label>
        }
      </div>
    }
    for position, row in @section.rows {
      <RowFields
        row={edit @section.rows[position]}
        has_tax={has_tax}
        on.remove={@section.rows.retain(it => it.id != row.id)}
      />
    }
    <div class="row">
      <button type="button" class="small" on.click={@section.add_row()}>
        <Icon name={icons.plus}/>"Add an item"
      </button>
      if @section.kind != :full_price {
        <button type="button" class="ghost small end" on.click={on.remove()}>
          "Remove the offer and its items"
        </button>
      }
    </div>
  </div>
}

view RowFields(edit row: Row, has_tax: Bool, on.remove) {
  <div class="line item-line">
    <label class="name">"Item" <input maxlength="80" value={edit @row.name}/></label>
    <MoneyField field={:price} amount={edit @row.price}/>
    <label class="quantity">
      {Field.quantity.label} <input inputmode="numeric" value={edit @row.quantity}/>
    </label>
    <label class="category">
      "Category"
      <select value={edit @row.category}>
        for category in Category.all { <option value={category.name}>{category.label}</option> }
      </select>
    </label>
    <div class="marks">
      <label><input type="checkbox" checked={edit @row.is_final_sale}/>"Final sale"</label>
      if has_tax {
        <label><input type="checkbox" checked={edit @row.is_untaxed}/>"Untaxed"</label>
      }
    </div>
    <button
      type="button"
      class="ghost icon"
      aria-label="Remove item {@row.name}"
      on.click={on.remove()}
    >
      <Icon name={icons.x}/>
    </button>
  </div>
}

pub view MoneyField(field: Field, edit amount: Text, blank: Str = "0.00") {
  <label class="money">
    {field.label}
    <span class="input">
      <span>"$"</span>
      <input aria-label={field.label} inputmode="decimal" placeholder={blank} value={edit @amount}/>
    </span>
  </label>
}
