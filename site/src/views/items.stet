// The open order's items, which the shopper ticks to send back.
import icons { Icon }
import ../desk
import ../rules/money { dollars }
import ../rules/order { Item }
import ../words/names { item_name, offer_terms }
import ./options { Options }
import ./picture { Picture }
import ./questions { Questions }

pub view Items() {
  for position, group in desk.on_screen.order.groups key position {
    <div class="group">
      if group.offer != :full_price {
        <h3><Icon name={icons.tag}/>{group.name}<span>{offer_terms(group.offer)}</span></h3>
      }
      <ul>
        for item in group.items { <ItemRow item={item}/> }
      </ul>
    </div>
  }
}

view ItemRow(item: Item) {
  live name = item_name(desk.on_screen.order, item)
  live is_gone = desk.ledger.gone.has(item.id)
  live is_ticked = desk.on_screen.ticked.has(item.id) and not @is_gone
  live last_line =
    desk.on_screen.parcels.flat_map(it => it.lines).last_where(it => it.item == item.id)

  <li class="item" class.gone={@is_gone} id="item-{item.id}">
    <label class="heading">
      <input
        type="checkbox"
        aria-label="Send back {@name}"
        checked={@is_ticked}
        disabled={@is_gone}
        on.change={desk.tick(item.id, checked)}
      />
      <Picture item={item}/>
      <span class="name">
        <strong>{@name}</strong>
        <small>
          {item.category.label}
          if item.is_final_sale { " · Final sale" }
          if item.is_untaxed and desk.on_screen.order.tax != :included { " · Untaxed" }
        </small>
      </span>
      if @last_line is some(line) { <span class="badge">{line.remedy.outcome}</span> }
      <span class="price">{dollars(item.price)}</span>
    </label>
    if @is_ticked {
      <div class="details" role="group" aria-label="About {@name}">
        <Questions id={item.id}/>
        <Options item={item}/>
      </div>
    }
  </li>
}
