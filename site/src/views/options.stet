// An item's four remedies, each with its deadline or the reason that it's closed.
import icons { Drawing, Icon }
import ../calendar
import ../desk
import ../rules/order { Item }
import ../rules/parcel { Remedy }
import ../rules/purchase { days_between }
import ../rules/rulings
import ../words/reasons

const days_that_are_urgent = 7

table drawing(remedy: Remedy) -> Drawing {
  :refund   => icons.credit_card
  :credit   => icons.wallet
  :exchange => icons.arrow_left_right
  :repair   => icons.wrench
}

pub view Options(item: Item) {
  live answers = desk.on_screen.counted_answers(item.id)
  live chosen = desk.on_screen.remedy_for(item, desk.shop_policy, calendar.today)
  live open =
    Remedy.all.filter(it => desk.on_screen.can_have(item, it, desk.shop_policy, calendar.today))
  live is_unpaid = @chosen is some(it) and it.pays_back and desk.next_return.refund.total == 0

  <p class="verdict" class.refused={@open.is_empty()} role="status">
    <Icon name={if @open.is_empty() { icons.circle_x } else { icons.circle_check }}/>
    {reasons.verdict(@open, @answers.is_faulty, @is_unpaid)}
  </p>
  <div class="options" role="radiogroup" aria-label="What would you like?">
    for remedy in Remedy.all {
      <Option item={item} remedy={remedy} is_chosen={@chosen == remedy}/>
    }
  </div>
  if @answers.is_gift and @chosen == :refund {
    <p class="alert warning">"A refund goes to whoever paid. Store credit would go to you."</p>
  }
}

view Option(item: Item, remedy: Remedy, is_chosen: Bool) {
  live answers = desk.on_screen.counted_answers(item.id)
  live ruling = rulings.ruling(desk.shop_policy, item, @answers, remedy)
  live age = days_between(@answers.delivered, calendar.today)
  live is_open = @ruling.is_open(@age)

  <label class="option option-{remedy.name}">
    <input
      type="radio"
      name="remedy-{item.id}"
      checked={is_chosen}
      disabled={not @is_open}
      on.change={desk.wish(item.id, remedy)}
    />
    <strong><Icon name={drawing(remedy)}/>{remedy.label}</strong>
    if @is_open and @ruling.days is some(days) {
      left = days - @age
      <small>"Until {reasons.deadline(@answers, days)}"</small>
      <span class="fuse" class.urgent={left < days_that_are_urgent}>
        <span style.width="{(left + 1) * 100 / (days + 1)}%"></span>
      </span>
      <small>{reasons.days_left(left)}</small>
    } else {
      <small>{reasons.why_closed(@ruling, item, @answers)}</small>
    }
  </label>
}
