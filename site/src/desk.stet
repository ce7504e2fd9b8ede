// The page's state, which is saved in the browser. Views change it only by the functions here.
import json { Json }
import locale
import storage
import time { Date }
import ./rules/parcel { Remedy }
import ./rules/policy { Policy }
import ./rules/purchase { Purchase }
import ./rules/quote { Quote }
import ./rules/rulings { Answers }
import ./rules/samples { samples }

data Saved { purchases: List<Purchase> } where not purchases.is_empty()
Saved is Json

pub var today = local_today()

live saved = storage.slot("purchases", Saved { purchases: samples(@today) })

// Each tab can have a different order open.
live open_id = storage.slot("open-order", 1, area: :session)

pub live shop_policy = Policy {}
pub live purchases = @saved.value.purchases
pub live current = @purchases.first_where(it => it.id == @open_id.value) else @purchases[0]
pub live ledger = @current.ledger()
pub live next_return = Quote(@ledger, @current.next_parcel(@shop_policy, @today))

fn local_today() -> Date { locale.local_date(Clock.now()) else time.date(Clock.now()) }

// A deadline can pass while the page is open.
task follow_the_date {
  loop {
    await sleep(1m)
    @today = local_today()
  }
}

pub fn open(id: Int) { @open_id.set(id) }

fn change_current(change: pure fn(edit Purchase)) {
  id = @current.id
  @saved.change(all => {
    for edit each in all.purchases {
      if each.id == id { change(edit each) }
    }
  })
}

pub fn tick(item: Int, is_ticked: Bool) { change_current(it => it.tick(item, is_ticked)) }

pub fn answer(item: Int, change: pure fn(edit Answers)) {
  change_current(it => {
    var answers = it.answers_for(item)
    change(edit answers)
    it.answers[item] = answers
  })
}

pub fn wish(item: Int, remedy: Remedy) { change_current(it => it.wishes[item] = remedy) }
