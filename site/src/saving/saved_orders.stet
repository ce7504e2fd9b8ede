// Keeps her orders in the browser, and which of them is open.
import storage
import ../calendar
import ../rules/merge { merge }
import ../rules/rescue { Rescued, rescue }
import ../rules/saved { Saved, made_sound, read_if_sound }
import ./backlog { backlog, say_dropped }

const key = "purchases"

// Samples that aren't saved yet go by this day, so that their dates don't move at midnight.
var opening_day = calendar.today

live slot =
  storage.slot(key, Saved([], @opening_day), from_text: read_if_sound, shows_notice: false)

live waiting = backlog(key, @slot)

pub live is_unsaved = @slot.has_failed
pub live stored_text = @waiting.stored_text

// What could be read of a damaged save.
pub live rescued: Rescued? = if @slot.is_unreadable { rescue(@stored_text) } else { none }

// That takes the slot's place until her next change, which the slot holds even if it isn't saved.
live mended: Saved? = if @rescued is some(found) and not @is_unsaved {
  made_sound(found, @opening_day)
} else {
  none
}

// The orders that the page goes by: the sound ones, with any changes that couldn't be saved.
pub live in_use = (@mended else @slot.value).purchases

// Each tab can have a different order open.
live open_id = storage.slot("open-order", 1, area: :session, shows_notice: false)
pub live open_order = @in_use.first_where(it => it.id == @open_id.value) else @in_use[0]

pub fn open(id: Int) { @open_id.set(id) }

// The slot copies damaged text to "purchases.unread" before it saves over it.
pub fn change<R: Owned>(make_change: pure fn(edit Saved) -> R) -> R {
  catch_up()

  // The newest save may be damaged, or sound again, though the slot hasn't yet heard of it.
  @slot.read_again()
  in_its_place = copy @mended
  @slot.change(all => {
    if in_its_place is some(sound) { all = sound }
    make_change(edit all)
  })
}

pub fn catch_up() {
  @waiting.catch_up((base, theirs) => merge_saves(read(base), read(theirs)))
}

fn read(text: Str) -> Saved {
  read_if_sound(text) else made_sound(rescue(text), @opening_day)
}

fn merge_saves(base: Saved, theirs: Saved) -> Saved {
  mine = @slot.value
  merged =
    merge(base.purchases, mine.purchases, theirs.purchases, max(mine.next_id, theirs.next_id))
  for title in merged.dropped { say_dropped("“{title}”") }
  if merged.moved.get(@open_id.value) is some(id) { open(id) }
  Saved(merged.purchases, calendar.today, next_id: merged.next_id)
}
