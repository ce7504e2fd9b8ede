// What a tab does about changes that it couldn't save, whether to the orders or to the policy.
import json { Json }
import storage
import widgets/toasts

fn as_written(text: Str) -> Text? { "{text}" }

// Once a save has failed, `slot` holds her unsaved changes, and hears no other tab. This goes on
// watching what's in storage under its `key`, so that the two can be brought together.
pub helper backlog<T: Json + Copy + Owned>(key: Str, slot: storage.slot<T>) {
  // This one never saves, so it never stops hearing.
  live watcher = storage.slot<Text>(key, "", from_text: as_written)
  pub live stored_text = @watcher.value

  // What was in storage when her unsaved changes began.
  var base_text = ""

  // Tries again to save any unsaved changes. If another tab has saved meanwhile, `merge` is given
  // the base text and that tab's, and says what to save. Call this before each change to the slot,
  // so that the base is known if that change can't be saved.
  pub fn catch_up(merge: fn(Str, Str) -> T) {
    // Word of another tab's save may not have come yet.
    @watcher.read_again()
    if slot.has_failed {
      (base, theirs) = (copy @base_text, copy @stored_text)
      slot.set(if theirs == base { slot.value } else { merge(base, theirs) })

      // If that was saved, it's the base of her next change.
      @watcher.read_again()
    }

    @base_text = @stored_text
  }
}

pub fn say_dropped(subject: Str) {
  text = "Your unsaved changes to {subject} were dropped, to keep what another tab has saved."
  toasts.show(text, kind: :warning, duration: 0s)
}
