// Keeps the shop's policy in the browser.
import json
import storage
import ../rules/policy { Policy }
import ./backlog { backlog, say_dropped }

const key = "policy"

live slot = storage.slot(key, Policy {}, shows_notice: false)
live waiting = backlog(key, @slot)

// The policy that the page goes by: the saved one, with any changes that couldn't be saved.
pub live in_use = @slot.value
pub live is_unsaved = @slot.has_failed
pub live is_unreadable = @slot.is_unreadable
pub live in_storage = read(@waiting.stored_text)

pub fn change(make_change: pure fn(edit Policy)) {
  catch_up()
  @slot.change(it => make_change(edit it))
}

pub fn restore() {
  catch_up()
  @slot.set(Policy {})
}

pub fn catch_up() {
  @waiting.catch_up((base, theirs) => merge_saves(read(base), read(theirs)))
}

fn read(text: Str) -> Policy { json.try_decode<Policy>(text) else Policy {} }

// If both tabs changed the policy, the one that was saved stands.
fn merge_saves(base: Policy, theirs: Policy) -> Policy {
  if theirs == base { return @in_use }
  if @in_use != base and @in_use != theirs { say_dropped("the policy") }
  theirs
}
