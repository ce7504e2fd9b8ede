// Keeps trying to save the orders and the policy, for as long as either has unsaved changes.
import ./saved_orders
import ./saved_policy

pub live has_unsaved = saved_orders.is_unsaved or saved_policy.is_unsaved

// No event says that there's room again, though any save that gets through is a sign of it.
task keep_trying_to_save {
  restart on saved_orders.stored_text, saved_policy.in_storage

  loop {
    await until @has_unsaved
    saved_orders.catch_up()
    saved_policy.catch_up()
    await sleep(2s)
  }
}
