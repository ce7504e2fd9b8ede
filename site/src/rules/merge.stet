// Joins the changes that a tab couldn't save to what other tabs have saved meanwhile.
import ./purchase { Purchase }
import ./rescue { unused_id }

pub data Merged {
  purchases: List<Purchase>,
  next_id: Int,
  // The titles of the orders whose unsaved changes were dropped.
  dropped: List<Text> = [],
  // The new id of each unsaved order whose own had been taken.
  moved: Map<Int, Int> = Map(),
}

fn has_id(purchases: [Purchase], id: Int) -> Bool { purchases.any(it => it.id == id) }

// `mine` and `theirs` both began as `before`. Where both changed one order, theirs stands, since it
// was saved and may have a return in it.
pub fn merge(before: [Purchase], mine: [Purchase], theirs: [Purchase], next_id: Int) -> Merged {
  // Whatever other tabs added or changed is kept.
  claim every other in theirs { before.has(other) or result.purchases.has(other) }

  // Whatever this tab added or changed is kept, perhaps under a new id, or is listed as dropped.
  claim every own in mine { before.has(own) or result.accounts_for(own) }

  var merged = Merged { purchases: [], next_id }
  for other in theirs {
    if not before.has(other) {
      merged.purchases.push(other)
      is_deleted_here = has_id(before, other.id) and not has_id(mine, other.id)
      if is_deleted_here { merged.dropped.push(other.title) }
    } else if mine.first_where(it => it.id == other.id) is some(own) {
      merged.purchases.push(own)
    }
  }

  for at, own in mine {
    invariant every other in theirs { before.has(other) or merged.purchases.has(other) }
    invariant every done in mine[..at] { before.has(done) or merged.accounts_for(done) }

    if before.has(own) or merged.purchases.has(own) { continue }
    if has_id(before, own.id) { merged.dropped.push(own.title) } else { merged.add(own) }
  }

  merged
}

spec fn Merged.accounts_for(self, own: Purchase) -> Bool {
  @dropped.has(own.title) or any kept in @purchases { kept == own.with_id(kept.id) }
}

fn Merged.add(edit self, take own: Purchase) {
  if has_id(@purchases, own.id) {
    id = unused_id(@purchases, @next_id)
    @next_id = id + 1
    @moved[own.id] = id
    own.id = id
  }

  @purchases.push(own)
}
