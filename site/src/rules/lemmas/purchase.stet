part of purchase

pub spec fn Purchase.with_id(self, id: Int) -> Purchase { Purchase { ..self, id } }

// Says that an item has what she said of it before a correction, or nothing if it's new. One that
// came with the rest of the order has the corrected date.
spec fn Purchase.inherits(self, id: Int, before: Purchase, earlier_id: Int?) -> Bool {
  was = earlier_id else return not (@ticked.has(id) or @wishes.has(id) or @answers.has(id))
  said = before.answers_for(was)
  arrived = if said.delivered == before.delivered { @delivered } else { said.delivered }
  @ticked.has(id) == before.ticked.has(was)
    and @wishes.get(id) == before.wishes.get(was)
    and @answers_for(id) == Answers { ..said, delivered: arrived }
}

// Says that a recorded return exchanged an item for a change of mind, in this condition.
spec fn Purchase.was_exchanged_as(self, id: Int, condition: Condition) -> Bool {
  any parcel in @parcels {
    any line in parcel.lines {
      line.item == id
        and line.reason == :unwanted
        and line.remedy == :exchange
        and line.condition == condition
    }
  }
}

// Says that an item is ticked, and that no recorded return has paid for it.
pub spec fn Purchase.is_waiting(self, id: Int) -> Bool {
  @ticked.has(id) and reason_in(@parcels, id) is none
}
