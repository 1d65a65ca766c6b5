// Whether a delivery that was emptied while it was overdue would be empty without a mistake.
import sql { Row }
import ./supply { Scheduled }

// A receipt against a delivery, or a transfer, which has no delivery. `owed_grams` is what its own
// weight adds to what the school is owed.
pub data Entry is Row { delivery_id: Int?, owed_grams: Int, is_closing: Bool }

// Plays the school's entries again, oldest first, as if that delivery had been left open. Later
// closings are left out too, since they may have the same cause. Its weight today isn't enough to
// go by: once a delivery has been empty, a later make-up mustn't bring it back.
pub fn is_empty_anyway(delivery: Int, deliveries: [Scheduled], entries: [Entry]) -> Bool {
  var waiting = supply.in_order(deliveries), owed_grams = 0, was_closed = false
  for entry in entries {
    if entry.is_closing and entry.delivery_id == delivery { was_closed = true }
    if not (was_closed and entry.is_closing) {
      owed_grams += entry.owed_grams
      if waiting.find_where(each => entry.delivery_id == each.id) is some(at) {
        owed_grams += waiting.remove(at).planned_grams
      }
    }

    if was_closed and not brings_rice(delivery, waiting, owed_grams) { return true }
  }

  false
}

fn brings_rice(delivery: Int, waiting: [Scheduled], owed_grams: Int) -> Bool {
  supply.adjust(waiting, owed_grams).any(each => each.id == delivery and each.grams > 0)
}
