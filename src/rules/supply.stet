// The deliveries that a school is waiting for, and how what it owes or is owed changes them.
import json { Json }
import sql { Row }
import time { Date }
import ./rice { Grams }

pub data Scheduled is Row { id: Int, due_on: Date, planned_grams: Grams }

// `grams` is what the district should send.
pub data Expected is Json { id: Int, due_on: Date, grams: Grams }

// `waiting` is in order of arrival. A debt that's more than one delivery runs on into the next.
pub fn adjust(waiting: [Scheduled], owed_grams: Int) -> List<Expected> {
  claim result.size == waiting.size
  claim every at, each in result {
    each.id == waiting[at].id and each.due_on == waiting[at].due_on
  }

  // A school that's owed rice gets all of it in its next delivery, and none again in a later one.
  claim if owed_grams >= 0 {
    every at, each in result {
      each.grams == waiting[at].planned_grams + if at == 0 { owed_grams } else { 0 }
    }
  }

  // A school that owes rice repays just that much, as far as its deliveries go.
  claim if not waiting.is_empty() {
    result.sum(each => each.grams) == max(waiting.sum(each => each.planned_grams) + owed_grams, 0)
  }

  var expected = List<Expected>(), left = owed_grams
  for done, delivery in waiting {
    invariant expected.size == done
    invariant if done == 0 { left == owed_grams } else { left <= 0 }
    invariant expected.sum(each => each.grams) + left
      == waiting[..done].sum(each => each.planned_grams) + owed_grams
    invariant if left < 0 { expected.sum(each => each.grams) == 0 }

    grams = max(delivery.planned_grams + left, 0)
    left -= grams - delivery.planned_grams
    expected.push(Expected { id: delivery.id, due_on: delivery.due_on, grams })
  }

  expected
}
