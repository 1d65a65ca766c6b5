// The deliveries that a school is waiting for, and how what it owes or is owed changes them.
import json { Json }
import sql { Row }
import time { Date }
import ./rice { Grams }

pub data Scheduled is Row { id: Int, due_on: Date, planned_grams: Grams }

// `grams` is what the district should send.
pub data Expected is Json { id: Int, due_on: Date, grams: Grams }

pub spec fn Scheduled.comes_before(self, due_on: Date, id: Int) -> Bool {
  @due_on < due_on or (@due_on == due_on and @id < id)
}

pub spec fn is_in_order(waiting: [Scheduled]) -> Bool {
  every j in 0..waiting.size {
    every i in 0..j { waiting[i].comes_before(waiting[j].due_on, waiting[j].id) }
  }
}

// Of two on one day, the one that was scheduled first comes first.
pub fn in_order(waiting: [Scheduled]) -> List<Scheduled> {
  claim is_permutation(result, waiting)
  claim every at in 1..result.size { result[at - 1].due_on <= result[at].due_on }
  claim if waiting.all_distinct(each => each.id) { is_in_order(result) }

  waiting.sorted_by(each => (each.due_on, each.id))
}

// All that the first few deliveries should bring.
spec fn due_by(waiting: [Scheduled], owed_grams: Int, count: Int) -> Int {
  if 1 <= count <= waiting.size {
    max(waiting[..count].sum(each => each.planned_grams) + owed_grams, 0)
  } else {
    0
  }
}

// `waiting` is in order of arrival. A debt that's more than one delivery runs on into the next.
pub fn adjust(waiting: [Scheduled], owed_grams: Int) -> List<Expected> {
  claim result.size == waiting.size
  claim every at, each in result {
    each.id == waiting[at].id and each.due_on == waiting[at].due_on
  }

  // A school that's owed rice gets all of it in its next delivery, and none again in a later one.
  claim if owed_grams >= 0 {
    every at, each in result {
      each.grams == waiting[at].planned_grams + if at == 0 { owed_grams } else { 0 }
    }
  }

  // A school that owes rice repays just that much, as far as its deliveries go.
  claim if not waiting.is_empty() {
    result.sum(each => each.grams) == max(waiting.sum(each => each.planned_grams) + owed_grams, 0)
  }

  // By the time any delivery has come, the school has had what was planned and what it's owed.
  claim every count in 1..=waiting.size {
    result[..count].sum(each => each.grams) == due_by(waiting, owed_grams, count)
  }

  claim every at, each in result {
    each.grams == due_by(waiting, owed_grams, at + 1) - due_by(waiting, owed_grams, at)
  }

  var expected = List<Expected>(), left = owed_grams
  for done, delivery in waiting {
    invariant expected.size == done
    invariant if done == 0 { left == owed_grams } else { left <= 0 }
    invariant expected.sum(each => each.grams) + left
      == waiting[..done].sum(each => each.planned_grams) + owed_grams
    invariant if left < 0 { expected.sum(each => each.grams) == 0 }

    grams = max(delivery.planned_grams + left, 0)
    left -= grams - delivery.planned_grams
    expected.push(Expected { id: delivery.id, due_on: delivery.due_on, grams })
  }

  expected
}

// A giver has all of its rice back by the delivery that it was counting on, even if it's in debt or
// there are empty ones before that. No later one brings any of it again.
pub proof fn a_gift_is_made_up_once(
  waiting: [Scheduled],
  owed_grams: Int,
  given: Grams,
  next: Size,
) {
  require next < waiting.size and owed_grams + given <= Int.max_value()
  require adjust(waiting, owed_grams)[next].grams > 0

  spec before = adjust(waiting, owed_grams)
  spec after = adjust(waiting, owed_grams + given)
  claim after[..next + 1].sum(each => each.grams)
    == before[..next + 1].sum(each => each.grams) + given
  claim every later in next + 1..waiting.size { after[later].grams == before[later].grams }
}

// The district has just as much to send after a transfer, if the receiver's deliveries can repay
// it.
pub proof fn a_transfer_adds_nothing_to_send(
  to_giver: [Scheduled],
  giver_owed: Int,
  to_receiver: [Scheduled],
  receiver_owed: Int,
  given: Grams,
) {
  require giver_owed + given <= Int.max_value() and receiver_owed - given >= Int.min_value()
  require to_send(to_giver, giver_owed) > 0 and given <= to_send(to_receiver, receiver_owed)

  claim to_send(to_giver, giver_owed + given) + to_send(to_receiver, receiver_owed - given)
    == to_send(to_giver, giver_owed) + to_send(to_receiver, receiver_owed)
}

spec fn to_send(waiting: [Scheduled], owed_grams: Int) -> Int {
  adjust(waiting, owed_grams).sum(each => each.grams)
}

// Once a delivery has come, in any order, no other brings its make-up again or repays its debt
// again. That goes for an empty one that's closed, too. `rest` is the others, and `owed_after` is
// what `Books.receive_delivery` leaves.
pub proof fn an_arrival_changes_no_other(
  waiting: [Scheduled],
  owed_grams: Int,
  arrived: Size,
  rest: [Scheduled],
  owed_after: Int,
) {
  require arrived < waiting.size and rest == waiting[..arrived] + waiting[arrived + 1..]
  require owed_after
    == owed_grams + waiting[arrived].planned_grams - adjust(waiting, owed_grams)[arrived].grams

  claim every at, each in adjust(rest, owed_after) {
    each == adjust(waiting, owed_grams)[if at < arrived { at } else { at + 1 }]
  }

  spec grams = adjust(waiting, owed_grams)[arrived].grams
  prove every count in 0..=rest.size {
    due_by(rest, owed_after, count)
      == if count <= arrived {
        due_by(waiting, owed_grams, count)
      } else {
        due_by(waiting, owed_grams, count + 1) - grams
      }
  } by {
    due_without(waiting, owed_grams, arrived, count)
  }
}

proof fn due_without(waiting: [Scheduled], owed_grams: Int, arrived: Int, count: Int) {
  require 0 <= arrived < waiting.size and 0 <= count < waiting.size

  spec grams = due_by(waiting, owed_grams, arrived + 1) - due_by(waiting, owed_grams, arrived)
  spec rest = waiting[..arrived] + waiting[arrived + 1..]
  claim due_by(rest, owed_grams + waiting[arrived].planned_grams - grams, count)
    == if count <= arrived {
      due_by(waiting, owed_grams, count)
    } else {
      due_by(waiting, owed_grams, count + 1) - grams
    }
}
