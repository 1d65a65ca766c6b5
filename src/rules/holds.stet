// Which open proposals are on hold, between one round and the next.
import ./kitchen { Kitchen }
import ./rice { Grams }
import ./transfer { Transfer }

// A kitchen, and its part in the proposals that are already open.
pub data Party { kitchen: Kitchen, asked_grams: Grams, offered_grams: Grams }

// What its deliveries would still bring, after repaying all that it has been offered.
fn Party.left_after_offers(self) -> Int {
  @kitchen.deliveries.sum(each => each.grams) - @offered_grams
}

// A proposal can go stale, as when the giver's own delivery slips or the receiver's arrives.
fn still_stands(giver: Party, receiver: Party) -> Bool {
  claim if result and giver.asked_grams > 0 { giver.kitchen.lasts_without(giver.asked_grams) }

  giver.asked_grams <= giver.kitchen.spare()
    and receiver.kitchen.gap() > 0
    and receiver.left_after_offers() >= 0
}

spec fn Party.objects_to(self, proposal: Transfer) -> Bool {
  (@kitchen.school == proposal.giver_id and not @kitchen.lasts_without(@asked_grams))
    or (@kitchen.school == proposal.receiver_id
      and (@kitchen.gap() == 0 or not @kitchen.can_repay(@offered_grams)))
}

// Returns the ids of the proposals that no longer stand. `parties` has to have all of their
// schools.
pub fn stale(parties: [Party], proposals: [Transfer]) -> List<Int> {
  // Any other is from a giver that can spare all it has been asked for, to a school that has a gap
  // and can repay all it has been offered.
  claim every each in proposals {
    result.has(each.id)
      or ((any giver in parties {
        giver.kitchen.school == each.giver_id
          and (giver.asked_grams == 0 or giver.kitchen.lasts_without(giver.asked_grams))
      })
        and (any receiver in parties {
          receiver.kitchen.school == each.receiver_id
            and receiver.kitchen.gap() > 0
            and receiver.kitchen.can_repay(receiver.offered_grams)
        }))
  }

  // And none is held without one of those reasons.
  claim every id in result {
    any each in proposals {
      each.id == id and any party in parties { party.objects_to(each) }
    }
  }

  var position = Map<Int, Size>()
  for at, party in parties {
    invariant every school, found in position {
      found < parties.size and parties[found].kitchen.school == school
    }

    position[party.kitchen.school] = at
  }

  var ids = List<Int>()
  for each in proposals {
    if not still_stands(parties[position[each.giver_id]], parties[position[each.receiver_id]]) {
      ids.push(each.id)
    }
  }

  ids
}
