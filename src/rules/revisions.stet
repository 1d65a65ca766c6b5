// How a round's result replaces the proposals that were open.
import ./rice { Grams }
import ./transfer { Transfer }

// Who is asked to give how much to whom, by the ids of the schools.
pub data Terms { giver_id: Int, receiver_id: Int, grams: Grams }

fn terms_of(transfer: Transfer) -> Terms {
  Terms { giver_id: transfer.giver_id, receiver_id: transfer.receiver_id, grams: transfer.grams }
}

pub data Revision { withdrawn_ids: List<Int>, added: List<Terms> }

spec fn is_first_match(open: [Transfer], at: Int, shares: [Terms]) -> Bool {
  0 <= at < open.size
    and shares.has(terms_of(open[at]))
    and every earlier in 0..at { terms_of(open[earlier]) != terms_of(open[at]) }
}

// Returns the changes that leave just `shares` open. `open` has the oldest first.
pub fn revise(open: [Transfer], shares: [Terms]) -> Revision {
  // The oldest proposal that matches a share keeps its id, and every other is withdrawn.
  claim every at, each in open {
    is_first_match(open, at, shares) or result.withdrawn_ids.has(each.id)
  }

  claim every id in result.withdrawn_ids {
    any at in 0..open.size { open[at].id == id and not is_first_match(open, at, shares) }
  }

  // The shares that had no match are added, in the order that they were served.
  claim result.added == shares.filter(share => not open.any(each => terms_of(each) == share))

  var unmatched = Set.of(shares), withdrawn_ids = List<Int>()
  for done, each in open {
    invariant every terms: Terms {
      unmatched.has(terms)
        == (shares.has(terms) and every earlier in 0..done { terms_of(open[earlier]) != terms })
    }

    if not unmatched.swap_remove(terms_of(each)) { withdrawn_ids.push(each.id) }
  }

  Revision { withdrawn_ids, added: shares.filter(share => unmatched.has(share)) }
}
