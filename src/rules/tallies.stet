// Adds up the open proposals for each school.
import ./rice { Grams }
import ./transfer { Transfer }

// The rice in open proposals, by the id of the school.
pub data Tally { asked: Map<Int, Grams> = Map(), offered: Map<Int, Grams> = Map() }

pub spec fn open_from(giver: Int, transfers: [Transfer]) -> Int {
  transfers.sum(each => if each.state == :proposed and each.giver_id == giver {
    each.grams
  } else {
    0
  })
}

pub spec fn open_to(receiver: Int, transfers: [Transfer]) -> Int {
  transfers.sum(each => if each.state == :proposed and each.receiver_id == receiver {
    each.grams
  } else {
    0
  })
}

pub fn tally(transfers: [Transfer]) -> Tally {
  claim every school: Int {
    (result.asked.get(school) else 0) == open_from(school, transfers)
      and (result.offered.get(school) else 0) == open_to(school, transfers)
  }

  var open = Tally {}
  for done, each in transfers {
    invariant every school: Int {
      (open.asked.get(school) else 0) == open_from(school, transfers[..done])
        and (open.offered.get(school) else 0) == open_to(school, transfers[..done])
    }

    if each.state != :proposed { continue }
    open.asked.get_or_insert(each.giver_id, 0) += each.grams
    open.offered.get_or_insert(each.receiver_id, 0) += each.grams
  }

  open
}
