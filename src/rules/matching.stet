// Which schools to ask for rice, and for how much.
import time { Date }
import ./kitchen { Kitchen }
import ./place { Place, km_between }
import ./rice { Grams }
import ./transfer { Transfer }

// A kitchen, and its part in the proposals that are already open.
pub data Party {
  kitchen: Kitchen,
  place: Place,
  asked_grams: Grams = 0,
  offered_grams: Grams = 0,
  has_declined_today: Bool = false,
}

// The rice in open proposals, by the id of the school.
pub data Tally { asked: Map<Int, Grams> = Map(), offered: Map<Int, Grams> = Map() }

pub spec fn open_from(giver: Int, transfers: [Transfer]) -> Int {
  transfers.sum(each => if each.state == :proposed and each.giver_id == giver {
    each.grams
  } else {
    0
  })
}

pub spec fn open_to(receiver: Int, transfers: [Transfer]) -> Int {
  transfers.sum(each => if each.state == :proposed and each.receiver_id == receiver {
    each.grams
  } else {
    0
  })
}

pub fn tally(transfers: [Transfer]) -> Tally {
  claim every school: Int {
    (result.asked.get(school) else 0) == open_from(school, transfers)
      and (result.offered.get(school) else 0) == open_to(school, transfers)
  }

  var open = Tally {}
  for done, each in transfers {
    invariant every school: Int {
      (open.asked.get(school) else 0) == open_from(school, transfers[..done])
        and (open.offered.get(school) else 0) == open_to(school, transfers[..done])
    }

    if each.state != :proposed { continue }
    open.asked.get_or_insert(each.giver_id, 0) += each.grams
    open.offered.get_or_insert(each.receiver_id, 0) += each.grams
  }

  open
}

// The giver and the receiver are positions in the list of parties.
pub data Proposal { giver: Size, receiver: Size, grams: Grams }

// Proposals are in whole kilograms, so that nobody is sent across town for a handful.
const kilogram = 1_000

fn Party.can_give(self) -> Grams {
  claim every part in 1..=result { @kitchen.lasts_without(@asked_grams + part) }

  if @has_declined_today { return 0 }
  max(@kitchen.spare() - @asked_grams, 0) / kilogram * kilogram
}

// What its deliveries would still bring, after repaying all that it has been offered.
fn Party.credit(self) -> Int { @kitchen.deliveries.sum(each => each.grams) - @offered_grams }

fn Party.wants(self) -> Grams {
  lacking = max(@kitchen.gap() - @offered_grams, 0).round_up(kilogram)
  min(lacking, max(@credit(), 0) / kilogram * kilogram)
}

// A proposal can go stale, as when the giver's own delivery slips or the receiver's arrives.
fn still_stands(giver: Party, receiver: Party) -> Bool {
  claim if result and giver.asked_grams > 0 { giver.kitchen.lasts_without(giver.asked_grams) }

  giver.asked_grams <= giver.kitchen.spare()
    and receiver.kitchen.gap() > 0
    and receiver.credit() >= 0
}

spec fn Party.objects_to(self, proposal: Transfer) -> Bool {
  (@kitchen.school == proposal.giver_id and not @kitchen.lasts_without(@asked_grams))
    or (@kitchen.school == proposal.receiver_id
      and (@kitchen.gap() == 0 or not @kitchen.can_repay(@offered_grams)))
}

// Returns the ids of the proposals that no longer stand. `parties` has to have all of their
// schools.
pub fn stale(parties: [Party], proposals: [Transfer]) -> List<Int> {
  // Any other is from a giver that can spare all it has been asked for, to a school that has a gap
  // and can repay all it has been offered.
  claim every each in proposals {
    result.has(each.id)
      or ((any giver in parties {
        giver.kitchen.school == each.giver_id
          and (giver.asked_grams == 0 or giver.kitchen.lasts_without(giver.asked_grams))
      })
        and (any receiver in parties {
          receiver.kitchen.school == each.receiver_id
            and receiver.kitchen.gap() > 0
            and receiver.kitchen.can_repay(receiver.offered_grams)
        }))
  }

  // And none is held without one of those reasons.
  claim every id in result {
    any each in proposals {
      each.id == id and any party in parties { party.objects_to(each) }
    }
  }

  var position = Map<Int, Size>()
  for at, party in parties {
    invariant every school, found in position {
      found < parties.size and parties[found].kitchen.school == school
    }

    position[party.kitchen.school] = at
  }

  var ids = List<Int>()
  for each in proposals {
    if not still_stands(parties[position[each.giver_id]], parties[position[each.receiver_id]]) {
      ids.push(each.id)
    }
  }

  ids
}

// A gap can shrink after it has been bridged. Returns the proposals cut down to fit, the last ones
// first. `gaps` goes by the id of the school, and has to have all of their receivers.
pub fn trim(proposals: [Transfer], gaps: Map<Int, Grams>) -> List<Transfer> {
  // No giver is asked for more than before.
  claim result.size == proposals.size
  claim every at, each in result {
    each.grams <= proposals[at].grams and each == Transfer { ..proposals[at], grams: each.grams }
  }

  // Each school is left with all that it was offered, up to its gap, rounded up.
  claim every school, gap in gaps {
    open_to(school, result) == min(open_to(school, proposals), (gap + 999) / 1_000 * 1_000)
  }

  var trimmed = List<Transfer>(), kept = Map<Int, Grams>()
  for done, each in proposals {
    invariant every school, gap in gaps {
      (kept.get(school) else 0) == open_to(school, trimmed)
        and open_to(school, trimmed)
          == min(open_to(school, proposals[..done]), (gap + 999) / 1_000 * 1_000)
    }

    var grams = each.grams
    if each.state == :proposed {
      edit so_far = kept.get_or_insert(each.receiver_id, 0)
      grams = min(grams, gaps[each.receiver_id].round_up(kilogram) - so_far)
      so_far += grams
    }

    trimmed.push(Transfer { ..each, grams })
  }

  trimmed
}

spec fn asked_of(giver: Int, proposals: [Proposal]) -> Int {
  proposals.sum(proposal => if proposal.giver == giver { proposal.grams } else { 0 })
}

spec fn offered_to(receiver: Int, proposals: [Proposal]) -> Int {
  proposals.sum(proposal => if proposal.receiver == receiver { proposal.grams } else { 0 })
}

// What's left of a school's gap after the proposals that are already open.
spec fn Party.lacks(self) -> Int { max(@kitchen.gap() - @offered_grams, 0) }

spec fn are_near(parties: [Party], giver: Int, receiver: Int, within_km: F64) -> Bool {
  0 <= giver < parties.size
    and 0 <= receiver < parties.size
    and km_between(parties[giver].place, parties[receiver].place) <= within_km
}

pub fn propose(parties: [Party], within_km: F64) -> List<Proposal> {
  // All that a school is asked for, now and before, leaves it enough until its own delivery.
  claim every at, party in parties {
    if asked_of(at, result) > 0 {
      party.kitchen.lasts_without(party.asked_grams + asked_of(at, result))
    }
  }

  // All that a school is offered, now and before, can be taken off its own deliveries.
  claim every at, party in parties {
    if offered_to(at, result) > 0 {
      party.kitchen.can_repay(party.offered_grams + offered_to(at, result))
    }
  }

  // Rice goes to another school, which is nearby and has a gap, from one that hasn't just declined.
  claim every each in result {
    each.giver != each.receiver
      and are_near(parties, each.giver, each.receiver, within_km)
      and parties[each.receiver].lacks() > 0
      and not parties[each.giver].has_declined_today
  }

  // It's in whole kilograms, and no school is offered more than its gap, rounded up.
  claim every each in result { each.grams > 0 and each.grams % 1_000 == 0 }
  claim every at, party in parties { offered_to(at, result) < party.lacks() + 1_000 }

  // A gap is only left open once no nearby school has a kilogram more to spare, or the school
  // couldn't repay another.
  claim every receiver in 0..parties.size {
    every giver in 0..parties.size {
      if offered_to(receiver, result) < parties[receiver].lacks()
          and parties[receiver].kitchen.can_repay(
            parties[receiver].offered_grams + offered_to(receiver, result) + 1_000
          )
          and are_near(parties, giver, receiver, within_km)
          and not parties[giver].has_declined_today {
        parties[giver].kitchen.spare() - parties[giver].asked_grams - asked_of(giver, result)
          < 1_000
      }
    }
  }

  limits = parties.map(party => party.can_give())
  share_out(parties, limits, parties.map(party => party.wants()), within_km)
}

// The school that will run out first is served first, from the nearest school outward.
fn share_out(parties: [Party], limits: [Grams], wants: [Grams], within_km: F64) -> List<Proposal> {
  proved require limits.size == parties.size and wants.size == parties.size
  proved require every at, limit in limits { limit % kilogram == 0 and wants[at] % kilogram == 0 }
  claim every at, limit in limits { asked_of(at, result) <= limit }
  claim every at, want in wants { offered_to(at, result) <= want }
  claim every each in result { each.suits(parties, limits, wants, within_km) }
  claim every receiver, want in wants {
    every giver, limit in limits {
      if are_near(parties, giver, receiver, within_km) {
        offered_to(receiver, result) == want or asked_of(giver, result) == limit
      }
    }
  }

  var left = copy limits, wanted = copy wants, proposals = List<Proposal>()
  receivers = by_urgency(parties, wants)
  for served, receiver in receivers {
    invariant every earlier in receivers[..served] {
      every giver in 0..parties.size {
        if are_near(parties, giver, earlier, within_km) { wanted[earlier] == 0 or left[giver] == 0 }
      }
    }

    spec left_before = left
    spec wanted_before = wanted
    givers = nearest_givers(parties, left, parties[receiver].place, within_km)
    for tried, giver in givers {
      invariant every at in 0..parties.size {
        left[at] <= left_before[at] and wanted[at] <= wanted_before[at]
      }

      invariant every earlier in givers[..tried] {
        wanted[receiver] == 0 or (left.get(earlier) else 0) == 0
      }

      invariant every at, limit in limits { asked_of(at, proposals) + left[at] == limit }
      invariant every at, want in wants { offered_to(at, proposals) + wanted[at] == want }
      invariant every at, limit in limits { left[at] <= limit and left[at] % kilogram == 0 }
      invariant every at, want in wants { wanted[at] <= want and wanted[at] % kilogram == 0 }
      invariant every each in proposals { each.suits(parties, limits, wants, within_km) }

      grams = min(wanted[receiver], left[giver])
      if grams == 0 { continue }
      proposals.push(Proposal { giver, receiver, grams })
      left[giver] -= grams
      wanted[receiver] -= grams
    }
  }

  proposals
}

spec fn Proposal.suits(
  self,
  parties: [Party],
  limits: [Grams],
  wants: [Grams],
  within_km: F64,
) -> Bool {
  (limits.get(@giver) else 0) > 0
    and (wants.get(@receiver) else 0) > 0
    and are_near(parties, @giver, @receiver, within_km)
    and @grams > 0
    and @grams % kilogram == 0
}

fn by_urgency(parties: [Party], wants: [Grams]) -> List<Size> {
  proved require wants.size == parties.size
  claim every at in 0..parties.size {
    if wants[at] > 0 { result.has(at) }
  }

  var short = List<(Date, Size)>()
  for at, party in parties {
    invariant every earlier in 0..at {
      if wants[earlier] > 0 { short.any(each => each.1 == earlier) }
    }

    if wants[at] > 0 {
      short.push((party.kitchen.first_short_day() else panic("a gap means a short day"), at))
    }
  }

  short.sorted().map(((_, at)) => at)
}

fn nearest_givers(parties: [Party], left: [Grams], to: Place, within_km: F64) -> List<Size> {
  proved require left.size == parties.size
  claim every at in result {
    at < parties.size and km_between(parties[at].place, to) <= within_km
  }

  claim every at, party in parties {
    if left[at] > 0 and km_between(party.place, to) <= within_km { result.has(at) }
  }

  var near = List<(F64, Size)>()
  for at, party in parties {
    invariant every each in near {
      each.1 < parties.size and km_between(parties[each.1].place, to) <= within_km
    }

    invariant every earlier in 0..at {
      if left[earlier] > 0 and km_between(parties[earlier].place, to) <= within_km {
        near.any(each => each.1 == earlier)
      }
    }

    if left[at] == 0 { continue }
    km = km_between(party.place, to)
    if km <= within_km { near.push((km, at)) }
  }

  near.sorted_by(((km, _)) => km).map(((_, at)) => at)
}
