// Which schools to ask for rice, and for how much.
import time { Date }
import ./kitchen { Kitchen }
import ./place { Place, km_between }
import ./rice { Grams }

// A kitchen, and its part in the proposals that are already open.
pub data Party {
  kitchen: Kitchen,
  place: Place,
  asked_grams: Grams = 0,
  offered_grams: Grams = 0,
  has_declined_today: Bool = false,
}

// The giver and the receiver are positions in the list of parties.
pub data Proposal { giver: Size, receiver: Size, grams: Grams }

// Proposals are in whole kilograms, so that nobody is sent across town for a handful.
const kilogram = 1_000

fn Party.can_give(self) -> Grams {
  claim every part in 1..=result { @kitchen.lasts_without(@asked_grams + part) }

  if @has_declined_today { return 0 }
  max(@kitchen.spare() - @asked_grams, 0) / kilogram * kilogram
}

fn Party.wants(self) -> Grams { max(@kitchen.gap() - @offered_grams, 0).round_up(kilogram) }

// A proposal can go stale, as when the giver's own delivery slips or the receiver's arrives.
pub fn still_stands(giver: Party, receiver: Party) -> Bool {
  claim if result and giver.asked_grams > 0 { giver.kitchen.lasts_without(giver.asked_grams) }

  giver.asked_grams <= giver.kitchen.spare() and receiver.kitchen.gap() > 0
}

spec fn asked_of(giver: Int, proposals: [Proposal]) -> Int {
  proposals.sum(proposal => if proposal.giver == giver { proposal.grams } else { 0 })
}

pub fn propose(parties: [Party], within_km: F64) -> List<Proposal> {
  // All that a school is asked for, now and before, leaves it enough until its own delivery.
  claim every at, party in parties {
    if asked_of(at, result) > 0 {
      party.kitchen.lasts_without(party.asked_grams + asked_of(at, result))
    }
  }

  share_out(parties, parties.map(party => party.can_give()), within_km)
}

// The school that will run out first is served first, from the nearest school outward.
fn share_out(parties: [Party], limits: [Grams], within_km: F64) -> List<Proposal> {
  claim every at, limit in limits { asked_of(at, result) <= limit }

  var left = copy limits, proposals = List<Proposal>()
  for receiver in by_urgency(parties) {
    var wanted = parties[receiver].wants()
    for giver in nearest_givers(parties, left, parties[receiver].place, within_km) {
      invariant every at, limit in limits { asked_of(at, proposals) + left[at] == limit }

      grams = min(wanted, left[giver])
      if grams == 0 { continue }
      proposals.push(Proposal { giver, receiver, grams })
      left[giver] -= grams
      wanted -= grams
    }
  }

  proposals
}

fn by_urgency(parties: [Party]) -> List<Size> {
  var short = List<(Date, Size)>()
  for at, party in parties {
    if party.wants() > 0 {
      short.push((party.kitchen.first_short_day() else panic("a gap means a short day"), at))
    }
  }

  short.sorted().map(((_, at)) => at)
}

fn nearest_givers(parties: [Party], left: [Grams], to: Place, within_km: F64) -> List<Size> {
  var near = List<(F64, Size)>()
  for at, party in parties {
    if left[at] == 0 { continue }
    km = km_between(party.place, to)
    if km <= within_km { near.push((km, at)) }
  }

  near.sorted_by(((km, _)) => km).map(((_, at)) => at)
}
