// Compares what the server shows with what the model says it should.
import time { Date }
import ../listings {
  Expected, ListedDelivery, ListedStop, ListedTransfer, Lunch, Outlook, Party, Reviewed, items,
  stops,
}
import ../rules/examples { march }
import ../scenes { date_at, district, get_run }
import ./acting { Walk }
import ./actions { Who }

fn modeled_outlook(walk: Walk, who: Who) -> Outlook {
  var unrecorded_days = List<Date>(), next_lunch: Lunch? = none
  for day in 1..=walk.model.today + 366 {
    grams = walk.model.lunch(who, day) else continue
    if day >= walk.model.today {
      next_lunch = Lunch { day: march(day), grams }
      break
    }

    unrecorded_days.push(march(day))
  }

  (covered, short) = walk.model.cover(who)
  Outlook {
    school_id: walk.schools[who].id,
    stock_grams: walk.model.stock(who),
    incoming_grams: walk.model.grams_to(who, [:sent]),
    owed_grams: walk.model.owed(who),
    unrecorded_days,
    next_lunch,
    last_covered_day: covered.map(day => march(day)),
    first_short_day: short.map(day => march(day)),
    next_delivery: walk.model.next_load(who)
      .map(load => Expected { id: load.id, due_on: march(load.due_on), grams: load.grams }),
    gap_grams: walk.model.gap(who),
    spare_grams: walk.model.spare(who),
  }
}

fn modeled_deliveries(walk: Walk, who: Who) -> List<ListedDelivery> {
  (records, loads) = (walk.model.schools[who], walk.model.loads(who))
  records.deliveries.reversed().map(each => ListedDelivery {
    id: each.id,
    due_on: march(each.due_on),
    planned_grams: each.planned,
    grams_to_send: loads.first_where(load => load.id == each.id)?.grams,
    received_grams: records.received(each),
  })
}

fn compare_school(edit walk: Walk, who: Who, take outlook: Outlook) {
  school = walk.schools[who]
  var deliveries = school.deliveries(), shown = outlook

  // The service hasn't closed these yet, and the model has.
  for edit each in deliveries {
    if each.grams_to_send == 0 and each.due_on < march(walk.model.today) {
      each = ListedDelivery { ..each, grams_to_send: none, received_grams: 0 }
      shown.owed_grams += each.planned_grams
      if each.planned_grams > 0 { walk.met.add("a debt that outran a delivery") }
    }
  }

  expect deliveries == modeled_deliveries(walk, who)
  expect shown == modeled_outlook(walk, who)
}

// The schools' own lists have been compared with the model already, so this compares with those.
fn compare_runs(walk: Walk) {
  if walk.model.runs.is_empty() { return }
  listed = walk.schools.flat_map(school => school.deliveries())
  for index, run in walk.model.runs {
    reply = get_run(index + 1)
    lines = run.stops.filter_map(((who, id)) => {
      listed.first_where(each => each.id == id).map(each => ListedStop {
        school_id: walk.schools[who].id,
        delivery_id: id,
        due_on: each.due_on,
        planned_grams: each.planned_grams,
        grams_to_send: each.grams_to_send,
        sacks: each.grams_to_send.map(grams => grams / run.sack),
        loose_grams: each.grams_to_send.map(grams => grams % run.sack),
        received_grams: each.received_grams,
      })
    })

    expect stops(reply) == lines
    expect reply.int_at("grams_to_send") == lines.sum(line => line.grams_to_send else 0)
    expect date_at(reply, "due_on") == march(run.due_on)
  }
}

fn modeled_transfer(walk: Walk, at: Int) -> ListedTransfer {
  each = walk.model.transfers[at]
  ListedTransfer {
    id: at + 1,
    giver: Party { id: walk.schools[each.giver].id },
    receiver: Party { id: walk.schools[each.receiver].id },
    grams: each.grams,
    state: if walk.model.is_on_hold(each) { "on_hold" } else { each.state.name },
    changed_on: march(each.changed_on),
  }
}

fn compare_transfers(walk: Walk) {
  listed = items<ListedTransfer>(district().get("/transfers?limit=200"))
  expect listed
    == List.filled_by(walk.model.transfers.size, at => modeled_transfer(walk, at)).reversed()

  // Whatever the model would have proposed, nobody is being asked for rice that they need.
  for who, school in walk.schools {
    asked = listed
      .filter(each => each.giver.id == school.id and each.state == "proposed")
      .sum(each => each.grams)
    if asked == 0 { continue }
    expect walk.model.next_load(who) is some(next)
      and next.due_on > walk.model.today
      and walk.model.stock(who) - asked >= walk.model.need(who, next.due_on)
  }

  // And the district has just what came in and wasn't used or lost.
  expect district().get("/totals").int_at("total_grams") == walk.model.schools.sum(
    each => each.receipts.sum(receipt => receipt.grams)
      - each.used.values().sum()
      - each.lost.values().sum()
  )
}

pub fn compare(edit walk: Walk) {
  compare_transfers(walk)
  outlooks = items<Outlook>(district().get("/outlook"))
  for who in 0..walk.schools.size { compare_school(edit walk, who, outlooks[who]) }
  compare_runs(walk)

  expect items<Reviewed>(district().get("/review"))
    == walk.model.review().map(((day, who, above_allowance_grams, lost_grams)) => Reviewed {
      day: march(day),
      school_id: walk.schools[who].id,
      above_allowance_grams,
      lost_grams,
    })
}
