// What a school's people are sent mustn't depend on the records of a school that it has no transfer
// with, even through a count, an id or a refusal. So each test plays a scene in two worlds, where
// only those records differ, and compares the replies. server/two_worlds would find the routes by
// itself, but it tries every pair of words as a period, which takes more than ten minutes here. So
// add any new route of a school's to `look_around` or `keep_records`.
import keys { KeyChecks }
import server/scenarios { Reply, move_clock }
import ./rules/examples { march }
import ./scenes {
  Pair, School, add_pair, add_school, ask_for_proposals, by_age, district, post_run, school_details,
  set_mark, with_portions,
}

with scenarios, Keys, KeyChecks = scenes.test_keys()

// `scene` is told whether this is the world with the hidden records, and returns what was seen.
fn expect_same_in_both_worlds(scene: fn(Bool) -> List<Reply>) {
  var worlds = List<List<(Int, Text)>>()
  for is_busy in [false, true] {
    with_portions(() => worlds.push(scene(is_busy).map(reply => (reply.status(), reply.body))))
  }

  expect worlds[0].size == worlds[1].size
  for at, seen in worlds[0] { expect seen == worlds[1][at] }
}

// Every read that a school's people have, and those that they're refused, of each of `schools`.
fn look_around(own: School, schools: [School]) -> List<Reply> {
  period = "from={march(1)}&through={march(14)}"
  parts = ["", "/outlook", "/calendar?{period}", "/days?{period}", "/transfers?state=proposed"]
  var paths: List<Text> = ["/portions", "/schools", "/outlook", "/transfers", "/review", "/totals"]
  for school in schools {
    for part in parts { paths.push("{school.path}{part}") }
    for list in ["receipts", "deliveries", "transfers"] {
      paths.append(["{school.path}/{list}", "{school.path}/{list}?limit=1"])
    }
  }

  paths.flat_map(path => [own.cook.get(path), own.teacher.get(path)])
}

// Makes each kind of record, on the 3rd.
fn keep_records(school: School) -> List<Reply> {
  delivery = school.schedule(3, 70_000)
  _ = school.cover(20, through: 27)
  expect post_run(28, 61, school_ids: [school.id]).status() == 201
  mistake = school.receive(3, 1_000)
  replies = [
    school.receive(3, 69_000, delivery),
    school.take_back(mistake.int_at("id")),
    school.serve(2, by_age(7, 140, 9)),
    school.cook_rice(2, 31_000),
    school.lose_rice(3, 2_000),
  ]
  expect replies.all(reply => reply.status() < 300)
  [mistake] + replies
}

// Names ids that are in use in only one of the worlds, or in neither.
fn guess_ids(own: School, other: School) -> List<Reply> {
  ids = List.filled_by(12, n => n).flat_map(n => [n, other.id * 1_000_000_000 + n])
  ids.flat_map(id => [own.receive(3, 1, id), own.take_back(id)])
}

test "a school can't tell what records the others have" {
  set_time_limit(5m)
  expect_same_in_both_worlds(is_busy => {
    Pair { aluva, kalady, .. } = add_pair()
    (near, giver, receiver) = (add_school("Near", 6), add_school("G", 50), add_school("R", 50))
    _ = giver.receive(1, 500_000)
    _ = giver.schedule(8, 200_000)
    _ = receiver.schedule(if is_busy { 8 } else { 5 }, 200_000)

    // Transfers are numbered across the district, so both worlds have the same two. The far one
    // comes first, since its receiver has nothing.
    expect ask_for_proposals().int_at("proposed") == 2
    (hidden, own) = (1, 2)
    move_clock(48h)
    if is_busy {
      expect giver.take_step(hidden, "send").status() == 204
      for school in [near, giver, receiver] {
        _ = district().put(school.path, school_details("Renamed", 5, children: 130))
        _ = set_mark(4, 5, "closed", school.id)
        _ = keep_records(school)
      }
    }

    var seen = look_around(aluva, [aluva, near, receiver]) + look_around(kalady, [kalady, giver])
    for step in ["send", "decline", "receive"] { seen.push(kalady.take_step(hidden, step)) }
    steps = [kalady.take_step(own, "send"), aluva.take_step(own, "receive")]
    expect steps.all(reply => reply.status() == 204)
    seen += steps + [kalady.take_step(own, "decline")]
    for school in [aluva, kalady] {
      seen += keep_records(school) + guess_ids(school, near) + look_around(school, [school])
    }

    seen
  })
}

test "a school can't tell what becomes of another that borrows from the same giver" {
  set_time_limit(5m)
  expect_same_in_both_worlds(is_busy => {
    Pair { aluva, kalady, .. } = add_pair()
    other = add_school("Other", km_north: 6)
    _ = other.receive(1, 40_000)
    _ = other.schedule(5, 200_000)
    expect ask_for_proposals().int_at("proposed") == 2

    move_clock(48h)
    if is_busy {
      expect kalady.take_step(2, "send").status() == 204
      expect other.take_step(2, "receive").status() == 204
      _ = keep_records(other)
    }

    look_around(aluva, [aluva, kalady, other]) + keep_records(aluva) + look_around(aluva, [aluva])
  })
}
