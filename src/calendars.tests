import json
import keys { KeyChecks }
import server/scenarios
import ./rules/examples { march }
import ./scenes { School, add_school, is_refused, set_mark, with_portions }

with scenarios, Keys, KeyChecks = scenes.test_keys()

fn has_lunch_on(school: School, days: [Int]) -> Bool {
  shown = school.cook.get("{school.path}/calendar?from={march(1)}&through={march(8)}")
  shown.json_at("lunch_days") == json.encode(days.map(day => march(day)))
}

test "a school's own marks come before the district's, and those before the usual week" {
  with_portions(() => {
    (aluva, kalady) = (add_school("Aluva"), add_school("Kalady"))
    expect has_lunch_on(aluva, [1, 2, 3, 4, 5, 8])

    expect set_mark(2, 3, "closed").status() == 204
    expect set_mark(6, 6, "open").status() == 204
    expect set_mark(3, 3, "open", aluva.id).status() == 204
    expect set_mark(5, 6, "closed", aluva.id).status() == 204
    expect has_lunch_on(aluva, [1, 3, 4, 8]) and has_lunch_on(kalady, [1, 4, 5, 6, 8])

    expect set_mark(1, 8, "usual").status() == 204
    expect has_lunch_on(aluva, [1, 2, 3, 4, 8]) and has_lunch_on(kalady, [1, 2, 3, 4, 5, 8])
  })
}

test "a mark is for a real school, and up to a year of days that aren't over" {
  with_portions(() => {
    expect is_refused(set_mark(0, 2, "closed"), "day_closed")
    expect set_mark(3, 2, "closed").status() == 400
    expect set_mark(1, 367, "closed").status() == 400
    expect set_mark(1, 366, "closed").status() == 204
    expect set_mark(1, 1, "closed", 9).status() == 404
  })
}
