import keys { KeyChecks }
import server/scenarios
import ./scenes { by_age, district, is_refused, school_details, with_portions, with_server }

with scenarios, Keys, KeyChecks = scenes.test_keys()

test "the district adds a school and changes its roll" {
  with_portions(() => {
    id = district().post("/schools", school_details("Aluva")).int_at("id")
    expect district().put("/schools/{id}", school_details("Aluva", children: 120)).status() == 204
    expect district().put("/schools/{id + 1}", school_details("Kalady")).status() == 404

    listed = district().get("/schools")
    expect listed.int_at("items.size") == 1
    expect listed.json_at("items.0.roll") == by_age(0, 120, 0)
    expect listed.text_at("items.0.joined_on") == "2027-03-01"
  })
}

test "a school needs portions, a place on the globe and a roll that could be real" {
  with_server(() => {
    expect district().put("/portions/2027-03-02", by_age(50, 100, 150)).status() == 204
    expect is_refused(district().post("/schools", school_details("Aluva")), "no_portions")
    expect district().post("/schools", school_details("Aluva", km_north: 9_000)).status() == 400
    expect district().post("/schools", school_details("Aluva", children: -1)).status() == 400
  })
}
