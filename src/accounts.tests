import keys { KeyChecks }
import server/scenarios
import ./scenes { add_school, by_age, district, with_portions, with_token }

with scenarios, Keys, KeyChecks = scenes.test_keys()

test "a school's people see their own school and no other" {
  with_portions(() => {
    (aluva, kalady) = (add_school("Aluva"), add_school("Kalady"))
    for person in [aluva.cook, aluva.teacher] {
      expect person.get(aluva.path).text_at("name") == "Aluva"
      expect person.get(kalady.path).status() == 404
      expect person.get("/portions").status() == 200
      expect person.put("/portions/2027-03-02", by_age(1, 1, 1)).status() == 403
    }

    expect district().get(kalady.path).text_at("name") == "Kalady"
    expect district().get("/schools/99").status() == 404
  })
}

test "only the district hands out tokens, and a token ends when it's replaced or revoked" {
  with_portions(() => {
    aluva = add_school("Aluva")
    expect aluva.cook.post("/accounts/1/token", "").status() == 403
    expect district().post("/accounts/1/token", "").status() == 201
    expect district().delete("/accounts/2/token").status() == 204
    expect aluva.cook.get(aluva.path).status() == 401
    expect aluva.teacher.get(aluva.path).status() == 401
    expect district().get("/accounts").json_at("items.1.has_token") == "false"
  })
}

test "cooks and teachers belong to a school, and the district's people to none" {
  with_portions(() => {
    expect district().post("/accounts", `{"name":"A","role":"cook"}`).status() == 400
    expect district().post("/accounts", `{"name":"A","role":"cook","school_id":9}`).status() == 404
    expect district().post("/accounts", `{"name":"A","role":"district","school_id":9}`).status()
      == 400

    id = district().post("/accounts", `{"name":"Officer","role":"district"}`).int_at("id")
    officer = with_token("officer", district().post("/accounts/{id}/token", "").text_at("token"))
    expect officer.get("/schools").status() == 200
  })
}
