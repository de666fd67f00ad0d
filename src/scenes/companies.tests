import keys { KeyChecks }
import server/scenarios { anonymous }
import ./desk { add_company, agent, with_server }

with scenarios
with Keys, KeyChecks = desk.fake_keys()

test "an agent adds a company, which needs a name" {
  with_server(() => {
    expect add_company("Acme") != add_company("Globex")
    expect agent().post("/companies", `{"name":" "}`).status() == 400
    expect anonymous().post("/companies", `{"name":"Acme"}`).status() == 401
  })
}
