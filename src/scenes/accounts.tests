// What an administrator's account is for, and who can have one. tokens.tests has signing in.
import keys { KeyChecks }
import server/scenarios
import ./desk {
  add_administrator, add_company, add_person, agent, appoint, file_claim, give_domain, log_in,
  place, refusal, verify, with_server,
}

with scenarios
with Keys, KeyChecks = desk.fake_keys()

test "an administrator claims domains for their own company, and can't verify them" {
  with_server(() => {
    (acme, globex) = (add_company("Acme"), add_company("Globex"))
    (ann, gil) = (add_administrator("ann", acme), add_administrator("gil", globex))
    expect file_claim(ann, globex, "acme.com").status() == 404

    id = file_claim(ann, acme, "acme.com").int_at("id")
    expect ann.post("/claims/{id}/verify", "").status() == 403
    expect gil.delete("/claims/{id}").status() == 404
    expect verify(id).status() == 200

    for list in ["/claims", "/domains", "/people"] {
      expect ann.get("{list}?company_id={acme}").int_at("items.size") == 1
      expect gil.get("{list}?company_id={acme}").int_at("items.size") == 0
    }

    expect gil.get("/companies").int_at("items.size") == 1
    expect gil.get("/companies/{acme}").status() == 404

    // Nothing tells Globex that the domain is taken.
    expect file_claim(gil, globex, "acme.com").text_at("status") == "pending"
  })
}

test "an administrator is one of the company's people, and stops when they leave" {
  with_server(() => {
    (acme, globex) = (add_company("Acme"), add_company("Globex"))
    give_domain(acme, "acme.com")
    person = add_person("ann@acme.com")
    expect refusal(appoint(person, globex)) == "409 not_a_member"
    ann = log_in("ann", appoint(person, acme).int_at("id"))
    expect refusal(appoint(person, acme)) == "409 already_administrator"

    expect place(person, acme).status() == 200
    expect ann.get("/people").status() == 200
    expect place(person, globex).status() == 200
    expect ann.get("/people").status() == 401
    expect agent().delete("/people/{person}/placement").status() == 200
    expect ann.get("/people").status() == 401
  })
}
