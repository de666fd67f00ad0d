import keys { KeyChecks }
import tasks
import server/scenarios
import ./desk {
  add_company, add_person, agent, company_of, file_claim, give_domain, place, refusal, verify,
  with_server,
}

with scenarios
with Keys, KeyChecks = desk.fake_keys()

test "people join a company when its domain is verified, and not when it's claimed" {
  with_server(() => {
    acme = add_company("Acme")
    (ann, bo) = (add_person("ann@eu.acme.com"), add_person("bo@notacme.com"))
    id = file_claim(agent(), acme, "acme.com").int_at("id")
    expect company_of(ann) is none

    expect verify(id).status() == 200
    expect company_of(ann) == acme and company_of(bo) is none
    expect company_of(add_person("Cy@ACME.com")) == acme
    expect agent().get("/people?company_id={acme}").int_at("items.size") == 2
    expect refusal(agent().post("/people", `{"email":"cy@acme.com","name":"Cy"}`))
      == "409 email_taken"
  })
}

test "verifying a parent domain leaves a subdomain's people where they are" {
  with_server(() => {
    (acme, labs) = (add_company("Acme"), add_company("Labs"))
    (ann, bo) = (add_person("ann@acme.com"), add_person("bo@eu.labs.acme.com"))
    give_domain(labs, "labs.acme.com")
    give_domain(acme, "acme.com")
    expect company_of(ann) == acme and company_of(bo) == labs
    expect company_of(add_person("cy@labs.acme.com")) == labs
  })
}

test "a placement by hand holds until an agent ends it" {
  with_server(() => {
    (acme, advisers) = (add_company("Acme"), add_company("Advisers"))
    (cy, di) = (add_person("cy@advisers.com"), add_person("di@gmail.com"))
    for person in [cy, di] {
      expect place(person, acme).json_at("is_placed_by_hand") == "true"
    }

    give_domain(advisers, "advisers.com")
    expect company_of(cy) == acme and company_of(di) == acme
    expect place(cy, 99).status() == 404 and place(99, acme).status() == 404

    for person in [cy, di] {
      expect agent().delete("/people/{person}/placement").status() == 200
    }

    expect company_of(cy) == advisers and company_of(di) is none
  })
}

test "someone who is added while their domain is being verified isn't missed" {
  with_server(() => {
    acme = add_company("Acme")
    id = file_claim(agent(), acme, "acme.com").int_at("id")
    _ = tasks.map_index(5, i => if i == 2 {
      verify(id).status()
    } else {
      add_person("p{i}@acme.com")
    })

    expect agent().get("/people?company_id={acme}").int_at("items.size") == 4
  })
}
