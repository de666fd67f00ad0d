import keys { KeyChecks }
import tasks
import server/scenarios { wait }
import ./desk {
  add_administrator, add_agent, add_company, add_person, agent, appoint, file_claim, give_domain,
  log_in, place, refusal, verify, with_server, with_token,
}

with scenarios
with Keys, KeyChecks = desk.fake_keys()

test "a new token ends the last one, and removing an account ends them all" {
  with_server(() => {
    id = add_agent("Kim")
    (first, second) = (log_in("kim", id), log_in("kim", id))
    expect first.get("/accounts").status() == 401
    expect second.get("/accounts").text_at("items.1.name") == "Kim"
    expect refusal(second.delete("/accounts/1")) == "409 first_agent"
    expect refusal(second.post("/accounts/1/token", "")) == "409 first_agent"

    expect agent().delete("/accounts/{id}").status() == 204
    expect second.get("/accounts").status() == 401
  })
}

test "an administrator claims domains for their own company, and can't verify them" {
  with_server(() => {
    (acme, globex) = (add_company("Acme"), add_company("Globex"))
    (ann, gil) = (add_administrator("ann", acme), add_administrator("gil", globex))
    expect file_claim(ann, globex, "acme.com").status() == 404

    id = file_claim(ann, acme, "acme.com").int_at("id")
    expect ann.post("/claims/{id}/verify", "").status() == 403
    expect gil.delete("/claims/{id}").status() == 404
    expect verify(id).status() == 200

    for list in ["/claims", "/domains", "/people"] {
      expect ann.get("{list}?company_id={acme}").int_at("items.size") == 1
      expect gil.get("{list}?company_id={acme}").int_at("items.size") == 0
    }

    expect gil.get("/companies").int_at("items.size") == 1
    expect gil.get("/companies/{acme}").status() == 404

    // Nothing tells Globex that the domain is taken.
    expect file_claim(gil, globex, "acme.com").text_at("status") == "pending"
  })
}

test "an administrator is one of the company's people, and stops when they leave" {
  with_server(() => {
    (acme, globex) = (add_company("Acme"), add_company("Globex"))
    give_domain(acme, "acme.com")
    person = add_person("ann@acme.com")
    expect refusal(appoint(person, globex)) == "409 not_a_member"
    ann = log_in("ann", appoint(person, acme).int_at("id"))
    expect refusal(appoint(person, acme)) == "409 already_administrator"

    expect place(person, acme).status() == 200
    expect ann.get("/people").status() == 200
    expect place(person, globex).status() == 200
    expect ann.get("/people").status() == 401
    expect agent().delete("/people/{person}/placement").status() == 200
    expect ann.get("/people").status() == 401
  })
}

test "a token that's replaced during its own request can't take the account back" {
  with_server(() => {
    id = add_agent("Kim")
    thief = log_in("thief", id).with_slow_body(500ms)

    // The thief is signed in once their headers arrive, and Kim gets a new token before their body.
    replies = tasks.map_index(2, i => {
      if i == 0 { return thief.post("/accounts/{id}/token", "\{}") }

      wait(100ms)
      agent().post("/accounts/{id}/token", "")
    })

    expect replies[0].status() == 401
    expect with_token("kim", replies[1].text_at("token")).get("/accounts").status() == 200
  })
}

test "a write that's retried with a new token is still only done once" {
  with_server(() => {
    id = add_agent("Kim")
    companies = List.filled_by(2, _ => {
      kim = log_in("kim", id).with_header("idempotency-key", "add Acme")
      kim.post("/companies", `{"name":"Acme"}`).int_at("id")
    })

    expect companies == [1, 1]
  })
}
