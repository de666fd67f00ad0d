import keys { KeyChecks }
import tasks
import server/scenarios
import ./desk { add_company, agent, file_claim, give_domain, refusal, verify, with_server }

with scenarios
with Keys, KeyChecks = desk.fake_keys()

test "a domain is a company's once its claim is verified" {
  with_server(() => {
    acme = add_company("Acme")
    id = file_claim(agent(), acme, "Acme.COM.").int_at("id")
    expect refusal(file_claim(agent(), acme, "acme.com")) == "409 already_claimed"
    expect agent().get("/claims?status=pending").text_at("items.0.domain") == "acme.com"
    expect agent().get("/domains").int_at("items.size") == 0

    expect verify(id).text_at("status") == "verified"
    expect agent().get("/claims?status=pending").int_at("items.size") == 0
    expect agent().get("/domains?company_id={acme}").text_at("items.0.name") == "acme.com"
    expect refusal(verify(id)) == "409 decided"
    expect refusal(agent().delete("/claims/{id}")) == "409 decided"
    expect refusal(file_claim(agent(), acme, "acme.com")) == "409 already_verified"
    expect file_claim(agent(), acme + 1, "other.com").status() == 404
  })
}

test "a rejected or withdrawn claim can't be verified, but can be made again" {
  with_server(() => {
    acme = add_company("Acme")
    first = file_claim(agent(), acme, "acme.com").int_at("id")
    expect agent().post("/claims/{first}/reject", "").text_at("status") == "rejected"
    expect refusal(verify(first)) == "409 decided"

    second = file_claim(agent(), acme, "acme.com").int_at("id")
    expect agent().delete("/claims/{second}").status() == 204
    expect verify(second).status() == 404
  })
}

test "verifying doesn't take a domain, or part of one, from another company" {
  with_server(() => {
    (acme, globex) = (add_company("Acme"), add_company("Globex"))
    give_domain(acme, "eu.acme.com")
    give_domain(acme, "de.eu.acme.com")
    for domain in ["eu.acme.com", "fr.eu.acme.com"] {
      expect refusal(verify(file_claim(agent(), globex, domain).int_at("id"))) == "409 needs_move"
    }

    give_domain(globex, "acme.com")
  })
}

test "when two claims on a domain are verified at once, only one company gets it" {
  with_server(() => {
    ids = ["Acme", "Globex"].map(
      name => file_claim(agent(), add_company(name), "acme.com").int_at("id")
    )
    statuses = tasks.map_index(2, i => verify(ids[i]).status())
    expect statuses.sorted() == [200, 409]
  })
}
