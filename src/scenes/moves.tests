import json
import keys { KeyChecks }
import server/scenarios
import ./desk {
  Deal, acquisition, add_administrator, add_contact, add_customer, add_person, agent, appoint,
  closed_ticket, company_of, contacts, ids, open_ticket, preview, refusal, release, set_contract,
  spin_off, ticket_ids, with_server,
}

with scenarios
with Keys, KeyChecks = desk.fake_keys()

test "a preview shows who would gain or lose support, and changes nothing" {
  with_server(() => {
    (acme, globex) = (add_customer("acme.com", 2), add_customer("globex.com", 1))
    (ann, bo) = (add_contact("ann@acme.com", acme), add_contact("bo@acme.com", acme))
    cy = add_person("cy@acme.com")
    expect appoint(cy, acme).status() == 201
    (_, open) = (closed_ticket(ann), open_ticket(bo))

    short = preview(acquisition("acme.com", globex))
    expect short.int_at("from_company_id") == acme and short.int_at("to_company_id") == globex
    expect ids(short, "rehomed") == [ann, bo, cy] and ids(short, "named_contacts") == [bo]
    expect ids(short, "lose_support") == [ann] and ids(short, "gain_support").is_empty()
    expect ids(short, "lose_administration") == [cy]
    expect ticket_ids(short, "tickets_following") == [open]
    expect ticket_ids(short, "tickets_staying").is_empty()

    expect set_contract(globex, 5).status() == 204
    spare = preview(acquisition("acme.com", globex))
    expect spare.text_at("gain_support.0.email") == "cy@acme.com"
    expect ids(spare, "gain_support") == [cy] and ids(spare, "lose_support").is_empty()

    expect company_of(ann) == acme and contacts(acme) == [ann, bo]
    expect agent().get("/tickets/{open}").int_at("company_id") == acme
  })
}

test "what isn't a move is refused" {
  with_server(() => {
    (acme, globex) = (add_customer("acme.com", 1), add_customer("globex.com", 1))
    closed = closed_ticket(add_contact("ann@acme.com", acme))
    expect refusal(preview(acquisition("other.com", acme))) == "409 not_verified"
    expect refusal(preview(acquisition("gmail.com", acme))) == "409 not_verified"
    expect refusal(preview(release("eu.acme.com"))) == "409 not_verified"
    expect refusal(preview(spin_off("eu.acme.com", acme))) == "409 already_there"
    expect preview(acquisition("acme.com", 99)).status() == 404

    deal = acquisition("acme.com", globex)
    expect preview(Deal { ..copy deal, to_company_id: none }).status() == 400
    expect preview(Deal { ..copy deal, kind: "release" }).status() == 400
    expect refusal(preview(Deal { ..copy deal, hold_back: [closed] })) == "409 unaffected_ticket"
    expect add_administrator("gil", globex).post("/moves/preview", json.encode(deal)).status()
      == 403
  })
}
