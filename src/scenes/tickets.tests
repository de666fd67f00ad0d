import keys { KeyChecks }
import server/scenarios
import ./desk {
  add_administrator, add_contact, add_customer, add_person, agent, close, closed_ticket, ids,
  open_ticket, place, raise, refusal, set_contract, with_server,
}

with scenarios
with Keys, KeyChecks = desk.fake_keys()

test "only someone with support can have a ticket raised" {
  with_server(() => {
    acme = add_customer("acme.com", 1)
    ann = add_contact("ann@acme.com", acme)
    expect raise(ann).int_at("company_id") == acme
    expect refusal(raise(add_person("bo@acme.com"))) == "409 no_support"
    expect refusal(raise(add_person("cy@gmail.com"))) == "409 no_support"

    expect set_contract(acme, 1, ends_on: "2027-02-28").status() == 204
    expect refusal(raise(ann)) == "409 no_support"
  })
}

test "closing a ticket twice does no harm" {
  with_server(() => {
    ann = add_contact("ann@acme.com", add_customer("acme.com", 1))
    (open, closed) = (open_ticket(ann), closed_ticket(ann))
    expect close(closed).text_at("status") == "closed" and close(99).status() == 404
    expect ids(agent().get("/tickets?status=open")) == [open]
    expect ids(agent().get("/tickets?status=closed&person_id={ann}")) == [closed]
  })
}

test "someone who is placed elsewhere by hand leaves all their tickets behind" {
  with_server(() => {
    (acme, globex) = (add_customer("acme.com", 1), add_customer("globex.com", 1))
    (ada, gil) = (add_administrator("ada", acme), add_administrator("gil", globex))
    ann = add_contact("ann@acme.com", acme)
    tickets = [open_ticket(ann), closed_ticket(ann)]
    expect place(ann, globex).status() == 200

    expect ids(ada.get("/tickets")) == tickets
    expect ids(gil.get("/tickets?person_id={ann}")).is_empty()
    for ticket in tickets { expect gil.get("/tickets/{ticket}").status() == 404 }
  })
}
