import keys { KeyChecks }
import server/scenarios { kill, start, wait }
import ./desk {
  add_contact, add_customer, add_person, has_support, look_up, place, set_contract, with_server,
}

with scenarios
with Keys, KeyChecks = desk.fake_keys()

test "a caller's address gives their company and its contract" {
  with_server(() => {
    acme = add_customer("acme.com", 1)
    ann = add_contact("ann+desk@acme.com", acme)
    caller = look_up("Ann+Desk@Acme.com")
    expect caller.int_at("person.id") == ann and caller.int_at("company.id") == acme
    expect caller.text_at("contract.plan") == "Gold" and has_support("ann+desk@acme.com")

    newcomer = look_up("bo@eu.acme.com")
    expect newcomer.json_at("person") == "null" and newcomer.int_at("company.id") == acme
    expect not has_support("bo@eu.acme.com")

    expect look_up("cy@gmail.com").json_at("company") == "null"
    expect look_up("cy").status() == 400
  })
}

test "a consultant comes under the contract of the company where they're placed" {
  with_server(() => {
    (acme, _) = (add_customer("acme.com", 1), add_customer("advisers.com", 5))
    expect place(add_person("cy@advisers.com"), acme).status() == 200
    expect look_up("cy@advisers.com").int_at("contract.allowance") == 1
  })
}

test "support ends with the contract's last day, and comes back when it's renewed" {
  with_server(() => {
    acme = add_customer("acme.com", 1)
    _ = add_contact("ann@acme.com", acme)
    expect set_contract(acme, 1, ends_on: "2027-03-01").status() == 204
    expect has_support("ann@acme.com")

    kill()
    wait(15h)  // It's now just after midnight, UTC.
    start([])
    expect not has_support("ann@acme.com")
    expect set_contract(acme, 1).status() == 204
    expect has_support("ann@acme.com")
  })
}
