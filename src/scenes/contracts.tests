import keys { KeyChecks }
import tasks
import server/scenarios
import ./desk {
  add_administrator, add_company, add_contact, add_customer, add_person, agent, contacts,
  name_contact, place, refusal, set_contract, with_server, has_support, set_up_small_desk,
}

with scenarios
with Keys, KeyChecks = desk.fake_keys()

test "an administrator names contacts up to the allowance, which only an agent sets" {
  with_server(() => {
    acme = add_customer("acme.com", 1)
    admin = add_administrator("ada", acme)
    (ann, bo) = (add_person("ann@acme.com"), add_person("bo@acme.com"))
    expect name_contact(admin, acme, ann).status() == 204
    expect name_contact(admin, acme, ann).status() == 204
    expect name_contact(admin, acme, bo).status() == 409
    expect contacts(acme) == [ann]

    terms = admin.get("/companies/{acme}/contract")
    expect terms.int_at("allowance") == 1
    expect admin.put("/companies/{acme}/contract", terms.body).status() == 403

    expect admin.delete("/companies/{acme}/contacts/{ann}").status() == 204
    expect name_contact(admin, acme, bo).status() == 204
    expect contacts(acme) == [bo]
  })
}

test "an allowance can't be cut below the contacts that are named" {
  with_server(() => {
    acme = add_customer("acme.com", 3)
    for email in ["ann@acme.com", "bo@acme.com"] { _ = add_contact(email, acme) }
    expect set_contract(acme, 1).status() == 409
    expect set_contract(acme, 2).status() == 204
  })
}

test "a contract's terms have to make sense" {
  with_server(() => {
    acme = add_company("Acme")
    expect set_contract(acme, -1).status() == 400
    expect set_contract(acme, 1, "2026-12-31").text_at("field") == "ends_on"
    expect set_contract(acme + 1, 1).status() == 404
    year_zero = `{"plan":"Gold","allowance":1,"starts_on":"0000-01-01"}`
    expect agent().put("/companies/{acme}/contract", year_zero).status() == 400
    expect agent().get("/companies/{acme}/contract").status() == 404
    expect set_contract(acme, Int.max_value(), "9999-12-31").status() == 204
  })
}

const yesterday: Str = "2027-02-28"
const today: Str = "2027-03-01"
const tomorrow: Str = "2027-03-02"

test "a contract that's in force can't be replaced by one that starts later" {
  with_server(() => {
    _ = set_up_small_desk()
    before = agent().get("/companies/1/contract").body
    for allowance in [2, 0] {
      expect refusal(set_contract(1, allowance, starts_on: tomorrow)) == "409 contract_in_force"
    }

    expect agent().get("/companies/1/contract").body == before and has_support("ann@acme.com")
    expect set_contract(1, 2, starts_on: today).status() == 204 and has_support("ann@acme.com")
  })
}

test "an early renewal whose terms make no sense gets 400 first" {
  with_server(() => {
    acme = add_customer("acme.com", 2)
    expect set_contract(acme, -1, starts_on: tomorrow).status() == 400
    expect set_contract(acme, 2, ends_on: today, starts_on: tomorrow).status() == 400

    with_nul = `{"plan":"Gold\u0000","allowance":2,"starts_on":"2027-03-02"}`
    expect agent().put("/companies/{acme}/contract", with_nul).status() == 400
  })
}

test "a contract may start later if none is in force" {
  with_server(() => {
    _ = set_up_small_desk()
    expect set_contract(1, 2, ends_on: yesterday, starts_on: "2020-01-01").status() == 204
    expect set_contract(1, 2, starts_on: tomorrow).status() == 204
    expect not has_support("ann@acme.com")
    expect set_contract(add_company("Initech"), 2, starts_on: tomorrow).status() == 204
  })
}

test "a contact is one of the company's people, and gives up the place on leaving" {
  with_server(() => {
    (acme, globex) = (add_customer("acme.com", 1), add_company("Globex"))
    ann = add_contact("ann@acme.com", acme)
    expect refusal(name_contact(agent(), globex, ann)) == "409 not_a_member"
    expect place(ann, acme).json_at("is_named_contact") == "true"
    expect place(ann, globex).json_at("is_named_contact") == "false"
    expect contacts(acme).is_empty()
    expect refusal(name_contact(agent(), globex, ann)) == "409 no_contract"
  })
}

test "when several people are named at once, only the allowance get in" {
  with_server(() => {
    acme = add_customer("acme.com", 2)
    people = List.filled_by(4, i => add_person("p{i}@acme.com"))
    statuses = tasks.map_index(4, i => name_contact(agent(), acme, people[i]).status())
    expect statuses.sorted() == [204, 204, 409, 409]
    expect contacts(acme).size == 2
  })
}
