// Changing someone's address. Each scene starts from the same desk.
import keys { KeyChecks }
import tasks
import server/scenarios { Reply, TestClient, wait }
import server/test_db
import ../database
import ./desk {
  acquisition, add_administrator, add_agent, add_customer, add_person, agent, appoint, carry_out,
  change_address, closed_ticket, company_of, contacts, give_domain, has_support, ids, log_in,
  look_up, name_contact, open_ticket, place, raise, refusal, with_server,
}

with scenarios
with Keys, KeyChecks = desk.fake_keys()

const globex = 1

const ann = 1
const tom = 2
const con = 3
const zed = 4

// The scene is given Ann's client.
fn with_desk(scene: fn(TestClient)) {
  with_server(() => {
    give_domain(add_customer("globex.com", 2), "acme.com")
    for address in "ann@acme.com tom@acme.com con@gmail.com zed@nowhere.org".words() {
      _ = add_person(address)
    }

    expect place(con, globex).status() == 200
    for contact in [ann, con] {
      expect name_contact(agent(), globex, contact).status() == 204
    }

    _ = (closed_ticket(ann), open_ticket(ann))
    scene(log_in("ann", appoint(ann, globex).int_at("id")))
  })
}

// Expects the reply to be the same person, as the directory now shows them.
fn change(person: Int, email: Str) -> Reply {
  name = agent().get("/people/{person}").text_at("name")
  reply = change_address(agent(), person, email)
  expect reply.status() == 200 and reply.body == agent().get("/people/{person}").body
  expect reply.int_at("id") == person and reply.text_at("name") == name
  reply
}

fn emails(list: Reply) -> List<Text> {
  List.filled_by(list.int_at("items.size"), i => list.text_at("items.{i}.email"))
}

test "someone who stays in their company keeps their place, their account and its token" {
  with_desk(admin => {
    changed = change(ann, "Ann@GLOBEX.com.")
    expect changed.text_at("email") == "ann@globex.com" and changed.int_at("company_id") == globex
    expect changed.json_at("is_named_contact") == "true"
    expect changed.json_at("is_administrator") == "true"
    expect changed.json_at("is_placed_by_hand") == "false"

    expect emails(admin.get("/people")) == ["ann@globex.com", "tom@acme.com", "con@gmail.com"]
    expect emails(admin.get("/companies/{globex}/contacts")) == ["ann@globex.com", "con@gmail.com"]
    expect look_up("ann@globex.com").int_at("person.id") == ann and has_support("ann@globex.com")
  })
}

test "the old address is forgotten, and whoever is given it next inherits nothing" {
  with_desk(_ => {
    _ = change(ann, "Ann@GLOBEX.com.")
    caller = look_up("ann@acme.com")
    expect caller.json_at("person") == "null" and caller.int_at("company.id") == globex
    expect not has_support("ann@acme.com")

    added = agent().post("/people", `{"email":"ann@acme.com","name":"Another Ann"}`)
    expect added.status() == 201 and added.int_at("id") != ann
    expect added.json_at("is_named_contact") == "false"
    expect added.json_at("is_administrator") == "false"
    expect ids(agent().get("/tickets?person_id={added.int_at("id")}")).is_empty()
  })
}

test "a ticket keeps the address that it was raised from" {
  with_desk(_ => {
    earlier = [1, 2].map(id => agent().get("/tickets/{id}").body)
    _ = change(ann, "Ann@GLOBEX.com.")
    expect raise(ann).text_at("email") == "ann@globex.com"

    expect emails(agent().get("/tickets?person_id={ann}"))
      == ["ann@acme.com", "ann@acme.com", "ann@globex.com"]
    expect [1, 2].map(id => agent().get("/tickets/{id}").body) == earlier
  })
}

test "a placement by hand holds, and someone with no company can stay without one" {
  with_desk(_ => {
    expect change(con, "con@proton.me").json_at("is_placed_by_hand") == "true"
    expect company_of(con) == globex and has_support("con@proton.me")
    expect change(zed, "zoe@nowhere.org").json_at("company_id") == "null"
  })
}

test "one's own address changes nothing, and someone else's is refused" {
  with_desk(_ => {
    stored = test_db.read_rows()
    expect change(tom, "TOM@acme.com.").text_at("email") == "tom@acme.com"
    expect refusal(change_address(agent(), tom, "ANN@acme.com")) == "409 email_taken"

    // This one would have taken her out of Globex.
    expect refusal(change_address(agent(), ann, "zed@nowhere.org")) == "409 email_taken"
    expect test_db.read_rows() == stored
  })
}

test "a change needs a good address, a known person and an agent" {
  with_desk(admin => {
    stored = test_db.read_rows()
    for body in [`{}`, `{"email": null}`, `{"email": "tom"}`, `{"email": 1}`] {
      for person in [tom, 99] {
        reply = agent().put("/people/{person}/email", body)
        expect reply.status() == 400 and reply.text_at("field") == "email"
      }
    }

    for address in ["new@globex.com", "ann@acme.com"] {
      expect change_address(agent(), 99, address).status() == 404
    }

    for person in [tom, ann] {
      expect change_address(admin, person, "new@globex.com").status() == 403
      expect change_address(scenarios.anonymous(), person, "new@globex.com").status() == 401
    }

    expect test_db.read_rows() == stored
  })
}

// ## Changing company

test "an address outside their company ends what they had there, and their tickets stay" {
  (address, company) =
    each(("ann@eu.initech.com", some(2)), ("ann@nowhere.org", none), ("ann@gmail.com", none))
  with_desk(admin => {
    initech = add_customer("initech.com", 1)
    tickets = agent().get("/tickets").body

    changed = change(ann, address)
    expect company_of(ann) == company and not has_support(address)
    for field in ["is_named_contact", "is_administrator", "is_placed_by_hand"] {
      expect changed.json_at(field) == "false"
    }

    expect contacts(globex) == [con] and contacts(initech).is_empty()
    expect admin.get("/tickets").status() == 401 and agent().get("/tickets").body == tickets

    // Coming back restores neither.
    expect change(ann, "ann@acme.com").int_at("company_id") == globex
    expect contacts(globex) == [con] and admin.get("/tickets").status() == 401
  })
}

test "a new address only decides for someone placed by hand once the placement ends" {
  with_desk(admin => {
    initech = add_customer("initech.com", 1)
    expect place(ann, globex).status() == 200
    expect change(ann, "ann@initech.com").int_at("company_id") == globex
    expect has_support("ann@initech.com") and admin.get("/tickets").status() == 200

    expect agent().delete("/people/{ann}/placement").int_at("company_id") == initech
  })
}

test "the old company isn't shown the new address, nor the new company the old tickets" {
  with_desk(_ => {
    old_admin = add_administrator("gil", globex)
    new_admin = add_administrator("ida", add_customer("initech.com", 1))
    _ = change(ann, "ann@initech.com")

    expect old_admin.get("/people/{ann}").status() == 404
    expect emails(old_admin.get("/tickets?person_id={ann}")) == ["ann@acme.com", "ann@acme.com"]
    expect new_admin.get("/people/{ann}").text_at("email") == "ann@initech.com"
    expect ids(new_admin.get("/tickets?person_id={ann}")).is_empty()
  })
}

// ## Races and failures

fn second_agent() -> TestClient { log_in("kim", add_agent("Kim")) }

fn email_of(person: Int) -> Text { agent().get("/people/{person}").text_at("email") }

test "of two agents who ask for one address at once, one is refused" {
  with_desk(_ => {
    asks = [(agent(), ann), (second_agent(), tom)]
    replies = simulate(only: [], () => {
      tasks.map(asks, ((client, person)) => change_address(client, person, "desk@globex.com"))
    })

    (winner, loser) = if replies[0].status() == 200 { (0, 1) } else { (1, 0) }
    expect replies[winner].status() == 200 and refusal(replies[loser]) == "409 email_taken"
    expect email_of(asks[winner].1) == "desk@globex.com"
    expect email_of(asks[loser].1) == ["ann@acme.com", "tom@acme.com"][loser]
  })
}

// Starts one request up to 4 ms before or after the other, so that either may get there first.
fn overlap(
  lead: Int,
  first: concurrent fn() -> Reply,
  second: concurrent fn() -> Reply,
) -> (Reply, Reply) {
  tasks.all(
    () => {
      wait(4ms)
      first()
    },
    () => {
      wait(500us * (8 + lead))
      second()
    },
  )
}

test "of a change and a new person who ask for one address at once, one is refused" {
  lead = each(-8..=8)
  with_desk(_ => {
    (changed, added) = overlap(
      lead,
      () => change_address(agent(), tom, "desk@globex.com"),
      () => agent().post("/people", `{"email":"desk@globex.com","name":"Desk"}`),
    )

    if changed.status() == 200 {
      expect refusal(added) == "409 email_taken" and email_of(tom) == "desk@globex.com"
    } else {
      expect refusal(changed) == "409 email_taken" and email_of(tom) == "tom@acme.com"
      expect email_of(added.int_at("id")) == "desk@globex.com"
    }
  })
}

test "two people can't swap addresses by asking at once" {
  with_desk(_ => {
    stored = test_db.read_rows()
    asks = [(ann, "tom@acme.com"), (tom, "ann@acme.com")]
    refusals = simulate(only: [], () => {
      tasks.map(asks, ((person, email)) => refusal(change_address(agent(), person, email)))
    })

    expect refusals == ["409 email_taken", "409 email_taken"] and test_db.read_rows() == stored
  })
}

test "people who enter or leave a domain while it's sold end up where their addresses say" {
  with_desk(_ => {
    initech = add_customer("initech.com", 1)
    statuses = simulate(only: [], () => tasks.map_index(3, i => match i {
      0 => carry_out(acquisition("acme.com", initech)).status()
      1 => change_address(agent(), ann, "ann@globex.com").status()
      else => change_address(agent(), zed, "zed@acme.com").status()
    }))

    expect statuses == [200, 200, 200]
    expect company_of(ann) == globex and company_of(zed) == initech
  })
}

test "whatever fails, a change of address happens whole or not at all" {
  set_time_limit(5m)
  expect_all_or_nothing(() => simulate(() => change_address(agent(), ann, "ann@initech.com")))
}

test "it does even if it's saved after the agent's connection is lost" {
  expect_all_or_nothing(
    () => simulate(
      replay: "random_fault(step, 1), random_fault(step, 3), order(4077154656), dice(823455234727)",
      () => change_address(agent(), ann, "ann@initech.com"),
    )
  )
}

fn expect_all_or_nothing(send_ann_to_initech: fn() -> Reply) {
  with_desk(admin => {
    initech = add_customer("initech.com", 1)
    before = agent().get("/people/{ann}").body
    reply = send_ann_to_initech()

    // A write goes on without its client, so until it has to be over, only one read is consistent.
    meanwhile = agent().get("/people/{ann}").body
    wait(database.time_limit)

    if email_of(ann) == "ann@initech.com" {
      expect company_of(ann) == initech and contacts(globex) == [con]
      expect admin.get("/tickets").status() == 401
    } else {
      expect reply.end is not :status(200) and agent().get("/people/{ann}").body == before
      expect admin.get("/tickets").status() == 200
    }

    retried = change(ann, "ann@initech.com")
    expect retried.int_at("company_id") == initech
    expect meanwhile == retried.body or (meanwhile == before and reply.end is not :status(200))
  })
}

test "a late repeat under an idempotency key doesn't undo a newer change" {
  with_desk(_ => {
    client = agent().with_header("idempotency-key", "the first change")
    first = change_address(client, ann, "an@globex.com")
    _ = change(ann, "ann@globex.com")
    expect first.status() == 200 and change_address(client, ann, "an@globex.com").body == first.body
    expect email_of(ann) == "ann@globex.com"
  })
}
