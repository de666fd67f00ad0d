// Moves that race with other writes, or meet a fault.
import keys { KeyChecks }
import tasks
import server/scenarios
import server/test_db
import ./desk {
  acquisition, add_contact, add_customer, add_person, agent, carry_out, close, company_of, contacts,
  ids, name_contact, open_ticket, ticket_ids, with_server,
}

with scenarios
with Keys, KeyChecks = desk.fake_keys()

test "two acquisitions and a new contact share the last places" {
  with_server(() => {
    globex = add_customer("globex.com", 2)
    gus = add_person("gus@globex.com")
    sold = ["acme.com", "labs.com"]
    arrivals = sold.map(domain => add_contact("ann@{domain}", add_customer(domain, 1)))

    statuses = simulate(only: [], () => tasks.map_index(3, i => {
      if i < 2 {
        carry_out(acquisition(sold[i], globex)).status()
      } else {
        name_contact(agent(), globex, gus).status()
      }
    }))

    expect statuses[..2] == [200, 200]
      and statuses[2] == if contacts(globex).has(gus) { 204 } else { 409 }
    expect contacts(globex).size == 2 and arrivals.all(person => company_of(person) == globex)
  })
}

test "a ticket that's closed during a move stays wherever it was closed" {
  with_server(() => {
    (acme, globex) = (add_customer("acme.com", 1), add_customer("globex.com", 1))
    ticket = open_ticket(add_contact("ann@acme.com", acme))

    replies = simulate(only: [], () => tasks.map_index(3, i => match i {
      0 => carry_out(acquisition("acme.com", globex))
      1 => close(ticket)
      else => agent().post("/people", `{"email":"bo@acme.com","name":"Bo"}`)
    }))

    has_followed = ticket_ids(replies[0], "tickets_following") == [ticket]
    expect replies[1].int_at("company_id") == if has_followed { globex } else { acme }
    expect agent().get("/tickets/{ticket}").body == replies[1].body
    expect company_of(replies[2].int_at("id")) == globex
  })
}

test "whatever fails, a move happens whole or not at all, and a retry gets its outcome" {
  set_time_limit(5m)
  with_server(() => {
    (acme, globex) = (add_customer("acme.com", 1), add_customer("globex.com", 1))
    ann = add_contact("ann@acme.com", acme)
    _ = open_ticket(ann)
    client = agent().with_header("idempotency-key", "the deal")
    body = acquisition("acme.com", globex).body()

    _ = simulate(() => client.post("/moves", body))
    expect test_db.rows("""
      select company_id from domain where name = 'acme.com' union select company_id from person
      union select company_id from named_contact union select company_id from ticket
      """).size
      == 1

    expect ids(client.post("/moves", body), "named_contacts") == [ann]
    expect contacts(globex) == [ann]
  })
}
