// What may happen between a preview and its move.
import json
import keys { KeyChecks }
import tasks
import server/scenarios { move_clock }
import server/test_db
import ./desk {
  Deal, acquisition, add_contact, add_customer, add_person, agent, appoint, carry_out,
  change_address, close, company_of, give_domain, ids, open_ticket, place, preview, raise, refusal,
  set_contract, ticket_ids, with_server,
}

with scenarios
with Keys, KeyChecks = desk.fake_keys()

// Globex is about to buy Acme. Ann gets its last place and her ticket follows, and Bo loses
// support.
data Sale { acme: Int, globex: Int, ann: Int, bo: Int, gus: Int, ticket: Int, deal: Deal }

fn previewed_sale() -> Sale {
  (acme, globex) = (add_customer("acme.com", 2), add_customer("globex.com", 2))
  (ann, bo) = (add_contact("ann@acme.com", acme), add_contact("bo@eu.acme.com", acme))
  gus = add_contact("gus@globex.com", globex)
  expect set_contract(globex, 2, ends_on: "2027-03-01").status() == 204
  ticket = open_ticket(ann)
  Sale { acme, globex, ann, bo, gus, ticket, deal: previewed(acquisition("acme.com", globex)) }
}

fn previewed(deal: Deal) -> Deal {
  Deal { ..copy deal, fingerprint: preview(deal).text_at("fingerprint") }
}

type Change =
  | ticket_raised
  | ticket_closed
  | ticket_replaced
  | person_added
  | person_placed
  | address_changed
  | address_left
  | address_entered
  | contact_removed
  | administrator_appointed
  | allowance_raised
  | contract_ended
  | subdomain_verified
  | sold_to_another
  | other_buyer
  | other_kind
  | ticket_held_back

fn Sale.undergo(edit self, change: Change) {
  match change {
    :ticket_raised => _ = open_ticket(@ann)
    :ticket_closed => expect close(@ticket).status() == 200
    :ticket_replaced => expect close(@ticket).status() == 200 and raise(@ann).status() == 201
    :person_added => _ = add_person("cy@acme.com")
    :person_placed => expect place(@bo, @acme).status() == 200
    :address_changed => expect change_address(agent(), @bo, "bob@eu.acme.com").status() == 200
    :address_left => expect change_address(agent(), @bo, "bo@globex.com").status() == 200
    :address_entered => expect change_address(agent(), @gus, "gus@acme.com").status() == 200
    :contact_removed => expect agent().delete("/companies/{@acme}/contacts/{@bo}").status() == 204
    :administrator_appointed => expect appoint(@bo, @acme).status() == 201
    :allowance_raised => expect set_contract(@globex, 3).status() == 204
    :contract_ended => move_clock(24h)
    :subdomain_verified => give_domain(@acme, "eu.acme.com")
    :sold_to_another => {
      expect carry_out(acquisition("acme.com", add_customer("initech.com", 2))).status() == 200
    }
    :other_buyer => @deal.to_company_id = add_customer("initech.com", 1)
    :other_kind => @deal.kind = "spin_off"
    :ticket_held_back => @deal.hold_back = [@ticket]
  }
}

test "any change to a move's outcome stops it, until it's previewed again" {
  change = each(Change.all)
  with_server(() => {
    var sale = previewed_sale()
    sale.undergo(change)

    stored = test_db.read_rows()
    expect refusal(carry_out(sale.deal)) == "409 stale_preview"
    fresh = previewed(sale.deal)
    expect test_db.read_rows() == stored  // Neither the refusal nor the preview saved anything.

    expect carry_out(fresh).status() == 200
    expect test_db.read_rows() != stored
  })
}

test "work that a move doesn't affect leaves its preview good" {
  with_server(() => {
    sale = previewed_sale()
    _ = (open_ticket(sale.gus), add_person("cy@notacme.com"), add_customer("initech.com", 1))
    expect change_address(agent(), sale.gus, "gustav@globex.com").status() == 200
    move_clock(1h)
    expect carry_out(sale.deal).status() == 200
  })
}

test "a ticket that's raised during a previewed move is never handed over unseen" {
  with_server(() => {
    sale = previewed_sale()
    replies = simulate(only: [], () => tasks.map_index(2, i => {
      if i == 0 { carry_out(sale.deal) } else { raise(sale.ann) }
    }))

    // Either the ticket was Acme's and stopped the move, or it was Globex's from the start.
    company = replies[1].int_at("raised_by_company_id")
    if company == sale.acme {
      expect refusal(replies[0]) == "409 stale_preview"
    } else {
      expect ticket_ids(replies[0], "tickets_following") == [sale.ticket]
    }

    expect ids(agent().get("/tickets?company_id={company}"))
      == [sale.ticket, replies[1].int_at("id")]
  })
}

test "a fingerprint may be left out, but may not be null" {
  with_server(() => {
    (acme, globex) = (add_customer("acme.com.es", 1), add_customer("globex.com", 1))
    ann = add_person("ann@acme.com.es")
    deal = acquisition("acme.com.es", globex)

    for route in ["/moves", "/moves/preview"] {
      reply = agent().post(route, with_field(deal, "fingerprint", "null"))
      expect reply.status() == 400 and reply.text_at("field") == "fingerprint"
    }

    expect company_of(ann) == acme
    expect agent().get("/domains?company_id={acme}").text_at("items.0.name") == "acme.com.es"

    expect refusal(carry_out(Deal { ..copy deal, fingerprint: "" })) == "409 stale_preview"
    expect carry_out(deal).status() == 200 and company_of(ann) == globex
  })
}

test "nothing that a failed script might send for a fingerprint or hold_back lets a move go ahead" {
  with_server(() => {
    sale = previewed_sale()
    stored = test_db.read_rows()
    for value in ["null", "false", "0", "\{}", "[null]"] {
      for field in ["fingerprint", "hold_back"] {
        reply = agent().post("/moves", with_field(sale.deal, field, value))
        expect reply.status() == 400 and reply.text_at("field").starts_with(field)
      }
    }

    for fingerprint in ["", " ", "null", "undefined"] {
      expect refusal(carry_out(Deal { ..copy sale.deal, fingerprint })) == "409 stale_preview"
    }

    expect test_db.read_rows() == stored
  })
}

test "a release's to_company_id may be null" {
  with_server(() => {
    _ = add_customer("acme.com", 1)
    body = `{"domain":"acme.com","kind":"release","to_company_id":null}`
    expect agent().post("/moves", body).status() == 200
  })
}

// Returns a request with the deal's domain, kind and buyer, and one field whose value is any JSON.
fn with_field(deal: Deal, name: Str, value: Str) -> Text {
  terms = json.object().put("domain", deal.domain).put("kind", deal.kind)
  terms
    .put("to_company_id", deal.to_company_id)
    .put(name, json.decode<json.RawJson>(value))
    .finish()
}
