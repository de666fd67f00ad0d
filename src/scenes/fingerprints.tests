// What may happen between a preview and its move.
import keys { KeyChecks }
import tasks
import server/scenarios { move_clock }
import server/test_db
import ./desk {
  Move, acquisition, add_contact, add_customer, add_person, agent, appoint, carry_out,
  change_address, close, company_of, expect_stale, give_domain, ids, open_ticket, place, previewed,
  raise, refusal, refused, release, saving_nothing, set_contract, ticket_ids, with_server,
}

with scenarios
with Keys, KeyChecks = desk.fake_keys()

// Globex is about to buy Acme. Ann gets its last place and her ticket follows, and Bo loses
// support.
data Sale { acme: Int, globex: Int, ann: Int, bo: Int, gus: Int, ticket: Int, deal: Move }

fn previewed_sale() -> Sale {
  (acme, globex) = (add_customer("acme.com", 2), add_customer("globex.com", 2))
  (ann, bo) = (add_contact("ann@acme.com", acme), add_contact("bo@eu.acme.com", acme))
  gus = add_contact("gus@globex.com", globex)
  expect set_contract(globex, 2, ends_on: "2027-03-01").status() == 204
  ticket = open_ticket(ann)
  Sale { acme, globex, ann, bo, gus, ticket, deal: previewed(acquisition("acme.com", globex)) }
}

type Change =
  | ticket_raised
  | ticket_closed
  | ticket_replaced
  | person_added
  | person_placed
  | address_changed
  | address_left
  | address_entered
  | contact_removed
  | administrator_appointed
  | allowance_raised
  | contract_ended
  | subdomain_verified
  | sold_to_another
  | other_buyer
  | other_kind
  | ticket_held_back

fn Sale.undergo(edit self, change: Change) {
  match change {
    :ticket_raised => _ = open_ticket(@ann)
    :ticket_closed => expect close(@ticket).status() == 200
    :ticket_replaced => expect close(@ticket).status() == 200 and raise(@ann).status() == 201
    :person_added => _ = add_person("cy@acme.com")
    :person_placed => expect place(@bo, @acme).status() == 200
    :address_changed => expect change_address(agent(), @bo, "bob@eu.acme.com").status() == 200
    :address_left => expect change_address(agent(), @bo, "bo@globex.com").status() == 200
    :address_entered => expect change_address(agent(), @gus, "gus@acme.com").status() == 200
    :contact_removed => expect agent().delete("/companies/{@acme}/contacts/{@bo}").status() == 204
    :administrator_appointed => expect appoint(@bo, @acme).status() == 201
    :allowance_raised => expect set_contract(@globex, 3).status() == 204
    :contract_ended => move_clock(24h)
    :subdomain_verified => give_domain(@acme, "eu.acme.com")
    :sold_to_another => {
      expect carry_out(acquisition("acme.com", add_customer("initech.com", 2))).status() == 200
    }
    :other_buyer => @deal.to_company_id = add_customer("initech.com", 1)
    :other_kind => @deal.kind = "spin_off"
    :ticket_held_back => @deal.hold_back = [@ticket]
  }
}

test "any change to a move's outcome stops it, until it's previewed again" {
  change = each(Change.all)
  with_server(() => {
    var sale = previewed_sale()
    sale.undergo(change)

    expect_stale(sale.deal)
    fresh = saving_nothing(() => previewed(sale.deal))

    stored = test_db.read_rows()
    expect carry_out(fresh).status() == 200
    expect test_db.read_rows() != stored
  })
}

test "work that a move doesn't affect leaves its preview good" {
  with_server(() => {
    sale = previewed_sale()
    _ = (open_ticket(sale.gus), add_person("cy@notacme.com"), add_customer("initech.com", 1))
    expect change_address(agent(), sale.gus, "gustav@globex.com").status() == 200
    move_clock(1h)
    expect carry_out(sale.deal).status() == 200
  })
}

test "a ticket that's raised during a previewed move is never handed over unseen" {
  with_server(() => {
    sale = previewed_sale()
    replies = simulate(only: [], () => tasks.map_index(2, i => {
      if i == 0 { carry_out(sale.deal) } else { raise(sale.ann) }
    }))

    // Either the ticket was Acme's and stopped the move, or it was Globex's from the start.
    company = replies[1].int_at("raised_by_company_id")
    if company == sale.acme {
      expect refusal(replies[0]) == "409 stale_preview"
    } else {
      expect ticket_ids(replies[0], "tickets_following") == [sale.ticket]
    }

    expect ids(agent().get("/tickets?company_id={company}"))
      == [sale.ticket, replies[1].int_at("id")]
  })
}

test "a fingerprint may be left out, but may not be null" {
  with_server(() => {
    (acme, globex) = (add_customer("acme.com.es", 1), add_customer("globex.com", 1))
    ann = add_person("ann@acme.com.es")
    deal = acquisition("acme.com.es", globex)

    expect refused(deal.with_raw("fingerprint", "null")) == "400 fingerprint"
    expect company_of(ann) == acme
    expect agent().get("/domains?company_id={acme}").text_at("items.0.name") == "acme.com.es"

    expect_stale(Move { ..copy deal, fingerprint: "" })
    expect carry_out(deal).status() == 200 and company_of(ann) == globex
  })
}

test "nothing that a failed script might send for a fingerprint or hold_back lets a move go ahead" {
  with_server(() => {
    deal = Move { ..previewed_sale().deal, fingerprint: none }
    for value in ["null", "false", "0", "\{}", "[null]"] {
      for field in ["fingerprint", "hold_back"] {
        expect refused(deal.with_raw(field, value)).starts_with("400 {field}")
      }
    }

    for fingerprint in ["", " ", "null", "undefined"] {
      expect_stale(Move { ..copy deal, fingerprint })
    }
  })
}

test "a release's to_company_id may be null" {
  with_server(() => {
    _ = add_customer("acme.com", 1)
    expect carry_out(release("acme.com").with_raw("to_company_id", "null")).status() == 200
  })
}
