// Each scene is played twice, with and without another company's secrets. An administrator then
// calls every route, and has to be sent the same bytes both times.
import keys { KeyChecks }
import server/scenarios { Reply, TestClient }
import server/two_worlds { Worlds }
import ./desk {
  Move, acquisition, add_administrator, add_contact, add_customer, agent, carry_out, close,
  closed_ticket, file_claim, give_domain, ids, open_ticket, raise, release, run_sql, with_server,
}

with scenarios
with Keys, KeyChecks = desk.fake_keys()

// Ann and Bo are at the seller's domain, which is below the buyer's, so even a release moves them.
data Parties { seller: Int, buyer: Int, sue: TestClient, bea: TestClient, ann: Int, bo: Int }

const sold: Str = "labs.acme.com"

fn set_up() -> Parties {
  (seller, buyer) = (add_customer(sold, 3), add_customer("acme.com", 2))
  Parties {
    seller,
    buyer,
    sue: add_administrator("sue", seller),
    bea: add_administrator("bea", buyer),
    ann: add_contact("ann@{sold}", seller),
    bo: add_contact("bo@{sold}", seller),
  }
}

// Gives the company a domain, a claim in each state, and a closed and an open ticket.
fn add_secrets(company: Int, contact: Int) -> Reply {
  give_domain(company, "verified.com")
  _ = file_claim(agent(), company, "pending.com").int_at("id")
  rejected = file_claim(agent(), company, "rejected.com").int_at("id")
  expect agent().post("/claims/{rejected}/reject", "").status() == 200
  _ = closed_ticket(contact)
  raise(contact, "A secret")
}

// Numbers are given out across the whole desk, so a gap in them shows how busy it has been. That's
// allowed by NOTES.md, and is the one difference that these tests leave out.
fn even_out_numbers() {
  run_sql("select setval('ticket_id_seq', 20), setval('claim_id_seq', 20)")
}

// Asks for the secrets in the ways that two_worlds doesn't find by itself.
fn pry(edit worlds: Worlds, outsider: TestClient, company: Int, person: Int) {
  for domain in ["verified.com", "eu.verified.com", "pending.com", "rejected.com"] {
    _ = file_claim(outsider, company, domain)
  }

  for secret_claim in 3..=5 { _ = outsider.delete("/claims/{secret_claim}") }

  worlds.also_get([
    "/tickets?person_id={person}&status=closed",
    "/tickets?person_id={person}&limit=1",
  ])
}

test "an administrator can't tell what tickets, domains and claims another company has" {
  set_time_limit(10m)
  two_worlds.run(with_server, worlds => {
    Parties { seller, buyer, sue, bea, ann, .. } = set_up()
    gus = add_contact("gus@acme.com", buyer)
    _ = worlds.secretly(owner: sue, outsiders: [bea], () => add_secrets(seller, ann))
    even_out_numbers()

    _ = open_ticket(gus)
    pry(edit worlds, bea, buyer, ann)
  })
}

test "after a move, the new company can't tell what stayed with the old one" {
  set_time_limit(10m)
  kind = each("acquisition", "spin_off", "release")
  two_worlds.run(with_server, worlds => {
    Parties { seller, buyer, sue, bea, ann, bo } = set_up()

    // Cy gets one of the two places, so Ann and Bo compete for the other.
    cy = add_contact("cy@{sold}", seller)
    _ = open_ticket(cy)
    _ = worlds.secretly(owner: sue, outsiders: [bea], () => add_secrets(seller, bo))
    even_out_numbers()

    hold_back = ids(agent().get("/tickets?person_id={bo}&status=open"))
    move = if kind == "release" {
      release(sold)
    } else {
      Move { domain: sold, kind, to_company_id: buyer, hold_back }
    }

    expect ids(carry_out(move), "rehomed") == [ann, bo, cy]
    pry(edit worlds, bea, buyer, bo)
  })
}

test "after a move, the old company can't tell what becomes of its people and their tickets" {
  set_time_limit(10m)
  two_worlds.run(with_server, worlds => {
    Parties { seller, buyer, sue, bea, ann, bo } = set_up()
    (_, followed) = (closed_ticket(ann), open_ticket(ann))
    expect carry_out(acquisition(sold, buyer)).status() == 200

    _ = worlds.secretly(owner: bea, outsiders: [sue], () => {
      expect close(followed).int_at("company_id") == buyer
      expect bea.delete("/companies/{buyer}/contacts/{bo}").status() == 204
      add_secrets(buyer, ann)
    })

    even_out_numbers()
    pry(edit worlds, sue, seller, ann)
  })
}
