import keys { KeyChecks }
import server/scenarios
import ./desk {
  Move, acquisition, add_administrator, add_contact, add_customer, add_person, agent, appoint,
  carry_out, close, closed_ticket, company_of, contacts, expect_stale, file_claim, give_domain,
  has_support, ids, log_in, open_ticket, place, preview, previewed, refusal, refused, release,
  set_contract, spin_off, ticket_ids, with_server,
}

with scenarios
with Keys, KeyChecks = desk.fake_keys()

test "a preview shows who would gain or lose support, and changes nothing" {
  with_server(() => {
    (acme, globex) = (add_customer("acme.com", 2), add_customer("globex.com", 1))
    (ann, bo) = (add_contact("ann@acme.com", acme), add_contact("bo@acme.com", acme))
    cy = add_person("cy@acme.com")
    expect appoint(cy, acme).status() == 201
    (_, open) = (closed_ticket(ann), open_ticket(bo))

    short = preview(acquisition("acme.com", globex))
    expect short.int_at("from_company_id") == acme and short.int_at("to_company_id") == globex
    expect ids(short, "rehomed") == [ann, bo, cy] and ids(short, "named_contacts") == [bo]
    expect ids(short, "lose_support") == [ann] and ids(short, "gain_support").is_empty()
    expect ids(short, "lose_administration") == [cy]
    expect ticket_ids(short, "tickets_following") == [open]
    expect ticket_ids(short, "tickets_staying").is_empty()

    expect set_contract(globex, 5).status() == 204
    spare = preview(acquisition("acme.com", globex))
    expect spare.text_at("gain_support.0.email") == "cy@acme.com"
    expect ids(spare, "gain_support") == [cy] and ids(spare, "lose_support").is_empty()

    expect company_of(ann) == acme and contacts(acme) == [ann, bo]
    expect agent().get("/tickets/{open}").int_at("company_id") == acme
  })
}

test "what isn't a move is refused" {
  with_server(() => {
    (acme, globex) = (add_customer("acme.com", 1), add_customer("globex.com", 1))
    closed = closed_ticket(add_contact("ann@acme.com", acme))
    expect refused(acquisition("other.com", acme)) == "409 not_verified"
    expect refused(acquisition("gmail.com", acme)) == "409 not_verified"
    expect refused(release("eu.acme.com")) == "409 not_verified"
    expect refused(spin_off("eu.acme.com", acme)) == "409 already_there"
    expect refused(acquisition("acme.com", 99)) == "404"

    deal = acquisition("acme.com", globex)
    expect refused(Move { ..copy deal, to_company_id: none }) == "400 to_company_id"
    expect refused(Move { ..copy deal, kind: "release" }) == "400 to_company_id"
    expect refused(Move { ..copy deal, hold_back: [closed] }) == "409 unaffected_ticket"
    expect add_administrator("gil", globex).post("/moves/preview", deal.body()).status() == 403
  })
}

test "an acquisition brings people and open tickets, and the buyer never sees a closed one" {
  with_server(() => {
    (acme, globex) = (add_customer("acme.com", 2), add_customer("globex.com", 2))
    (ada, gil) = (add_administrator("ada", acme), add_administrator("gil", globex))
    incumbent = add_contact("gus@globex.com", globex)
    (ann, bo) = (add_contact("ann@acme.com", acme), add_contact("bo@eu.acme.com", acme))
    (closed, open, secret) = (closed_ticket(ann), open_ticket(ann), open_ticket(ann))
    expect file_claim(gil, globex, "acme.com").status() == 201

    deal = Move { ..acquisition("acme.com", globex), hold_back: [secret] }
    shown = preview(deal)
    expect carry_out(deal.with_fingerprint_of(shown)).body == shown.body
    expect company_of(ann) == globex and company_of(bo) == globex
    expect contacts(globex) == [incumbent, ann] and contacts(acme).is_empty()
    expect has_support("ann@acme.com") and not has_support("bo@eu.acme.com")
    expect gil.get("/claims?status=pending").int_at("items.size") == 0

    expect ids(ada.get("/tickets")) == [closed, secret] and ids(gil.get("/tickets")) == [open]
    expect gil.get("/tickets/{closed}").status() == 404
      and ada.get("/tickets/{open}").status() == 404
    expect gil.get("/tickets/{open}").int_at("raised_by_company_id") == acme
    expect refusal(carry_out(deal)) == "409 already_there"
  })
}

test "a move leaves alone those who are placed by hand, or under a more specific domain" {
  with_server(() => {
    (acme, globex) = (add_customer("acme.com", 2), add_customer("globex.com", 9))
    give_domain(acme, "labs.acme.com")
    (ann, bo) = (add_contact("ann@acme.com", acme), add_contact("bo@labs.acme.com", acme))
    expect place(ann, acme).status() == 200
    _ = open_ticket(ann)

    outcome = carry_out(acquisition("acme.com", globex))
    expect ids(outcome, "rehomed").is_empty()
      and ticket_ids(outcome, "tickets_following").is_empty()
    expect contacts(acme) == [ann, bo] and company_of(add_person("cy@acme.com")) == globex
  })
}

test "a spin-off takes a subdomain's people, and its administrators lose the old company" {
  with_server(() => {
    (acme, labs) = (add_customer("acme.com", 3), add_customer("labs.example", 1))
    ann = add_contact("ann@acme.com", acme)
    (bo, cy) = (add_contact("bo@labs.acme.com", acme), add_contact("cy@labs.acme.com", acme))
    tickets = [ann, bo, cy].map(person => open_ticket(person))
    former = log_in("bo", appoint(bo, acme).int_at("id"))

    expect carry_out(spin_off("labs.acme.com", labs)).status() == 200
    expect [ann, bo, cy].map(person => company_of(person)) == [acme, labs, labs]
    expect contacts(acme) == [ann] and contacts(labs) == [bo]
    expect ids(agent().get("/tickets?company_id={labs}")) == [tickets[1]]
    expect former.get("/tickets").status() == 401
  })
}

test "a released domain's people fall to the domain above, or to nobody, and no ticket follows" {
  with_server(() => {
    (labs, acme) = (add_customer("labs.acme.com", 1), add_customer("acme.com", 1))
    bo = add_contact("bo@labs.acme.com", labs)
    ticket = open_ticket(bo)

    expect ids(carry_out(release("labs.acme.com")), "lose_support") == [bo]
    expect company_of(bo) == acme and contacts(acme).is_empty()
    expect carry_out(release("acme.com")).json_at("to_company_id") == "null"
    expect company_of(bo) is none and ids(agent().get("/tickets?company_id={labs}")) == [ticket]
  })
}

test "a ticket that followed stays where it was closed, even if the domain goes back" {
  with_server(() => {
    (acme, globex) = (add_customer("acme.com", 1), add_customer("globex.com", 1))
    ticket = open_ticket(add_contact("ann@acme.com", acme))
    expect carry_out(acquisition("acme.com", globex)).status() == 200
    expect close(ticket).status() == 200
    expect carry_out(spin_off("acme.com", acme)).status() == 200
    expect agent().get("/tickets/{ticket}").int_at("company_id") == globex
  })
}

test "a move is refused if it would no longer do what its preview showed" {
  with_server(() => {
    (acme, globex) = (add_customer("acme.com", 1), add_customer("globex.com", 1))
    ann = add_contact("ann@acme.com", acme)
    deal = previewed(acquisition("acme.com", globex))

    _ = add_contact("gus@globex.com", globex)
    expect_stale(deal)
    expect company_of(ann) == acme
  })
}
