// The exact answers about one small sale, including those that README.md warns of. Each scene
// starts from the same desk.
import keys { KeyChecks }
import sql
import server/scenarios { Reply }
import server/test_db
import ./desk {
  Move, acquisition, add_contact, add_customer, add_person, agent, carry_out, change_address,
  company_of, file_claim, give_domain, has_support, ids, open_ticket, preview, purchase, refusal,
  refused, run_sql, spin_off, ticket_ids, verify, with_server,
}

with scenarios
with Keys, KeyChecks = desk.fake_keys()

const acme = 1
const globex = 2

const ann = 1
const eve = 2

const pending_claim = 4

fn with_desk(scene: fn()) {
  with_server(() => {
    give_domain(add_customer("acme.com", 2), "eu.acme.com")
    expect add_customer("globex.com", 2) == globex
    expect file_claim(agent(), acme, "acme.de").int_at("id") == pending_claim
    for email in ["ann@acme.com", "eve@eu.acme.com"] { _ = open_ticket(add_contact(email, acme)) }
    scene()
  })
}

const sale = acquisition("acme.com", globex)

// Returns the names of the reply's lists that aren't empty.
fn filled_lists(reply: Reply) -> List<Text> {
  lists = """
    domains rehomed placed_staying named_contacts gain_support lose_support lose_administration
    tickets_following tickets_staying
    """

  lists.words().filter(list => reply.int_at("{list}.size") > 0).map(list => copy list)
}

test "a preview has a known fingerprint, and doesn't list a subdomain that stays" {
  with_desk(() => {
    shown = preview(sale)
    expect filled_lists(shown) == ["domains", "rehomed", "named_contacts", "tickets_following"]
    expect shown.json_at("domains") == `["acme.com"]`
    expect ids(shown, "rehomed") == [ann] and ids(shown, "named_contacts") == [ann]
    expect ticket_ids(shown, "tickets_following") == [1]
    expect shown.text_at("fingerprint")
      == "c70986aeb79a0700bdd713a9db4f881406f1698bc02630724da84bd1d505ec9c"
  })
}

test "a request with several bad fields is told of the same one by both routes" {
  with_desk(() => {
    expect refused(Move { kind: "release" }.with_raw("fingerprint", "null")) == "400 fingerprint"
    expect refused(Move { ..sale, kind: "release", bring: [], contacts: [] }) == "400 bring"
    expect refused(sale.with_raw("to_company_id", "null")) == "400 to_company_id"
    expect refused(acquisition("nobody.org", 99)) == "404"
  })
}

test "a move is refused for bring, then contacts, then hold_back, and then its fingerprint" {
  with_desk(() => {
    var move = Move { ..sale, bring: [99], contacts: [eve], hold_back: [2], fingerprint: "wrong" }
    expect refusal(carry_out(move)) == "409 not_placed"
    move.bring = none
    expect refusal(carry_out(move)) == "409 unaffected_person"
    move.contacts = none
    expect refusal(carry_out(move)) == "409 unaffected_ticket"
    move.hold_back = none
    expect refusal(carry_out(move)) == "409 stale_preview"
  })
}

test "someone who takes the buyer's address before the deal leaves their ticket behind" {
  with_desk(() => {
    expect change_address(agent(), ann, "ann@globex.com").status() == 200
    done = carry_out(purchase(acme, globex))
    expect ids(done, "rehomed") == [eve] and ticket_ids(done, "tickets_following") == [2]
    expect ticket_ids(done, "tickets_staying").is_empty()
    expect ids(agent().get("/tickets?company_id={acme}&status=open")) == [1]
    expect not has_support("ann@globex.com")
  })
}

test "a claim that a bought company left pending still verifies for it" {
  with_desk(() => {
    expect carry_out(purchase(acme, globex)).status() == 200
      and verify(pending_claim).status() == 200
    newcomer = add_person("de@acme.de")
    expect company_of(newcomer) == acme

    again = carry_out(purchase(acme, globex))
    expect filled_lists(again) == ["domains", "rehomed"]
    expect again.json_at("domains") == `["acme.de"]` and ids(again, "rehomed") == [newcomer]
  })
}

test "a mistyped subdomain is moved without complaint" {
  with_desk(() => {
    expect filled_lists(carry_out(spin_off("ue.acme.com", globex))) == ["domains"]
    held = agent().get("/domains?company_id={globex}")
    expect held.int_at("items.size") == 2 and held.text_at("items.0.name") == "globex.com"
    expect held.text_at("items.1.name") == "ue.acme.com" and company_of(eve) == acme
  })
}

test "a move whose reply is too large to keep is done once, and its repeat is refused" {
  set_time_limit(10m)
  crowd: Sql = """
    with added as (
      insert into person (email, name, company_id)
      select lpad(n::text, 60, 'p') || '@acme.com', 'Pat', 1 from generate_series(1, 14000) n
      returning id)
    insert into person_domain select id, unnest(array['acme.com', 'com']) from added
    """

  with_desk(() => {
    run_sql(crowd)
    client = agent().with_header("idempotency-key", "the sale")
    expect client.post("/moves", sale.body()).int_at("rehomed.size") == 14_001
    expect refusal(client.post("/moves", sale.body())) == "409 already_done"
    expect test_db.rows("select id from person where company_id = 2").size == 14_001
  })
}
