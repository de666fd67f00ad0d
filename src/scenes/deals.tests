// What a deal covers, and who gets its places. Each scene starts from the same desk.
import keys { KeyChecks }
import tasks
import server/scenarios { Reply, TestClient }
import server/test_db
import ./desk {
  Move, acquisition, acquisition_of_all, add_company, add_person, agent, appoint, carry_out, close,
  company_of, contacts, expect_stale, file_claim, give_domain, ids, log_in, name_contact,
  open_ticket, place, preview, previewed, purchase, refusal, refused, release, saving_nothing,
  set_contract, ticket_ids, with_server,
}

with scenarios
with Keys, KeyChecks = desk.fake_keys()

const acme = 1
const globex = 2
const initech = 3

const sam = 1
const tom = 2
const ann = 3
const uwe = 4
const eva = 5
const con = 6
const lee = 7
const ida = 8
const pat = 9

const addresses: Str = """
  sam@acme.com tom@acme.com ann@acme.com uwe@acme.de eva@acme.de con@gmail.com lee@lab.acme.com
  ida@ops.acme.com pat@acme.de
  """

// The scene is given Con's client.
fn with_desk(scene: fn(TestClient)) {
  with_server(() => {
    for name in ["Acme", "Globex", "Initech"] { _ = add_company(name) }
    for company in [acme, globex] { expect set_contract(company, 4).status() == 204 }
    give_domain(initech, "ops.acme.com")
    for domain in ["lab.acme.com", "acme.de", "acme.com"] { give_domain(acme, domain) }

    for address in addresses.words() { _ = add_person(address) }
    expect place(con, acme).status() == 200 and place(pat, initech).status() == 200
    for contact in [ann, uwe, eva, con] {
      expect name_contact(agent(), acme, contact).status() == 204
      _ = open_ticket(contact)
    }

    expect close(1).status() == 200
    scene(log_in("con", appoint(con, acme).int_at("id")))
  })
}

const both = acquisition_of_all(["ACME.DE.", "acme.com"], globex)
const german = acquisition("acme.de", globex)
const unverified = acquisition("nobody.org", globex)

// Expects the preview to change nothing, and the move to give the same reply.
fn preview_and_move(move: Move) -> Reply {
  shown = saving_nothing(() => preview(move))
  expect shown.status() == 200 and carry_out(move).body == shown.body
  shown
}

fn people_of(company: Int) -> List<Int> { ids(agent().get("/people?company_id={company}")) }
fn tickets_of(company: Int) -> List<Int> { ids(agent().get("/tickets?company_id={company}")) }

fn domains_of(company: Int) -> List<Text> {
  reply = agent().get("/domains?company_id={company}")
  List.filled_by(reply.int_at("items.size"), i => reply.text_at("items.{i}.name"))
}

fn is_placed(person: Int) -> Bool {
  agent().get("/people/{person}").json_at("is_placed_by_hand") == "true"
}

fn sites(count: Int) -> List<Text> { List.filled_by(count, n => "site{n}.acme.com") }

// ## Several domains

test "places are filled once, from the people at all the domains" {
  with_desk(_ => {
    other_way = preview(acquisition_of_all(["acme.com", "ACME.DE."], globex))
    done = preview_and_move(both)
    expect done.body == other_way.body
    expect done.json_at("domain") == "null" and done.json_at("domains") == `["acme.com","acme.de"]`
    expect ids(done, "rehomed") == [sam, tom, ann, uwe, eva]
    expect ids(done, "named_contacts") == [uwe, eva, ann, sam]
    expect ids(done, "gain_support") == [sam] and ids(done, "lose_support").is_empty()
    expect ticket_ids(done, "tickets_following") == [2, 3] and tickets_of(globex) == [2, 3]
    expect done.json_at("placed_staying") == `[{"id":6,"email":"con@gmail.com"}]`

    expect people_of(acme) == [con, lee] and people_of(initech) == [ida, pat]
    expect domains_of(globex) == ["acme.com", "acme.de"] and domains_of(acme) == ["lab.acme.com"]
    expect contacts(globex) == [sam, ann, uwe, eva]
  })
}

test "one name may be below another, verified or not, and the buyer's claims are settled" {
  with_desk(_ => {
    for domain in ["acme.com", "eu.acme.com"] {
      expect file_claim(agent(), globex, domain).status() == 201
    }

    unsold = file_claim(agent(), globex, "acme.de").int_at("id")
    sold: List<Text> = ["lab.acme.com", "eu.acme.com", "eu-west.acme.com", "acme.com"]
    done = preview_and_move(acquisition_of_all(sold, globex))
    expect done.json_at("domains") == `["acme.com","eu-west.acme.com","eu.acme.com","lab.acme.com"]`
    expect ids(done, "rehomed") == [sam, tom, ann, lee] and domains_of(globex).size == 4
    expect ids(agent().get("/claims?status=pending")) == [unsold]
  })
}

test "one company has to hold all the domains" {
  with_desk(_ => {
    give_domain(globex, "globex.com")
    var names: List<Text> = ["acme.de"]
    for (name, code) in [
      ("ops.acme.com", "mixed_companies"),
      ("globex.com", "already_there"),
      ("nobody.org", "not_verified"),
    ] {
      names.push(name)
      for order in [copy names, names.reversed()] {
        expect refused(acquisition_of_all(order, globex)) == "409 {code}"
      }
    }

    expect refused(acquisition_of_all(["acme.de", "ops.acme.com", "nobody.org"], globex))
      == "409 not_verified"
    expect refused(acquisition_of_all(["acme.com", "eu.ops.acme.com"], globex))
      == "409 mixed_companies"
    expect refused(acquisition_of_all(["acme.com", "gmail.com"], globex)) == "409 not_verified"
  })
}

test "a deal names 1 to 100 different domains, in one field" {
  with_desk(_ => {
    expect refused(Move { ..both, domains: none, hold_back: [] }) == "400 domain"
    expect refused(both.with_raw("domain", "null")) == "400 domain"
    expect refused(Move { ..both, domain: "nobody.org" }) == "400 domains"
    expect refused(german.with_raw("domains", "null")) == "400 domains"
    expect refused(acquisition_of_all([], globex)) == "400 domains"
    expect refused(acquisition_of_all(["acme.de", "ACME.DE."], globex)) == "400 domains"
    expect refused(both.with_raw("domains", `["acme.de", null]`)) == "400 domains[1]"
    expect refused(both.with_kind("release")) == "400 domains"
    expect refused(acquisition_of_all(sites(101), globex)) == "400 domains"
    expect preview_and_move(acquisition_of_all(sites(100), globex)).int_at("domains.size") == 100
  })
}

test "a move of one domain lists it in both fields" {
  kind = each("acquisition", "spin_off", "release")
  with_desk(_ => {
    done = preview_and_move(acquisition("ACME.DE", globex).with_kind(kind))
    expect done.text_at("domain") == "acme.de" and done.json_at("domains") == `["acme.de"]`
  })
}

// ## People who were placed by hand

test "someone who is brought counts like anyone who moves, and is still placed by hand" {
  with_desk(administrator => {
    done = preview_and_move(Move { ..both, bring: [con] })
    expect ids(done, "rehomed") == [sam, tom, ann, uwe, eva, con]
    expect ids(done, "named_contacts") == [uwe, eva, con, ann]
    expect ids(done, "gain_support").is_empty() and ids(done, "lose_support").is_empty()
    expect ticket_ids(done, "tickets_following") == [2, 3, 4]
    expect ids(done, "placed_staying").is_empty() and ids(done, "lose_administration") == [con]

    expect administrator.get("/tickets").status() == 401
    expect people_of(globex).filter(person => is_placed(person)) == [con]

    expect agent().delete("/people/{con}/placement").status() == 200
    expect company_of(con) is none and not is_placed(con)
  })
}

test "someone placed by hand at a domain that moves goes once if brought, and otherwise stays" {
  kind = each("acquisition", "spin_off")
  with_desk(_ => {
    for person in [eva, uwe, sam] { expect place(person, acme).status() == 200 }
    done = preview_and_move(Move { ..german, kind, bring: [eva, sam] })
    expect ids(done, "rehomed") == [sam, eva] and ids(done, "placed_staying") == [uwe, con]
    expect people_of(globex) == [sam, eva] and is_placed(sam) and is_placed(eva)
  })
}

test "a release lists those who stay too" {
  with_desk(_ => {
    expect ids(preview_and_move(release("acme.de")), "placed_staying") == [con]
  })
}

test "only those who were placed by hand in the old company can be brought" {
  with_desk(_ => {
    expect place(tom, globex).status() == 200
    for stranger in [lee, pat, 99, sam, tom] {
      expect refused(Move { ..both, bring: [stranger] }) == "409 not_placed"
      expect refused(Move { ..both, bring: [con, stranger] }) == "409 not_placed"
    }

    expect refused(unverified.with_raw("bring", "null")) == "400 bring"
    expect refused(Move { ..unverified, bring: [con, con] }) == "400 bring"
    expect refused(Move { ..release("nobody.org"), bring: [] }) == "400 bring"
  })
}

// ## A whole company

const whole = purchase(acme, globex)

test "a company that's bought gives up its domains and people, and keeps the rest" {
  with_desk(_ => {
    pending = file_claim(agent(), acme, "acme.org").int_at("id")
    done = preview_and_move(Move { ..whole, hold_back: [2] })
    expect done.json_at("domain") == "null"
    expect done.json_at("domains") == `["acme.com","acme.de","lab.acme.com"]`
    expect ids(done, "rehomed") == [sam, tom, ann, uwe, eva, con, lee]
    expect ids(done, "named_contacts") == [eva, con, ann, uwe]
    expect ticket_ids(done, "tickets_following") == [3, 4]
    expect ticket_ids(done, "tickets_staying") == [2] and ids(done, "placed_staying").is_empty()

    expect people_of(acme).is_empty() and domains_of(acme).is_empty() and tickets_of(acme) == [1, 2]
    expect agent().get("/companies/{acme}/contract").int_at("allowance") == 4
    expect ids(agent().get("/claims?company_id={acme}&status=pending")) == [pending]
    expect domains_of(initech) == ["ops.acme.com"] and people_of(initech) == [ida, pat]
    expect people_of(globex).filter(person => is_placed(person)) == [con]
  })
}

test "a company with no domains can be bought, even if it has no people" {
  with_desk(_ => {
    agency = add_company("Agency")
    expect place(con, agency).status() == 200

    // Con's ticket is with Acme, which is a third company here.
    done = preview_and_move(purchase(agency, globex))
    expect done.json_at("domains") == "[]" and ids(done, "rehomed") == [con]
    expect tickets_of(globex).is_empty()
    expect ids(preview_and_move(purchase(agency, globex)), "rehomed").is_empty()
  })
}

test "a company with over 100 domains can be bought" {
  with_desk(_ => {
    expect carry_out(acquisition_of_all(sites(100), initech).with_kind("spin_off")).status() == 200
    expect preview_and_move(purchase(initech, globex)).int_at("domains.size") == 101
    expect domains_of(initech).is_empty() and people_of(globex) == [ida, pat]
  })
}

test "a company that's bought keeps the open tickets of those who had already left" {
  with_desk(_ => {
    expect place(uwe, globex).status() == 200 and place(eva, initech).status() == 200
    expect ids(preview_and_move(whole), "rehomed") == [sam, tom, ann, con, lee]
    expect tickets_of(acme) == [1, 2, 3]
  })
}

test "a whole company only goes to another, in an acquisition that names nothing else" {
  with_desk(_ => {
    expect refused(purchase(globex, globex)) == "409 already_there"
    unknown = purchase(99, globex)
    expect refused(unknown) == "404"

    for kind in ["spin_off", "release"] {
      expect refused(unknown.with_kind(kind)) == "400 from_company_id"
    }

    expect refused(Move { ..whole, bring: [con] }) == "400 bring"
    expect refused(Move { ..copy unknown, bring: [] }) == "400 bring"
    expect refused(Move { ..german, from_company_id: 99 }) == "400 from_company_id"
    expect refused(Move { ..both, from_company_id: 99 }) == "400 from_company_id"
    expect refused(both.with_raw("from_company_id", "null")) == "400 from_company_id"
  })
}

test "a domain that's verified after a company's preview stops the move" {
  with_desk(_ => {
    deal = previewed(whole)
    give_domain(acme, "acme.fr")
    expect_stale(deal)
  })
}

// ## Choosing the contacts

test "just the chosen people get places, and a spin-off's tickets go by those" {
  with_desk(_ => {
    done = preview_and_move(Move { ..both, kind: "spin_off", contacts: [eva, tom] })
    expect ids(done, "named_contacts") == [tom, eva] and contacts(globex) == [tom, eva]
    expect ids(done, "gain_support") == [tom] and ids(done, "lose_support") == [ann, uwe]
    expect ticket_ids(done, "tickets_following") == [3]
    expect ticket_ids(done, "tickets_staying") == [2]
  })
}

test "an empty list of contacts fills no places" {
  with_desk(_ => {
    done = preview_and_move(Move { ..german, contacts: [] })
    expect done.text_at("domain") == "acme.de" and done.json_at("domains") == `["acme.de"]`
    expect ids(done, "rehomed") == [uwe, eva] and ids(done, "lose_support") == [uwe, eva]
    expect ticket_ids(done, "tickets_following") == [2, 3] and contacts(globex).is_empty()
  })
}

test "the chosen people have to move, and then to fit the free places" {
  with_desk(_ => {
    expect refused(Move { ..both, contacts: [sam, tom, ann, uwe, eva] }) == "409 not_enough_places"
    choices: [List<Int>] = [[con], [99], [sam, tom, ann, uwe, eva, pat]]
    for chosen in choices {
      expect refused(Move { ..both, contacts: chosen }) == "409 unaffected_person"
    }

    expect place(ida, globex).status() == 200 and name_contact(agent(), globex, ida).status() == 204
    expect refused(Move { ..whole, contacts: [ida] }) == "409 unaffected_person"
    expect refused(Move { ..whole, contacts: [sam, tom, con, lee] }) == "409 not_enough_places"
    _ = preview_and_move(Move { ..whole, contacts: [lee, con, sam] })
    expect contacts(globex) == [sam, con, lee, ida]
  })
}

test "a company without a contract has no places to choose for" {
  with_desk(_ => {
    sale = acquisition("acme.de", initech)
    expect refused(Move { ..copy sale, contacts: [uwe] }) == "409 not_enough_places"
    expect ids(carry_out(Move { ..sale, contacts: [] }), "rehomed") == [uwe, eva]
  })
}

test "contacts can't be null, repeat anyone or be in a release" {
  with_desk(_ => {
    for deal in [both, purchase(99, globex)] {
      expect refused(deal.with_raw("contacts", "null")) == "400 contacts"
      expect refused(Move { ..copy deal, contacts: [uwe, uwe] }) == "400 contacts"
      expect refused(deal.with_raw("contacts", "[4, null]")) == "400 contacts[1]"
    }

    expect refused(Move { ..release("acme.de"), contacts: [] }) == "400 contacts"
  })
}

test "the fingerprint covers who stays, who is brought and who is chosen, in any order" {
  with_desk(_ => {
    before_placing = previewed(both)
    expect place(lee, acme).status() == 200
    expect_stale(before_placing)

    deal = Move { ..both, bring: [con, lee], contacts: [sam, con], hold_back: [2, 4] }
    shown = preview(deal)
    expect_stale(Move { ..deal.with_fingerprint_of(shown), bring: [con] })
    expect_stale(Move { ..deal.with_fingerprint_of(shown), contacts: [tom, con] })

    reordered = Move { ..both, bring: [lee, con], contacts: [con, sam], hold_back: [4, 2] }
    expect preview_and_move(reordered).body == shown.body
  })
}

// ## Races and failures

test "whatever fails, a company is bought whole or not at all, and a retry gets the outcome" {
  set_time_limit(10m)
  with_desk(_ => {
    shown = preview(whole)
    client = agent().with_header("idempotency-key", "the deal")
    _ = simulate(() => client.post("/moves", whole.body()))

    holders = test_db.rows("""
      select company_id from domain where name <> 'ops.acme.com'
      union select company_id from person where id <= 7
      union select company_id from named_contact
      union select company_id from ticket where status = 'open'
      """)
    expect holders.size == 1
    expect client.post("/moves", whole.body()).body == shown.body
    expect contacts(globex) == [ann, uwe, eva, con]
  })
}

test "of two deals that share a domain, one gets all that it names and the other nothing" {
  set_time_limit(10m)
  with_desk(_ => {
    deals = [both, acquisition_of_all(["lab.acme.com", "acme.de"], initech)]
    replies = simulate(only: [], () => tasks.map_index(2, i => carry_out(deals[i])))

    if replies[0].status() == 200 {
      expect refusal(replies[1]) == "409 mixed_companies"
      expect people_of(globex) == [sam, tom, ann, uwe, eva] and people_of(initech) == [ida, pat]
    } else {
      expect refusal(replies[0]) == "409 mixed_companies"
      expect people_of(globex).is_empty() and people_of(initech) == [uwe, eva, lee, ida, pat]
    }
  })
}

test "while a company is bought, a newcomer goes with it and someone placed elsewhere doesn't" {
  set_time_limit(10m)
  with_desk(_ => {
    replies = simulate(only: [], () => tasks.map_index(3, i => match i {
      0 => carry_out(whole)
      1 => place(con, initech)
      else => agent().post("/people", `{"email":"bo@acme.de","name":"Bo"}`)
    }))

    expect people_of(globex) == [sam, tom, ann, uwe, eva, lee, replies[2].int_at("id")]
    expect people_of(initech) == [con, ida, pat]
  })
}
