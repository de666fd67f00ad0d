// Helpers for the scenes, which run the real server beside an empty database, on a simulated
// network and clock. The clock starts on 2027-03-01.
import json { Json }
import keys { FakeKeys }
import sql
import server/db { Schema }
import server/scenarios { Reply, TestClient, as_user }
import server/test_db
import ../database
import ../main

const admin_token: Str = "the first agent's token for tests"

// The test database accepts any client, so its password is empty.
pub fn fake_keys() -> FakeKeys {
  FakeKeys.with_keys([("DATABASE_URL", "".bytes), ("ADMIN_TOKEN", admin_token.bytes)])
}

pub fn with_server(scene: fn()) { test_db.run(main.main, database.Migrations.steps, scene) }

pub fn with_token(name: Str, token: Str) -> TestClient {
  as_user(name).with_header("authorization", "Bearer {token}")
}

pub fn agent() -> TestClient { with_token("agent", admin_token) }

pub fn add_company(name: Str) -> Int {
  agent().post("/companies", json.object().put("name", name).finish()).int_at("id")
}

// Returns a refusal's status and code, as in "409 decided".
pub fn refusal(reply: Reply) -> Text { "{reply.status()} {reply.text_at("code")}" }

pub fn file_claim(client: TestClient, company: Int, domain: Str) -> Reply {
  client.post("/companies/{company}/claims", json.object().put("domain", domain).finish())
}

pub fn verify(claim_id: Int) -> Reply { agent().post("/claims/{claim_id}/verify", "") }

pub fn give_domain(company: Int, domain: Str) {
  expect verify(file_claim(agent(), company, domain).int_at("id")).status() == 200
}

pub fn add_person(email: Str) -> Int {
  agent()
    .post("/people", json.object().put("email", email).put("name", email.first_bytes(200)).finish())
    .int_at("id")
}

pub fn change_address(client: TestClient, person: Int, email: Str) -> Reply {
  client.put("/people/{person}/email", json.object().put("email", email).finish())
}

pub fn place(person: Int, company: Int) -> Reply {
  agent().put("/people/{person}/placement", json.object().put("company_id", company).finish())
}

pub fn company_of(person: Int) -> Int? {
  agent().get("/people/{person}").json_at("company_id").to_int()
}

// Returns their account.
pub fn add_agent(name: Str, by: TestClient = agent()) -> Int {
  reply = by.post("/agents", json.object().put("name", name).finish())
  expect reply.status() == 201
  reply.int_at("id")
}

pub fn ask_for_token(client: TestClient, account: Int) -> Reply {
  client.post("/accounts/{account}/token", "")
}

pub fn log_in(name: Str, account: Int) -> TestClient {
  with_token(name, ask_for_token(agent(), account).text_at("token"))
}

pub fn appoint(person: Int, company: Int) -> Reply {
  agent()
    .post("/companies/{company}/administrators", json.object().put("person_id", person).finish())
}

// Adds a consultant, who stays with the company whatever happens to its domains.
pub fn add_administrator(name: Str, company: Int) -> TestClient {
  person = add_person("{name}@gmail.com")
  expect place(person, company).status() == 200
  log_in(name, appoint(person, company).int_at("id"))
}

pub fn set_contract(
  company: Int,
  allowance: Int,
  ends_on: Str = "2027-12-31",
  starts_on: Str = "2027-01-01",
) -> Reply {
  terms = json.object().put("plan", "Gold").put("allowance", allowance)
  body = terms.put("starts_on", starts_on).put("ends_on", ends_on).finish()
  agent().put("/companies/{company}/contract", body)
}

// Adds a company that has a domain and a contract.
pub fn add_customer(domain: Str, allowance: Int) -> Int {
  company = add_company(domain)
  give_domain(company, domain)
  expect set_contract(company, allowance).status() == 204
  company
}

pub fn name_contact(client: TestClient, company: Int, person: Int) -> Reply {
  client.put("/companies/{company}/contacts/{person}", "")
}

pub fn add_contact(email: Str, company: Int) -> Int {
  person = add_person(email)
  expect name_contact(agent(), company, person).status() == 204
  person
}

// Returns one number from each item of a list in the reply.
pub fn ids(reply: Reply, list: Str = "items", field: Str = "id") -> List<Int> {
  List.filled_by(reply.int_at("{list}.size"), i => reply.int_at("{list}.{i}.{field}"))
}

pub fn contacts(company: Int) -> List<Int> { ids(agent().get("/companies/{company}/contacts")) }

pub fn look_up(email: Str) -> Reply { agent().get("/callers?email={email.percent_encode()}") }
pub fn has_support(email: Str) -> Bool { look_up(email).json_at("has_support") == "true" }

pub fn raise(person: Int, subject: Str = "It's broken") -> Reply {
  agent().post("/tickets", json.object().put("person_id", person).put("subject", subject).finish())
}

pub fn open_ticket(person: Int) -> Int { raise(person).int_at("id") }
pub fn close(ticket: Int) -> Reply { agent().post("/tickets/{ticket}/close", "") }

pub fn closed_ticket(person: Int) -> Int { close(open_ticket(person)).int_at("id") }

// Acme (1) and Globex (2) each have a contact with a ticket. Accounts 2 and 3 are the agents Kim
// and Lee, who are returned. Accounts 4 and 5 are the contacts Ann and Gus, who have no tokens yet.
pub fn set_up_small_desk() -> (TestClient, TestClient) {
  for name in ["Kim", "Lee"] { _ = add_agent(name) }
  for (name, domain) in [("ann", "acme.com"), ("gus", "globex.com")] {
    company = add_company(domain)
    give_domain(company, domain)
    terms = `{"plan":"Gold","allowance":2,"starts_on":"2020-01-01"}`
    expect agent().put("/companies/{company}/contract", terms).status() == 204

    contact = add_contact("{name}@{domain}", company)
    _ = open_ticket(contact)
    expect appoint(contact, company).status() == 201
  }

  (log_in("kim", 2), log_in("lee", 3))
}

// ## The database

// Saves a statement behind the server's back, in a transaction of its own.
pub fn run_sql(statement: Sql) {
  with db.Pool = db.new_pool(), db.Db = test_db.of_scene() {
    db.transaction(tx => tx.execute(db.unchecked(statement)))
  }
}

// Returns the database's reason for refusing a statement, or else "it was saved".
pub fn try_sql(statement: Sql) -> Text {
  run_sql(statement) catch e { return "{e.detail()}" }
  "it was saved"
}

// Expects `steps` to leave every row as it was.
pub fn saving_nothing<T>(steps: fn() -> T) -> T {
  stored = test_db.read_rows()
  answer = steps()
  expect test_db.read_rows() == stored
  answer
}

// ## Moves

// A move's request. A field that's none is left out of the body.
pub data Move {
  domain: Text? = none,
  domains: List<Text>? = none,
  from_company_id: Int? = none,
  kind: Text,
  to_company_id: Int? = none,
  bring: List<Int>? = none,
  contacts: List<Int>? = none,
  hold_back: List<Int>? = none,
  fingerprint: Text? = none,
  raw: List<(Text, Text)> = [],
}

Move is Json { skip raw }

pub fn acquisition(domain: Str, new_company: Int) -> Move {
  Move { domain, kind: "acquisition", to_company_id: new_company }
}

pub fn acquisition_of_all(domains: List<Text>, new_company: Int) -> Move {
  Move { domains, kind: "acquisition", to_company_id: new_company }
}

// An acquisition of a whole company.
pub fn purchase(old_company: Int, new_company: Int) -> Move {
  Move { from_company_id: old_company, kind: "acquisition", to_company_id: new_company }
}

pub fn spin_off(domain: Str, new_company: Int) -> Move {
  Move { domain, kind: "spin_off", to_company_id: new_company }
}

pub fn release(domain: Str) -> Move { Move { domain, kind: "release" } }

// A release leaves out the new company.
pub fn Move.with_kind(self, kind: Str) -> Move {
  Move { ..copy self, kind, to_company_id: if kind == "release" { none } else { @to_company_id } }
}

pub fn Move.with_fingerprint_of(self, shown: Reply) -> Move {
  Move { ..copy self, fingerprint: shown.text_at("fingerprint") }
}

// Sets a field to any JSON, such as a null.
pub fn Move.with_raw(self, field: Str, value: Str) -> Move {
  Move { ..copy self, raw: @raw + [(copy field, copy value)] }
}

pub fn Move.body(self) -> Text {
  var fields = tree_of(json.encode(self))
  for (field, value) in @raw { expect fields.put(field, tree_of(value)) }
  fields.json()
}

fn tree_of(text: Str) -> json.Tree { json.Tree.read_json(text) else panic("it's JSON") }

pub fn preview(move: Move) -> Reply { agent().post("/moves/preview", move.body()) }
pub fn carry_out(move: Move) -> Reply { agent().post("/moves", move.body()) }

// Returns the move with its own preview's fingerprint.
pub fn previewed(move: Move) -> Move { move.with_fingerprint_of(preview(move)) }

// Expects both routes to refuse it alike and change nothing. Returns the status and the code, or
// for a 400, the field.
pub fn refused(move: Move) -> Text {
  answers = saving_nothing(() => [preview(move), carry_out(move)]).map(reply => {
    match reply.status() {
      400 => "400 {reply.text_at("field")}"
      404 => "404"
      else => refusal(reply)
    }
  })

  expect answers[0] == answers[1]
  answers[0]
}

// A preview doesn't compare fingerprints, so only the move is refused.
pub fn expect_stale(move: Move) {
  expect refusal(saving_nothing(() => carry_out(move))) == "409 stale_preview"
}

pub fn ticket_ids(reply: Reply, list: Str) -> List<Int> {
  List.filled_by(reply.int_at("{list}.size"), i => reply.int_at("{list}.{i}"))
}
