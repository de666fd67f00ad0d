// A query parameter is used or refused, and never ignored.
import keys { KeyChecks }
import server/scenarios { Reply, anonymous }
import server/test_db
import ./desk {
  agent, ids, log_in, purchase, refusal, saving_nothing, set_up_small_desk, with_server,
}

with scenarios
with Keys, KeyChecks = desk.fake_keys()

fn expect_refused(reply: Reply, name: Str) {
  expect reply.status() == 400 and reply.text_at("field") == name
}

test "a mistyped or empty filter is refused by name, once the caller has been let in" {
  with_server(() => {
    _ = set_up_small_desk()
    ann = log_in("ann", 4)
    for (path, name) in [
      ("/tickets?companyid=2", "companyid"),
      ("/tickets?company_id=", "company_id"),
      ("/claims?status=", "status"),
      ("/people?email=ann@acme.com", "email"),
    ] {
      for client in [agent(), ann] { expect_refused(client.get(path), name) }
      expect anonymous().get(path).status() == 401
    }

    expect ann.get("/accounts?companyid=1").status() == 403
    expect ids(agent().get("/tickets?company_id=2&after=&limit=10")) == [2]
    expect anonymous().get("/healthz?probe=1").status() == 200
  })
}

test "a move with a fingerprint in its query is refused, and changes nothing" {
  with_server(() => {
    _ = set_up_small_desk()
    reply = saving_nothing(() => agent().post("/moves?fingerprint=wrong", purchase(1, 2).body()))
    expect_refused(reply, "fingerprint")
  })
}

test "a repeat under an idempotency key is refused if it adds a parameter" {
  with_server(() => {
    client = agent().with_header("idempotency-key", "add Acme")
    expect client.post("/companies", `{"name":"Acme"}`).status() == 201
    expect_refused(client.post("/companies?name=Globex", `{"name":"Acme"}`), "name")
  })
}

test "each list takes its filters, and can be read a page at a time" {
  with_server(() => {
    _ = set_up_small_desk()
    for (list, has_more) in [
      ("/accounts?company_id=2&", false),
      ("/claims?company_id=2&status=verified&", false),
      ("/companies?", true),
      ("/companies/2/contacts?", false),
      ("/domains?company_id=2&", false),
      ("/people?company%5Fid=2&", false),
      ("/public-domains?&", true),
      ("/tickets?company_id=2&person_id=2&status=open&", false),
    ] {
      expect agent().call("HEAD", "{list}limit=1", "").status() == 200
      first = agent().get("{list}after=&limit=1")
      expect first.int_at("items.size") == 1 and first.contains(`"next":"`) == has_more
      if has_more {
        second = agent().get("{list}after={first.text_at("next")}")
        expect second.json_at("items.0") == agent().get(list).json_at("items.1")
      }
    }
  })
}

// Returns a method and a path for each route, including any that are added later.
fn routes() -> List<(Text, Text)> {
  served = scenarios.served_routes().filter(((_, pattern)) => pattern != "/healthz")
  expect not served.is_empty()
  served.map(((method, pattern)) => (copy method, scenarios.fill_in_path(pattern, ["2"])[0]))
}

// A route that takes one of these names can't use its value, so it has to refuse that too.
const unusable: Str = """
  after=! limit=! limit= email=! email= status=! status= person_id=! person_id= company_id=!
  company_id= company_id companyid=2 Company_id=2 company_id[]=2 id=2 fingerprint=wrong other= =2
  after=!&after= after=&after=! limit=1&limit=2 company_id=1&company_id=2 company_id=2&company_id=
  """

test "no route ignores a parameter" {
  set_time_limit(2m)
  with_server(() => {
    _ = set_up_small_desk()
    stored = test_db.read_rows()
    for (method, path) in routes() {
      for query in unusable.words() {
        reply = agent().call(method, "{path}?{query}", "")
        expect reply.status() == 400 and reply.text_at("error").starts_with(query.cut('=').0)
      }
    }

    expect test_db.read_rows() == stored
  })
}

test "an unknown name is refused, even after known ones" (name: Text, value: Text) {
  if "company_id person_id status after limit".words().has(name) { return }

  with_server(() => {
    query = "company_id=2&after=&{name.percent_encode()}={value.percent_encode()}"
    reply = agent().get("/tickets?{query}")
    expect refusal(reply) == "400 unknown_name"
    if name != "" { expect reply.text_at("field") == name }
  })
}

test "on every route, a caller who isn't let in hears that first" {
  with_server(() => {
    _ = set_up_small_desk()
    ann = log_in("ann", 4)
    for (method, path) in routes() {
      expect anonymous().call(method, "{path}?other=1", "").status() == 401

      is_for_agents = ann.call(method, path, "").status() == 403
      expect ann.call(method, "{path}?other=1", "").status()
        == if is_for_agents { 403 } else { 400 }
    }
  })
}
