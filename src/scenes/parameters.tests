// A query parameter is used or refused, and never ignored.
import keys { KeyChecks }
import server/scenarios { Reply, anonymous }
import server/test_db
import ./desk { agent, ids, log_in, set_up_small_desk, with_server }

with scenarios
with Keys, KeyChecks = desk.fake_keys()

fn expect_refused(reply: Reply, name: Str) {
  expect reply.status() == 400 and reply.text_at("field") == name
}

test "a mistyped or empty filter is refused by name, once the caller has been let in" {
  with_server(() => {
    _ = set_up_small_desk()
    ann = log_in("ann", 4)
    for (path, name) in [
      ("/tickets?companyid=2", "companyid"),
      ("/tickets?company_id=", "company_id"),
      ("/claims?status=", "status"),
      ("/people?email=ann@acme.com", "email"),
    ] {
      for client in [agent(), ann] { expect_refused(client.get(path), name) }
      expect anonymous().get(path).status() == 401
    }

    expect ann.get("/accounts?companyid=1").status() == 403
    expect ids(agent().get("/tickets?company_id=2&after=&limit=10")) == [2]
    expect anonymous().get("/healthz?probe=1").status() == 200
  })
}

test "a move with a fingerprint in its query is refused, and changes nothing" {
  with_server(() => {
    _ = set_up_small_desk()
    stored = test_db.read_rows()
    deal = `{"from_company_id":1,"kind":"acquisition","to_company_id":2}`
    expect_refused(agent().post("/moves?fingerprint=wrong", deal), "fingerprint")
    expect test_db.read_rows() == stored
  })
}
