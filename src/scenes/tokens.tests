// Who may issue a token, and what becomes of it when they're removed.
import json
import keys { KeyChecks }
import server/scenarios { TestClient }
import ./desk { agent, ask_for_token, ids, refusal, set_up_small_desk, with_server, with_token }

with scenarios
with Keys, KeyChecks = desk.fake_keys()

fn issue(issuer: TestClient, account: Int) -> TestClient {
  reply = ask_for_token(issuer, account)
  expect reply.status() == 201
  with_token("account {account}", reply.text_at("token"))
}

fn statuses(clients: [TestClient]) -> List<Int> {
  clients.map(client => client.get("/tickets").status())
}

// Returns each account that has a `token_issued_by`, with that issuer.
fn issuers() -> List<(Int, Int)> {
  listed = json.decode<Listed>(agent().get("/accounts").body)
  listed.items.filter_map(account => some((account.id, try account.token_issued_by)))
}

data Listed is json.Json { items: List<Account> }
data Account { id: Int, token_issued_by: Int? = none }
Account is json.Json { null_is_none = false }

test "only account 1 issues a token for another agent" {
  with_server(() => {
    (kim, lee) = set_up_small_desk()
    expect ask_for_token(kim, 3).status() == 403 and statuses([lee]) == [200]
    expect refusal(ask_for_token(kim, 1)) == "409 first_agent"
    expect ask_for_token(kim, 99).status() == 404

    added = kim.post("/agents", `{"name":"Sam"}`)
    expect added.status() == 201 and ask_for_token(kim, added.int_at("id")).status() == 403

    expect issuers() == [(2, 1), (3, 1)]
    expect statuses([issue(kim, 2), kim]) == [200, 401]
    expect issuers() == [(2, 2), (3, 1)]
  })
}

test "removing an agent ends the current tokens that they issued, and leaves those accounts" {
  with_server(() => {
    (kim, lee) = set_up_small_desk()
    (ann, _, gus) = (issue(kim, 4), issue(kim, 5), issue(lee, 5))
    before = issuers()

    expect agent().delete("/accounts/2").status() == 204
    expect statuses([kim, ann, lee, gus]) == [401, 401, 200, 200]
    expect before == [(2, 1), (3, 1), (4, 2), (5, 3)] and issuers() == [(3, 1), (5, 3)]
    expect ids(agent().get("/accounts")) == [1, 3, 4, 5]

    for role in ["is_administrator", "is_named_contact"] {
      expect agent().get("/people/1").json_at(role) == "true"
    }

    expect statuses([issue(lee, 4)]) == [200]
  })
}
