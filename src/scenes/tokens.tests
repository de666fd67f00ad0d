// Who may issue a token, and when it stops working. ended_access.tests has the requests that are
// still arriving then.
import json
import keys { KeyChecks }
import sql
import tasks
import server/scenarios { TestClient }
import ./desk {
  add_agent, agent, ask_for_token, ids, log_in, refusal, set_up_small_desk, with_server, with_token,
}
import ./old_desk { with_old_database }

with scenarios
with Keys, KeyChecks = desk.fake_keys()

fn issue(issuer: TestClient, account: Int) -> TestClient {
  reply = ask_for_token(issuer, account)
  expect reply.status() == 201
  with_token("account {account}", reply.text_at("token"))
}

fn statuses(clients: [TestClient]) -> List<Int> {
  clients.map(client => client.get("/tickets").status())
}

// Returns each account that has a `token_issued_by`, with that issuer.
fn issuers() -> List<(Int, Int)> {
  listed = json.decode<Listed>(agent().get("/accounts").body)
  listed.items.filter_map(account => some((account.id, try account.token_issued_by)))
}

data Listed is json.Json { items: List<Account> }
data Account { id: Int, token_issued_by: Int? = none }
Account is json.Json { null_is_none = false }

test "a new token ends the last one, and removing an account ends them all" {
  with_server(() => {
    id = add_agent("Kim")
    (first, second) = (log_in("kim", id), log_in("kim", id))
    expect first.get("/accounts").status() == 401
    expect second.get("/accounts").text_at("items.1.name") == "Kim"
    expect refusal(second.delete("/accounts/1")) == "409 first_agent"
    expect refusal(second.post("/accounts/1/token", "")) == "409 first_agent"

    expect agent().delete("/accounts/{id}").status() == 204
    expect second.get("/accounts").status() == 401
  })
}

test "only account 1 issues a token for another agent" {
  with_server(() => {
    (kim, lee) = set_up_small_desk()
    expect ask_for_token(kim, 3).status() == 403 and statuses([lee]) == [200]
    expect refusal(ask_for_token(kim, 1)) == "409 first_agent"
    expect ask_for_token(kim, 99).status() == 404

    expect ask_for_token(kim, add_agent("Sam", by: kim)).status() == 403

    expect issuers() == [(2, 1), (3, 1)]
    expect statuses([issue(kim, 2), kim]) == [200, 401]
    expect issuers() == [(2, 2), (3, 1)]
  })
}

test "removing an agent ends the current tokens that they issued, and leaves those accounts" {
  with_server(() => {
    (kim, lee) = set_up_small_desk()
    (ann, _, gus) = (issue(kim, 4), issue(kim, 5), issue(lee, 5))
    before = issuers()

    expect agent().delete("/accounts/2").status() == 204
    expect statuses([kim, ann, lee, gus]) == [401, 401, 200, 200]
    expect before == [(2, 1), (3, 1), (4, 2), (5, 3)] and issuers() == [(3, 1), (5, 3)]
    expect ids(agent().get("/accounts")) == [1, 3, 4, 5]

    for role in ["is_administrator", "is_named_contact"] {
      expect agent().get("/people/1").json_at(role) == "true"
    }

    expect statuses([issue(lee, 4)]) == [200]
  })
}

test "a token from before issuers were recorded keeps working, and has none" {
  rows: [Sql] = [
    "insert into account (name, role) values ('Kim', 'agent')",
    "insert into account (name, role, token_hash) values ('Lee', 'agent', sha256('an-old-token-of-lee'))",
  ]

  with_old_database(rows, () => {
    lee = with_token("lee", "an-old-token-of-lee")
    expect agent().delete("/accounts/2").status() == 204
    expect statuses([lee]) == [200] and issuers().is_empty()
    expect statuses([issue(lee, 3), lee]) == [200, 401] and issuers() == [(3, 3)]
  })
}

test "a repeated request for a token issues another, so one's own can't be retried" {
  with_server(() => {
    kim = add_agent("Kim")
    keyed = agent().with_header("idempotency-key", "Kim's token")
    (first, second) = (issue(keyed, kim), issue(keyed, kim))
    expect statuses([first, second]) == [401, 200]

    own = second.with_header("idempotency-key", "my token")
    expect ask_for_token(own, kim).status() == 201
    expect ask_for_token(own, kim).status() == 401
  })
}

test "a write that's retried with a new token is still only done once" {
  with_server(() => {
    id = add_agent("Kim")
    companies = List.filled_by(2, _ => {
      kim = log_in("kim", id).with_header("idempotency-key", "add Acme")
      kim.post("/companies", `{"name":"Acme"}`).int_at("id")
    })

    expect companies == [1, 1]
  })
}

test "a token that an agent asks for as they're being removed never works" {
  account = each(2, 4)
  with_server(() => {
    (kim, lee) = set_up_small_desk()
    (asked, removed) = simulate(only: [], () => {
      tasks.all(() => ask_for_token(kim, account), () => lee.delete("/accounts/2"))
    })

    expect removed.status() == 204
    if asked.status() != 401 {
      expect statuses([with_token("kept", asked.text_at("token"))]) == [401]
    }
  })
}

// The accounts of the small desk. Up to 3 are agents.
type AccountId = Int where 1 <= it <= 5

// `by` picks one of the agents' tokens that still work.
type Step = issue(by: u8, AccountId) | remove(by: u8, AccountId)
type Steps = List<Step> where it.size <= 10

// Kim and Lee each issue a token, and are both removed in the end.
const opening: List<Step> = [:issue(by: 0, 4), :issue(by: 1, 5)]
const ending: List<Step> = [:remove(by: 0, 2), :remove(by: 0, 3)]

// Whoever issues a token keeps a copy.
data Token { client: TestClient, account: Int, issuer: Int, works: Bool = true }

test "a token works until it's replaced, or its account or its issuer is removed" (steps: Steps) {
  set_time_limit(5m)
  with_server(() => {
    (kim, lee) = set_up_small_desk()
    var removed = Set<Int>()
    var tokens: List<Token> = [
      Token { client: kim, account: 2, issuer: 1 },
      Token { client: lee, account: 3, issuer: 1 },
    ]

    for step in opening + steps + ending {
      usable = tokens.filter(token => token.works and token.account <= 3)
      agents = usable.map(token => (copy token.client, token.account)) + [(agent(), 1)]

      match step {
        :issue(by, account) => {
          (client, issuer) = agents[Int(by) % agents.size]
          reply = ask_for_token(client, account)
          may = issuer == 1 or issuer == account or account > 3
          expect reply.status() == status_for(account, removed, if may { 201 } else { 403 })
          if reply.status() == 201 {
            for edit token in tokens { token.works = token.works and token.account != account }
            tokens.push(Token {
              client: with_token("kept", reply.text_at("token")),
              account,
              issuer,
            })
          }
        }
        :remove(by, account) => {
          reply = agents[Int(by) % agents.size].0.delete("/accounts/{account}")
          expect reply.status() == status_for(account, removed, 204)
          if reply.status() == 204 { removed.add(account) }
        }
      }

      for edit token in tokens {
        if removed.has(token.account) or removed.has(token.issuer) { token.works = false }
        expect token.client.get("/tickets").status() == if token.works { 200 } else { 401 }
      }

      current = tokens.filter(token => token.works)
      expect issuers() == current.map(token => (token.account, token.issuer)).sorted()
    }
  })
}

fn status_for(account: Int, removed: Set<Int>, otherwise: Int) -> Int {
  if account == 1 { 409 } else if removed.has(account) { 404 } else { otherwise }
}
