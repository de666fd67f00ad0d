// A caller is signed in once their headers arrive, and can then hold the body back. However their
// access ends in the meantime, the request must show nothing and save nothing.
import keys { KeyChecks }
import tasks
import server/scenarios { TestClient, wait }
import server/test_db
import ./desk {
  acquisition, add_agent, add_contact, add_customer, agent, appoint, ask_for_token, carry_out,
  change_address, file_claim, log_in, open_ticket, place, release, with_server, with_token,
}

with scenarios
with Keys, KeyChecks = desk.fake_keys()

data Request { method: Str, path: Str, body: Str = "\{}" }

// Each of these is about the rows that `set_up` adds.
const administrators_requests: [Request] = [
  Request { method: "GET", path: "/companies" },
  Request { method: "GET", path: "/companies/1/contract" },
  Request { method: "GET", path: "/domains" },
  Request { method: "GET", path: "/people" },
  Request { method: "GET", path: "/tickets" },
  Request { method: "POST", path: "/companies/1/claims", body: `{"domain":"acme.net"}` },
  Request { method: "DELETE", path: "/claims/3" },
  Request { method: "DELETE", path: "/companies/1/contacts/2" },
]

const agents_requests: [Request] = [
  Request { method: "GET", path: "/accounts" },
  Request { method: "GET", path: "/callers?email=ann@acme.com" },
  Request { method: "POST", path: "/agents", body: `{"name":"Eve"}` },
  Request { method: "POST", path: "/accounts/2/token" },
  Request { method: "POST", path: "/tickets/1/close" },
  Request { method: "PUT", path: "/people/2/email", body: `{"email":"bob@acme.com"}` },
  Request { method: "PUT", path: "/people/2/placement", body: `{"company_id":1}` },
  Request {
    method: "POST",
    path: "/moves/preview",
    body: `{"domain":"acme.com","kind":"release"}`,
  },
  Request { method: "POST", path: "/moves", body: `{"domain":"globex.com","kind":"release"}` },
]

// Ann is Acme's administrator, and Kim is an agent. These are their accounts.
const ann = 2
const kim = 3

fn set_up() {
  (acme, _) = (add_customer("acme.com", 2), add_customer("globex.com", 2))
  expect appoint(add_contact("ann@acme.com", acme), acme).int_at("id") == ann
  expect add_agent("Kim") == kim
  expect file_claim(agent(), acme, "acme.org").int_at("id") == 3
  _ = open_ticket(add_contact("bo@acme.com", acme))
}

// Calls `meanwhile` between the requests' headers and their bodies. Returns their statuses, and
// whether they saved anything.
fn interrupt(client: TestClient, requests: [Request], meanwhile: fn()) -> (List<Int>, Bool) {
  (statuses, stored) = tasks.all(
    () => tasks.map(requests, request => {
      client.with_slow_body(1s).call(request.method, request.path, request.body).status()
    }),
    () => {
      wait(100ms)
      meanwhile()
      test_db.read_rows()
    },
  )

  (statuses, test_db.read_rows() != stored)
}

type Ending =
  | token_replaced
  | account_removed
  | placed_elsewhere
  | address_changed
  | domain_sold
  | domain_released

fn end_access(account: Int, ending: Ending) {
  reply = match ending {
    :token_replaced => agent().post("/accounts/{account}/token", "")
    :account_removed => agent().delete("/accounts/{account}")
    :placed_elsewhere => place(1, 2)
    :address_changed => change_address(agent(), 1, "ann@globex.com")
    :domain_sold => carry_out(acquisition("acme.com", 2))
    :domain_released => carry_out(release("acme.com"))
  }

  expect reply.status() < 300
}

fn expect_shut_out(account: Int, requests: [Request], ending: Ending) {
  with_server(() => {
    set_up()
    leaver = log_in("leaver", account)
    (statuses, has_saved) = interrupt(leaver, requests, () => end_access(account, ending))
    expect statuses == requests.map(_ => 401) and not has_saved
  })
}

test "an administrator whose access ends can't finish a request" {
  expect_shut_out(ann, administrators_requests, each(Ending.all))
}

test "an agent whose access ends can't finish a request" {
  ending = each(Ending.token_replaced, Ending.account_removed)
  expect_shut_out(kim, each(administrators_requests, agents_requests), ending)
}

test "a request can't be finished once the agent who issued its token is removed" {
  with_server(() => {
    set_up()
    kept = with_token("kept", ask_for_token(log_in("kim", kim), ann).text_at("token"))
    (statuses, has_saved) =
      interrupt(kept, administrators_requests, () => end_access(kim, :account_removed))
    expect statuses == administrators_requests.map(_ => 401) and not has_saved
  })
}

test "the same requests succeed if it's someone else's token that's replaced" {
  (account, other, requests) =
    each((ann, kim, administrators_requests), (kim, ann, agents_requests))
  with_server(() => {
    set_up()
    stayer = log_in("stayer", account)
    (statuses, has_saved) = interrupt(stayer, requests, () => end_access(other, :token_replaced))
    expect statuses.all(status => 200 <= status <= 204) and has_saved
  })
}
