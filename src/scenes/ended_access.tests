// A caller is signed in once their headers arrive, and can then hold the body back. However their
// access ends in the meantime, the request must show nothing and save nothing.
import keys { KeyChecks }
import tasks
import server/scenarios { Reply, TestClient, wait }
import server/test_db
import ./desk {
  acquisition, add_agent, add_contact, add_customer, agent, appoint, ask_for_token, carry_out,
  change_address, file_claim, ids, log_in, open_ticket, place, refusal, release, with_server,
  with_token,
}

with scenarios
with Keys, KeyChecks = desk.fake_keys()

data Request { method: Str, path: Str, body: Str = "\{}" }

// Each of these is about the rows that `set_up` adds.
const administrators_requests: [Request] = [
  Request { method: "GET", path: "/companies" },
  Request { method: "GET", path: "/companies/1/contract" },
  Request { method: "GET", path: "/domains" },
  Request { method: "GET", path: "/people" },
  Request { method: "GET", path: "/tickets" },
  Request { method: "POST", path: "/companies/1/claims", body: `{"domain":"acme.net"}` },
  Request { method: "DELETE", path: "/claims/3" },
  Request { method: "DELETE", path: "/companies/1/contacts/2" },
]

const agents_requests: [Request] = [
  Request { method: "GET", path: "/accounts" },
  Request { method: "GET", path: "/callers?email=ann@acme.com" },
  Request { method: "POST", path: "/agents", body: `{"name":"Eve"}` },
  Request { method: "POST", path: "/accounts/2/token" },
  Request { method: "POST", path: "/tickets/1/close" },
  Request { method: "PUT", path: "/people/2/email", body: `{"email":"bob@acme.com"}` },
  Request { method: "PUT", path: "/people/2/placement", body: `{"company_id":1}` },
  Request {
    method: "POST",
    path: "/moves/preview",
    body: `{"domain":"acme.com","kind":"release"}`,
  },
  Request { method: "POST", path: "/moves", body: `{"domain":"globex.com","kind":"release"}` },
]

// Ann is Acme's administrator, and Kim is an agent. These are their accounts.
const ann = 2
const kim = 3

fn set_up() {
  (acme, _) = (add_customer("acme.com", 2), add_customer("globex.com", 2))
  expect appoint(add_contact("ann@acme.com", acme), acme).int_at("id") == ann
  expect add_agent("Kim") == kim
  expect file_claim(agent(), acme, "acme.org").int_at("id") == 3
  _ = open_ticket(add_contact("bo@acme.com", acme))
}

// What became of some requests, and of the call that came between their headers and their bodies.
data Interrupted { replies: List<Reply>, has_saved: Bool, interruption: Reply }

fn Interrupted.statuses(self) -> List<Int> { @replies.map(reply => reply.status()) }

fn Interrupted.is_shut_out(self) -> Bool {
  @statuses().all(status => status == 401) and not @has_saved
}

fn interrupt(client: TestClient, requests: [Request], meanwhile: fn() -> Reply) -> Interrupted {
  (replies, (interruption, stored)) = tasks.all(
    () => tasks.map(requests, request => {
      client.with_slow_body(1s).call(request.method, request.path, request.body)
    }),
    () => {
      wait(100ms)
      (meanwhile(), test_db.read_rows())
    },
  )

  Interrupted { replies, has_saved: test_db.read_rows() != stored, interruption }
}

type Ending =
  | token_replaced
  | account_removed
  | placed_elsewhere
  | address_changed
  | domain_sold
  | domain_released

fn end_access(account: Int, ending: Ending) -> Reply {
  reply = match ending {
    :token_replaced => ask_for_token(agent(), account)
    :account_removed => agent().delete("/accounts/{account}")
    :placed_elsewhere => place(1, 2)
    :address_changed => change_address(agent(), 1, "ann@globex.com")
    :domain_sold => carry_out(acquisition("acme.com", 2))
    :domain_released => carry_out(release("acme.com"))
  }

  expect reply.status() < 300
  reply
}

fn expect_shut_out(account: Int, requests: [Request], ending: Ending) {
  with_server(() => {
    set_up()
    leaver = log_in("leaver", account)
    expect interrupt(leaver, requests, () => end_access(account, ending)).is_shut_out()
  })
}

test "an administrator whose access ends can't finish a request" {
  expect_shut_out(ann, administrators_requests, each(Ending.all))
}

test "an agent whose access ends can't finish a request" {
  ending = each(Ending.token_replaced, Ending.account_removed)
  expect_shut_out(kim, each(administrators_requests, agents_requests), ending)
}

test "a request can't be finished once the agent who issued its token is removed" {
  with_server(() => {
    set_up()
    kept = with_token("kept", ask_for_token(log_in("kim", kim), ann).text_at("token"))
    held = interrupt(kept, administrators_requests, () => end_access(kim, :account_removed))
    expect held.is_shut_out()
  })
}

test "a token that's replaced during its own request can't take the account back" {
  with_server(() => {
    set_up()
    request = Request { method: "POST", path: "/accounts/{kim}/token" }
    held = interrupt(log_in("thief", kim), [request], () => end_access(kim, :token_replaced))
    expect held.is_shut_out()
    expect with_token("kim", held.interruption.text_at("token")).get("/accounts").status() == 200
  })
}

test "an administrator who is moved in the middle of a request can't finish it" {
  with_server(() => {
    set_up()
    request = Request { method: "POST", path: "/companies/1/claims", body: `{"domain":"acme.net"}` }
    held = interrupt(log_in("ann", ann), [request], () => end_access(ann, :domain_sold))
    expect refusal(held.replies[0]) == "401 account_ended" and held.interruption.status() == 200
    expect ids(agent().get("/claims?status=pending")) == [3]  // That's the one from set_up.
  })
}

test "the same requests succeed if it's someone else's token that's replaced" {
  (account, other, requests) =
    each((ann, kim, administrators_requests), (kim, ann, agents_requests))
  with_server(() => {
    set_up()
    stayer = log_in("stayer", account)
    held = interrupt(stayer, requests, () => end_access(other, :token_replaced))
    expect held.statuses().all(status => 200 <= status <= 204) and held.has_saved
  })
}
