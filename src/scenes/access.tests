import keys { KeyChecks }
import server/access_test { Customer }
import server/request_search
import server/scenarios
import ./desk {
  Move, add_administrator, add_agent, add_company, add_contact, add_person, agent, appoint,
  carry_out, change_address, close, file_claim, log_in, name_contact, place, preview, previewed,
  purchase, raise, release, set_contract, spin_off, verify, with_server,
}

with scenarios
with Keys, KeyChecks = desk.fake_keys()

fn set_up_company(name: Str) -> Customer {
  company = add_company(name)
  admin = add_administrator(name, company)
  _ = verify(file_claim(admin, company, "{name}.example").int_at("id"))
  _ = file_claim(admin, company, "{name}.test")
  _ = set_contract(company, 5)

  contact = add_contact("{name}@{name}.example", company)
  _ = raise(contact, "{name}'s open ticket")
  _ = close(raise(contact, "{name}'s closed ticket").int_at("id"))
  spin_off_lab(name, company)
  sell_branches(name, company)
  _ = agent().put("/public-domains/{name}-mail.example", "")
  _ = agent().delete("/public-domains/{name}-mail.example")

  // The test copies this with other domains, so it mustn't be about an administrator.
  _ = change_address(agent(), add_person("mistyped@{name}.example"), "corrected@{name}.example")

  member = add_person("member@{name}.example")
  _ = name_contact(admin, company, member)
  _ = admin.delete("/companies/{company}/contacts/{member}")
  _ = name_contact(admin, company, member)
  account = appoint(member, company).int_at("id")
  leaver = log_in("leaver of {name}", account)

  // The test copies the last request for a token, which would otherwise sign the leaver out.
  _ = log_in("spare agent", add_agent("Sam"))

  Customer {
    people: [admin],
    staff: [agent()],
    refused: [
      (
        admin,
        "POST PUT DELETE /* except /companies/:company_id/claims /claims/:id /companies/:company_id/contacts/*",
      ),
    ],
    staff_only: [
      "/accounts/*",
      "/agents",
      "/callers",
      "/moves/*",
      "/public-domains/*",
      "POST /companies",
      "POST /people",
      "/people/:id/email",
      "/people/:id/placement",
      "POST /tickets/*",
      "POST /claims/*",
      "/companies/:company_id/administrators",
      "PUT /companies/:company_id/contract",
    ],
    leavers: [(leaver, agent().new_request("DELETE", "/accounts/{account}", ""))],
  }
}

fn spin_off_lab(name: Str, company: Int) {
  person = add_contact("{name}@lab.{name}.example", company)
  hold_back = List.filled_by(2, _ => raise(person, "{name}'s secret").int_at("id"))
  deal = Move { ..spin_off("lab.{name}.example", add_company("{name}'s lab")), hold_back }
  _ = (preview(deal), carry_out(deal))

  // It's given back, so that the search can make the move again.
  _ = carry_out(previewed(release("lab.{name}.example")))
}

// Between them, these two deals have each field that `spin_off_lab` leaves out.
fn sell_branches(name: Str, company: Int) {
  buyer = add_company("{name}'s branches")
  domains = ["east", "west"].map(branch => "{branch}.{name}.example")
  consultants = domains.map(domain => add_person("consultant@{domain}"))
  for person in consultants { _ = place(person, company) }

  for deal in [
    Move { domains, kind: "spin_off", to_company_id: buyer, bring: consultants, contacts: [] },
    Move { ..purchase(buyer, company), contacts: consultants },
  ] {
    _ = (preview(deal), carry_out(deal))
  }
}

// This finds each route by itself, including any that are added later.
test "each route keeps companies apart" {
  set_time_limit(10m)
  access_test.run(with_server, set_up_company)
}

// Each seed takes about a minute.
type Seed = request_search.Seed where it < 16

test "no request panics or breaks one of the database's rules" (seed: Seed) {
  set_time_limit(10m)
  request_search.run(with_server, seed, set_up_company)
}
