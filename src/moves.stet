// The routes that preview a move and carry it out. A move is a deal (an acquisition or a spin-off)
// or a release, and goes through these modules in turn:
// - move_requests.stet reads what the agent asks for.
// - scopes.stet finds the old company, and the domains that change hands.
// - membership.stet says who changes company, and public_domains.stet whether they may.
// - planning.stet fills the places and picks the tickets, and choices.stet checks the agent's part.
// - outcomes.stet makes the reply, which is then saved here.
import error
import time
import server/db { Db, Tx }
import server/http
import server/verbs { Verbs }
import ./access { Agent, Credential, PersonId }
import ./contracts
import ./domains
import ./move_requests { Request, Terms }
import ./outcomes { Outcome }
import ./people
import ./planning { Move }
import ./public_domains
import ./scopes
import ./tickets

pub fn add_routes(edit router: http.Router<Credential>) {
  router.with(people.rehoming_limits, group => {
    group.query("POST /moves/preview", show_preview)
    group.change("POST /moves", carry_out)
  })
}

fn carry_out(agent: Agent, edit tx: Tx, request: Request) -> Outcome {
  // It replies with a preview from its own transaction, which has the fingerprint that was sent.
  claim if succeeds {
    (request.terms() returns terms and last preview(_, _, terms) returned shown and shown == result)
      and if request.fingerprint is some(sent) { sent == result.fingerprint }
  }

  // It saves just the domains, people, contacts and tickets that the preview lists.
  claim before domains.assign(_, _, moved, company) {
    last preview returned shown and moved == shown.domains and company == shown.to_company_id
  }

  claim before people.rehome(_, _, ids, company) {
    last preview returned shown
      and ids == shown.rehomed.map(person => person.id)
      and company == shown.to_company_id
  }

  claim before contracts.add_contacts(_, _, company, ids) {
    last preview returned shown
      and ids == shown.named_contacts.map(person => person.id)
      and company == shown.to_company_id
  }

  claim before tickets.hand_over(_, _, ids, company) {
    last preview returned shown
      and ids == shown.tickets_following
      and company == shown.to_company_id
  }

  claim if succeeds {
    people.rehome called
      and (if request.to_company_id is some(some(_)) { domains.assign called })
      and if result.to_company_id is not none {
        contracts.add_contacts called and tickets.hand_over called
      }
  }

  claim never uses Db.write except [
    domains.assign,
    domains.release,
    people.rehome,
    contracts.add_contacts,
    tickets.hand_over,
  ]

  terms = request.terms()
  outcome = preview(agent, edit tx, terms)
  if terms.fingerprint is some(previewed) and previewed != outcome.fingerprint {
    fail error.conflict("Something has changed since that preview.", code: "stale_preview")
  }

  match terms.action {
    :deal(deal) => domains.assign(agent, edit tx, outcome.domains, deal.new_company)
    :release(domain) => domains.release(agent, edit tx, domain)
  }

  people.rehome(agent, edit tx, outcome.rehomed.map(person => person.id), outcome.to_company_id)
  if outcome.to_company_id is some(company) {
    contracts.add_contacts(
      agent.user,
      edit tx,
      company,
      outcome.named_contacts.map(person => person.id),
    )
    tickets.hand_over(agent, edit tx, outcome.tickets_following, company)
  }

  outcome
}

fn show_preview(agent: Agent, edit tx: Tx, request: Request) -> Outcome {
  claim if succeeds {
    request.terms() returns terms and last preview(_, _, terms) returned shown and shown == result
  }

  preview(agent, edit tx, request.terms())
}

fn preview(agent: Agent, edit tx: Tx, terms: Terms) -> Outcome {
  // A deal is with the company that the agent named.
  claim if succeeds and terms.action is :deal(deal) { result.to_company_id == deal.new_company }

  // A ticket that the agent holds back never follows.
  claim if succeeds {
    every id in terms.hold_back { not result.tickets_following.has(id) }
  }

  // Someone who was placed by hand is only brought if the terms ask for that.
  claim before people.rehoming(_, _, _, brought) {
    every id in brought { terms.bring.takes_along(id) }
  }

  // If the agent chooses the contacts, exactly those people get places.
  claim if succeeds and terms.contacts is some(chosen) {
    every id: PersonId {
      chosen.has(id) == any contact in result.named_contacts { contact.id == id }
    }
  }

  // Another company is only ever offered a domain that it could claim.
  claim if succeeds
      and result.to_company_id is some(company)
      and company != result.from_company_id {
    public_domains.check_claimable(_, _, result.domains) returned _
  }

  // A release only offers it through a name above that it could claim too.
  claim if succeeds
      and terms.action is :release(_)
      and result.to_company_id is some(company)
      and company != result.from_company_id {
    last people.rehoming returned found
      and found.destination is :falls_to(above, _)
      and public_domains.has_barred(_, _, [above]) returned false
  }

  scope = scopes.scope_of(agent, edit tx, terms)
  rehoming = people.rehoming(agent, edit tx, scope.handover, scope.brought)
  old_company = scope.old_company
  new_company = rehoming.destination.new_company()
  public_domains.check_handover(
    agent.user,
    edit tx,
    old_company,
    scope.handover.domains(),
    rehoming.destination,
  )

  open_tickets = tickets.open_of(agent, edit tx, rehoming.people.map(person => person.id))

  move = Move {
    kind: terms.action.kind(),
    today: time.date(Clock.now()),
    old_company,
    old_contract: contracts.find(agent.user, edit tx, old_company),
    new_contract: contracts.find(agent.user, edit tx, new_company),
    taken_places: contracts.count_contacts(agent.user, edit tx, new_company),
    people: rehoming.people,
    tickets: open_tickets,
    held_back: Set.of(terms.hold_back),
    chosen: terms.contacts.map(ids => Set.of(ids)),
  }

  outcomes.outcome_of(terms.action.single_domain(), scope, new_company, move)
}
