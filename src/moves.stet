// Acquisitions, spin-offs and releases, in which a company gives up a domain or part of one.
import codec
import error
import json { Json }
import sha256
import time
import server/db { Db, Tx }
import server/http
import server/row_ids
import server/verbs { Verbs }
import ./access { Agent, CompanyId, Credential, PersonId, TicketId }
import ./contracts
import ./domains
import ./membership { Person }
import ./move_requests { Request, Terms }
import ./names { Domain, Email }
import ./people
import ./planning { Kind, Move }
import ./public_domains
import ./scopes { Scope }
import ./tickets

pub fn add_routes(edit router: http.Router<Credential>) {
  router.with(people.whole_domain, group => {
    group.query("POST /moves/preview", show_preview)
    group.change("POST /moves", carry_out)
  })
}

data Named is Json { id: PersonId, email: Email }

data Outcome {
  domain: Domain?,  // The request's, if it had one.
  domains: List<Domain>,
  kind: Kind,
  from_company_id: CompanyId,
  to_company_id: CompanyId?,
  rehomed: List<Named>,
  placed_staying: List<Named>,
  named_contacts: List<Named>,
  gain_support: List<Named>,
  lose_support: List<Named>,
  lose_administration: List<Named>,
  tickets_following: List<TicketId>,
  tickets_staying: List<TicketId>,
  fingerprint: Text = "",  // A hash of the fields above.
}

Outcome is Json { writes_null = true }

Outcome is row_ids.Searchable {
  skip domain
  skip domains
  skip fingerprint
}

fn carry_out(agent: Agent, edit tx: Tx, request: Request) -> Outcome {
  // It replies with a preview from its own transaction, which has the fingerprint that was sent.
  claim if succeeds {
    (request.terms() returns terms and last preview(_, _, terms) returned shown and shown == result)
      and if request.fingerprint is some(sent) { sent == result.fingerprint }
  }

  // It saves just the domains, people, contacts and tickets that the preview lists.
  claim before domains.assign(_, _, moved, company) {
    last preview returned shown and moved == shown.domains and company == shown.to_company_id
  }

  claim before people.rehome(_, _, ids, company) {
    last preview returned shown
      and ids == shown.rehomed.map(person => person.id)
      and company == shown.to_company_id
  }

  claim before contracts.add_contacts(_, _, company, ids) {
    last preview returned shown
      and ids == shown.named_contacts.map(person => person.id)
      and company == shown.to_company_id
  }

  claim before tickets.hand_over(_, _, ids, company) {
    last preview returned shown
      and ids == shown.tickets_following
      and company == shown.to_company_id
  }

  claim if succeeds {
    people.rehome called
      and (if request.to_company_id is some(some(_)) { domains.assign called })
      and if result.to_company_id is not none {
        contracts.add_contacts called and tickets.hand_over called
      }
  }

  claim never uses Db.write except [
    domains.assign,
    domains.release,
    people.rehome,
    contracts.add_contacts,
    tickets.hand_over,
  ]

  terms = request.terms()
  outcome = preview(agent, edit tx, terms)
  if terms.fingerprint is some(previewed) and previewed != outcome.fingerprint {
    fail error.conflict("Something has changed since that preview.", code: "stale_preview")
  }

  match terms.action {
    :deal(deal) => domains.assign(agent, edit tx, outcome.domains, deal.new_company)
    :release(domain) => domains.release(agent, edit tx, domain)
  }

  people.rehome(agent, edit tx, outcome.rehomed.map(person => person.id), outcome.to_company_id)
  if outcome.to_company_id is some(company) {
    contracts.add_contacts(
      agent.user,
      edit tx,
      company,
      outcome.named_contacts.map(person => person.id),
    )
    tickets.hand_over(agent, edit tx, outcome.tickets_following, company)
  }

  outcome
}

fn show_preview(agent: Agent, edit tx: Tx, request: Request) -> Outcome {
  claim if succeeds {
    request.terms() returns terms and last preview(_, _, terms) returned shown and shown == result
  }

  preview(agent, edit tx, request.terms())
}

fn preview(agent: Agent, edit tx: Tx, terms: Terms) -> Outcome {
  // A deal is with the company that the agent named.
  claim if succeeds and terms.action is :deal(deal) { result.to_company_id == deal.new_company }

  // A ticket that the agent holds back never follows.
  claim if succeeds {
    every id in terms.hold_back { not result.tickets_following.has(id) }
  }

  // Someone who was placed by hand is only brought if the terms ask for that.
  claim before people.rehoming(_, _, _, brought) {
    every id in brought { terms.bring.takes_along(id) }
  }

  // If the agent chooses the contacts, exactly those people get places.
  claim if succeeds and terms.contacts is some(chosen) {
    every id: PersonId {
      chosen.has(id) == any contact in result.named_contacts { contact.id == id }
    }
  }

  // Another company is only ever offered a domain that it could claim.
  claim if succeeds
      and result.to_company_id is some(company)
      and company != result.from_company_id {
    public_domains.check_claimable(_, result.domains) returned _
  }

  // A release only offers it through a name above that it could claim too.
  claim if succeeds
      and terms.action is :release(_)
      and result.to_company_id is some(company)
      and company != result.from_company_id {
    last people.rehoming returned found
      and found.destination is :falls_to(above, _)
      and public_domains.has_barred(_, [above]) returned false
  }

  scope = scopes.scope_of(agent, edit tx, terms)
  rehoming = people.rehoming(agent, edit tx, scope.handover, scope.brought)
  old_company = scope.old_company
  new_company = rehoming.destination.new_company()
  public_domains.check_handover(
    edit tx,
    old_company,
    scope.handover.domains(),
    rehoming.destination,
  )

  open_tickets = tickets.open_of(agent, edit tx, rehoming.people.map(person => person.id))

  move = Move {
    kind: terms.action.kind(),
    today: time.date(Clock.now()),
    old_company,
    old_contract: contracts.find(agent.user, edit tx, old_company),
    new_contract: contracts.find(agent.user, edit tx, new_company),
    taken_places: contracts.count_contacts(agent.user, edit tx, new_company),
    people: rehoming.people,
    tickets: open_tickets,
    held_back: Set.of(terms.hold_back),
    chosen: terms.contacts.map(ids => Set.of(ids)),
  }

  outcome_of(terms.action.single_domain(), scope, new_company, move)
}

fn outcome_of(domain: Domain?, scope: Scope, new_company: CompanyId?, move: Move) -> Outcome {
  require move.kind != :release or move.chosen is none

  // It's refused just when `hold_back` has something other than one of the old company's open
  // tickets, or `contacts` has someone who doesn't move or more people than there are free places.
  claim succeeds == (holds_back_its_own(move) and chooses_what_fits(move))

  // The new company stays within its allowance, whoever picks its contacts.
  claim if succeeds {
    move.taken_places + result.named_contacts.size <= (move.new_contract?.allowance else 0)
  }

  // Everyone who was chosen gets a place.
  claim if succeeds and move.chosen is some(chosen) {
    every id in chosen {
      any contact in result.named_contacts { contact.id == id }
    }
  }

  // Each ticket that's held back stays.
  claim if succeeds {
    every id in move.held_back {
      result.tickets_staying.has(id) and not result.tickets_following.has(id)
    }
  }

  // Each list in the reply is the one that its name says.
  claim if succeeds {
    planned = planning.plan(move)
    result.to_company_id == new_company
      and result.domains == scope.handover.domains()
      and lists(result.rehomed, move.people)
      and lists(result.placed_staying, scope.placed_staying)
      and lists(result.named_contacts, planned.contacts)
      and lists(result.gain_support, planned.gaining)
      and lists(result.lose_support, planned.losing)
      and lists(result.lose_administration, move.people.filter(person => person.is_administrator))
      and result.tickets_following == planned.following.map(ticket => ticket.id)
      and result.tickets_staying == planned.staying.map(ticket => ticket.id)
  }

  // The fingerprint covers every other field, including any that's added later.
  claim if succeeds {
    result.fingerprint
      == codec.hex(sha256.sha256(json.encode(Outcome { ..result, fingerprint: "" })))
  }

  plan = planning.plan(move)
  if move.chosen is some(chosen) { check_choice(chosen, plan.contacts, move.free_places()) }
  tickets_staying = plan.staying.map(ticket => ticket.id)

  // A mistyped number would otherwise let the ticket that was meant follow.
  if not Set.of(tickets_staying).has_all(move.held_back) {
    fail error.conflict(
      "A ticket in hold_back isn't an open one that this move affects.",
      code: "unaffected_ticket",
    )
  }

  var outcome = Outcome {
    domain,
    domains: scope.handover.domains(),
    kind: move.kind,
    from_company_id: move.old_company,
    to_company_id: new_company,
    rehomed: named(move.people),
    placed_staying: named(scope.placed_staying),
    named_contacts: named(plan.contacts),
    gain_support: named(plan.gaining),
    lose_support: named(plan.losing),
    lose_administration: named(move.people.filter(person => person.is_administrator)),
    tickets_following: plan.following.map(ticket => ticket.id),
    tickets_staying,
  }

  outcome.fingerprint = codec.hex(sha256.sha256(json.encode(outcome)))
  outcome
}

// `contacts` has those of the chosen people who move.
fn check_choice(chosen: Set<PersonId>, contacts: [Person], free_places: Int) {
  if not Set.of(contacts.map(person => person.id)).has_all(chosen) {
    fail error.conflict("Someone in contacts doesn't move.", code: "unaffected_person")
  }

  if contacts.size > free_places {
    fail error.conflict("The new company has too few free places.", code: "not_enough_places")
  }
}

spec fn holds_back_its_own(move: Move) -> Bool {
  every id in move.held_back {
    any ticket in move.tickets {
      ticket.id == id and ticket.status == :open and ticket.company_id == move.old_company
    }
  }
}

spec fn chooses_what_fits(move: Move) -> Bool {
  chosen = move.chosen else return true
  (every id in chosen {
    any person in move.people { person.id == id }
  })
    and move.taken_places + move.people.count(person => chosen.has(person.id))
      <= (move.new_contract?.allowance else 0)
}

spec fn lists(shown: [Named], persons: [Person]) -> Bool {
  shown.size == persons.size and every at in 0..shown.size {
    shown[at].id == persons[at].id and shown[at].email == persons[at].email
  }
}

fn named(persons: [Person]) -> List<Named> {
  persons.map(person => Named { id: person.id, email: person.email })
}
