// What an agent asks to move, and whose it is now.
import error
import json { Json }
import server/db { Tx }
import ./access { Agent, CompanyId, PersonId, TicketId }
import ./companies
import ./domains
import ./membership { Person }
import ./names { Domain }
import ./people
import ./planning { Kind }

// ## The request

type Domains = List<Domain>
  where 1 <= it.size <= 100 and Set.of(it.map(domain => domain.text())).size == it.size,
    "must have 1 to 100 different names"

type PersonIds = List<PersonId> where Set.of(it).size == it.size, "can't list anyone twice"

pub data Request {
  // It has exactly one of these.
  domain: Domain? = none,
  domains: Domains? = none,
  from_company_id: CompanyId? = none,  // A company that's bought whole.

  kind: Kind,
  to_company_id: CompanyId?? = none,  // In a release it's null or left out.
  bring: PersonIds? = none,  // People who were placed by hand in the old company, and go too.
  contacts: PersonIds? = none,  // Just these people get places, whoever's turn it is.
  hold_back: List<TicketId> = [],  // Open tickets that have to stay with the old company.
  // A preview's. The move is refused if it would now do anything else. It's only none if the field
  // was left out, since a null is what a script sends when its preview failed.
  fingerprint: Text?? = none,
}

pub Request is Json { null_is_none = false }

// It's none in a release.
pub fn Request.buyer(self) -> CompanyId? { try @to_company_id }

// Fails with 400 if the fields don't go together.
pub fn Request.check_fields(self) {
  if @fingerprint is some(none) {
    fail bad_field("fingerprint", "It may be left out, but can't be null.")
  }

  subjects = sent([
    ("domain", @domain is not none),
    ("domains", @domains is not none),
    ("from_company_id", @from_company_id is not none),
  ])
  if subjects.size != 1 {
    fail bad_field(
      subjects.last() else "domain",
      "A move has exactly one of domain, domains and from_company_id.",
    )
  }

  if @from_company_id is not none {
    if @kind != :acquisition {
      fail bad_field("from_company_id", "Only an acquisition takes a whole company.")
    }

    if @bring is not none {
      fail bad_field("bring", "A whole company brings all its people.")
    }
  }

  deal_fields = sent([
    ("domains", @domains is not none),
    ("bring", @bring is not none),
    ("contacts", @contacts is not none),
  ])
  if @kind == :release and deal_fields.first() is some(name) {
    fail bad_field(name, "A release can't have this field.")
  }

  if (@kind == :release) != (@buyer() is none) {
    fail bad_field("to_company_id", "A release has no to_company_id, and any other move needs one.")
  }
}

// Returns the names of those fields that are in the request.
fn sent(fields: [(Str, Bool)]) -> List<Text> {
  fields.filter(((_, is_sent)) => is_sent).map(((name, _)) => copy name)
}

fn bad_field(name: Str, message: error.Sentence) -> error.Error {
  error.with_field(error.bad_request(message), name)
}

// ## What it covers

pub data Scope {
  old_company: CompanyId,
  domains: List<Domain>,   // In ASCII order, whatever the request's was.
  brought: Set<PersonId>,  // Those who were placed by hand in the old company, and move.
  placed_staying: List<Person>,
}

// Whether it asks for someone who was placed by hand in the old company to move.
pub spec fn Request.takes_along(self, id: PersonId) -> Bool {
  @from_company_id is not none or (@bring is some(ids) and ids.has(id))
}

// Finds what the request covers, or refuses one that isn't a move.
pub fn scope_of(agent: Agent, edit tx: Tx, request: Request) -> Scope {
  if request.buyer() is some(id) { _ = companies.find(agent.user, edit tx, id) }

  (old_company, moved) = company_and_domains(agent, edit tx, request)
  request.scope(old_company, moved, people.placed_in(agent, edit tx, old_company))
}

fn company_and_domains(agent: Agent, edit tx: Tx, request: Request) -> (CompanyId, List<Domain>) {
  if request.from_company_id is some(id) {
    _ = companies.find(agent.user, edit tx, id)
    if request.buyer() == id {
      fail error.conflict("A company can't buy itself.", code: "already_there")
    }

    return (id, domains.verified_by(agent, edit tx, id))
  }

  named = request.named_domains()
  verified = domains.verified_over(agent, edit tx, named)
  holders = named.map(domain => if request.kind == :release {
    verified.get(domain.name)
  } else {
    membership.company_of(verified, domain)
  })

  (giver(holders, request.buyer()), named)
}

// `placed` has everyone who was placed by hand in the old company.
fn Request.scope(self, old_company: CompanyId, moved: [Domain], placed: [Person]) -> Scope {
  // It's refused just when `bring` has someone else.
  claim succeeds
    == (@from_company_id is not none or every id in @bring else [] {
      any person in placed { person.id == id }
    })

  // Nobody else is brought, and each of these goes just if the request takes them along.
  claim if succeeds {
    every id in result.brought {
      any person in placed { person.id == id }
    }
  }

  claim if succeeds {
    every person in placed {
      result.brought.has(person.id) == @takes_along(person.id)
        and result.placed_staying.has(person) == not @takes_along(person.id)
    }
  }

  placed_ids = Set.of(placed.map(person => person.id))
  brought = if @from_company_id is none { Set.of(@bring else []) } else { copy placed_ids }
  if not placed_ids.has_all(brought) {
    fail error.conflict(
      "Someone in bring wasn't placed by hand in the old company.",
      code: "not_placed",
    )
  }

  Scope {
    old_company,
    domains: moved.sorted_by(domain => domain.name[..]),
    brought,
    placed_staying: placed.filter(person => not brought.has(person.id)),
  }
}

fn Request.named_domains(self) -> List<Domain> {
  if @domain is some(domain) { [domain] } else { @domains else [] }
}

// Returns the company that gives the domains up, given who holds each.
fn giver(holders: [CompanyId?], buyer: CompanyId?) -> CompanyId {
  require not holders.is_empty()

  // It succeeds just when one company holds them all, and isn't the buyer.
  claim if succeeds {
    result != buyer and every holder in holders { holder == result }
  }

  claim succeeds == every holder in holders {
    holder is not none and holder != buyer and holder == holders[0]
  }

  if holders.has(none) {
    fail error.conflict("No company has verified that domain.", code: "not_verified")
  }

  if holders.has(buyer) {
    fail error.conflict("That domain is the company's already.", code: "already_there")
  }

  if holders.any(holder => holder != holders[0]) {
    fail error.conflict("Those domains aren't all one company's.", code: "mixed_companies")
  }

  holders[0] else panic("each domain has a holder")
}
