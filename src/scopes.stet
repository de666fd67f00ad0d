// What a move covers: the company that gives something up, its domains that change hands, and which
// of the people who were placed in it by hand go too.
import error
import server/db { Tx }
import ./access { Agent, CompanyId, PersonId }
import ./companies
import ./domains
import ./membership { Handover, Person }
import ./move_requests { Bring, Deal, Terms }
import ./names { Domain }
import ./people

pub data Scope {
  old_company: CompanyId,
  handover: Handover,      // Its domains are in ASCII order, whatever the request's was.
  brought: Set<PersonId>,  // Those who were placed by hand in the old company, and move.
  placed_staying: List<Person>,
}

// Finds what the terms cover, or refuses them if they aren't a move.
pub fn scope_of(agent: Agent, edit tx: Tx, terms: Terms) -> Scope {
  claim if succeeds and terms.action is :deal(deal) {
    result.handover is :to_company(company, _) and company == deal.new_company
  }

  // A release is of a domain that the old company has verified by that very name.
  claim if succeeds and terms.action is :release(domain) {
    result.handover == :release(domain)
      and last domains.verified_over returned verified
      and verified.get(domain) == result.old_company
  }

  (old_company, handover) = match terms.action {
    :release(domain) => {
      verified = domains.verified_over(agent, edit tx, [domain])
      (verified.get(domain) else fail not_verified(), Handover.release(domain))
    }
    :deal(deal) => {
      (company, moved) = company_and_domains(agent, edit tx, deal)
      (company, Handover.to_company(deal.new_company, moved.sorted_by(domain => domain.name[..])))
    }
  }

  scope(old_company, handover, terms.bring, people.placed_in(agent, edit tx, old_company))
}

// Returns the deal's old company, and the domains that it gives up.
fn company_and_domains(agent: Agent, edit tx: Tx, deal: Deal) -> (CompanyId, List<Domain>) {
  _ = companies.find(agent.user, edit tx, deal.new_company)

  named: List<Domain> = match deal.subject {
    :one(domain) => [domain]
    :several(listed) => listed
    :whole(old_company) => {
      _ = companies.find(agent.user, edit tx, old_company)
      if old_company == deal.new_company {
        fail error.conflict("A company can't buy itself.", code: "already_there")
      }

      return (old_company, domains.verified_by(agent, edit tx, old_company))
    }
  }

  verified = domains.verified_over(agent, edit tx, named)
  holders = named.map(domain => membership.company_of(verified, domain))
  (old_company_of(holders, deal.new_company), named)
}

// Returns the company that gives the domains up, given who holds each now.
fn old_company_of(holders: [CompanyId?], new_company: CompanyId) -> CompanyId {
  require not holders.is_empty()

  // It succeeds just when one company holds them all, and isn't the new one.
  claim if succeeds {
    result != new_company and every holder in holders { holder == result }
  }

  claim succeeds == every holder in holders {
    holder is not none and holder != new_company and holder == holders[0]
  }

  held_by = holders.map(holder => holder else fail not_verified())
  if held_by.has(new_company) {
    fail error.conflict("That domain is the company's already.", code: "already_there")
  }

  if held_by.any(company => company != held_by[0]) {
    fail error.conflict("Those domains aren't all one company's.", code: "mixed_companies")
  }

  held_by[0]
}

fn not_verified() -> error.Error {
  error.conflict("No company has verified that domain.", code: "not_verified")
}

// `placed` has everyone who was placed by hand in the old company.
fn scope(old_company: CompanyId, handover: Handover, bring: Bring, placed: [Person]) -> Scope {
  // It's refused just when `bring` lists someone else.
  claim succeeds
    == if bring is :just(ids) {
      every id in ids {
        any person in placed { person.id == id }
      }
    } else {
      true
    }

  // Nobody else is brought, and each of these goes just if the terms take them along.
  claim if succeeds {
    every id in result.brought {
      any person in placed { person.id == id }
    }
  }

  claim if succeeds {
    every person in placed {
      result.brought.has(person.id) == bring.takes_along(person.id)
        and result.placed_staying.has(person) == not bring.takes_along(person.id)
    }
  }

  placed_ids = Set.of(placed.map(person => person.id))
  brought = match bring {
    :everyone => copy placed_ids
    :just(ids) => Set.of(ids)
  }

  if not placed_ids.has_all(brought) {
    fail error.conflict(
      "Someone in bring wasn't placed by hand in the old company.",
      code: "not_placed",
    )
  }

  Scope {
    old_company,
    handover,
    brought,
    placed_staying: placed.filter(person => not brought.has(person.id)),
  }
}
