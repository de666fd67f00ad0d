// What an agent asks to move, and whose it is now.
import error
import json { Json }
import server/db { Tx }
import ./access { Agent, CompanyId, TicketId }
import ./companies
import ./domains
import ./membership
import ./names { Domain }
import ./planning { Kind }

pub data Request is Json {
  domain: Domain,
  kind: Kind,
  to_company_id: CompanyId? = none,  // A release has none.
  hold_back: List<TicketId> = [],    // Open tickets that have to stay with the old company.
  // A preview's. The move is refused if it would now do anything else. It's only none if the field
  // was left out, since a null is what a script sends when its preview failed.
  fingerprint: Text?? = none,
}

// Returns the company that gives the domain up, or refuses a request that isn't a move.
pub fn giver(agent: Agent, edit tx: Tx, request: Request) -> CompanyId {
  if (request.kind == :release) != (request.to_company_id is none) {
    fail error.with_field(
      error.bad_request("A release has no to_company_id, and any other move needs one."),
      "to_company_id",
    )
  }

  if request.to_company_id is some(id) { _ = companies.find(agent.user, edit tx, id) }

  verified = domains.verified_over(agent, edit tx, [request.domain])
  holder = if request.kind == :release {
    verified.get(request.domain.name)
  } else {
    membership.company_of(verified, request.domain)
  }

  company =
    holder else fail error.conflict("No company has verified that domain.", code: "not_verified")
  if request.to_company_id == company {
    fail error.conflict("That domain is the company's already.", code: "already_there")
  }

  company
}
