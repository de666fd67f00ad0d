// A company asks for a domain, and an agent decides. A claim has no effect until it's verified.
import error
import json { Json }
import sql { Row }
import server/db { Page, Tx }
import server/http { Created }
import server/row
import server/verbs { Verbs }
import ./access { Agent, ClaimId, CompanyId, Credential, User }
import ./companies
import ./domains
import ./fields { Paging }
import ./names { Domain }
import ./people
import ./public_domains

pub fn add_routes(edit router: http.Router<Credential>) {
  router.change("POST /companies/:company_id/claims", add_claim)
  router.query("GET /claims", list_claims)
  router.change("DELETE /claims/:id", withdraw)
  router.with(people.rehoming_limits, group => group.change("POST /claims/:id/verify", verify))
  router.change("POST /claims/:id/reject", reject)
}

// This bounds the claims that a company can store without an agent's help.
const max_pending_claims = 1000

type Status = pending | verified | rejected
Status is Json
Status is Row

data Claim is Json, Row {
  id: ClaimId,
  company_id: CompanyId,
  domain: Domain,
  status: Status,
  claimed_at: Moment,
}

data NewClaim is Json { domain: Domain }

// The reply is the same whether or not another company has the domain or has claimed it, so that
// nobody can find out who the vendor's customers are.
fn add_claim(user: User, edit tx: Tx, company_id: CompanyId, new: NewClaim) -> Created<Claim> {
  _ = companies.find(user, edit tx, company_id)
  public_domains.check_claimable(user, edit tx, [new.domain])

  owned = tx.one<Domain>("""
    select name from {access.domains_of(user)} where name = {new.domain} and company_id = {company_id}
    """)
  if owned is not none {
    fail error.conflict("The company has that domain.", code: "already_verified")
  }

  claims = access.claims_of(user)
  pending = row.required(
    tx.one<Int>(
      "select count(*) from {claims} where company_id = {company_id} and status = 'pending'"
    )
  )
  if pending >= max_pending_claims {
    fail error.conflict("Too many of the company's claims are waiting.", code: "too_many_claims")
  }

  Created(
    tx.execute_one<Claim>("""
      insert into {claims} (company_id, domain) values ({company_id}, {new.domain})
      on conflict do nothing returning *
      """)
      else fail error.conflict("The company has claimed that domain.", code: "already_claimed")
  )
}

pub data Filter is http.Query { company_id: CompanyId? = none, status: Status? = none }

// parameters.stet has to list this route's query inputs, or they're refused.
fn list_claims(user: User, edit tx: Tx, filter: Filter, paging: Paging) -> Page<Claim> {
  var rows = access.claims_of(user)
  if filter.company_id is some(id) { rows = rows.where("company_id = {id}") }
  if filter.status is some(status) { rows = rows.where("status = {status}") }
  tx.page<Claim>(rows, "id", paging.page())
}

fn find_pending(user: User, edit tx: Tx, id: ClaimId) -> Claim {
  found = error.found(tx.find<Claim>(access.claims_of(user), id))
  if found.status != :pending {
    fail error.conflict("That claim has been decided.", code: "decided")
  }

  found
}

fn withdraw(user: User, edit tx: Tx, id: ClaimId) {
  tx.delete(access.claims_of(user), find_pending(user, edit tx, id))
}

// Verifying never takes anyone from another company. That takes a move, which has a preview.
fn verify(agent: Agent, edit tx: Tx, id: ClaimId) -> Claim {
  pending = find_pending(agent.user, edit tx, id)

  // This comes first, so that an agent isn't told to move a domain that can't be moved.
  public_domains.check_claimable(agent.user, edit tx, [pending.domain])
  if domains.holder(agent, edit tx, pending.domain) is some(holder)
      and holder != pending.company_id {
    fail error.conflict(
      "That domain is another company's, so it has to be moved.",
      code: "needs_move",
    )
  }

  joining =
    people.rehoming(agent, edit tx, :to_company(pending.company_id, [pending.domain])).people
  domains.assign(agent, edit tx, [pending.domain], pending.company_id)
  people.rehome(agent, edit tx, joining.map(person => person.id), pending.company_id)
  Claim { ..pending, status: :verified }
}

fn reject(agent: Agent, edit tx: Tx, id: ClaimId) -> Claim {
  pending = find_pending(agent.user, edit tx, id)
  rejected = Claim { ..copy pending, status: :rejected }
  tx.save(access.claims(agent), pending, rejected)
  rejected
}
