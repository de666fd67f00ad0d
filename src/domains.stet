// The verified domains, each of which belongs to one company.
import json { Json }
import sql { Row }
import server/db { Db, Page, Tx }
import server/http
import server/verbs { Verbs }
import ./access { Agent, CompanyId, Credential, User }
import ./fields { OfCompany, Paging }
import ./membership { Verified }
import ./names { Domain }
import ./public_domains

pub fn add_routes(edit router: http.Router<Credential>) {
  router.query("GET /domains", list_domains)
}

data VerifiedDomain is Json, Row { name: Domain, company_id: CompanyId, verified_at: Moment }

// parameters.stet has to list this route's query inputs, or they're refused.
fn list_domains(
  user: User,
  edit tx: Tx,
  filter: OfCompany,
  paging: Paging,
) -> Page<VerifiedDomain> {
  var rows = access.domains_of(user)
  if filter.company_id is some(id) { rows = rows.where("company_id = {id}") }
  tx.page<VerifiedDomain>(rows, "name", paging.page())
}

// Returns every verified domain that covers one of `domains`.
pub fn verified_over(agent: Agent, edit tx: Tx, domains: [Domain]) -> Verified {
  wanted = Set.of(domains.flat_map(domain => domain.enclosing())).keys()
  found = tx.all<VerifiedDomain>("select * from {access.domains(agent)} where name = any({wanted})")
  Map.of(found, domain => (copy domain.name, domain.company_id))
}

// Returns the company that an address at `domain` belongs to.
pub fn holder(agent: Agent, edit tx: Tx, domain: Domain) -> CompanyId? {
  membership.company_of(verified_over(agent, edit tx, [domain]), domain)
}

pub fn verified_by(agent: Agent, edit tx: Tx, company_id: CompanyId) -> List<Domain> {
  tx.all<Domain>("select name from {access.domains(agent)} where company_id = {company_id}")
}

// Makes `domains` the company's, and settles any claims that it has on them.
pub fn assign(agent: Agent, edit tx: Tx, domains: [Domain], company_id: CompanyId) {
  // The database doesn't know the registries' suffixes, so only this check keeps them out.
  claim before Db.write() { public_domains.check_claimable(_, _, domains) returned _ }

  public_domains.check_claimable(agent.user, edit tx, domains)
  tx.execute("""
    insert into {access.domains(agent)} (name, company_id, verified_at)
    select unnest({domains}::text[]), {company_id}, now()
    on conflict (name) do update set company_id = excluded.company_id, verified_at = now()
    """)
  tx.execute("""
    update {access.claims(agent)} set status = 'verified'
    where company_id = {company_id} and domain = any({domains}) and status = 'pending'
    """)
}

pub fn release(agent: Agent, edit tx: Tx, domain: Domain) {
  tx.must_change("delete from {access.domains(agent)} where name = {domain}")
}
