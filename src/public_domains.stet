// Domains where anyone can get an address. No company may have one, or a name above or below one.
import error
import json { Json }
import sql { Row }
import server/db { Page, Tx }
import server/http
import server/verbs { Verbs }
import ./access { Agent, CompanyId, Credential, User }
import ./fields { Paging }
import ./membership { Destination }
import ./names { Domain, is_within }

pub fn add_routes(edit router: http.Router<Credential>) {
  router.query("GET /public-domains", list_public_domains)
  router.change("PUT /public-domains/:domain", add_public_domain)
  router.change("DELETE /public-domains/:domain", remove_public_domain)
}

// ## The rule

pub fn check_claimable(user: User, edit tx: Tx, domains: [Domain]) {
  claim if succeeds { has_barred(_, _, domains) returned false }

  if has_barred(user, edit tx, domains) {
    fail refusal("The public has addresses at that domain, so no company can have it.")
  }
}

// Refuses to pass `domains` to another company unless it could claim them. A release passes them
// through a name above, so it has to be able to claim that too. A company may still have a public
// domain or a suffix from before those were refused.
pub fn check_handover(
  user: User,
  edit tx: Tx,
  old_company: CompanyId,
  domains: [Domain],
  destination: Destination,
) {
  new_company = destination.new_company() else return
  if new_company == old_company { return }

  check_claimable(user, edit tx, domains)
  if destination is :falls_to(above, _) and has_barred(user, edit tx, [above]) {
    fail refusal(
      "Another company has a name above it that no company can have. Release that one first."
    )
  }
}

fn refusal(message: error.Sentence) -> error.Error {
  error.new(422, message, code: "public_domain")
}

// Whether any of `domains` is one that no company can have.
fn has_barred(user: User, edit tx: Tx, domains: [Domain]) -> Bool {
  listed = listed_near(user, edit tx, domains)
  domains.any(domain => {
    is_registry(domain.name) or is_within_provider(domain) or is_public(domain, listed)
  })
}

// Returns the listed domains at or above any of `domains`, and one that's below each, if it has
// any. Each is found as the next in an index, so that Postgres never reads the whole list, even
// with a plan that it made when that was short.
//
// That index has each name backward, with a dot: gmail.com is "moc.liamg.". Every name below it
// begins in the same way, so those come straight after it. The next name is only kept if it's like
// `prefix || ending`. For one of `domains` the prefix is '%', which allows a name below it too. For
// a name above them it's empty, since what else is below that name doesn't matter.
fn listed_near(user: User, edit tx: Tx, domains: [Domain]) -> List<Domain> {
  above = Set.of(domains.flat_map(domain => domain.enclosing()[1..])).keys()
  tx.all<Domain>("""
    select distinct nearest.name
    from (select '%' as prefix, '.' || unnest({domains}::text[]) as ending
      union all select '', '.' || unnest({above}::text[])) sought,
      lateral (select name from {access.public_domains_of(user)}
        where reverse('.' || name) collate "C" >= reverse(sought.ending)
        order by reverse('.' || name) collate "C" limit 1) nearest
    where '.' || nearest.name like sought.prefix || sought.ending
    """)
}

// Whether a company that had `domain` could get people who have a public address.
fn is_public(domain: Domain, listed: [Domain]) -> Bool {
  claim result == any public in listed {
    is_within(domain.name, public.name) or is_within(public.name, domain.name)
  }

  // A domain that passes covers no address at a listed domain, or below one.
  claim every address: Domain {
    if not result and is_within(address.name, domain.name) {
      every public in listed { not is_within(address.name, public.name) }
    }
  }

  listed.any(public => public.covers(domain) or domain.covers(public))
}

// The names above a provider's needn't be tested here, since each is a registry's or one label.
fn is_within_provider(domain: Domain) -> Bool {
  claim result == any outer: Text { is_within(domain.name, outer) and is_provider(outer) }

  domain.enclosing().any(name => is_provider(name))
}

// These have a domain in too many countries to list.
//
// The rule verified_domain_is_not_a_provider in database.stet repeats them, along with `sectors`
// and the countries' `other_registries`. So a change to any of the three needs a new migration,
// which drops that rule and adds one to match.
const providers: Str = "aol gmx hotmail live outlook yahoo yandex"

// Whether it's a provider's name and then only a country's ending, as gmx.fr and live.com.au are.
fn is_provider(name: Str) -> Bool {
  (label, some(ending)) = name.cut('.') else return false
  (_, some(top)) = name.cut_last('.') else return false
  providers.words().has(label) and is_country(top) and (ending == top or is_registry(ending))
}

// A migration repeats these two lists too, as the comment on `providers` says.
const sectors: Str = "ac co com edu gov net org"

const other_registries: Str = """
  ltd.uk me.uk plc.uk sch.uk govt.nz go.jp ne.jp or.jp go.kr or.kr gob.mx onmicrosoft.com
  """

// Unrelated companies register names below these. Such a name can be claimed, but not the suffix.
fn is_registry(name: Str) -> Bool {
  (label, rest) = name.cut('.')
  (rest is some(top) and is_country(top) and sectors.words().has(label))
    or other_registries.words().has(name)
}

fn is_country(label: Str) -> Bool {
  label.size == 2 and label.bytes.all(byte => byte.is_letter())
}

// ## The list

data PublicDomain is Json, Row { name: Domain, is_built_in: Bool }

// parameters.stet has to list this route's query inputs, or they're refused.
fn list_public_domains(agent: Agent, edit tx: Tx, paging: Paging) -> Page<PublicDomain> {
  tx.page<PublicDomain>(access.public_domains(agent), "name", paging.page())
}

// The database refuses one that overlaps a verified domain.
fn add_public_domain(agent: Agent, edit tx: Tx, domain: Domain) {
  if is_registry(domain.name) {
    fail error.new(422, "That would shut out every company below it.", code: "registry")
  }

  tx.execute("""
    insert into {access.public_domains(agent)} (name) values ({domain}) on conflict do nothing
    """)
}

// The database refuses to delete one that's built in.
fn remove_public_domain(agent: Agent, edit tx: Tx, domain: Domain) {
  tx.must_change("delete from {access.public_domains(agent)} where name = {domain}")
}
