// The directory's people. Each one's company is stored, and changes in the same transaction as
// whatever decides it.
import error
import json { Json }
import sql { Rows }
import server/db { Db, Page, Tx }
import server/http { Created }
import server/verbs { Verbs }
import ./access { Agent, CompanyId, Credential, PersonId, User }
import ./companies
import ./database
import ./domains
import ./fields { Name, OfCompany, Paging }
import ./membership { Handover, Person, Rehoming }
import ./names { Email }

pub fn add_routes(edit router: http.Router<Credential>) {
  router.change("POST /people", add_person)
  router.query("GET /people", list_people)
  router.query("GET /people/:id", find)
  router.change("PUT /people/:id/email", change_address)
  router.change("PUT /people/:id/placement", place_by_hand)
  router.change("DELETE /people/:id/placement", end_placement)
}

// The limits for a route that may load everyone at a domain, and change their company.
pub const rehoming_limits = http.Options {
  time_limit: database.time_limit,
  cpu: 10s,
  memory: 1 << 30,
}

pub fn directory(user: User) -> Rows<Person> {
  """
    select person.*,
      exists (select 1 from {access.contacts_of(user)} where person_id = person.id) as is_named_contact,
      exists (select 1 from {access.accounts_of(user)} where person_id = person.id) as is_administrator
    from {access.people_of(user)}
    """
}

// Fails with 404 if there's no such person, or the user may not see them.
pub fn find(user: User, edit tx: Tx, id: PersonId) -> Person {
  error.found(tx.find<Person>(directory(user), id))
}

pub fn find_member(user: User, edit tx: Tx, company_id: CompanyId, id: PersonId) -> Person {
  _ = companies.find(user, edit tx, company_id)
  person = find(user, edit tx, id)
  if person.company_id != company_id {
    fail error.conflict("They aren't one of that company's people.", code: "not_a_member")
  }

  person
}

// parameters.stet has to list this route's query inputs, or they're refused.
fn list_people(user: User, edit tx: Tx, filter: OfCompany, paging: Paging) -> Page<Person> {
  var rows = directory(user)
  if filter.company_id is some(id) { rows = rows.where("company_id = {id}") }
  tx.page<Person>(rows, "id", paging.page())
}

data NewPerson is Json { email: Email, name: Name }

fn add_person(agent: Agent, edit tx: Tx, new: NewPerson) -> Created<Person> {
  company_id = domains.holder(agent, edit tx, new.email.domain)
  id = tx.execute_one<PersonId>("""
    insert into {access.people(agent)} (email, name, company_id)
    values ({new.email}, {new.name}, {company_id})
    on conflict (email) do nothing returning id
    """)
    else fail email_taken()

  add_domains(agent, edit tx, id, new.email)
  Created(find(agent.user, edit tx, id))
}

fn email_taken() -> error.Error {
  error.conflict("Someone has that address.", code: "email_taken")
}

data PersonDomain is sql.Row { person_id: PersonId, domain: Text }

// A move or a verification finds its people by these rows.
fn add_domains(agent: Agent, edit tx: Tx, id: PersonId, email: Email) {
  rows = email.domain.enclosing().map(domain => PersonDomain { person_id: id, domain })
  _ = tx.insert_all(access.person_domains(agent), rows)
}

// ## Changing address

data NewAddress is Json { email: Email }

fn change_address(agent: Agent, edit tx: Tx, id: PersonId, new: NewAddress) -> Person {
  // It saves the address that was sent, for the person who was asked for, unless they have it.
  claim before save_address(_, _, whose, email) {
    last find(_, _, id) returned found and whose == found.id and email == new.email
  }

  claim before Db.write() {
    last find(_, _, id) returned found and found.email != new.email
  }

  claim if succeeds { result.email == new.email or save_address returned _ }

  // Nobody has to be set up again but that person, and only if they go to another company or none.
  claim before rehome(_, _, ids, company) {
    last find(_, _, id) returned found
      and ids == [found.id]
      and company != found.company_id
      and not (found.is_placed_by_hand and found.company_id is not none)
  }

  // Their new address says which.
  claim before rehome(_, _, _, company) {
    last domains.verified_over returned verified
      and company == membership.company_of(verified, new.email.domain)
  }

  // It changes no ticket, since a statement that writes one has to get the table from there.
  claim never uses access.tickets

  person = find(agent.user, edit tx, id)
  if person.email == new.email { return person }

  save_address(agent, edit tx, person.id, new.email)

  // A placement by hand holds. Otherwise the new address decides their company.
  placement = if person.is_placed_by_hand { person.company_id } else { none }
  set_placement(agent, edit tx, Person { ..person, email: new.email }, placement)
}

fn save_address(agent: Agent, edit tx: Tx, id: PersonId, email: Email) {
  // The unique index says whether it's taken, even by a request that overlaps this one.
  _ = tx.try_execute(
    "update {access.people(agent)} set email = {email} where id = {id}"
  ) catch error.Error { cause: :duplicate("person_email_key"), .. } {
    fail email_taken()
  }

  tx.execute("delete from {access.person_domains(agent)} where person_id = {id}")
  add_domains(agent, edit tx, id, email)
}

// ## Changing company

data Placement is Json { company_id: CompanyId }

fn place_by_hand(agent: Agent, edit tx: Tx, id: PersonId, placement: Placement) -> Person {
  person = find(agent.user, edit tx, id)
  company = companies.find(agent.user, edit tx, placement.company_id)
  set_placement(agent, edit tx, person, company.id)
}

fn end_placement(agent: Agent, edit tx: Tx, id: PersonId) -> Person {
  set_placement(agent, edit tx, find(agent.user, edit tx, id), none)
}

fn set_placement(agent: Agent, edit tx: Tx, person: Person, placement: CompanyId?) -> Person {
  verified = domains.verified_over(agent, edit tx, [person.email.domain])
  company_id = membership.company_of(verified, person.email.domain, placement)
  is_placed = placement is not none
  people = access.people(agent)

  if company_id != person.company_id { rehome(agent, edit tx, [person.id], company_id) }
  tx.must_change("update {people} set is_placed_by_hand = {is_placed} where id = {person.id}")
  find(agent.user, edit tx, person.id)
}

// Returns those who were placed by hand in the company, in order of joining.
pub fn placed_in(agent: Agent, edit tx: Tx, company_id: CompanyId) -> List<Person> {
  tx.all<Person>("""
    select * from {directory(agent.user)} person
    where company_id = {company_id} and is_placed_by_hand order by id
    """)
}

// Returns who would change company in the handover, if those in `brought` went too. It changes
// nothing.
pub fn rehoming(
  agent: Agent,
  edit tx: Tx,
  handover: Handover,
  brought: Set<PersonId> = Set(),
) -> Rehoming {
  claim if succeeds {
    match handover {
      :to_company(company, _) => result.destination == :company(company)
      :release(_) => result.destination is :falls_to(_, _) | :nowhere
    }
  }

  moved = handover.domains()
  candidates = tx.all<Person>("""
    select * from {directory(agent.user)} person
    where id in (
      select person_id from {access.person_domains(agent)} where domain = any({moved})
      union all select unnest({brought.keys()}::bigint[]))
    order by id
    """)
  verified =
    domains.verified_over(agent, edit tx, candidates.map(person => person.email.domain) + moved)
  membership.rehoming(verified, handover, candidates, brought)
}

// Every change of company comes through here. It ends what the people had at the company they
// leave. Whoever was placed by hand is then placed in the new one, if there is one.
pub fn rehome(agent: Agent, edit tx: Tx, ids: [PersonId], company_id: CompanyId?) {
  tx.execute("delete from {access.accounts(agent)} where person_id = any({ids})")
  tx.execute("delete from {access.contacts_of(agent.user)} where person_id = any({ids})")
  tx.execute("""
    update {access.people(agent)}
    set company_id = {company_id}, is_placed_by_hand = is_placed_by_hand and {company_id is not none}
    where id = any({ids})
    """)
}
