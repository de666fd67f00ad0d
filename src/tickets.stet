// Tickets. Each is with one company, and only that company sees it, wherever its requester has
// gone.
import error
import json { Json }
import sql { Row }
import time
import server/db { Page, Tx }
import server/http { Created }
import server/row
import server/verbs { Verbs }
import ./access { Agent, CompanyId, Credential, PersonId, TicketId, User }
import ./contracts
import ./fields { Name, Paging }
import ./names { Email }
import ./people
import ./support

pub fn add_routes(edit router: http.Router<Credential>) {
  router.change("POST /tickets", raise)
  router.query("GET /tickets", list_tickets)
  router.query("GET /tickets/:id", find)
  router.change("POST /tickets/:id/close", close)
}

pub type Status = open | closed
pub Status is Json
pub Status is Row

pub data Ticket is Json, Row {
  id: TicketId,
  subject: Text,
  status: Status,
  person_id: PersonId,
  // The address that it was raised from, since the company may lose sight of the person.
  email: Email,
  company_id: CompanyId,
  raised_by_company_id: CompanyId,
  raised_at: Moment,
}

data NewTicket is Json { person_id: PersonId, subject: Name }

fn raise(agent: Agent, edit tx: Tx, new: NewTicket) -> Created<Ticket> {
  person = people.find(agent.user, edit tx, new.person_id)
  contract = contracts.find(agent.user, edit tx, person.company_id)
  if not support.has_support(person.is_named_contact, contract, time.date(Clock.now())) {
    fail error.conflict(
      "They aren't a named contact under a contract that's in force.",
      code: "no_support",
    )
  }

  Created(row.required(tx.execute_one<Ticket>("""
    insert into {access.tickets(agent)} (subject, person_id, email, company_id, raised_by_company_id)
    values ({new.subject}, {person.id}, {person.email}, {person.company_id}, {person.company_id})
    returning *
    """)))
}

pub data Filter is http.Query {
  company_id: CompanyId? = none,
  person_id: PersonId? = none,
  status: Status? = none,
}

// parameters.stet has to list this route's query inputs, or they're refused.
fn list_tickets(user: User, edit tx: Tx, filter: Filter, paging: Paging) -> Page<Ticket> {
  var rows = access.tickets_of(user)
  if filter.company_id is some(id) { rows = rows.where("company_id = {id}") }
  if filter.person_id is some(id) { rows = rows.where("person_id = {id}") }
  if filter.status is some(status) { rows = rows.where("status = {status}") }
  tx.page<Ticket>(rows, "id", paging.page())
}

fn find(user: User, edit tx: Tx, id: TicketId) -> Ticket {
  error.found(tx.find<Ticket>(access.tickets_of(user), id))
}

// Closing is final, since a ticket that was reopened could follow a move.
fn close(agent: Agent, edit tx: Tx, id: TicketId) -> Ticket {
  tx.execute(
    "update {access.tickets(agent)} set status = 'closed' where id = {id} and status = 'open'"
  )
  find(agent.user, edit tx, id)
}

// Returns the open tickets that these people raised, whichever company has them.
pub fn open_of(agent: Agent, edit tx: Tx, ids: [PersonId]) -> List<Ticket> {
  tx.all<Ticket>("""
    select * from {access.tickets(agent)} where person_id = any({ids}) and status = 'open' order by id
    """)
}

// The database refuses this for a ticket that's closed.
pub fn hand_over(agent: Agent, edit tx: Tx, ids: [TicketId], company_id: CompanyId) {
  tx.execute("update {access.tickets(agent)} set company_id = {company_id} where id = any({ids})")
}
