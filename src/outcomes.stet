// The reply to a move or its preview, and the fingerprint that ties the two together.
import codec
import json { Json }
import sha256
import server/row_ids
import ./access { CompanyId, PersonId, TicketId }
import ./choices
import ./membership { Person }
import ./names { Domain, Email }
import ./planning { Kind, Move }
import ./scopes { Scope }

pub data Named is Json { id: PersonId, email: Email }

// A fingerprint depends on the names and the order of these fields.
pub data Outcome {
  domain: Domain?,  // The request's, if it had one.
  domains: List<Domain>,
  kind: Kind,
  from_company_id: CompanyId,
  to_company_id: CompanyId?,
  rehomed: List<Named>,
  placed_staying: List<Named>,
  named_contacts: List<Named>,
  gain_support: List<Named>,
  lose_support: List<Named>,
  lose_administration: List<Named>,
  tickets_following: List<TicketId>,
  tickets_staying: List<TicketId>,
  fingerprint: Text = "",  // A hash of the fields above.
}

pub Outcome is Json { writes_null = true }

pub Outcome is row_ids.Searchable {
  skip domain
  skip domains
  skip fingerprint
}

pub fn outcome_of(domain: Domain?, scope: Scope, new_company: CompanyId?, move: Move) -> Outcome {
  require move.kind != :release or move.chosen is none

  // It's refused just when `hold_back` has something other than one of the old company's open
  // tickets, or `contacts` has someone who doesn't move or more people than there are free places.
  claim succeeds == (holds_back_its_own(move) and chooses_what_fits(move))

  // The new company stays within its allowance, whoever picks its contacts.
  claim if succeeds {
    move.taken_places + result.named_contacts.size <= (move.new_contract?.allowance else 0)
  }

  // Everyone who was chosen gets a place.
  claim if succeeds and move.chosen is some(chosen) {
    every id in chosen {
      any contact in result.named_contacts { contact.id == id }
    }
  }

  // Each ticket that's held back stays.
  claim if succeeds {
    every id in move.held_back {
      result.tickets_staying.has(id) and not result.tickets_following.has(id)
    }
  }

  // Each list in the reply is the one that its name says.
  claim if succeeds {
    planned = planning.plan(move)
    result.to_company_id == new_company
      and result.domains == scope.handover.domains()
      and lists(result.rehomed, move.people)
      and lists(result.placed_staying, scope.placed_staying)
      and lists(result.named_contacts, planned.contacts)
      and lists(result.gain_support, planned.gaining)
      and lists(result.lose_support, planned.losing)
      and lists(result.lose_administration, move.people.filter(person => person.is_administrator))
      and result.tickets_following == planned.following.map(ticket => ticket.id)
      and result.tickets_staying == planned.staying.map(ticket => ticket.id)
  }

  // The fingerprint covers every other field, including any that's added later.
  claim if succeeds {
    result.fingerprint
      == codec.hex(sha256.sha256(json.encode(Outcome { ..result, fingerprint: "" })))
  }

  plan = planning.plan(move)
  choices.check(move, plan)

  var outcome = Outcome {
    domain,
    domains: scope.handover.domains(),
    kind: move.kind,
    from_company_id: move.old_company,
    to_company_id: new_company,
    rehomed: named(move.people),
    placed_staying: named(scope.placed_staying),
    named_contacts: named(plan.contacts),
    gain_support: named(plan.gaining),
    lose_support: named(plan.losing),
    lose_administration: named(move.people.filter(person => person.is_administrator)),
    tickets_following: plan.following.map(ticket => ticket.id),
    tickets_staying: plan.staying.map(ticket => ticket.id),
  }

  outcome.fingerprint = codec.hex(sha256.sha256(json.encode(outcome)))
  outcome
}

spec fn holds_back_its_own(move: Move) -> Bool {
  every id in move.held_back {
    any ticket in move.tickets {
      ticket.id == id and ticket.status == :open and ticket.company_id == move.old_company
    }
  }
}

spec fn chooses_what_fits(move: Move) -> Bool {
  chosen = move.chosen else return true
  (every id in chosen {
    any person in move.people { person.id == id }
  })
    and move.taken_places + move.people.count(person => chosen.has(person.id))
      <= (move.new_contract?.allowance else 0)
}

spec fn lists(shown: [Named], persons: [Person]) -> Bool {
  shown.size == persons.size and every at in 0..shown.size {
    shown[at].id == persons[at].id and shown[at].email == persons[at].email
  }
}

fn named(persons: [Person]) -> List<Named> {
  persons.map(person => Named { id: person.id, email: person.email })
}
