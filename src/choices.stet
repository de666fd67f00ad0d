// An agent may choose who gets a deal's places, and which tickets stay. A choice that doesn't fit
// the move is refused, since it's probably a slip.
import error
import ./access { PersonId }
import ./membership { Person }
import ./planning { Move, Plan }

pub fn check(move: Move, plan: Plan) {
  if move.chosen is some(chosen) { check_contacts(chosen, plan.contacts, move.free_places()) }

  // A mistyped number would otherwise let the ticket that was meant follow.
  if not Set.of(plan.staying.map(ticket => ticket.id)).has_all(move.held_back) {
    fail error.conflict(
      "A ticket in hold_back isn't an open one that this move affects.",
      code: "unaffected_ticket",
    )
  }
}

// `contacts` has those of the chosen people who move.
fn check_contacts(chosen: Set<PersonId>, contacts: [Person], free_places: Int) {
  if not Set.of(contacts.map(person => person.id)).has_all(chosen) {
    fail error.conflict("Someone in contacts doesn't move.", code: "unaffected_person")
  }

  if contacts.size > free_places {
    fail error.conflict("The new company has too few free places.", code: "not_enough_places")
  }
}
