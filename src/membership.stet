// Which company a person belongs to.
import json { Json }
import sql { Row }
import ./access { CompanyId, PersonId }
import ./names { Domain, Email, is_within }

// The company of each verified domain, by the domain's name.
pub type Verified = Map<Text, CompanyId>

// Returns the name of the most specific verified domain that covers `domain`.
pub fn deciding_domain(verified: Verified, domain: Domain) -> Text? {
  claim if result is some(name) { verified.has(name) and is_within(domain.name, name) }
  claim every other, _ in verified {
    if is_within(domain.name, other) { result is some(name) and name.size >= other.size }
  }

  domain.enclosing().filter(name => verified.has(name)).max_by(name => name.size)
}

// Returns the company of someone whose address is at `domain`. `placement` is where an agent has
// placed them by hand.
pub fn company_of(verified: Verified, domain: Domain, placement: CompanyId? = none) -> CompanyId? {
  claim if placement is not none { result == placement }
  claim if placement is none {
    result
      == if deciding_domain(verified, domain) is some(name) { verified.get(name) } else { none }
  }

  // No company gets a stranger: it has verified a domain that their address is really within.
  claim if placement is none and result is some(company) {
    any name, holder in verified { holder == company and is_within(domain.name, name) }
  }

  placement else verified.get(try deciding_domain(verified, domain))
}

pub data Person {
  id: PersonId,
  email: Email,
  name: Text,
  company_id: CompanyId?,
  is_placed_by_hand: Bool,
  is_named_contact: Bool,
  is_administrator: Bool,
}

pub Person is Json { writes_null = true }
pub Person is Row

// Returns `verified` as it would be if `domains` were `holder`'s, or nobody's.
fn with_holder(verified: Verified, domains: [Domain], holder: CompanyId?) -> Verified {
  claim every domain in domains { result.get(domain.name) == holder }
  claim every other: Text {
    if every domain in domains { other != domain.name } { result.get(other) == verified.get(other) }
  }

  var after = copy verified
  for domain in domains {
    if holder is some(company) {
      after[domain.name] = company
    } else {
      _ = after.swap_remove(domain.name)
    }
  }

  after
}

// When domains change hands together, all who change company go to the same one.
pub data Rehoming { destination: CompanyId?, people: List<Person> }

// Returns which of `people` change company if `domains` become `holder`'s, or nobody's. `brought`
// has those who were placed by hand and go too.
pub fn rehoming(
  verified: Verified,
  domains: [Domain],
  holder: CompanyId?,
  people: [Person],
  brought: Set<PersonId> = Set(),
) -> Rehoming {
  // If several were released, their people could fall to different companies.
  require holder is not none or domains.size == 1

  claim if holder is not none { result.destination == holder }
  claim every person in result.people {
    people.has(person) and person.company_id != result.destination
  }

  // Someone who was placed by hand elsewhere moves just if they're brought, whatever their address.
  claim every person in people {
    if person.is_placed_by_hand and person.company_id != result.destination {
      result.people.has(person) == brought.has(person.id)
    }
  }

  // Whoever was in the right company still is.
  claim every person in people {
    if not person.is_placed_by_hand
        and person.company_id == company_of(verified, person.email.domain) {
      company_of(with_holder(verified, domains, holder), person.email.domain)
        == if result.people.has(person) { result.destination } else { person.company_id }
    }
  }

  // It only takes the others from within one of the domains, and from the company that had it. So
  // verifying a domain that nobody had takes nobody from a company.
  claim every person in result.people {
    if not person.is_placed_by_hand
        and person.company_id == company_of(verified, person.email.domain) {
      any domain in domains {
        is_within(person.email.domain.name, domain.name)
          and person.company_id == company_of(verified, domain)
      }
    }
  }

  after = with_holder(verified, domains, holder)
  destination = holder else company_of(after, domains[0])
  Rehoming {
    destination,
    people: people.filter(person => {
      person.company_id != destination
        and if person.is_placed_by_hand {
          brought.has(person.id)
        } else {
          company_of(after, person.email.domain) == destination
        }
    }),
  }
}
