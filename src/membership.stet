// Which company a person belongs to.
import json { Json }
import sql { Row }
import ./access { CompanyId, PersonId }
import ./names { Domain, Email, is_within }

// The company of each verified domain, by the domain's name.
pub type Verified = Map<Text, CompanyId>

// Returns the name of the most specific verified domain that covers `domain`.
pub fn deciding_domain(verified: Verified, domain: Domain) -> Text? {
  claim if result is some(name) { verified.has(name) and is_within(domain.name, name) }
  claim every other, _ in verified {
    if is_within(domain.name, other) { result is some(name) and name.size >= other.size }
  }

  domain.enclosing().filter(name => verified.has(name)).max_by(name => name.size)
}

// Returns the company of someone whose address is at `domain`. `placement` is where an agent has
// placed them by hand.
pub fn company_of(verified: Verified, domain: Domain, placement: CompanyId? = none) -> CompanyId? {
  claim if placement is not none { result == placement }
  claim if placement is none {
    result
      == if deciding_domain(verified, domain) is some(name) { verified.get(name) } else { none }
  }

  // No company gets a stranger: it has verified a domain that their address is really within.
  claim if placement is none and result is some(company) {
    any name, holder in verified { holder == company and is_within(domain.name, name) }
  }

  placement else verified.get(try deciding_domain(verified, domain))
}

pub data Person {
  id: PersonId,
  email: Email,
  name: Text,
  company_id: CompanyId?,
  is_placed_by_hand: Bool,
  is_named_contact: Bool,
  is_administrator: Bool,
}

pub Person is Json { writes_null = true }
pub Person is Row

// Returns `verified` as it would be if `domains` were `holder`'s, or nobody's.
fn with_holder(verified: Verified, domains: [Domain], holder: CompanyId?) -> Verified {
  claim every domain in domains { result.get(domain.name) == holder }
  claim every other: Text {
    if every domain in domains { other != domain.name } { result.get(other) == verified.get(other) }
  }

  var after = copy verified
  for domain in domains {
    if holder is some(company) {
      after[domain.name] = company
    } else {
      _ = after.swap_remove(domain.name)
    }
  }

  after
}

// When domains change hands together, all who change company go to the same one.
pub data Rehoming {
  destination: CompanyId?,
  falls_to: Text?,  // In a release, the verified domain above that gives the destination.
  people: List<Person>,
}

// Returns which of `people` change company if `domains` become `holder`'s, or nobody's. `brought`
// has those who were placed by hand and go too.
pub fn rehoming(
  verified: Verified,
  domains: [Domain],
  holder: CompanyId?,
  people: [Person],
  brought: Set<PersonId> = Set(),
) -> Rehoming {
  // If several were released, their people could fall to different companies.
  require holder is not none or domains.size == 1

  claim if holder is not none { result.destination == holder }

  // A release only gives people to the company that has the nearest verified domain above.
  claim if holder is none and result.destination is some(company) {
    result.falls_to == deciding_domain(with_holder(verified, domains, holder), domains[0])
      and result.falls_to is some(name)
      and verified.get(name) == company
  }

  claim every person in result.people {
    people.has(person) and person.company_id != result.destination
  }

  // Someone who was placed by hand elsewhere moves just if they're brought, whatever their address.
  claim every person in people {
    if person.is_placed_by_hand and person.company_id != result.destination {
      result.people.has(person) == brought.has(person.id)
    }
  }

  // Whoever was in the right company still is.
  claim every person in people {
    if not person.is_placed_by_hand
        and person.company_id == company_of(verified, person.email.domain) {
      company_of(with_holder(verified, domains, holder), person.email.domain)
        == if result.people.has(person) { result.destination } else { person.company_id }
    }
  }

  // It only takes the others from within one of the domains, and from the company that had the
  // nearest. So verifying a domain that nobody had takes nobody from a company.
  claim every person in result.people {
    if not person.is_placed_by_hand
        and person.company_id == company_of(verified, person.email.domain) {
      any domain in domains { is_within(person.email.domain.name, domain.name) }
    }
  }

  claim every person in result.people {
    every domain in domains {
      if company_of(verified, domain) returns giver {
        if not person.is_placed_by_hand
            and person.company_id == company_of(verified, person.email.domain)
            and is_nearest(domain, domains, person.email.domain) {
          person.company_id == giver
        }
      }
    }
  } by {
    goes_with_nearest(verified, domains, holder, domain, person.email.domain)
  }

  // A company that gives all its domains to another keeps only people who were placed by hand.
  claim every person in people {
    if holder is not none
        and not person.is_placed_by_hand
        and person.company_id is some(seller)
        and seller != holder
        and seller == company_of(verified, person.email.domain)
        and has_all_of(domains, verified, seller) {
      result.people.has(person)
    }
  }

  after = with_holder(verified, domains, holder)
  destination = holder else company_of(after, domains[0])
  Rehoming {
    destination,
    falls_to: if holder is none { deciding_domain(after, domains[0]) } else { none },
    people: people.filter(person => {
      person.company_id != destination
        and if person.is_placed_by_hand {
          brought.has(person.id)
        } else {
          company_of(after, person.email.domain) == destination
        }
    }),
  }
}

spec fn has_all_of(domains: [Domain], verified: Verified, company: CompanyId) -> Bool {
  every name, holder in verified {
    if holder == company {
      any domain in domains { domain.name == name }
    }
  }
}

// Whether `domain` is the most specific of `domains` that the address is within.
spec fn is_nearest(domain: Domain, domains: [Domain], address: Domain) -> Bool {
  is_within(address.name, domain.name) and every other in domains {
    if is_within(address.name, other.name) { other.name.size <= domain.name.size }
  }
}

// An address shares the nearest domain's company, unless one that's verified between them decides
// both before and after.
proof fn goes_with_nearest(
  verified: Verified,
  domains: [Domain],
  holder: CompanyId?,
  domain: Domain,
  address: Domain,
) {
  claim if is_nearest(domain, domains, address) {
    company_of(verified, address) == company_of(verified, domain)
      or company_of(verified, address)
        == company_of(with_holder(verified, domains, holder), address)
  }
}
