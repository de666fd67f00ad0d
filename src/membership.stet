// Which company a person belongs to.
import ./access { CompanyId }
import ./names { Domain, is_within }

// The company of each verified domain, by the domain's name.
pub type Verified = Map<Text, CompanyId>

// Returns the name of the most specific verified domain that covers `domain`.
pub fn deciding_domain(verified: Verified, domain: Domain) -> Text? {
  claim if result is some(name) { verified.has(name) and is_within(domain.name, name) }
  claim every other, _ in verified {
    if is_within(domain.name, other) { result is some(name) and name.size >= other.size }
  }

  domain.enclosing().filter(name => verified.has(name)).max_by(name => name.size)
}

// Returns the company of someone whose address is at `domain`. `placement` is where an agent has
// placed them by hand.
pub fn company_of(verified: Verified, domain: Domain, placement: CompanyId? = none) -> CompanyId? {
  claim if placement is not none { result == placement }
  claim if placement is none {
    result
      == if deciding_domain(verified, domain) is some(name) { verified.get(name) } else { none }
  }

  // No company gets a stranger: it has verified a domain that their address is really within.
  claim if placement is none and result is some(company) {
    any name, holder in verified { holder == company and is_within(domain.name, name) }
  }

  placement else verified.get(try deciding_domain(verified, domain))
}
