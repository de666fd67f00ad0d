// Who has support: a company's named contacts, while its contract is in force.
import json { Json }
import sql { Row }
import time { Date }
import ./fields { Name }

pub type Allowance = Int where it >= 0

pub data Contract {
  plan: Name,
  allowance: Allowance,  // The most named contacts that the company may have.
  starts_on: Date,
  ends_on: Date? = none,
}

pub Contract is Json { writes_null = true }
pub Contract is Row

// Both its first and its last day count.
pub fn Contract.is_in_force(self, today: Date) -> Bool {
  claim result == (@starts_on <= today and today <= (@ends_on else today))

  not today.is_before(@starts_on) and not (@ends_on is some(last) and today.is_after(last))
}

pub fn has_support(is_named_contact: Bool, contract: Contract?, today: Date) -> Bool {
  claim result
    == (is_named_contact
      and contract is some(terms)
      and terms.starts_on <= today
      and today <= (terms.ends_on else today))

  is_named_contact and contract is some(terms) and terms.is_in_force(today)
}
