// Inputs that several routes share.
import server/http
import server/owned
import ./access { CompanyId }

pub type Name = Text
  where it.char_count() <= 200 and not it.is_blank(), "must have 1 to 200 characters"

// A list's `after` and `limit`, from the query string.
pub type Paging = owned.Wanted<100>

// Narrows a list to one company's rows.
pub data OfCompany is http.Query { company_id: CompanyId? = none }
