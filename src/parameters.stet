// The query parameters that each route takes. The library would ignore any other, and read an empty
// one as left out, so that a slip in a filter would list every company's rows.
import error
import format
import url
import server/http
import ./callers
import ./claims
import ./fields { OfCompany, Paging }
import ./tickets

// Fails with 400, naming the first parameter that the route's handler wouldn't use.
pub fn check_query(request: http.Request) {
  (_, some(query)) = request.target().cut('?') else return
  taken = if request.method is "GET" | "HEAD" { taken_by_get.get(request.route()) } else { none }

  for parameter in url.parse_query(query) {
    if not (taken is some(names) and names.has(parameter.name)) {
      unknown = error.new(400, "isn't a parameter of this route", code: "unknown_name")
      fail error.with_field(unknown, parameter.name)
    }

    // An empty `after` asks for the first page.
    if parameter.value == "" and parameter.name != "after" {
      fail error.with_field(error.bad_request("can't be empty"), parameter.name)
    }
  }
}

// A caller is admitted without the handler's inputs, so each route's `http.Query` types are listed
// here too. A field that's added to one of them needs no change here.
const taken_by_get: Map<Text, List<Text>> = Map.of_pairs([
  ("/accounts", fields_of<OfCompany>() + paging),
  ("/callers", fields_of<callers.Lookup>()),
  ("/claims", fields_of<claims.Filter>() + paging),
  ("/companies", paging),
  ("/companies/:company_id/contacts", paging),
  ("/domains", fields_of<OfCompany>() + paging),
  ("/people", fields_of<OfCompany>() + paging),
  ("/public-domains", paging),
  ("/tickets", fields_of<tickets.Filter>() + paging),
])

const paging = fields_of<Paging>()

fn fields_of<T: http.Query>() -> List<Text> {
  :record(declared) = format.layout<T, http.InQuery>.shape() else panic("a query is a record")
  declared.map(field => field.name)
}
