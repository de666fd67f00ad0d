// The query parameters that each route takes. The library would ignore any other, and read an empty
// one as left out, so that a slip in a filter would list every company's rows.
import error
import url
import server/http

// Fails with 400, naming the first parameter that the route's handler wouldn't use.
pub fn check_query(request: http.Request) {
  (_, some(query)) = request.target().cut('?') else return
  taken = if request.method is "GET" | "HEAD" { taken_by_get(request.route()) } else { "" }

  for parameter in url.parse_query(query) {
    if not taken.words().has(parameter.name) {
      unknown = error.new(400, "isn't a parameter of this route", code: "unknown_name")
      fail error.with_field(unknown, parameter.name)
    }

    // An empty `after` asks for the first page.
    if parameter.value == "" and parameter.name != "after" {
      fail error.with_field(error.bad_request("can't be empty"), parameter.name)
    }
  }
}

// These are the fields of the handler's `http.Query` inputs.
table taken_by_get(route: Str) -> Str {
  "/accounts"                       => "after limit company_id"
  "/callers"                        => "email"
  "/claims"                         => "after limit company_id status"
  "/companies"                      => "after limit"
  "/companies/:company_id/contacts" => "after limit"
  "/domains"                        => "after limit company_id"
  "/people"                         => "after limit company_id"
  "/public-domains"                 => "after limit"
  "/tickets"                        => "after limit company_id person_id status"
  else                              => ""
}
