// A route's query options are the fields of each `http.Query` that its handler takes.
import error
import format
import url
import server/http { Input }

// Every type meets this, so any can be a handler's parameter.
pub trait TakesOptions { const options: List<Str> }

every http.Query is TakesOptions {
  options = format.names_of<Self, http.InQuery>()
}

every other type is TakesOptions {
  options = []
}

// A stands for a handler's parameters.
const options_in<A: record of Input + TakesOptions>: List<Str> = {
  var options = List<Str>()
  for _<Parameter> in A { options.extend(Parameter.options) }
  options
}

pub fn refuse_others<A: record of Input + TakesOptions>(request: http.Request) {
  (_, query_string) = request.target().cut('?')
  for param in url.parse_query(query_string else "") {
    if options_in<A>.has(param.name) { continue }
    fail error.with_field(
      error.new_with_cause(400, "this route has no such query option", :invalid),
      param.name,
    )
  }
}
