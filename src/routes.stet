// The steps of a request, up to its handler. They're those of server/verbs, except that an unknown
// query option is refused, and retries.stet looks after a write's idempotency key.
//
// W is a handler's first parameter, and `..A` stands for those that are read from the request.
import error
import serving
import type_parts
import server/db { Tx }
import server/http { Call, Input, Reply, Response }
import server/marks
import server/repeats
import server/row_ids { Searchable }
import server/verbs { Caller }
import ./access { Login }
import ./query_options { TakesOptions }
import ./retries

type Router = http.Router<Login>

// The handler sees the database as it was at one moment.
pub inline fn query<W: Caller<Login>, A: record of Input + TakesOptions, R: Reply>(
  edit router: Router,
  route: Route<http.Reads, W, A>,
  handler: readonly fn(W, edit Tx, ..A) -> R fails error.Error allowing serving.Reads,
) {
  from handler

  router.reads(route.planned, call => db.snapshot(tx => {
    caller = W.Tx.within(edit tx, own => W.admit(call.verified(), call.inputs<W.Given>(), edit own))
    handler(caller, edit tx, ..read_inputs<W, A>(call)).respond()
  }))
}

// The handler is one transaction, and a repeat of its key gets the first reply. Its inputs are read
// after its key, so that holds even if an older build ignored one of the request's options.
pub inline fn change<W: Caller<Login>, A: record of Input + TakesOptions, R: Reply + Searchable>(
  edit router: Router,
  route: Route<http.Writes, W, A>,
  handler: pure fn(W, edit Tx, ..A) -> R fails error.Error allowing marks.InTx,
) {
  from handler

  router.writes(route.planned, before_body: call => enter<W>(call), steps: call => {
    key = repeats.key_sent(call)

    // The library would forget a refusal, so it has to ignore the key, and leave it to `once`.
    in_transaction<W, A>(call, library_keys: :ignored, (caller, tx) => {
      turn = retries.once(edit tx, call.request, key, same => {
        handler(caller, edit same, ..read_inputs<W, A>(call)).respond()
      })

      match turn {
        :answered(reply) => reply
        :repeat(kept) => retries.first_reply<R>(edit tx, kept, caller.rank())
      }
    })
  })
}

// A token is never saved, so a repeat can't be sent the first reply. This is what it gets instead.
pub table TokenRepeat | library_keys: repeats.Use {
  already_done        | :optional
  new_token           | :ignored
}

// Like `change`, for a reply that has a token. The library looks after its key, and saves no
// refusal. So with `:already_done`, a refusal mustn't depend on what's on record.
pub inline fn issue_token<W: Caller<Login>, A: record of Input + TakesOptions>(
  edit router: Router,
  route: Route<http.Writes, W, A>,
  handler: pure fn(W, edit Tx, ..A) -> Response fails error.Error allowing marks.InTx,
  on_repeat: TokenRepeat,
) {
  from handler

  router.writes(route.planned, before_body: call => enter<W>(call), steps: call => {
    in_transaction<W, A>(call, on_repeat.library_keys, (caller, tx) => {
      handler(caller, edit tx, ..read_inputs<W, A>(call))
    })
  })
}

// Admits the caller and calls `run`, in one transaction. `library_keys` says whether the library
// looks after the request's idempotency key.
inline fn in_transaction<W: Caller<Login>, A: record of Input>(
  call: Call<W.By>,
  library_keys: repeats.Use,
  run: marks.ChangeBy<W, Tx, Response>,
) -> Response {
  from run

  key = repeats.key_sent(call, library_keys)
  verbs.change_once<Router, W, A, Response, error.Error>(call, key, library_keys, run)
}

// The library would ignore an unknown query option, so that's refused first.
fn read_inputs<W: Caller<Login>, A: record of Input + TakesOptions>(call: Call<W.By>) -> A {
  query_options.refuse_others<A>(call.request)
  call.inputs<A>()
}

// A caller's `enter` is only run here, to refuse the wrong role before a large body is read.
// `admit` can't do that, since it locks the caller's token, and only a change can take a lock.
fn enter<W: Caller<Login>>(call: Call<W.By>) { W.enter(call.verified(), call.request) }

// A method and a path, as in "GET /flights/:id". It doesn't compile unless each `:name` is read.
pub type Route<V, W: Caller<Login>, A> { planned: read http.Planned<V, W.By> }

pub Route<V: http.Verb, W: Caller<Login>, A: record of Input> is FromLiteral<()> {
  fn plan(pieces: [Str], _known: [type_parts.Nothing?]) -> http.Planned<V, W.By>
      fails type_parts.Refused {
    http.plan<V, Login, W.By>(pieces[0], W.checks, http.taken_by<A>, http.taken_by<W.Given>, W.role)
  }

  fn fill(plan: http.Planned<V, W.By>, .._holes: ()) -> Route<V, W, A> { Route { planned: plan } }
}
