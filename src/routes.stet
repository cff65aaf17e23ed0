// The steps of a request, up to its handler. They're those of server/verbs, except that an unknown
// query option is refused, and a write's refusal is kept for its repeats.
//
// W is a handler's first parameter, and `..A` stands for those that are read from the request.
import error
import json
import serving
import type_parts
import server/db { Tx }
import server/http { Call, Input, Reply, Response }
import server/kept_replies
import server/marks
import server/repeats { SavedResponse }
import server/row_ids { Searchable }
import server/verbs { Caller }
import ./access { Login }
import ./query_options { TakesOptions }

type Router = http.Router<Login>

// The handler sees the database as it was at one moment.
pub inline fn query<W: Caller<Login>, A: record of Input + TakesOptions, R: Reply>(
  edit router: Router,
  route: Route<http.Reads, W, A>,
  handler: readonly fn(W, edit Tx, ..A) -> R fails error.Error allowing serving.Reads,
) {
  from handler

  router.reads(route.planned, call => db.snapshot(tx => {
    caller = W.Tx.within(edit tx, own => W.admit(call.verified(), call.inputs<W.Given>(), edit own))
    handler(caller, edit tx, ..read_inputs<W, A>(call)).respond()
  }))
}

// The handler is one transaction. Its options are judged after its key, as its body is, so that a
// repeat gets the first reply even if an earlier release ignored one of them.
pub inline fn change<W: Caller<Login>, A: record of Input + TakesOptions, R: Reply + Searchable>(
  edit router: Router,
  route: Route<http.Writes, W, A>,
  handler: pure fn(W, edit Tx, ..A) -> R fails error.Error allowing marks.InTx,
) {
  from handler

  router.writes(route.planned, before_body: call => enter<W>(call), steps: call => {
    key = repeats.key_sent(call)
    verbs.change_once<Router, W, A, Response, error.Error>(call, none, :ignored, (caller, tx) => {
      once<R>(edit tx, call.request, key, caller.rank(), same => {
        handler(caller, edit same, ..read_inputs<W, A>(call)).respond()
      })
    })
  })
}

// For a reply that has a token, which is never saved, so a repeat gets 409. A refusal isn't saved
// either, so on a route that takes a key, it mustn't depend on what's on record.
pub inline fn issue_token<W: Caller<Login>, A: record of Input + TakesOptions>(
  edit router: Router,
  route: Route<http.Writes, W, A>,
  handler: pure fn(W, edit Tx, ..A) -> Response fails error.Error allowing marks.InTx,
  key: repeats.Use = :optional,
) {
  from handler

  router.writes(route.planned, before_body: call => enter<W>(call), steps: call => {
    sent = repeats.key_sent(call, key)
    verbs.change_once<Router, W, A, Response, error.Error>(call, sent, key, (caller, tx) => {
      handler(caller, edit tx, ..read_inputs<W, A>(call))
    })
  })
}

// The library would ignore an unknown query option, so that's refused first.
fn read_inputs<W: Caller<Login>, A: record of Input + TakesOptions>(call: Call<W.By>) -> A {
  query_options.refuse_others<A>(call.request)
  call.inputs<A>()
}

// Returns the first reply to a request that has this key, and only calls `write` if there's none.
fn once<R: Searchable>(
  edit tx: Tx,
  request: http.Request,
  key: repeats.Key?,
  rank: Int,
  write: marks.Change<Tx, Response>,
) -> Response {
  from write

  // Nothing is tried under a key that has been used.
  claim before attempt {
    last Tx.claim_key(_, claimed) returned earlier
      and claimed == key
      and earlier is :first | :lapsed
  }

  // What comes of it, accepted or refused, is only the answer once it's saved under that key.
  claim if succeeds {
    after attempt returned reply {
      reply == result
        and last SavedResponse.of(kept) returned saved
        and kept == reply
        and last Tx.remember(_, text) returned _
        and text == json.encode(saved)
    }
  }

  if key is none { return write(edit tx) }
  match tx.claim_key(key) {
    :first | :lapsed => {}
    :same(kept) => {
      saved = kept.text() catch error.Error { cause: :already_done, .. } {
        // An earlier release saved it, in the form that server/verbs uses for an R.
        return kept_replies.again<R>(edit tx, kept, rank).to_response()
      }

      first = json.try_decode<SavedResponse>(saved) else panic("it was remembered below")
      return first.replay()
    }
    :different(reused) => fail reused
    :running => fail repeats.still_running()
    :unsettled => fail repeats.unsettled()
  }

  response = attempt(edit tx, request, write)
  tx.remember(json.encode(SavedResponse.of(response)))
  response
}

// Returns the reply to `write`. If that's a refusal, whatever it had written is undone.
fn attempt(edit tx: Tx, request: http.Request, write: marks.Change<Tx, Response>) -> Response {
  from write

  tx.savepoint(write) catch refusal {
    if not uses_up_key(refusal) { fail refusal }
    http.json_errors(request, refusal).with_failure(refusal).as_saved_refusal()
  }
}

// A 5xx has saved nothing, and a malformed request is refused whatever is on record.
fn uses_up_key(refusal: error.Error) -> Bool {
  refusal.status < 500 and http.refusal_of(refusal) is not some(:bad_input | :bad_param)
}

// A caller's `enter` is only run here, to refuse the wrong role before a large body is read.
// `admit` can't do that, since it locks the caller's token, and only a change can take a lock.
fn enter<W: Caller<Login>>(call: Call<W.By>) { W.enter(call.verified(), call.request) }

// A method and a path, as in "GET /flights/:id". It doesn't compile unless each `:name` is read.
pub type Route<V, W: Caller<Login>, A> { planned: read http.Planned<V, W.By> }

pub Route<V: http.Verb, W: Caller<Login>, A: record of Input> is FromLiteral<()> {
  fn plan(pieces: [Str], _known: [type_parts.Nothing?]) -> http.Planned<V, W.By>
      fails type_parts.Refused {
    http.plan<V, Login, W.By>(pieces[0], W.checks, http.taken_by<A>, http.taken_by<W.Given>, W.role)
  }

  fn fill(plan: http.Planned<V, W.By>, .._holes: ()) -> Route<V, W, A> { Route { planned: plan } }
}
