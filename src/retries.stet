// A write that's sent again with its idempotency key gets its first reply, accepted or refused.
import error
import json
import server/db { Tx }
import server/http { Response }
import server/kept_replies
import server/marks
import server/repeats { Kept, Key, SavedResponse }
import server/row_ids { Searchable }
import ./access { Login }

// ## A key's first request

// For a repeat, `first_reply` turns what was kept into the answer.
pub type Turn = answered(Response) | repeat(Kept)

// Tries `write` and saves its reply under the key, unless the key has been used.
pub fn once(
  edit tx: Tx,
  request: http.Request,
  key: Key?,
  write: marks.Change<Tx, Response>,
) -> Turn {
  from write

  // Nothing is tried under a key that has been used.
  claim before attempt {
    last Tx.claim_key(_, claimed) returned earlier
      and claimed == key
      and earlier is :first | :lapsed
  }

  // What comes of it, accepted or refused, is only the answer once it's saved under that key.
  claim if succeeds {
    after attempt returned reply {
      result is :answered(answer)
        and answer == reply
        and last SavedResponse.of(kept) returned saved
        and kept == reply
        and last Tx.remember(_, text) returned _
        and text == json.encode(saved)
    }
  }

  if key is none { return :answered(write(edit tx)) }
  match tx.claim_key(key) {
    :first | :lapsed => {}
    :same(kept) => return :repeat(kept)
    :different(reused) => fail reused
    :running => fail repeats.still_running()
    :unsettled => fail repeats.unsettled()
  }

  reply = attempt(edit tx, request, write)
  tx.remember(json.encode(SavedResponse.of(reply)))
  :answered(reply)
}

// Returns the reply to `write`. If that's a refusal, whatever it had written is undone.
fn attempt(edit tx: Tx, request: http.Request, write: marks.Change<Tx, Response>) -> Response {
  from write

  tx.savepoint(write) catch refusal {
    if not uses_up_key(refusal) { fail refusal }
    http.json_errors(request, refusal).with_failure(refusal).as_saved_refusal()
  }
}

// A 5xx has saved nothing, and a malformed request is refused whatever is on record.
fn uses_up_key(refusal: error.Error) -> Bool {
  refusal.status < 500 and http.refusal_of(refusal) is not some(:bad_input | :bad_param)
}

// ## Its repeats

// A reply is on record in one of two forms. `once` saves its text. Older builds left that to the
// library, which needs the handler's reply type R and the caller's rank to read its own form back.
pub fn first_reply<R: Searchable>(edit tx: Tx, kept: Kept, rank: Int) -> Response {
  match saved_by_once(kept) {
    some(saved) => saved.replay()
    none => kept_replies.again<R>(edit tx, kept, rank).to_response()
  }
}

// The only way to tell the library's form is that it has no text, and so fails with this cause.
fn saved_by_once(kept: Kept) -> SavedResponse? {
  text = kept.text() catch error.Error { cause: :already_done, .. } { return none }
  json.try_decode<SavedResponse>(text) else panic("`once` encoded it")
}

// ## Keys never expire

// The library gives the usual key a day, and has no setting for that. A key of our own making could
// last longer, but wouldn't match the ones that older builds saved. So a trigger on the library's
// table gives every key until the year 10000, including those that it had already.
//
// This is one of the migrations in database.stet, so it can't be edited.
pub const keep_keys_for_good = db.step(
  "keep_idempotency_keys",
  """
    create function keep_idempotency_key() returns trigger language plpgsql
      as 'begin new.until_ms := 253402300800000; return new; end';
    create trigger idempotency_key_is_kept before insert or update on acted_once
      for each row execute function keep_idempotency_key();
    update acted_once set until_ms = until_ms
    """,
)

// With that trigger no key is ever past its time, so the library's hourly sweep deletes nothing.
// It's only here because the compiler, which doesn't know of the trigger, warns if it's missing.
pub fn add_sweep(edit router: http.Router<Login>) { kept_replies.delete_when_expired(edit router) }
