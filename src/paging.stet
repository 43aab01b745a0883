// A list's `next` is the store's cursor with a checksum. The store starts over for a cursor that it
// doesn't know, so the checksum is what tells a real one from a wrong one. It isn't a signature.
import codec
import error
import sha256
import ./labels { Name }

pub fn next_for(model: Name?, cursor: Str) -> Text {
  digest = sha256.sha256("{model else ""}/{cursor}")  // No name is empty, or has a slash.
  "{cursor}.{codec.hex(digest[..8])}"
}

// Returns the store's cursor. Fails with 400 unless `from` is empty or a `next` for this `model`.
pub fn cursor_in(model: Name?, from: Str) -> Str {
  (cursor, _) = from.cut_last('.')
  if not from.is_empty() and from != next_for(model, cursor) {
    fail error.with_field(error.bad_request("isn't a next of this list"), "from")
  }

  cursor
}
