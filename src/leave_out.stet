// Reads and checks `leave_out`, which names the runs that one outlook has to do without.
import error
import ./state { State }

const max_ids = 100

// Each piece between commas counts toward the limit, even if it's empty or a repeat.
pub type RunIds = Text where it.split(',').count() <= max_ids, "must have at most 100 run ids"

pub fn ids_in(text: RunIds) -> Set<Text> {
  if text.is_empty() { Set() } else { Set.of(text.split(',').map(id => copy id)) }
}

// To a new outlook, a withdrawn run is as unknown as one that was deleted.
pub fn are_all_runs(state: State, ids: Set<Text>) -> Bool { ids.all(id => state.is_current(id)) }

pub fn unknown_run() -> error.Error {
  refusal = error.bad_request("names a run that doesn't exist or is withdrawn", code: "unknown_run")
  error.with_field(refusal, "leave_out")
}
