// Gets an outlook ready to be saved, or says why it can't be issued.
import error
import json
import ./leave_out { unknown_run }
import ./packing { compress }
import ./reply { OutlookResponse }
import ./state { SavedOutlook }

const max_pairs = 50_000

// `unknown_run` means that `leave_out` has an id that isn't a run's.
pub type Draft = ready(SavedOutlook) | unknown_run | empty | too_large

pub fn draft_of(reply: OutlookResponse) -> Draft {
  claim if result is :ready(outlook) {
    outlook.run_ids.size == reply.downloads.size
      and every i, file in reply.downloads { outlook.run_ids[i] == file.id }
  }

  if reply.downloads.is_empty() { return :empty }
  if reply.pair_count() > max_pairs { return :too_large }
  run_ids = reply.downloads.map(file => copy file.id)
  :ready(SavedOutlook { run_ids, gzipped_json: compress(json.encode(reply)) })
}

// Fails with 400 or 409 if the outlook can't be issued.
pub fn Draft.outlook(self) -> SavedOutlook {
  match self {
    :ready(outlook) => outlook
    :unknown_run => fail unknown_run()
    :empty => fail error.conflict("No forecast is selected.", code: "empty_outlook")
    :too_large => fail error.conflict(
      "The outlook has over 50,000 pairs of a forecast and a hindcast.",
      code: "too_large",
    )
  }
}
