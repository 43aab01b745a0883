// Helpers that write test data briefly.
import time { Date, YearMonth }
import server/attachments
import ./archive { Archive, Run, RunDetails }
import ./labels { Labels }
import ./season { Season, season_of }
import ./state { Upload }

pub fn month(text: Str) -> YearMonth { YearMonth.parse(text) else panic("that isn't a month") }

// Reads a model, a version, a start date and two months, as in "CFS v2 2027-01-05 2027-01 2027-09".
pub fn labels(text: Str) -> Labels {
  [model, version, start, first, last] = text.words().list() else panic("a run has five labels")
  Labels {
    model,
    version,
    start: Date.parse(start) else panic("that isn't a date"),
    first_month: month(first),
    last_month: month(last),
  }
}

// The run's id is its text.
pub fn run(text: Str) -> Run { Frozen.of(RunDetails { id: text, labels: labels(text) }) }

// Returns a stored run. `text` has its labels.
pub fn upload(text: Str, contributor: Str = "ann", contents: Str = "rain") -> Upload {
  Upload {
    labels: labels(text),
    file: attachments.fake_file(contents),
    contributor,
    uploaded_at: Moment.epoch(),
  }
}

pub fn season(first: Str, last: Str) -> Season {
  season_of(month(first), month(last)) else panic("that isn't a season")
}

// Returns a run that starts on `day`, as in "01-05", of each year, and covers January to June.
pub fn yearly(model_and_version: Str, day: Str, years: [Int]) -> List<Run> {
  years.map(year => run("{model_and_version} {year}-{day} {year}-01 {year}-06"))
}

// Returns an archive for February to April 2027. `leave_out` has runs' names, as `name` gives them.
pub fn autumn_archive(groups: [List<Run>], leave_out: [Str] = []) -> Archive {
  runs = groups.flat_map(group => copy group)
  ids = runs.filter(it => leave_out.has(name(it))).map(it => copy it.id)
  Archive(season("2027-02", "2027-04"), runs, Set.of(ids))
}

// Returns a run's version and start, as in "v2 2027-01-05".
pub fn name(run: Run) -> Text { "{run.labels.version} {run.labels.start}" }
