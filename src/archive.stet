// The runs that an outlook is chosen from, and which of them is a forecast's hindcast for a year.
import ./labels { Labels }
import ./season { covers_whole_season, Season }

pub data RunDetails { id: Text, labels: Labels }

// One hindcast may be paired with many forecasts, so runs are shared and not copied.
pub type Run = Frozen<RunDetails>

// A model, a version, and the year and month of a start date.
type StartKey = (Text, Text, Int, Int)

fn start_key(run: Run, years_earlier: Int = 0) -> StartKey {
  Labels { model, version, start, .. } = run.labels
  (model, version, start.year - years_earlier, start.month)
}

// An outlook is chosen from `runs`. `all_runs` also has those whose ids are in `leave_out`, which
// are only there to be listed as excluded.
pub type Archive {
  pub readonly season: Season,
  pub readonly all_runs: List<Run>,
  pub readonly leave_out: Set<Text>,
  pub readonly runs: List<Run>,
  by_start: Map<StartKey, List<Run>>,
}
  claim @all_runs.all_distinct(run => run.id) and @runs.all_distinct(run => run.id)
  claim every run in @all_runs { @leave_out.has(run.id) or @runs.has(run) }
  claim every run in @runs { @all_runs.has(run) and not @leave_out.has(run.id) }
  claim every run in @runs {
    @by_start.get(start_key(run)) is some(group) and group.has(run)
  }
  claim every key, group in @by_start {
    every run in group { @runs.has(run) and start_key(run) == key }
  }

pub fn Archive.new(season: Season, take all_runs: List<Run>, leave_out: Set<Text>) -> Archive {
  proved require all_runs.all_distinct(run => run.id)
  claim result.season == season and result.all_runs == all_runs and result.leave_out == leave_out

  runs = all_runs.filter(run => not leave_out.has(run.id))
  by_start = runs.group_by(run => start_key(run))
  Archive { season, all_runs, leave_out, runs, by_start }
}

// A hindcast starts in the same calendar month as its forecast, and just as far ahead of its own
// year's season.
pub spec fn is_hindcast(run: Labels, forecast: Labels, season: Season, year: Int) -> Bool {
  run.model == forecast.model
    and run.version == forecast.version
    and run.start.month == forecast.start.month
    and year - run.start.year == season.first_month.year - forecast.start.year
    and year < season.first_month.year
    and covers_whole_season(run, season, year)
}

// No other hindcast for `year` starts on a nearer day of the month, or as near and earlier.
pub spec fn Archive.is_nearest(self, chosen: Run, forecast: Run, year: Int) -> Bool {
  every run in @runs {
    if is_hindcast(run.labels, forecast.labels, @season, year) {
      days_apart(chosen, forecast) < days_apart(run, forecast)
        or (days_apart(chosen, forecast) == days_apart(run, forecast)
          and chosen.labels.start.day <= run.labels.start.day)
    }
  }
}

spec fn days_apart(a: Run, b: Run) -> Int { (Int(a.labels.start.day) - b.labels.start.day).abs() }

// Returns the forecast's nearest hindcast for `year`.
pub fn Archive.hindcast(self, forecast: Run, year: Int) -> Run? {
  claim if result is some(found) {
    @runs.has(found)
      and is_hindcast(found.labels, forecast.labels, @season, year)
      and @is_nearest(found, forecast, year)
  }

  claim if result is none {
    every run in @runs { not is_hindcast(run.labels, forecast.labels, @season, year) }
  }

  if year >= @season.year() { return none }
  same_month = try @by_start.get(start_key(forecast, years_earlier: @season.year() - year))
  day = Int(forecast.labels.start.day)
  same_month
    .filter(run => @season.is_covered(run.labels, year))
    .min_by(run => ((day - run.labels.start.day).abs(), run.labels.start.day))
}
