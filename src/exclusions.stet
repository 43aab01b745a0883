// Says why each run that isn't in an outlook was excluded.
import json { Json }
import ./archive { Archive, is_hindcast, Run }
import ./outlook { Contribution }
import ./pairing { has_hindcast, has_hindcasts, is_forecast, is_newer, outranks, run_ids, uses_run }
import ./season { covers_whole_season }

pub table Reason        | message: Str {
  left_out              | "The request named it in leave_out."
  does_not_cover_season | "It doesn't cover the whole season in a year for which it could be used."

  // These are for a forecast, which is a run that covers the season in the outlook's year.
  over_limit            | "The model's limit leaves no room for it after its newer forecasts."
  too_few_years         | "It has hindcasts for fewer than min_years of the wanted years whose season has ended."
  missing_hindcasts     | "It lacks a hindcast of its version and starting month for some of the years."

  // These are for a run that covers the season in an earlier year.
  no_forecast           | "No forecast of its model was selected."
  other_version         | "No selected forecast has its version."
  other_start_month     | "No selected forecast of its version starts in the same month."
  year_not_used         | "Its year isn't one of the outlook's years."
  nearer_hindcast       | "Another hindcast for its year starts nearer the forecast's day, or as near and earlier."
}

pub Reason is Json

// `missing_years` is empty unless the reason is `missing_hindcasts`.
pub data Exclusion { run: Run, reason: Reason, missing_years: List<Int> = [] }

// What each reason means, as README.md gives it.
pub spec fn Exclusion.is_true(self, archive: Archive, part: Contribution, years: [Int]) -> Bool {
  if not archive.all_runs.has(@run) or @run.labels.model != part.model { return false }
  if archive.leave_out.has(@run.id) { return @reason is :left_out }
  if covers_whole_season(@run.labels, archive.season, archive.season.first_month.year) {
    @is_true_of_forecast(archive, part, years)
  } else {
    @reason.is_true_of_other(archive, part, years, @run)
  }
}

spec fn Exclusion.is_true_of_forecast(
  self,
  archive: Archive,
  part: Contribution,
  years: [Int],
) -> Bool {
  match @reason {
    :over_limit => part.pairings.size == part.run_limit
      and every pairing in part.pairings { outranks(pairing.forecast, @run) }
    :too_few_years => years.size == 0 and part.run_limit > 0
    :missing_hindcasts => @missing_years.size > 0 and every year: Int {
      @missing_years.has(year) == (years.has(year) and not has_hindcast(archive, @run, year))
    }
    else => false
  }
}

spec fn Reason.is_true_of_other(
  self,
  archive: Archive,
  part: Contribution,
  years: [Int],
  run: Run,
) -> Bool {
  (season, labels) = (archive.season, run.labels)
  has_version = any pairing in part.pairings { pairing.forecast.labels.version == labels.version }
  has_month = any pairing in part.pairings {
    pairing.forecast.labels.version == labels.version
      and pairing.forecast.labels.start.month == labels.start.month
  }

  is_past = season.is_covered_earlier(labels)
  match self {
    // `State.rules` lets no run be stored whose months begin before it starts.
    :does_not_cover_season => if labels.start.year_month() <= labels.first_month {
      (has_month or not is_past) and every year: Int { not could_serve(archive, part, run, year) }
    }
    :no_forecast => is_past and part.pairings.size == 0
    :other_version => is_past and part.pairings.size > 0 and not has_version
    :other_start_month => is_past and has_version and not has_month
    :year_not_used => (any year: Int { could_serve(archive, part, run, year) })
      and every year in years { not could_serve(archive, part, run, year) }
    // `is_paired` says that the one that was used in its place is the nearest.
    :nearer_hindcast => any year in years { could_serve(archive, part, run, year) }
    else => false
  }
}

// The run is a hindcast for `year` of one of the selected forecasts.
spec fn could_serve(archive: Archive, part: Contribution, run: Run, year: Int) -> Bool {
  any pairing in part.pairings {
    is_hindcast(run.labels, pairing.forecast.labels, archive.season, year)
  }
}

// Returns each of the model's runs that it doesn't contribute, in the archive's order.
pub fn exclusions_from(archive: Archive, part: Contribution, years: [Int]) -> List<Exclusion> {
  proved require part.is_sound(archive, years)
  claim every exclusion in result { exclusion.is_true(archive, part, years) }
  claim every run in archive.all_runs {
    if run.labels.model == part.model {
      uses_run(part.pairings, run.id) or any exclusion in result { exclusion.run == run }
    }
  }

  claim every exclusion in result { not uses_run(part.pairings, exclusion.run.id) }
  claim result.all_distinct(exclusion => exclusion.run.id)

  used = run_ids(part.pairings)
  unused = archive.all_runs.filter(run => run.labels.model == part.model and not used.has(run.id))
  unused.map(run => {
    if archive.leave_out.has(run.id) {
      Exclusion { run, reason: :left_out }
    } else if archive.season.is_covered(run.labels, archive.season.year()) {
      exclude_forecast(archive, part, years, run)
    } else {
      Exclusion { run, reason: why_not_hindcast(archive, part, years, run) }
    }
  })
}

// The limit comes first, so that nobody uploads hindcasts for a forecast that they wouldn't help.
fn exclude_forecast(archive: Archive, part: Contribution, years: [Int], run: Run) -> Exclusion {
  proved require part.is_sound(archive, years)
  proved require is_forecast(archive, run, part.model) and not uses_run(part.pairings, run.id)
  claim result.run == run and result.is_true_of_forecast(archive, part, years)

  if part.pairings.count(pairing => is_newer(pairing.forecast, run)) == part.run_limit {
    return Exclusion { run, reason: :over_limit }
  }

  if years.is_empty() { return Exclusion { run, reason: :too_few_years } }
  missing_years = years.filter(year => archive.hindcast(run, year) is none)
  Exclusion { run, reason: :missing_hindcasts, missing_years }
}

fn why_not_hindcast(archive: Archive, part: Contribution, years: [Int], run: Run) -> Reason {
  proved require every pairing in part.pairings {
    pairing.forecast.labels.model == run.labels.model
  }

  claim result.is_true_of_other(archive, part, years, run)

  (season, labels) = (archive.season, run.labels)
  if not season.is_covered_earlier(labels) { return :does_not_cover_season }
  if part.pairings.is_empty() { return :no_forecast }

  forecasts = part.pairings.map(pairing => pairing.forecast)
  same_version = forecasts.filter(forecast => forecast.labels.version == labels.version)
  if same_version.is_empty() { return :other_version }

  same_month = same_version.filter(forecast => forecast.labels.start.month == labels.start.month)
  if same_month.is_empty() { return :other_start_month }

  own_years = same_month
    .map(forecast => labels.start.year + season.lead(forecast.labels))
    .filter(year => year < season.year() and season.is_covered(labels, year))
  prove every forecast in same_month {
    any pairing in part.pairings { identical(pairing.forecast, forecast) }
  }

  prove every year in own_years {
    any forecast in same_month { is_hindcast(labels, forecast.labels, season, year) }
  }

  prove every year in own_years { could_serve(archive, part, run, year) }
  if own_years.is_empty() { return :does_not_cover_season }
  if own_years.any(year => years.has(year)) { :nearer_hindcast } else { :year_not_used }
}
