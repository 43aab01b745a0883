// Chooses one model's forecasts and pairs them with hindcasts, once the historical years are known.
import ./archive { Archive, is_hindcast, Run }
import ./season { covers_whole_season }

// `hindcasts` has one run for each historical year, in the order of the years.
pub data Pairing { forecast: Run, hindcasts: List<Run> }

// Ids are in the order of upload, which settles a tie between two versions that start on one day.
pub fn is_newer(a: Run, b: Run) -> Bool {
  claim result == outranks(a, b)

  (a_day, b_day) = (a.labels.start.day_number(), b.labels.start.day_number())
  a_day > b_day or (a_day == b_day and a.id > b.id)
}

pub spec fn outranks(a: Run, b: Run) -> Bool {
  a.labels.start > b.labels.start or (a.labels.start == b.labels.start and a.id > b.id)
}

pub spec fn is_forecast(archive: Archive, run: Run, model: Str) -> Bool {
  archive.runs.has(run)
    and run.labels.model == model
    and covers_whole_season(run.labels, archive.season, archive.season.first_month.year)
}

// Returns the model's runs that cover the season, newest first.
pub fn forecasts_of(archive: Archive, model: Str) -> List<Run> {
  claim every run in result { is_forecast(archive, run, model) }
  claim every run in archive.runs {
    if is_forecast(archive, run, model) { result.has(run) }
  }

  claim result.sorted(is_newer) and result.all_distinct(run => run.id)

  season = archive.season
  var forecasts = archive.runs.filter(
    run => run.labels.model == model and season.is_covered(run.labels, season.year())
  )
  forecasts.sort_with(is_newer)
  forecasts
}

pub spec fn has_hindcasts(archive: Archive, forecast: Run, years: [Int]) -> Bool {
  every year in years { has_hindcast(archive, forecast, year) }
}

pub spec fn has_hindcast(archive: Archive, forecast: Run, year: Int) -> Bool {
  any run in archive.runs {
    is_hindcast(run.labels, forecast.labels, archive.season, year)
  }
}

pub spec fn is_paired(archive: Archive, pairing: Pairing, years: [Int]) -> Bool {
  pairing.hindcasts.size == years.size and every i in 0..years.size {
    archive.runs.has(pairing.hindcasts[i])
      and is_hindcast(
        pairing.hindcasts[i].labels,
        pairing.forecast.labels,
        archive.season,
        years[i],
      )
      and archive.is_nearest(pairing.hindcasts[i], pairing.forecast, years[i])
  }
}

// Returns none if a year has no hindcast.
fn pair(archive: Archive, forecast: Run, years: [Int]) -> Pairing? {
  claim if result is some(pairing) {
    pairing.forecast == forecast and is_paired(archive, pairing, years)
  }

  claim if result is none { not has_hindcasts(archive, forecast, years) }

  var hindcasts = List<Run>()
  for year in years { hindcasts.push(try archive.hindcast(forecast, year)) }
  Pairing { forecast, hindcasts }
}

// Returns up to `limit` of the model's newest forecasts that have a hindcast for every year. With
// no years, no forecast could be corrected, so there are none.
pub fn newest_usable(archive: Archive, model: Str, limit: Size, years: [Int]) -> List<Pairing> {
  claim result.size <= limit
  claim if years.is_empty() { result.is_empty() }
  claim every pairing in result {
    is_forecast(archive, pairing.forecast, model) and is_paired(archive, pairing, years)
  }

  claim misses_nothing(archive, model, limit, years, result)
  claim result.all_distinct(pairing => pairing.forecast.id)

  var chosen = List<Pairing>()
  if years.is_empty() { return chosen }
  forecasts = forecasts_of(archive, model)
  for at, forecast in forecasts {
    invariant every pairing in chosen {
      every run in forecasts[at..] { outranks(pairing.forecast, run) }
    }

    if chosen.size == limit { break }
    if pair(archive, forecast, years) is some(pairing) { chosen.push(pairing) }
  }

  chosen
}

// A usable forecast is passed over only if the limit is filled by newer ones.
pub spec fn misses_nothing(
  archive: Archive,
  model: Str,
  limit: Int,
  years: [Int],
  chosen: [Pairing],
) -> Bool {
  every run in archive.runs {
    if years.size > 0 and is_forecast(archive, run, model) and has_hindcasts(archive, run, years) {
      (any pairing in chosen { pairing.forecast == run })
        or (chosen.size == limit and every pairing in chosen { outranks(pairing.forecast, run) })
    }
  }
}

pub spec fn uses_run(pairings: [Pairing], id: Str) -> Bool {
  any pairing in pairings {
    pairing.forecast.id == id or any hindcast in pairing.hindcasts { hindcast.id == id }
  }
}

// Returns the id of each forecast and hindcast, once each, since forecasts may share a hindcast.
pub fn run_ids(pairings: [Pairing]) -> Set<Text> {
  claim every id: Text { result.has(id) == uses_run(pairings, id) }

  var ids = Set<Text>()
  for pairing in pairings {
    ids.add(pairing.forecast.id)
    for hindcast in pairing.hindcasts { ids.add(hindcast.id) }
  }

  ids
}
