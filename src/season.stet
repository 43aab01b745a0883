// The months that an outlook is for, and which runs cover them.
import time { Date, YearMonth }
import ./labels { Labels }

// A season has 1 to 12 months, so that the same season in another year never overlaps it.
pub data Season { first_month: YearMonth, last_month: YearMonth }
  where 0 <= month_number(last_month) - month_number(first_month) < 12

fn month_number(month: YearMonth) -> Int { Int(month.year) * 12 + month.month }

pub fn season_of(first_month: YearMonth, last_month: YearMonth) -> Season? {
  if 0 <= month_number(last_month) - month_number(first_month) < 12 {
    Season { first_month, last_month }
  } else {
    none
  }
}

// A season that crosses New Year belongs to the year in which it begins.
pub fn Season.year(self) -> Int { @first_month.year }

// Returns how many calendar years before this season's the forecast starts.
pub fn Season.lead(self, forecast: Labels) -> Int { @year() - forecast.start.year }

// Returns whether the run covers every day of this season as it falls in `year`. A run that starts
// in the middle of a month misses part of it, even if that month is on its label.
pub fn Season.is_covered(self, run: Labels, year: Int) -> Bool {
  claim result == covers_whole_season(run, self, year)

  shift = 12 * (year - @year())
  (first, last) = (month_number(@first_month) + shift, month_number(@last_month) + shift)
  start = month_number(run.start.year_month())
  starts_in_time = start < first or (start == first and run.start.day == 1)
  starts_in_time and month_number(run.first_month) <= first and last <= month_number(run.last_month)
}

// Returns whether the run covers this season in any earlier year.
pub fn Season.is_covered_earlier(self, run: Labels) -> Bool {
  // `State.rules` lets no run be stored whose months begin before it starts.
  claim if run.start.year_month() <= run.first_month {
    result == any year: Int {
      year < @first_month.year and covers_whole_season(run, self, year)
    }
  }

  // If it covers the season at all, it covers the first one that begins during the run.
  first_year = Int(run.first_month.year)
  [first_year, first_year + 1].any(year => year < @year() and @is_covered(run, year))
}

pub fn Season.last_year_ended(self, today: Date) -> Int {
  claim every year: Int { has_ended(self, year, today) == (year <= result) }

  months_since = month_number(today.year_month()) - month_number(@last_month)
  @year() + (months_since - 1).floor_div(12)
}

// The season of `year` is over, so there's real rainfall to compare a hindcast with.
pub spec fn has_ended(season: Season, year: Int, today: Date) -> Bool {
  (first, last) = (Int(season.first_month.month), Int(season.last_month.month))
  (if first <= last { year } else { year + 1 }, last) < (Int(today.year), Int(today.month))
}

// What `is_covered` means, stated a calendar month at a time.
pub spec fn covers_whole_season(run: Labels, season: Season, year: Int) -> Bool {
  (first, last) = (season.first_month.month, season.last_month.month)
  if first <= last {
    every month in first..=last { covers_month(run, year, month) }
  } else {
    (every month in first..=12 { covers_month(run, year, month) })
      and (every month in 1..=last { covers_month(run, year + 1, month) })
  }
}

spec fn covers_month(run: Labels, year: Int, month: Int) -> Bool {
  Labels { start, first_month, last_month, .. } = run
  (Int(start.year), Int(start.month), Int(start.day)) <= (year, month, 1)
    and (Int(first_month.year), Int(first_month.month)) <= (year, month)
    and (year, month) <= (Int(last_month.year), Int(last_month.month))
}
