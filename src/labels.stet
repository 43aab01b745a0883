// What a contributor says about a file. The service never looks inside one.
import error
import time { Date, YearMonth }
import server/http

const name_chars = ascii_set_where(c => c is 'a'..='z' | 'A'..='Z' | '0'..='9' | '.' | '-' | '_')

// A model's name or a version. It's safe in a URL and in a file's name.
pub type Name = Text
  where is_name(it),
    "must be 1 to 64 letters, digits, dots, hyphens or underscores, and begin with a letter or a digit"

fn is_name(text: Str) -> Bool {
  first = text.bytes.first() else return false
  (first.is_letter() or first.is_digit())
    and text.size <= 64
    and text.bytes.all(c => name_chars.has(c))
}

expect is_name("CFSv2") and is_name("5.1") and is_name("GEM5_NEMO-b") and is_name("a".repeat(64))
expect not is_name(each("", "..", "-a", "a/b", "a b", "São", "a".repeat(65)))

// No run is older, so an earlier date is a typing mistake.
pub const earliest_year = 1900

// The run covers each month from `first_month` through `last_month`.
pub data Labels {
  model: Name,
  version: Name,
  start: Date,
  first_month: YearMonth,
  last_month: YearMonth,
}

pub Labels is http.Query

// Fails with 400 if no run can have these labels. A mistyped date in the future would otherwise
// outrank every real forecast.
pub fn Labels.validate(self, now: Moment) {
  latest_today = time.date(now + 14h)  // The first time zone is 14 hours ahead of UTC.
  error.check(@start.year >= earliest_year, "start is before 1900.", code: "start_too_early")
  error.check(@start <= latest_today, "start is in the future.", code: "start_in_future")
  error.check(
    @first_month <= @last_month,
    "last_month is before first_month.",
    code: "months_reversed",
  )
  error.check(
    @start.year_month() <= @first_month,
    "first_month is before the month of start.",
    code: "months_before_start",
  )
}
