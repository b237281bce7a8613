// Callers may be in any time zone. So a day has begun once it has anywhere, and a month has ended
// once it has everywhere.
import time { Date, YearMonth }

// The date in the time zone that's furthest ahead.
pub fn latest_date(now: Moment) -> Date { time.date(now + 14h) }

// The month in the time zone that's furthest behind.
pub fn earliest_month(now: Moment) -> YearMonth { time.date(now - 12h).year_month() }
