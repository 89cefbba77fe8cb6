// How far back and ahead the app looks.
import time { Date }
import ./dates { shifted }

// The list of departures covers this many days, and so does a preview's guess at future stays.
pub const recent_days = 90

// Today is the last of them.
pub fn first_recent_day(today: Date) -> Date { shifted(today, 1 - recent_days) }

// An estimate can suppose a departure up to a year ahead, even in a leap year.
pub fn last_day_to_estimate(today: Date) -> Date { shifted(today, 366) }
