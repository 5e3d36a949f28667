// Helpers that the tests share.
import time { Date }

// Returns the date this many days after Monday, January 5, 2026.
pub fn day(offset: Int) -> Date {
  Date.of(2026, 1, 5)?.plus_days(offset) else panic("the tests stay inside the calendar")
}
