// Today's date, where the person is.
import locale
import time { Date }

pub fn today() -> Date {
  locale.local_date(Clock.now()) else panic("the clock has no date")
}
