// Today's date, where the person is.
import locale
import time { Date }

pub fn today() -> Date {
  locale.local_date(Clock.now()) else panic("the clock has no date")
}

// This is for showing, and follows `today` while the page is left open.
pub var current_date = today()

task follow_clock {
  loop {
    await sleep(1m)
    @current_date = today()
  }
}
