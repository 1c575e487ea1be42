// The date where the volunteer is.
import locale
import time { Date }

pub var today = local_date()

// The page may be left open overnight.
task follow_the_date {
  loop {
    await sleep(1m)
    @today = local_date()
  }
}

// This reads the clock, which `today` only does once a minute.
pub fn local_date() -> Date { locale.local_date(Clock.now()) else time.date(Clock.now()) }
