// Today's date, where she is.
import locale
import time { Date }

pub var today = local_today()

fn local_today() -> Date { locale.local_date(Clock.now()) else time.date(Clock.now()) }

pub fn check_the_date() { @today = local_today() }

// A deadline can pass while the page is open.
task follow_the_date {
  loop {
    await sleep(1m)
    check_the_date()
  }
}
