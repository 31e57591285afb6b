// The date by the device's own clock. It's a port so that a test can have the device sleep. The
// rest of the page gets the date from calendar.stet.
import locale
import time
import ./rules/history { Day }

pub port Device {
  today() readonly -> Day
}

pub data ThisDevice {}

pub ThisDevice is Device {
  fn today(self) -> Day {
    now = Clock.now()
    (locale.local_date(now) else time.date(now)).day_number()
  }
}
